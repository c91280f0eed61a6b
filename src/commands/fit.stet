// Scores a labeled sample, fits a table to it and saves or prints that table.
import cli
import io
import ../floor_option { FloorOption }
import ../inputs { score_sample }
import ../outcome { Failure, Outcome }
import ../pooling
import ../run_files {
  RunFiles, spares, spares_every_input, standard_output, would_spoil_printed_table,
}
import ../table_file
import ../weights { load_scorer, refuse_special_weights }

pub data Options {
  weights: cli.File,                       // the scorer's weights
  floor: FloorOption = floor_option.zero,  // stay this far from 0 and 1, from 0 to 0.5
  out: cli.File?,                          // where to save the table, instead of printing it
  sample: cli.File,                        // a label and its features on each line
}

pub Options is cli.Cli {
  weights as "--weights FILE", floor as "--floor P", out as "--out FILE", sample as "SAMPLE"
}

pub fn Options.files(self) -> RunFiles { RunFiles { inputs: [@weights, @sample], out: @out } }

pub fn run(options: Options) -> Outcome {
  claim before load_scorer(weights) { identical(weights, options.weights) }

  // The table is saved or printed once, and never into an input.
  claim io.save_or_print.calls.size <= 1
  claim before io.save_or_print(target, _) {
    out = target else standard_output
    spares(options.weights.path(), out) and spares_every_input(out)
  }

  // Nothing is saved or printed until all that was scored has been fitted and formatted.
  claim before pooling.fit(sample, floor) {
    last score_sample returned scored and identical(sample, scored) and floor == options.floor.value
  }

  claim before table_file.format(table) {
    last pooling.fit returned fitted and identical(table, fitted)
  }

  claim never uses Stdout except [io.save_or_print]
  claim before io.save_or_print(_, _) { table_file.format returned _ }
  claim if succeeds { io.save_or_print returned _ }

  // The table goes where it was asked for, and what's printed is just its text.
  claim before io.save_or_print(target, _) { identical(target, options.out?.path()) }
  claim if succeeds and options.out is none {
    any table_file.format returned formatted { io.printed() == formatted.bytes }
  }

  // A flat table gets a warning, unless that would spoil it. No other does, and neither fails.
  claim if succeeds {
    result.exit_code == 0 and any pooling.fit returned fitted {
      would_spoil = options.out is none and would_spoil_printed_table returned true
      (result.message is not none) == (fitted.flat_probability() is not none and not would_spoil)
    }
  }

  // Whether it would be spoiled can only be told once it has been printed.
  claim before would_spoil_printed_table(_) { io.save_or_print returned _ }

  refuse_special_weights(options.weights)
  options.files().refuse_to_overwrite()

  scorer = load_scorer(options.weights)
  examples = score_sample(scorer, options.sample)
  table = pooling.fit(examples, options.floor.value) catch e {
    counts = "{e.positives.with_noun("positive", "positives")} in {e.size}"
    fail Failure { message: "{options.sample.text()}: with {counts}, no table can keep to --floor" }
  }

  text = table_file.format(table)
  io.save_or_print(options.out?.path(), add => add(text))

  probability = table.flat_probability() else return Outcome {}
  if options.out is none and would_spoil_printed_table(text) { return Outcome {} }
  message = "warning: the table is flat, and gives every margin the probability {probability}"
  Outcome { message }
}
