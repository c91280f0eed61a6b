// The command line, and the rules that hold for every command.
import cli
import io
import system
import ./calibration { Margin, Table }
import ./checking { BinCount }
import ./floor_option { FloorOption }
import ./inputs { read_margins, read_table, score_sample }
import ./old_scorer { OldScorer }
import ./outcome { Failure, Outcome }
import ./pooling
import ./report_text
import ./run_files {
  is_new_input, messages_spare, refuse_shared_input, refuse_to_overwrite, spares,
  spares_every_input, standard_input, standard_output, would_get_messages,
  would_spoil_printed_table,
}
import ./scorer { Scorer }
import ./table_file
import ./weights { is_ordinary_or_missing, load_scorer, refuse_special_weights }

// Every row that goes to C has had its length checked.
claim never uses OldScorer.score except [Scorer.margin]

// Only `fit` saves a file, and apart from help, only the three commands print.
claim never uses files except [files.read, io.save_or_print]
claim never uses io.save_or_print except [fit]
claim never uses Stdout except [fit, apply, check, cli.read, cli.report]

// Every input is opened here, in a way that `spares_every_input` sees. C is granted no file, since
// it has other rights than the user, and a name can mean another file in its process.
claim never uses io.stdin except [io.reader_or_stdin]
claim never uses Stdin except [io.reader_or_stdin, io.Reader.each_line, io.Reader.fill]

claim never uses files.read except [
  io.read,
  io.reader,
  io.reader_or_stdin,
  io.Reader.each_line,
  io.Reader.fill,
  io.is_same_file,
  io.stat,
  io.save_or_print,
]

// C is only given weights, by the function that says which.
claim never uses OldScorer.load except [load_scorer]

// No input is opened twice, under any of its names, since the first reader may have used it up.
// The weights are let off, since they're an ordinary file.
claim before io.read(input, _) { is_ordinary_or_missing(input) }
claim before io.reader(input) { is_new_input(input) }
claim before io.reader_or_stdin(input) { is_new_input(input else standard_input) }

// Apart from a wrong command line's, no message goes into an input or the table at --out, even one
// that the run hasn't opened.
claim never uses Log except [io.report, cli.report]

claim before io.report(_, _) {
  any cli.read<Command>(_, _, _, _, _) returned command { messages_spare_files(command) }
}

// Turns an old linear scorer's margins into probabilities.
type Command =
  | fit(Fit)      // score a labeled sample, and write a calibration table
  | apply(Apply)  // print the probability of each margin
  | check(Check)  // report how well a table matches a labeled sample

data Fit {
  weights: cli.File,                       // the scorer's weights
  floor: FloorOption = floor_option.zero,  // stay this far from 0 and 1, from 0 to 0.5
  out: cli.File?,                          // where to save the table, instead of printing it
  sample: cli.File,                        // a label and its features on each line
}

data Apply {
  table: cli.File,     // a calibration table
  margins: cli.File?,  // one margin on each line, or standard input if it's left out
}

data Check {
  weights: cli.File,       // the scorer's weights
  table: cli.File,         // a calibration table
  bins: BinCount = 10,     // how many bins of equal counts to aim for
  max_error: ErrorLimit?,  // exit with 3 if the calibration error is above this
  sample: cli.File,        // a label and its features on each line
}

type ErrorLimit = F64 where 0.0 <= it <= 1.0

Command is cli.Cli

Fit is cli.Cli {
  weights as "--weights FILE", floor as "--floor P", out as "--out FILE", sample as "SAMPLE"
}

Apply is cli.Cli { table as "--table FILE", margins as "MARGINS" }

Check is cli.Cli {
  weights as "--weights FILE",
  table as "--table FILE",
  bins as "--bins N",
  max_error as "--max-error E",
  sample as "SAMPLE"
}

spec fn messages_spare_files(command: Command) -> Bool {
  match command {
    :fit(options) => messages_spare(options.weights.path())
      and messages_spare(options.sample.path())
      and if options.out is some(out) { messages_spare(out.path()) }
    :apply(options) => messages_spare(options.table.path())
      and messages_spare(options.margins?.path() else standard_input)
    :check(options) => messages_spare(options.weights.path())
      and messages_spare(options.table.path())
      and messages_spare(options.sample.path())
  }
}

fn fit(options: Fit) -> Outcome {
  claim before load_scorer(weights) { identical(weights, options.weights) }

  // The table is saved or printed once, and never into an input.
  claim io.save_or_print.calls.size <= 1
  claim before io.save_or_print(target, _) {
    out = target else standard_output
    spares(options.weights.path(), out) and spares_every_input(out)
  }

  // Nothing is saved or printed until all that was scored has been fitted and formatted.
  claim before pooling.fit(sample, floor) {
    last score_sample returned scored and identical(sample, scored) and floor == options.floor.value
  }

  claim before table_file.format(table) {
    last pooling.fit returned fitted and identical(table, fitted)
  }

  claim never uses Stdout except [io.save_or_print]
  claim before io.save_or_print(_, _) { table_file.format returned _ }
  claim if succeeds { io.save_or_print returned _ }

  // The table goes where it was asked for, and what's printed is just its text.
  claim before io.save_or_print(target, _) { identical(target, options.out?.path()) }
  claim if succeeds and options.out is none {
    any table_file.format returned formatted { io.printed() == formatted.bytes }
  }

  // A flat table gets a warning, unless that would spoil it. No other does, and neither fails.
  claim if succeeds {
    result.exit_code == 0 and any pooling.fit returned fitted {
      would_spoil = options.out is none and would_spoil_printed_table returned true
      (result.message is not none) == (fitted.flat_probability() is not none and not would_spoil)
    }
  }

  refuse_special_weights(options.weights)
  refuse_to_overwrite(options.weights, options.out)
  refuse_to_overwrite(options.sample, options.out)

  scorer = load_scorer(options.weights)
  examples = score_sample(scorer, options.sample)
  table = pooling.fit(examples, options.floor.value) catch e {
    counts = "{e.positives.with_noun("positive", "positives")} in {e.size}"
    fail Failure { message: "{options.sample.text()}: with {counts}, no table can keep to --floor" }
  }

  text = table_file.format(table)
  io.save_or_print(options.out?.path(), add => add(text))

  probability = table.flat_probability() else return Outcome {}
  if options.out is none and would_spoil_printed_table(text) { return Outcome {} }
  message = "warning: the table is flat, and gives every margin the probability {probability}"
  Outcome { message }
}

spec fn answers(table: Table, margins: [Margin]) -> [u8] {
  margins.flat_map(margin => "{table.calibrate(margin)}\n".bytes)
}

// Every margin is read first, so that a bad line can't leave half an answer behind.
fn apply(options: Apply) {
  claim never uses Stdout except [io.with_stdout]
  claim before io.with_stdout(_) { spares_every_input(standard_output) }
  claim before io.with_stdout(_) { read_table returned _ and read_margins returned _ }
  claim if succeeds {
    any read_table returned table {
      any read_margins returned margins { io.printed() == answers(table, margins) }
    }
  }

  refuse_to_overwrite(options.table, out: none)
  refuse_to_overwrite(options.margins, out: none)
  refuse_shared_input(options.table, options.margins, role: "margins")

  table = read_table(options.table)
  margins = read_margins(options.margins)
  print_answers(table, margins)
}

fn print_answers(table: Table, margins: [Margin]) {
  claim if succeeds { io.printed() == answers(table, margins) }

  io.with_stdout(add => {
    for margin in margins { add("{table.calibrate(margin)}\n") }
  })
}

fn check(options: Check) -> Outcome {
  claim before load_scorer(weights) { identical(weights, options.weights) }

  // The report is never printed into an input.
  claim never uses Stdout except [io.with_stdout]
  claim before io.with_stdout(_) {
    spares(options.weights.path(), standard_output) and spares_every_input(standard_output)
  }

  // It's about the table that was read and all that was scored, in the bins that were asked for.
  claim before checking.check(table, sample, bin_count) {
    (last read_table returned parsed and identical(table, parsed))
      and (last score_sample returned scored and identical(sample, scored))
      and bin_count == options.bins
  }

  claim before report_text.format(report) {
    last checking.check returned checked and identical(report, checked)
  }

  // Alarm or not, just the report's whole text is printed, and nothing until that has been made.
  claim before io.with_stdout(_) { report_text.format returned _ }
  claim if succeeds {
    any report_text.format returned formatted { io.printed() == formatted.bytes }
  }

  claim if succeeds {
    any checking.check returned checked {
      is_alarm = options.max_error is some(limit) and report_text.is_error_above(checked, limit)
      result.exit_code == (if is_alarm { 3 } else { 0 })
        and (result.message is not none) == is_alarm
    }
  }

  refuse_special_weights(options.weights)
  refuse_to_overwrite(options.weights, out: none)
  refuse_to_overwrite(options.table, out: none)
  refuse_to_overwrite(options.sample, out: none)
  refuse_shared_input(options.table, options.sample, role: "sample")

  scorer = load_scorer(options.weights)
  table = read_table(options.table)
  examples = score_sample(scorer, options.sample)
  report = checking.check(table, examples, options.bins)
  text = report_text.format(report)
  io.with_stdout(add => add(text))

  if options.max_error is some(limit) and report_text.is_error_above(report, limit) {
    error = report_text.decimal(report.calibration_error)
    message = "the calibration error of {error} is above the limit of {limit}"
    return Outcome { exit_code: 3, message }
  }

  Outcome {}
}

fn run(command: Command) -> Outcome {
  match command {
    :fit(options) => fit(options)
    :apply(options) => {
      apply(options)
      Outcome {}
    }
    :check(options) => check(options)
  }
}

// Whether standard error goes into one of the command's inputs, or into the table at --out.
fn would_damage_files(command: Command) -> Bool {
  claim result or messages_spare_files(command)

  match command {
    :fit(options) => would_get_messages(options.weights.path())
      or would_get_messages(options.sample.path())
      or (options.out is some(out) and would_get_messages(out.path()))
    :apply(options) => would_get_messages(options.table.path())
      or would_get_messages(options.margins?.path() else standard_input)
    :check(options) => would_get_messages(options.weights.path())
      or would_get_messages(options.table.path())
      or would_get_messages(options.sample.path())
  }
}

fn main() -> u8 {
  command = cli.read<Command>("calibrate") catch e { return cli.report(e) }

  // This is asked first, since a save puts another file under the name at --out.
  is_silent = would_damage_files(command)
  outcome = run(command) catch e {
    message = match e {
      Failure(failure) => failure.message
      io.Error(error) => "{error.unquoted()}"
    }

    Outcome { exit_code: 1, message }
  }

  if outcome.message is some(message) and not is_silent {
    return io.report(outcome.exit_code, "calibrate: {system.unquoted_line(message)}")
  }

  outcome.exit_code
}
