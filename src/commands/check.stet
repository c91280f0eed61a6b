// Scores a labeled sample, prints how well a table matches it, and may then raise the alarm.
import cli
import io
import ../checking { BinCount }
import ../inputs { read_table, score_sample }
import ../outcome { Outcome }
import ../report_text
import ../run_files { RunFiles, refuse_shared_input, spares, spares_every_input, standard_output }
import ../weights { load_scorer, refuse_special_weights }

pub data Options {
  weights: cli.File,       // the scorer's weights
  table: cli.File,         // a calibration table
  bins: BinCount = 10,     // how many bins of equal counts to aim for
  max_error: ErrorLimit?,  // exit with 3 if the calibration error is above this
  sample: cli.File,        // a label and its features on each line
}

type ErrorLimit = F64 where 0.0 <= it <= 1.0

pub Options is cli.Cli {
  weights as "--weights FILE",
  table as "--table FILE",
  bins as "--bins N",
  max_error as "--max-error E",
  sample as "SAMPLE"
}

pub fn Options.files(self) -> RunFiles { RunFiles { inputs: [@weights, @table, @sample] } }

pub fn run(options: Options) -> Outcome {
  claim before load_scorer(weights) { identical(weights, options.weights) }

  // The report is never printed into an input.
  claim never uses Stdout except [io.with_stdout]
  claim before io.with_stdout(_) {
    spares(options.weights.path(), standard_output) and spares_every_input(standard_output)
  }

  // It's about the table that was read and all that was scored, in the bins that were asked for.
  claim before checking.check(table, sample, bin_count) {
    (last read_table returned parsed and identical(table, parsed))
      and (last score_sample returned scored and identical(sample, scored))
      and bin_count == options.bins
  }

  claim before report_text.format(report) {
    last checking.check returned checked and identical(report, checked)
  }

  // Alarm or not, just the report's whole text is printed, and nothing until that has been made.
  claim before io.with_stdout(_) { report_text.format returned _ }
  claim if succeeds {
    any report_text.format returned formatted { io.printed() == formatted.bytes }
  }

  claim if succeeds {
    any checking.check returned checked {
      is_alarm = options.max_error is some(limit) and report_text.is_error_above(checked, limit)
      result.exit_code == (if is_alarm { 3 } else { 0 })
        and (result.message is not none) == is_alarm
    }
  }

  refuse_special_weights(options.weights)
  options.files().refuse_to_overwrite()
  refuse_shared_input(options.table, options.sample, role: "sample")

  scorer = load_scorer(options.weights)
  table = read_table(options.table)
  examples = score_sample(scorer, options.sample)
  report = checking.check(table, examples, options.bins)
  text = report_text.format(report)
  io.with_stdout(add => add(text))

  if options.max_error is some(limit) and report_text.is_error_above(report, limit) {
    error = report_text.decimal(report.calibration_error)
    message = "the calibration error of {error} is above the limit of {limit}"
    return Outcome { exit_code: 3, message }
  }

  Outcome {}
}
