// The command line, and the rules that hold for every command.
import cli
import io
import system
import ./calibration { Margin, Table }
import ./checking { BinCount }
import ./floor_option { FloorOption }
import ./old_scorer { OldScorer }
import ./outcome { Failure, Outcome }
import ./pooling { Example }
import ./report_text
import ./rows { Problem }
import ./run_files {
  is_new_input, messages_spare, name_of, refuse_shared_input, refuse_to_overwrite, spares,
  spares_every_input, standard_input, standard_output, would_get_messages,
  would_spoil_printed_table,
}
import ./scorer { Scorer }
import ./table_file

// Every row that goes to C has had its length checked.
claim never uses OldScorer.score except [Scorer.margin]

// Only `fit` saves a file, and apart from help, only the three commands print.
claim never uses files except [files.read, io.save_or_print]
claim never uses io.save_or_print except [fit]
claim never uses Stdout except [fit, apply, check, cli.read, cli.report]

// Every input is opened here, in a way that `spares_every_input` sees. C is granted no file, since
// it has other rights than the user, and a name can mean another file in its process.
claim never uses io.stdin except [io.reader_or_stdin]
claim never uses Stdin except [io.reader_or_stdin, io.Reader.each_line, io.Reader.fill]

claim never uses files.read except [
  io.read,
  io.reader,
  io.reader_or_stdin,
  io.Reader.each_line,
  io.Reader.fill,
  io.is_same_file,
  io.stat,
  io.save_or_print,
]

// C is only given weights, by the function that says which.
claim never uses OldScorer.load except [load_scorer]

// No input is opened twice, under any of its names, since the first reader may have used it up.
// The weights are let off, since they're an ordinary file.
claim before io.read(input, _) { is_ordinary_or_missing(input) }
claim before io.reader(input) { is_new_input(input) }
claim before io.reader_or_stdin(input) { is_new_input(input else standard_input) }

// Apart from a wrong command line's, no message goes into an input or the table at --out, even one
// that the run hasn't opened.
claim never uses Log except [io.report, cli.report]

claim before io.report(_, _) {
  any cli.read<Command>(_, _, _, _, _) returned command { messages_spare_files(command) }
}

const byte_order_mark = "\u{feff}"

// Turns an old linear scorer's margins into probabilities.
type Command =
  | fit(Fit)      // score a labeled sample, and write a calibration table
  | apply(Apply)  // print the probability of each margin
  | check(Check)  // report how well a table matches a labeled sample

data Fit {
  weights: cli.File,                       // the scorer's weights
  floor: FloorOption = floor_option.zero,  // stay this far from 0 and 1, from 0 to 0.5
  out: cli.File?,                          // where to save the table, instead of printing it
  sample: cli.File,                        // a label and its features on each line
}

data Apply {
  table: cli.File,     // a calibration table
  margins: cli.File?,  // one margin on each line, or standard input if it's left out
}

data Check {
  weights: cli.File,       // the scorer's weights
  table: cli.File,         // a calibration table
  bins: BinCount = 10,     // how many bins of equal counts to aim for
  max_error: ErrorLimit?,  // exit with 3 if the calibration error is above this
  sample: cli.File,        // a label and its features on each line
}

type ErrorLimit = F64 where 0.0 <= it <= 1.0

Command is cli.Cli

Fit is cli.Cli {
  weights as "--weights FILE", floor as "--floor P", out as "--out FILE", sample as "SAMPLE"
}

Apply is cli.Cli { table as "--table FILE", margins as "MARGINS" }

Check is cli.Cli {
  weights as "--weights FILE",
  table as "--table FILE",
  bins as "--bins N",
  max_error as "--max-error E",
  sample as "SAMPLE"
}

fn bad_line(name: Str, line_number: Int, problem: Problem) -> Failure {
  Failure { message: "{name}: line {line_number}: {problem.message()}" }
}

// Passes each line to `handle`, and adds the file's name and the line's number to its problems.
fn each_line(take input: io.Reader, name: Str, handle: fn([u8]) fails Problem) {
  // The reader would take a lone byte-order mark, with no line feed, for a blank line.
  first_size = buffer_line(edit input)
  if input.buffered()[..first_size] == byte_order_mark.bytes { return }

  var line_number = 0
  input.each_line(line => {
    line_number += 1
    handle(line) catch problem { fail bad_line(name, line_number, problem) }
  })
}

spec fn labels_read() -> [Bool] {
  rows.parse_labeled.calls.flat_map(call => {
    if call.result is some(some(row)) { [row.is_positive] } else { [] }
  })
}

fn score_sample(scorer: Scorer, file: cli.File) -> List<Example> {
  // Each row that's read becomes one example, with its own label and the margin of its features.
  // A row that's refused ends the run.
  claim if succeeds { rows.parse_labeled never failed }
  claim if succeeds { result.map(example => example.is_positive) == labels_read() }
  claim if succeeds {
    result.size == Scorer.margin.calls.size
      and every at, call in Scorer.margin.calls { call.result == some(result[at].margin) }
  }

  claim before Scorer.margin(_, features) {
    last rows.parse_labeled returned some(row)
      and identical(features, row.features)
      and Scorer.margin.calls.size == labels_read().size - 1
  }

  var examples = List<Example>()
  each_line(io.reader(file.path()), file.text(), line => {
    row = rows.parse_labeled(line) else return
    examples.push(Example { margin: scorer.margin(row.features), is_positive: row.is_positive })
  })

  if examples.is_empty() {
    fail Failure { message: "{file.text()}: the sample has no examples" }
  }

  examples
}

spec fn messages_spare_files(command: Command) -> Bool {
  match command {
    :fit(options) => messages_spare(options.weights.path())
      and messages_spare(options.sample.path())
      and if options.out is some(out) { messages_spare(out.path()) }
    :apply(options) => messages_spare(options.table.path())
      and messages_spare(options.margins?.path() else standard_input)
    :check(options) => messages_spare(options.weights.path())
      and messages_spare(options.table.path())
      and messages_spare(options.sample.path())
  }
}

// It's left to `read_weights` to report a missing file or a folder.
fn refuse_special_weights(weights: cli.File) {
  stat = io.stat(weights.path()) else return
  if stat.kind is not :file | :folder {
    fail Failure { message: "{weights.text()}: the weights must be an ordinary file" }
  }
}

// Whether the system has said that `file` is no pipe, socket or device, which a read could use up.
spec fn is_ordinary_or_missing(file: Path) -> Bool {
  is_missing = any io.stat(path) returned none { identical(path, file) }
  is_stored = any io.stat(path) returned some(stat) {
    identical(path, file) and stat.kind is :file | :folder
  }

  is_missing or is_stored
}

// Faults in the weights are worded as C words them, whether it or Stet finds them.
fn read_weights(weights: cli.File) -> List<u8> {
  io.read(weights.path()) catch e {
    reason = match e.reason {
      :missing => "No such file or directory"
      :denied => "Permission denied"
      :is_folder => "Is a directory"
      :not_folder => "Not a directory"
      else => fail e
    }

    fail Failure { message: "{weights.text()}: {reason}" }
  }
}

fn load_scorer(weights: cli.File) -> Scorer {
  // C gets just what was read from the weights.
  claim before OldScorer.load(given) {
    any io.read(path, _) returned contents { identical(path, weights.path()) and contents == given }
  }

  contents = read_weights(weights)
  Scorer.load(contents) catch e { fail Failure { message: "{weights.text()}: {e.message}" } }
}

fn fit(options: Fit) -> Outcome {
  claim before load_scorer(weights) { identical(weights, options.weights) }

  // The table is saved or printed once, and never into an input.
  claim io.save_or_print.calls.size <= 1
  claim before io.save_or_print(target, _) {
    out = target else standard_output
    spares(options.weights.path(), out) and spares_every_input(out)
  }

  // Nothing is saved or printed until all that was scored has been fitted and formatted.
  claim before pooling.fit(sample, floor) {
    last score_sample returned scored and identical(sample, scored) and floor == options.floor.value
  }

  claim before table_file.format(table) {
    last pooling.fit returned fitted and identical(table, fitted)
  }

  claim never uses Stdout except [io.save_or_print]
  claim before io.save_or_print(_, _) { table_file.format returned _ }
  claim if succeeds { io.save_or_print returned _ }

  // The table goes where it was asked for, and what's printed is just its text.
  claim before io.save_or_print(target, _) { identical(target, options.out?.path()) }
  claim if succeeds and options.out is none {
    any table_file.format returned formatted { io.printed() == formatted.bytes }
  }

  // A flat table gets a warning, unless that would spoil it. No other does, and neither fails.
  claim if succeeds {
    result.exit_code == 0 and any pooling.fit returned fitted {
      would_spoil = options.out is none and would_spoil_printed_table returned true
      (result.message is not none) == (fitted.flat_probability() is not none and not would_spoil)
    }
  }

  refuse_special_weights(options.weights)
  refuse_to_overwrite(options.weights, options.out)
  refuse_to_overwrite(options.sample, options.out)

  scorer = load_scorer(options.weights)
  examples = score_sample(scorer, options.sample)
  table = pooling.fit(examples, options.floor.value) catch e {
    counts = "{e.positives.with_noun("positive", "positives")} in {e.size}"
    fail Failure { message: "{options.sample.text()}: with {counts}, no table can keep to --floor" }
  }

  text = table_file.format(table)
  io.save_or_print(options.out?.path(), add => add(text))

  probability = table.flat_probability() else return Outcome {}
  if options.out is none and would_spoil_printed_table(text) { return Outcome {} }
  message = "warning: the table is flat, and gives every margin the probability {probability}"
  Outcome { message }
}

// Reads until the next line is buffered, and returns its size, with its line feed if it has one.
fn buffer_line(edit input: io.Reader) -> Size {
  claim input.name == old input.name and input.end == old input.end
  claim input.position() == (old input).position()
  claim if succeeds { result <= input.buffered().size }
  claim every contents: List<u8> {
    if succeeds and input.end == system.no_limit and io.holds(input.name, contents) {
      result == 0
        or input.buffered()[..result] == contents[input.position()..input.position() + result]
    }
  }

  var searched: Size = 0
  while input.fill(searched + 1) > searched {
    if input.buffered()[searched..].find('\n') is some(at) { return searched + at + 1 }
    searched = input.buffered().size
  }

  searched
}

// Whether `text` has a line feed with nothing but blank space after it.
spec fn ends_between_lines(text: [u8]) -> Bool {
  any at in 0..text.size {
    text[at] == '\n' and every later in at..text.size { text[later].is_space() }
  }
}

// This can't use `each_line`, which doesn't show whether the last line was ended.
fn read_table(file: cli.File) -> Table {
  // A file that ends partway through a line never gives a table.
  claim never uses files except [files.read]
  claim every contents: List<u8> {
    if succeeds and io.holds(file.path().display(), contents) { ends_between_lines(contents) }
  }

  var input = io.reader(file.path()), parser = table_file.Parser.new(), line_number = 0
  if input.fill(byte_order_mark.size) > 0 and input.buffered().starts_with(byte_order_mark) {
    input.skip(byte_order_mark.size)
  }

  while input.fill(1) > 0 {
    invariant input.name == file.path().display() and input.end == system.no_limit
    invariant every contents: List<u8> {
      if io.holds(input.name, contents) {
        input.position() <= contents.size
          and (parser.table is none or ends_between_lines(contents[..input.position()]))
      }
    }

    size = buffer_line(edit input)
    line_number += 1
    parser.add_line(input.buffered()[..size]) catch problem {
      fail bad_line(file.text(), line_number, problem)
    }

    input.skip(size)
  }

  parser.finish() catch problem {
    fail Failure { message: "{file.text()}: {problem.message()}" }
  }
}

fn read_margins(file: cli.File?) -> List<Margin> {
  // Each line that's read gives one margin, in order.
  claim if succeeds {
    result.map(margin => some(margin)) == rows.parse_margin.calls.map(call => call.result)
  }

  var margins = List<Margin>()
  each_line(io.reader_or_stdin(file?.path()), name_of(file), line => {
    margins.push(rows.parse_margin(line))
  })

  margins
}

spec fn answers(table: Table, margins: [Margin]) -> [u8] {
  margins.flat_map(margin => "{table.calibrate(margin)}\n".bytes)
}

// Every margin is read first, so that a bad line can't leave half an answer behind.
fn apply(options: Apply) {
  claim never uses Stdout except [io.with_stdout]
  claim before io.with_stdout(_) { spares_every_input(standard_output) }
  claim before io.with_stdout(_) { read_table returned _ and read_margins returned _ }
  claim if succeeds {
    any read_table returned table {
      any read_margins returned margins { io.printed() == answers(table, margins) }
    }
  }

  refuse_to_overwrite(options.table, out: none)
  refuse_to_overwrite(options.margins, out: none)
  refuse_shared_input(options.table, options.margins, role: "margins")

  table = read_table(options.table)
  margins = read_margins(options.margins)
  print_answers(table, margins)
}

fn print_answers(table: Table, margins: [Margin]) {
  claim if succeeds { io.printed() == answers(table, margins) }

  io.with_stdout(add => {
    for margin in margins { add("{table.calibrate(margin)}\n") }
  })
}

fn check(options: Check) -> Outcome {
  claim before load_scorer(weights) { identical(weights, options.weights) }

  // The report is never printed into an input.
  claim never uses Stdout except [io.with_stdout]
  claim before io.with_stdout(_) {
    spares(options.weights.path(), standard_output) and spares_every_input(standard_output)
  }

  // It's about the table that was read and all that was scored, in the bins that were asked for.
  claim before checking.check(table, sample, bin_count) {
    (last read_table returned parsed and identical(table, parsed))
      and (last score_sample returned scored and identical(sample, scored))
      and bin_count == options.bins
  }

  claim before report_text.format(report) {
    last checking.check returned checked and identical(report, checked)
  }

  // Alarm or not, just the report's whole text is printed, and nothing until that has been made.
  claim before io.with_stdout(_) { report_text.format returned _ }
  claim if succeeds {
    any report_text.format returned formatted { io.printed() == formatted.bytes }
  }

  claim if succeeds {
    any checking.check returned checked {
      is_alarm = options.max_error is some(limit) and report_text.is_error_above(checked, limit)
      result.exit_code == (if is_alarm { 3 } else { 0 })
        and (result.message is not none) == is_alarm
    }
  }

  refuse_special_weights(options.weights)
  refuse_to_overwrite(options.weights, out: none)
  refuse_to_overwrite(options.table, out: none)
  refuse_to_overwrite(options.sample, out: none)
  refuse_shared_input(options.table, options.sample, role: "sample")

  scorer = load_scorer(options.weights)
  table = read_table(options.table)
  examples = score_sample(scorer, options.sample)
  report = checking.check(table, examples, options.bins)
  text = report_text.format(report)
  io.with_stdout(add => add(text))

  if options.max_error is some(limit) and report_text.is_error_above(report, limit) {
    error = report_text.decimal(report.calibration_error)
    message = "the calibration error of {error} is above the limit of {limit}"
    return Outcome { exit_code: 3, message }
  }

  Outcome {}
}

fn run(command: Command) -> Outcome {
  match command {
    :fit(options) => fit(options)
    :apply(options) => {
      apply(options)
      Outcome {}
    }
    :check(options) => check(options)
  }
}

// Whether standard error goes into one of the command's inputs, or into the table at --out.
fn would_damage_files(command: Command) -> Bool {
  claim result or messages_spare_files(command)

  match command {
    :fit(options) => would_get_messages(options.weights.path())
      or would_get_messages(options.sample.path())
      or (options.out is some(out) and would_get_messages(out.path()))
    :apply(options) => would_get_messages(options.table.path())
      or would_get_messages(options.margins?.path() else standard_input)
    :check(options) => would_get_messages(options.weights.path())
      or would_get_messages(options.table.path())
      or would_get_messages(options.sample.path())
  }
}

fn main() -> u8 {
  command = cli.read<Command>("calibrate") catch e { return cli.report(e) }

  // This is asked first, since a save puts another file under the name at --out.
  is_silent = would_damage_files(command)
  outcome = run(command) catch e {
    message = match e {
      Failure(failure) => failure.message
      io.Error(error) => "{error.unquoted()}"
    }

    Outcome { exit_code: 1, message }
  }

  if outcome.message is some(message) and not is_silent {
    return io.report(outcome.exit_code, "calibrate: {system.unquoted_line(message)}")
  }

  outcome.exit_code
}
