// Reads the inputs that are made of lines: a sample, margins and a table.
import cli
import io
import system
import ./calibration { Margin, Table }
import ./outcome { Failure }
import ./pooling { Example }
import ./rows { Problem }
import ./run_files { name_of }
import ./scorer { Scorer }
import ./table_file

const byte_order_mark = "\u{feff}"

pub fn score_sample(scorer: Scorer, file: cli.File) -> List<Example> {
  // Each row that's read becomes one example, with its own label and the margin of its features.
  // A row that's refused ends the run.
  claim if succeeds { rows.parse_labeled never failed }
  claim if succeeds { result.map(example => example.is_positive) == labels_read() }
  claim if succeeds {
    result.size == Scorer.margin.calls.size
      and every at, call in Scorer.margin.calls { call.result == some(result[at].margin) }
  }

  claim before Scorer.margin(_, features) {
    last rows.parse_labeled returned some(row)
      and identical(features, row.features)
      and Scorer.margin.calls.size == labels_read().size - 1
  }

  var examples = List<Example>()
  each_line(io.reader(file.path()), file.text(), line => {
    row = rows.parse_labeled(line) else return
    examples.push(Example { margin: scorer.margin(row.features), is_positive: row.is_positive })
  })

  if examples.is_empty() {
    fail Failure { message: "{file.text()}: the sample has no examples" }
  }

  examples
}

spec fn labels_read() -> [Bool] {
  rows.parse_labeled.calls.flat_map(call => {
    if call.result is some(some(row)) { [row.is_positive] } else { [] }
  })
}

pub fn read_margins(file: cli.File?) -> List<Margin> {
  // Each line that's read gives one margin, in order.
  claim if succeeds {
    result.map(margin => some(margin)) == rows.parse_margin.calls.map(call => call.result)
  }

  var margins = List<Margin>()
  each_line(io.reader_or_stdin(file?.path()), name_of(file), line => {
    margins.push(rows.parse_margin(line))
  })

  margins
}

// This can't use `each_line`, which doesn't show whether the last line was ended.
pub fn read_table(file: cli.File) -> Table {
  // A file that ends partway through a line never gives a table.
  claim never uses files except [files.read]
  claim every contents: List<u8> {
    if succeeds and io.holds(file.path().display(), contents) { ends_between_lines(contents) }
  }

  var input = io.reader(file.path()), parser = table_file.Parser.new(), line_number = 0
  if input.fill(byte_order_mark.size) > 0 and input.buffered().starts_with(byte_order_mark) {
    input.skip(byte_order_mark.size)
  }

  while input.fill(1) > 0 {
    invariant input.name == file.path().display() and input.end == system.no_limit
    invariant every contents: List<u8> {
      if io.holds(input.name, contents) {
        input.position() <= contents.size
          and (parser.table is none or ends_between_lines(contents[..input.position()]))
      }
    }

    size = buffer_line(edit input)
    line_number += 1
    parser.add_line(input.buffered()[..size]) catch problem {
      fail bad_line(file.text(), line_number, problem)
    }

    input.skip(size)
  }

  parser.finish() catch problem {
    fail Failure { message: "{file.text()}: {problem.message()}" }
  }
}

// Whether `text` has a line feed with nothing but blank space after it.
spec fn ends_between_lines(text: [u8]) -> Bool {
  any at in 0..text.size {
    text[at] == '\n' and every later in at..text.size { text[later].is_space() }
  }
}

// Passes each line to `handle`, and adds the file's name and the line's number to its problems.
fn each_line(take input: io.Reader, name: Str, handle: fn([u8]) fails Problem) {
  // The reader would take a lone byte-order mark, with no line feed, for a blank line.
  first_size = buffer_line(edit input)
  if input.buffered()[..first_size] == byte_order_mark.bytes { return }

  var line_number = 0
  input.each_line(line => {
    line_number += 1
    handle(line) catch problem { fail bad_line(name, line_number, problem) }
  })
}

// Reads until the next line is buffered, and returns its size, with its line feed if it has one.
fn buffer_line(edit input: io.Reader) -> Size {
  claim input.name == old input.name and input.end == old input.end
  claim input.position() == (old input).position()
  claim if succeeds { result <= input.buffered().size }
  claim every contents: List<u8> {
    if succeeds and input.end == system.no_limit and io.holds(input.name, contents) {
      result == 0
        or input.buffered()[..result] == contents[input.position()..input.position() + result]
    }
  }

  var searched: Size = 0
  while input.fill(searched + 1) > searched {
    if input.buffered()[searched..].find('\n') is some(at) { return searched + at + 1 }
    searched = input.buffered().size
  }

  searched
}

fn bad_line(name: Str, line_number: Int, problem: Problem) -> Failure {
  Failure { message: "{name}: line {line_number}: {problem.message()}" }
}
