// Reads the inputs that are made of lines: a sample, margins and a table.
import cli
import io
import ./calibration { Margin, Table }
import ./lines { Lines }
import ./pooling { Example }
import ./rows
import ./run_files { name_of }
import ./scorer { Scorer }
import ./table_file

pub fn score_sample(scorer: Scorer, file: cli.File) -> List<Example> {
  // Each row that's read becomes one example, with its own label and the margin of its features.
  // A row that's refused ends the run.
  claim if succeeds { rows.parse_labeled never failed }
  claim if succeeds { result.map(example => example.is_positive) == labels_read() }
  claim if succeeds {
    result.size == Scorer.margin.calls.size
      and every at, call in Scorer.margin.calls { call.result == some(result[at].margin) }
  }

  claim before Scorer.margin(_, features) {
    last rows.parse_labeled returned some(row)
      and identical(features, row.features)
      and Scorer.margin.calls.size == labels_read().size - 1
  }

  var lines = Lines(io.reader(file.path()), file.text()), examples = List<Example>()
  while lines.advance() {
    parsed = rows.parse_labeled(lines.current()) catch e { fail lines.bad_line(e.message()) }
    row = parsed else continue
    margin = scorer.margin(row.features) catch e { fail lines.bad_line(e.message()) }
    examples.push(Example { margin, is_positive: row.is_positive })
  }

  if examples.is_empty() { fail lines.bad_file("the sample has no examples") }
  examples
}

spec fn labels_read() -> [Bool] {
  rows.parse_labeled.calls.flat_map(call => {
    if call.result is some(some(row)) { [row.is_positive] } else { [] }
  })
}

pub fn read_margins(file: cli.File?) -> List<Margin> {
  // Each line that's read gives one margin, in order.
  claim if succeeds {
    result.map(margin => some(margin)) == rows.parse_margin.calls.map(call => call.result)
  }

  var lines = Lines(io.reader_or_stdin(file?.path()), name_of(file)), margins = List<Margin>()
  while lines.advance() {
    margin = rows.parse_margin(lines.current()) catch e { fail lines.bad_line(e.message()) }
    margins.push(margin)
  }

  margins
}

pub fn read_table(file: cli.File) -> Table {
  // A file that ends partway through a line never gives a table.
  claim never uses files except [files.read]
  claim every contents: List<u8> {
    if succeeds and io.holds(file.path().display(), contents) { ends_between_lines(contents) }
  }

  var lines = Lines(io.reader(file.path()), file.text()), parser = table_file.Parser.new()
  while lines.advance() {
    invariant lines.line_number > 0 or parser.table is none
    invariant every contents: List<u8> {
      done = lines.line_end()
      if lines.reads(contents) {
        done <= contents.size and (parser.table is none or ends_between_lines(contents[..done]))
      }
    }

    parser.add_line(lines.current()) catch e { fail lines.bad_line(e.message()) }
  }

  parser.finish() catch e { fail lines.bad_file(e.message()) }
}

// Whether `text` has a line feed with nothing but blank space after it.
spec fn ends_between_lines(text: [u8]) -> Bool {
  any at in 0..text.size {
    text[at] == '\n' and every later in at..text.size { text[later].is_space() }
  }
}
