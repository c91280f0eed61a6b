// Reads an input a line at a time, and says where in it a problem is.
import io
import system
import ./outcome { Failure }

const byte_order_mark = "\u{feff}"

// std's `each_line` won't do. It doesn't show whether the last line was ended, and it takes a lone
// byte-order mark for a blank line.
pub unique type Lines {
  pub readonly input: io.Reader,  // its buffer begins with the current line
  pub readonly line_size: Size = 0,
  pub readonly line_number: Size = 0,
  name: Text,
} where line_size <= input.buffered().size

pub fn Lines.new(take input: io.Reader, name: Str) -> Lines { Lines { input, name } }

// Moves to the next line, or returns false if there's none. A byte-order mark at the start of the
// input is no part of any line.
pub fn Lines.advance(edit self) -> Bool {
  claim @input.name == (old self).input.name and @input.end == (old self).input.end
  claim if succeeds { @line_number > 0 }

  // Each line is the file's next bytes, and the lines only end where the file does.
  spec start = (old self).line_end()
  claim if succeeds and old @line_number > 0 { @input.position() == start }
  claim every contents: List<u8> {
    if succeeds and @reads(contents) and start <= contents.size {
      @line_end() <= contents.size
        and @current() == contents[@input.position()..@line_end()]
        and (result or @input.position() == contents.size)
    }
  }

  @input.skip(@line_size)
  @line_size = 0  // A read that fails leaves no current line.
  @line_size = buffer_line(edit @input)
  @line_number += 1
  if @line_number == 1 and @current().starts_with(byte_order_mark) {
    @input.skip(byte_order_mark.size)
    @line_size -= byte_order_mark.size
  }

  @line_size > 0
}

// Returns the line, with its line feed if it has one.
pub fn Lines.current(self) -> [u8] { @input.buffered()[..@line_size] }

pub fn Lines.bad_line(self, problem: Str) -> Failure { @bad_file("line {@line_number}: {problem}") }

pub fn Lines.bad_file(self, problem: Str) -> Failure { Failure { message: "{@name}: {problem}" } }

pub spec fn Lines.line_end(self) -> Int { @input.position() + @line_size }

// Whether the input is a whole file, and all that has been read of it agrees with `contents`.
pub spec fn Lines.reads(self, contents: [u8]) -> Bool {
  @input.end == system.no_limit and io.holds(@input.name, contents)
}

// Reads until the next line is buffered, and returns its size, with its line feed if it has one.
// It's inline because a call for each line makes `apply` about 2% slower.
inline fn buffer_line(edit input: io.Reader) -> Size {
  claim input.name == old input.name and input.end == old input.end
  claim input.position() == (old input).position()
  claim if succeeds { result <= input.buffered().size }
  claim every contents: List<u8> {
    if succeeds and input.end == system.no_limit and io.holds(input.name, contents) {
      result == 0
        or input.buffered()[..result] == contents[input.position()..input.position() + result]
    }
  }

  var searched: Size = 0
  while input.fill(searched + 1) > searched {
    if input.buffered()[searched..].find('\n') is some(at) { return searched + at + 1 }
    searched = input.buffered().size
  }

  searched
}
