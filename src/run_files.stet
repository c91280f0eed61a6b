// Keeps a run from damaging its own files, or from reading one of them twice.
part specs/run_files

import cli
import io
import ./outcome { Failure }

pub const standard_input: Path = "/dev/stdin"
pub const standard_output: Path = "/dev/stdout"
const standard_error: Path = "/dev/stderr"

pub fn name_of(input: cli.File?) -> Str { input?.text() else "standard input" }

// With no `out`, the output is printed, and the shell may have sent that to an input, as by `>>`.
pub fn refuse_to_overwrite(input: cli.File?, out: cli.File?) {
  target = out?.path() else standard_output
  if not io.is_same_file(input?.path() else standard_input, target) { return }

  // Writing to a terminal or a socket doesn't change what's read from it.
  if io.stat(target)?.kind is some(:char_device | :socket) { return }
  fail Failure { message: "{name_of(input)}: the output would overwrite this input" }
}

pub fn refuse_shared_input(table: cli.File, other: cli.File?, role: Str) {
  source = other?.path() else standard_input
  if not io.is_same_file(table.path(), source) { return }

  // At a terminal, the other input can be typed after the table has been ended.
  if io.stat(source)?.kind is some(:char_device) { return }
  fail Failure { message: "{table.text()}: one input can't be both the table and the {role}" }
}

pub fn would_get_messages(file: Path) -> Bool {
  // A name that can't be looked up is a fault that the user has to be told of.
  is_same = io.is_same_file(file, standard_error) catch _ { false }
  if not is_same { return false }

  stat = io.stat(standard_error) catch _ { return true }
  stat?.kind is not some(:char_device | :socket)
}

// Whether standard error goes into a file that holds just the printed table, as after `> t 2>&1`.
pub fn would_spoil_printed_table(text: Str) -> Bool {
  stat = io.stat(standard_output) catch _ { return false }
  stat is some(file)
    and file.kind is :file
    and file.size == text.size
    and would_get_messages(standard_output)
}
