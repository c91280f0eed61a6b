// Keeps a run from damaging its own files, or from reading one of them twice.
part specs/run_files

import cli
import io
import ./outcome { Failure }

pub const standard_input: Path = "/dev/stdin"
pub const standard_output: Path = "/dev/stdout"
const standard_error: Path = "/dev/stderr"

pub data RunFiles {
  inputs: List<cli.File?>,  // in the order that they're read, with none for standard input
  out: cli.File? = none,    // where the output is saved, or none if it's printed
}

pub fn name_of(input: cli.File?) -> Str { input?.text() else "standard input" }

fn path_of(input: cli.File?) -> Path { input?.path() else standard_input }

// What the system says of two names. Each guard below decides every case for itself.
type Overlap =
  | distinct                    // They're two files, or one of them is missing.
  | same_device                 // It's a terminal, or a device like /dev/null.
  | same_socket                 // It's a socket.
  | same_file                   // It's anything else, including a pipe or a disk.
  | same_but_unknown(io.Error)  // They're one file, but its kind couldn't be looked up.
  | unknown(io.Error)           // One of the names couldn't be looked up.

fn overlap(first: Path, second: Path) -> Overlap {
  is_same = io.is_same_file(first, second) catch e { return :unknown(e) }
  if not is_same { return :distinct }

  stat = io.stat(second) catch e { return :same_but_unknown(e) }
  match stat?.kind {
    some(:char_device) => :same_device
    some(:socket) => :same_socket
    else => :same_file
  }
}

// With no `out`, the output is printed, and the shell may have sent that to an input, as by `>>`.
pub fn RunFiles.refuse_to_overwrite(self) {
  target = @out?.path() else standard_output
  for input in @inputs {
    match overlap(path_of(input), target) {
      // Writing to a terminal or a socket doesn't change what's read from it.
      :distinct | :same_device | :same_socket => {}
      :same_file => fail Failure {
        message: "{name_of(input)}: the output would overwrite this input",
      }
      :same_but_unknown(e) | :unknown(e) => fail e
    }
  }
}

pub fn refuse_shared_input(table: cli.File, other: cli.File?, role: Str) {
  match overlap(table.path(), path_of(other)) {
    // At a terminal, the other input can be typed after the table has been ended. A socket can
    // only end once, so the table would use it up.
    :distinct | :same_device => {}
    :same_socket | :same_file => fail Failure {
      message: "{table.text()}: one input can't be both the table and the {role}",
    }
    :same_but_unknown(e) | :unknown(e) => fail e
  }
}

// Whether standard error goes into one of the inputs, or into the file at `out`.
pub fn RunFiles.would_get_messages(self) -> Bool {
  for input in @inputs {
    if would_message_damage(path_of(input)) { return true }
  }

  @out is some(out) and would_message_damage(out.path())
}

// Unlike the guards above, this can't fail, since it decides whether a failure may be reported.
fn would_message_damage(file: Path) -> Bool {
  match overlap(file, standard_error) {
    :distinct | :same_device | :same_socket => false
    :same_file | :same_but_unknown(_) => true
    // A name that can't be looked up is a fault that the user has to be told of.
    :unknown(_) => false
  }
}

// Whether standard error goes into a file that holds just the table, as after `> t 2>&1`. This only
// works once the table has been printed, since it asks whether the file is now the table's size.
pub fn would_spoil_printed_table(printed: Str) -> Bool {
  stat = io.stat(standard_output) catch _ { return false }
  stat is some(file)
    and file.kind is :file
    and file.size == printed.size
    and would_message_damage(standard_output)
}
