// What the system has to have said of a file, for the claims on main and the commands.
part of run_files

// Whether the system has said that writing to `out` changes no input that has been opened.
pub spec fn spares_every_input(out: Path) -> Bool {
  (every io.read(input, _) returned _ { spares(input, out) })
    and (every io.reader(input) returned _ { spares(input, out) })
    and every io.reader_or_stdin(input) returned _ { spares(input else standard_input, out) }
}

pub spec fn spares(input: Path, out: Path) -> Bool {
  stores_nothing = any io.stat(path) returned some(stat) {
    identical(path, out) and stat.kind is :char_device | :socket
  }

  are_distinct(input, out) or stores_nothing
}

// Whether the system has said that a message doesn't change `file`, or couldn't look one of them
// up.
pub spec fn messages_spare(file: Path) -> Bool {
  is_unknown = any io.is_same_file(first, second) failed _ {
    identical(first, file) and identical(second, standard_error)
  }

  spares(file, standard_error) or is_unknown
}

// Whether the system has said that `next` is none of the inputs that have been opened, or else that
// it's a device such as a terminal, which can give more after its input has ended.
pub spec fn is_new_input(next: Path) -> Bool {
  is_unopened = (every io.reader(input) returned _ { are_distinct(input, next) })
    and every io.reader_or_stdin(input) returned _ { are_distinct(input else standard_input, next) }

  is_device = any io.stat(path) returned some(stat) {
    identical(path, next) and stat.kind is :char_device
  }

  is_unopened or is_device
}

spec fn are_distinct(a: Path, b: Path) -> Bool {
  any io.is_same_file(first, second) returned false { identical(first, a) and identical(second, b) }
}
