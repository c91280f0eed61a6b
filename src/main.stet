// The command line, and the rules that hold for every command.
import cli
import io
import system
import ./commands/apply
import ./commands/check
import ./commands/fit
import ./old_scorer { OldScorer }
import ./outcome { Failure, Outcome }
import ./run_files { RunFiles, is_new_input, messages_spare, standard_input }
import ./scorer { Scorer }
import ./weights { is_ordinary_or_missing, load_scorer }

// Every row that goes to C has had its length checked.
claim never uses OldScorer.score except [Scorer.margin]

// Only `fit` saves a file, and apart from help, only the three commands print.
claim never uses files except [files.read, io.save_or_print]
claim never uses io.save_or_print except [fit.run]
claim never uses Stdout except [fit.run, apply.run, check.run, cli.read, cli.report]

// Every input is opened in a way that `spares_every_input` sees. C is granted no file, since
// it has other rights than the user, and a name can mean another file in its process.
claim never uses io.stdin except [io.reader_or_stdin]
claim never uses Stdin except [io.reader_or_stdin, io.Reader.fill]

claim never uses files.read except [
  io.read,
  io.reader,
  io.reader_or_stdin,
  io.Reader.fill,
  io.is_same_file,
  io.stat,
  io.save_or_print,
]

// C is only given weights, by the function that says which.
claim never uses OldScorer.load except [load_scorer]

// No input is opened twice, under any of its names, since the first reader may have used it up.
// The weights are let off, since they're an ordinary file.
claim before io.read(input, _) { is_ordinary_or_missing(input) }
claim before io.reader(input) { is_new_input(input) }
claim before io.reader_or_stdin(input) { is_new_input(input else standard_input) }

// Apart from a wrong command line's, no message goes into an input or the table at --out, even one
// that the run hasn't opened.
claim never uses Log except [io.report, cli.report]

claim before io.report(_, _) {
  any cli.read<Command>(_, _, _, _, _) returned command { messages_spare_files(command) }
}

// Turns an old linear scorer's margins into probabilities.
type Command =
  | fit(fit.Options)      // score a labeled sample, and write a calibration table
  | apply(apply.Options)  // print the probability of each margin
  | check(check.Options)  // report how well a table matches a labeled sample

Command is cli.Cli

fn main() -> u8 {
  command = cli.read<Command>("calibrate") catch e { return cli.report(e) }

  // This is asked first, since a save puts another file under the name at --out.
  is_silent = would_damage_files(command)
  outcome = run(command) catch e {
    message = match e {
      Failure(failure) => failure.message
      io.Error(error) => "{error.unquoted()}"
    }

    Outcome { exit_code: 1, message }
  }

  if outcome.message is some(message) and not is_silent {
    return io.report(outcome.exit_code, "calibrate: {system.unquoted_line(message)}")
  }

  outcome.exit_code
}

fn run(command: Command) -> Outcome {
  match command {
    :fit(options) => fit.run(options)
    :apply(options) => apply.run(options)
    :check(options) => check.run(options)
  }
}

fn Command.files(self) -> RunFiles {
  match self {
    :fit(options) => options.files()
    :apply(options) => options.files()
    :check(options) => options.files()
  }
}

// Whether standard error goes into one of the command's inputs, or into the table at --out.
fn would_damage_files(command: Command) -> Bool {
  claim result or messages_spare_files(command)

  command.files().would_get_messages()
}

// This lists the files for itself, so that a proof fails if a command's `files` leaves one out.
spec fn messages_spare_files(command: Command) -> Bool {
  match command {
    :fit(options) => messages_spare(options.weights.path())
      and messages_spare(options.sample.path())
      and if options.out is some(out) { messages_spare(out.path()) }
    :apply(options) => messages_spare(options.table.path())
      and messages_spare(options.margins?.path() else standard_input)
    :check(options) => messages_spare(options.weights.path())
      and messages_spare(options.table.path())
      and messages_spare(options.sample.path())
  }
}
