// Reads a table and some margins, and prints each margin's probability.
import cli
import io
import ../calibration { Margin, Table }
import ../inputs { read_margins, read_table }
import ../outcome { Outcome }
import ../run_files { RunFiles, refuse_shared_input, spares_every_input, standard_output }

pub data Options {
  table: cli.File,     // a calibration table
  margins: cli.File?,  // one margin on each line, or standard input if it's left out
}

pub Options is cli.Cli { table as "--table FILE", margins as "MARGINS" }

pub fn Options.files(self) -> RunFiles { RunFiles { inputs: [@table, @margins] } }

// Every margin is read first, so that a bad line can't leave half an answer behind.
pub fn run(options: Options) -> Outcome {
  claim never uses Stdout except [io.with_stdout]
  claim before io.with_stdout(_) { spares_every_input(standard_output) }
  claim before io.with_stdout(_) { read_table returned _ and read_margins returned _ }
  claim if succeeds {
    any read_table returned table {
      any read_margins returned margins { io.printed() == answers(table, margins) }
    }
  }

  options.files().refuse_to_overwrite()
  refuse_shared_input(options.table, options.margins, role: "margins")

  table = read_table(options.table)
  margins = read_margins(options.margins)
  print_answers(table, margins)
  Outcome {}
}

fn print_answers(table: Table, margins: [Margin]) {
  claim if succeeds { io.printed() == answers(table, margins) }

  io.with_stdout(add => {
    for margin in margins { add("{table.calibrate(margin)}\n") }
  })
}

spec fn answers(table: Table, margins: [Margin]) -> [u8] {
  margins.flat_map(margin => "{table.calibrate(margin)}\n".bytes)
}
