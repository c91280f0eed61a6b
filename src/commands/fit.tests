// What fit prints and saves, with and without a floor, and when it warns.
import server/scenarios { CommandResult, check_all_or_nothing, read_file, run_command, write_file }
import ../samples { SmallSample }
import ../tool {
  fit_command, fit_sample, flat_warning, printed_flat_table, printed_table, refusal, sample_text,
  table_text, text_of, with_tool,
}

// With these weights, a row's one feature is its margin.
fn fit_margins(text: Str, options: Str = "") -> CommandResult {
  write_file("sample.csv", text)
  run_command("fit --weights testdata/weights/identity.txt {options} sample.csv")
}

// Returns the rows of a sample that all have one margin.
fn tied_rows(margin: Int, positives: Size, negatives: Size) -> Text {
  "1,{margin}\n".repeat(positives) + "0,{margin}\n".repeat(negatives)
}

test "fit prints a table, or saves it" with scenarios {
  with_tool(() => {
    expect run_command("{fit_command} sample.csv") == CommandResult { stdout: table_text }
    expect run_command("{fit_command} --out new.csv sample.csv") == CommandResult {}
    expect read_file("new.csv") == table_text
  })
}

test "a fit that's refused leaves the old table alone" with scenarios {
  with_tool(() => {
    expect fit_sample("1,2,3\n0,2\n").exit_code == 1
    expect read_file("table.csv") == table_text
  })
}

test "a fit that's refused prints no part of a table" with scenarios {
  with_tool(() => {
    write_file("sample.csv", "{sample_text}1,x,0\n")
    expect run_command("{fit_command} sample.csv")
      == refusal("sample.csv: line 6: column 2 isn't a finite number")
  })
}

test "whatever fails, the saved table is the old one or the new one" with scenarios {
  with_tool(() => {
    write_file("sample.csv", "0,1,1\n1,2,2\n")
    check_all_or_nothing("{fit_command} --out table.csv sample.csv")
  })
}

test "a floor pools the ends of the table, and nothing else" with scenarios {
  with_tool(() => {
    expect fit_margins("0,1\n0,2\n1,3\n0,4\n0,5\n1,6\n1,7\n0,8\n1,9\n1,10\n", "--floor 0.01")
      == printed_table("1,0.2 5,0.2 6,0.8 10,0.8")

    lower = tied_rows(-3, 0, 2) + tied_rows(-2, 1, 4) + tied_rows(-1, 1, 2)
    upper = tied_rows(0, 1, 1) + tied_rows(1, 3, 2) + tied_rows(2, 3, 1)
    expect fit_margins(lower + upper, "--floor 0.15")
      == printed_table("-3,0.2 -1,0.2 0,0.5 1,0.6 2,0.75")
  })
}

test "a probability may be exactly at the floor" with scenarios {
  with_tool(() => {
    expect fit_margins(tied_rows(1, 8, 17) + tied_rows(5, 17, 8), "--floor 0.32")
      == printed_table("1,0.32 5,0.68")
  })
}

test "a floor of 0 changes nothing, and any other rules out 0 and 1" with scenarios {
  with_tool(() => {
    expect run_command("{fit_command} --floor {each("0", "-0", "0.00e5", "0E-400")} sample.csv")
      == CommandResult { stdout: table_text }
    expect run_command("{fit_command} --floor {each("1e-20", "0.5")} sample.csv")
      == printed_flat_table("-1,0.5 3,0.5", "0.5")
  })
}

test "a table with a floor is saved as it's printed, and apply keeps to it" with scenarios {
  with_tool(() => {
    lower = tied_rows(-2, 1, 3) + tied_rows(0, 1, 1)
    upper = tied_rows(1, 2, 1) + tied_rows(2, 3, 1) + tied_rows(4, 1, 0)
    printed = fit_margins(lower + upper, "--floor 0.25").stdout
    expect fit_margins(lower + upper, "--floor 0.25 --out t.csv") == CommandResult {}
    expect read_file("t.csv") == printed
    expect run_command("apply --table t.csv", input: "-100\n-1\n0.5\n2\n100\n")
      == CommandResult { stdout: "0.25\n0.375\n0.625\n0.75\n0.75\n" }
  })
}

test "a floor that no table can keep to is refused, and the old table stays" with scenarios {
  with_tool(() => {
    expect fit_sample("0,1,0\n0,2,0\n", "--floor 0.01")
      == refusal("sample.csv: with 0 positives in 2, no table can keep to --floor")
    expect read_file("table.csv") == table_text
    expect fit_margins("0,1\n1,2\n1,3\n", "--floor 0.4")
      == refusal("sample.csv: with 2 positives in 3, no table can keep to --floor")

    expect fit_margins("0,1\n0,2\n0,3\n1,4\n", "--floor 0.3 --out table.csv")
      == refusal("sample.csv: with 1 positive in 4, no table can keep to --floor")
    expect read_file("table.csv") == table_text
  })
}

test "a flat table is printed with a warning" with scenarios {
  with_tool(() => {
    // The scorer is backwards, every margin is the same, or every label is.
    expect fit_margins("0,-1\n0,-2\n0,-3\n1,-4\n1,-5\n")
      == printed_flat_table("-5,0.4 -1,0.4", "0.4")
    expect fit_margins(tied_rows(7, 1, 3)) == printed_flat_table("7,0.25", "0.25")
    expect fit_margins("0,1\n0,2\n") == printed_flat_table("1,0 2,0", "0")
    expect fit_margins("1,1\n1,2\n") == printed_flat_table("1,1 2,1", "1")
  })
}

test "a table that a floor has flattened is saved with a warning" with scenarios {
  with_tool(() => {
    expect fit_margins("0,1\n0,2\n0,3\n1,4\n0,5\n1,6\n1,7\n1,8\n", "--floor 1e-20 --out t.csv")
      == CommandResult { stderr: flat_warning("0.5") }
    expect run_command("apply --table t.csv", input: "0\n4.5\n9\n")
      == CommandResult { stdout: "0.5\n0.5\n0.5\n" }
  })
}

test "fit warns just when apply gives every margin one answer" (sample: SmallSample)
    with scenarios {
  with_tool(() => {
    outcome = fit_sample(text_of(sample), "--floor {each("0", "1e-20", "0.3")}")
    if outcome.exit_code == 1 {
      expect outcome.stderr.ends_with("no table can keep to --floor\n")
      return
    }

    // These reach past both ends of any such sample's margins.
    margins = List.filled_by(53, at => "{F64(at - 32) / 8.0}\n").join("")
    printed = run_command("apply --table table.csv", input: margins).stdout
    lines = printed.lines()
    stderr = if lines.all(line => line == lines[0]) { flat_warning(lines[0]) } else { "" }
    expect outcome == CommandResult { stderr }
  })
}
