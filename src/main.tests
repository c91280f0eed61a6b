// These tests run the real main on a simulated machine.
import server/scenarios { CommandResult, check_all_or_nothing, read_file, run_command, write_file }
import ./checking { BinCount }
import ./samples { SmallSample }
import ./tool {
  check_command, check_sample, fit_command, fit_sample, flat_warning, printed_flat_table,
  printed_table, refusal, sample_text, save_table_of, table_text, text_of, with_tool,
}

test "fit prints a table, or saves it" with scenarios {
  with_tool(() => {
    expect run_command("{fit_command} sample.csv") == CommandResult { stdout: table_text }
    expect run_command("{fit_command} --out new.csv sample.csv") == CommandResult {}
    expect read_file("new.csv") == table_text
  })
}

test "apply gives a fit's examples their own share of positives" (sample: SmallSample)
    with scenarios {
  with_tool(() => {
    save_table_of(sample)

    margins = sample.map(((step, _)) => "{0.5 - F64(step) / 3.0}\n").join("")
    printed = run_command("apply --table table.csv", input: margins).stdout
    lines = printed.lines()
    expect lines.size == sample.size
    for line in lines {
      var alike = List<Bool>()
      for at, (_, label) in sample {
        if lines[at] == line { alike.push(label) }
      }

      expect line.to_float() == F64(alike.count(label => label)) / F64(alike.size)
    }
  })
}

test "a fit that's refused leaves the old table alone" with scenarios {
  with_tool(() => {
    expect fit_sample("1,2,3\n0,2\n").exit_code == 1
    expect read_file("table.csv") == table_text
  })
}

test "a fit that's refused prints no part of a table" with scenarios {
  with_tool(() => {
    write_file("sample.csv", "{sample_text}1,x,0\n")
    expect run_command("{fit_command} sample.csv")
      == refusal("sample.csv: line 6: column 2 isn't a finite number")
  })
}

test "whatever fails, the saved table is the old one or the new one" with scenarios {
  with_tool(() => {
    write_file("sample.csv", "0,1,1\n1,2,2\n")
    check_all_or_nothing("{fit_command} --out table.csv sample.csv")
  })
}

// With these weights, a row's one feature is its margin.
const floor_command = "fit --weights testdata/weights/identity.txt --floor"

fn fit_with_floor(floor: Str, text: Str) -> CommandResult {
  write_file("sample.csv", text)
  run_command("{floor_command} {floor} sample.csv")
}

// Returns the rows of a sample that all have one margin.
fn tied_rows(margin: Int, positives: Size, negatives: Size) -> Text {
  "1,{margin}\n".repeat(positives) + "0,{margin}\n".repeat(negatives)
}

test "a floor pools the ends of the table, and nothing else" with scenarios {
  with_tool(() => {
    expect fit_with_floor("0.01", "0,1\n0,2\n1,3\n0,4\n0,5\n1,6\n1,7\n0,8\n1,9\n1,10\n")
      == printed_table("1,0.2 5,0.2 6,0.8 10,0.8")

    lower = tied_rows(-3, 0, 2) + tied_rows(-2, 1, 4) + tied_rows(-1, 1, 2)
    upper = tied_rows(0, 1, 1) + tied_rows(1, 3, 2) + tied_rows(2, 3, 1)
    expect fit_with_floor("0.15", lower + upper)
      == printed_table("-3,0.2 -1,0.2 0,0.5 1,0.6 2,0.75")
  })
}

test "a probability may be exactly at the floor" with scenarios {
  with_tool(() => {
    expect fit_with_floor("0.32", tied_rows(1, 8, 17) + tied_rows(5, 17, 8))
      == printed_table("1,0.32 5,0.68")
  })
}

test "a floor of 0 changes nothing, and any other rules out 0 and 1" with scenarios {
  with_tool(() => {
    expect run_command("{fit_command} --floor {each("0", "-0", "0.00e5", "0E-400")} sample.csv")
      == CommandResult { stdout: table_text }
    expect run_command("{fit_command} --floor {each("1e-20", "0.5")} sample.csv")
      == printed_flat_table("-1,0.5 3,0.5", "0.5")
  })
}

test "a table with a floor is saved as it's printed, and apply keeps to it" with scenarios {
  with_tool(() => {
    lower = tied_rows(-2, 1, 3) + tied_rows(0, 1, 1)
    upper = tied_rows(1, 2, 1) + tied_rows(2, 3, 1) + tied_rows(4, 1, 0)
    printed = fit_with_floor("0.25", lower + upper).stdout
    expect run_command("{floor_command} 0.25 --out t.csv sample.csv") == CommandResult {}
    expect read_file("t.csv") == printed
    expect run_command("apply --table t.csv", input: "-100\n-1\n0.5\n2\n100\n")
      == CommandResult { stdout: "0.25\n0.375\n0.625\n0.75\n0.75\n" }
  })
}

test "a floor that no table can keep to is refused, and the old table stays" with scenarios {
  with_tool(() => {
    expect fit_sample("0,1,0\n0,2,0\n", "--floor 0.01")
      == refusal("sample.csv: with 0 positives in 2, no table can keep to --floor")
    expect read_file("table.csv") == table_text
    expect fit_with_floor("0.4", "0,1\n1,2\n1,3\n")
      == refusal("sample.csv: with 2 positives in 3, no table can keep to --floor")

    write_file("sample.csv", "0,1\n0,2\n0,3\n1,4\n")
    expect run_command("{floor_command} 0.3 --out table.csv sample.csv")
      == refusal("sample.csv: with 1 positive in 4, no table can keep to --floor")
    expect read_file("table.csv") == table_text
  })
}

test "a floor that isn't a number from 0 to 0.5 exits with 2" with scenarios {
  with_tool(() => {
    floor = each("0.6", "0.500000000000001", "-0.1", "1", "nan", "inf", "1e999", "0x1p-2", "x", "")
    outcome = fit_sample(sample_text, "--floor={floor}")
    expect (outcome.exit_code, outcome.stdout) == (2, "") and outcome.stderr.contains("--floor")
  })
}

test "a floor that's too near 0 for a float keeps its sign" with scenarios {
  with_tool(() => {
    tiny = each("1e-400", "0.1E-99999999999999999999", "0.{"0".repeat(400)}9")
    expect run_command("{fit_command} --floor {tiny} sample.csv")
      == printed_flat_table("-1,0.5 3,0.5", "0.5")
    expect run_command("{fit_command} --floor -{tiny} sample.csv").exit_code == 2
  })
}

test "only fit takes a floor" with scenarios {
  with_tool(() => {
    command = each("apply", "{check_command} sample.csv")
    expect run_command("{command} --table table.csv --floor 0").exit_code == 2
  })
}

test "a flat table is printed with a warning" with scenarios {
  with_tool(() => {
    // The scorer is backwards, every margin is the same, or every label is.
    expect fit_with_floor("0", "0,-1\n0,-2\n0,-3\n1,-4\n1,-5\n")
      == printed_flat_table("-5,0.4 -1,0.4", "0.4")
    expect fit_with_floor("0", tied_rows(7, 1, 3)) == printed_flat_table("7,0.25", "0.25")
    expect fit_with_floor("0", "0,1\n0,2\n") == printed_flat_table("1,0 2,0", "0")
    expect fit_with_floor("0", "1,1\n1,2\n") == printed_flat_table("1,1 2,1", "1")
  })
}

test "a table that a floor has flattened is saved with a warning" with scenarios {
  with_tool(() => {
    write_file("sample.csv", "0,1\n0,2\n0,3\n1,4\n0,5\n1,6\n1,7\n1,8\n")
    expect run_command("{floor_command} 1e-20 --out t.csv sample.csv")
      == CommandResult { stderr: flat_warning("0.5") }
    expect run_command("apply --table t.csv", input: "0\n4.5\n9\n")
      == CommandResult { stdout: "0.5\n0.5\n0.5\n" }
  })
}

test "fit warns just when apply gives every margin one answer" (sample: SmallSample)
    with scenarios {
  with_tool(() => {
    outcome = fit_sample(text_of(sample), "--floor {each("0", "1e-20", "0.3")}")
    if outcome.exit_code == 1 {
      expect outcome.stderr.ends_with("no table can keep to --floor\n")
      return
    }

    // These reach past both ends of any such sample's margins.
    margins = List.filled_by(53, at => "{F64(at - 32) / 8.0}\n").join("")
    printed = run_command("apply --table table.csv", input: margins).stdout
    lines = printed.lines()
    stderr = if lines.all(line => line == lines[0]) { flat_warning(lines[0]) } else { "" }
    expect outcome == CommandResult { stderr }
  })
}

test "apply prints a probability for each margin, from a file or standard input" with scenarios {
  with_tool(() => {
    margins = "2\n-7\r\n-0.5\n0.3\n1e9"
    expected = CommandResult { stdout: "0.75\n0\n0.25\n0.5\n1\n" }
    write_file("margins", margins)
    expect run_command("apply --table table.csv margins") == expected
    expect run_command("apply --table table.csv", input: margins) == expected
    expect run_command("apply --table table.csv", input: "") == CommandResult {}
  })
}

// The values of the summary have spaces between them.
fn printed_report(summary: Str, bins: [Str]) -> Text {
  names = "examples positives below_table above_table certain_and_wrong "
    + "brier baseline_brier log_loss calibration_error"
  values = summary.words().list()

  var text = ""
  for at, name in names.words().list() { text.add("{name},{values[at]}\n") }
  "{text}\nlowest,highest,examples,positives,predicted,observed\n{bins.join("\n")}\n"
}

test "check reports on a table and a fresh sample" with scenarios {
  with_tool(() => {
    sample = "1,2,0.5\n0,0,0\n0,0,2.5\n1,1,0.5\n1,0,0.5\n"
      + "0,0,1\n1,0.25,0\n1,2,1.5\n0,0.75,0\n1,0,0.25\n"
    report = """
      examples,10
      positives,6
      below_table,1
      above_table,1
      certain_and_wrong,0
      brier,0.168750
      baseline_brier,0.240000
      log_loss,0.473425
      calibration_error,0.175000

      lowest,highest,examples,positives,predicted,observed
      0.000000,0.250000,2,0,0.125000,0.000000
      0.500000,0.500000,4,3,0.500000,0.750000
      0.750000,0.750000,2,1,0.750000,0.500000
      1.000000,1.000000,2,2,1.000000,1.000000

      """
    expect check_sample(sample, "--bins 5") == CommandResult { stdout: report }
  })
}

test "a perfect score is printed without a minus sign" with scenarios {
  with_tool(() => {
    report = printed_report("2 2 0 1 0 0.000000 0.000000 0.000000 0.000000", [
      "1.000000,1.000000,2,2,1.000000,1.000000",
    ])
    expect check_sample("1,2,1.5\n1,9,0\n", "--bins 1") == CommandResult { stdout: report }
  })
}

test "a table's -0 is printed without its sign" with scenarios {
  with_tool(() => {
    write_file("table.csv", "margin,probability\n0,-0\n1,0\n2,-0\n")
    report = printed_report("3 1 1 1 1 0.333333 0.222222 inf 0.333333", [
      "0.000000,0.000000,3,1,0.000000,0.333333",
    ])
    expect check_sample("0,0,1\n1,0.25,0\n0,9,0\n") == CommandResult { stdout: report }
  })
}

test "check aims for 10 bins unless it's told otherwise" with scenarios {
  with_tool(() => {
    sample = List.filled_by(30, at => "0,0,{1.5 - F64(at) / 32.0}\n").join("")
    expect check_sample(sample).stdout.lines().size == 11 + 10
    expect check_sample(sample, "--bins 1000").stdout.lines().size == 11 + 30
  })
}

test "an error above the limit exits with 3, after the whole report" with scenarios {
  with_tool(() => {
    sample = "1,0,5.5\n0,4,0\n0,0,1.5\n1,1,0.5\n0,0,0\n"
    report = printed_report("5 2 1 1 2 0.462500 0.240000 inf 0.250000", [
      "0.000000,0.500000,3,1,0.166667,0.333333", "0.750000,1.000000,2,1,0.875000,0.500000",
    ])
    expect check_sample(sample, "--bins 2 --max-error 0.1") == CommandResult {
      exit_code: 3,
      stdout: report,
      stderr: "calibrate: the calibration error of 0.250000 is above the limit of 0.1\n",
    }

    expect check_sample(sample, "--bins 2 {each("", "--max-error 0.25", "--max-error 1")}")
      == CommandResult { stdout: report }
  })
}

test "a table meets a limit of 0 on its own sample" with scenarios {
  with_tool(() => {
    report = printed_report("4 2 0 0 0 0.125000 0.250000 0.346574 0.000000", [
      "0.000000,0.000000,1,0,0.000000,0.000000",
      "0.500000,0.500000,2,1,0.500000,0.500000",
      "1.000000,1.000000,1,1,1.000000,1.000000",
    ])
    expect check_sample(sample_text, "--max-error 0") == CommandResult { stdout: report }
  })
}

test "the limit is compared with the error as it's printed" with scenarios {
  with_tool(() => {
    // An error of 1/3 is rounded down.
    write_file("table.csv", "margin,probability\r\n7,0.5\r\n")
    sample = "\u{feff}1,0,0\r\n\r\n1,1,0\r\n1,2,0\r\n1,3.25,0\r\n1,4,0\r\n0,5,0"
    report = printed_report("6 5 3 2 0 0.250000 0.138889 0.693147 0.333333", [
      "0.500000,0.500000,6,5,0.500000,0.833333",
    ])
    expect check_sample(sample, "--bins 1000 --max-error 0.333333")
      == CommandResult { stdout: report }
    expect check_sample(sample, "--max-error 0.3333329").exit_code == 3

    // An error of 1/6 is rounded up.
    expect check_sample("1,0,0\n1,0,0\n0,0,0\n", "--max-error 0.1666669").exit_code == 3
    expect check_sample("1,0,0\n1,0,0\n0,0,0\n", "--max-error 0.166667").exit_code == 0
  })
}

test "a bad number of bins or a bad limit exits with 2" with scenarios {
  with_tool(() => {
    options = ["0", "1001", "-1", "2.5", "x", ""].map(bins => "--bins={bins}")
      + ["-0.1", "1.000001", "nan", "inf", "x", ""].map(limit => "--max-error={limit}")
    outcome = check_sample(sample_text, each(options))
    expect (outcome.exit_code, outcome.stdout) == (2, "")
  })
}

test "a table that fit saved has no calibration error on its own sample" (
  sample: SmallSample,
  bins: BinCount,
) with scenarios {
  with_tool(() => {
    save_table_of(sample)
    expect check_sample(text_of(sample), "--bins {bins}").stdout.lines()[8]
      == "calibration_error,0.000000"
  })
}

test "check reports a fault in the weights first, and then one in the table" with scenarios {
  with_tool(() => {
    write_file("w/weights.txt", "bias 0.5\n2\n-1\n")
    write_file("t.csv", "x\n")
    write_file("s.csv", "x\n")
    expect run_command("check --weights w --table t.csv s.csv") == refusal("w: Is a directory")

    write_file("t.csv", "\u{feff}\nmargin,probability\n0,0.5\n\n1,0.25\n")
    expect run_command("check --weights w/weights.txt --table t.csv s.csv")
      == refusal("t.csv: line 5: the probability is below the one before it")
  })
}

test "a wrong command line exits with 2" with scenarios {
  with_tool(() => {
    expect run_command(each("", "apply", "train", "{check_command} sample.csv")).exit_code == 2
  })
}
