// What check reports, and when it raises the alarm.
import server/scenarios { CommandResult, run_command, write_file }
import ../samples { SmallSample }
import ../tool { check_sample, refusal, sample_text, save_table_of, text_of, with_tool }

// The values of the summary have spaces between them.
fn printed_report(summary: Str, bins: [Str]) -> Text {
  names = "examples positives below_table above_table certain_and_wrong "
    + "brier baseline_brier log_loss calibration_error"
  values = summary.words().list()

  var text = ""
  for at, name in names.words().list() { text.add("{name},{values[at]}\n") }
  "{text}\nlowest,highest,examples,positives,predicted,observed\n{bins.join("\n")}\n"
}

test "check reports on a table and a fresh sample" with scenarios {
  with_tool(() => {
    sample = "1,2,0.5\n0,0,0\n0,0,2.5\n1,1,0.5\n1,0,0.5\n"
      + "0,0,1\n1,0.25,0\n1,2,1.5\n0,0.75,0\n1,0,0.25\n"
    report = """
      examples,10
      positives,6
      below_table,1
      above_table,1
      certain_and_wrong,0
      brier,0.168750
      baseline_brier,0.240000
      log_loss,0.473425
      calibration_error,0.175000

      lowest,highest,examples,positives,predicted,observed
      0.000000,0.250000,2,0,0.125000,0.000000
      0.500000,0.500000,4,3,0.500000,0.750000
      0.750000,0.750000,2,1,0.750000,0.500000
      1.000000,1.000000,2,2,1.000000,1.000000

      """
    expect check_sample(sample, "--bins 5") == CommandResult { stdout: report }
  })
}

test "a perfect score is printed without a minus sign" with scenarios {
  with_tool(() => {
    report = printed_report("2 2 0 1 0 0.000000 0.000000 0.000000 0.000000", [
      "1.000000,1.000000,2,2,1.000000,1.000000",
    ])
    expect check_sample("1,2,1.5\n1,9,0\n", "--bins 1") == CommandResult { stdout: report }
  })
}

test "a table's -0 is printed without its sign" with scenarios {
  with_tool(() => {
    write_file("table.csv", "margin,probability\n0,-0\n1,0\n2,-0\n")
    report = printed_report("3 1 1 1 1 0.333333 0.222222 inf 0.333333", [
      "0.000000,0.000000,3,1,0.000000,0.333333",
    ])
    expect check_sample("0,0,1\n1,0.25,0\n0,9,0\n") == CommandResult { stdout: report }
  })
}

test "check aims for 10 bins unless it's told otherwise" with scenarios {
  with_tool(() => {
    sample = List.filled_by(30, at => "0,0,{1.5 - F64(at) / 32.0}\n").join("")
    expect check_sample(sample).stdout.lines().size == 11 + 10
    expect check_sample(sample, "--bins 1000").stdout.lines().size == 11 + 30
  })
}

test "an error above the limit exits with 3, after the whole report" with scenarios {
  with_tool(() => {
    sample = "1,0,5.5\n0,4,0\n0,0,1.5\n1,1,0.5\n0,0,0\n"
    report = printed_report("5 2 1 1 2 0.462500 0.240000 inf 0.250000", [
      "0.000000,0.500000,3,1,0.166667,0.333333", "0.750000,1.000000,2,1,0.875000,0.500000",
    ])
    expect check_sample(sample, "--bins 2 --max-error 0.1") == CommandResult {
      exit_code: 3,
      stdout: report,
      stderr: "calibrate: the calibration error of 0.250000 is above the limit of 0.1\n",
    }

    expect check_sample(sample, "--bins 2 {each("", "--max-error 0.25", "--max-error 1")}")
      == CommandResult { stdout: report }
  })
}

test "a table meets a limit of 0 on its own sample" with scenarios {
  with_tool(() => {
    report = printed_report("4 2 0 0 0 0.125000 0.250000 0.346574 0.000000", [
      "0.000000,0.000000,1,0,0.000000,0.000000",
      "0.500000,0.500000,2,1,0.500000,0.500000",
      "1.000000,1.000000,1,1,1.000000,1.000000",
    ])
    expect check_sample(sample_text, "--max-error 0") == CommandResult { stdout: report }
  })
}

test "the limit is compared with the error as it's printed" with scenarios {
  with_tool(() => {
    // An error of 1/3 is rounded down.
    write_file("table.csv", "margin,probability\r\n7,0.5\r\n")
    sample = "\u{feff}1,0,0\r\n\r\n1,1,0\r\n1,2,0\r\n1,3.25,0\r\n1,4,0\r\n0,5,0"
    report = printed_report("6 5 3 2 0 0.250000 0.138889 0.693147 0.333333", [
      "0.500000,0.500000,6,5,0.500000,0.833333",
    ])
    expect check_sample(sample, "--bins 1000 --max-error 0.333333")
      == CommandResult { stdout: report }
    expect check_sample(sample, "--max-error 0.3333329").exit_code == 3

    // An error of 1/6 is rounded up.
    expect check_sample("1,0,0\n1,0,0\n0,0,0\n", "--max-error 0.1666669").exit_code == 3
    expect check_sample("1,0,0\n1,0,0\n0,0,0\n", "--max-error 0.166667").exit_code == 0
  })
}

test "a bad number of bins or a bad limit exits with 2" with scenarios {
  with_tool(() => {
    options = ["0", "1001", "-1", "2.5", "x", ""].map(bins => "--bins={bins}")
      + ["-0.1", "1.000001", "nan", "inf", "x", ""].map(limit => "--max-error={limit}")
    outcome = check_sample(sample_text, each(options))
    expect (outcome.exit_code, outcome.stdout) == (2, "")
  })
}

test "a table that fit saved has no calibration error on its own sample" (
  sample: SmallSample,
  bins: BinCount,
) with scenarios {
  with_tool(() => {
    save_table_of(sample)
    expect check_sample(text_of(sample), "--bins {bins}").stdout.lines()[8]
      == "calibration_error,0.000000"
  })
}

test "check reports a fault in the weights first, and then one in the table" with scenarios {
  with_tool(() => {
    write_file("w/weights.txt", "bias 0.5\n2\n-1\n")
    write_file("t.csv", "x\n")
    write_file("s.csv", "x\n")
    expect run_command("check --weights w --table t.csv s.csv") == refusal("w: Is a directory")

    write_file("t.csv", "\u{feff}\nmargin,probability\n0,0.5\n\n1,0.25\n")
    expect run_command("check --weights w/weights.txt --table t.csv s.csv")
      == refusal("t.csv: line 5: the probability is below the one before it")
  })
}
