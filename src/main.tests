// These tests run the real main on a simulated machine.
import file_details
import server/scenarios { CommandResult, check_all_or_nothing, read_file, run_command, write_file }
import ./calibration { Table }
import ./checking { BinCount }
import ./samples { SmallSample }
import ./table_file

const table_text = "margin,probability\n-1,0\n0,0.5\n1,0.5\n3,1\n"

const weights_files = embed "../testdata/weights/"
const fit_command = "fit --weights testdata/weights/two.txt"

// The margins are 3, -1, 1 and 0.
const sample_text = "1,2,1.5\n0,0,1.5\n\n0,0.25,0\n1,1,2.5\n"

fn with_tool(scene: fn()) {
  scenarios.run(
    main,
    autostart: false,
    files: [("table.csv", table_text), ("sample.csv", sample_text)],
    () => {
      for (name, contents) in weights_files { write_file("testdata/weights/{name}", contents) }
      scene()
    },
  )
}

fn refusal(message: Str) -> CommandResult {
  CommandResult { exit_code: 1, stderr: "calibrate: {message}\n" }
}

fn flat_warning(probability: Str) -> Text {
  "calibrate: warning: the table is flat, and gives every margin the probability {probability}\n"
}

fn fit_sample(text: Str, options: Str = "") -> CommandResult {
  write_file("sample.csv", text)
  run_command("{fit_command} {options} --out table.csv sample.csv")
}

test "fit prints a table, or saves it" with scenarios {
  with_tool(() => {
    expect run_command("{fit_command} sample.csv") == CommandResult { stdout: table_text }
    expect run_command("{fit_command} --out new.csv sample.csv") == CommandResult {}
    expect read_file("new.csv") == table_text
  })
}

fn text_of(sample: SmallSample) -> Text {
  sample.map(((step, label)) => "{Int(label)},0,{F64(step) / 3.0}\n").join("")
}

fn save_table_of(sample: SmallSample) {
  outcome = fit_sample(text_of(sample))
  saved = read_file("table.csv") else panic("there's always a table")
  values = saved.lines()[1..].filter_map(line => line.cut(',').1)
  stderr = if values.all(value => value == values[0]) { flat_warning(values[0]) } else { "" }
  expect outcome == CommandResult { stderr }
}

test "apply gives a fit's examples their own share of positives" (sample: SmallSample)
    with scenarios {
  with_tool(() => {
    save_table_of(sample)

    margins = sample.map(((step, _)) => "{0.5 - F64(step) / 3.0}\n").join("")
    printed = run_command("apply --table table.csv", input: margins).stdout
    lines = printed.lines()
    expect lines.size == sample.size
    for line in lines {
      var alike = List<Bool>()
      for at, (_, label) in sample {
        if lines[at] == line { alike.push(label) }
      }

      expect line.to_float() == F64(alike.count(label => label)) / F64(alike.size)
    }
  })
}

test "fit refuses a bad row, and says which" with scenarios {
  with_tool(() => {
    expect fit_sample("1,2,3\n\n0,2\n")
      == refusal("sample.csv: line 3: expected 2 features, but found 1")
    expect fit_sample("1,2,3,4\n")
      == refusal("sample.csv: line 1: expected 2 features, but found 3")
    expect fit_sample("1,1e308,0\n")
      == refusal("sample.csv: line 1: the margin is too large to be finite")
    expect fit_sample("2,0,0\n") == refusal("sample.csv: line 1: the label isn't 0 or 1")
  })
}

test "a row that overflows on the way is refused, though one like it doesn't" with scenarios {
  with_tool(() => {
    write_file("w.txt", "bias 0\n1\n1\n1\n")
    write_file("s.csv", "0,1e308,-1e308,1e308\n\n1,1e308,1e308,-1e308\n")
    expect run_command("fit --weights w.txt s.csv")
      == refusal("s.csv: line 3: the margin is too large to be finite")
  })
}

test "fit refuses an empty sample, or bad weights" with scenarios {
  with_tool(() => {
    expect fit_sample("\n") == refusal("sample.csv: the sample has no examples")
    expect run_command("fit --weights testdata/weights/nan.txt sample.csv")
      == refusal("testdata/weights/nan.txt: line 3: expected one finite weight")
  })
}

test "weights that are missing, unreadable or empty are refused" with scenarios {
  with_tool(() => {
    command = "{each("fit", "check --table table.csv")} --weights w sample.csv"
    expect run_command(command) == refusal("w: No such file or directory")
    write_file("w", "")
    expect run_command(command) == refusal("w: there are no weights")

    scenarios.main_host().edit_disk(disk => {
      with Fs, Disk, FileInfo, FileControl = edit disk { file_details.chmod("w", 0) }
    })

    expect run_command(command) == refusal("w: Permission denied")

    // Here even its name can't be looked up, as in a private folder.
    scenarios.main_host().edit_disk(disk => { disk.denied = ["w"] })
    expect run_command(command) == refusal("w: access is denied")
  })
}

test "weights may be hexadecimal, and have comments and blank lines" with scenarios {
  with_tool(() => {
    write_file("w.txt", "bias 0x1p-1\n\n# three, in hexadecimal\n0x1.8p1\n-1\n")
    write_file("s.csv", "\u{feff}0, 0, 2.5\n1,0.5,2\n\n0,1,3.5\n0,1,2.5\n1,1,0.5\n")

    // The last --floor is the one that counts.
    expect run_command("fit --weights w.txt --floor 0.3 --floor 0 s.csv")
      == printed_table("-2,0 0,0.3333333333333333 1,0.3333333333333333 3,1")
  })
}

test "the weights may begin with a byte-order mark, but have no other" with scenarios {
  with_tool(() => {
    write_file("sample.csv", sample_text.trim())
    expect run_command("fit --weights testdata/weights/windows.txt sample.csv")
      == CommandResult { stdout: table_text }
    expect run_command("fit --weights testdata/weights/two_marks.txt sample.csv")
      == refusal("testdata/weights/two_marks.txt: line 2: expected one finite weight")
  })
}

test "a fit that's refused leaves the old table alone" with scenarios {
  with_tool(() => {
    expect fit_sample("1,2,3\n0,2\n").exit_code == 1
    expect read_file("table.csv") == table_text
  })
}

test "a fit that's refused prints no part of a table" with scenarios {
  with_tool(() => {
    write_file("sample.csv", "{sample_text}1,x,0\n")
    expect run_command("{fit_command} sample.csv")
      == refusal("sample.csv: line 6: column 2 isn't a finite number")
  })
}

test "whatever fails, the saved table is the old one or the new one" with scenarios {
  with_tool(() => {
    write_file("sample.csv", "0,1,1\n1,2,2\n")
    check_all_or_nothing("{fit_command} --out table.csv sample.csv")
  })
}

test "fit doesn't write over its sample" with scenarios {
  with_tool(() => {
    expect run_command("{fit_command} --out ./sample.csv sample.csv")
      == refusal("sample.csv: the output would overwrite this input")
    expect read_file("sample.csv") == sample_text
  })
}

// With these weights, a row's one feature is its margin.
const floor_command = "fit --weights testdata/weights/identity.txt --floor"

fn fit_with_floor(floor: Str, text: Str) -> CommandResult {
  write_file("sample.csv", text)
  run_command("{floor_command} {floor} sample.csv")
}

fn printed_table(endpoints: Str) -> CommandResult {
  CommandResult { stdout: "margin,probability\n{endpoints.replace(" ", "\n")}\n" }
}

fn printed_flat_table(endpoints: Str, probability: Str) -> CommandResult {
  CommandResult { ..printed_table(endpoints), stderr: flat_warning(probability) }
}

// Returns the rows of a sample that all have one margin.
fn tied_rows(margin: Int, positives: Size, negatives: Size) -> Text {
  "1,{margin}\n".repeat(positives) + "0,{margin}\n".repeat(negatives)
}

test "a floor pools the ends of the table, and nothing else" with scenarios {
  with_tool(() => {
    expect fit_with_floor("0.01", "0,1\n0,2\n1,3\n0,4\n0,5\n1,6\n1,7\n0,8\n1,9\n1,10\n")
      == printed_table("1,0.2 5,0.2 6,0.8 10,0.8")

    lower = tied_rows(-3, 0, 2) + tied_rows(-2, 1, 4) + tied_rows(-1, 1, 2)
    upper = tied_rows(0, 1, 1) + tied_rows(1, 3, 2) + tied_rows(2, 3, 1)
    expect fit_with_floor("0.15", lower + upper)
      == printed_table("-3,0.2 -1,0.2 0,0.5 1,0.6 2,0.75")
  })
}

test "a probability may be exactly at the floor" with scenarios {
  with_tool(() => {
    expect fit_with_floor("0.32", tied_rows(1, 8, 17) + tied_rows(5, 17, 8))
      == printed_table("1,0.32 5,0.68")
  })
}

test "a floor of 0 changes nothing, and any other rules out 0 and 1" with scenarios {
  with_tool(() => {
    expect run_command("{fit_command} --floor {each("0", "-0", "0.00e5", "0E-400")} sample.csv")
      == CommandResult { stdout: table_text }
    expect run_command("{fit_command} --floor {each("1e-20", "0.5")} sample.csv")
      == printed_flat_table("-1,0.5 3,0.5", "0.5")
  })
}

test "a table with a floor is saved as it's printed, and apply keeps to it" with scenarios {
  with_tool(() => {
    lower = tied_rows(-2, 1, 3) + tied_rows(0, 1, 1)
    upper = tied_rows(1, 2, 1) + tied_rows(2, 3, 1) + tied_rows(4, 1, 0)
    printed = fit_with_floor("0.25", lower + upper).stdout
    expect run_command("{floor_command} 0.25 --out t.csv sample.csv") == CommandResult {}
    expect read_file("t.csv") == printed
    expect run_command("apply --table t.csv", input: "-100\n-1\n0.5\n2\n100\n")
      == CommandResult { stdout: "0.25\n0.375\n0.625\n0.75\n0.75\n" }
  })
}

test "a floor that no table can keep to is refused, and the old table stays" with scenarios {
  with_tool(() => {
    expect fit_sample("0,1,0\n0,2,0\n", "--floor 0.01")
      == refusal("sample.csv: with 0 positives in 2, no table can keep to --floor")
    expect read_file("table.csv") == table_text
    expect fit_with_floor("0.4", "0,1\n1,2\n1,3\n")
      == refusal("sample.csv: with 2 positives in 3, no table can keep to --floor")

    write_file("sample.csv", "0,1\n0,2\n0,3\n1,4\n")
    expect run_command("{floor_command} 0.3 --out table.csv sample.csv")
      == refusal("sample.csv: with 1 positive in 4, no table can keep to --floor")
    expect read_file("table.csv") == table_text
  })
}

test "a floor that isn't a number from 0 to 0.5 exits with 2" with scenarios {
  with_tool(() => {
    floor = each("0.6", "0.500000000000001", "-0.1", "1", "nan", "inf", "1e999", "0x1p-2", "x", "")
    outcome = fit_sample(sample_text, "--floor={floor}")
    expect (outcome.exit_code, outcome.stdout) == (2, "") and outcome.stderr.contains("--floor")
  })
}

test "a floor that's too near 0 for a float keeps its sign" with scenarios {
  with_tool(() => {
    tiny = each("1e-400", "0.1E-99999999999999999999", "0.{"0".repeat(400)}9")
    expect run_command("{fit_command} --floor {tiny} sample.csv")
      == printed_flat_table("-1,0.5 3,0.5", "0.5")
    expect run_command("{fit_command} --floor -{tiny} sample.csv").exit_code == 2
  })
}

test "only fit takes a floor" with scenarios {
  with_tool(() => {
    command = each("apply", "{check_command} sample.csv")
    expect run_command("{command} --table table.csv --floor 0").exit_code == 2
  })
}

test "a flat table is printed with a warning" with scenarios {
  with_tool(() => {
    // The scorer is backwards, every margin is the same, or every label is.
    expect fit_with_floor("0", "0,-1\n0,-2\n0,-3\n1,-4\n1,-5\n")
      == printed_flat_table("-5,0.4 -1,0.4", "0.4")
    expect fit_with_floor("0", tied_rows(7, 1, 3)) == printed_flat_table("7,0.25", "0.25")
    expect fit_with_floor("0", "0,1\n0,2\n") == printed_flat_table("1,0 2,0", "0")
    expect fit_with_floor("0", "1,1\n1,2\n") == printed_flat_table("1,1 2,1", "1")
  })
}

test "a table that a floor has flattened is saved with a warning" with scenarios {
  with_tool(() => {
    write_file("sample.csv", "0,1\n0,2\n0,3\n1,4\n0,5\n1,6\n1,7\n1,8\n")
    expect run_command("{floor_command} 1e-20 --out t.csv sample.csv")
      == CommandResult { stderr: flat_warning("0.5") }
    expect run_command("apply --table t.csv", input: "0\n4.5\n9\n")
      == CommandResult { stdout: "0.5\n0.5\n0.5\n" }
  })
}

test "fit warns just when apply gives every margin one answer" (sample: SmallSample)
    with scenarios {
  with_tool(() => {
    outcome = fit_sample(text_of(sample), "--floor {each("0", "1e-20", "0.3")}")
    if outcome.exit_code == 1 {
      expect outcome.stderr.ends_with("no table can keep to --floor\n")
      return
    }

    // These reach past both ends of any such sample's margins.
    margins = List.filled_by(53, at => "{F64(at - 32) / 8.0}\n").join("")
    printed = run_command("apply --table table.csv", input: margins).stdout
    lines = printed.lines()
    stderr = if lines.all(line => line == lines[0]) { flat_warning(lines[0]) } else { "" }
    expect outcome == CommandResult { stderr }
  })
}

test "apply prints a probability for each margin, from a file or standard input" with scenarios {
  with_tool(() => {
    margins = "2\n-7\r\n-0.5\n0.3\n1e9"
    expected = CommandResult { stdout: "0.75\n0\n0.25\n0.5\n1\n" }
    write_file("margins", margins)
    expect run_command("apply --table table.csv margins") == expected
    expect run_command("apply --table table.csv", input: margins) == expected
    expect run_command("apply --table table.csv", input: "") == CommandResult {}
  })
}

test "margins may begin with a byte-order mark" with scenarios {
  with_tool(() => {
    expect run_command("apply --table table.csv", input: "\u{feff}-0.75\r\n2.5\r\n")
      == CommandResult { stdout: "0.125\n0.875\n" }
  })
}

test "a sample that holds only a byte-order mark is empty" with scenarios {
  with_tool(() => {
    expect check_sample("\u{feff}") == refusal("sample.csv: the sample has no examples")
  })
}

test "margins that hold only a byte-order mark are empty" with scenarios {
  with_tool(() => {
    expect run_command("apply --table table.csv", input: "\u{feff}") == CommandResult {}
    write_file("margins", "\u{feff}")
    expect run_command("apply --table table.csv margins") == CommandResult {}
    write_file("margins", "\u{feff}\n")
    expect run_command("apply --table table.csv margins")
      == refusal("margins: line 1: expected one margin")
  })
}

test "apply prints nothing if a margin is bad" with scenarios {
  with_tool(() => {
    expect run_command("apply --table table.csv", input: "1\nnan\n")
      == refusal("standard input: line 2: column 1 isn't a finite number")
    expect run_command("apply --table table.csv", input: "1\n\n2\n")
      == refusal("standard input: line 2: expected one margin")
  })
}

test "apply refuses a table that's missing, empty or out of order" with scenarios {
  with_tool(() => {
    expect run_command("apply --table t") == refusal("t: no such file or folder")
    write_file("t", "")
    expect run_command("apply --table t") == refusal("t: the table has no endpoints")
    write_file("t", "{table_text}4,0.9\n")
    expect run_command("apply --table t")
      == refusal("t: line 6: the probability is below the one before it")
  })
}

fn apply_table(text: Str) -> CommandResult {
  write_file("t", text)
  run_command("apply --table t", input: "0\n")
}

test "apply says what's wrong with a table that was edited by hand" with scenarios {
  with_tool(() => {
    expect apply_table("1,0.5\n")
      == refusal("t: line 1: a table begins with the line margin,probability")
    expect apply_table("{table_text}4\n")
      == refusal("t: line 6: expected a margin and a probability")
    expect apply_table("{table_text}4,1.0000000000000002\n")
      == refusal("t: line 6: the probability isn't between 0 and 1")
    expect apply_table("{table_text}3,1\n")
      == refusal("t: line 6: the margin isn't above the one before it")
  })
}

fn cut_short(line_number: Int) -> CommandResult {
  advice = "If it's whole, add a line break at the end"
  refusal("t: line {line_number}: the table may have been cut short. {advice}")
}

test "apply refuses a table whose last endpoint has no line feed" with scenarios {
  with_tool(() => {
    expect apply_table(table_text[..28]) == cut_short(3)
    expect apply_table("margin,probability\r\n0,0.25\r\n1,0.75\r") == cut_short(3)

    // This comes before anything else that's wrong with that line, but not with an earlier one.
    expect apply_table("{table_text}\n{each("4,1 ", "4", "x", "4,2", "3,1", "4,0")}")
      == cut_short(7)
    expect apply_table("{table_text}4\n5,1")
      == refusal("t: line 6: expected a margin and a probability")
  })
}

// Asks `apply` for each of the table's margins, when only the start of its file has been kept.
fn check_cut(table: Table, kept: Str) {
  line_feeds = kept.count("\n")
  write_file("t", kept)
  margins = table.endpoints.map(endpoint => "{endpoint.margin}\n").join("")
  outcome = run_command("apply --table t", input: margins)

  if line_feeds > 0 and not kept.ends_with("\n") {
    expect outcome == cut_short(line_feeds + 1)
  } else if line_feeds > 1 {
    // It's a shorter table, so the margins that it has lost get its last value.
    values = List.filled_by(table.endpoints.size, row => {
      table.endpoints[min(row, line_feeds - 2)].probability
    })

    expect outcome == CommandResult { stdout: values.map(value => "{value}\n").join("") }
  } else if kept.starts_with("margin,probability") {
    expect outcome == refusal("t: the table has no endpoints")
  } else {
    expect outcome == refusal("t: line 1: a table begins with the line margin,probability")
  }
}

test "wherever a table is cut, apply refuses it or answers from whole lines" (
  table: Table,
  at: Size,
) with scenarios {
  with_tool(() => {
    text = table_file.format(table).replace("\n", each("\n", "\r\n"))
    check_cut(table, text[..text.size - at % text.size])
  })
}

test "a table of several rows is cut at each of its bytes" with scenarios {
  var table = Table.new(calibration.Endpoint { margin: -1.5e-9, probability: 0.0 })
  for (margin, probability) in [(0.0, 0.125), (10.0, 0.5), (125.5, 1.0)] {
    table.push(calibration.Endpoint { margin, probability })
  }

  with_tool(() => {
    text = table_file.format(table).replace("\n", each("\n", "\r\n"))
    for size in 1..=text.size { check_cut(table, text[..size]) }
  })
}

test "a table's blank lines need no line feed" with scenarios {
  with_tool(() => {
    write_file("t", "margin,probability\r\n-1,0\r\n0,0.5\r\n\r\n  ")
    expect run_command("apply --table t", input: "9\n-0.5")
      == CommandResult { stdout: "0.5\n0.25\n" }
  })
}

test "a table may begin with one byte-order mark" with scenarios {
  with_tool(() => {
    expect apply_table("\u{feff}{each("", "\r\n")}{table_text}")
      == CommandResult { stdout: "0.5\n" }
    expect apply_table("\u{feff}\u{feff}{table_text}")
      == refusal("t: line 1: a table begins with the line margin,probability")
  })
}

const check_command = "check --weights testdata/weights/two.txt"

fn check_sample(text: Str, options: Str = "") -> CommandResult {
  write_file("sample.csv", text)
  run_command("{check_command} --table table.csv {options} sample.csv")
}

// The values of the summary have spaces between them.
fn printed_report(summary: Str, bins: [Str]) -> Text {
  names = "examples positives below_table above_table certain_and_wrong "
    + "brier baseline_brier log_loss calibration_error"
  values = summary.words().list()

  var text = ""
  for at, name in names.words().list() { text.add("{name},{values[at]}\n") }
  "{text}\nlowest,highest,examples,positives,predicted,observed\n{bins.join("\n")}\n"
}

test "check reports on a table and a fresh sample" with scenarios {
  with_tool(() => {
    sample = "1,2,0.5\n0,0,0\n0,0,2.5\n1,1,0.5\n1,0,0.5\n"
      + "0,0,1\n1,0.25,0\n1,2,1.5\n0,0.75,0\n1,0,0.25\n"
    report = """
      examples,10
      positives,6
      below_table,1
      above_table,1
      certain_and_wrong,0
      brier,0.168750
      baseline_brier,0.240000
      log_loss,0.473425
      calibration_error,0.175000

      lowest,highest,examples,positives,predicted,observed
      0.000000,0.250000,2,0,0.125000,0.000000
      0.500000,0.500000,4,3,0.500000,0.750000
      0.750000,0.750000,2,1,0.750000,0.500000
      1.000000,1.000000,2,2,1.000000,1.000000

      """
    expect check_sample(sample, "--bins 5") == CommandResult { stdout: report }
  })
}

test "a perfect score is printed without a minus sign" with scenarios {
  with_tool(() => {
    report = printed_report("2 2 0 1 0 0.000000 0.000000 0.000000 0.000000", [
      "1.000000,1.000000,2,2,1.000000,1.000000",
    ])
    expect check_sample("1,2,1.5\n1,9,0\n", "--bins 1") == CommandResult { stdout: report }
  })
}

test "a table's -0 is printed without its sign" with scenarios {
  with_tool(() => {
    write_file("table.csv", "margin,probability\n0,-0\n1,0\n2,-0\n")
    report = printed_report("3 1 1 1 1 0.333333 0.222222 inf 0.333333", [
      "0.000000,0.000000,3,1,0.000000,0.333333",
    ])
    expect check_sample("0,0,1\n1,0.25,0\n0,9,0\n") == CommandResult { stdout: report }
  })
}

test "check aims for 10 bins unless it's told otherwise" with scenarios {
  with_tool(() => {
    sample = List.filled_by(30, at => "0,0,{1.5 - F64(at) / 32.0}\n").join("")
    expect check_sample(sample).stdout.lines().size == 11 + 10
    expect check_sample(sample, "--bins 1000").stdout.lines().size == 11 + 30
  })
}

test "an error above the limit exits with 3, after the whole report" with scenarios {
  with_tool(() => {
    sample = "1,0,5.5\n0,4,0\n0,0,1.5\n1,1,0.5\n0,0,0\n"
    report = printed_report("5 2 1 1 2 0.462500 0.240000 inf 0.250000", [
      "0.000000,0.500000,3,1,0.166667,0.333333", "0.750000,1.000000,2,1,0.875000,0.500000",
    ])
    expect check_sample(sample, "--bins 2 --max-error 0.1") == CommandResult {
      exit_code: 3,
      stdout: report,
      stderr: "calibrate: the calibration error of 0.250000 is above the limit of 0.1\n",
    }

    expect check_sample(sample, "--bins 2 {each("", "--max-error 0.25", "--max-error 1")}")
      == CommandResult { stdout: report }
  })
}

test "a table meets a limit of 0 on its own sample" with scenarios {
  with_tool(() => {
    report = printed_report("4 2 0 0 0 0.125000 0.250000 0.346574 0.000000", [
      "0.000000,0.000000,1,0,0.000000,0.000000",
      "0.500000,0.500000,2,1,0.500000,0.500000",
      "1.000000,1.000000,1,1,1.000000,1.000000",
    ])
    expect check_sample(sample_text, "--max-error 0") == CommandResult { stdout: report }
  })
}

test "the limit is compared with the error as it's printed" with scenarios {
  with_tool(() => {
    // An error of 1/3 is rounded down.
    write_file("table.csv", "margin,probability\r\n7,0.5\r\n")
    sample = "\u{feff}1,0,0\r\n\r\n1,1,0\r\n1,2,0\r\n1,3.25,0\r\n1,4,0\r\n0,5,0"
    report = printed_report("6 5 3 2 0 0.250000 0.138889 0.693147 0.333333", [
      "0.500000,0.500000,6,5,0.500000,0.833333",
    ])
    expect check_sample(sample, "--bins 1000 --max-error 0.333333")
      == CommandResult { stdout: report }
    expect check_sample(sample, "--max-error 0.3333329").exit_code == 3

    // An error of 1/6 is rounded up.
    expect check_sample("1,0,0\n1,0,0\n0,0,0\n", "--max-error 0.1666669").exit_code == 3
    expect check_sample("1,0,0\n1,0,0\n0,0,0\n", "--max-error 0.166667").exit_code == 0
  })
}

test "a bad number of bins or a bad limit exits with 2" with scenarios {
  with_tool(() => {
    options = ["0", "1001", "-1", "2.5", "x", ""].map(bins => "--bins={bins}")
      + ["-0.1", "1.000001", "nan", "inf", "x", ""].map(limit => "--max-error={limit}")
    outcome = check_sample(sample_text, each(options))
    expect (outcome.exit_code, outcome.stdout) == (2, "")
  })
}

test "a table that fit saved has no calibration error on its own sample" (
  sample: SmallSample,
  bins: BinCount,
) with scenarios {
  with_tool(() => {
    save_table_of(sample)
    expect check_sample(text_of(sample), "--bins {bins}").stdout.lines()[8]
      == "calibration_error,0.000000"
  })
}

test "check refuses a sample just as fit does" with scenarios {
  with_tool(() => {
    expect check_sample("1,2,1.5\n0,0,1.5\n0,0.25,0\n1,1,2.5\n\n1,2\n")
      == refusal("sample.csv: line 6: expected 2 features, but found 1")

    sample = each("", "\n", "1,1e308,0\n", "2,0,0\n", "{sample_text}1,x,0\n")
    expect check_sample(sample).exit_code == 1
    expect check_sample(sample) == fit_sample(sample)
  })
}

test "check refuses bad weights just as fit does" with scenarios {
  with_tool(() => {
    expect run_command("check --weights testdata/weights/nan.txt --table table.csv sample.csv")
      == refusal("testdata/weights/nan.txt: line 3: expected one finite weight")
  })
}

test "check refuses a table just as apply does" with scenarios {
  with_tool(() => {
    command = "{check_command} --table t sample.csv"
    expect run_command(command) == refusal("t: no such file or folder")
    write_file("t", "margin,probability\n-1,0\n0,0.")
    expect run_command(command) == cut_short(3)

    by_apply = apply_table(each("", "1,0.5\n", "{table_text}4,0.9\n", "{table_text}3,1\n"))
    expect by_apply.exit_code == 1
    expect run_command(command) == by_apply
  })
}

test "check reports a fault in the weights first, and then one in the table" with scenarios {
  with_tool(() => {
    write_file("w/weights.txt", "bias 0.5\n2\n-1\n")
    write_file("t.csv", "x\n")
    write_file("s.csv", "x\n")
    expect run_command("check --weights w --table t.csv s.csv") == refusal("w: Is a directory")

    write_file("t.csv", "\u{feff}\nmargin,probability\n0,0.5\n\n1,0.25\n")
    expect run_command("check --weights w/weights.txt --table t.csv s.csv")
      == refusal("t.csv: line 5: the probability is below the one before it")
  })
}

test "one file can't be both the table and the sample" with scenarios {
  with_tool(() => {
    expect run_command("{check_command} --table table.csv ./table.csv")
      == refusal("table.csv: one input can't be both the table and the sample")
  })
}

test "a wrong command line exits with 2" with scenarios {
  with_tool(() => {
    expect run_command(each("", "apply", "train", "{check_command} sample.csv")).exit_code == 2
  })
}
