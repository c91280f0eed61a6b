// How the commands read a sample, margins and a table, and what they refuse.
import server/scenarios { CommandResult, run_command, write_file }
import ./tool {
  apply_table, check_command, check_sample, cut_short, fit_sample, refusal, sample_text, table_text,
  with_tool,
}

test "fit refuses a bad row, and says which" with scenarios {
  with_tool(() => {
    expect fit_sample("1,2,3\n\n0,2\n")
      == refusal("sample.csv: line 3: expected 2 features, but found 1")
    expect fit_sample("1,2,3,4\n")
      == refusal("sample.csv: line 1: expected 2 features, but found 3")
    expect fit_sample("1,1e308,0\n")
      == refusal("sample.csv: line 1: the margin is too large to be finite")
    expect fit_sample("2,0,0\n") == refusal("sample.csv: line 1: the label isn't 0 or 1")
  })
}

test "a row that overflows on the way is refused, though one like it doesn't" with scenarios {
  with_tool(() => {
    write_file("w.txt", "bias 0\n1\n1\n1\n")
    write_file("s.csv", "0,1e308,-1e308,1e308\n\n1,1e308,1e308,-1e308\n")
    expect run_command("fit --weights w.txt s.csv")
      == refusal("s.csv: line 3: the margin is too large to be finite")
  })
}

test "fit refuses an empty sample" with scenarios {
  with_tool(() => {
    expect fit_sample("\n") == refusal("sample.csv: the sample has no examples")
  })
}

test "check refuses a sample just as fit does" with scenarios {
  with_tool(() => {
    expect check_sample("1,2,1.5\n0,0,1.5\n0,0.25,0\n1,1,2.5\n\n1,2\n")
      == refusal("sample.csv: line 6: expected 2 features, but found 1")

    sample = each("", "\n", "1,1e308,0\n", "2,0,0\n", "{sample_text}1,x,0\n")
    expect check_sample(sample).exit_code == 1
    expect check_sample(sample) == fit_sample(sample)
  })
}

test "apply prints nothing if a margin is bad" with scenarios {
  with_tool(() => {
    expect run_command("apply --table table.csv", input: "1\nnan\n")
      == refusal("standard input: line 2: column 1 isn't a finite number")
    expect run_command("apply --table table.csv", input: "1\n\n2\n")
      == refusal("standard input: line 2: expected one margin")
  })
}

test "apply refuses a table that's missing, empty or out of order" with scenarios {
  with_tool(() => {
    expect run_command("apply --table t") == refusal("t: no such file or folder")
    write_file("t", "")
    expect run_command("apply --table t") == refusal("t: the table has no endpoints")
    write_file("t", "{table_text}4,0.9\n")
    expect run_command("apply --table t")
      == refusal("t: line 6: the probability is below the one before it")
  })
}

test "apply says what's wrong with a table that was edited by hand" with scenarios {
  with_tool(() => {
    expect apply_table("1,0.5\n")
      == refusal("t: line 1: a table begins with the line margin,probability")
    expect apply_table("{table_text}4\n")
      == refusal("t: line 6: expected a margin and a probability")
    expect apply_table("{table_text}4,1.0000000000000002\n")
      == refusal("t: line 6: the probability isn't between 0 and 1")
    expect apply_table("{table_text}3,1\n")
      == refusal("t: line 6: the margin isn't above the one before it")
  })
}

test "a table's blank lines need no line feed" with scenarios {
  with_tool(() => {
    write_file("t", "margin,probability\r\n-1,0\r\n0,0.5\r\n\r\n  ")
    expect run_command("apply --table t", input: "9\n-0.5")
      == CommandResult { stdout: "0.5\n0.25\n" }
  })
}

test "apply refuses a table whose last endpoint has no line feed" with scenarios {
  with_tool(() => {
    expect apply_table(table_text[..28]) == cut_short(3)
    expect apply_table("margin,probability\r\n0,0.25\r\n1,0.75\r") == cut_short(3)

    // This comes before anything else that's wrong with that line, but not with an earlier one.
    expect apply_table("{table_text}\n{each("4,1 ", "4", "x", "4,2", "3,1", "4,0")}")
      == cut_short(7)
    expect apply_table("{table_text}4\n5,1")
      == refusal("t: line 6: expected a margin and a probability")
  })
}

// Asks `apply` for each of the table's margins, when only the start of its file has been kept.
fn expect_apply_after_cut(table: Table, kept: Str) {
  line_feeds = kept.count("\n")
  write_file("t", kept)
  margins = table.endpoints.map(endpoint => "{endpoint.margin}\n").join("")
  outcome = run_command("apply --table t", input: margins)

  if line_feeds > 0 and not kept.ends_with("\n") {
    expect outcome == cut_short(line_feeds + 1)
  } else if line_feeds > 1 {
    // It's a shorter table, so the margins that it has lost get its last value.
    values = List.filled_by(table.endpoints.size, row => {
      table.endpoints[min(row, line_feeds - 2)].probability
    })

    expect outcome == CommandResult { stdout: values.map(value => "{value}\n").join("") }
  } else if kept.starts_with("margin,probability") {
    expect outcome == refusal("t: the table has no endpoints")
  } else {
    expect outcome == refusal("t: line 1: a table begins with the line margin,probability")
  }
}

test "wherever a table is cut, apply refuses it or answers from whole lines" (
  table: Table,
  at: Size,
) with scenarios {
  with_tool(() => {
    text = table_file.format(table).replace("\n", each("\n", "\r\n"))
    expect_apply_after_cut(table, text[..text.size - at % text.size])
  })
}

test "a table of several rows is cut at each of its bytes" with scenarios {
  var table = Table.new(calibration.Endpoint { margin: -1.5e-9, probability: 0.0 })
  for (margin, probability) in [(0.0, 0.125), (10.0, 0.5), (125.5, 1.0)] {
    table.push(calibration.Endpoint { margin, probability })
  }

  with_tool(() => {
    text = table_file.format(table).replace("\n", each("\n", "\r\n"))
    for size in 1..=text.size { expect_apply_after_cut(table, text[..size]) }
  })
}

test "check refuses a table just as apply does" with scenarios {
  with_tool(() => {
    command = "{check_command} --table t sample.csv"
    expect run_command(command) == refusal("t: no such file or folder")
    write_file("t", "margin,probability\n-1,0\n0,0.")
    expect run_command(command) == cut_short(3)

    by_apply = apply_table(each("", "1,0.5\n", "{table_text}4,0.9\n", "{table_text}3,1\n"))
    expect by_apply.exit_code == 1
    expect run_command(command) == by_apply
  })
}
