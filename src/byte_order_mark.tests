// A byte-order mark in each input. test/byte_order_mark.py also tries one at every position.
import server/scenarios { CommandResult, run_command, write_file }
import ./tool { apply_table, check_sample, refusal, sample_text, table_text, with_tool }

test "the weights may begin with a byte-order mark, but have no other" with scenarios {
  with_tool(() => {
    write_file("sample.csv", sample_text.trim())
    expect run_command("fit --weights testdata/weights/windows.txt sample.csv")
      == CommandResult { stdout: table_text }
    expect run_command("fit --weights testdata/weights/two_marks.txt sample.csv")
      == refusal("testdata/weights/two_marks.txt: line 2: expected one finite weight")
  })
}

test "a sample that holds only a byte-order mark is empty" with scenarios {
  with_tool(() => {
    expect check_sample("\u{feff}") == refusal("sample.csv: the sample has no examples")
  })
}

test "a table may begin with one byte-order mark" with scenarios {
  with_tool(() => {
    expect apply_table("\u{feff}{each("", "\r\n")}{table_text}")
      == CommandResult { stdout: "0.5\n" }
    expect apply_table("\u{feff}\u{feff}{table_text}")
      == refusal("t: line 1: a table begins with the line margin,probability")
  })
}

test "margins may begin with a byte-order mark" with scenarios {
  with_tool(() => {
    expect run_command("apply --table table.csv", input: "\u{feff}-0.75\r\n2.5\r\n")
      == CommandResult { stdout: "0.125\n0.875\n" }
  })
}

test "margins that hold only a byte-order mark are empty" with scenarios {
  with_tool(() => {
    expect run_command("apply --table table.csv", input: "\u{feff}") == CommandResult {}
    write_file("margins", "\u{feff}")
    expect run_command("apply --table table.csv margins") == CommandResult {}
    write_file("margins", "\u{feff}\n")
    expect run_command("apply --table table.csv margins")
      == refusal("margins: line 1: expected one margin")
  })
}
