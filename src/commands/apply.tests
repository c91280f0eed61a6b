// What apply prints.
import server/scenarios { CommandResult, run_command, write_file }
import ../samples { SmallSample }
import ../tool { save_table_of, with_tool }

test "apply prints a probability for each margin, from a file or standard input" with scenarios {
  with_tool(() => {
    margins = "2\n-7\r\n-0.5\n0.3\n1e9"
    expected = CommandResult { stdout: "0.75\n0\n0.25\n0.5\n1\n" }
    write_file("margins", margins)
    expect run_command("apply --table table.csv margins") == expected
    expect run_command("apply --table table.csv", input: margins) == expected
    expect run_command("apply --table table.csv", input: "") == CommandResult {}
  })
}

test "apply gives a fit's examples their own share of positives" (sample: SmallSample)
    with scenarios {
  with_tool(() => {
    save_table_of(sample)

    margins = sample.map(((step, _)) => "{0.5 - F64(step) / 3.0}\n").join("")
    printed = run_command("apply --table table.csv", input: margins).stdout
    lines = printed.lines()
    expect lines.size == sample.size
    for line in lines {
      var alike = List<Bool>()
      for at, (_, label) in sample {
        if lines[at] == line { alike.push(label) }
      }

      expect line.to_float() == F64(alike.count(label => label)) / F64(alike.size)
    }
  })
}
