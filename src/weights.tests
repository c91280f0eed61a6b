// How fit and check take their weights. test/weights.sh has what needs a real machine.
import file_details
import server/scenarios { run_command, write_file }
import ./tool { printed_table, refusal, with_tool }

test "weights may be hexadecimal, and have comments and blank lines" with scenarios {
  with_tool(() => {
    write_file("w.txt", "bias 0x1p-1\n\n# three, in hexadecimal\n0x1.8p1\n-1\n")
    write_file("s.csv", "\u{feff}0, 0, 2.5\n1,0.5,2\n\n0,1,3.5\n0,1,2.5\n1,1,0.5\n")

    // The last --floor is the one that counts.
    expect run_command("fit --weights w.txt --floor 0.3 --floor 0 s.csv")
      == printed_table("-2,0 0,0.3333333333333333 1,0.3333333333333333 3,1")
  })
}

test "weights that are missing, unreadable or empty are refused" with scenarios {
  with_tool(() => {
    command = "{each("fit", "check --table table.csv")} --weights w sample.csv"
    expect run_command(command) == refusal("w: No such file or directory")
    write_file("w", "")
    expect run_command(command) == refusal("w: there are no weights")

    scenarios.main_host().edit_disk(disk => {
      with Fs, Disk, FileInfo, FileControl = edit disk { file_details.chmod("w", 0) }
    })

    expect run_command(command) == refusal("w: Permission denied")

    // Here even its name can't be looked up, as in a private folder.
    scenarios.main_host().edit_disk(disk => { disk.denied = ["w"] })
    expect run_command(command) == refusal("w: access is denied")
  })
}

test "weights with a bad line are refused" with scenarios {
  with_tool(() => {
    command = each("fit", "check --table table.csv")
    expect run_command("{command} --weights testdata/weights/nan.txt sample.csv")
      == refusal("testdata/weights/nan.txt: line 3: expected one finite weight")
  })
}
