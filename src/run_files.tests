// One file in two roles. The scripts in test/ try links, pipes and redirection.
import server/scenarios { read_file, run_command }
import ./tool { check_command, fit_command, refusal, sample_text, with_tool }

test "fit doesn't write over its sample" with scenarios {
  with_tool(() => {
    expect run_command("{fit_command} --out ./sample.csv sample.csv")
      == refusal("sample.csv: the output would overwrite this input")
    expect read_file("sample.csv") == sample_text
  })
}

test "one file can't be both the table and the sample" with scenarios {
  with_tool(() => {
    expect run_command("{check_command} --table table.csv ./table.csv")
      == refusal("table.csv: one input can't be both the table and the sample")
  })
}
