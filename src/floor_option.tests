// Which values --floor takes.
import server/scenarios { run_command }
import ./tool { fit_command, fit_sample, printed_flat_table, sample_text, with_tool }

test "a floor that isn't a number from 0 to 0.5 exits with 2" with scenarios {
  with_tool(() => {
    floor = each("0.6", "0.500000000000001", "-0.1", "1", "nan", "inf", "1e999", "0x1p-2", "x", "")
    outcome = fit_sample(sample_text, "--floor={floor}")
    expect (outcome.exit_code, outcome.stdout) == (2, "") and outcome.stderr.contains("--floor")
  })
}

test "a floor that's too near 0 for a float keeps its sign" with scenarios {
  with_tool(() => {
    tiny = each("1e-400", "0.1E-99999999999999999999", "0.{"0".repeat(400)}9")
    expect run_command("{fit_command} --floor {tiny} sample.csv")
      == printed_flat_table("-1,0.5 3,0.5", "0.5")
    expect run_command("{fit_command} --floor -{tiny} sample.csv").exit_code == 2
  })
}
