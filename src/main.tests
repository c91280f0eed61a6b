// The command line as a whole. Each command and each input has its tests beside its own module.
import server/scenarios { run_command }
import ./tool { check_command, with_tool }

test "a wrong command line exits with 2" with scenarios {
  with_tool(() => {
    expect run_command(each("", "apply", "train", "{check_command} sample.csv")).exit_code == 2
  })
}

test "only fit takes a floor" with scenarios {
  with_tool(() => {
    command = each("apply", "{check_command} sample.csv")
    expect run_command("{command} --table table.csv --floor 0").exit_code == 2
  })
}
