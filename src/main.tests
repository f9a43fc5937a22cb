import server/scenarios { run_command }
import ./helpers { with_machine }

test "help is printed, and a wrong command line exits with 2" with scenarios {
  with_machine(() => {
    expect run_command("--help").stdout.contains("usage")
    expect run_command("db dance").exit_code == 2
  })
}
