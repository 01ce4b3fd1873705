// These tests run the real main on a simulated machine.
import server/scenarios { run_command }

test "the command takes a contract and a load" with scenarios {
  scenarios.run(main, autostart: false, () => {
    expect run_command("--help").stdout.contains("CONTRACT LOAD")
    expect run_command("contract").exit_code == 2
  })
}
