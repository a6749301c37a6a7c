// These tests run the real main on a simulated machine.
import server/scenarios { run_command }

fn with_program(scene: fn()) { scenarios.run(main, autostart: false, scene) }

test "the command line is checked" with scenarios {
  with_program(() => {
    expect run_command("--help").stdout.contains("usage")
    expect run_command("--thaw").exit_code == 2
  })
}
