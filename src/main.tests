// These tests run the real main on a simulated machine.
import server/scenarios { run_command }

fn with_tool(scene: fn()) { scenarios.run(main, autostart: false, scene) }

test "it prints a picture at the width that was asked for" with scenarios {
  with_tool(() => {
    expect run_command("--width 90").stdout.contains(`width="90mm"`)
    expect run_command("--width 0").exit_code == 2
  })
}
