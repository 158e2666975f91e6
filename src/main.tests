// These tests run the real main on a simulated machine.
import server/scenarios { CommandResult, run_command }

fn with_tool(scene: fn()) { scenarios.run(main, autostart: false, scene) }

test "describes the solid" with scenarios {
  with_tool(() => {
    expect run_command("")
      == CommandResult { stdout: "tesseract: 16 corners, 32 edges, 24 faces, 8 cells\n" }
    expect run_command("cube").exit_code == 2
  })
}
