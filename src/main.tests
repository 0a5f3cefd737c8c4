// These tests run the real main on a simulated machine.
import server/scenarios { CommandResult, run_command, write_file }

const font_file = "em 100\npixel 10\nglyph l width 30 left 1 top 2\n#\n#\n"

fn with_tool(scene: fn()) {
  scenarios.run(main, autostart: false, files: [("font", font_file)], scene)
}

fn refusal(exit_code: Int, message: Str) -> CommandResult {
  CommandResult { exit_code, stderr: "accent-spacing: {message}\n" }
}

test "a file that's missing or wrong is named" with scenarios {
  with_tool(() => {
    expect run_command("font") == CommandResult { stdout: "1 glyph\n" }
    expect run_command("x") == refusal(2, "\"x\": no such file or folder")
    write_file("font", "em 100\nem 100")
    expect run_command("font") == refusal(1, "font:2: em is given twice")
  })
}
