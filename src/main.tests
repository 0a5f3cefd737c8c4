// These tests run the real main on a simulated machine.
import server/scenarios { CommandResult, run_command, write_file }

const font_file = """
  em 100
  pixel 10
  glyph l width 30 left 1 top 2
  #
  #
  glyph ¹ width 10 left 0 top 4
  #
  """

fn with_tool(scene: fn()) {
  files: [(Str, [u8]); 2] = [("font", font_file), ("rules", "clearance 5\n")]
  scenarios.run(main, autostart: false, files: files, scene)
}

fn refusal(exit_code: Int, message: Str) -> CommandResult {
  CommandResult { exit_code, stderr: "accent-spacing: {message}\n" }
}

test "measure prints every pair" with scenarios {
  with_tool(() => {
    expect run_command("measure font rules") == CommandResult {
      stdout: """
        first\tsecond\tgap\theight\twhite
        l\tl\t20\t20\t400
        l\t¹\tnone\t0\t0
        ¹\tl\tnone\t0\t0
        ¹\t¹\t0\t10\t0

        """,
    }
  })
}

test "a file that's missing or wrong is named" with scenarios {
  with_tool(() => {
    expect run_command("measure x rules") == refusal(2, "\"x\": no such file or folder")
    write_file("rules", "")
    expect run_command("measure font rules") == refusal(1, "rules: there's no clearance line")
    write_file("font", "em 100\nem 100")
    expect run_command("measure font rules") == refusal(1, "font:2: em is given twice")
  })
}
