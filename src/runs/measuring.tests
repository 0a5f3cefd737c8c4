// What `measure` prints.
import server/scenarios { CommandResult, run_command, write_file }
import ../main { with_tool, write_inputs }
import ./fonts { bars, figures_rules, tiny_rules }

test "measure prints every pair" with scenarios {
  with_tool(() => {
    expect run_command("measure font rules") == CommandResult {
      stdout: """
        first\tsecond\tgap\theight\twhite
        l\tl\t20\t20\t400
        l\t¹\tnone\t0\t0
        ¹\tl\tnone\t0\t0
        ¹\t¹\t0\t10\t0

        """,
    }
  })
}

test "measure gives a negative gap and white where ink overlaps, and no gap far apart"
    with scenarios {
  with_tool(() => {
    write_file(
      "font",
      """
        em 1000
        pixel 100
        glyph c width 450 left 0 top 3\n####\n#...\n###.
        glyph l width 100 left 1 top 4\n#\n#\n#\n#
        glyph * width 100 left 0 top 5\n#
        """,
    )
    write_file("rules", "clearance 100\ndepth 200\n")
    expect run_command("measure font rules") == CommandResult {
      stdout: """
        first\tsecond\tgap\theight\twhite
        c\tc\t50\t300\t45000
        c\tl\t150\t300\t75000
        c\t*\tnone\t0\t0
        l\tc\t-100\t300\t-30000
        l\tl\t0\t400\t0
        l\t*\t-100\t0\t0
        *\tc\tnone\t0\t0
        *\tl\t100\t0\t0
        *\t*\t0\t100\t0

        """,
    }
  })
}

test "measure prints the same gaps when it needs 32 bits" with scenarios {
  with_tool(() => {
    narrow = run_command("measure font rules")
    write_file("rules", "{tiny_rules}depth 1001")
    expect narrow.exit_code == 0 and run_command("measure font rules") == narrow
  })
}

test "a tabular line doesn't change what's measured" with scenarios {
  with_tool(() => {
    write_inputs("em 1000\npixel 50\n{bars("n", 1)}{bars("1", 2)}", "{figures_rules}tabular 1\n")
    expect run_command("measure font rules") == CommandResult {
      stdout: """
        first\tsecond\tgap\theight\twhite
        n\tn\t100\t50\t5000
        n\t1\t150\t50\t7500
        1\tn\t150\t50\t7500
        1\t1\t200\t50\t10000

        """,
    }
  })
}
