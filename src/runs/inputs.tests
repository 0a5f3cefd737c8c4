// Files that are missing, wrong, damaged or extreme.
import server/scenarios { read_file, run_command, write_file }
import ../helpers { d_caron_font }
import ../main { export_command, in_each_format, refusal, with_tool, write_inputs }
import ./fonts { figures_font, figures_rules, tiny_font, tiny_rules }

test "a file that's missing or wrong is named" with scenarios {
  with_tool(() => {
    expect run_command("measure x rules") == refusal(2, "\"x\": no such file or folder")
    write_file("rules", "clearance 5")
    expect run_command("space font rules") == refusal(1, "rules: there's no reference line")
    write_file("rules", "")
    expect run_command("measure font rules") == refusal(1, "rules: there's no clearance line")
    write_file("font", "em 100\nem 100")
    expect run_command("measure font rules") == refusal(1, "font:2: em is given twice")
  })
}

test "a circle of bases is reported at its first glyph's line" with scenarios {
  with_tool(() => {
    shape = "width 500 left 1 top 1"
    write_file(
      "font",
      "em 1000\npixel 100\nglyph n {shape}\n#\nglyph a {shape} base á\n#\nglyph á {shape}\n#\n",
    )
    write_file("rules", "clearance 50\nreference n n\n")
    expect run_command("space font rules")
      == refusal(1, "font:5: this glyph's bases go round in a circle")
  })
}

test "a reference with no ink at the same height is reported with its line" with scenarios {
  with_tool(() => {
    write_inputs(d_caron_font(scale: 10), "clearance 100\nreference d d\nreference a ¹\n")
    expect run_command("space font rules")
      == refusal(1, "rules:3: a reference's glyphs need some ink at the same height")
  })
}

test "every command reports a wrong name line, and right ones change nothing" with scenarios {
  with_tool(() => {
    command = "{each("space", "measure")} font rules"
    usual = run_command(command)
    write_file("rules", "{tiny_rules}name ¹ x\nname l x")
    expect usual.exit_code == 0 and run_command(command) == usual
    write_file("rules", "{tiny_rules}name ¹ x\nname ¹ y")
    expect run_command(command) == refusal(1, "rules:4: ¹ is named twice")
  })
}

test "every command reports a wrong tabular line" with scenarios {
  with_tool(() => {
    command = each("space font rules", export_command, "measure font rules")
    write_inputs(figures_font, "{figures_rules}tabular 1 4\ntabular 7 9\n")
    expect run_command(command) == refusal(1, "rules:5: the font has no glyph 9")
    write_file("rules", "{figures_rules}tabular 1 4 7\ntabular\n")
    expect run_command(command) == refusal(1, "rules:5: expected: tabular GLYPH...")
  })
}

test "after a mistake, the last run's table and proof sheet are still there" with scenarios {
  with_tool(() => {
    write_file("table", "old table")
    write_file("proof", "old proof")
    (name, text) = each(
      ("font", "{tiny_font}\n##"),
      ("rules", "{tiny_rules}lock l x 1"),
      ("rules", "clearance 5\nreference l ¹"),  // This one is only found by measuring.
    )

    write_file(name, text)
    expect run_command("{in_each_format()} --table table --proof proof").exit_code == 1
    expect read_file("table") == "old table" and read_file("proof") == "old proof"
    expect read_file(name) == text
  })
}

test "a damaged file is used or refused, and never crashes the program" (
  is_font: Bool,
  position: u8,
  new_byte: u8?,
) with scenarios {
  var bytes = if is_font {
    copy tiny_font.bytes
  } else {
    copy "{tiny_rules}lock l ¹ -3\nsample l¹\nname ¹ l1\ntabular l ¹".bytes
  }

  index = Int(position) % bytes.size
  if new_byte is some(byte) { bytes[index] = byte } else { bytes.truncate(index) }
  with_tool(() => {
    write_file(if is_font { "font" } else { "rules" }, bytes)
    code = run_command("{in_each_format()} --proof proof.svg").exit_code
    expect if bytes.utf8() is none { code == 2 } else { code == 0 or code == 1 }
  })
}

test "numbers at the ends of their ranges don't overflow" with scenarios {
  with_tool(() => {
    write_file(
      "font",
      """
        em {each(1, 32_767)}
        pixel 32767
        glyph a width 0 left 0 top 1
        #
        glyph á width 32767 left -1 top 1
        #
        glyph b width 0 left -1 top 0
        #
        glyph c width 32767 left -32767 top 32767
        """,
    )
    write_file(
      "rules",
      """
        clearance 32767
        depth 32767
        limit 32767
        tolerance {each(0, 32_767)}
        reference á a
        lock b b -32767
        sample aábc
        """,
    )
    expect run_command("space font rules --proof proof.svg").exit_code == 0
  })
}
