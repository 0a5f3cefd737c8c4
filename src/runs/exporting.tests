// The feature file, and when it's refused.
import server/scenarios { CommandResult, read_file, run_command, write_file }
import ../main { export_command, refusal, with_tool, write_inputs }
import ./fonts { collision_rules, tall_letters_font, tight_lock_report }

test "space prints a feature file, or saves it, with the same report and sheet" with scenarios {
  with_tool(() => {
    write_inputs(tall_letters_font, "{collision_rules}lock ď b 70\nsample nďb")
    text = """
      # em 1000
      @first.dcaron = [\\dcaron \\tcaron \\lcaron \\Lcaron];
      @second.b = [\\b \\h \\k \\l];
      feature kern \{
      lookup spacing useExtension \{
      pos \\dcaron \\b 70;
      pos @first.dcaron @second.b 109;
      } spacing;
      } kern;

      """

    expect run_command(export_command) == CommandResult { stdout: text, stderr: tight_lock_report }
    expect run_command("{export_command} --table out --proof a.svg")
      == CommandResult { stderr: tight_lock_report }
    expect read_file("out") == text
    expect run_command("space font rules --proof b.svg").exit_code == 0
    expect read_file("a.svg") == read_file("b.svg")
  })
}

test "a font that needs no adjustments gives only the em line" with scenarios {
  with_tool(() => {
    shape = "width 500 left 100 top 100\n#\n"
    write_inputs("em 1000\npixel 2\nglyph n {shape}glyph o {shape}", collision_rules)
    outcome = run_command(export_command)
    expect outcome.exit_code == 0 and outcome.stdout == "# em 1000\n"
  })
}

test "127 classes on each side take two subtables" with scenarios {
  var glyphs = "em 1000\npixel 10\nglyph n width 500 left 10 top -10\n#\n"
  var firsts = "", seconds = "", rows = ""
  for i in 1..=127 {
    for letter in ["x", "y"] {
      glyphs.add("glyph {letter}{i} width 0 left 0 top {3 * i}\n#\n")
    }

    firsts.add("@first.x{i} = [\\x{i} \\y{i}];\n")
    seconds.add("@second.x{i} = [\\x{i} \\y{i}];\n")
    rows.add("pos @first.x{i} @second.x{i} 20;\n{if i == 125 { "subtable;\n" } else { "" }}")
  }

  with_tool(() => {
    write_inputs(glyphs, "clearance 10\nlimit 0\ntolerance 0\nreference n n\n")
    outcome = run_command(export_command)
    expect outcome.exit_code == 0
    expect outcome.stdout
      == "# em 1000\n{firsts}{seconds}feature kern \{\nlookup spacing useExtension \{\n{rows}"
        + "} spacing;\n} kern;\n"
  })
}

// Between them, these glyphs need every kind of export name.
fn write_mixed_font(name_lines: Str) {
  var text = "em 1000\npixel 2\nglyph n width 500 left 100 top 100\n#\n"
  for (names, left) in [("ď ť f_i ď.sc", 299), ("¹ ² ⁴ ? _ 𝐀 pos", 20)] {
    for name in names.words() { text.add("glyph {name} width 500 left {left} top 350\n#\n") }
  }

  write_file("font", "{text}glyph 1 width 500 left 100 top -100\n#\n")
  write_file("rules", "{collision_rules}lock ť ? 0\nlock 1 1 -40\n{name_lines}")
}

test "a feature file has export names, and the warnings have my own" with scenarios {
  with_tool(() => {
    write_mixed_font("name ¹ one.sups\nname ď.sc dcaron.sc")
    outcome = run_command(export_command)
    expect outcome.exit_code == 0 and outcome.stderr.starts_with("warning: ť ? is locked")
    expect outcome.stdout.lines() == [
      "# em 1000",
      `@first.dcaron = [\dcaron \tcaron \f_i \dcaron.sc];`,
      `@second.one.sups = [\one.sups \twosuperior \uni2074 \question \underscore \u1D400 \pos];`,
      `feature kern {`,
      `lookup spacing useExtension {`,
      `pos \tcaron \question 0;`,
      `pos \one \one -40;`,
      "pos @first.dcaron @second.one.sups 110;",
      "} spacing;",
      "} kern;",
    ]
  })
}

test "the plain table keeps my own names, and needs no others" with scenarios {
  with_tool(() => {
    write_mixed_font("name ¹ one.sups")
    outcome = run_command("space font rules --format table")
    expect outcome.exit_code == 0 and outcome == run_command("space font rules")
    expect outcome.stdout == """
      em 1000
      first n ¹ ² ⁴ ? _ 𝐀 pos 1
      first ď ť f_i ď.sc
      second n ď ť f_i ď.sc 1
      second ¹ ² ⁴ ? _ 𝐀 pos
      class ď ¹ 110
      pair ť ? 0
      pair 1 1 -40

      """
  })
}

// The font and the rules are fine for a plain table.
fn expect_refused_export(message: Str) {
  has_old_files = each(false, true)
  if has_old_files {
    for name in ["out", "proof"] { write_file(name, "old") }
  }

  expect run_command("{export_command} {each("--table out ", "")}--proof proof")
    == refusal(1, "rules: {message}")
  for name in ["out", "proof"] {
    expect if has_old_files { read_file(name) == "old" } else { read_file(name) is none }
  }

  expect run_command("space font rules").exit_code == 0
}

test "a glyph with no export name stops an export, and no file changes" with scenarios {
  with_tool(() => {
    write_mixed_font("name ¹ one.sups")
    expect_refused_export("there's no export name for ď.sc (add a name line for each)")
  })
}

test "two glyphs with one export name stop an export, even if one is in no line" with scenarios {
  with_tool(() => {
    write_inputs("{tall_letters_font}glyph dcaron width 500 left 100 top 100\n#\n", collision_rules)
    expect_refused_export("ď and dcaron have the same export name, dcaron")
  })
}

test "an adjustment that a font can't hold stops an export" with scenarios {
  with_tool(() => {
    write_file(
      "font",
      """
        em 1000
        pixel 2
        glyph n width 32000 left 100 top 100\n#
        glyph ď width 0 left 8000 top 16000\n#
        glyph k width 500 left 0 top 16000\n#
        """,
    )
    write_file("rules", "clearance 20000\nlimit 0\ntolerance 0\nreference n n\n")
    expect_refused_export(
      "a font only holds adjustments from -32768 to 32767, but the table has pair ď k 36002"
    )
  })
}
