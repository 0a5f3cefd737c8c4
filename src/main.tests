// These tests run the real main on a simulated machine.
import server/scenarios { CommandResult, read_file, run_command, write_file }
import ./helpers { d_caron_font, d_caron_rules, drawn_cards }

const tiny_font = """
  em 100
  pixel 10
  glyph l width 30 left 1 top 2
  #
  #
  glyph ¹ width 10 left 0 top 4
  #
  """

const tiny_rules = "clearance 5\nreference l l\n"

fn with_tool(scene: fn()) {
  files: [(Str, [u8]); 2] = [("font", tiny_font), ("rules", tiny_rules)]
  scenarios.run(main, autostart: false, files: files, scene)
}

fn refusal(exit_code: Int, message: Str) -> CommandResult {
  CommandResult { exit_code, stderr: "accent-spacing: {message}\n" }
}

fn write_inputs(font_text: Str, rules_text: Str) {
  write_file("font", font_text)
  write_file("rules", rules_text)
}

// Runs `space` on a font and its rules, and expects it to succeed.
fn spaced(font_text: Str, rules_text: Str, options: Str = "") -> CommandResult {
  write_inputs(font_text, rules_text)
  outcome = run_command("space font rules {options}")
  expect outcome.exit_code == 0
  outcome
}

// What each warning says. They have to be all that comes before the summary.
fn warnings_for(font_text: Str, rules_text: Str, options: Str = "") -> List<Text> {
  said = spaced(font_text, rules_text, options).stderr.lines().map(line => copy line)
  expect said[said.size - 1].starts_with("glyphs: {font_text.count("glyph ")},")
  said[..said.size - 1].map(line => {
    expect line.starts_with("warning: ")
    copy line.trim_prefix("warning: ")
  })
}

const with_proof_sheet = "--table out --proof proof.svg"

fn proof_sheet() -> Text { read_file("proof.svg") else panic("there's no proof sheet") }

// The colors of each row of the first `count` cards on the proof sheet, which are the samples.
fn sample_colors(count: Size) -> List<List<Text>> {
  cards = drawn_cards(proof_sheet())
  cards[..count].map(rows => rows.map(row => row.map(drawn => drawn.color).join(" ")))
}

test "measure prints every pair" with scenarios {
  with_tool(() => {
    expect run_command("measure font rules") == CommandResult {
      stdout: """
        first\tsecond\tgap\theight\twhite
        l\tl\t20\t20\t400
        l\t¹\tnone\t0\t0
        ¹\tl\tnone\t0\t0
        ¹\t¹\t0\t10\t0

        """,
    }
  })
}

test "measure prints the same gaps when it needs 32 bits" with scenarios {
  with_tool(() => {
    narrow = run_command("measure font rules")
    write_file("rules", "{tiny_rules}depth 1001")
    expect narrow.exit_code == 0 and run_command("measure font rules") == narrow
  })
}

test "a wrong command line is refused" with scenarios {
  with_tool(() => {
    outcome = run_command(
      each(
        "space font",
        "kern font rules",
        "space font rules --proof-pairs -1",
        "space font rules --format fea",
        "space font rules --format Features",
        "space font rules --format",
        "measure font rules --format table",
      )
    )
    expect outcome.exit_code == 2 and outcome.stdout == ""
  })
}

test "space prints the table, or saves it" with scenarios {
  with_tool(() => {
    text = "em 100\nfirst l ¹\nsecond l ¹\npair ¹ ¹ 10\n"
    summary = "glyphs: 2, classes: 1 by 1, class pairs: 0, exceptions: 1\n"
    expect run_command("space font rules") == CommandResult { stdout: text, stderr: summary }
    expect run_command("space font rules --table out") == CommandResult { stderr: summary }
    expect read_file("out") == text
  })
}

// Four carons meet four tall letters, and need from 101 to 110 units. No two are exactly alike.
const tall_letters_font = """
  em 1000
  pixel 2
  glyph n width 500 left 100 top 100\n#
  glyph ď width 500 left 299 top 350 base none\n#
  glyph ť width 501 left 299 top 350 base none\n#
  glyph ľ width 502 left 299 top 350 base none\n#
  glyph Ľ width 503 left 299 top 350 base none\n#
  glyph b width 500 left 20 top 350\n#
  glyph h width 500 left 21 top 350\n#
  glyph k width 500 left 22 top 350\n#
  glyph l width 500 left 23 top 350\n#

  """

const collision_rules = "clearance 50\nlimit 0\ntolerance 20\nreference n n\n"

test "collisions that are alike within the tolerance share a class line" with scenarios {
  var more = ""
  for name in "a c e o m r s u v x z".words() {
    more.add("glyph {name} width 500 left 100 top 100\n#\n")
  }

  for i, name in ["¹", "²", "³"] {
    more.add("glyph {name} width 500 left {50 + i} top 350\n#\n")
  }

  with_tool(() => {
    (more_glyphs, more_rules, counts) = each(
      ("", "", "class pairs: 1, exceptions: 0"),
      (more[..], "", "class pairs: 2, exceptions: 0"),
      ("", "lock ď b 70", "class pairs: 1, exceptions: 1"),
    )

    outcome =
      spaced("{tall_letters_font}{more_glyphs}", "{collision_rules}{more_rules}", "--table out")
    expect outcome.stderr.ends_with("{counts}\n")
  })
}

test "space saves a proof sheet if it's asked to" with scenarios {
  with_tool(() => {
    expect run_command("space font rules --proof proof.svg").stdout.ends_with("pair ¹ ¹ 10\n")
    expect read_file("proof.svg") is some(svg) and svg.contains(">¹ ¹ +10<")
    expect run_command("space font rules --proof proof.svg --proof-pairs 0").exit_code == 0
    expect read_file("proof.svg") is some(short) and not short.contains(">¹ ¹ +10<")
  })
}

test "in a sample, just the glyphs of a pair that's under the clearance are red" with scenarios {
  with_tool(() => {
    gray = "#999 #999 #999 #999"
    _ = spaced(
      tall_letters_font,
      "{collision_rules}lock ď b 70\nsample nďbn nďkn",
      with_proof_sheet,
    )
    expect sample_colors(2) == [[gray, "black #c00 #c00 black"], [gray, "black black black black"]]

    // This leaves a gap of exactly the clearance.
    _ = spaced(tall_letters_font, "{collision_rules}lock ď b 110\nsample nďbn", with_proof_sheet)
    expect sample_colors(1) == [[gray, "black black black black"]]
    expect not proof_sheet().contains("#c00")
  })
}

test "a lock or a reference that's under the clearance gets a warning" with scenarios {
  with_tool(() => {
    write_file("rules", "clearance 21\nreference l l\nlock ¹ ¹ 20\nlock l ¹ 11")
    expect run_command("space font rules").stderr.lines()[..2] == [
      "warning: ¹ ¹ is locked at a gap of 20, under the clearance",
      "warning: the reference l l has a gap of only 20, so it's opened",
    ]
  })
}

test "a reference that's locked isn't opened, and isn't said to be" with scenarios {
  with_tool(() => {
    write_file("rules", "clearance 21\nreference l l\nlock l l 0")
    outcome = run_command("space font rules")
    expect outcome.stderr.lines().filter(line => line.starts_with("warning"))
      == ["warning: l l is locked at a gap of 20, under the clearance"]
  })
}

const export_command = "space font rules --format features"

// The rules about saving and printing hold for a feature file too.
fn in_each_format() -> Str { each("space font rules", export_command) }

test "the table stays if the proof sheet can't be saved" with scenarios {
  with_tool(() => {
    command = in_each_format()
    expect run_command("{command} --table out --proof no/proof.svg").exit_code == 3
    expect read_file("out") == run_command(command).stdout
  })
}

const tight_lock_report = """
  warning: ď b is locked at a gap of 10, under the clearance
  glyphs: 9, classes: 2 by 2, class pairs: 1, exceptions: 1

  """

test "a table comes with its warnings if the proof sheet can't be saved" with scenarios {
  with_tool(() => {
    write_inputs(tall_letters_font, "{collision_rules}lock ď b 70")
    outcome = run_command("{in_each_format()} {each("--table out ", "")}--proof missing/a.svg")
    expect outcome.exit_code == 3
    expect outcome.stderr
      == "{tight_lock_report}accent-spacing: \"missing/a.svg\": no such file or folder\n"
  })
}

test "wherever the disk fails, the warnings are given just if the table is there" with scenarios {
  with_tool(() => {
    write_inputs(tall_letters_font, "{collision_rules}lock ď b 70")
    command = in_each_format()
    text = run_command(command).stdout
    if each(false, true) { write_file("out", "old table") }

    changes = each(0..16)
    scenarios.main_host().edit_disk(disk => { disk.failing_changes = [changes] })
    outcome = run_command("{command} --table out --proof proof.svg")
    given = if read_file("out") == text { tight_lock_report } else { "" }
    expect outcome.stderr.strip_prefix(given) is some(rest)
      and if outcome.exit_code == 0 { rest == "" } else { rest.starts_with("accent-spacing: ") }
  })
}

test "an input is never overwritten, and a failed save is reported" with scenarios {
  with_tool(() => {
    command = in_each_format()
    input = each("font", "rules")
    option = each("--table", "--proof")
    expect run_command("{command} {option} ./{input}")
      == refusal(2, "./{input} would overwrite {input}")
    expect run_command("{command} --table out --proof ./out")
      == refusal(2, "./out would overwrite out")
    expect read_file("font") == tiny_font and read_file("rules") == tiny_rules
    expect run_command("{command} {option} no/out").exit_code == 3
  })
}

test "a file that's missing or wrong is named" with scenarios {
  with_tool(() => {
    expect run_command("measure x rules") == refusal(2, "\"x\": no such file or folder")
    write_file("rules", "clearance 5")
    expect run_command("space font rules") == refusal(1, "rules: there's no reference line")
    write_file("rules", "")
    expect run_command("measure font rules") == refusal(1, "rules: there's no clearance line")
    write_file("font", "em 100\nem 100")
    expect run_command("measure font rules") == refusal(1, "font:2: em is given twice")
  })
}

test "every command reports a wrong name line, and right ones change nothing" with scenarios {
  with_tool(() => {
    command = "{each("space", "measure")} font rules"
    usual = run_command(command)
    write_file("rules", "{tiny_rules}name ¹ x\nname l x")
    expect usual.exit_code == 0 and run_command(command) == usual
    write_file("rules", "{tiny_rules}name ¹ x\nname ¹ y")
    expect run_command(command) == refusal(1, "rules:4: ¹ is named twice")
  })
}

test "after a mistake, the last run's table and proof sheet are still there" with scenarios {
  with_tool(() => {
    write_file("table", "old table")
    write_file("proof", "old proof")
    (name, text) = each(
      ("font", "{tiny_font}\n##"),
      ("rules", "{tiny_rules}lock l x 1"),
      ("rules", "clearance 5\nreference l ¹"),  // This one is only found by measuring.
    )

    write_file(name, text)
    expect run_command("{in_each_format()} --table table --proof proof").exit_code == 1
    expect read_file("table") == "old table" and read_file("proof") == "old proof"
    expect read_file(name) == text
  })
}

test "a damaged file is used or refused, and never crashes the program" (
  is_font: Bool,
  position: u8,
  new_byte: u8?,
) with scenarios {
  var bytes = if is_font {
    copy tiny_font.bytes
  } else {
    copy "{tiny_rules}lock l ¹ -3\nsample l¹\nname ¹ l1\ntabular l ¹".bytes
  }

  index = Int(position) % bytes.size
  if new_byte is some(byte) { bytes[index] = byte } else { bytes.truncate(index) }
  with_tool(() => {
    write_file(if is_font { "font" } else { "rules" }, bytes)
    code = run_command("{in_each_format()} --proof proof.svg").exit_code
    expect if bytes.utf8() is none { code == 2 } else { code == 0 or code == 1 }
  })
}

test "numbers at the ends of their ranges don't overflow" with scenarios {
  with_tool(() => {
    write_file(
      "font",
      """
        em {each(1, 32_767)}
        pixel 32767
        glyph a width 0 left 0 top 1
        #
        glyph á width 32767 left -1 top 1
        #
        glyph b width 0 left -1 top 0
        #
        glyph c width 32767 left -32767 top 32767
        """,
    )
    write_file(
      "rules",
      """
        clearance 32767
        depth 32767
        limit 32767
        tolerance {each(0, 32_767)}
        reference á a
        lock b b -32767
        sample aábc
        """,
    )
    expect run_command("space font rules --proof proof.svg").exit_code == 0
  })
}

test "space prints a feature file, or saves it, with the same report and sheet" with scenarios {
  with_tool(() => {
    write_inputs(tall_letters_font, "{collision_rules}lock ď b 70\nsample nďb")
    text = """
      # em 1000
      @first.dcaron = [\\dcaron \\tcaron \\lcaron \\Lcaron];
      @second.b = [\\b \\h \\k \\l];
      feature kern \{
      lookup spacing useExtension \{
      pos \\dcaron \\b 70;
      pos @first.dcaron @second.b 109;
      } spacing;
      } kern;

      """

    expect run_command(export_command) == CommandResult { stdout: text, stderr: tight_lock_report }
    expect run_command("{export_command} --table out --proof a.svg")
      == CommandResult { stderr: tight_lock_report }
    expect read_file("out") == text
    expect run_command("space font rules --proof b.svg").exit_code == 0
    expect read_file("a.svg") == read_file("b.svg")
  })
}

// Between them, these glyphs need every kind of export name.
fn write_mixed_font(name_lines: Str) {
  var text = "em 1000\npixel 2\nglyph n width 500 left 100 top 100\n#\n"
  for (names, left) in [("ď ť f_i ď.sc", 299), ("¹ ² ⁴ ? _ 𝐀 pos", 20)] {
    for name in names.words() { text.add("glyph {name} width 500 left {left} top 350\n#\n") }
  }

  write_file("font", "{text}glyph 1 width 500 left 100 top -100\n#\n")
  write_file("rules", "{collision_rules}lock ť ? 0\nlock 1 1 -40\n{name_lines}")
}

test "a feature file has export names, and the warnings have my own" with scenarios {
  with_tool(() => {
    write_mixed_font("name ¹ one.sups\nname ď.sc dcaron.sc")
    outcome = run_command(export_command)
    expect outcome.exit_code == 0 and outcome.stderr.starts_with("warning: ť ? is locked")
    expect outcome.stdout.lines() == [
      "# em 1000",
      `@first.dcaron = [\dcaron \tcaron \f_i \dcaron.sc];`,
      `@second.one.sups = [\one.sups \twosuperior \uni2074 \question \underscore \u1D400 \pos];`,
      `feature kern {`,
      `lookup spacing useExtension {`,
      `pos \tcaron \question 0;`,
      `pos \one \one -40;`,
      "pos @first.dcaron @second.one.sups 110;",
      "} spacing;",
      "} kern;",
    ]
  })
}

test "the plain table keeps my own names, and needs no others" with scenarios {
  with_tool(() => {
    write_mixed_font("name ¹ one.sups")
    outcome = run_command("space font rules --format table")
    expect outcome.exit_code == 0 and outcome == run_command("space font rules")
    expect outcome.stdout == """
      em 1000
      first n ¹ ² ⁴ ? _ 𝐀 pos 1
      first ď ť f_i ď.sc
      second n ď ť f_i ď.sc 1
      second ¹ ² ⁴ ? _ 𝐀 pos
      class ď ¹ 110
      pair ť ? 0
      pair 1 1 -40

      """
  })
}

test "a font that needs no adjustments gives only the em line" with scenarios {
  with_tool(() => {
    shape = "width 500 left 100 top 100\n#\n"
    write_inputs("em 1000\npixel 2\nglyph n {shape}glyph o {shape}", collision_rules)
    outcome = run_command(export_command)
    expect outcome.exit_code == 0 and outcome.stdout == "# em 1000\n"
  })
}

test "127 classes on each side take two subtables" with scenarios {
  var glyphs = "em 1000\npixel 10\nglyph n width 500 left 10 top -10\n#\n"
  var firsts = "", seconds = "", rows = ""
  for i in 1..=127 {
    for letter in ["x", "y"] {
      glyphs.add("glyph {letter}{i} width 0 left 0 top {3 * i}\n#\n")
    }

    firsts.add("@first.x{i} = [\\x{i} \\y{i}];\n")
    seconds.add("@second.x{i} = [\\x{i} \\y{i}];\n")
    rows.add("pos @first.x{i} @second.x{i} 20;\n{if i == 125 { "subtable;\n" } else { "" }}")
  }

  with_tool(() => {
    write_inputs(glyphs, "clearance 10\nlimit 0\ntolerance 0\nreference n n\n")
    outcome = run_command(export_command)
    expect outcome.exit_code == 0
    expect outcome.stdout
      == "# em 1000\n{firsts}{seconds}feature kern \{\nlookup spacing useExtension \{\n{rows}"
        + "} spacing;\n} kern;\n"
  })
}

// The font and the rules are fine for a plain table.
fn expect_refused_export(message: Str) {
  has_old_files = each(false, true)
  if has_old_files {
    for name in ["out", "proof"] { write_file(name, "old") }
  }

  expect run_command("{export_command} {each("--table out ", "")}--proof proof")
    == refusal(1, "rules: {message}")
  for name in ["out", "proof"] {
    expect if has_old_files { read_file(name) == "old" } else { read_file(name) is none }
  }

  expect run_command("space font rules").exit_code == 0
}

test "a glyph with no export name stops an export, and no file changes" with scenarios {
  with_tool(() => {
    write_mixed_font("name ¹ one.sups")
    expect_refused_export("there's no export name for ď.sc (add a name line for each)")
  })
}

test "so do two glyphs with one name, even if one is in no line" with scenarios {
  with_tool(() => {
    write_inputs("{tall_letters_font}glyph dcaron width 500 left 100 top 100\n#\n", collision_rules)
    expect_refused_export("ď and dcaron have the same export name, dcaron")
  })
}

test "so does an adjustment that a font can't hold" with scenarios {
  with_tool(() => {
    write_file(
      "font",
      """
        em 1000
        pixel 2
        glyph n width 32000 left 100 top 100\n#
        glyph ď width 0 left 8000 top 16000\n#
        glyph k width 500 left 0 top 16000\n#
        """,
    )
    write_file("rules", "clearance 20000\nlimit 0\ntolerance 0\nreference n n\n")
    expect_refused_export(
      "a font only holds adjustments from -32768 to 32767, but the table has pair ď k 36002"
    )
  })
}

// A glyph for each name, with one row of ink and `margin` pixels of white on each side.
fn bars(names: Str, margin: Int) -> Text {
  shape = "width 500 left {margin} top 5\n{"#".repeat(10 - 2 * margin)}\n"
  names.words().map(name => "glyph {name} {shape}").join("")
}

// Left to themselves, the figures are tightened by 50 beside a letter, and by 100 beside a figure.
const figures_font = "em 1000\npixel 50\n{bars("n m u", 1)}{bars("1 4 7", 2)}"
const figures_rules = "clearance 50\ntolerance 0\nreference n n\n"

test "every command reports a wrong tabular line" with scenarios {
  with_tool(() => {
    command = each("space font rules", export_command, "measure font rules")
    write_inputs(figures_font, "{figures_rules}tabular 1 4\ntabular 7 9\n")
    expect run_command(command) == refusal(1, "rules:5: the font has no glyph 9")
    write_file("rules", "{figures_rules}tabular 1 4 7\ntabular\n")
    expect run_command(command) == refusal(1, "rules:5: expected: tabular GLYPH...")
  })
}

test "tabular pairs aren't references" with scenarios {
  with_tool(() => {
    write_inputs(figures_font, "clearance 50\ntabular 1 4 7\n")
    expect run_command("space font rules") == refusal(1, "rules: there's no reference line")
  })
}

test "a tabular line doesn't change what's measured" with scenarios {
  with_tool(() => {
    write_inputs("em 1000\npixel 50\n{bars("n", 1)}{bars("1", 2)}", "{figures_rules}tabular 1\n")
    expect run_command("measure font rules") == CommandResult {
      stdout: """
        first\tsecond\tgap\theight\twhite
        n\tn\t100\t50\t5000
        n\t1\t150\t50\t7500
        1\tn\t150\t50\t7500
        1\t1\t200\t50\t10000

        """,
    }
  })
}

test "tabular figures are left alone beside each other, but not beside others" with scenarios {
  with_tool(() => {
    outcome = spaced(figures_font, "{figures_rules}tabular 1 4 7\n")
    expect outcome.stdout == """
      em 1000
      first n m u
      first 1 4 7
      second n m u
      second 1 4 7
      class n 1 -50
      class 1 n -50

      """
  })
}

test "glyphs of the same shape that aren't tabular are still spaced" with scenarios {
  with_tool(() => {
    outcome = spaced("{figures_font}{bars("¹ ² ³", 2)}", "{figures_rules}tabular 1 4 7\n")
    expect outcome.stdout == """
      em 1000
      first n m u
      first 1 4 7
      first ¹ ² ³
      second n m u
      second 1 4 7
      second ¹ ² ³
      class n 1 -50
      class n ¹ -50
      class 1 n -50
      class 1 ¹ -100
      class ¹ n -50
      class ¹ 1 -100
      class ¹ ¹ -100

      """
  })
}

test "the feature file and the proof sheet leave tabular figures alone too" with scenarios {
  with_tool(() => {
    write_inputs(figures_font, "tabular 7 1\n{figures_rules}tabular 4 7 4\nsample n147")
    outcome = run_command("{export_command} --proof proof.svg")
    expect outcome.exit_code == 0
      and outcome.stdout.lines() == [
        "# em 1000",
        `@first.n = [\n \m \u];`,
        `@first.one = [\one \four \seven];`,
        `@second.n = [\n \m \u];`,
        `@second.one = [\one \four \seven];`,
        `feature kern {`,
        `lookup spacing useExtension {`,
        "pos @first.n @second.one -50;",
        "pos @first.one @second.n -50;",
        "} spacing;",
        "} kern;",
      ]

    svg = proof_sheet()
    expect drawn_cards(svg)[0][1].map(drawn => drawn.x) == [0, 450, 950, 1450]
    expect svg.contains("Other pairs that were tightened (2 of 18)")
  })
}

test "a comma and a space can be tabular, with widths of their own" with scenarios {
  with_tool(() => {
    others = "glyph , width 250 left 2 top 0\n#\nglyph space width 250 left 0 top 0\n"
    write_inputs(
      "em 1000\npixel 50\n{bars("0", 2)}{bars("1", 4)}{bars("8", 1)}{others}",
      "clearance 50\nreference 0 0\ntabular 0 1 8 , space\n",
    )
    outcome = run_command(export_command)
    expect outcome.exit_code == 0 and outcome.stdout == "# em 1000\n"
  })
}

test "a tabular pair that has to move gets a warning that says why" with scenarios {
  with_tool(() => {
    expect warnings_for(d_caron_font(), "{d_caron_rules()}tabular d a").is_empty()
    expect warnings_for(d_caron_font(), "{d_caron_rules()}tabular ¹ a ď") == [
      "the tabular pair ď ď is moved by 10, to keep the clearance",
      "the tabular pair ď a is moved by -4, like its base pair d a",
      "the tabular pair ď ¹ is moved by 20, to keep the clearance",
      "the tabular pair ¹ ¹ is moved by 10, to keep the clearance",
    ]
  })
}

test "one that's locked or a reference only gets the warning for that" with scenarios {
  with_tool(() => {
    expect warnings_for(d_caron_font(), "{d_caron_rules()}tabular ¹\nlock ¹ ¹ 15").is_empty()
    expect warnings_for(d_caron_font(), "{d_caron_rules()}tabular ¹\nlock ¹ ¹ 0")
      == ["¹ ¹ is locked at a gap of 0, under the clearance"]
    expect warnings_for(d_caron_font(), "{d_caron_rules()}tabular ¹\nreference ¹ ¹")
      == ["the reference ¹ ¹ has a gap of only 0, so it's opened"]
  })
}

// A glyph for each name. Any two of them have a gap of 490.
fn dots(names: Str) -> Text {
  names.words().map(name => "glyph {name} width 500 left 10 top 5\n#\n").join("")
}

// Locks every pair of these glyphs at 10.
fn locks_among(names: [Text]) -> Text {
  names.flat_map(first => names.map(second => "lock {first} {second} 10\n")).join("")
}

test "with limit 0, a class line doesn't take in pairs that need nothing" with scenarios {
  with_tool(() => {
    write_inputs(
      "em 1000\npixel 10\n{dots("n o u W w")}",
      "{collision_rules}{locks_among(["W", "w"])}",
    )
    outcome = run_command(export_command)
    expect outcome.exit_code == 0
      and outcome.stdout.lines() == [
        "# em 1000",
        `@first.W = [\W \w];`,
        `@second.W = [\W \w];`,
        `feature kern {`,
        `lookup spacing useExtension {`,
        "pos @first.W @second.W 10;",
        "} spacing;",
        "} kern;",
      ]
  })
}

test "nor pairs that have no gap, though an accent still follows its base" with scenarios {
  with_tool(() => {
    write_file(
      "font",
      "em 1000\npixel 10\n{dots("n o d l ď")}glyph space width 500 left 10 top 0\n",
    )
    write_file("rules", "{collision_rules}{locks_among(["d", "l"])}")
    outcome = run_command(export_command)
    expect outcome.exit_code == 0
      and outcome.stdout.lines() == [
        "# em 1000",
        `@first.d = [\d \l \dcaron];`,
        `@second.d = [\d \l \dcaron];`,
        `feature kern {`,
        `lookup spacing useExtension {`,
        "pos @first.d @second.d 10;",
        "} spacing;",
        "} kern;",
      ]
  })
}

test "glyphs with identical needs take one entry, however their bases are rounded" with scenarios {
  with_tool(() => {
    (limit, glyphs) = each(
      (0, "n 210 10 1, d 80 3 1, ď 40 3 1, l 40 3 1"),
      (20, "n 200 10 1, ť 40 3 9, ď 40 3 9, ľ 40 3 9, t 200 10 1"),
    )

    var text = "em 1000\npixel 10\n"
    for glyph in glyphs.split(',') {
      [name, width, left, top] = glyph.words().list() else panic("a glyph has four words")
      text.add("glyph {name} width {width} left {left} top {top}\n#\n")
    }

    outcome =
      spaced(text, "clearance 50\nlimit {limit}\ntolerance 20\nreference n n\n", "--table out")
    expect outcome.stderr.ends_with("class pairs: 1, exceptions: 0\n")
  })
}

// At their own widths, the caron of ď is 100 units from a ¹ that follows a full stop.
const full_stop_font = """
  em 1000
  pixel 100
  glyph n width 300 left 1 top 1\n#
  glyph ď width 400 left 0 top 5\n#...#\n#....\n#....\n#....\n#....
  glyph . width 200 left 1 top 1\n#
  glyph ¹ width 200 left 0 top 5\n#
  """

const full_stop_rules = "clearance 50\ntolerance 0\nreference n n\n"

test "a caron that's pushed into a footnote mark gets a warning, and both are red" with scenarios {
  with_tool(() => {
    expect warnings_for(full_stop_font, "{full_stop_rules}sample ď.¹", with_proof_sheet)
      == ["in the sample ď.¹, ď and ¹ have a gap of 0, under the clearance"]
    expect sample_colors(1) == [["#999 #999 #999", "#c00 black #c00"]]
  })
}

test "the warning comes even if the pairs are locked, and there's no proof sheet" with scenarios {
  with_tool(() => {
    expect warnings_for(
      full_stop_font,
      "{full_stop_rules}lock ď . -60\nlock . ¹ 9\nsample nn nď.¹n",
      "--format features --table out",
    ) == ["in the sample nď.¹n, ď and ¹ have a gap of 49, under the clearance"]
  })
}

test "a gap of exactly the clearance across a glyph is fine" with scenarios {
  with_tool(() => {
    expect warnings_for(
      full_stop_font,
      "{full_stop_rules}lock ď . -50\nsample ď.¹",
      with_proof_sheet,
    ).is_empty()
    expect sample_colors(1) == [["#999 #999 #999", "black black black"]]
  })
}

test "those warnings come last, in the samples' order, from left to right" with scenarios {
  with_tool(() => {
    expect warnings_for(
      full_stop_font,
      "{full_stop_rules}sample ¹.¹ď.¹ n.¹\nsample ď.¹\nlock ¹ . -260\nlock ď ¹ 0",
    )
      == [
        "ď ¹ is locked at a gap of -100, under the clearance",
        "in the sample ¹.¹ď.¹, ¹ and ¹ have a gap of 40, under the clearance",
        "in the sample ¹.¹ď.¹, ď and ¹ have a gap of 0, under the clearance",
        "in the sample ď.¹, ď and ¹ have a gap of 0, under the clearance",
      ]
  })
}

test "a pair that only shares a lock isn't said to be moved for evenness" with scenarios {
  with_tool(() => {
    (units, title) =
      each((-150, "Other pairs that were tightened"), (150, "Other pairs that were opened"))
    outcome = spaced(
      "em 1000\npixel 10\n{dots("n T a á")}",
      "{collision_rules}lock T a {units}",
      with_proof_sheet,
    )
    expect outcome.stderr.starts_with("glyphs: 4")
    svg = proof_sheet()
    expect not svg.contains("evenness")
    expect svg.contains(">{title} (1 of 1)<") and svg.contains(">T á ")
  })
}

test "measure gives a negative gap and white where ink overlaps, and no gap far apart"
    with scenarios {
  with_tool(() => {
    write_file(
      "font",
      """
        em 1000
        pixel 100
        glyph c width 450 left 0 top 3\n####\n#...\n###.
        glyph l width 100 left 1 top 4\n#\n#\n#\n#
        glyph * width 100 left 0 top 5\n#
        """,
    )
    write_file("rules", "clearance 100\ndepth 200\n")
    expect run_command("measure font rules") == CommandResult {
      stdout: """
        first\tsecond\tgap\theight\twhite
        c\tc\t50\t300\t45000
        c\tl\t150\t300\t75000
        c\t*\tnone\t0\t0
        l\tc\t-100\t300\t-30000
        l\tl\t0\t400\t0
        l\t*\t-100\t0\t0
        *\tc\tnone\t0\t0
        *\tl\t100\t0\t0
        *\t*\t0\t100\t0

        """,
    }
  })
}

test "an accent in a class of its own still shares its base pair's adjustment" with scenarios {
  with_tool(() => {
    outcome = spaced(d_caron_font(scale: 10), d_caron_rules(scale: 10))
    expect outcome.stderr.contains("glyphs: 4") and outcome.stdout == """
      em 1000
      first d a
      first ď
      first ¹
      second d ď
      second a
      second ¹
      class d a -40
      class ď d 100
      pair ď a -40
      pair ď ¹ 200
      pair ¹ ¹ 100

      """
  })
}

test "a tabular accent whose base isn't listed follows that base, with a warning" with scenarios {
  with_tool(() => {
    outcome = spaced(d_caron_font(scale: 10), "{d_caron_rules(scale: 10)}tabular ď a\n")
    expect outcome.stderr.contains("the tabular pair ď a is moved by -40, like its base pair d a")
    expect outcome.stdout == """
      em 1000
      first d a ¹
      first ď
      second d ď a ¹
      class ď d 100
      pair d a -40
      pair ď a -40
      pair ď ¹ 200
      pair ¹ ¹ 100

      """
  })
}

test "in 32 bits, a reference is opened just enough, and its accents share that" with scenarios {
  with_tool(() => {
    shape = "width 150 left 0 top 1\n#\n"
    outcome = spaced(
      "em 1000\npixel 100\nglyph l {shape}glyph ĺ {shape}",
      "clearance 100\ntolerance 64\nlimit 300\nreference l l\n",
    )
    expect outcome.stdout == "em 1000\nfirst l ĺ\nsecond l ĺ\nclass l l 50\n"
    expect outcome.stderr.contains("the reference l l has a gap of only 50, so it's opened")
  })
}

test "a base's own base is followed, in a font with a byte-order mark and CR LF" with scenarios {
  with_tool(() => {
    shape = "width 500 left 1 top 1"
    glyphs = ["n {shape}", "d {shape}", "ď {shape}", "ď.alt {shape} base ď"]
    outcome = spaced(
      "\u{feff}em 1000\r\npixel 100\r\n{glyphs.map(glyph => "glyph {glyph}\r\n#\r\n").join("")}",
      """
        // Only the locks move anything.
        clearance 50
        limit 0
        reference n n
        lock d n 30
        lock ď n 70
        """,
    )
    expect outcome.stderr.contains("glyphs: 4") and outcome.stdout == """
      em 1000
      first n
      first d ď.alt
      first ď
      second n
      second d ď ď.alt
      class d n 30
      pair ď n 70

      """
  })
}

test "the table can't be saved over the rules, under another spelling of their name"
    with scenarios {
  with_tool(() => {
    write_inputs(d_caron_font(scale: 10), d_caron_rules(scale: 10))
    expect run_command("space font rules --table ./rules")
      == refusal(2, "./rules would overwrite rules")
    expect read_file("rules") == d_caron_rules(scale: 10)
  })
}

test "a circle of bases is reported at its first glyph's line" with scenarios {
  with_tool(() => {
    shape = "width 500 left 1 top 1"
    write_file(
      "font",
      "em 1000\npixel 100\nglyph n {shape}\n#\nglyph a {shape} base á\n#\nglyph á {shape}\n#\n",
    )
    write_file("rules", "clearance 50\nreference n n\n")
    expect run_command("space font rules")
      == refusal(1, "font:5: this glyph's bases go round in a circle")
  })
}

test "a reference with no ink at the same height is reported with its line" with scenarios {
  with_tool(() => {
    write_inputs(d_caron_font(scale: 10), "clearance 100\nreference d d\nreference a ¹\n")
    expect run_command("space font rules")
      == refusal(1, "rules:3: a reference's glyphs need some ink at the same height")
  })
}
