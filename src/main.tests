// Runs the real main on a simulated machine. The tests that use this are in runs/, by subject.
import server/scenarios { CommandResult, read_file, run_command, write_file }
import ./helpers { drawn_cards }
import ./runs/fonts { tiny_font, tiny_rules }

pub fn with_tool(scene: fn()) {
  files: [(Str, [u8]); 2] = [("font", tiny_font), ("rules", tiny_rules)]
  scenarios.run(main, autostart: false, files: files, scene)
}

pub fn write_inputs(font_text: Str, rules_text: Str) {
  write_file("font", font_text)
  write_file("rules", rules_text)
}

// Runs `space` on a font and its rules, and expects it to succeed.
pub fn spaced(font_text: Str, rules_text: Str, options: Str = "") -> CommandResult {
  write_inputs(font_text, rules_text)
  outcome = run_command("space font rules {options}")
  expect outcome.exit_code == 0
  outcome
}

pub fn refusal(exit_code: Int, message: Str) -> CommandResult {
  CommandResult { exit_code, stderr: "accent-spacing: {message}\n" }
}

pub const export_command = "space font rules --format features"

// The rules about saving and printing hold for a feature file too.
pub fn in_each_format() -> Str { each("space font rules", export_command) }

// What each warning says. They have to be all that comes before the summary.
pub fn warnings_for(font_text: Str, rules_text: Str, options: Str = "") -> List<Text> {
  said = spaced(font_text, rules_text, options).stderr.lines().map(line => copy line)
  expect said[said.size - 1].starts_with("glyphs: {font_text.count("glyph ")},")
  said[..said.size - 1].map(line => {
    expect line.starts_with("warning: ")
    copy line.trim_prefix("warning: ")
  })
}

pub const with_proof_sheet = "--table out --proof proof.svg"

pub fn proof_sheet() -> Text { read_file("proof.svg") else panic("there's no proof sheet") }

// The colors of each row of the first `count` cards on the proof sheet, which are the samples.
pub fn sample_colors(count: Size) -> List<List<Text>> {
  cards = drawn_cards(proof_sheet())
  cards[..count].map(rows => rows.map(row => row.map(drawn => drawn.color).join(" ")))
}

test "a wrong command line is refused" with scenarios {
  with_tool(() => {
    outcome = run_command(
      each(
        "space font",
        "kern font rules",
        "space font rules --proof-pairs -1",
        "space font rules --format fea",
        "space font rules --format Features",
        "space font rules --format",
        "measure font rules --format table",
      )
    )
    expect outcome.exit_code == 2 and outcome.stdout == ""
  })
}
