// Glyphs that keep their own widths beside each other, and the warnings if they can't.
import server/scenarios { run_command }
import ../helpers { d_caron_font, d_caron_rules, drawn_cards }
import ../main {
  export_command, proof_sheet, refusal, spaced, warnings_for, with_tool, write_inputs,
}
import ./fonts { bars, figures_font, figures_rules }

test "tabular pairs aren't references" with scenarios {
  with_tool(() => {
    write_inputs(figures_font, "clearance 50\ntabular 1 4 7\n")
    expect run_command("space font rules") == refusal(1, "rules: there's no reference line")
  })
}

test "tabular figures are left alone beside each other, but not beside others" with scenarios {
  with_tool(() => {
    outcome = spaced(figures_font, "{figures_rules}tabular 1 4 7\n")
    expect outcome.stdout == """
      em 1000
      first n m u
      first 1 4 7
      second n m u
      second 1 4 7
      class n 1 -50
      class 1 n -50

      """
  })
}

test "glyphs of the same shape that aren't tabular are still spaced" with scenarios {
  with_tool(() => {
    outcome = spaced("{figures_font}{bars("¹ ² ³", 2)}", "{figures_rules}tabular 1 4 7\n")
    expect outcome.stdout == """
      em 1000
      first n m u
      first 1 4 7
      first ¹ ² ³
      second n m u
      second 1 4 7
      second ¹ ² ³
      class n 1 -50
      class n ¹ -50
      class 1 n -50
      class 1 ¹ -100
      class ¹ n -50
      class ¹ 1 -100
      class ¹ ¹ -100

      """
  })
}

test "the feature file and the proof sheet leave tabular figures alone" with scenarios {
  with_tool(() => {
    write_inputs(figures_font, "tabular 7 1\n{figures_rules}tabular 4 7 4\nsample n147")
    outcome = run_command("{export_command} --proof proof.svg")
    expect outcome.exit_code == 0
      and outcome.stdout.lines() == [
        "# em 1000",
        `@first.n = [\n \m \u];`,
        `@first.one = [\one \four \seven];`,
        `@second.n = [\n \m \u];`,
        `@second.one = [\one \four \seven];`,
        `feature kern {`,
        `lookup spacing useExtension {`,
        "pos @first.n @second.one -50;",
        "pos @first.one @second.n -50;",
        "} spacing;",
        "} kern;",
      ]

    svg = proof_sheet()
    expect drawn_cards(svg)[0][1].map(drawn => drawn.x) == [0, 450, 950, 1450]
    expect svg.contains("Other pairs that were tightened (2 of 18)")
  })
}

test "a comma and a space can be tabular, with widths of their own" with scenarios {
  with_tool(() => {
    others = "glyph , width 250 left 2 top 0\n#\nglyph space width 250 left 0 top 0\n"
    write_inputs(
      "em 1000\npixel 50\n{bars("0", 2)}{bars("1", 4)}{bars("8", 1)}{others}",
      "clearance 50\nreference 0 0\ntabular 0 1 8 , space\n",
    )
    outcome = run_command(export_command)
    expect outcome.exit_code == 0 and outcome.stdout == "# em 1000\n"
  })
}

test "a tabular accent whose base isn't listed follows that base, with a warning" with scenarios {
  with_tool(() => {
    outcome = spaced(d_caron_font(scale: 10), "{d_caron_rules(scale: 10)}tabular ď a\n")
    expect outcome.stderr.contains("the tabular pair ď a is moved by -40, like its base pair d a")
    expect outcome.stdout == """
      em 1000
      first d a ¹
      first ď
      second d ď a ¹
      class ď d 100
      pair d a -40
      pair ď a -40
      pair ď ¹ 200
      pair ¹ ¹ 100

      """
  })
}

test "a tabular pair that has to move gets a warning that says why" with scenarios {
  with_tool(() => {
    expect warnings_for(d_caron_font(), "{d_caron_rules()}tabular d a").is_empty()
    expect warnings_for(d_caron_font(), "{d_caron_rules()}tabular ¹ a ď") == [
      "the tabular pair ď ď is moved by 10, to keep the clearance",
      "the tabular pair ď a is moved by -4, like its base pair d a",
      "the tabular pair ď ¹ is moved by 20, to keep the clearance",
      "the tabular pair ¹ ¹ is moved by 10, to keep the clearance",
    ]
  })
}

test "a tabular pair that's locked or a reference only gets the warning for that" with scenarios {
  with_tool(() => {
    expect warnings_for(d_caron_font(), "{d_caron_rules()}tabular ¹\nlock ¹ ¹ 15").is_empty()
    expect warnings_for(d_caron_font(), "{d_caron_rules()}tabular ¹\nlock ¹ ¹ 0")
      == ["¹ ¹ is locked at a gap of 0, under the clearance"]
    expect warnings_for(d_caron_font(), "{d_caron_rules()}tabular ¹\nreference ¹ ¹")
      == ["the reference ¹ ¹ has a gap of only 0, so it's opened"]
  })
}
