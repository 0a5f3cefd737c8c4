// What's said and shown of glyphs that are under the clearance.
import server/scenarios { run_command, write_file }
import ../main { proof_sheet, sample_colors, spaced, warnings_for, with_proof_sheet, with_tool }
import ./fonts { collision_rules, full_stop_font, full_stop_rules, tall_letters_font }

test "a lock or a reference that's under the clearance gets a warning" with scenarios {
  with_tool(() => {
    write_file("rules", "clearance 21\nreference l l\nlock ¹ ¹ 20\nlock l ¹ 11")
    expect run_command("space font rules").stderr.lines()[..2] == [
      "warning: ¹ ¹ is locked at a gap of 20, under the clearance",
      "warning: the reference l l has a gap of only 20, so it's opened",
    ]
  })
}

test "a reference that's locked isn't opened, and isn't said to be" with scenarios {
  with_tool(() => {
    write_file("rules", "clearance 21\nreference l l\nlock l l 0")
    outcome = run_command("space font rules")
    expect outcome.stderr.lines().filter(line => line.starts_with("warning"))
      == ["warning: l l is locked at a gap of 20, under the clearance"]
  })
}

test "in a sample, just the glyphs of a pair that's under the clearance are red" with scenarios {
  with_tool(() => {
    gray = "#999 #999 #999 #999"
    _ = spaced(
      tall_letters_font,
      "{collision_rules}lock ď b 70\nsample nďbn nďkn",
      with_proof_sheet,
    )
    expect sample_colors(2) == [[gray, "black #c00 #c00 black"], [gray, "black black black black"]]

    // This leaves a gap of exactly the clearance.
    _ = spaced(tall_letters_font, "{collision_rules}lock ď b 110\nsample nďbn", with_proof_sheet)
    expect sample_colors(1) == [[gray, "black black black black"]]
    expect not proof_sheet().contains("#c00")
  })
}

test "a caron that's pushed into a footnote mark gets a warning, and both are red" with scenarios {
  with_tool(() => {
    expect warnings_for(full_stop_font, "{full_stop_rules}sample ď.¹", with_proof_sheet)
      == ["in the sample ď.¹, ď and ¹ have a gap of 0, under the clearance"]
    expect sample_colors(1) == [["#999 #999 #999", "#c00 black #c00"]]
  })
}

test "a sample is warned of even if its pairs are locked, and there's no proof sheet"
    with scenarios {
  with_tool(() => {
    expect warnings_for(
      full_stop_font,
      "{full_stop_rules}lock ď . -60\nlock . ¹ 9\nsample nn nď.¹n",
      "--format features --table out",
    ) == ["in the sample nď.¹n, ď and ¹ have a gap of 49, under the clearance"]
  })
}

test "a gap of exactly the clearance across a glyph is fine" with scenarios {
  with_tool(() => {
    expect warnings_for(
      full_stop_font,
      "{full_stop_rules}lock ď . -50\nsample ď.¹",
      with_proof_sheet,
    ).is_empty()
    expect sample_colors(1) == [["#999 #999 #999", "black black black"]]
  })
}

test "the samples' warnings come last, in their order, from left to right" with scenarios {
  with_tool(() => {
    expect warnings_for(
      full_stop_font,
      "{full_stop_rules}sample ¹.¹ď.¹ n.¹\nsample ď.¹\nlock ¹ . -260\nlock ď ¹ 0",
    )
      == [
        "ď ¹ is locked at a gap of -100, under the clearance",
        "in the sample ¹.¹ď.¹, ¹ and ¹ have a gap of 40, under the clearance",
        "in the sample ¹.¹ď.¹, ď and ¹ have a gap of 0, under the clearance",
        "in the sample ď.¹, ď and ¹ have a gap of 0, under the clearance",
      ]
  })
}
