// How an accented pair follows its base pair.
import server/scenarios
import ../helpers { d_caron_font, d_caron_rules }
import ../main { proof_sheet, spaced, with_proof_sheet, with_tool }
import ./fonts { collision_rules, dots }

test "an accent in a class of its own still shares its base pair's adjustment" with scenarios {
  with_tool(() => {
    outcome = spaced(d_caron_font(scale: 10), d_caron_rules(scale: 10))
    expect outcome.stderr.contains("glyphs: 4") and outcome.stdout == """
      em 1000
      first d a
      first ď
      first ¹
      second d ď
      second a
      second ¹
      class d a -40
      class ď d 100
      pair ď a -40
      pair ď ¹ 200
      pair ¹ ¹ 100

      """
  })
}

test "in 32 bits, a reference is opened just enough, and its accents share that" with scenarios {
  with_tool(() => {
    shape = "width 150 left 0 top 1\n#\n"
    outcome = spaced(
      "em 1000\npixel 100\nglyph l {shape}glyph ĺ {shape}",
      "clearance 100\ntolerance 64\nlimit 300\nreference l l\n",
    )
    expect outcome.stdout == "em 1000\nfirst l ĺ\nsecond l ĺ\nclass l l 50\n"
    expect outcome.stderr.contains("the reference l l has a gap of only 50, so it's opened")
  })
}

test "a base's own base is followed, in a font with a byte-order mark and CR LF" with scenarios {
  with_tool(() => {
    shape = "width 500 left 1 top 1"
    glyphs = ["n {shape}", "d {shape}", "ď {shape}", "ď.alt {shape} base ď"]
    outcome = spaced(
      "\u{feff}em 1000\r\npixel 100\r\n{glyphs.map(glyph => "glyph {glyph}\r\n#\r\n").join("")}",
      """
        // Only the locks move anything.
        clearance 50
        limit 0
        reference n n
        lock d n 30
        lock ď n 70
        """,
    )
    expect outcome.stderr.contains("glyphs: 4") and outcome.stdout == """
      em 1000
      first n
      first d ď.alt
      first ď
      second n
      second d ď ď.alt
      class d n 30
      pair ď n 70

      """
  })
}

test "a pair that only shares a lock isn't said to be moved for evenness" with scenarios {
  with_tool(() => {
    (units, title) =
      each((-150, "Other pairs that were tightened"), (150, "Other pairs that were opened"))
    outcome = spaced(
      "em 1000\npixel 10\n{dots("n T a á")}",
      "{collision_rules}lock T a {units}",
      with_proof_sheet,
    )
    expect outcome.stderr.starts_with("glyphs: 4")
    svg = proof_sheet()
    expect not svg.contains("evenness")
    expect svg.contains(">{title} (1 of 1)<") and svg.contains(">T á ")
  })
}
