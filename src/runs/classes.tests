// Which glyphs share a class, and how long the table is.
import server/scenarios { run_command, write_file }
import ../main { export_command, spaced, with_tool, write_inputs }
import ./fonts { collision_rules, dots, tall_letters_font }

test "collisions that are alike within the tolerance share a class line" with scenarios {
  var more = ""
  for name in "a c e o m r s u v x z".words() {
    more.add("glyph {name} width 500 left 100 top 100\n#\n")
  }

  for i, name in ["¹", "²", "³"] {
    more.add("glyph {name} width 500 left {50 + i} top 350\n#\n")
  }

  with_tool(() => {
    (more_glyphs, more_rules, counts) = each(
      ("", "", "class pairs: 1, exceptions: 0"),
      (more[..], "", "class pairs: 2, exceptions: 0"),
      ("", "lock ď b 70", "class pairs: 1, exceptions: 1"),
    )

    outcome =
      spaced("{tall_letters_font}{more_glyphs}", "{collision_rules}{more_rules}", "--table out")
    expect outcome.stderr.ends_with("{counts}\n")
  })
}

test "glyphs with identical needs take one entry, however their bases are rounded" with scenarios {
  with_tool(() => {
    (limit, glyphs) = each(
      (0, "n 210 10 1, d 80 3 1, ď 40 3 1, l 40 3 1"),
      (20, "n 200 10 1, ť 40 3 9, ď 40 3 9, ľ 40 3 9, t 200 10 1"),
    )

    var text = "em 1000\npixel 10\n"
    for glyph in glyphs.split(',') {
      [name, width, left, top] = glyph.words().list() else panic("a glyph has four words")
      text.add("glyph {name} width {width} left {left} top {top}\n#\n")
    }

    outcome =
      spaced(text, "clearance 50\nlimit {limit}\ntolerance 20\nreference n n\n", "--table out")
    expect outcome.stderr.ends_with("class pairs: 1, exceptions: 0\n")
  })
}

// Locks every pair of these glyphs at 10.
fn locks_among(names: [Text]) -> Text {
  names.flat_map(first => names.map(second => "lock {first} {second} 10\n")).join("")
}

test "with limit 0, a class line doesn't take in pairs that need nothing" with scenarios {
  with_tool(() => {
    write_inputs(
      "em 1000\npixel 10\n{dots("n o u W w")}",
      "{collision_rules}{locks_among(["W", "w"])}",
    )
    outcome = run_command(export_command)
    expect outcome.exit_code == 0
      and outcome.stdout.lines() == [
        "# em 1000",
        `@first.W = [\W \w];`,
        `@second.W = [\W \w];`,
        `feature kern {`,
        `lookup spacing useExtension {`,
        "pos @first.W @second.W 10;",
        "} spacing;",
        "} kern;",
      ]
  })
}

test "with limit 0, a pair with no gap stays at 0, and an accent follows its base" with scenarios {
  with_tool(() => {
    write_file(
      "font",
      "em 1000\npixel 10\n{dots("n o d l ď")}glyph space width 500 left 10 top 0\n",
    )
    write_file("rules", "{collision_rules}{locks_among(["d", "l"])}")
    outcome = run_command(export_command)
    expect outcome.exit_code == 0
      and outcome.stdout.lines() == [
        "# em 1000",
        `@first.d = [\d \l \dcaron];`,
        `@second.d = [\d \l \dcaron];`,
        `feature kern {`,
        `lookup spacing useExtension {`,
        "pos @first.d @second.d 10;",
        "} spacing;",
        "} kern;",
      ]
  })
}
