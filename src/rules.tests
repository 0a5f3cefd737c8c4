import ./lines { Mistake }

const face = font.parse("""
  em 1000
  pixel 10
  glyph a width 1 left 0 top 0
  glyph ď width 1 left 0 top 0
  """)

fn mistake_in(text: Str) -> Text {
  _ = parse(text, face) catch Mistake(e) { return "{e.line else 0}: {e.message}" }
  "none"
}

test "only the clearance has no default" {
  expect parse("clearance 30", face) == Rules { clearance: 30, depth: 100 }
  expect parse("depth 7\nclearance 0", face) == Rules { clearance: 0, depth: 7 }
  expect mistake_in("depth 7") == "0: there's no clearance line"
}

test "each mistake is reported with its line" {
  expect mistake_in("clearance 1\nclearance 1") == "2: clearance is given twice"
  expect mistake_in("clearence 1") == "1: there's no rule called clearence"
  expect mistake_in("clearance -1")
    == "1: clearance has to be a whole number from 0 to 32767, not -1"
}
