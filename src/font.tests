import ./helpers { rows_of }

const header = "em 1000\npixel 10\n"

fn mistake_in(text: Str) -> Text {
  _ = parse(text) catch Mistake(e) { return "{e.line else 0}: {e.message}" }
  "none"
}

test "a font's glyphs are read, past comments, blank lines and CR LF" {
  font = parse(
    "\u{feff}// A sample\r\n{header}\nglyph # width 40 left -1 top 2\r\n.#\r\n#.\r\n"
      + "glyph space width 25 left 0 top 0"
  )
  expect font.em == 1000 and font.pixel == 10
  expect font.glyphs.map(glyph => (glyph.name, glyph.width, glyph.left, glyph.top))
    == [("#", 40, -1, 2), ("space", 25, 0, 0)]
  expect rows_of(font.glyphs[0].bitmap) == [".#", "#."] and font.glyphs[1].bitmap.rows == 0
  expect font.ids.get("space") == 1
}

test "a name is the same however its accent is typed" {
  size = "width 1 left 0 top 0"
  expect mistake_in("{header}glyph ď {size}\nglyph d\u{30c} {size}")
    == "4: there's already a glyph ď"
}

test "each mistake in a font is reported with its line" {
  a = "glyph a width 5 left 0 top 1\n"
  expect mistake_in("") == "0: there's no glyph line"
  expect mistake_in("pixel 1\n{a}") == "0: there's no em line"
  expect mistake_in("em 9\n{a}") == "2: the pixel line has to come before any glyph"
  expect mistake_in("{header}em 9") == "3: em is given twice"
  expect mistake_in("em") == "1: expected: em NUMBER"
  expect mistake_in("pixel 0") == "1: pixel has to be a whole number from 1 to 32767, not 0"
  expect mistake_in("{header}##") == "3: a bitmap has to follow a glyph line"
  expect mistake_in("{header}{a}#x") == "4: expected em, pixel, glyph, or # and ."
  expect mistake_in("{header}{a}##\n#") == "5: this row has 1 pixels, but the first of a has 2"
  expect mistake_in("{header}glyph a 5").starts_with("3: expected: glyph NAME width")
  expect mistake_in("{header}glyph a width -1 left 0 top 0")
    == "3: width has to be a whole number from 0 to 32767, not -1"
}

test "a bitmap has to fit in 16-bit coordinates, on every side" {
  fits = each("left 3275 top 0", "left -3276 top 0", "left 0 top 3276", "left 0 top -3275")
  expect mistake_in("{header}glyph a width 1 {fits}\n#") == "none"

  too_far = each("left 3276 top 0", "left -3277 top 0", "left 0 top 3277", "left 0 top -3276")
  expect mistake_in("{header}glyph a width 1 {too_far}\n#")
    == "4: a reaches more than 32767 font units from its origin"
}

// A piece of one byte is too short for vector code, so all of its lines are read word by word.
fn outcome(text: Str, piece_size: Int) -> Text {
  var parser = Parser()
  {
    for piece in text.bytes.chunks(piece_size) { parser.add(piece) }
    "{parser.finish().glyphs.map(glyph => (glyph.name, rows_of(glyph.bitmap)))}"
  } catch Mistake(e) {
    "{e.line else 0}: {e.message}"
  }
}

test "a font reads the same in pieces of any size" (piece_size: u8, odd_row: u8) {
  odd_line = each("#.#", " #.#\t", "", "// #", "#.#\r", "#.", "#.##", "#x#", "#.# #.#", "em 1")
  var rows = List.filled(60, "..#")
  rows[odd_row % 60] = odd_line
  top = each(9, -3250)
  text = "{header}glyph ď width 1 left 0 top {top}\n{rows.join("\n")}\nglyph a width 1 left 0 top 0"
  expect outcome(text, 1 + Int(piece_size)) == outcome(text, 1)
  expect outcome(text, text.size) == outcome(text, 1)
}

fn with_glyphs(glyphs: [(Str, Str)]) -> Text {
  header + glyphs.map(((name, base)) => "glyph {name} width 1 left 0 top 0 {base}\n").join("")
}

test "a base comes from Unicode, unless the file names one" {
  font = parse(with_glyphs([
    ("ď", ""),
    ("d", ""),
    ("ť", ""),
    ("ǿ", "base ø"),
    ("ø", "base o"),
    ("o", ""),
    ("ó", "base none"),
    ("=", ""),
    ("≠", ""),
    ("do", ""),
  ]))
  expect font.bases.map(base => font.glyphs[base].name).join(" ") == "d d ť o o o ó = ≠ do"
}

test "a base has to exist, and can't lead back to its glyph" {
  expect mistake_in(with_glyphs([("a", "base b")])) == "3: the font has no glyph b"
  expect mistake_in(with_glyphs([("a", "base á"), ("á", "")]))
    == "3: this glyph's bases go round in a circle"
  expect mistake_in(with_glyphs([("a", each("base", "bass a", "base a a"))]))
    .starts_with("3: expected: glyph NAME")
}
