import ./helpers { bitmap_of, carons, solved }
import ./rules

fn drawn(font_file: Str, cards: List<Card>) -> Text {
  face = font.parse(font_file)
  wishes = rules.parse("clearance 10\ntolerance 0\nreference d d", face)
  packed = solved<i16>(face, wishes)
  draw(face, packed, wishes.clearance, [Section { title: "Title", cards }])
}

test "an outline has a rectangle for each run of ink" {
  glyph = Glyph {
    name: "j",
    width: 9,
    left: -1,
    top: 1,
    bitmap: bitmap_of(["#..##", ".....", ".#..."]),
  }

  expect outline(glyph) == "M-1 -1h1v1h-1zM2 -1h2v1h-2zM0 1h1v1h-1z"
}

test "a pair is drawn at its widths, and then with its adjustment" {
  svg = drawn(carons, [Card { glyphs: [1, 3], captions: [] }]).replace("\"", "'")
  expect svg.contains("href='#g3' x='30' y='60'") and svg.contains("href='#g3' x='50' y='132'")
  expect svg.count("<path") == 2
}

test "a glyph's name can't become markup" {
  svg = drawn(carons, [Card { glyphs: [0], captions: ["<b> &"] }])
  expect svg.contains("&lt;b&gt; &amp;") and not svg.contains("<b>")
}
