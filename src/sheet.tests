import ./helpers { any_family, between, bitmap_of, carons, drawn_cards, plain_measure, solved }
import ./measure { Ruler }
import ./rules
import ./spacing

fn drawn(font_file: Str, cards: List<Card>) -> Text {
  face = font.parse(font_file)
  wishes = rules.parse("clearance 10\ntolerance 0\nreference d d", face)
  packed = solved<i16>(face, wishes)
  draw(face, packed, wishes.clearance, [Section { title: "Title", cards }])
}

test "an outline has a rectangle for each run of ink" {
  glyph = Glyph {
    name: "j",
    width: 9,
    left: -1,
    top: 1,
    bitmap: bitmap_of(["#..##", ".....", ".#..."]),
  }

  expect outline(glyph) == "M-1 -1h1v1h-1zM2 -1h2v1h-2zM0 1h1v1h-1z"
}

test "a pair is drawn at its widths, and then with its adjustment" {
  svg = drawn(carons, [Card { glyphs: [1, 3], captions: [], too_close: Set() }]).replace("\"", "'")
  expect svg.contains("href='#g3' x='30' y='60'") and svg.contains("href='#g3' x='50' y='132'")
  expect svg.count("<path") == 2
}

test "a glyph's name can't become markup" {
  svg = drawn(carons, [Card { glyphs: [0], captions: ["<b> &"], too_close: Set() }])
  expect svg.contains("&lt;b&gt; &amp;") and not svg.contains("<b>")
}

// This measures the glyphs pixel by pixel, where the sheet has put them.
test "on any card, an adjusted glyph is red exactly when it's too close to a neighbor" (size: u8) {
  (font_file, rules_file) = any_family(size % 8, 1)
  face = font.parse(font_file)
  var wishes = rules.parse(rules_file, face)
  any_glyph = face.glyphs.size - 1
  for _ in 0..between(0, 9) {
    wishes.locks[(between(0, any_glyph), between(0, any_glyph))] = between(-60, 20)
  }

  wishes.samples = List.filled_by(4, _ => List.filled_by(between(1, 6), _ => between(0, any_glyph)))
  ruler = Ruler<i16>(face, wishes.clearance, wishes.depth)
  solution = spacing.solve(ruler, wishes)
  sections = proofing.sections(ruler, wishes, solution, 3)
  cards = drawn_cards(draw(face, solution.packed, wishes.clearance, sections))
  expect cards[..4].map(rows => rows[1].map(one => one.glyph)) == wishes.samples

  for rows in cards {
    var colors = List<Text>.filled(rows[1].size, "black")
    for i in 1..colors.size {
      (left, right) = (rows[1][i - 1], rows[1][i])
      (first, second) = (face.glyphs[left.glyph], face.glyphs[right.glyph])
      gap = plain_measure(first, second, face.pixel, wishes.clearance, 0).gap else continue
      if right.x - left.x - first.width + gap < wishes.clearance {
        (colors[i - 1], colors[i]) = ("#c00", "#c00")
      }
    }

    expect rows.size == 2 and rows[0].all(one => one.color == "#999")
    expect rows[1].map(one => one.color) == colors
  }
}
