import ./helpers {
  Drawn, any_family, any_font_file, between, bitmap_of, d_caron_font, d_caron_rules, drawn_cards,
  plain_measure, solved, table_text,
}
import ./measure { Ruler }
import ./rules { Rules }
import ./spacing
import ./warnings

fn drawn(font_file: Str, cards: List<Card>) -> Text {
  face = font.parse(font_file)
  wishes = rules.parse(d_caron_rules(), face)
  packed = solved<i16>(face, wishes)
  draw(face, packed, wishes.clearance, [Section { title: "Title", cards }])
}

test "an outline has a rectangle for each run of ink" {
  glyph = Glyph {
    name: "j",
    width: 9,
    left: -1,
    top: 1,
    bitmap: bitmap_of(["#..##", ".....", ".#..."]),
  }

  expect outline(glyph) == "M-1 -1h1v1h-1zM2 -1h2v1h-2zM0 1h1v1h-1z"
}

test "a pair is drawn at its widths, and then with its adjustment" {
  svg = drawn(d_caron_font(), [Card { glyphs: [1, 3], captions: [], too_close: Set() }])
    .replace("\"", "'")
  expect svg.contains("href='#g3' x='30' y='60'") and svg.contains("href='#g3' x='50' y='132'")
  expect svg.count("<path") == 2
}

test "a glyph's name can't become markup" {
  svg = drawn(d_caron_font(), [Card { glyphs: [0], captions: ["<b> &"], too_close: Set() }])
  expect svg.contains("&lt;b&gt; &amp;") and not svg.contains("<b>")
}

// A font, and rules with four samples and some tight locks.
fn any_samples(glyph_count: Int) -> (Font, Rules) {
  (font_file, rules_file) = if between(0, 1) == 0 {
    any_family(glyph_count, 1)
  } else {
    // These glyphs are narrow, and hang over their widths, so they often reach across a neighbor.
    ("{any_font_file(glyph_count)}glyph l width 9 left 0 top 2\n#\n", "clearance 20\nreference l l")
  }

  face = font.parse(font_file)
  var wishes = rules.parse(rules_file, face)
  any_glyph = face.glyphs.size - 1
  for _ in 0..between(0, 9) {
    wishes.locks[(between(0, any_glyph), between(0, any_glyph))] = between(-60, 20)
  }

  wishes.samples = List.filled_by(4, _ => List.filled_by(between(1, 6), _ => between(0, any_glyph)))
  (face, wishes)
}

fn cards_of(ruler: Ruler<i16>, wishes: Rules) -> List<List<List<Drawn>>> {
  solution = spacing.solve(ruler, wishes)
  sections = proofing.sections(ruler, wishes, solution, 3)
  drawn_cards(draw(ruler.face, solution.packed, wishes.clearance, sections))
}

// Measures two glyphs pixel by pixel, where the sheet has put them, if they're under the clearance.
fn tight_gap(face: Font, clearance: Int, left: Drawn, right: Drawn) -> Int? {
  (first, second) = (face.glyphs[left.glyph], face.glyphs[right.glyph])
  own_gap = try plain_measure(first, second, face.pixel, clearance, 0).gap
  gap = right.x - left.x - first.width + own_gap
  if gap < clearance { gap } else { none }
}

test "on any card, a glyph is red exactly when it's too close to one of the two on either side" (
  size: u8,
) {
  (face, wishes) = any_samples(size % 8)
  cards = cards_of(Ruler<i16>(face, wishes.clearance, wishes.depth), wishes)
  expect cards[..4].map(rows => rows[1].map(one => one.glyph)) == wishes.samples

  for rows in cards {
    var colors = List<Text>.filled(rows[1].size, "black")
    for j, right in rows[1] {
      for i in max(j - 2, 0)..j {
        if tight_gap(face, wishes.clearance, rows[1][i], right) is not none {
          (colors[i], colors[j]) = ("#c00", "#c00")
        }
      }
    }

    expect rows.size == 2 and rows[0].all(one => one.color == "#999")
    expect rows[1].map(one => one.color) == colors
  }
}

test "samples only add a warning for each two glyphs that are drawn too close across a third" (
  size: u8,
) {
  (face, wishes) = any_samples(size % 8)
  ruler = Ruler<i16>(face, wishes.clearance, wishes.depth)
  without = Rules { ..wishes, samples: [] }
  packed = solved<i16>(face, wishes)
  expect table_text(face, packed) == table_text(face, solved<i16>(face, without))

  var expected = warnings.find(ruler, without, packed)
  for rows in cards_of(ruler, wishes)[..4] {
    names = rows[1].map(one => face.glyphs[one.glyph].name)
    for j in 2..names.size {
      gap = tight_gap(face, wishes.clearance, rows[1][j - 2], rows[1][j]) else continue
      expected.push(
        "in the sample {names.join("")}, {names[j - 2]} and {names[j]} have a gap of {gap}, "
          + "under the clearance"
      )
    }
  }

  expect warnings.find(ruler, wishes, packed) == expected
}
