import ./helpers { any_family, d_caron_font, d_caron_rules }
import ./plain

fn outline(rules_file: Str, most: Size) -> List<Text> {
  face = font.parse(d_caron_font())
  wishes = rules.parse("{d_caron_rules()}{rules_file}", face)
  ruler = Ruler<i16>(face, wishes.clearance, wishes.depth)
  sections(ruler, wishes, spacing.solve(ruler, wishes), most).map(section => {
    cards = section.cards.map(
      card => card.captions.join(", ") + if card.too_close.size > 0 { "!" } else { "" }
    )
    "{section.title}: {cards.join("; ")}"
  })
}

test "the sheet shows the largest change of each kind, and marks a lock that's too tight" {
  expect outline("lock a a -25\nsample ďa", 1) == [
    "Samples: ",
    "Accents that need more room than their base letters (1 of 3): ď ¹ +20, gap -10 → 10",
    "Other pairs that were under the clearance (1 of 1): ¹ ¹ +10, gap 0 → 10",
    "Other pairs that were tightened (1 of 2): d a -4, gap 30 → 26",
    "Locked: a a -25, gap 30 → 5!",
    "References: d d 0, gap 20 → 20",
  ]
}

test "a pair of classes is only shown once" {
  // ď ď is left out, since it's in the same classes as ď d.
  expect outline("lock ď ¹ 20", 9)[0]
    == "Accents that need more room than their base letters (1 of 2): ď d +10, gap 0 → 10"
}

fn expect_plain_pairs<T: Lane>(glyph_count: Int, scale: Int, most: Size) {
  (font_file, rules_file) = any_family(glyph_count, scale)
  face = font.parse(font_file)
  wishes = rules.parse(rules_file, face)
  ruler = Ruler<T>(face, wishes.clearance, wishes.depth)
  solution = spacing.solve(ruler, wishes)

  measured = plain.measures(face, wishes)
  expected = plain.changes(face, measured, wishes, plain.solve(face, measured, wishes))
  for kind, section in Job { ruler, wishes, packed: solution.packed }.changes(
    solution.census, most,
  ) {
    (count, pairs) = expected[kind]
    expect section.title.ends_with(" of {count})")
    expect section.cards.map(card => (card.glyphs[0], card.glyphs[1])) == pairs.first_items(most)
  }
}

test "the sheet shows the pairs that a plain search finds" (size: u8, most: u8, is_large: Bool) {
  if is_large {
    expect_plain_pairs<i32>(size % 45, 100, most % 20)
  } else {
    expect_plain_pairs<i16>(size % 45, 1, most % 20)
  }
}

test "what a section's title says is true of each of its pairs" (size: u8) {
  (font_file, rules_file) = any_family(size % 12, 1)
  face = font.parse(font_file)
  wishes = rules.parse(rules_file, face)
  ruler = Ruler<i16>(face, wishes.clearance, wishes.depth)
  solution = spacing.solve(ruler, wishes)
  measured = plain.measures(face, wishes)
  for section in sections(ruler, wishes, solution, 99) {
    for card in section.cards {
      pair = (card.glyphs[0], card.glyphs[1])
      moved = solution.packed.adjustment(pair.0, pair.1)
      base_moved = solution.packed.adjustment(face.bases[pair.0], face.bases[pair.1])
      gap = measured[pair.0][pair.1].gap
      expect match section.title.cut_text(" (").0 {
        "Accents that need more room than their base letters" =>
          gap is some(units) and units + base_moved < wishes.clearance and moved > base_moved
        "Other pairs that were under the clearance" =>
          gap is some(units) and units < wishes.clearance
        "Other pairs that were opened" => moved > 0
        "Other pairs that were tightened" => moved < 0
        "Locked" => wishes.locks.has(pair)
        "References" => wishes.references.has(pair)
        else => false
      }
    }
  }
}
