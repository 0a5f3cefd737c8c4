import ./font { ids_below }
import ./helpers { any_font_file, between, plain_measure }

fn Ruler.all_pairs<T: Lane>(self) -> List<List<Measure>> {
  ids_below(@lefts.size).chunks(lanes).list().flat_map(firsts => @rows(firsts))
}

fn expect_plain_results(face: Font, clearance: Length, depth: Length) {
  expected = face.glyphs.map(first => {
    face.glyphs.map(second => plain_measure(first, second, face.pixel, clearance, depth))
  })

  expect Ruler<i32>(face, clearance, depth).all_pairs() == expected
  if fits<i16>(face, depth) {
    expect Ruler<i16>(face, clearance, depth).all_pairs() == expected
  }
}

test "a pair's gap and white are those worked out by hand" {
  face = font.parse("""
    em 100
    pixel 10
    glyph c width 45 left 0 top 3
    ####
    #...
    ###.
    glyph l width 30 left 1 top 4
    #
    #
    #
    #
    glyph * width 10 left 0 top 5
    #
    """)

  // The rows are 15, 45 and 25 across, and the middle one only counts for 15 + 20.
  expect Ruler<i16>(face, 10, 20).pair(0, 1) == Measure { gap: 15, shared_rows: 3, white: 75 }

  // The star is 10 units above the c.
  expect Ruler<i16>(face, 10, 20).pair(0, 2) == Measure { gap: none, shared_rows: 0, white: 0 }
  expect Ruler<i16>(face, 11, 20).pair(0, 2) == Measure { gap: 5, shared_rows: 0, white: 0 }
}

test "every pair equals the plain calculation" (size: u8) {
  expect_plain_results(font.parse(any_font_file(1 + size % 8)), between(0, 30), between(0, 30))
}

test "every lane equals the plain calculation, on both sides of a block's end" (_seed: u8) {
  glyph_count = each(lanes - 1, lanes, lanes + 1, 2 * lanes + 1)
  expect_plain_results(font.parse(any_font_file(glyph_count)), between(0, 30), between(0, 30))
}

test "glyphs at the ends of the coordinates equal the plain calculation" {
  var text = "em 1\npixel 1\n"
  for width in [0, 32_767] {
    for left in [-32_767, 32_766] {
      for top in [-32_766, 1, 32_767] {
        text.add("glyph {width},{left},{top} width {width} left {left} top {top}\n#\n")
      }
    }
  }

  expect_plain_results(font.parse(text), each(0, 32_767), each(0, 32_767))
}

test "glyphs at the ends of what fits in 16 bits equal the plain calculation" {
  var text = "em 1\npixel 1\n"
  for (width, left) in [(0, -3000), (0, 2999), (3000, -3000), (3000, 5999), (6000, 0)] {
    for top in [1, 2, 4] {
      text.add("glyph {width},{left},{top} width {width} left {left} top {top}\n#\n")
    }
  }

  face = font.parse(text)
  expect fits<i16>(face, 1000) and not fits<i16>(face, 1001)
  expect_plain_results(face, each(0, 1, 2000), each(0, 1000))
}

test "an edge spreads to the rows that are less than the clearance away" {
  face = font.parse("em 9\npixel 10\nglyph a width 10 left 0 top 20\n#\n{".\n".repeat(40)}")
  clearance = each(0, 1, 10, 11, 20, 21, 31, 41, 91)
  wide = Ruler<i16>(face, clearance, 0).block([0]).spread
  for i, tier in wide.tiers {
    for r, row in tier {
      rows_between = ((wide.bottom + i) * tier_rows + r - 19).abs() - 1
      expect row[0] == if rows_between * 10 < clearance { 0 } else { i16.blank() }
    }
  }
}

// The most rows, all at the gap, fall furthest short of the depth.
test "the largest sums of white fit in a lane" {
  face = font.parse("em 1\npixel 1\nglyph a width 1 left 0 top 32767\n{"#\n".repeat(65_534)}")
  expected = Measure { gap: 0, shared_rows: 65_534, white: 0 }
  expect Ruler<i32>(face, 0, 32_767).pair(0, 0) == expected
  expect Ruler<i16>(face, 0, each(0, 1, 1000)).pair(0, 0) == expected
}
