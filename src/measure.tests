import ./helpers { any_font_file, between, plain_measure }

fn expect_plain_results(face: Font, clearance: Length, depth: Length) {
  expect all_pairs(face, clearance, depth) == face.glyphs.map(first => {
    face.glyphs.map(second => plain_measure(first, second, face.pixel, clearance, depth))
  })
}

test "a pair, worked by hand" {
  face = font.parse("""
    em 100
    pixel 10
    glyph c width 45 left 0 top 3
    ####
    #...
    ###.
    glyph l width 30 left 1 top 4
    #
    #
    #
    #
    glyph * width 10 left 0 top 5
    #
    """)

  // The rows are 15, 45 and 25 across, and the middle one only counts for 15 + 20.
  expect all_pairs(face, 10, 20)[0][1] == Measure { gap: 15, shared_rows: 3, white: 75 }

  // The star is 10 units above the c.
  expect all_pairs(face, 10, 20)[0][2] == Measure { gap: none, shared_rows: 0, white: 0 }
  expect all_pairs(face, 11, 20)[0][2] == Measure { gap: 5, shared_rows: 0, white: 0 }
}

test "every pair equals the plain calculation" (size: u8) {
  expect_plain_results(font.parse(any_font_file(1 + size % 8)), between(0, 30), between(0, 30))
}

test "so does every lane, on both sides of a block's end" (_seed: u8) {
  glyph_count = each(lanes - 1, lanes, lanes + 1, 2 * lanes + 1)
  expect_plain_results(font.parse(any_font_file(glyph_count)), between(0, 30), between(0, 30))
}

test "so do glyphs at the ends of the coordinates" {
  var text = "em 1\npixel 1\n"
  for width in [0, 32_767] {
    for left in [-32_767, 32_766] {
      for top in [-32_766, 1, 32_767] {
        text.add("glyph {width},{left},{top} width {width} left {left} top {top}\n#\n")
      }
    }
  }

  expect_plain_results(font.parse(text), each(0, 32_767), each(0, 32_767))
}

test "the largest sum fits in a lane" {
  rows = 2 * font.max_units
  var edges: List<Edge> = List.filled(rows, 65_533)
  edges[0] = 0
  right = Profile { bottom: -font.max_units, edges }
  left = Profile { ..right, edges: List.filled(rows, 0) }
  expect against_blocks(right, right, [Block.of([left])], 32_767)[0]
    == Measure { gap: 0, shared_rows: 65_534, white: 65_533 * 32_767 }
}
