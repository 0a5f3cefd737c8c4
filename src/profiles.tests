import ./helpers { bitmap_of }

const hook = Glyph {
  name: "j",
  width: 35,
  left: -1,
  top: 2,
  bitmap: bitmap_of(["...##", ".....", "##.#."]),
}

test "edges are in font units, from the bottom up" {
  x = i16.blank()
  expect left<i16>(hook, 10) == Profile { bottom: -1, tiers: [[x, x, x, -10], [x, 20, x, x]] }
  expect right<i16>(hook, 10) == Profile { bottom: -1, tiers: [[x, x, x, 5], [x, -5, x, x]] }
}

test "a glyph fits in 16 bits unless an edge could be too far in or out" {
  expect [-300, -301].map(left => fits<i16>(Glyph { ..hook, left }, 10)) == [true, false]
  expect [5990, 5991].map(width => fits<i16>(Glyph { ..hook, width }, 10)) == [true, false]
}
