import ./helpers { bitmap_of }

const hook = Glyph {
  name: "j",
  width: 35,
  left: -1,
  top: 2,
  bitmap: bitmap_of(["...##", ".....", "##.#."]),
}

test "edges are in font units, from the bottom up" {
  expect left(hook, 10) == Profile { bottom: -1, edges: [-10, blank, 20] }
  expect right(hook, 10) == Profile { bottom: -1, edges: [5, blank, -5] }
}

test "an edge spreads to the rows that are less than the clearance away" {
  edge = right(hook, 10)
  expect edge.spread(0, 10) == edge
  expect edge.spread(each(1, 10), 10) == Profile { bottom: -2, edges: [5, 5, -5, -5, -5] }
  expect edge.spread(11, 10) == Profile { bottom: -3, edges: [5, 5, -5, -5, -5, -5, -5] }
}
