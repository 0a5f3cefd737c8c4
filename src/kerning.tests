import ./helpers { about, any_goal, any_goals, between }

fn settled(goals: [Goal]) -> Settlement {
  var cell = Cell()
  for goal in goals { cell.add(goal) }
  cell.settle()
}

test "classes are numbered by their first glyphs" {
  classes = Classes.of([7, 2, 7, 0])
  expect classes.class_of == [0, 1, 0, 2] and classes.members == [[0, 2], [1], [3]]
}

test "a cell takes the mean of its pairs, as far as they allow it" {
  expect settled([about(20, 9), about(26, 9), about(90, 9)]) == Settlement { value: 23, entries: 2 }
  expect settled([about(20, 9), about(26, 1)]) == Settlement { value: 25, entries: 1 }
  expect settled([about(5, 9), about(8, 9)]) == Settlement { value: 0, entries: 0 }
}

test "no other value would take fewer entries" (size: u8) {
  members = List.filled_by(size % 12, _ => any_goal())
  entries = List.filled_by(27, i => {
    members.count(goal => not (goal.low <= i - 13 <= goal.high)) + Int(i != 13)
  })

  best = settled(members)
  expect best.entries == entries.min() and best.entries == entries[best.value + 13]
}

test "any classes give every pair an adjustment that its goal allows" (size: u8) {
  wanted = any_goals(size % 8)
  packed = pack(
    wanted,
    Classes.of(wanted.map(_ => between(0, 2))),
    Classes.of(wanted.map(_ => between(0, 2))),
  )

  for first, row in wanted {
    for second, goal in row {
      expect goal.low <= packed.adjustment(first, second) <= goal.high
    }
  }
}
