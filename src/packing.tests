import ./helpers { any_classes, any_goals, exceptions_of, unpacked }
import ./plain

fn expect_plain_table<T: Lane>(glyph_count: Int, scale: Int) {
  wanted = any_goals<T>(glyph_count, scale)
  (firsts, seconds) =
    (any_classes(glyph_count, is_uneven: true), any_classes(glyph_count, is_uneven: true))
  rows = unpacked(wanted)
  expected = plain.pack(rows, firsts.class_of, seconds.class_of)

  drafted = draft(wanted, firsts, seconds)
  expect drafted.entries == expected.entry_count()
  packed = drafted.finish(wanted)
  for i, row in expected.cells {
    for j, cell in row { expect packed.cell(i, j) == cell }
  }

  expect packed.class_pair_count() + packed.exception_count() == expected.entry_count()
  expect exceptions_of(packed)
    == expected.exceptions.map((pair, units) => (Int(pair.0), Int(pair.1), Int(units)))

  for first, row in rows {
    for second, goal in row {
      expect goal.low <= packed.adjustment(first, second) <= goal.high
    }
  }
}

test "any classes give the plain table, in which every pair has what its goal allows" (size: u8) {
  expect_plain_table<i16>(1 + size % 100, 1)
  expect_plain_table<i32>(1 + size % 40, 800)
}

test "classes that fill their strips exactly give the plain table" (_seed: u8) {
  expect_plain_table<i16>(each(lanes, 2 * lanes, 2 * lanes + 1), 1)
}

test "the ideal table gives every pair its ideal, in every strip" (size: u8) {
  wanted = any_goals<i16>(1 + size % 70, 1)
  packed = ideal_table(wanted)
  expect packed.exception_count() == 0
  for first, row in unpacked(wanted) {
    for second, goal in row { expect packed.adjustment(first, second) == goal.ideal }
  }
}
