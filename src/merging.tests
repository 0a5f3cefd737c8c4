import ./helpers { about, any_goals, between, goals_of, unpacked }
import ./plain
import ./twins

fn merged<T: Lane>(wanted: Goals<T>, batch_size: Size = 256) -> (List<Size>, List<Size>) {
  alike = twins.find(wanted)
  (firsts, seconds) = merge(wanted, alike.firsts, alike.seconds, batch_size)
  (firsts.class_of, seconds.class_of)
}

test "glyphs are merged only if one value suits them all" {
  // Each is within the tolerance of the next, but the first is too far from the last.
  needs = [50, 58, 66, 0, 0, 0]
  wanted =
    goals_of<i16>(6, 5, (first, second) => about(if second > 2 { needs[first] } else { 0 }, 5))
  expect merged(wanted) == ([0, 0, 1, 2, 2, 2], [0, 0, 0, 1, 1, 1])
}

test "a merge may cost an exception, if it saves more" {
  wanted = goals_of<i16>(6, 0, (first, second) => {
    about(if (first, second) == (1, 5) { 99 } else if first < 2 { 10 * (1 + second) } else { 0 }, 0)
  })

  expect merged(wanted).0 == [0, 0, 1, 1, 1, 1]
}

fn expect_plain_classes<T: Lane>(glyph_count: Int, scale: Int) {
  wanted = any_goals<T>(glyph_count, scale)
  (alike, batch_size) = (twins.find(wanted), between(1, glyph_count))
  expect merged(wanted, batch_size)
    == plain.merge(unpacked(wanted), alike.firsts.class_of, alike.seconds.class_of, batch_size)
}

test "merging finds exactly the plain version's classes, in batches of any size" (size: u8) {
  expect_plain_classes<i16>(1 + size % 40, 1)
  expect_plain_classes<i32>(1 + size % 20, 800)
}
