import ./font { ids_below }
import ./helpers { about, any_classes, any_goals, between, exceptions_of, goals_of, unpacked }
import ./lanes { lanes }
import ./plain
import ./regrouping { batch_size }

fn compressed(wanted: Goals<i16>) -> Table<i16> {
  compress(
    wanted,
    twins.find(wanted),
    ids_below(wanted.codes.width),
    Classes.of(ids_below(wanted.codes.width)),
  )
}

test "grouping finds the classes behind noisy adjustments, and a stray pair is an exception" {
  values = [[-40, 0, 70], [30, -90, 0]]
  packed = compressed(goals_of<i16>(24, 5, (first, second) => {
    usual = values[first % 2][second % 3] + (first * second) % 5 - 2
    about(if (first, second) == (9, 13) { 200 } else { usual }, 5)
  }))

  expect packed.firsts.class_of == List.filled_by(24, id => id % 2)
  expect packed.seconds.class_of == List.filled_by(24, id => id % 3)
  expect packed.class_pair_count() == 4 and exceptions_of(packed) == [(9, 13, 200)]
}

test "an accented letter leaves its base's class only on the side where it differs a lot" {
  // Glyphs 1 and 2 are accents of glyph 0. The first collides with one glyph, the second with
  // eight.
  wanted = goals_of<i16>(16, 0, (first, second) => {
    collides = (first == 1 and second == 8) or (first == 2 and second >= 8)
    about(if collides { 80 } else { (10 - first / 8 * 20) * (1 + second / 8) }, 0)
  })

  var bases = ids_below(16)
  (bases[1], bases[2]) = (0, 0)
  packed = compress(wanted, twins.find(wanted), bases, Classes.of(ids_below(16).map(id => id / 8)))
  expect packed.firsts.class_of[..4] == [0, 0, 1, 0]
    and packed.seconds.class_of[..4] == [0, 0, 0, 0]
  expect exceptions_of(packed) == [(1, 8, 80)]
}

test "the table is never longer than a list of the pairs that need adjusting" (size: u8) {
  wanted = any_goals<i16>(1 + size % 12, 1)
  expect compressed(wanted).entry_count()
    <= unpacked(wanted).sum(row => row.count(goal => not goal.allows(0)))
}

fn any_bases(glyph_count: Int) -> List<GlyphId> {
  var bases = ids_below(glyph_count)
  for id in 0..glyph_count {
    base = between(0, glyph_count - 1)
    if between(0, 3) == 0 and bases.count(other => other == id) == 1 { bases[id] = bases[base] }
  }

  bases
}

test "glyphs of a few kinds take at most an entry for each pair of kinds that needs one" (
  size: u8,
) {
  (count, rarity, tolerance) = (1 + size % 70, between(0, 9), between(0, 5))
  (firsts, seconds) = (any_classes(count), any_classes(count))
  needs = firsts.members.map(_ => {
    seconds.members.map(_ => if between(0, rarity) == 0 { between(-5, 5) * 10 } else { 0 })
  })

  wanted = goals_of<i16>(count, tolerance, (first, second) => {
    need = needs[firsts.class_of[first]][seconds.class_of[second]]
    about(if need == 0 { between(-tolerance, tolerance) } else { need }, tolerance)
  })

  expect compress(wanted, twins.find(wanted), any_bases(count), any_classes(count)).entry_count()
    <= needs.sum(row => row.count(need => need != 0))
}

// One value suits all the pairs of two kinds, though each pair has a goal of its own. Different
// values are too far apart for one goal to allow both. Returns how many of the values aren't 0.
fn noisy_kinds(firsts: Classes, seconds: Classes, rarity: Int) -> (Goals<i16>, Int) {
  tolerance = between(1, 10)
  needs = firsts.members.map(_ => {
    seconds.members.map(_ => {
      if between(0, rarity) == 0 { between(-5, 5) * (4 * tolerance + 1) } else { 0 }
    })
  })

  wanted = goals_of<i16>(firsts.class_of.size, tolerance, (first, second) => {
    need = needs[firsts.class_of[first]][seconds.class_of[second]]
    (wish, least) = (need + between(-tolerance, tolerance), need - between(0, 3 * tolerance))
    goals.about(i16(wish), i16(least), i16(tolerance))
  })

  (wanted, needs.sum(row => row.count(need => need != 0)))
}

test "kinds that are only alike within the tolerance take at most an entry for each pair" (
  size: u8,
) {
  count = 1 + size % 70
  (wanted, needed) = noisy_kinds(any_classes(count), any_classes(count), between(0, 9))
  expect compress(wanted, twins.find(wanted), any_bases(count), any_classes(count)).entry_count()
    <= needed
}

test "classes don't collapse in a large font, where each glyph has many needs" {
  // There are 12 kinds on each side, and a third of their pairs have needs. No glyph has a twin.
  wanted = goals_of<i16>(4 * few_entries, 5, (first, second) => {
    (a, b) = (first % 12, second % 12)
    need = if (a + b) % 3 == 0 { 20 * (1 + (a + 5 * b) % 11) } else { 0 }
    about(need + first * second % 1009 % 11 - 5, 5)
  })

  expect twins.find(wanted).entries > few_entries * wanted.codes.width
  expect compressed(wanted).entry_count() <= 12 * 12 / 3
}

test "twins stay apart if their first member made a merge look better than it is" {
  // Glyphs 0 to 2 are twins, but only glyph 0 could take the others' 54.
  wanted = goals_of<i16>(6, 5, (first, _) => {
    if first == 0 {
      about(50, 5)
    } else {
      goals.exactly(i16(if first < 3 { 50 } else { 54 }))
    }
  })

  together = Classes.of(List.filled(6, 0))
  found = packing.draft(wanted, together, together)
  expect from_twins(wanted, twins.find(wanted), found)?.entries == 2
}

fn expect_plain_classes<T: Lane>(glyph_count: Int, scale: Int) {
  wanted = any_goals<T>(glyph_count, scale)
  (bases, seconds) = (any_bases(glyph_count), any_classes(glyph_count))
  expected = plain.compress(unpacked(wanted), bases, seconds.class_of)
  packed = compress(wanted, twins.find(wanted), bases, seconds)
  expect packed.firsts.class_of == expected.firsts and packed.seconds.class_of == expected.seconds
}

test "grouping finds exactly the classes that the plain version does" (size: u8) {
  expect_plain_classes<i16>(1 + size % 80, 1)
  expect_plain_classes<i32>(1 + size % 20, 800)
}

test "grouping finds the same classes whichever batch founds them" {
  // A new class begins every 25 glyphs, so some have members on both sides of a batch's end.
  size = batch_size * lanes + 30
  packed = compressed(goals_of<i16>(size, 0, (first, second) => {
    about(10 * (1 + first / 25) + second % 2 * 125, 0)
  }))

  expect packed.firsts.class_of == List.filled_by(size, id => id / 25)
  expect packed.entry_count() == 12 * 2
}

test "a glyph in the wrong class is moved" {
  wanted = goals_of<i16>(8, 0, (first, _) => about(if first < 4 { 10 } else { 50 }, 0))
  start = packing.draft(wanted, Classes.of([0, 0, 0, 1, 1, 1, 1, 1]), Classes.of(List.filled(8, 0)))
  expect start.entries == 10 and improve(wanted, ids_below(8), start).entries == 2
}
