// Why a table's lines give each pair its adjustment.
part of wording

// Whether the line is one that the table calls for.
spec fn is_due<T: Lane>(packed: Table<T>, line: Line) -> Bool {
  match line {
    :first(members) => any class in 0..packed.firsts.members.size {
      members == packed.firsts.members[class]
    }
    :second(members) => any class in 0..packed.seconds.members.size {
      members == packed.seconds.members[class]
    }
    :class(_, _, _) => any class in 0..packed.firsts.members.size {
      any other in 0..packed.seconds.members.size { line == class_line(packed, class, other) }
    }
    :pair(a, b, units) => 0 <= a < packed.exceptions.size
      and any exception in packed.exceptions[a] {
        exception.second == b and exception.adjustment == units
      }
  }
}

proof fn class_lines_are_due<T: Lane>(packed: Table<T>, class: Int, end: Int) {
  require 0 <= class < packed.firsts.members.size, end <= packed.seconds.members.size
  decreases end
  claim every line in class_lines(packed, class, end) { is_due(packed, line) }
  claim every other in 0..end {
    packed.cells.at(other, class) == 0
      or class_lines(packed, class, end).has(class_line(packed, class, other))
  }

  if end > 0 { class_lines_are_due(packed, class, end - 1) }
}

proof fn rows_are_due<T: Lane>(packed: Table<T>, kind: EntryKind, end: Int) {
  require kind is :pairs or end <= packed.firsts.members.size
  decreases end
  claim every line in rows(packed, kind, 0, end) { is_due(packed, line) }

  if end > 0 {
    rows_are_due(packed, kind, end - 1)
    if kind is :classes {
      class_lines_are_due(packed, end - 1, packed.seconds.members.size)
    }
  }
}

proof fn lines_are_due<T: Lane>(packed: Table<T>) {
  claim every line in lines_of(packed) { is_due(packed, line) }

  rows_are_due(packed, :classes, packed.firsts.members.size)
}

proof fn rows_have<T: Lane>(packed: Table<T>, kind: EntryKind, number: Int, end: Int, line: Line) {
  require 0 <= number < end, row(packed, kind, number).has(line)
  decreases end
  claim rows(packed, kind, 0, end).has(line)

  if number < end - 1 { rows_have(packed, kind, number, end - 1, line) }
}

proof fn pair_lines_agree<T: Lane>(packed: Table<T>, first: Size, second: Size) {
  require packed.covers(packed.exceptions.size), first < packed.exceptions.size

  spec found = listed(packed.exceptions[first], second)
  claim if found is some(units) { lines_of(packed).has(:pair(first, second, units)) }
  claim every line in lines_of(packed) {
    if line is :pair(a, b, units) and a == first and b == second { found == units }
  }

  lines_are_due(packed)
  if found is some(units) {
    rows_have(packed, :pairs, first, packed.exceptions.size, :pair(first, second, units))
  }
}

proof fn class_lines_agree<T: Lane>(packed: Table<T>, class: Size, other: Size) {
  require class < packed.firsts.members.size, other < packed.seconds.members.size
  claim classes_give(
    lines_of(packed),
    leader(packed.firsts, class),
    leader(packed.seconds, other),
    packed.cells.at(other, class).int(),
  )

  lines_are_due(packed)
  if packed.cells.at(other, class) != 0 {
    rows_have(packed, :classes, class, packed.firsts.members.size, class_line(packed, class, other))
  }
}

proof fn member_lines_agree<T: Lane>(packed: Table<T>, first: Size, second: Size) {
  require first < packed.firsts.class_of.size, second < packed.seconds.class_of.size

  spec lines = lines_of(packed)
  claim any line in lines { line is :first(members) and members.any(id => id == first) }
  claim any line in lines { line is :second(members) and members.any(id => id == second) }
  claim every line in lines {
    if line is :first(members) and members.any(id => id == first) {
      members[0] == leader(packed.firsts, packed.firsts.class_of[first])
    }
  }

  claim every line in lines {
    if line is :second(members) and members.any(id => id == second) {
      members[0] == leader(packed.seconds, packed.seconds.class_of[second])
    }
  }

  lines_are_due(packed)
  (class, other) = (packed.firsts.class_of[first], packed.seconds.class_of[second])
  prove lines[class] == :first(packed.firsts.members[class])
  prove lines[packed.firsts.members.size + other] == :second(packed.seconds.members[other])
}

proof fn pair_reads_back<T: Lane>(packed: Table<T>, first: Size, second: Size) {
  spec count = packed.exceptions.size

  require packed.covers(count), first < count, second < count

  claim gives(lines_of(packed), first, second, packed.value(first, second))

  lines = lines_of(packed)
  (class, other) = (packed.firsts.class_of[first], packed.seconds.class_of[second])
  pair_lines_agree(packed, first, second)
  class_lines_agree(packed, class, other)
  member_lines_agree(packed, first, second)
}

pub proof fn spelled_join(face: Font, a: [Line], b: [Line]) {
  claim spelled(face, a + b) == spelled(face, a) + spelled(face, b)
}

pub proof fn rows_join<T: Lane>(
  face: Font,
  packed: Table<T>,
  kind: EntryKind,
  middle: Int,
  end: Int,
) {
  require 0 <= middle <= end
  decreases end - middle
  claim rows(packed, kind, 0, end)
    == rows(packed, kind, 0, middle) + rows(packed, kind, middle, end)
  claim spelled(face, rows(packed, kind, 0, end))
    == spelled(face, rows(packed, kind, 0, middle)) + spelled(face, rows(packed, kind, middle, end))

  if middle < end { rows_join(face, packed, kind, middle, end - 1) }
}

pub proof fn zeros_have_no_lines<T: Lane>(packed: Table<T>, class: Int, start: Int, end: Int) {
  require 0 <= start <= end, every column in start..end { packed.cells.at(column, class) == 0 }
  decreases end - start
  claim class_lines(packed, class, end) == class_lines(packed, class, start)

  if start < end { zeros_have_no_lines(packed, class, start, end - 1) }
}

pub spec fn member_text(side: [u8], face: Font, classes: [[GlyphId]]) -> [u8] {
  classes.flat_map(members => side + names(face, members) + ['\n'])
}

pub proof fn text_in_order<T: Lane>(face: Font, packed: Table<T>) {
  claim spelled(face, lines_of(packed))
    == member_text("first", face, packed.firsts.members)
      + member_text("second", face, packed.seconds.members)
      + spelled(face, rows(packed, :classes, 0, packed.firsts.members.size))
      + spelled(face, rows(packed, :pairs, 0, packed.exceptions.size))

  member_lines_are_spelled(face, packed.firsts.members)
  member_lines_are_spelled(face, packed.seconds.members)
}

proof fn member_lines_are_spelled(face: Font, classes: [[GlyphId]]) {
  claim spelled(face, classes.map(members => Line.first(members)))
    == member_text("first", face, classes)
  claim spelled(face, classes.map(members => Line.second(members)))
    == member_text("second", face, classes)
}
