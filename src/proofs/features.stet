// Why a feature file's lines give each pair the table's adjustment.
part of features

proof fn file_reads_back<T: Lane>(made: Export<T>) {
  claim made.reads_back()

  prove every first in 0..made.names.size {
    every second in 0..made.names.size {
      made.file().gives(first, second, made.packed.value(first, second))
    }
  } by {
    pair_reads_back(made, first, second)
  }
}

proof fn pair_reads_back<T: Lane>(made: Export<T>, first: Size, second: Size) {
  require first < made.names.size, second < made.names.size
  claim made.file().gives(first, second, made.packed.value(first, second))

  pair_lines_agree(made.packed, made.names.size, first, second)
  subtables_agree(made, first, second)
}

proof fn pair_lines_agree<T: Lane>(packed: Table<T>, end: Int, first: Size, second: Size) {
  require packed.covers(packed.exceptions.size), first < packed.exceptions.size
  require 0 <= end <= packed.exceptions.size
  decreases end

  spec found = listed(packed.exceptions[first], second)
  claim if first < end and found is not none {
    any line in pair_lines(packed, end) { line.first == first and line.second == second }
  }

  claim every line in pair_lines(packed, end) {
    if line.first == first and line.second == second { found == line.units }
  }

  if end > 0 { pair_lines_agree(packed, end - 1, first, second) }
}

proof fn no_pair_lines<T: Lane>(packed: Table<T>, end: Int) {
  require 0 <= end <= packed.exceptions.size
  decreases end
  claim (pair_lines(packed, end).size == 0)
    == every first in 0..end { packed.exceptions[first].size == 0 }

  if end > 0 { no_pair_lines(packed, end - 1) }
}

proof fn subtables_agree<T: Lane>(made: Export<T>, first: Size, second: Size) {
  require first < made.names.size, second < made.names.size

  spec file = made.file()
  spec units = made.packed.class_value(first, second)
  claim units == 0 or any lines in file.subtables { file.has_first(lines, first) }
  claim every lines in file.subtables {
    if file.has_first(lines, first) { file.subtable_gives(lines, first, second, units) }
  }

  prove every classes in made.subtables { made.is_right_for(classes, first, second) } by {
    subtable_agrees(made, classes, first, second)
  }
}

// Whether a subtable of these first classes either has the pair's adjustment, or lets it pass.
spec fn Export.is_right_for<T: Lane>(self, classes: [Size], first: Int, second: Int) -> Bool {
  (lines, units) = (@subtable_lines(classes), @packed.class_value(first, second))
  class = @packed.firsts.class_of.get(first) else return false
  if not classes.has(class) { return not @file().has_first(lines, first) }
  (units == 0 or @file().has_first(lines, first))
    and @file().subtable_gives(lines, first, second, units)
}

proof fn subtable_agrees<T: Lane>(made: Export<T>, classes: [Size], first: Size, second: Size) {
  require first < made.names.size, second < made.names.size
  require every class in classes { made.firsts.has(class) }
  claim made.is_right_for(classes, first, second)

  subtable_lines_are(made, classes)
  members_are(made.packed.firsts, made.firsts, first)
  members_are(made.packed.seconds, made.seconds, second)
}

// A glyph is only in the class that's named after its own class's first member, if that's defined.
proof fn members_are(classes: Classes, used: [Size], glyph: Size) {
  require glyph < classes.class_of.size, every class in used { class < classes.members.size }
  claim every class in used {
    is_member(members_of(classes, used), leader(classes, class), glyph)
      == (class == classes.class_of[glyph])
  }
}

proof fn subtable_lines_are<T: Lane>(made: Export<T>, classes: [Size]) {
  decreases classes.size
  claim every line in made.subtable_lines(classes) {
    any class in classes {
      any other in made.seconds { line == class_line(made.packed, class, other) }
    }
  }

  claim every class in classes {
    every other in made.seconds {
      made.packed.cells.at(other, class) == 0
        or made.subtable_lines(classes).has(class_line(made.packed, class, other))
    }
  }

  if classes.last() is some(class) {
    subtable_lines_are(made, classes[..classes.size - 1])
    class_lines_are(made.packed, class, made.seconds)
  }
}

proof fn class_lines_are<T: Lane>(packed: Table<T>, class: Int, others: [Size]) {
  decreases others.size
  claim every line in class_lines(packed, class, others) {
    any other in others { line == class_line(packed, class, other) }
  }

  claim every other in others {
    packed.cells.at(other, class) == 0
      or class_lines(packed, class, others).has(class_line(packed, class, other))
  }

  if others.size > 0 { class_lines_are(packed, class, others[..others.size - 1]) }
}
