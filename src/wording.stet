// What a table's text has to be, and what a typesetter reads from it. None of it runs.
part proofs/wording

import ./font { Font, GlyphId }
import ./kerning { Classes, Exception, Table, listed }
import ./lanes { Lane }

// A line after the `em` line. README.md describes each kind.
pub spec type Line =
  | first([GlyphId])
  | second([GlyphId])
  | class(Int, Int, Int)  // the first members of two classes, and their adjustment
  | pair(Int, Int, Int)   // two glyphs, and their adjustment

pub spec fn table_text<T: Lane>(face: Font, packed: Table<T>) -> [u8] {
  "em ".bytes + signed_decimal(face.em) + ['\n'] + spelled(face, lines_of(packed))
}

pub spec fn spelled(face: Font, lines: [Line]) -> [u8] { lines.flat_map(line => line.text(face)) }

pub spec fn Line.text(self, face: Font) -> [u8] {
  match self {
    :first(members) => "first".bytes + names(face, members) + ['\n']
    :second(members) => "second".bytes + names(face, members) + ['\n']
    :class(a, b, units) => entry("class ".bytes + name(face, a), name(face, b), units)
    :pair(a, b, units) => entry("pair ".bytes + name(face, a), name(face, b), units)
  }
}

pub spec fn name(face: Font, id: Int) -> [u8] {
  if face.glyphs.get(id) is some(glyph) { glyph.name.bytes } else { [] }
}

pub spec fn names(face: Font, ids: [GlyphId]) -> [u8] { ids.flat_map(id => [' '] + name(face, id)) }

pub spec fn entry(start: [u8], second: [u8], units: Int) -> [u8] {
  start + [' '] + second + [' '] + signed_decimal(units) + ['\n']
}

// Whether a typesetter who follows README.md finds this adjustment for the pair, and no other.
pub spec fn gives(lines: [Line], first: Int, second: Int, adjustment: Int) -> Bool {
  if any line in lines { line is :pair(a, b, _) and a == first and b == second } {
    return every line in lines {
      if line is :pair(a, b, units) and a == first and b == second { units == adjustment }
    }
  }

  (any line in lines { line is :first(members) and members.any(id => id == first) })
    and (any line in lines { line is :second(members) and members.any(id => id == second) })
    and every one in lines {
      every other in lines {
        if one is :first(firsts)
            and firsts.any(id => id == first)
            and other is :second(seconds)
            and seconds.any(id => id == second) {
          classes_give(lines, firsts[0], seconds[0], adjustment)
        }
      }
    }
}

// Two classes with no `class` line have an adjustment of 0.
spec fn classes_give(lines: [Line], first: Int, second: Int, adjustment: Int) -> Bool {
  (adjustment == 0 or lines.has(:class(first, second, adjustment))) and every line in lines {
    if line is :class(a, b, units) and a == first and b == second { units == adjustment }
  }
}

pub spec fn lines_of<T: Lane>(packed: Table<T>) -> [Line] {
  packed.firsts.members.map(members => Line.first(members))
    + packed.seconds.members.map(members => Line.second(members))
    + rows(packed, :classes, 0, packed.firsts.members.size)
    + rows(packed, :pairs, 0, packed.exceptions.size)
}

// The `class` lines have a row for each first class, and the `pair` lines one for each first glyph.
pub type EntryKind = classes | pairs

pub spec fn rows<T: Lane>(packed: Table<T>, kind: EntryKind, start: Int, end: Int) -> [Line] {
  decreases end - start

  if end <= start { return [] }
  rows(packed, kind, start, end - 1) + row(packed, kind, end - 1)
}

pub spec fn row<T: Lane>(packed: Table<T>, kind: EntryKind, number: Int) -> [Line] {
  if kind is :classes {
    return class_lines(packed, number, packed.seconds.members.size)
  }

  exceptions = packed.exceptions.get(number) else return []
  pair_lines(number, exceptions)
}

pub spec fn pair_lines(first: Int, exceptions: [Exception]) -> [Line] {
  exceptions.map(exception => Line.pair(first, exception.second, exception.adjustment))
}

// A first class's lines for the second classes before `end`.
pub spec fn class_lines<T: Lane>(packed: Table<T>, class: Int, end: Int) -> [Line] {
  decreases end

  if end <= 0 { return [] }
  before = class_lines(packed, class, end - 1)
  if packed.cells.at(end - 1, class) == 0 {
    before
  } else {
    before + [class_line(packed, class, end - 1)]
  }
}

pub spec fn class_line<T: Lane>(packed: Table<T>, class: Int, other: Int) -> Line {
  units = packed.cells.at(other, class).int()
  :class(leader(packed.firsts, class), leader(packed.seconds, other), units)
}

pub spec fn leader(classes: Classes, class: Int) -> Int {
  members = classes.members.get(class) else return -1
  members.first() else -1
}

// Whether reading the lines gives every pair what the table in memory gives it.
pub spec fn reads_back<T: Lane>(packed: Table<T>) -> Bool {
  every first in 0..packed.exceptions.size {
    every second in 0..packed.exceptions.size {
      gives(lines_of(packed), first, second, packed.value(first, second))
    }
  }
}

pub proof fn lines_read_back<T: Lane>(packed: Table<T>) {
  require packed.covers(packed.exceptions.size)
  claim reads_back(packed)

  prove every first in 0..packed.exceptions.size {
    every second in 0..packed.exceptions.size {
      gives(lines_of(packed), first, second, packed.value(first, second))
    }
  } by {
    pair_reads_back(packed, first, second)
  }
}
