// The table as an OpenType feature file. README.md describes the format.
part proofs/features

import ./font { Font, GlyphId, ids_below }
import ./kerning { Classes, Exception, Table, listed }
import ./lanes { Lane }
import ./lines { Mistake }
import ./listing { Sent, send }
import ./naming { Name }
import ./opentype { File, Pos, class_text, is_member, pair_text }
import ./rules { Pair, pair_name }
import ./wording { leader }

// A table that's ready to be written. All that can refuse an export happens as this is made.
pub type Export<T: Lane> {
  em: Int,
  packed: read Table<T>,
  names: List<Name>,            // of each glyph
  firsts: List<Size>,           // the first classes that have a `class` line
  seconds: List<Size>,          // and the second ones
  subtables: List<List<Size>>,  // the first classes in each
}
  claim @packed.covers(@names.size)

  // No two glyphs are exported under one name, and a font can hold every adjustment.
  claim naming.are_distinct(@names), fits_a_font(@packed)

  // Each `class` line's classes are defined, and its first class is in a subtable.
  claim every class in @firsts { class < @packed.firsts.members.size }
  claim every other in @seconds { other < @packed.seconds.members.size }
  claim every class in 0..@packed.firsts.members.size {
    every other in 0..@packed.seconds.members.size {
      @packed.cells.at(other, class) == 0 or (@firsts.has(class) and @seconds.has(other))
    }
  }

  claim divides(@subtables, @firsts)

spec fn divides(subtables: [[Size]], firsts: [Size]) -> Bool {
  (every class in firsts {
    any classes in subtables { classes.has(class) }
  })
    and every classes in subtables {
      every class in classes { firsts.has(class) }
    }
}

// Whether all of the table's lines have adjustments that a font can hold.
spec fn fits_a_font<T: Lane>(packed: Table<T>) -> Bool {
  (every class in 0..packed.firsts.members.size {
    every other in 0..packed.seconds.members.size {
      -32_768 <= packed.cells.at(other, class).int() <= 32_767
    }
  })
    and every row in packed.exceptions {
      every exception in row { -32_768 <= exception.adjustment <= 32_767 }
    }
}

// OpenType limits a subtable's size, and it has a cell for every pair of its classes.
const max_cells = 16_000

pub fn Export.new<T: Lane>(face: Font, chosen: Map<GlyphId, Name>, packed: Table<T>) -> Export<T> {
  proved require packed.covers(face.glyphs.size)
  claim if succeeds {
    result.em == face.em
      and identical(result.packed, packed)
      and naming.are_names_of(face, chosen, result.names)
  }

  // There's no other reason to refuse.
  claim every others: ProofOnly<List<Name>> {
    if naming.are_names_of(face, chosen, others) and naming.are_distinct(others) {
      succeeds == fits_a_font(packed)
    }
  }

  names = naming.export_names(face, chosen)
  refuse_large_adjustments(face, packed)
  (rows, columns) = (ids_below(packed.firsts.members.size), ids_below(packed.seconds.members.size))
  firsts = rows.filter(class => columns.any(other => packed.cell(class, other) != 0))
  seconds = columns.filter(other => rows.any(class => packed.cell(class, other) != 0))
  Export { em: face.em, packed, names, subtables: split(firsts, seconds.size), firsts, seconds }
}

// This goes through the table's lines in their own order, where the `class` lines come first.
fn refuse_large_adjustments<T: Lane>(face: Font, packed: Table<T>) {
  proved require packed.covers(face.glyphs.size)
  claim succeeds == fits_a_font(packed)

  for class, firsts in packed.firsts.members {
    for other, seconds in packed.seconds.members {
      units = packed.cell(class, other)
      if i16.of(units) is none {
        fail too_large("class", face, (firsts[0], seconds[0]), units)
      }
    }
  }

  for first, row in packed.exceptions {
    for exception in row {
      units = exception.adjustment
      if i16.of(units) is none {
        fail too_large("pair", face, (first, exception.second), units)
      }
    }
  }
}

fn too_large(kind: Str, face: Font, pair: Pair, units: Int) -> Mistake {
  line = "{kind} {pair_name(face, pair)} {units}"
  Mistake {
    line: none,
    message: "a font only holds adjustments from -32768 to 32767, but the table has {line}",
  }
}

// Divides the first classes among the subtables.
fn split(firsts: [Size], second_count: Size) -> List<List<Size>> {
  claim divides(result, firsts)

  if firsts.is_empty() { return [] }
  firsts.chunks(max(max_cells / second_count, 1)).map(classes => copy classes)
}

// Passes the file's text to `add`, a piece at a time. For proofs, it returns all that it passed.
pub fn Export.write<T: Lane, E>(self, add: fn([u8]) fails E) -> Sent {
  // The text is exactly the file's lines, and those give each pair the table's adjustment.
  claim if succeeds { result == @file().text(@names) and @reads_back() }

  proof file_reads_back(self)
  var sent: Sent = proof_only([])
  send("# em {@em}\n", add, edit sent)
  proof no_pair_lines(@packed, @packed.exceptions.size)
  if @subtables.is_empty() and @packed.exceptions.all(row => row.is_empty()) { return sent }

  @write_classes("first", @packed.firsts, @firsts, add, edit sent)
  @write_classes("second", @packed.seconds, @seconds, add, edit sent)
  send("feature kern \{\nlookup spacing useExtension \{\n", add, edit sent)
  @write_pairs(add, edit sent)
  @write_subtables(add, edit sent)
  send("} spacing;\n} kern;\n", add, edit sent)
  sent
}

fn Export.write_classes<T: Lane, E>(
  self,
  side: Str,
  classes: Classes,
  used: [Size],
  add: fn([u8]) fails E,
  edit sent: Sent,
) {
  claim if succeeds {
    sent == old sent + opentype.definitions(@names, side, members_of(classes, used))
  }

  for i, class in used {
    invariant sent == old sent + opentype.definitions(@names, side, members_of(classes, used[..i]))

    send(@definition(side, classes.members[class]), add, edit sent)
  }
}

fn Export.definition<T: Lane>(self, side: Str, members: [GlyphId]) -> Text {
  claim result.bytes == opentype.definition(@names, side, members)

  var text = "@{side}.{@names[members[0]]} = [\\{@names[members[0]]}"
  spec start = text.bytes
  others = members[1..]
  for i, id in others {
    invariant text.bytes == start + opentype.glyph_list(@names, others[..i])

    text.add(" \\{@names[id]}")
  }

  text.add("];\n")
  text
}

fn Export.write_pairs<T: Lane, E>(self, add: fn([u8]) fails E, edit sent: Sent) {
  claim if succeeds { sent == old sent + pair_text(@names, @file().pairs) }

  for first, row in @packed.exceptions {
    invariant sent == old sent + pair_text(@names, pair_lines(@packed, first))

    send(@pair_row(first, row), add, edit sent)
  }
}

fn Export.pair_row<T: Lane>(self, first: GlyphId, row: [Exception]) -> Text {
  claim result.bytes == pair_text(@names, exception_lines(first, row))

  var text = ""
  for exception in row {
    text.add("pos \\{@names[first]} \\{@names[Int(exception.second)]} {exception.adjustment};\n")
  }

  text
}

fn Export.write_subtables<T: Lane, E>(self, add: fn([u8]) fails E, edit sent: Sent) {
  spec subtables = @file().subtables
  claim if succeeds {
    sent == old sent + opentype.subtables_text(@names, subtables)
  }

  for i, classes in @subtables {
    invariant sent == old sent + opentype.subtables_text(@names, subtables[..i])

    if i > 0 { send("subtable;\n", add, edit sent) }
    spec start = sent
    for j, class in classes {
      invariant sent == start + class_text(@names, @subtable_lines(classes[..j]))

      send(@class_row(class), add, edit sent)
    }
  }
}

fn Export.class_row<T: Lane>(self, class: Size) -> Text {
  claim result.bytes == class_text(@names, class_lines(@packed, class, @seconds))

  first = @names[@packed.firsts.members[class][0]]
  var text = ""
  for i, other in @seconds {
    invariant text.bytes == class_text(@names, class_lines(@packed, class, @seconds[..i]))

    units = @packed.cell(class, other)
    if units != 0 {
      text.add("pos @first.{first} @second.{@names[@packed.seconds.members[other][0]]} {units};\n")
    }
  }

  text
}

spec fn Export.reads_back<T: Lane>(self) -> Bool {
  every first in 0..@names.size {
    every second in 0..@names.size { @file().gives(first, second, @packed.value(first, second)) }
  }
}

// The lines that an export's text has to spell.
spec fn Export.file<T: Lane>(self) -> File {
  File {
    em: @em,
    firsts: members_of(@packed.firsts, @firsts),
    seconds: members_of(@packed.seconds, @seconds),
    pairs: pair_lines(@packed, @packed.exceptions.size),
    subtables: @subtables.map(classes => @subtable_lines(classes)),
  }
}

spec fn members_of(classes: Classes, used: [Size]) -> [[GlyphId]] {
  used.map(class => classes.members.get(class) else [])
}

// The lines of the first glyphs before `end`.
spec fn pair_lines<T: Lane>(packed: Table<T>, end: Int) -> [Pos] {
  decreases end

  row = packed.exceptions.get(end - 1) else return []
  pair_lines(packed, end - 1) + exception_lines(end - 1, row)
}

spec fn exception_lines(first: Int, row: [Exception]) -> [Pos] {
  row.map(exception => Pos { first, second: exception.second, units: exception.adjustment })
}

spec fn Export.subtable_lines<T: Lane>(self, classes: [Size]) -> [Pos] {
  classes.flat_map(class => class_lines(@packed, class, @seconds))
}

spec fn class_lines<T: Lane>(packed: Table<T>, class: Int, others: [Size]) -> [Pos] {
  other = others.last() else return []
  before = class_lines(packed, class, others[..others.size - 1])
  if packed.cells.at(other, class) == 0 {
    before
  } else {
    before + [class_line(packed, class, other)]
  }
}

spec fn class_line<T: Lane>(packed: Table<T>, class: Int, other: Int) -> Pos {
  units = packed.cells.at(other, class).int()
  Pos { first: leader(packed.firsts, class), second: leader(packed.seconds, other), units }
}
