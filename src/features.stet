// The table as an OpenType feature file. README.md describes the format.
import ./font { Font, GlyphId }
import ./kerning { Classes, Table }
import ./lanes { Lane }
import ./lines { Mistake }
import ./naming { Name }
import ./report { pair_name }
import ./rules { Pair }

// A table that's ready to be written. All that can refuse an export happens as this is made.
pub type Export<T: Lane> {
  em: Int,
  packed: read Table<T>,
  names: List<Name>,            // of each glyph
  firsts: List<Size>,           // the first classes that have a `class` line
  seconds: List<Size>,          // and the second ones
  subtables: List<List<Size>>,  // the first classes in each
}
  claim @packed.covers(@names.size)

  // No two glyphs are exported under one name, and a font can hold every adjustment.
  claim naming.are_distinct(@names), fits_a_font(@packed)

// Whether all of the table's lines have adjustments that a font can hold.
spec fn fits_a_font<T: Lane>(packed: Table<T>) -> Bool {
  (every class in 0..packed.firsts.members.size {
    every other in 0..packed.seconds.members.size {
      -32_768 <= packed.cells.at(other, class).int() <= 32_767
    }
  })
    and every row in packed.exceptions {
      every exception in row { -32_768 <= exception.adjustment <= 32_767 }
    }
}

// OpenType limits a subtable's size, and it has a cell for every pair of its classes.
const max_cells = 16_000

pub fn Export.new<T: Lane>(face: Font, chosen: Map<GlyphId, Name>, packed: Table<T>) -> Export<T> {
  proved require packed.covers(face.glyphs.size)
  claim if succeeds {
    result.em == face.em
      and identical(result.packed, packed)
      and naming.are_names_of(face, chosen, result.names)
  }

  // There's no other reason to refuse.
  claim every others: ProofOnly<List<Name>> {
    if naming.are_names_of(face, chosen, others) and naming.are_distinct(others) {
      succeeds == fits_a_font(packed)
    }
  }

  names = naming.export_names(face, chosen)
  refuse_large_adjustments(face, packed)
  (rows, columns) = (numbers_of(packed.firsts), numbers_of(packed.seconds))
  firsts = rows.filter(class => columns.any(other => packed.cell(class, other) != 0))
  seconds = columns.filter(other => rows.any(class => packed.cell(class, other) != 0))
  Export { em: face.em, packed, names, subtables: split(firsts, seconds.size), firsts, seconds }
}

// This goes through the table's lines in their own order, where the `class` lines come first.
fn refuse_large_adjustments<T: Lane>(face: Font, packed: Table<T>) {
  proved require packed.covers(face.glyphs.size)
  claim succeeds == fits_a_font(packed)

  for class, firsts in packed.firsts.members {
    for other, seconds in packed.seconds.members {
      units = packed.cell(class, other)
      if i16.of(units) is none {
        fail too_large("class", face, (firsts[0], seconds[0]), units)
      }
    }
  }

  for first, row in packed.exceptions {
    for exception in row {
      units = exception.adjustment
      if i16.of(units) is none {
        fail too_large("pair", face, (first, exception.second), units)
      }
    }
  }
}

fn too_large(kind: Str, face: Font, pair: Pair, units: Int) -> Mistake {
  line = "{kind} {pair_name(face, pair)} {units}"
  Mistake {
    line: none,
    message: "a font only holds adjustments from -32768 to 32767, but the table has {line}",
  }
}

fn numbers_of(classes: Classes) -> List<Size> {
  List.filled_by(classes.members.size, class => Size(class))
}

// Divides the first classes among the subtables.
fn split(firsts: [Size], second_count: Size) -> List<List<Size>> {
  if firsts.is_empty() { return [] }
  firsts.chunks(max(max_cells / second_count, 1)).map(classes => copy classes)
}

// Passes the file's text to `add`, a piece at a time.
pub fn Export.write<T: Lane, E>(self, add: fn([u8]) fails E) {
  add("# em {@em}\n")
  if @firsts.is_empty() and @packed.exceptions.all(row => row.is_empty()) { return }

  for class in @firsts { add(@definition("first", @packed.firsts.members[class])) }
  for other in @seconds { add(@definition("second", @packed.seconds.members[other])) }
  add("feature kern \{\nlookup spacing useExtension \{\n")
  for first in 0..@packed.exceptions.size { add(@pair_lines(first)) }
  for i, classes in @subtables {
    if i > 0 { add("subtable;\n") }
    for class in classes { add(@class_lines(class)) }
  }

  add("} spacing;\n} kern;\n")
}

fn Export.definition<T: Lane>(self, side: Str, members: [GlyphId]) -> Text {
  var text = "@{side}.{@names[members[0]]} = [\\{@names[members[0]]}"
  for id in members[1..] { text.add(" \\{@names[id]}") }
  text.add("];\n")
  text
}

fn Export.pair_lines<T: Lane>(self, first: GlyphId) -> Text {
  var text = ""
  for exception in @packed.exceptions[first] {
    text.add("pos \\{@names[first]} \\{@names[Int(exception.second)]} {exception.adjustment};\n")
  }

  text
}

fn Export.class_lines<T: Lane>(self, class: Size) -> Text {
  first = @names[@packed.firsts.members[class][0]]
  var text = ""
  for other in @seconds {
    units = @packed.cell(class, other)
    if units != 0 {
      text.add("pos @first.{first} @second.{@names[@packed.seconds.members[other][0]]} {units};\n")
    }
  }

  text
}
