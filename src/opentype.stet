// What a feature file's text has to be, and what OpenType reads from it. None of it runs.
import ./font { GlyphId }
import ./naming { Name }

pub spec data File {
  em: Int,
  firsts: List<List<GlyphId>>,  // the members of each class that's defined
  seconds: List<List<GlyphId>>,
  pairs: List<Pos>,
  subtables: List<List<Pos>>,
}

// A `pos` line, for two glyphs, or for the classes that are named after them.
pub spec data Pos { first: Int, second: Int, units: Int }

pub spec fn File.text(self, names: [Name]) -> [u8] {
  heading = "# em ".bytes + signed_decimal(@em) + ['\n']
  if @pairs.size == 0 and @subtables.size == 0 { return heading }
  heading
    + definitions(names, "first", @firsts)
    + definitions(names, "second", @seconds)
    + "feature kern \{\nlookup spacing useExtension \{\n".bytes
    + pair_text(names, @pairs)
    + subtables_text(names, @subtables)
    + "} spacing;\n} kern;\n".bytes
}

pub spec fn definitions(names: [Name], side: [u8], classes: [[GlyphId]]) -> [u8] {
  classes.flat_map(members => definition(names, side, members))
}

pub spec fn definition(names: [Name], side: [u8], members: [GlyphId]) -> [u8] {
  if members.size == 0 { return [] }
  leader = name(names, members[0])
  ['@']
    + side
    + ['.']
    + leader
    + " = [\\".bytes
    + leader
    + glyph_list(names, members[1..])
    + "];\n".bytes
}

pub spec fn glyph_list(names: [Name], ids: [GlyphId]) -> [u8] {
  ids.flat_map(id => " \\".bytes + name(names, id))
}

pub spec fn pair_text(names: [Name], lines: [Pos]) -> [u8] {
  lines.flat_map(line => line.text(names, "pos \\", " \\"))
}

pub spec fn class_text(names: [Name], lines: [Pos]) -> [u8] {
  lines.flat_map(line => line.text(names, "pos @first.", " @second."))
}

pub spec fn subtables_text(names: [Name], subtables: [[Pos]]) -> [u8] {
  last = subtables.last() else return []
  if subtables.size == 1 { return class_text(names, last) }
  subtables_text(names, subtables[..subtables.size - 1])
    + "subtable;\n".bytes
    + class_text(names, last)
}

spec fn Pos.text(self, names: [Name], before_first: [u8], before_second: [u8]) -> [u8] {
  before_first
    + name(names, @first)
    + before_second
    + name(names, @second)
    + [' ']
    + signed_decimal(@units)
    + ";\n".bytes
}

spec fn name(names: [Name], id: Int) -> [u8] {
  if names.get(id) is some(found) { found.bytes } else { [] }
}

// Whether OpenType finds this adjustment for the pair, and no other. It only looks in the first
// subtable that has the first glyph, so this asks the same of every one that does.
pub spec fn File.gives(self, first: Int, second: Int, adjustment: Int) -> Bool {
  if any line in @pairs { line.first == first and line.second == second } {
    return every line in @pairs {
      if line.first == first and line.second == second { line.units == adjustment }
    }
  }

  (adjustment == 0 or any lines in @subtables { @has_first(lines, first) })
    and every lines in @subtables {
      if @has_first(lines, first) { @subtable_gives(lines, first, second, adjustment) }
    }
}

pub spec fn File.has_first(self, lines: [Pos], first: Int) -> Bool {
  any line in lines { is_member(@firsts, line.first, first) }
}

pub spec fn File.subtable_gives(
  self,
  lines: [Pos],
  first: Int,
  second: Int,
  adjustment: Int,
) -> Bool {
  (adjustment == 0 or any line in lines { @applies(line, first, second) }) and every line in lines {
    if @applies(line, first, second) { line.units == adjustment }
  }
}

pub spec fn File.applies(self, line: Pos, first: Int, second: Int) -> Bool {
  is_member(@firsts, line.first, first) and is_member(@seconds, line.second, second)
}

// Whether the glyph is in a class that's named after `leader`.
pub spec fn is_member(classes: [[GlyphId]], leader: Int, glyph: Int) -> Bool {
  any members in classes {
    members.size > 0 and members[0] == leader and members.any(id => id == glyph)
  }
}
