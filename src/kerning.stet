// The table of adjustments: one value for each pair of classes, and exceptions for single pairs.
import ./font { GlyphId }
import ./lanes { Lane, Row, filled }

// A division of the glyphs into classes, for one side of a pair.
pub type Classes { pub readonly class_of: List<Size>, pub readonly members: List<List<GlyphId>> }

// Glyphs with the same label share a class. Classes are numbered in order of their first glyphs.
pub fn Classes.of(labels: [Size]) -> Classes {
  var numbers = Map<Size, Size>(), class_of = List<Size>(), members = List<List<GlyphId>>()
  for glyph, label in labels {
    class = numbers.get_or_insert(label, members.size)
    if class == members.size { members.push([]) }
    members[class].push(glyph)
    class_of.push(class)
  }

  Classes { class_of, members }
}

pub data Table {
  firsts: Classes,
  seconds: Classes,
  cells: List<List<i32>>,             // `cells[first class][second class]`
  exceptions: List<List<Exception>>,  // for each first glyph, in order of the second
}

pub data Exception { second: u32, adjustment: i32 }

pub fn Table.adjustment(self, first: GlyphId, second: GlyphId) -> i32 {
  row = @exceptions[first]
  match row.get(row.partition_point(exception => exception.second < second)) {
    some(exception) if exception.second == second => exception.adjustment
    else => @cell(first, second)
  }
}

// The cells of up to 32 first classes, one in each lane, against each second class.
pub fn Table.class_strip<T: Lane>(self, classes: [Size]) -> List<Row<T>> {
  var strip = List.filled(@seconds.members.size, filled<T>(0))
  for lane, first in classes {
    for second, cell in @cells[first] { strip[second][lane] = T.of(cell) }
  }

  strip
}

// The adjustments of up to 32 first glyphs, one in each lane, against each second glyph.
pub fn Table.strip<T: Lane>(self, firsts: [GlyphId]) -> List<Row<T>> {
  cells = @class_strip<T>(firsts.map(first => @firsts.class_of[first]))
  var strip = @seconds.class_of.map(class => cells[class])
  for lane, first in firsts {
    for exception in @exceptions[first] {
      strip[Int(exception.second)][lane] = T.of(exception.adjustment)
    }
  }

  strip
}

fn Table.cell(self, first: GlyphId, second: GlyphId) -> i32 {
  @cells[@firsts.class_of[first]][@seconds.class_of[second]]
}

// A cell of 0 isn't written down.
pub fn Table.class_pair_count(self) -> Int { @cells.sum(row => row.count(cell => cell != 0)) }

pub fn Table.exception_count(self) -> Int { @exceptions.sum(row => row.size) }
