// The table of adjustments: one value for each pair of classes, and exceptions for single pairs.
import masks
import ./font { GlyphId }
import ./grid { Grid }
import ./lanes { Lane, Row, lanes }

// A division of the glyphs into classes, for one side of a pair.
pub type Classes { pub readonly class_of: List<Size>, pub readonly members: List<List<GlyphId>> }

// Glyphs with the same label share a class. Classes are numbered in order of their first glyphs.
pub fn Classes.of(labels: [Size]) -> Classes {
  var numbers = Map<Size, Size>(), class_of = List<Size>(), members = List<List<GlyphId>>()
  for glyph, label in labels {
    class = numbers.get_or_insert(label, members.size)
    if class == members.size { members.push([]) }
    members[class].push(glyph)
    class_of.push(class)
  }

  Classes { class_of, members }
}

pub data Table<T> {
  firsts: Classes,
  seconds: Classes,
  cells: Grid<T>,  // a row for each first class, and a column for each second class
  exceptions: List<List<Exception>>,  // for each first glyph, in order of the second
}

pub data Exception { second: u32, adjustment: i32 }

pub fn Table.adjustment<T: Lane>(self, first: GlyphId, second: GlyphId) -> i32 {
  row = @exceptions[first]
  match row.get(row.partition_point(exception => exception.second < second)) {
    some(exception) if exception.second == second => exception.adjustment
    else => @cell(@firsts.class_of[first], @seconds.class_of[second])
  }
}

// The cells of up to 32 first classes, one in each lane, against each second class.
pub fn Table.class_strip<T: Lane>(self, classes: [Size]) -> List<Row<T>> {
  var strip = List<Row<T>>()
  @cells.turn(grid.picks_of(classes, @firsts.members.size), edit strip)
  strip
}

// The adjustments of up to 32 first glyphs, one in each lane, against each second glyph.
pub fn Table.strip<T: Lane>(self, firsts: [GlyphId]) -> List<Row<T>> {
  cells = @class_strip(firsts.map(first => @firsts.class_of[first]))
  var strip = @seconds.class_of.map(class => cells[class])
  for lane, first in firsts {
    for exception in @exceptions[first] {
      strip[Int(exception.second)][lane] = T.of(exception.adjustment)
    }
  }

  strip
}

pub fn Table.cell<T: Lane>(self, first_class: Size, second_class: Size) -> i32 {
  i32(@cells.strips[second_class / lanes][first_class][second_class % lanes].int())
}

// A cell of 0 isn't written down. The grid's fillers and spare lanes are all 0.
pub simd fn Table.class_pair_count<T: Lane>(self) -> Int {
  var count = 0
  for strip in @cells.strips {
    for row in strip { count += masks.bitmask_x32(k => row[k] != 0).count_ones() }
  }

  count
}

pub fn Table.exception_count<T: Lane>(self) -> Int { @exceptions.sum(row => row.size) }
