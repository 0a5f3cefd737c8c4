// The table of adjustments: one value for each pair of classes, and exceptions for single pairs.
import masks
import ./font { GlyphId }
import ./grid { Grid }
import ./lanes { Lane, Row, lanes }

// A division of the glyphs into classes, for one side of a pair.
pub type Classes { pub readonly class_of: List<Size>, pub readonly members: List<List<GlyphId>> }
  // Each glyph is listed in its own class and in no other, and no class is empty.
  claim every glyph, class in @class_of { class < @members.size and @members[class].has(glyph) }
  claim every class, glyphs in @members {
    glyphs.size > 0
      and every glyph in glyphs { glyph < @class_of.size and @class_of[glyph] == class }
  }

// Glyphs with the same label share a class. Classes are numbered in order of their first glyphs.
pub fn Classes.of(labels: [Size]) -> Classes {
  claim result.class_of.size == labels.size

  var numbers = Map<Size, Size>(), class_of = List<Size>(), members = List<List<GlyphId>>()
  for glyph, label in labels {
    class = numbers.get_or_insert(label, members.size)
    if class == members.size { members.push([]) }
    members[class].push(glyph)
    class_of.push(class)
  }

  Classes { class_of, members }
}

pub data Table<T> {
  firsts: Classes,
  seconds: Classes,
  cells: Grid<T>,  // a row for each first class, and a column for each second class
  exceptions: List<List<Exception>>,  // for each first glyph, in order of the second
}

pub data Exception { second: u32, adjustment: i32 }

// Whether the table is for a font of this many glyphs, and has no two exceptions for one pair.
pub spec fn Table.covers<T: Lane>(self, glyph_count: Int) -> Bool {
  @firsts.class_of.size == glyph_count
    and @seconds.class_of.size == glyph_count
    and @exceptions.size == glyph_count
    and @cells.has_shape(@seconds.members.size, @firsts.members.size)
    and every row in @exceptions { is_in_order(row, glyph_count) }
}

// Whether the second glyphs rise, and are all below `end`.
pub spec fn is_in_order(row: [Exception], end: Int) -> Bool {
  every j in 0..row.size {
    row[j].second < end and every i in 0..j { row[i].second < row[j].second }
  }
}

// What the table gives a pair: its exception if it has one, and otherwise its classes' cell.
pub spec fn Table.value<T: Lane>(self, first: Int, second: Int) -> Int {
  row = @exceptions.get(first) else return 0
  listed(row, second) else @class_value(first, second)
}

pub spec fn Table.class_value<T: Lane>(self, first: Int, second: Int) -> Int {
  first_class = @firsts.class_of.get(first) else return 0
  second_class = @seconds.class_of.get(second) else return 0
  @cells.at(second_class, first_class).int()
}

pub spec fn listed(row: [Exception], second: Int) -> Int? {
  claim if result is some(units) {
    any exception in row { exception.second == second and exception.adjustment == units }
  } else {
    every exception in row { exception.second != second }
  }

  if row.size == 0 { return none }
  last = row[row.size - 1]
  if last.second == second { Int(last.adjustment) } else { listed(row[..row.size - 1], second) }
}

pub fn Table.adjustment<T: Lane>(self, first: GlyphId, second: GlyphId) -> i32 {
  claim if @covers(@exceptions.size) { result == @value(first, second) }

  row = @exceptions[first]
  match row.get(row.partition_point(exception => exception.second < second)) {
    some(exception) if exception.second == second => exception.adjustment
    else => @cell(@firsts.class_of[first], @seconds.class_of[second])
  }
}

// The cells of up to 32 first classes, one in each lane, against each second class.
pub fn Table.class_strip<T: Lane>(self, classes: [Size]) -> List<Row<T>> {
  claim result.size > @cells.strips.size * lanes
  claim every column in 0..min(@cells.width, @cells.strips.size * lanes) {
    every k in 0..min(classes.size, lanes) { result[column][k] == @cells.at(column, classes[k]) }
  }

  var strip = List<Row<T>>()
  @cells.turn(grid.picks_of(classes, @firsts.members.size), edit strip)
  strip
}

// The adjustments of up to 32 first glyphs, one in each lane, against each second glyph.
pub fn Table.strip<T: Lane>(self, firsts: [GlyphId]) -> List<Row<T>> {
  claim result.size == @seconds.class_of.size, firsts.size <= lanes
  claim if @covers(result.size) {
    every second in 0..result.size {
      every k in 0..firsts.size { result[second][k].int() == @value(firsts[k], second) }
    }
  }

  cells = @class_strip(firsts.map(first => @firsts.class_of[first]))
  var strip = @seconds.class_of.map(class => cells[class])
  for lane, first in firsts {
    invariant if @covers(strip.size) {
      every second in 0..strip.size {
        every k in 0..firsts.size {
          strip[second][k].int()
            == if k < lane { @value(firsts[k], second) } else { @class_value(firsts[k], second) }
        }
      }
    }

    write_lane(edit strip, lane, @exceptions[first])
  }

  strip
}

// Writes one glyph's exceptions over its lane, and leaves the rest of the strip alone.
pub inline fn write_lane<T: Lane>(edit strip: [Row<T>], lane: Size, row: [Exception]) {
  claim every second in 0..strip.size {
    every k in 0..lanes {
      before = (old strip)[second][k].int()
      strip[second][k].int() == if k == lane { listed(row, second) else before } else { before }
    }
  }

  for exception in row {
    strip[Int(exception.second)][lane] = T.of(exception.adjustment)
  }
}

pub fn Table.cell<T: Lane>(self, first_class: Size, second_class: Size) -> i32 {
  i32(@cells.strips[second_class / lanes][first_class][second_class % lanes].int())
}

// A cell of 0 isn't written down. The grid's fillers and spare lanes are all 0.
pub simd fn Table.class_pair_count<T: Lane>(self) -> Int {
  var count = 0
  for strip in @cells.strips {
    for row in strip { count += masks.bitmask_x32(k => row[k] != 0).count_ones() }
  }

  count
}

pub fn Table.exception_count<T: Lane>(self) -> Int { @exceptions.sum(row => row.size) }

pub fn Table.entry_count<T: Lane>(self) -> Int { @class_pair_count() + @exception_count() }

// The line that follows the warnings.
pub fn Table.summary<T: Lane>(self) -> Text {
  "glyphs: {@firsts.class_of.size}, "
    + "classes: {@firsts.members.size} by {@seconds.members.size}, "
    + "class pairs: {@class_pair_count()}, exceptions: {@exception_count()}"
}
