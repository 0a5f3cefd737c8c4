// Gives each pair of classes its value, and lists the pairs that it doesn't suit.
//
// Any classes will do, since a pair that its cell doesn't suit becomes an exception. Poor classes
// only make the table longer.
import masks
import parallel
import ./font { GlyphId, ids_below }
import ./goals { Goals }
import ./grid { Grid }
import ./kerning { Classes, Exception, Table, is_in_order, listed }
import ./lanes { Lane, Row, filled, lanes }
import ./layout { Layout, Piece, small_class }
import ./settling { Stack }

// A table whose exceptions have been counted, but not listed.
pub type Draft<T: Lane> {
  pub readonly firsts: Classes,
  pub readonly seconds: Classes,
  pub readonly cells: Grid<T>,  // a column for each first class, and a row for each second class
  pub readonly entries: Int,
}
  claim @cells.has_shape(@firsts.members.size, @seconds.members.size)

// What every job needs to know about the first classes.
data Firsts { classes: read Classes, large: [Piece], small: Layout }

// The cells of some second classes. Each has a line of Rows, with a lane for each first class.
data Settled<T> { lines: List<Row<T>>, entries: Int }

pub fn draft<T: Lane>(wanted: Goals<T>, take firsts: Classes, take seconds: Classes) -> Draft<T> {
  (cells, entries) = settle_cells(wanted, firsts, seconds)
  Draft { firsts, seconds, cells, entries }
}

fn settle_cells<T: Lane>(wanted: Goals<T>, firsts: Classes, seconds: Classes) -> (Grid<T>, Int) {
  claim result.0.has_shape(firsts.members.size, seconds.members.size)

  (first_pieces, second_pieces) = (layout.by_size(firsts), layout.by_size(seconds))
  (large_firsts, small_firsts) = split_by_size(first_pieces)
  across = Firsts { classes: firsts, large: large_firsts, small: Layout.of(small_firsts, firsts) }

  (large, small) = split_by_size(second_pieces)
  jobs = large.chunks(1).list() + small.chunks(lanes).list()
  results = parallel.map(jobs, pieces => {
    if pieces[0].glyphs.size > small_class {
      settle_large_class(wanted, across, pieces[0].glyphs)
    } else {
      settle_small_classes(wanted, firsts, pieces)
    }
  })

  cells = gather(jobs, results, firsts.members.size, seconds.members.size)
  (cells, results.sum(result => result.entries))
}

// Puts each job's lines in the rows of its second classes.
fn gather<T: Lane>(jobs: [[Piece]], results: [Settled<T>], width: Size, height: Size) -> Grid<T> {
  claim result.has_shape(width, height)

  length = width.ceil_div(lanes)
  strips = parallel.filled_by(length, i => {
    var strip = List.filled(height + 1, filled<T>(0))
    for job, pieces in jobs {
      for k, piece in pieces { strip[piece.class] = results[job].lines[k * length + i] }
    }

    strip
  })

  Grid { width, strips }
}

fn split_by_size(pieces: [Piece]) -> ([Piece], [Piece]) {
  count = pieces.partition_point(piece => piece.glyphs.size > small_class)
  (pieces[..count], pieces[count..])
}

// The codes of up to 32 second glyphs, one in each lane, against each first glyph.
fn strip_of_seconds<T: Lane>(wanted: Goals<T>, seconds: [GlyphId]) -> List<Row<T>> {
  var strip = List<Row<T>>()
  wanted.codes.turn(grid.picks_of(seconds, wanted.codes.width), edit strip)
  strip
}

// Each lane has one of these second classes, the largest of which comes first.
simd fn settle_small_classes<T: Lane>(
  wanted: Goals<T>,
  firsts: Classes,
  seconds: [Piece],
) -> Settled<T> {
  layers = List.filled_by(seconds[0].glyphs.size, depth => {
    strip_of_seconds(wanted, seconds.filter_map(piece => piece.glyphs.get(depth)))
  })

  length = firsts.members.size.ceil_div(lanes)
  var stack = Stack(wanted.tolerance)
  var values = List.filled(length * lanes, filled<T>(0))
  var entries = 0
  for class, members in firsts.members {
    stack.clear()
    for layer in layers {
      for first in members { stack.push(layer[first]) }
    }

    cells = stack.settle_lanes()
    values[class] = cells.value
    entries += total(cells.entries)
  }

  var lines = List.filled(length * lanes, filled<T>(0))
  grid.separate(values, List.filled_by(length, i => grid.consecutive(i * lanes)), edit lines)
  Settled { lines, entries }
}

// The lanes have the members of this second class when the first class is large too. Otherwise they
// have a group of first classes.
simd fn settle_large_class<T: Lane>(
  wanted: Goals<T>,
  firsts: Firsts,
  seconds: [GlyphId],
) -> Settled<T> {
  layers = seconds.chunks(lanes).map(members => strip_of_seconds(wanted, members))
  class_count = firsts.classes.members.size
  var stack = Stack(wanted.tolerance), entries = 0
  var line = List.filled(class_count.ceil_div(lanes), filled<T>(0))
  for piece in firsts.large {
    stack.clear()
    for layer in layers {
      for first in piece.glyphs { stack.push(layer[first]) }
    }

    cell = stack.settle_together()
    line[piece.class / lanes][piece.class % lanes] = cell.value
    entries += cell.entries
  }

  var members = List.filled(small_class * lanes, filled<T>(0)), slot: Size = 0
  for group, classes in firsts.small.groups {
    depth = firsts.small.group_of_slot[slot..].partition_point(other => other == group)
    stack.clear()
    for i, layer in layers {
      grid.separate(layer, firsts.small.slots[slot..slot + depth], edit members[..depth * lanes])
      stack.extend(members[..depth * min(seconds.size - i * lanes, lanes)])
    }

    cells = stack.settle_lanes()
    for k, class in classes {
      if class < class_count {
        line[Int(class) / lanes][Int(class) % lanes] = cells.value[k]
      }
    }

    entries += total(cells.entries)
    slot += depth
  }

  Settled { lines: line, entries }
}

inline fn total(counts: Row<i32>) -> Int {
  var sum = 0
  for k in 0..lanes { sum += counts[k] }
  sum
}

// Whether the table gives every pair an adjustment that its goal allows.
pub spec fn meets<T: Lane>(packed: Table<T>, wanted: Goals<T>) -> Bool {
  packed.covers(wanted.codes.width) and every first in 0..wanted.codes.width {
    every second in 0..wanted.codes.width {
      wanted.range(first, second).has(packed.value(first, second))
    }
  }
}

pub fn Draft.finish<T: Lane>(take self, wanted: Goals<T>) -> Table<T> {
  require @firsts.class_of.size == wanted.codes.width, @seconds.class_of.size == wanted.codes.width
  claim meets(result, wanted)

  cells = @cells.transposed()
  Draft { firsts, seconds, .. } = take self
  var packed = Table { firsts, seconds, cells, exceptions: [] }
  packed.exceptions = all_exceptions(packed, wanted)
  packed
}

// Gives every pair exactly its ideal, with each glyph in classes of its own.
pub fn ideal_table<T: Lane>(wanted: Goals<T>) -> Table<T> {
  claim meets(result, wanted)

  alone = Classes.of(ids_below(wanted.codes.width))
  count = alone.members.size
  strips = parallel.filled_by(count.ceil_div(lanes), i => ideals_in(wanted, i, count))
  cells = Grid { width: count, strips }.transposed()
  var packed = Table { firsts: alone, seconds: alone, cells, exceptions: [] }

  // This finds none, but it's what the claim rests on, as in any other table.
  packed.exceptions = all_exceptions(packed, wanted)
  packed
}

simd fn ideals_in<T: Lane>(wanted: Goals<T>, strip: Size, height: Size) -> List<Row<T>> {
  claim result.size == height + 1

  var ideals = List.filled(height + 1, filled<T>(0))
  for second in 0..height {
    codes = wanted.codes.strips[strip][second]
    for k in 0..lanes {
      ideals[second][k] = goals.decode(codes[k], wanted.tolerance.units).ideal
    }
  }

  ideals
}

// Whether a first glyph's pairs before `end` all meet their goals, given these exceptions.
spec fn mends<T: Lane>(
  row: [Exception],
  packed: Table<T>,
  wanted: Goals<T>,
  first: Int,
  end: Int,
) -> Bool {
  is_in_order(row, end) and every second in 0..end {
    wanted.range(first, second).has(listed(row, second) else packed.class_value(first, second))
  }
}

fn all_exceptions<T: Lane>(packed: Table<T>, wanted: Goals<T>) -> List<List<Exception>> {
  proved require packed.cells.has_shape(packed.seconds.members.size, packed.firsts.members.size)
  claim result.size == packed.firsts.class_of.size
  claim every first, row in result {
    mends(row, packed, wanted, first, packed.seconds.class_of.size)
  }

  glyph_count = packed.firsts.class_of.size
  found = parallel.filled_by(glyph_count.ceil_div(lanes), i => find_exceptions(packed, wanted, i))
  var all = List<List<Exception>>()
  for i, rows in take found {
    invariant all.size == min(i * lanes, glyph_count)

    all.append(rows)
  }

  all
}

// Returns the exceptions of each first glyph in one strip.
simd fn find_exceptions<T: Lane>(
  packed: Table<T>,
  wanted: Goals<T>,
  strip: Size,
) -> List<List<Exception>> {
  proved require packed.cells.has_shape(packed.seconds.members.size, packed.firsts.members.size)
  claim result.size == min(packed.firsts.class_of.size - strip * lanes, lanes)
  claim every k, row in result {
    mends(row, packed, wanted, strip * lanes + k, packed.seconds.class_of.size)
  }

  classes = packed.firsts.class_of.chunk_up_to(strip, lanes)
  cells = packed.class_strip(classes)
  var found = classes.map(_ => List<Exception>())
  for second, class in packed.seconds.class_of {
    invariant every k, row in found { mends(row, packed, wanted, strip * lanes + k, second) }

    (codes, values) = (wanted.codes.strips[strip][second], cells[class])

    add_exceptions(edit found, u32(second), codes, values, wanted.tolerance.units)
  }

  for edit row in found { row.shrink_to_fit() }
  found
}

// Gives a pair its ideal as an exception, in each lane whose goal doesn't allow its value.
inline fn add_exceptions<T: Lane>(
  edit found: [List<Exception>],
  second: u32,
  codes: Row<T>,
  values: Row<T>,
  tolerance: T,
) {
  require found.size <= lanes
  claim every k in 0..found.size {
    found[k] == (old found)[k] + exception_for(second, codes[k], values[k], tolerance)
  }

  var ideals = filled<T>(0)
  for k in 0..lanes { ideals[k] = goals.decode(codes[k], tolerance).ideal }
  in_use = (u64(1) << found.size) - 1
  var missed =
    in_use & ~u64(masks.bitmask_x32(k => goals.decode(codes[k], tolerance).allows(values[k])))
  prove every k in 0..64 {
    has_bit(missed, k)
      == (k < found.size and not goals.range_of(codes[k], tolerance.int()).has(values[k].int()))
  }

  spec all_missed = missed
  while missed != 0 {
    invariant every k in 0..64 {
      if has_bit(missed, k) { has_bit(all_missed, k) }
    }

    invariant every k in 0..found.size {
      if has_bit(missed, k) {
        found[k] == (old found)[k]
      } else {
        found[k] == (old found)[k] + exception_for(second, codes[k], values[k], tolerance)
      }
    }

    k = masks.first_set_bit(missed)
    found[k].push(Exception { second, adjustment: i32(ideals[k].int()) })
    missed = masks.clear_first_set_bit(missed)
  }
}

spec fn exception_for<T: Lane>(second: u32, code: T, value: T, tolerance: T) -> [Exception] {
  range = goals.range_of(code, tolerance.int())
  if range.has(value.int()) { [] } else { [Exception { second, adjustment: i32(range.ideal) }] }
}
