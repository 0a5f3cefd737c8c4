// Gives each pair of classes its value, and lists the pairs that it doesn't suit.
//
// Any classes will do, since a pair that its cell doesn't suit becomes an exception. Poor classes
// only make the table longer.
import masks
import parallel
import ./font { GlyphId }
import ./goals { Goals }
import ./grid { Grid }
import ./kerning { Classes, Exception, Table }
import ./lanes { Lane, Row, filled, lanes }
import ./layout { Layout, Piece, small_class }
import ./settling { Stack }

// A table whose exceptions have been counted, but not listed.
pub data Draft<T> {
  firsts: Classes,
  seconds: Classes,
  cells: Grid<T>,  // a column for each first class, and a row for each second class
  entries: Int,
}

// What every job needs to know about the first classes.
data Firsts { classes: read Classes, large: [Piece], small: Layout }

// The cells of some second classes. Each has a line of Rows, with a lane for each first class.
data Settled<T> { lines: List<Row<T>>, entries: Int }

pub fn draft<T: Lane>(wanted: Goals<T>, take firsts: Classes, take seconds: Classes) -> Draft<T> {
  (cells, entries) = settle_cells(wanted, firsts, seconds)
  Draft { firsts, seconds, cells, entries }
}

fn settle_cells<T: Lane>(wanted: Goals<T>, firsts: Classes, seconds: Classes) -> (Grid<T>, Int) {
  (first_pieces, second_pieces) = (layout.by_size(firsts), layout.by_size(seconds))
  (large_firsts, small_firsts) = split_by_size(first_pieces)
  across = Firsts { classes: firsts, large: large_firsts, small: Layout.of(small_firsts, firsts) }

  (large, small) = split_by_size(second_pieces)
  jobs = large.chunks(1).list() + small.chunks(lanes).list()
  results = parallel.map(jobs, pieces => {
    if pieces[0].glyphs.size > small_class {
      settle_large_class(wanted, across, pieces[0].glyphs)
    } else {
      settle_small_classes(wanted, firsts, pieces)
    }
  })

  length = firsts.members.size.ceil_div(lanes)
  strips = parallel.filled_by(length, i => {
    var strip = List.filled(seconds.members.size + 1, filled<T>(0))
    for job, pieces in jobs {
      for k, piece in pieces { strip[piece.class] = results[job].lines[k * length + i] }
    }

    strip
  })

  (Grid { width: firsts.members.size, strips }, results.sum(result => result.entries))
}

fn split_by_size(pieces: [Piece]) -> ([Piece], [Piece]) {
  count = pieces.partition_point(piece => piece.glyphs.size > small_class)
  (pieces[..count], pieces[count..])
}

fn turned<T: Lane>(wanted: Goals<T>, seconds: [GlyphId]) -> List<Row<T>> {
  var strip = List<Row<T>>()
  wanted.codes.turn(grid.picks_of(seconds, wanted.codes.width), edit strip)
  strip
}

// Each lane has one of these second classes, the largest of which comes first.
simd fn settle_small_classes<T: Lane>(
  wanted: Goals<T>,
  firsts: Classes,
  seconds: [Piece],
) -> Settled<T> {
  layers = List.filled_by(seconds[0].glyphs.size, depth => {
    turned(wanted, seconds.filter_map(piece => piece.glyphs.get(depth)))
  })

  length = firsts.members.size.ceil_div(lanes)
  var stack = Stack(wanted.tolerance)
  var values = List.filled(length * lanes, filled<T>(0))
  var entries = 0
  for class, members in firsts.members {
    stack.clear()
    for layer in layers {
      for first in members { stack.push(layer[first]) }
    }

    cells = stack.settle_lanes()
    values[class] = cells.value
    entries += total(cells.entries)
  }

  var lines = List.filled(length * lanes, filled<T>(0))
  grid.separate(values, List.filled_by(length, i => grid.consecutive(i * lanes)), edit lines)
  Settled { lines, entries }
}

// The lanes have the members of this second class when the first class is large too. Otherwise they
// have a group of first classes.
simd fn settle_large_class<T: Lane>(
  wanted: Goals<T>,
  firsts: Firsts,
  seconds: [GlyphId],
) -> Settled<T> {
  layers = seconds.chunks(lanes).map(members => turned(wanted, members))
  class_count = firsts.classes.members.size
  var stack = Stack(wanted.tolerance), entries = 0
  var line = List.filled(class_count.ceil_div(lanes), filled<T>(0))
  for piece in firsts.large {
    stack.clear()
    for layer in layers {
      for first in piece.glyphs { stack.push(layer[first]) }
    }

    cell = stack.settle_together()
    line[piece.class / lanes][piece.class % lanes] = cell.value
    entries += cell.entries
  }

  var members = List.filled(small_class * lanes, filled<T>(0)), slot: Size = 0
  for group, classes in firsts.small.groups {
    depth = firsts.small.group_of_slot[slot..].partition_point(other => other == group)
    stack.clear()
    for i, layer in layers {
      grid.separate(layer, firsts.small.slots[slot..slot + depth], edit members[..depth * lanes])
      stack.extend(members[..depth * min(seconds.size - i * lanes, lanes)])
    }

    cells = stack.settle_lanes()
    for k, class in classes {
      if class < class_count {
        line[Int(class) / lanes][Int(class) % lanes] = cells.value[k]
      }
    }

    entries += total(cells.entries)
    slot += depth
  }

  Settled { lines: line, entries }
}

inline fn total(counts: Row<i32>) -> Int {
  var sum = 0
  for k in 0..lanes { sum += counts[k] }
  sum
}

pub fn Draft.finish<T: Lane>(take self, wanted: Goals<T>) -> Table<T> {
  cells = @cells.transposed()
  var packed = Table { firsts: take @firsts, seconds: take @seconds, cells, exceptions: [] }
  found = parallel.filled_by(wanted.codes.strips.size, i => find_exceptions(packed, wanted, i))
  for rows in take found { packed.exceptions.append(rows) }
  packed
}

// Returns the exceptions of each first glyph in one strip.
simd fn find_exceptions<T: Lane>(
  packed: Table<T>,
  wanted: Goals<T>,
  strip: Size,
) -> List<List<Exception>> {
  classes = packed.firsts.class_of.chunk_up_to(strip, lanes)
  cells = packed.class_strip(classes)
  in_use = u64.max_value() >> (64 - classes.size)
  var found = classes.map(_ => List<Exception>())
  for second, class in packed.seconds.class_of {
    (codes, values) = (wanted.codes.strips[strip][second], cells[class])
    var ideals = filled<T>(0)
    for k in 0..lanes { ideals[k] = goals.decode(codes[k], wanted.tolerance).ideal }
    var missed = in_use
      & ~u64(masks.bitmask_x32(k => goals.decode(codes[k], wanted.tolerance).allows(values[k])))
    while missed != 0 {
      k = masks.first_set_bit(missed)
      found[k].push(Exception { second: u32(second), adjustment: i32(ideals[k].int()) })
      missed = masks.clear_first_set_bit(missed)
    }
  }

  for edit row in found { row.shrink_to_fit() }
  found
}
