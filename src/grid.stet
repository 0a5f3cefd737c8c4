// A table of numbers that vector code can read along either of its sides.
import parallel
import ./lanes { Lane, Row, filled, lanes }

// Each strip has 32 of the `width` columns, one in each lane, and a Row for each of the grid's
// rows. After those it has one more, of filler, for `picks` that have nothing else to name.
pub data Grid<T> { width: Size, strips: List<List<Row<T>>> }

pub spec fn Grid.has_shape<T: Lane>(self, width: Int, height: Int) -> Bool {
  @width == width
    and @strips.size == (width + lanes - 1) / lanes
    and every strip in @strips { strip.size == height + 1 }
}

// The number at a place in the grid, or 0 outside it.
pub spec fn Grid.at<T: Lane>(self, column: Int, row: Int) -> T {
  is_inside = 0 <= column < @strips.size * lanes and 0 <= row < @strips[column / lanes].size
  if is_inside { @strips[column / lanes][row][column % lanes] } else { 0 }
}

// Which glyph of a pair, or which of its classes. The first picks a column, and the second a row.
pub type Side = first | second

// Some row numbers, one for each lane of a result.
pub type Picks = Row<u32>

pub fn picks_of(numbers: [Size], filler: Size) -> Picks {
  require numbers.size <= lanes
  claim every k in 0..numbers.size { result[k] == numbers[k] }

  var picks = [u32(filler); lanes]
  for k, number in numbers { picks[k] = u32(number) }
  picks
}

pub fn consecutive(first: Size) -> Picks {
  var picks = [u32(0); lanes]
  for k in 0..lanes { picks[k] = u32(first + k) }
  picks
}

// Makes `strip` the numbers of one side's 32 columns or rows from `block * lanes` onward. Even
// where that's a plain copy, it's quicker than reading the grid's memory out of order.
pub fn Grid.read_strip<T: Lane>(self, side: Side, block: Size, edit strip: List<Row<T>>) {
  if side is :second { return @turn(@block(block), edit strip) }
  strip.clear()
  strip.extend(@strips[block])
}

pub fn Grid.transposed<T: Lane>(self) -> Grid<T> {
  claim every width: Size, height: Size {
    if @has_shape(width, height) { result.has_shape(height, width) }
  }

  height = @strips[0].size - 1
  strips = parallel.filled_by(height.ceil_div(lanes), block => {
    var strip = List<Row<T>>()
    @turn(@block(block), edit strip)
    strip.truncate(@width + 1)
    strip
  })

  Grid { width: height, strips }
}

fn Grid.block<T: Lane>(self, number: Size) -> Picks {
  var picks = consecutive(number * lanes)
  for edit pick in picks { pick = min(pick, u32(@strips[0].size - 1)) }
  picks
}

// Makes `strip` a strip of the transposed grid: `strip[column][k]` is from row `picks[k]`.
pub simd fn Grid.turn<T: Lane>(self, picks: Picks, edit strip: List<Row<T>>) {
  claim strip.size == max(old strip.size, @strips.size * lanes + 1)
  claim every column in 0..min(@width, @strips.size * lanes) {
    every k in 0..lanes { strip[column][k] == @at(column, picks[k]) }
  }

  strip.grow_to(@strips.size * lanes + 1, filled<T>(0))
  for i, rows in @strips {
    invariant every column in 0..i * lanes {
      every k in 0..lanes { strip[column][k] == @at(column, picks[k]) }
    }

    if @strips.get(i + 2) is some(later) {
      for pick in picks { later.prefetch(Int(pick)) }
    }

    edit tile = strip[i * lanes..i * lanes + lanes]
    transpose<T>(
      k => rows[Int(picks[k])],
      (k, row) => {
        invariant every column in 0..k {
          every lane in 0..lanes { tile[column][lane] == @at(i * lanes + column, picks[lane]) }
        }

        tile[k] = row
      },
    )
  }

  strip[@width] = @strips[0][@strips[0].size - 1]
}

// Takes a strip's lanes apart. Lane k's line is `lines.chunk(k, picks.size)`, and has that lane's
// numbers from the rows that `picks` names.
pub simd fn separate<T: Lane>(strip: [Row<T>], picks: [Picks], edit lines: [Row<T>]) {
  require lines.size == lanes * picks.size

  for i, rows in picks {
    transpose<T>(k => strip[Int(rows[k])], (k, row) => { lines[k * picks.size + i] = row })
  }
}

// Five rounds of interleaving transpose 32 rows. They go in two stages, to stay in registers.
pub inline fn transpose<T: Lane>(load: fn(Size) -> Row<T>, store: fn(Int, Row<T>)) {
  halfway = shuffle_by_eights(load)
  for group in 0..8 {
    var rows = [filled<T>(0); 4]
    for i in 0..4 { rows[i] = halfway[group + 8 * i] }
    mixed = interleave_twice(rows)
    for i in 0..4 { store(4 * group + i, mixed[i]) }
  }
}

inline fn shuffle_by_eights<T: Lane>(load: fn(Size) -> Row<T>) -> [Row<T>; lanes] {
  claim every i in 0..lanes {
    every k in 0..lanes { result[i][k] == load(i / 8 + k % 8 * 4)[i % 8 * 4 + k / 8] }
  }

  var halfway = [filled<T>(0); lanes]
  for group in 0..4 {
    invariant every i in 0..8 * group {
      every k in 0..lanes { halfway[i][k] == load(i / 8 + k % 8 * 4)[i % 8 * 4 + k / 8] }
    }

    var rows = [filled<T>(0); 8]
    for i in 0..8 { rows[i] = load(group + 4 * i) }
    mixed = interleave_thrice(rows)
    for i in 0..8 { halfway[8 * group + i] = mixed[i] }
  }

  halfway
}

inline fn interleave_twice<T: Lane>(rows: [Row<T>; 4]) -> [Row<T>; 4] {
  claim every i in 0..4 {
    every k in 0..lanes { result[i][k] == rows[k % 4][i * 8 + k / 4] }
  }

  interleave(interleave(rows))
}

inline fn interleave_thrice<T: Lane>(rows: [Row<T>; 8]) -> [Row<T>; 8] {
  claim every i in 0..8 {
    every k in 0..lanes { result[i][k] == rows[k % 8][i * 4 + k / 8] }
  }

  interleave(interleave(interleave(rows)))
}

// Shuffles the first half of the numbers with the second, like a deck of cards.
inline fn interleave<T: Lane, n>(rows: [Row<T>; n]) -> [Row<T>; n] {
  claim every i in 0..n {
    every k in 0..lanes {
      result[i][k] == rows[i / 2 + k % 2 * (n / 2)][i % 2 * 16 + k / 2]
    }
  }

  var mixed = rows
  for i in 0..n / 2 {
    (a, b) = (rows[i], rows[i + n / 2])
    for k in 0..lanes {
      mixed[2 * i][k] = if k % 2 == 0 { a[k / 2] } else { b[k / 2] }
    }

    for k in 0..lanes {
      mixed[2 * i + 1][k] = if k % 2 == 0 { a[16 + k / 2] } else { b[16 + k / 2] }
    }
  }

  mixed
}
