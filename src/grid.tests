import sim

// Each number is 100 times its row, plus its column. The filler is -1.
fn numbered<T: Lane>(width: Size, height: Size) -> Grid<T> {
  strips = List.filled_by(width.ceil_div(lanes), i => {
    var rows = List.filled(height + 1, filled<T>(-1))
    for row in 0..height {
      for k in 0..lanes { rows[row][k] = T.of(100 * row + i * lanes + k) }
    }

    rows
  })

  Grid { width, strips }
}

fn expect_turned<T: Lane>(width: Size) {
  rows = List.filled_by(20, _ => Size(Sim.below(50)))
  var strip = List<Row<T>>()
  numbered<T>(width, 50).turn(picks_of(rows, 50), edit strip)
  for column in 0..width {
    expect strip[column].map(n => n.int())
      == rows.map(row => 100 * row + column) + List.filled(12, -1)
  }

  expect strip[width] == filled<T>(-1)
}

test "any rows can be turned into a strip" (_seed: u8) {
  width = each(1, 32, 33, 70)
  expect_turned<i16>(width)
  expect_turned<i32>(width)
}

test "a grid that's transposed twice is as it was" {
  (width, height) = (each(1, 32, 33), each(1, 32, 65))
  once = numbered<i16>(width, height).transposed()
  expect once.width == height and once.strips[0][width - 1][0] == width - 1
  twice = once.transposed()
  for row in 0..height {
    for column in 0..width {
      expect twice.strips[column / lanes][row][column % lanes] == 100 * row + column
    }
  }
}

test "a strip's lanes can be taken apart in any order" (_seed: u8) {
  rows = List.filled_by(2 * lanes, _ => Size(Sim.below(50)))
  var lines = List.filled(2 * lanes, filled<i16>(0))
  separate(
    numbered<i16>(lanes, 50).strips[0],
    rows.chunks(lanes).map(part => picks_of(part, 0)),
    edit lines,
  )
  for k in 0..lanes {
    expect lines.chunk(k, 2).flat_map(line => line.map(n => Int(n)))
      == rows.map(row => 100 * row + k)
  }
}
