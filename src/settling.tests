import ./goals { Goal }
import ./helpers { about, any_code, between, goal_of }
import ./plain

// The other lanes have fillers.
fn settled(codes: [i16], tolerance: i16) -> (Int, Int) {
  var stack = Stack(Tolerance<i16>(tolerance))
  for code in codes {
    var row = [filler<i16>(); lanes]
    row[3] = code
    stack.push(row)
  }

  (together, apart) = (stack.settle_together(), stack.settle_lanes())
  expect together.value == apart.value[3] and together.entries == apart.entries[3]
  (together.value, together.entries)
}

test "a cell takes the mean of its pairs, as far as they allow it" {
  expect settled([about(20, 9), about(26, 9), about(90, 9)], 9) == (23, 2)
  expect settled([about(20, 9), goals.about<i16>(26, 25, 9)], 9) == (25, 1)
  expect settled([about(5, 9), about(8, 9)], 9) == (0, 0)
  expect settled([about(-20, 9), about(-23, 9)], 9) == (-21, 1)
}

test "no value would take fewer entries than the one that a cell settles on" (size: u8) {
  tolerance = between(0, 3)
  codes = List.filled_by(size % 12, _ => any_code<i16>(0, 9, tolerance))
  entries = List.filled_by(27, i => {
    codes.count(code => not goal_of(code, tolerance).allows(i32(i - 13))) + Int(i != 13)
  })

  (value, fewest) = settled(codes, i16(tolerance))
  expect fewest == entries.min() and fewest == entries[value + 13]
}

fn expect_plain_cells<T: Lane>(size: Int, scale: Int) {
  tolerance = between(0, 6) * scale
  var stack = Stack(Tolerance<T>(tolerance)), cells = List.filled(lanes, List<Goal>())
  kinds = List.filled_by(lanes, _ => (between(-20, 20) * scale, between(0, 20) * scale))
  for _ in 0..size {
    var row = [filler<T>(); lanes]
    for k, (middle, spread) in kinds {
      if between(0, 31) < k and k % 4 == 0 { continue }
      row[k] = any_code<T>(middle, spread, tolerance)
      cells[k].push(goal_of(row[k], tolerance))
    }

    stack.push(row)
  }

  if size < 9 {
    together = stack.settle_together()
    expect (i32(together.value.int()), together.entries) == plain.settle(cells.flatten())
  }

  all = stack.settle_lanes()
  for k, cell in cells {
    expect (i32(all.value[k].int()), Int(all.entries[k])) == plain.settle(cell)
    expect all.pairs[k] == cell.size
    for goal in cell {
      for value in [goal.low, goal.high] {
        count = cell.count(other => other.allows(value))
        expect count <= all.suited[k]
        expect all.low[k].int() <= value <= all.high[k].int() or count <= cell.size - all.suited[k]
      }
    }
  }
}

test "every lane is settled as the plain version settles it" (_seed: u8) {
  size = each(1, 2, 3, 5, 8, 33, small_cell, small_cell + 1)
  expect_plain_cells<i16>(size, 1)
  expect_plain_cells<i32>(size, 800)
}

test "the largest sum of a cell's ideals fits in a lane" {
  codes = [goals.exactly<i16>(192)].list() + List.filled(small_cell - 1, about(255, 63))
  expect settled(codes, 63) == (192, 1)
}
