// Why the vector code finds the plain gap.
part of measure

// Whether the rows of a pair that are less than the clearance apart are just those within `reach`.
spec fn is_reach(reach: Int, pair: Neighbors) -> Bool {
  every y1 in lowest_row(pair.first)..pair.first.top {
    every y2 in lowest_row(pair.second)..pair.second.top {
      is_near(y1, y2, pair.pixel, pair.clearance) == (y2 - reach <= y1 <= y2 + reach)
    }
  }
}

// One lane's edge at any height, in font units.
spec fn lane_at<T: Lane>(shapes: Profile<Row<T.Edge>>, k: Int, y: Int) -> Int {
  i = y.floor_div(tier_rows) - shapes.bottom
  if 0 <= i < shapes.tiers.size and 0 <= k < lanes {
    units_of<T>(shapes.tiers[i][y.floor_mod(tier_rows)][k])
  } else {
    blank_units<T>()
  }
}

spec fn has_right<T: Lane>(rights: Profile<Row<T.Edge>>, k: Int, glyph: Glyph, pixel: Int) -> Bool {
  every y: Int {
    lane_at<T>(rights, k, y) == (right_edge(glyph, pixel, y) else blank_units<T>())
  }
}

// The outermost of one lane's edges at the heights in `low..end`.
spec fn outermost<T: Lane>(shapes: Profile<Row<T.Edge>>, k: Int, low: Int, end: Int) -> Int {
  decreases end - low
  claim result <= blank_units<T>(), every y in low..end { result <= lane_at<T>(shapes, k, y) }
  claim result == blank_units<T>() or any y in low..end { result == lane_at<T>(shapes, k, y) }

  if end <= low { return blank_units<T>() }
  min(outermost<T>(shapes, k, low, end - 1), lane_at<T>(shapes, k, end - 1))
}

spec fn is_spread<T: Lane>(
  wide: Profile<Row<T.Edge>>,
  rights: Profile<Row<T.Edge>>,
  reach: Int,
) -> Bool {
  every k in 0..lanes {
    every y: Int {
      lane_at<T>(wide, k, y) == outermost<T>(rights, k, y - reach, y + reach + 1)
    }
  }
}

// The heights that two profiles share are `shared_start(a, b)..shared_end(a, b)`.
spec fn shared_start<A, B>(a: Profile<A>, b: Profile<B>) -> Int {
  max(a.bottom, b.bottom) * tier_rows
}

spec fn shared_end<A, B>(a: Profile<A>, b: Profile<B>) -> Int {
  max(min(a.bottom + a.tiers.size, b.bottom + b.tiers.size) * tier_rows, shared_start(a, b))
}

spec fn sum_at<T: Lane>(wide: Profile<Row<T.Edge>>, left: Profile<T.Edge>, k: Int, y: Int) -> Int {
  lane_at<T>(wide, k, y) + edge_at<T>(left, y)
}

// The least sum of a lane's edge and `left` at the heights in `low..end`, up to a blank edge.
spec fn least_sum<T: Lane>(
  wide: Profile<Row<T.Edge>>,
  left: Profile<T.Edge>,
  k: Int,
  low: Int,
  end: Int,
) -> Int {
  decreases end - low
  claim result <= blank_units<T>(), every y in low..end { result <= sum_at<T>(wide, left, k, y) }
  claim result == blank_units<T>() or any y in low..end { result == sum_at<T>(wide, left, k, y) }

  if end <= low { return blank_units<T>() }
  min(least_sum<T>(wide, left, k, low, end - 1), sum_at<T>(wide, left, k, end - 1))
}

proof fn least_sum_is_gap<T: Lane>(
  pair: Neighbors,
  block: Block<T>,
  left: Profile<T.Edge>,
  reach: Int,
  k: Int,
  units: T,
) {
  spec wide = block.spread

  require 0 <= k < lanes, 0 <= reach <= 1 << 56, is_reach(reach, pair)
  require has_small_edges<T>(pair.first, pair.pixel), has_small_edges<T>(pair.second, pair.pixel)
  require has_right<T>(block.rights, k, pair.first, pair.pixel),
    is_spread<T>(wide, block.rights, reach)
  require is_left<T>(left, pair.second, pair.pixel)
  require units.int()
    == least_sum<T>(wide, left, k, shared_start(wide, left), shared_end(wide, left))

  claim is_gap_in_lane(units, pair.gap())

  // The lane's number is no more than any distance between near rows.
  (low, end) = (shared_start(wide, left), shared_end(wide, left))
  prove every y1 in lowest_row(pair.first)..pair.first.top {
    every y2 in lowest_row(pair.second)..pair.second.top {
      if near_across(pair, y1, y2) is some(distance) {
        units.int() <= distance and -2 * T.max_overhang() <= distance <= max_gap<T>()
      }
    }
  } by {
    if near_across(pair, y1, y2) is some(distance) {
      prove lane_at<T>(wide, k, y2) <= lane_at<T>(block.rights, k, y1) <= T.max_inset()
    }
  }

  // And each sum is one of those distances, unless it has a blank edge.
  prove every y2 in low..end {
    total = sum_at<T>(wide, left, k, y2)
    total >= blank_units<T>() - T.max_overhang() or is_at_most(pair.gap(), total)
  } by {
    sum_is_distance<T>(pair, block, left, reach, k, y2)
  }
}

proof fn sum_is_distance<T: Lane>(
  pair: Neighbors,
  block: Block<T>,
  left: Profile<T.Edge>,
  reach: Int,
  k: Int,
  y2: Int,
) {
  spec wide = block.spread
  spec total = sum_at<T>(wide, left, k, y2)

  require 0 <= k < lanes, 0 <= reach <= 1 << 56, is_reach(reach, pair)
  require has_right<T>(block.rights, k, pair.first, pair.pixel),
    is_spread<T>(wide, block.rights, reach)
  require is_left<T>(left, pair.second, pair.pixel)

  claim total >= blank_units<T>() - T.max_overhang() or is_at_most(pair.gap(), total)

  if total < blank_units<T>() - T.max_overhang() {
    prove lowest_row(pair.second) <= y2 < pair.second.top
    prove every y1 in y2 - reach..y2 + reach + 1 {
      if lane_at<T>(block.rights, k, y1) == lane_at<T>(wide, k, y2) {
        is_at_most(pair.gap(), total)
      }
    } by {
      prove lowest_row(pair.first) <= y1 < pair.first.top
      prove near_across(pair, y1, y2) == total
    }
  }
}
