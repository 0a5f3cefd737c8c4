// Why the vector code's sums never wrap, and give the plain white space.
part of measure

// What `add_up` is given.
spec data Summing<T: Lane> {
  shapes: Profile<Row<T.Edge>>,
  shape: Profile<T.Edge>,
  caps: Row<T>,
  depth: Int,
}

// Tiers are counted from the lowest that both profiles have.
spec fn Summing.height<T: Lane>(self, tier: Int) -> Int {
  shared_start(@shapes, @shape) + tier * tier_rows
}

spec fn Summing.tier_count<T: Lane>(self) -> Int {
  (shared_end(@shapes, @shape) - shared_start(@shapes, @shape)) / tier_rows
}

spec fn Summing.across<T: Lane>(self, k: Int, y: Int) -> Int { sum_at<T>(@shapes, @shape, k, y) }

spec fn Summing.cap<T: Lane>(self, k: Int) -> Int {
  if 0 <= k < lanes { @caps[k].int() } else { 0 }
}

// Whether none of a lane's rows falls short of its cap by more than the depth.
spec fn Summing.is_shallow<T: Lane>(self, k: Int) -> Bool {
  opaque
  every y in shared_start(@shapes, @shape)..shared_end(@shapes, @shape) {
    @cap(k) - @across(k, y) <= @depth
  }
}

spec fn count_of<T: Lane>(across: Int) -> Int {
  if across <= max_gap<T>() { 1 } else { 0 }
}

spec fn Summing.count<T: Lane>(self, k: Int, low: Int, end: Int) -> Int {
  decreases end - low
  claim 0 <= result <= max(end - low, 0)

  if end <= low { return 0 }
  @count(k, low, end - 1) + count_of<T>(@across(k, end - 1))
}

spec fn Summing.shortfall<T: Lane>(self, k: Int, low: Int, end: Int) -> Int {
  decreases end - low
  claim result >= 0

  if end <= low { return 0 }
  @shortfall(k, low, end - 1) + max(@cap(k) - @across(k, end - 1), 0)
}

// Whether these are a shallow lane's exact sums over the tiers in `start..stop`.
spec fn Summing.has_sums<T: Lane>(
  self,
  k: Int,
  count: Int,
  sum: Int,
  start: Int,
  stop: Int,
) -> Bool {
  (low, end) = (@height(start), @height(stop))
  not @is_shallow(k) or (count == @count(k, low, end) and sum == @shortfall(k, low, end))
}

spec fn across_in<T: Lane>(
  right: [Row<T.Edge>; tier_rows],
  left: [T.Edge; tier_rows],
  k: Int,
  r: Int,
) -> Int {
  if 0 <= k < lanes and 0 <= r < tier_rows {
    units_of<T>(right[r][k]) + units_of<T>(left[r])
  } else {
    0
  }
}

spec fn count_in_tier<T: Lane>(
  right: [Row<T.Edge>; tier_rows],
  left: [T.Edge; tier_rows],
  k: Int,
) -> Int {
  count_of<T>(across_in<T>(right, left, k, 0))
    + count_of<T>(across_in<T>(right, left, k, 1))
    + count_of<T>(across_in<T>(right, left, k, 2))
    + count_of<T>(across_in<T>(right, left, k, 3))
}

spec fn shortfall_in_tier<T: Lane>(
  right: [Row<T.Edge>; tier_rows],
  left: [T.Edge; tier_rows],
  k: Int,
  cap: Int,
) -> Int {
  max(cap - across_in<T>(right, left, k, 0), 0)
    + max(cap - across_in<T>(right, left, k, 1), 0)
    + max(cap - across_in<T>(right, left, k, 2), 0)
    + max(cap - across_in<T>(right, left, k, 3), 0)
}

// Whether tier `i` carries on a shallow lane's sums from `start`, and they still fit in a T.
spec fn Summing.is_next_tier<T: Lane>(
  self,
  k: Int,
  start: Int,
  i: Int,
  right: [Row<T.Edge>; tier_rows],
  left: [T.Edge; tier_rows],
) -> Bool {
  (low, y) = (@height(start), @height(i))
  count = @count(k, low, y) + count_in_tier<T>(right, left, k)
  sum = @shortfall(k, low, y) + shortfall_in_tier<T>(right, left, k, @cap(k))
  not @is_shallow(k)
    or (@has_sums(k, count, sum, start, i + 1) and max(count, sum) <= highest<T>().int())
}

proof fn next_tier<T: Lane>(
  job: Summing<T>,
  k: Int,
  start: Int,
  i: Int,
  right: [Row<T.Edge>; tier_rows],
  left: [T.Edge; tier_rows],
) {
  require 0 <= start <= i < job.tier_count(), job.depth >= 0
  require (i + 1 - start) * tier_rows * max(job.depth, 1) <= highest<T>().int()
  require every r in 0..tier_rows {
    across_in<T>(right, left, k, r) == job.across(k, job.height(i) + r)
  }

  claim job.is_next_tier(k, start, i, right, left)

  if job.is_shallow(k) {
    shortfall_is_small<T>(job, k, job.height(start), job.height(i + 1))
  }
}

proof fn shortfall_is_small<T: Lane>(job: Summing<T>, k: Int, low: Int, end: Int) {
  require shared_start(job.shapes, job.shape) <= low <= end <= shared_end(job.shapes, job.shape)
  require job.depth >= 0, job.is_shallow(k)
  decreases end - low
  claim job.shortfall(k, low, end) <= (end - low) * job.depth

  if low < end { shortfall_is_small<T>(job, k, low, end - 1) }
}

// Whether a lane's sum at a height is the distance straight across, or else too far to count.
spec fn is_straight<T: Lane>(pair: Neighbors, total: Int, y: Int) -> Bool {
  match pair.straight_across(y) {
    some(units) => total == units and units <= max_gap<T>() and is_at_most(pair.gap(), units)
    none => total >= blank_units<T>() - T.max_overhang()
  }
}

proof fn sums_are_plain<T: Lane>(job: Summing<T>, pair: Neighbors, k: Int, gap: T) {
  spec low = shared_start(job.shapes, job.shape)
  spec end = shared_end(job.shapes, job.shape)
  spec cap = job.cap(k)

  require pair.pixel > 0, pair.clearance >= 0, 0 <= job.depth <= max_depth<T>()
  require has_small_edges<T>(pair.first, pair.pixel), has_small_edges<T>(pair.second, pair.pixel)
  require has_right<T>(job.shapes, k, pair.first, pair.pixel)
  require is_left<T>(job.shape, pair.second, pair.pixel)
  require is_gap_in_lane(gap, pair.gap()), cap == min(gap.int(), max_gap<T>()) + job.depth

  claim job.shortfall(k, low, end) <= pair.shared_rows() * job.depth
  claim job.is_shallow(k), job.count(k, low, end) == pair.shared_rows()
  claim (gap.int() + job.depth) * pair.shared_rows() - job.shortfall(k, low, end)
    == pair.white(job.depth)

  prove every y in low..end { is_straight<T>(pair, job.across(k, y), y) } by {
    sum_is_straight<T>(pair, job.shapes, job.shape, k, y)
  }

  sums_agree<T>(job, pair, k, low, end)

  // Rows that either profile leaves out have nothing to add.
  (bottom, top) = (lowest_row(pair.second), pair.second.top)
  same_rows(pair, cap, bottom, top, low, end)
  if pair.gap() is none { no_rows(pair, cap, bottom, top) }
}

proof fn sum_is_straight<T: Lane>(
  pair: Neighbors,
  shapes: Profile<Row<T.Edge>>,
  shape: Profile<T.Edge>,
  k: Int,
  y: Int,
) {
  require pair.pixel > 0, pair.clearance >= 0
  require has_small_edges<T>(pair.first, pair.pixel), has_small_edges<T>(pair.second, pair.pixel)
  require has_right<T>(shapes, k, pair.first, pair.pixel),
    is_left<T>(shape, pair.second, pair.pixel)
  require shared_start(shapes, shape) <= y < shared_end(shapes, shape)
  claim is_straight<T>(pair, sum_at<T>(shapes, shape, k, y), y)

  prove near_across(pair, y, y) == pair.straight_across(y)
}

proof fn sums_agree<T: Lane>(job: Summing<T>, pair: Neighbors, k: Int, low: Int, end: Int) {
  require job.cap(k) <= blank_units<T>() - T.max_overhang()
  require if pair.gap() is some(gap) { job.cap(k) == gap + job.depth }
  require every y in low..end { is_straight<T>(pair, job.across(k, y), y) }
  decreases end - low
  claim job.count(k, low, end) == shared_in(pair, low, end)
  claim job.cap(k) * shared_in(pair, low, end) - job.shortfall(k, low, end)
    == white_in(pair, job.cap(k), low, end)
  claim job.depth < 0 or job.shortfall(k, low, end) <= shared_in(pair, low, end) * job.depth

  if low < end { sums_agree<T>(job, pair, k, low, end - 1) }
}

// Two ranges of heights have the same sums, if every shared row in either is in both.
proof fn same_rows(pair: Neighbors, cap: Int, low: Int, end: Int, other_low: Int, other_end: Int) {
  require every y in low..end {
    other_low <= y < other_end or pair.straight_across(y) is none
  }

  require every y in other_low..other_end { low <= y < end or pair.straight_across(y) is none }
  decreases max(end - low, 0) + max(other_end - other_low, 0)
  claim shared_in(pair, low, end) == shared_in(pair, other_low, other_end)
  claim white_in(pair, cap, low, end) == white_in(pair, cap, other_low, other_end)

  if low < end and pair.straight_across(end - 1) is none {
    same_rows(pair, cap, low, end - 1, other_low, other_end)
  } else {
    if other_low < other_end and pair.straight_across(other_end - 1) is none {
      same_rows(pair, cap, low, end, other_low, other_end - 1)
    } else {
      if low < end { same_rows(pair, cap, low, end - 1, other_low, other_end - 1) }
    }
  }
}

proof fn no_rows(pair: Neighbors, cap: Int, low: Int, end: Int) {
  require pair.pixel > 0, pair.clearance >= 0, pair.gap() is none
  decreases end - low
  claim shared_in(pair, low, end) == 0, white_in(pair, cap, low, end) == 0

  if low < end { no_rows(pair, cap, low, end - 1) }
}
