// Finds the one value that a cell of pairs should share.
//
// That's the value that takes the fewest entries in the table. Among equals it prefers 0, and then
// one in the lowest range that suits the most pairs, near the mean of what those would like.
import masks
import ./goals { filler, nowhere }
import ./grid
import ./lanes { Lane, Row, filled, greatest_of, highest, lanes, least_of, one_if }

// Codes of goals, where any may be a filler. It's cleared and reused, to save allocations.
pub type Stack<T: Lane> {
  tolerance: T,
  codes: List<Row<T>> = [],
  lines: List<Row<T>> = [],  // this and the rest are scratch space
  lows: List<Row<T>> = [],
  highs: List<Row<T>> = [],
}

pub fn Stack.new<T: Lane>(tolerance: T) -> Stack<T> { Stack { tolerance } }

pub inline fn Stack.clear<T: Lane>(edit self) { @codes.clear() }

pub inline fn Stack.push<T: Lane>(edit self, codes: Row<T>) { @codes.push(codes) }

pub inline fn Stack.extend<T: Lane>(edit self, codes: [Row<T>]) { @codes.extend(codes) }

// - `entries` counts the exceptions, and the value itself unless it's 0.
// - No value suits more than `suited` of the `pairs`, and none outside `low..=high` suits any.
pub data Settlement<V, N> { value: V, entries: N, pairs: N, suited: N, low: V, high: V }

pub type Settlements<T> = Settlement<Row<T>, Row<i32>>

// Up to this many pairs, it's quickest to try each one's lowest value on all the others.
const small_cell = 160

// That tries this many at once.
const tries = 4

// Settles a cell in each lane.
pub inline fn Stack.settle_lanes<T: Lane>(edit self) -> Settlements<T> {
  if @codes.size <= small_cell {
    settle_small(@codes, @tolerance, edit @lows, edit @highs)
  } else {
    @settle_large_lanes()
  }
}

// Settles one cell that has the pairs in all the lanes.
pub fn Stack.settle_together<T: Lane>(edit self) -> Settlement<T, Int> {
  settle_large(@codes, @tolerance, edit @lows, edit @highs)
}

simd fn settle_small<T: Lane>(
  codes: [Row<T>],
  tolerance: T,
  edit low_space: List<Row<T>>,
  edit high_space: List<Row<T>>,
) -> Settlements<T> {
  require codes.size <= small_cell, 0 <= tolerance.int() <= goals.max_tolerance<T>()

  low_space.grow_to(small_cell + tries, filled<T>(0))
  high_space.grow_to(small_cell, filled<T>(0))
  edit lows = low_space[..small_cell + tries]
  edit highs = high_space[..small_cell]
  (size, one) = (codes.size, T.of(1))

  var pairs = filled<T>(0), zeros = filled<T>(0)
  var lowest = [highest<T>(); lanes], top = [nowhere<T>(); lanes]
  for i, row in codes {
    var row_lows = filled<T>(0), row_highs = filled<T>(0)
    for k in 0..lanes {
      goal = goals.decode(row[k], tolerance)
      (row_lows[k], row_highs[k]) = (goal.low, goal.high)
      pairs[k] += if row[k] != filler<T>() { one } else { 0 }
      zeros[k] += if goal.allows(0) { one } else { 0 }
      lowest[k] = min(lowest[k], if row[k] != filler<T>() { goal.low } else { highest<T>() })
      top[k] = max(top[k], goal.high)
    }

    (lows[i], highs[i]) = (row_lows, row_highs)
  }

  // A value has to suit two more pairs than 0 does, to be worth its own entry.
  var values = filled<T>(0), suited = pairs
  if masks.bitmask_x32(k => pairs[k] - zeros[k] > one) != 0 {
    for t in 0..tries { lows[size + t] = [nowhere<T>(); lanes] }
    (starts, counts) = most_allowed(lows, highs[..size])
    means = mean_ideals(lows[..size], highs[..size], tolerance, starts, counts)
    for k in 0..lanes {
      values[k] = if counts[k] - zeros[k] > one { means[k] } else { 0 }
    }

    suited = counts
  }

  var entries = [i32(0); lanes], all = [i32(0); lanes], most = [i32(0); lanes]
  for k in 0..lanes {
    (all[k], most[k]) = (i32(pairs[k].int()), i32(suited[k].int()))
    entries[k] = all[k] - max(i32(zeros[k].int()), most[k] - 1)
  }

  Settlement { value: values, entries, pairs: all, suited: most, low: lowest, high: top }
}

// In each lane, the lowest value that's allowed by as many goals as any is, and how many that is.
inline fn most_allowed<T: Lane>(lows: [Row<T>], highs: [Row<T>]) -> (Row<T>, Row<T>) {
  require highs.size <= small_cell, lows.size == small_cell + tries

  var starts = filled<T>(0), most = filled<T>(0)
  for first in 0..highs.size by tries {
    values = [lows[first], lows[first + 1], lows[first + 2], lows[first + 3]]
    var a = filled<T>(0), b = filled<T>(0), c = filled<T>(0), d = filled<T>(0)
    for i, high in highs {
      low = lows[i]
      for k in 0..lanes {
        a[k] += one_if<T>((low[k] <= values[0][k]) & (values[0][k] <= high[k]))
      }

      for k in 0..lanes {
        b[k] += one_if<T>((low[k] <= values[1][k]) & (values[1][k] <= high[k]))
      }

      for k in 0..lanes {
        c[k] += one_if<T>((low[k] <= values[2][k]) & (values[2][k] <= high[k]))
      }

      for k in 0..lanes {
        d[k] += one_if<T>((low[k] <= values[3][k]) & (values[3][k] <= high[k]))
      }
    }

    counts = [a, b, c, d]
    for t in 0..tries {
      for k in 0..lanes {
        (value, count) = (values[t][k], counts[t][k])
        is_better =
          (value != nowhere<T>()) & ((count > most[k]) | ((count == most[k]) & (value < starts[k])))
        starts[k] = if is_better { value } else { starts[k] }
        most[k] = if is_better { count } else { most[k] }
      }
    }
  }

  (starts, most)
}

// A goal that's exact has no room above its ideal, and any other has the whole tolerance.
inline fn ideal_of<T: Lane>(low: T, high: T, tolerance: T) -> T { max(low, high - tolerance) }

// In each lane, the mean ideal of the goals that allow `starts`, as far as they all allow it.
inline fn mean_ideals<T: Lane>(
  lows: [Row<T>],
  highs: [Row<T>],
  tolerance: T,
  starts: Row<T>,
  counts: Row<T>,
) -> Row<T> {
  require lows.size == highs.size

  var sums = filled<T>(0), ends = [highest<T>(); lanes]
  for i, low in lows {
    for k in 0..lanes {
      high = highs[i][k]
      is_suited = (low[k] <= starts[k]) & (starts[k] <= high)
      sums[k] += if is_suited { ideal_of(low[k], high, tolerance) - starts[k] } else { 0 }
      ends[k] = min(ends[k], if is_suited { high } else { highest<T>() })
    }
  }

  // Each ideal is within the tolerance of the start, so the sums are below 2^23, and floats round
  // them toward 0 exactly as whole numbers would.
  var means = filled<T>(0)
  for k in 0..lanes {
    (start, above) = (F32(starts[k]), F32(sums[k]) / F32(max(counts[k], T.of(1))))
    mean = start + if start + above.floor() < 0.0 { above.ceil() } else { above.floor() }
    whole = T.of(mean.to_int_clamped(nowhere<T>().int(), -nowhere<T>().int()))
    means[k] = min(max(whole, starts[k]), ends[k])
  }

  means
}

fn Stack.settle_large_lanes<T: Lane>(edit self) -> Settlements<T> {
  length = @codes.size.ceil_div(lanes)
  @codes.grow_to(length * lanes, [filler<T>(); lanes])
  @lines.grow_to(length * lanes, filled<T>(0))
  picks = List.filled_by(length, i => grid.consecutive(i * lanes))
  grid.separate(@codes, picks, edit @lines[..length * lanes])

  (zeros, nothing) = (filled<T>(0), [i32(0); lanes])
  var all = Settlement {
    value: zeros,
    entries: nothing,
    pairs: nothing,
    suited: nothing,
    low: zeros,
    high: zeros,
  }

  for k in 0..lanes {
    one = settle_large(@lines.chunk(k, length), @tolerance, edit @lows, edit @highs)
    (all.value[k], all.low[k], all.high[k]) = (one.value, one.low, one.high)
    (all.entries[k], all.pairs[k], all.suited[k]) =
      (i32(one.entries), i32(one.pairs), i32(one.suited))
  }

  all
}

inline fn count_lanes(is_set: fn(masks.Lane32) -> Bool) -> Int {
  masks.bitmask_x32(is_set).count_ones()
}

simd fn settle_large<T: Lane>(
  codes: [Row<T>],
  tolerance: T,
  edit low_space: List<Row<T>>,
  edit high_space: List<Row<T>>,
) -> Settlement<T, Int> {
  require 0 <= tolerance.int() <= goals.max_tolerance<T>()

  low_space.grow_to(codes.size, filled<T>(0))
  high_space.grow_to(codes.size, filled<T>(0))
  edit lows = low_space[..codes.size]
  edit highs = high_space[..codes.size]

  var pairs = 0, zeros = 0, lowests = [highest<T>(); lanes], tops = [nowhere<T>(); lanes]
  for i, row in codes {
    var row_lows = filled<T>(0), row_highs = filled<T>(0)
    for k in 0..lanes {
      goal = goals.decode(row[k], tolerance)
      (row_lows[k], row_highs[k]) = (goal.low, goal.high)
      lowests[k] = min(lowests[k], if row[k] != filler<T>() { goal.low } else { highest<T>() })
      tops[k] = max(tops[k], goal.high)
    }

    pairs += count_lanes(k => row[k] != filler<T>())
    zeros += count_lanes(k => (row_lows[k] <= 0) & (row_highs[k] >= 0))
    (lows[i], highs[i]) = (row_lows, row_highs)
  }

  (low, high) = (least_of(lowests), greatest_of(tops))
  zero = Settlement { value: T.of(0), entries: pairs - zeros, pairs, suited: pairs, low, high }
  if zero.entries <= 1 { return zero }

  (start, suited) = search(lows, highs, low, high, fillers: codes.size * lanes - pairs)
  if suited <= zeros + 1 { return Settlement { ..zero, suited } }

  var totals = [0; lanes], ends = [highest<T>(); lanes]
  for i, row_lows in lows {
    for k in 0..lanes {
      is_suited = (row_lows[k] <= start) & (start <= highs[i][k])
      totals[k] += (if is_suited { ideal_of(row_lows[k], highs[i][k], tolerance) } else { 0 }).int()
      ends[k] = min(ends[k], if is_suited { highs[i][k] } else { highest<T>() })
    }
  }

  value = T.of((totals.sum() / suited).clamp(start.int(), least_of(ends).int()))
  Settlement { ..zero, value, entries: 1 + pairs - suited, suited }
}

// Some values, and how many goals begin by the last of them, and end before the first.
data Span { first: Int, last: Int, begun: Int, ended: Int }

// No value in the span is allowed by more goals than this. It's exact for a span of one.
fn Span.bound(self) -> Int { @begun - @ended }

// Returns the lowest value that's allowed by as many goals as any is, and how many that is. It
// halves `low..=high` again and again, and drops each span that can't beat the best so far.
inline fn search<T: Lane>(
  lows: [Row<T>],
  highs: [Row<T>],
  low: T,
  high: T,
  fillers: Int,
) -> (T, Int) {
  require lows.size == highs.size

  var start = low.int(), most = 0
  var span = Span { first: low.int(), last: high.int(), begun: lows.size * lanes, ended: fillers }

  // There's at most one of these for each bit of a value.
  var put_off = [span; 32], waiting: Size = 0
  loop {
    is_promising = span.bound() > most or (span.bound() == most and span.first < start)
    if is_promising and span.first < span.last {
      middle = T.of((span.first + span.last) >> 1)
      var begun = 0, ended = 0
      for i, row in lows {
        begun += count_lanes(k => row[k] <= middle)
        ended += count_lanes(k => highs[i][k] <= middle)
      }

      lower = Span { ..span, last: middle.int(), begun }
      upper = Span { ..span, first: middle.int() + 1, ended }
      (span, put_off[waiting]) = if lower.bound() >= upper.bound() {
        (lower, upper)
      } else {
        (upper, lower)
      }

      waiting += 1
    } else {
      if is_promising { (start, most) = (span.first, span.bound()) }
      if waiting == 0 { return (T.of(start), most) }
      waiting -= 1
      span = put_off[waiting]
    }
  }
}
