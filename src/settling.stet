// Finds the one value that a cell of pairs should share.
//
// That's the value that takes the fewest entries in the table. Among equals it prefers 0, and then
// one in the lowest range that suits the most pairs, near the mean of what those would like.
import masks
import ./goals { Tolerance, filler, nowhere }
import ./grid
import ./lanes { Lane, Row, filled, greatest_of, highest, lanes, least_of, one_if, widened }

// Codes of goals, where any may be a filler. It's cleared and reused, to save allocations.
pub type Stack<T: Lane> {
  tolerance: Tolerance<T>,
  codes: List<Row<T>> = [],
  lines: List<Row<T>> = [],  // this and the rest are scratch space
  lows: List<Row<T>> = [],
  highs: List<Row<T>> = [],
}

pub fn Stack.new<T: Lane>(tolerance: Tolerance<T>) -> Stack<T> { Stack { tolerance } }

pub inline fn Stack.clear<T: Lane>(edit self) { @codes.clear() }

pub inline fn Stack.push<T: Lane>(edit self, codes: Row<T>) { @codes.push(codes) }

pub inline fn Stack.extend<T: Lane>(edit self, codes: [Row<T>]) { @codes.extend(codes) }

// - `entries` counts the exceptions, and the value itself unless it's 0.
// - No value suits more than `suited` of the `pairs`, and none outside `low..=high` suits more than
//   the rest of them.
pub data Settlement<V, N> { value: V, entries: N, pairs: N, suited: N, low: V, high: V }

pub type Settlements<T> = Settlement<Row<T>, Row<i32>>

// Up to this many pairs, it's quickest to try their lowest values one by one, in all lanes at once.
// The sums in `choose` rely on it being at most 256.
const small_cell = 250

// Settles a cell in each lane.
pub inline fn Stack.settle_lanes<T: Lane>(edit self) -> Settlements<T> {
  if @codes.size <= small_cell {
    settle_small(@codes, @tolerance, edit @lows, edit @highs)
  } else {
    @settle_large_lanes()
  }
}

// Settles one cell that has the pairs in all the lanes.
pub fn Stack.settle_together<T: Lane>(edit self) -> Settlement<T, Int> {
  settle_large(@codes, @tolerance, edit @lows, edit @highs)
}

simd fn settle_small<T: Lane>(
  codes: [Row<T>],
  tolerance: Tolerance<T>,
  edit low_space: List<Row<T>>,
  edit high_space: List<Row<T>>,
) -> Settlements<T> {
  require codes.size <= small_cell

  low_space.grow_to(small_cell + 1, filled<T>(0))
  high_space.grow_to(small_cell + 1, filled<T>(0))
  edit lows = low_space[..small_cell + 1]
  edit highs = high_space[..small_cell + 1]
  var pairs = filled<T>(0), zeros = filled<T>(0), top = [nowhere<T>(); lanes]
  for i, row in codes {
    var row_lows = filled<T>(0), row_highs = filled<T>(0)
    for k in 0..lanes {
      goal = goals.decode(row[k], tolerance.units)
      is_pair = row[k] != filler<T>()
      row_lows[k] = if is_pair { goal.low } else { highest<T>() }
      row_highs[k] = if is_pair { goal.high } else { highest<T>() }
      pairs[k] += one_if<T>(is_pair)
      zeros[k] += one_if<T>(goal.allows(0))
      top[k] = max(top[k], goal.low)
    }

    (lows[i], highs[i]) = (row_lows, row_highs)
  }

  // A value has to suit two more pairs than 0 does, to be worth its own entry.
  var best = Choice {
    value: filled<T>(0),
    suited: pairs,
    low: [nowhere<T>(); lanes],
    high: [highest<T>(); lanes],
  }

  if masks.bitmask_x32(k => pairs[k] - zeros[k] > T.of(1)) != 0 {
    (lows[codes.size], highs[codes.size]) = ([highest<T>(); lanes], [highest<T>(); lanes])
    (starts, counts) = most_allowed(lows, highs, (codes.size + 1) / 2, top, pairs)
    best = choose(lows[..codes.size], highs[..codes.size], tolerance.units, starts, counts)
  }

  var values = filled<T>(0), entries = filled<T>(0)
  for k in 0..lanes {
    is_worth_it = best.suited[k] > zeros[k] + T.of(1)
    values[k] = if is_worth_it { best.value[k] } else { 0 }
    entries[k] = pairs[k] - if is_worth_it { best.suited[k] - T.of(1) } else { zeros[k] }
  }

  Settlement {
    value: values,
    entries: widened(entries),
    pairs: widened(pairs),
    suited: widened(best.suited),
    low: best.low,
    high: best.high,
  }
}

// In each lane, the lowest value that's allowed by as many goals as any is, and how many that is.
//
// It has to be some goal's low. This tries them from the `top` down, until too few goals begin any
// lower. It takes the goals two at a time, and a filler's low and high are above everything.
inline fn most_allowed<T: Lane>(
  lows: [Row<T>],
  highs: [Row<T>],
  couples: Size,
  top: Row<T>,
  pairs: Row<T>,
) -> (Row<T>, Row<T>) {
  require couples <= small_cell / 2, lows.size == small_cell + 1, highs.size == small_cell + 1

  var value = top, begun = pairs, starts = top, most = filled<T>(0)
  loop {
    var below = filled<T>(0), ended = filled<T>(0), next = [nowhere<T>(); lanes]
    var below_too = filled<T>(0), ended_too = filled<T>(0), next_too = [nowhere<T>(); lanes]
    for i in 0..couples {
      for k in 0..lanes {
        (low, other) = (lows[2 * i][k], lows[2 * i + 1][k])
        below[k] += one_if<T>(low < value[k])
        next[k] = if low < value[k] { max(next[k], low) } else { next[k] }
        ended[k] += one_if<T>(highs[2 * i][k] < value[k])
        below_too[k] += one_if<T>(other < value[k])
        next_too[k] = if other < value[k] { max(next_too[k], other) } else { next_too[k] }
        ended_too[k] += one_if<T>(highs[2 * i + 1][k] < value[k])
      }
    }

    for k in 0..lanes {
      count = max(begun[k], ended[k] + ended_too[k]) - (ended[k] + ended_too[k])
      starts[k] = if count >= most[k] { value[k] } else { starts[k] }
      most[k] = max(most[k], count)
      (value[k], begun[k]) = (max(next[k], next_too[k]), below[k] + below_too[k])
    }

    if masks.bitmask_x32(k => begun[k] >= max(most[k], T.of(1))) == 0 { return (starts, most) }
  }
}

// A goal that's exact has no room above its ideal, and any other has the whole tolerance.
inline fn ideal_of<T: Lane>(low: T, high: T, tolerance: T) -> T { max(low, high - tolerance) }

// A value, how many goals it suits, and the ends of all that those allow.
data Choice<T> { value: Row<T>, suited: Row<T>, low: Row<T>, high: Row<T> }

// In each lane, takes the mean ideal of the goals that allow `starts`, as far as they all allow it.
inline fn choose<T: Lane>(
  lows: [Row<T>],
  highs: [Row<T>],
  tolerance: T,
  starts: Row<T>,
  suited: Row<T>,
) -> Choice<T> {
  require lows.size == highs.size

  var sums = filled<T>(0), ends = [highest<T>(); lanes], bottoms = starts, tops = starts
  for i, row in lows {
    for k in 0..lanes {
      (low, high) = (row[k], highs[i][k])
      is_suited = (low <= starts[k]) & (starts[k] <= high)
      sums[k] += if is_suited { ideal_of(low, high, tolerance) - starts[k] } else { 0 }
      ends[k] = if is_suited { min(ends[k], high) } else { ends[k] }
      bottoms[k] = if is_suited { min(bottoms[k], low) } else { bottoms[k] }
      tops[k] = if is_suited { max(tops[k], high) } else { tops[k] }
    }
  }

  // Each ideal is within the tolerance of the start, so the sums are below 2^23, and floats round
  // them toward 0 exactly as whole numbers would.
  var means = filled<T>(0)
  for k in 0..lanes {
    (start, above) = (F32(starts[k]), F32(sums[k]) / F32(max(suited[k], T.of(1))))
    mean = start + if start + above.floor() < 0.0 { above.ceil() } else { above.floor() }
    whole = T.of(mean.to_int_clamped(nowhere<T>().int(), -nowhere<T>().int()))
    means[k] = min(max(whole, starts[k]), ends[k])
  }

  Choice { value: means, suited, low: bottoms, high: tops }
}

fn Stack.settle_large_lanes<T: Lane>(edit self) -> Settlements<T> {
  length = @codes.size.ceil_div(lanes)
  @codes.grow_to(length * lanes, [filler<T>(); lanes])
  @lines.grow_to(length * lanes, filled<T>(0))
  picks = List.filled_by(length, i => grid.consecutive(i * lanes))
  grid.separate(@codes, picks, edit @lines[..length * lanes])

  (zeros, nothing) = (filled<T>(0), [i32(0); lanes])
  var all = Settlement {
    value: zeros,
    entries: nothing,
    pairs: nothing,
    suited: nothing,
    low: zeros,
    high: zeros,
  }

  for k in 0..lanes {
    one = settle_large(@lines.chunk(k, length), @tolerance, edit @lows, edit @highs)
    (all.value[k], all.low[k], all.high[k]) = (one.value, one.low, one.high)
    (all.entries[k], all.pairs[k], all.suited[k]) =
      (i32(one.entries), i32(one.pairs), i32(one.suited))
  }

  all
}

inline fn count_lanes(is_set: fn(masks.Lane32) -> Bool) -> Int {
  masks.bitmask_x32(is_set).count_ones()
}

simd fn settle_large<T: Lane>(
  codes: [Row<T>],
  tolerance: Tolerance<T>,
  edit low_space: List<Row<T>>,
  edit high_space: List<Row<T>>,
) -> Settlement<T, Int> {
  low_space.grow_to(codes.size, filled<T>(0))
  high_space.grow_to(codes.size, filled<T>(0))
  edit lows = low_space[..codes.size]
  edit highs = high_space[..codes.size]

  var pairs = 0, zeros = 0, lowests = [highest<T>(); lanes], tops = [nowhere<T>(); lanes]
  for i, row in codes {
    var row_lows = filled<T>(0), row_highs = filled<T>(0)
    for k in 0..lanes {
      goal = goals.decode(row[k], tolerance.units)
      (row_lows[k], row_highs[k]) = (goal.low, goal.high)
      lowests[k] = min(lowests[k], if row[k] != filler<T>() { goal.low } else { highest<T>() })
      tops[k] = max(tops[k], goal.high)
    }

    pairs += count_lanes(k => row[k] != filler<T>())
    zeros += count_lanes(k => (row_lows[k] <= 0) & (row_highs[k] >= 0))
    (lows[i], highs[i]) = (row_lows, row_highs)
  }

  (low, high) = (least_of(lowests), greatest_of(tops))
  zero = Settlement { value: T.of(0), entries: pairs - zeros, pairs, suited: pairs, low, high }
  if zero.entries <= 1 { return zero }

  (start, suited) = search(lows, highs, low, high, fillers: codes.size * lanes - pairs)
  var totals = [0; lanes]
  var ends = [highest<T>(); lanes]
  var bottoms = [start; lanes]
  var ceilings = [start; lanes]
  for i, row in lows {
    for k in 0..lanes {
      is_suited = (row[k] <= start) & (start <= highs[i][k])
      totals[k] += (if is_suited {
        ideal_of(row[k], highs[i][k], tolerance.units)
      } else {
        0
      }).int()

      ends[k] = min(ends[k], if is_suited { highs[i][k] } else { highest<T>() })
      bottoms[k] = min(bottoms[k], if is_suited { row[k] } else { start })
      ceilings[k] = max(ceilings[k], if is_suited { highs[i][k] } else { start })
    }
  }

  best = Settlement { ..zero, suited, low: least_of(bottoms), high: greatest_of(ceilings) }
  if suited <= zeros + 1 { return best }
  value = T.of((totals.sum() / suited).clamp(start.int(), least_of(ends).int()))
  Settlement { ..best, value, entries: 1 + pairs - suited }
}

// Some values, and how many goals begin by the last of them, and end before the first.
data Span { first: Int, last: Int, begun: Int, ended: Int }

// No value in the span is allowed by more goals than this. It's exact for a span of one.
fn Span.bound(self) -> Int { @begun - @ended }

// Returns the lowest value that's allowed by as many goals as any is, and how many that is. It
// halves `low..=high` again and again, and drops each span that can't beat the best so far.
inline fn search<T: Lane>(
  lows: [Row<T>],
  highs: [Row<T>],
  low: T,
  high: T,
  fillers: Int,
) -> (T, Int) {
  require lows.size == highs.size

  var start = low.int(), most = 0
  var span = Span { first: low.int(), last: high.int(), begun: lows.size * lanes, ended: fillers }

  // There's at most one of these for each bit of a value.
  var put_off = [span; 32], waiting: Size = 0
  loop {
    is_promising = span.bound() > most or (span.bound() == most and span.first < start)
    if is_promising and span.first < span.last {
      middle = T.of((span.first + span.last) >> 1)
      var begun = 0, ended = 0
      for i, row in lows {
        begun += count_lanes(k => row[k] <= middle)
        ended += count_lanes(k => highs[i][k] <= middle)
      }

      lower = Span { ..span, last: middle.int(), begun }
      upper = Span { ..span, first: middle.int() + 1, ended }
      (span, put_off[waiting]) = if lower.bound() >= upper.bound() {
        (lower, upper)
      } else {
        (upper, lower)
      }

      waiting += 1
    } else {
      if is_promising { (start, most) = (span.first, span.bound()) }
      if waiting == 0 { return (T.of(start), most) }
      waiting -= 1
      span = put_off[waiting]
    }
  }
}
