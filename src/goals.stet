// Derives each pair's adjustment, and how far grouping may stray from it.
import ./font { Length }
import ./lines { Mistake }
import ./measure { Gap, Measure, Measures }
import ./rules { Pair, Rules }

// A table has to give the pair an adjustment in `low..=high`. Positive ones add room.
pub data Goal { low: i32, ideal: i32, high: i32 } where low <= ideal <= high

// `goals[first][second]`
pub type Goals = List<List<Goal>>

pub fn Goal.allows(self, adjustment: i32) -> Bool { @low <= adjustment <= @high }

pub fn Goal.exactly(adjustment: i32) -> Goal {
  Goal { low: adjustment, ideal: adjustment, high: adjustment }
}

// What a pair would get if it didn't have to keep the clearance. Only `about` may be rounded.
pub type Wish = exactly(i32) | about(i32)

// The range of mean white that the reference pairs have, and so counts as well spaced. `rows` is
// the fewest rows that one of them shares.
pub data Band { tightest: Int, loosest: Int, rows: Int }

pub fn Band.of(measures: Measures, wishes: Rules) -> Band {
  if wishes.references.is_empty() { fail lines.missing("reference") }

  var band = Band { tightest: Int.max_value(), loosest: Int.min_value(), rows: Int.max_value() }
  for (first, second), line in wishes.references {
    pair = measures[first][second]
    mean = mean_white(pair)
      else fail Mistake { line, message: "a reference's glyphs need some ink at the same height" }

    band.tightest = min(band.tightest, mean)
    band.loosest = max(band.loosest, mean)
    band.rows = min(band.rows, pair.shared_rows)
  }

  band
}

// An adjustment changes this by exactly its own amount, since it moves the gap and every row alike.
fn mean_white(pair: Measure) -> Int? {
  if pair.shared_rows == 0 { none } else { pair.white.floor_div(pair.shared_rows) }
}

// The smallest adjustment that brings the pair into the band, or as near as `limit` allows.
//
// A pair that shares fewer rows than any reference gets only that part of it. Otherwise a quotation
// mark would be pushed away from an r for the sake of the one row in which they meet.
pub fn Band.evening(self, pair: Measure, limit: Length) -> i32 {
  mean = mean_white(pair) else return 0
  shortfall = mean.clamp(@tightest, @loosest) - mean
  i32((shortfall * min(Int(pair.shared_rows), @rows) / @rows).clamp(-limit, limit))
}

pub spec fn is_clear(gap: Gap?, adjustment: Int, wishes: Rules) -> Bool {
  if gap is some(units) { units + adjustment >= wishes.clearance } else { true }
}

// Whether all that the goal allows is the pair's lock, or keeps the clearance if it has no lock.
pub spec fn is_safe(goal: Goal, pair: Pair, gap: Gap?, wishes: Rules) -> Bool {
  match wishes.locks.get(pair) {
    some(locked) => goal.low == locked == goal.high
    none => is_clear(gap, goal.low, wishes)
  }
}

// A lock comes first, then the clearance, then a reference's own spacing, and last the wish.
//
// A reference's goal is a single value even if it's opened, so that its accents can rely on it.
pub fn choose(pair: Pair, gap: Gap?, wish: Wish, wishes: Rules) -> Goal {
  claim is_safe(result, pair, gap, wishes)

  // A pair that's free to follow its wish does so, if that keeps the clearance.
  claim if not wishes.locks.has(pair) and not wishes.references.has(pair) {
    match wish {
      :exactly(units) => if is_clear(gap, units, wishes) { result.low == units == result.high }
      :about(units) => if is_clear(gap, units, wishes) { result.ideal == units }
    }
  }

  claim result.ideal - result.low <= wishes.tolerance,
    result.high - result.ideal <= wishes.tolerance

  if wishes.locks.get(pair) is some(locked) { return Goal.exactly(i32(locked)) }

  least = if gap is some(units) { i32(wishes.clearance) - units } else { i32.min_value() }
  tolerance = i32(wishes.tolerance)
  match if wishes.references.has(pair) { Wish.exactly(max(least, 0)) } else { wish } {
    :exactly(adjustment) if adjustment >= least => Goal.exactly(adjustment)
    :exactly(_) => Goal { low: least, ideal: least, high: least + tolerance }
    :about(adjustment) => {
      ideal = max(adjustment, least)
      Goal { low: max(ideal - tolerance, least), ideal, high: ideal + tolerance }
    }
  }
}
