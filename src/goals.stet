// Derives each pair's adjustment, and how far grouping may stray from it.
//
// There are millions of goals, so each is kept as one number, its code. The functions on codes are
// written for one pair, and vector loops run them in every lane.
import ./font { Length }
import ./grid { Grid }
import ./lanes { Lane, Row, filled, lanes }
import ./lines { Mistake }
import ./measure { Gap, Measure, Measured }
import ./rules { Pair, Rules }

// A table has to give the pair an adjustment in `low..=high`. Positive ones add room.
pub data Goal<T: Lane = i32> { low: T, ideal: T, high: T } where low <= ideal <= high

// The same for claims, in numbers of any size.
pub spec data Range { low: Int, ideal: Int, high: Int }

pub spec fn Range.has(self, adjustment: Int) -> Bool { @low <= adjustment <= @high }

pub spec fn only(adjustment: Int) -> Range {
  Range { low: adjustment, ideal: adjustment, high: adjustment }
}

// The grid has a column for each first glyph, and a row for each second glyph.
// Most adjustments are within `limit` of 0.
pub data Goals<T> { codes: Grid<T>, tolerance: T, limit: Length }

pub inline fn Goal.allows<T: Lane>(self, adjustment: T) -> Bool {
  (@low <= adjustment) & (adjustment <= @high)
}

// A code that isn't negative is for a goal that may be rounded either way. Its low bits say how far
// down, and the rest hold its ideal, which is less than `near` from 0.
inline fn slack_bits<T: Lane>() -> Int {
  if T.bits() == 16 { 6 } else { 15 }
}

pub inline fn near<T: Lane>() -> Int { 1 << (T.bits() - 2 - slack_bits<T>()) }

// A negative code's goal can't be rounded down. Its lowest bit says whether it may be rounded up,
// and the rest hold its ideal, which is less than `far` from 0.
pub inline fn far<T: Lane>() -> Int { 1 << (T.bits() - 3) }

pub inline fn max_tolerance<T: Lane>() -> Int { (1 << slack_bits<T>()) - 1 }

// The goal that a code stands for.
pub spec fn range_of<T: Lane>(code: T, tolerance: Int) -> Range {
  (n, steps) = (code.int(), max_tolerance<T>() + 1)
  if n >= 0 {
    ideal = n / steps - near<T>()
    Range { low: ideal - n % steps, ideal, high: ideal + tolerance }
  } else {
    ideal = n.floor_div(2) + far<T>()
    Range { low: ideal, ideal, high: if n.floor_mod(2) == 0 { ideal } else { ideal + tolerance } }
  }
}

pub spec fn Goals.range<T: Lane>(self, first: Int, second: Int) -> Range {
  range_of(@codes.at(first, second), @tolerance.int())
}

// Whether every goal under these rules has a code in a T, if the font's edges fit in one.
pub fn fits<T: Lane>(wishes: Rules) -> Bool {
  wishes.tolerance <= max_tolerance<T>()
    and wishes.limit < near<T>()
    and wishes.clearance + 2 * T.max_overhang() + wishes.tolerance < far<T>()
    and wishes.locks.all((_, units) => units.abs() < far<T>())
}

// No rules are too large for 32 bits.
pub proof fn any_rules_fit(wishes: Rules) { claim fits<i32>(wishes) }

// No table has this adjustment. Spare lanes and rows are filled with a goal for it, which never
// counts as allowing anything.
pub inline fn nowhere<T: Lane>() -> T { T.of(-far<T>()) }
pub inline fn filler<T: Lane>() -> T { exactly(nowhere<T>()) }

pub inline fn exactly<T: Lane>(adjustment: T) -> T {
  claim every tolerance: Length {
    if adjustment.int() < far<T>() { range_of(result, tolerance) == only(adjustment.int()) }
  }

  half = adjustment - T.of(far<T>())
  half + half
}

inline fn opened<T: Lane>(least: T) -> T { exactly(least) + T.of(1) }

pub inline fn decode<T: Lane>(code: T, tolerance: T) -> Goal<T> {
  claim range_of(code, tolerance.int())
    == Range { low: result.low.int(), ideal: result.ideal.int(), high: result.high.int() }

  is_near = code >= 0
  ideal = if is_near {
    code.shift_right(slack_bits<T>()) - T.of(near<T>())
  } else {
    code.shift_right(1) + T.of(far<T>())
  }

  slack = if is_near { code.low_bits(slack_bits<T>()) } else { 0 }
  is_exact = not is_near and code.low_bits(1) == 0
  Goal { low: ideal - slack, ideal, high: if is_exact { ideal } else { ideal + tolerance } }
}

// The goal of a pair that's spaced by its own shape. `least` is what the clearance asks of it.
pub spec fn rounding(wish: Int, least: Int, tolerance: Int) -> Range {
  ideal = max(wish, least)
  Range { low: max(ideal - tolerance, least), ideal, high: ideal + tolerance }
}

pub inline fn about<T: Lane>(wish: T, least: T, tolerance: T) -> T {
  claim if 0 <= tolerance.int() <= max_tolerance<T>()
      and wish.int().abs() < near<T>()
      and least.int() < far<T>() {
    range_of(result, tolerance.int()) == rounding(wish.int(), least.int(), tolerance.int())
  }

  slack = wish - max(wish - tolerance, min(least, wish))
  rounded = (wish + T.of(near<T>())).shift_left(slack_bits<T>()) + slack
  if wish >= least { rounded } else { opened(max(wish, least)) }
}

// The goal of a pair that takes its base pair's adjustment, unless the clearance asks for more.
pub spec fn following(inherited: Int, least: Int, tolerance: Int) -> Range {
  if inherited >= least { return only(inherited) }
  Range { low: least, ideal: least, high: least + tolerance }
}

pub inline fn inheriting<T: Lane>(inherited: T, least: T) -> T {
  claim every tolerance: Length {
    if max(inherited, least).int() < far<T>() {
      range_of(result, tolerance) == following(inherited.int(), least.int(), tolerance)
    }
  }

  exactly(max(inherited, least)) + if inherited >= least { 0 } else { T.of(1) }
}

// The adjustment of a pair that the rules name. A lock comes first, and a reference is only opened.
//
// A reference's goal is a single value even if it's opened, so that its accents can rely on it.
pub fn pinned(pair: Pair, gap: Gap?, wishes: Rules) -> Int {
  claim match wishes.locks.get(pair) {
    some(locked) => result == locked
    none => if gap is some(units) and units < wishes.clearance {
      units + result == wishes.clearance
    } else {
      result == 0
    }
  }

  if wishes.locks.get(pair) is some(locked) { return locked }
  if gap is some(units) { max(wishes.clearance - units, 0) } else { 0 }
}

// The range of mean white that the reference pairs have, and so counts as well spaced. `rows` is
// the fewest rows that one of them shares.
pub data Band { tightest: Int, loosest: Int, rows: Int }

pub fn Band.of(wishes: Rules, measure_of: fn(Pair) -> Measure) -> Band {
  if wishes.references.is_empty() { fail lines.missing("reference") }

  var band = Band { tightest: Int.max_value(), loosest: Int.min_value(), rows: Int.max_value() }
  for reference, line in wishes.references {
    pair = measure_of(reference)
    if pair.shared_rows == 0 {
      fail Mistake { line, message: "a reference's glyphs need some ink at the same height" }
    }

    // An adjustment changes this by exactly its own amount, since it moves every row alike.
    mean = pair.white.floor_div(pair.shared_rows)
    band.tightest = min(band.tightest, mean)
    band.loosest = max(band.loosest, mean)
    band.rows = min(band.rows, pair.shared_rows)
  }

  band
}

// The smallest adjustment that brings each pair into the band, or as near as `limit` allows.
//
// A pair that shares fewer rows than any reference gets only that part of it. Otherwise a quotation
// mark would be pushed away from an r for the sake of the one row in which they meet.
//
// Vectors can only divide floats. These all hold whole numbers far below 2^53, so it's still exact.
pub inline fn Band.evening<T: Lane>(self, pairs: Measured<T>, limit: Length) -> Row<T> {
  require limit < near<T>()

  (tightest, loosest, fewest_rows) = (F64(@tightest), F64(@loosest), F64(@rows))
  var wishes = filled<T>(0)
  for k in 0..lanes {
    rows = F64(pairs.shared_rows[k])
    short = F64(pairs.shortfalls[k]) / F64(max(pairs.shared_rows[k], 1))
    mean = F64(pairs.gaps[k]) + F64(pairs.depth) - short.ceil()
    target = if mean < tightest { tightest } else if mean > loosest { loosest } else { mean }
    part = if rows < fewest_rows { rows } else { fewest_rows }
    wishes[k] = T.of(((target - mean) * part / fewest_rows).to_int_clamped(-limit, limit))
  }

  wishes
}
