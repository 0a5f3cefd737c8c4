// Derives each pair's adjustment, and how far grouping may stray from it.
//
// There are millions of goals, so each is kept as one number, its code. The functions on codes are
// written for one pair, and vector loops run them in every lane.
import ./font { Length }
import ./grid { Grid }
import ./lanes { Lane, Row, filled, lanes }
import ./lines { Mistake }
import ./measure { Gap, Measure, Measured }
import ./rules { Pair, Rules }

// A table has to give the pair an adjustment in `low..=high`. Positive ones add room.
pub data Goal<T: Lane = i32> { low: T, ideal: T, high: T } where low <= ideal <= high

// The same for claims, in numbers of any size.
pub spec data Range { low: Int, ideal: Int, high: Int }

pub spec fn Range.has(self, adjustment: Int) -> Bool { @low <= adjustment <= @high }

pub spec fn only(adjustment: Int) -> Range {
  Range { low: adjustment, ideal: adjustment, high: adjustment }
}

// The grid has a column for each first glyph, and a row for each second glyph.
// Most adjustments are within `limit` of 0.
pub data Goals<T: Lane> { codes: Grid<T>, tolerance: Tolerance<T>, limit: Length }

pub inline fn Goal.allows<T: Lane>(self, adjustment: T) -> Bool {
  (@low <= adjustment) & (adjustment <= @high)
}

// A code that isn't negative is for a goal that may be rounded either way. Its low bits say how far
// down, and the rest hold its ideal, which is less than `near` from 0.
inline fn slack_bits<T: Lane>() -> Int {
  if T.bits() == 16 { 6 } else { 15 }
}

pub inline fn near<T: Lane>() -> Int { 1 << (T.bits() - 2 - slack_bits<T>()) }

// A negative code's goal can't be rounded down. Its lowest bit says whether it may be rounded up,
// and the rest hold its ideal, which is less than `far` from 0.
pub inline fn far<T: Lane>() -> Int { 1 << (T.bits() - 3) }

pub inline fn max_tolerance<T: Lane>() -> Int { (1 << slack_bits<T>()) - 1 }

// A tolerance that fits in a code. Knowing that spares the vector loops a guard on every goal.
pub data Tolerance<T: Lane> { units: T } where 0 <= units.int() <= max_tolerance<T>()

pub fn Tolerance.new<T: Lane>(units: Int) -> Tolerance<T> { Tolerance { units: T.of(units) } }

// The goal that a code stands for.
pub spec fn range_of<T: Lane>(code: T, tolerance: Int) -> Range {
  (n, steps) = (code.int(), max_tolerance<T>() + 1)
  if n >= 0 {
    ideal = n / steps - near<T>()
    Range { low: ideal - n % steps, ideal, high: ideal + tolerance }
  } else {
    ideal = n.floor_div(2) + far<T>()
    Range { low: ideal, ideal, high: if n.floor_mod(2) == 0 { ideal } else { ideal + tolerance } }
  }
}

pub spec fn Goals.range<T: Lane>(self, first: Int, second: Int) -> Range {
  range_of(@codes.at(first, second), @tolerance.units.int())
}

// Whether every goal under these rules has a code in a T, if the font's edges fit in one.
pub spec fn has_room<T: Lane>(wishes: Rules) -> Bool {
  wishes.tolerance <= max_tolerance<T>()
    and wishes.limit < near<T>()
    and wishes.clearance + 2 * T.max_overhang() + wishes.tolerance < far<T>()
    and every _, units in wishes.locks { units.abs() < far<T>() }
}

pub fn fits<T: Lane>(wishes: Rules) -> Bool {
  claim result == has_room<T>(wishes)

  wishes.tolerance <= max_tolerance<T>()
    and wishes.limit < near<T>()
    and wishes.clearance + 2 * T.max_overhang() + wishes.tolerance < far<T>()
    and wishes.locks.all((_, units) => units.abs() < far<T>())
}

// No table has this adjustment. Spare lanes and rows are filled with a goal for it, which never
// counts as allowing anything.
pub inline fn nowhere<T: Lane>() -> T { T.of(-far<T>()) }
pub inline fn filler<T: Lane>() -> T { exactly(nowhere<T>()) }

pub inline fn exactly<T: Lane>(adjustment: T) -> T {
  claim every tolerance: Length {
    if adjustment.int() < far<T>() { range_of(result, tolerance) == only(adjustment.int()) }
  }

  half = adjustment - T.of(far<T>())
  half + half
}

inline fn opened<T: Lane>(least: T) -> T { exactly(least) + T.of(1) }

pub inline fn decode<T: Lane>(code: T, tolerance: T) -> Goal<T> {
  claim range_of(code, tolerance.int())
    == Range { low: result.low.int(), ideal: result.ideal.int(), high: result.high.int() }

  is_near = code >= 0
  ideal = if is_near {
    code.shift_right(slack_bits<T>()) - T.of(near<T>())
  } else {
    code.shift_right(1) + T.of(far<T>())
  }

  slack = if is_near { code.low_bits(slack_bits<T>()) } else { 0 }
  is_exact = not is_near and code.low_bits(1) == 0
  Goal { low: ideal - slack, ideal, high: if is_exact { ideal } else { ideal + tolerance } }
}

// The goal of a pair that's spaced by its own shape. `least` is what the clearance asks of it.
pub spec fn rounding(wish: Int, least: Int, tolerance: Int) -> Range {
  ideal = max(wish, least)
  Range { low: max(ideal - tolerance, least), ideal, high: ideal + tolerance }
}

pub inline fn about<T: Lane>(wish: T, least: T, tolerance: T) -> T {
  claim if 0 <= tolerance.int() <= max_tolerance<T>()
      and wish.int().abs() < near<T>()
      and least.int() < far<T>() {
    range_of(result, tolerance.int()) == rounding(wish.int(), least.int(), tolerance.int())
  }

  slack = wish - max(wish - tolerance, min(least, wish))
  rounded = (wish + T.of(near<T>())).shift_left(slack_bits<T>()) + slack
  if wish >= least { rounded } else { opened(max(wish, least)) }
}

// The goal of a pair that has exactly `wish`, unless the clearance asks for more. That's its base
// pair's adjustment if it has an accent, and otherwise the 0 of `limit 0`.
pub spec fn kept_if_clear(wish: Int, least: Int, tolerance: Int) -> Range {
  if wish >= least { return only(wish) }
  Range { low: least, ideal: least, high: least + tolerance }
}

pub inline fn keeping<T: Lane>(wish: T, least: T) -> T {
  claim every tolerance: Length {
    if max(wish, least).int() < far<T>() {
      range_of(result, tolerance) == kept_if_clear(wish.int(), least.int(), tolerance)
    }
  }

  exactly(max(wish, least)) + if wish >= least { 0 } else { T.of(1) }
}

// A tabular pair has a single value, which grouping can't round. That's `wish` if it's clear, and
// otherwise the nearest to 0 that is.
pub inline fn tabular<T: Lane>(wish: T, least: T) -> T {
  exactly(if wish >= least { wish } else { max(least, 0) })
}

// The adjustment of a pair that the rules name. A lock comes first, and a reference is only opened.
//
// A reference's goal is a single value even if it's opened, so that its accents can rely on it.
pub fn pinned(pair: Pair, gap: Gap?, wishes: Rules) -> Int {
  claim match wishes.locks.get(pair) {
    some(locked) => result == locked
    none => if gap is some(units) and units < wishes.clearance {
      units + result == wishes.clearance
    } else {
      result == 0
    }
  }

  if wishes.locks.get(pair) is some(locked) { return locked }
  if gap is some(units) { max(wishes.clearance - units, 0) } else { 0 }
}

// The range of mean white that the reference pairs have, and so counts as well spaced. `rows` is
// the fewest rows that one of them shares.
pub data Band { tightest: Mean, loosest: Mean, rows: RowCount }

// A pair's white for each row that it shares, in font units.
type Mean = Int where -max_mean <= it <= max_mean

const max_mean = 4 * font.max_units

type RowCount = Int where 1 <= it <= u16.max_value()

// Whether the band is just wide enough for these pairs.
pub spec fn Band.is_of(self, pairs: [Measure]) -> Bool {
  (every pair in pairs {
    pair.shared_rows >= @rows and @tightest <= mean_white(pair.white, pair.shared_rows) <= @loosest
  })
    and (any pair in pairs { mean_white(pair.white, pair.shared_rows) == @tightest })
    and (any pair in pairs { mean_white(pair.white, pair.shared_rows) == @loosest })
    and (any pair in pairs { pair.shared_rows == @rows })
}

pub spec fn mean_white(white: Int, shared_rows: Int) -> Int {
  if shared_rows > 0 { white.floor_div(shared_rows) } else { 0 }
}

// `measures` has one for each reference, in order.
pub fn Band.of(wishes: Rules, measures: [Measure]) -> Band {
  require measures.size == wishes.references.size
  claim succeeds == (measures.size > 0 and every pair in measures { pair.shared_rows > 0 })
  claim if succeeds { result.is_of(measures) }

  if measures.is_empty() { fail lines.missing("reference") }

  var band = Band { tightest: max_mean, loosest: -max_mean, rows: u16.max_value() }
  for i, pair in measures {
    invariant if i == 0 {
      band == Band { tightest: max_mean, loosest: -max_mean, rows: u16.max_value() }
    } else {
      band.is_of(measures[..i])
    }

    if pair.shared_rows == 0 {
      line = wishes.references.values()[i]
      fail Mistake { line, message: "a reference's glyphs need some ink at the same height" }
    }

    // An adjustment changes this by exactly its own amount, since it moves every row alike.
    mean: Mean = pair.white.floor_div(pair.shared_rows)
    band.tightest = min(band.tightest, mean)
    band.loosest = max(band.loosest, mean)
    band.rows = min(band.rows, pair.shared_rows)
  }

  band
}

// The smallest adjustment that brings a pair into the band, or as near as `limit` allows.
//
// A pair that shares fewer rows than any reference gets only that part of it. Otherwise a quotation
// mark would be pushed away from an r for the sake of the one row in which they meet.
pub spec fn Band.wish(self, white: Int, shared_rows: Int, limit: Int) -> Int {
  opaque

  claim result.abs() <= max(limit, 0)

  if shared_rows <= 0 or limit <= 0 { return 0 }
  mean = mean_white(white, shared_rows)
  target = if mean < @tightest { @tightest } else { min(mean, @loosest) }
  ((target - mean) * min(shared_rows, @rows) / @rows).clamp(-limit, limit)
}

// That wish, for the pair in each lane.
pub inline fn Band.evening<T: Lane>(self, pairs: Measured<T>, limit: Length) -> Row<T> {
  require limit < near<T>()
  claim every k in 0..lanes {
    if pairs.is_in_range(k) {
      result[k].int() == @wish(pairs.white(k), pairs.shared_rows[k], limit)
    }
  }

  var adjustments = filled<T>(0)
  for k in 0..lanes {
    cap = i32.wrap(pairs.gaps[k].int() + pairs.depth)
    adjustments[k] = T.of(@even_out(cap, pairs.shared_rows[k], pairs.shortfalls[k], limit))
  }

  adjustments
}

// The pair's white is `cap * rows - shortfall`. Nothing wraps for numbers that the claim covers.
inline fn Band.even_out(self, cap: i32, rows: i32, shortfall: i32, limit: Length) -> Int {
  spec is_pair = cap.abs() <= 1 << 25
    and 0 <= rows <= u16.max_value()
    and 0 <= shortfall <= rows * font.max_units
  claim -limit <= result <= limit
  claim if is_pair { result == @wish(cap * rows - shortfall, rows, limit) }

  mean = cap -% i32(divide_up(shortfall, max(rows, 1)))
  prove if is_pair and rows > 0 { mean == mean_white(cap * rows - shortfall, rows) }
  target = if mean < @tightest { i32(@tightest) } else { min(mean, i32(@loosest)) }
  (distance, part) = (max(target, mean) -% min(target, mean), min(rows, i32(@rows)))
  size = part_of(distance, part, @rows, limit)
  proof if is_pair { sign_comes_last(target - mean, part, @rows, limit) }
  if target < mean { -size } else { size }
}

proof fn sign_comes_last(amount: Int, part: Int, whole: Int, limit: Int) {
  require part >= 0, whole > 0, limit >= 0

  spec size = min(amount.abs() * part / whole, limit)
  claim (amount * part / whole).clamp(-limit, limit) == if amount < 0 { -size } else { size }
}

inline fn divide_up(total: i32, count: i32) -> Length {
  claim if 1 <= count <= u16.max_value() and 0 <= total <= count * font.max_units {
    result * count - count < total <= result * count
  }

  quotient(F64(total) + F64(count) - 0.5, count, font.max_units, proof_only(total + count - 1))
}

inline fn part_of(amount: i32, part: i32, whole: RowCount, most: Length) -> Length {
  claim result <= most
  claim if 0 <= amount <= 1 << 26 and 0 <= part <= whole {
    result == min(amount * part / whole, most)
  }

  padded = F64(amount) * F64(part) + 0.5
  prove if 0 <= amount <= 1 << 26 and 0 <= part <= whole { is_padded(padded, amount * part) }
  quotient(padded, i32(whole), most, proof_only(amount * part))
}

// Vectors can only divide floats. So `total` comes with a half added, which keeps the quotient so
// far from a whole number that rounding can't carry it past one.
inline fn quotient(padded: F64, divisor: i32, most: Length, total: ProofOnly<Int>) -> Length {
  spec is_exact = is_padded(padded, total) and 1 <= divisor <= u16.max_value()
  claim result <= most
  claim if is_exact { result * divisor <= total }
  claim if is_exact and result < most { total < result * divisor + divisor }

  (padded / F64(divisor)).to_int_clamped(0, most)
}

spec fn is_padded(padded: F64, total: Int) -> Bool {
  0 <= total <= 1 << 42 and (padded - F64(total) - 0.5).abs() <= 0.01
}
