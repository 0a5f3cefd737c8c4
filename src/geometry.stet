// The plain calculation on the bitmaps, which the vector code is proved to equal. None of it runs.
//
// `x` and `y` count pixels from the pen on the baseline, to the right and upward.
import ./font { Glyph }

pub spec fn is_ink(glyph: Glyph, x: Int, y: Int) -> Bool {
  glyph.bitmap.is_ink(glyph.top - 1 - y, x - glyph.left)
}

// The font units from the pen to a row's first ink, if it has any.
pub spec fn left_edge(glyph: Glyph, pixel: Int, y: Int) -> Int? {
  column = glyph.bitmap.ink_from(glyph.top - 1 - y, 0) else return none
  (glyph.left + column) * pixel
}

// The font units from a row's last ink to the end of the glyph's width, if it has any.
pub spec fn right_edge(glyph: Glyph, pixel: Int, y: Int) -> Int? {
  column = glyph.bitmap.ink_before(glyph.top - 1 - y, glyph.bitmap.columns) else return none
  glyph.width - (glyph.left + column + 1) * pixel
}

// Whether two rows are less than the clearance apart. Neighbors have no pixel between them.
pub spec fn is_near(y1: Int, y2: Int, pixel: Int, clearance: Int) -> Bool {
  ((y1 - y2).abs() - 1) * pixel < clearance
}

// The distance from the first glyph's ink in one row to the second's in another, if both have any.
pub spec fn across(first: Glyph, second: Glyph, pixel: Int, y1: Int, y2: Int) -> Int? {
  right = right_edge(first, pixel, y1) else return none
  left = left_edge(second, pixel, y2) else return none
  right + left
}

// The same, but only for rows that are less than the clearance apart.
pub spec fn near_across(pair: Neighbors, y1: Int, y2: Int) -> Int? {
  if not is_near(y1, y2, pair.pixel, pair.clearance) { return none }
  across(pair.first, pair.second, pair.pixel, y1, y2)
}

// Two glyphs side by side, at their own widths.
pub spec data Neighbors { first: Glyph, second: Glyph, pixel: Int, clearance: Int }

pub spec fn lowest_row(glyph: Glyph) -> Int { glyph.top - glyph.bitmap.rows }

// The shortest of those distances, or none if there aren't any.
pub spec fn Neighbors.gap(self) -> Int? {
  opaque

  claim is_gap(self, result)

  gap_below(self, @second.top)
}

pub spec fn is_gap(pair: Neighbors, gap: Int?) -> Bool {
  (every y1 in lowest_row(pair.first)..pair.first.top {
    every y2 in lowest_row(pair.second)..pair.second.top {
      is_at_most(gap, near_across(pair, y1, y2))
    }
  })
    and (gap is none or any y1 in lowest_row(pair.first)..pair.first.top {
      any y2 in lowest_row(pair.second)..pair.second.top { gap == near_across(pair, y1, y2) }
    })
}

// No distance at all counts as longer than any.
pub spec fn is_at_most(a: Int?, b: Int?) -> Bool {
  if b is some(other) { a is some(units) and units <= other } else { true }
}

spec fn shorter(a: Int?, b: Int?) -> Int? {
  if is_at_most(a, b) { a } else { b }
}

// The gap to the second glyph's rows below `end`.
spec fn gap_below(pair: Neighbors, end: Int) -> Int? {
  decreases end - lowest_row(pair.second)
  claim every y2 in lowest_row(pair.second)..end {
    is_at_most(result, gap_to_row(pair, y2, pair.first.top))
  }

  claim result is none
    or any y2 in lowest_row(pair.second)..end { result == gap_to_row(pair, y2, pair.first.top) }

  if end <= lowest_row(pair.second) { return none }
  shorter(gap_below(pair, end - 1), gap_to_row(pair, end - 1, pair.first.top))
}

// The gap from the first glyph's rows below `end` to one row of the second.
spec fn gap_to_row(pair: Neighbors, y2: Int, end: Int) -> Int? {
  decreases end - lowest_row(pair.first)
  claim every y1 in lowest_row(pair.first)..end { is_at_most(result, near_across(pair, y1, y2)) }
  claim result is none
    or any y1 in lowest_row(pair.first)..end { result == near_across(pair, y1, y2) }

  if end <= lowest_row(pair.first) { return none }
  shorter(gap_to_row(pair, y2, end - 1), near_across(pair, end - 1, y2))
}

// How many rows have ink in both glyphs.
pub spec fn Neighbors.shared_rows(self) -> Int {
  opaque

  claim 0 <= result <= @second.bitmap.rows

  shared_in(self, lowest_row(@second), @second.top)
}

// The sum of the distances across those rows, each up to `depth` beyond the gap.
pub spec fn Neighbors.white(self, depth: Int) -> Int {
  opaque
  gap = @gap() else return 0
  white_in(self, gap + depth, lowest_row(@second), @second.top)
}

pub spec fn shared_in(pair: Neighbors, low: Int, end: Int) -> Int {
  decreases end - low
  claim 0 <= result <= max(end - low, 0)

  if end <= low { return 0 }
  shared_in(pair, low, end - 1) + if pair.straight_across(end - 1) is none { 0 } else { 1 }
}

pub spec fn white_in(pair: Neighbors, most: Int, low: Int, end: Int) -> Int {
  decreases end - low

  if end <= low { return 0 }
  white_in(pair, most, low, end - 1)
    + if pair.straight_across(end - 1) is some(units) { min(units, most) } else { 0 }
}

pub spec fn Neighbors.straight_across(self, y: Int) -> Int? {
  across(@first, @second, @pixel, y, y)
}

// With this adjustment, no pixel of the second glyph's ink is less than the clearance to the right
// of one of the first's, unless they're at least the clearance apart in height.
pub spec fn keeps_ink_apart(pair: Neighbors, adjustment: Int) -> Bool {
  opaque
  every x1: Int, y1: Int, x2: Int, y2: Int {
    if is_ink(pair.first, x1, y1) and is_ink(pair.second, x2, y2) {
      beside = pair.first.width + adjustment + (x2 - x1 - 1) * pair.pixel
      above = ((y1 - y2).abs() - 1) * pair.pixel
      beside >= pair.clearance or above >= pair.clearance
    }
  }
}

pub proof fn a_clear_gap_keeps_ink_apart(pair: Neighbors, adjustment: Int) {
  require pair.pixel > 0
  require if pair.gap() is some(gap) { gap + adjustment >= pair.clearance }
  claim keeps_ink_apart(pair, adjustment)
}
