// Measures pairs of glyphs: their closest gap, and the white space that they enclose.
//
// The right edges of a block of first glyphs, one in each vector lane, are compared with one second
// glyph's left edge at once. Nothing is ever added up across lanes.
part blocks, proofs/gaps, proofs/white

import parallel
import ./font { Font, Glyph, GlyphId, Length }
import ./geometry {
  Neighbors, is_at_most, is_near, lowest_row, near_across, right_edge, shared_in, white_in,
}
import ./lanes { Lane, Row, blank_units, filled, highest, lanes, units_of }
import ./profiles { Profile, edge_at, has_small_edges, is_left, tier_rows }

// The widest gap spans a full width, with each glyph's ink as far from the other as it can be.
pub type Gap = i32 where -2 * font.max_units <= it <= 3 * font.max_units

// Two glyphs at their own widths, with no adjustment.
pub data Measure {
  // The shortest distance across from the first glyph's ink to the second's, among rows that are
  // less than the clearance apart. It's none if the two have no such rows.
  gap: Gap?,

  // How many rows have ink in both glyphs.
  shared_rows: u16,

  // The sum of the distances across those rows. None counts for more than `depth` beyond the gap,
  // since the eye doesn't take the inside of a c for space between letters.
  white: Int,
}

// Measures any pairs of one font. That's quicker than storing and fetching millions of them.
pub type Ruler<T: Lane> {
  pub readonly face: read Font,
  pub readonly clearance: Length,
  pub readonly depth: Length,
  lefts: List<Profile<T.Edge>>,
  reach: Size,  // how many rows up and down the clearance looks
}
  claim @depth <= max_depth<T>()
  claim every glyph in @face.glyphs { has_small_edges<T>(glyph, @face.pixel) }
  claim @lefts.size == @face.glyphs.size
  claim every id, glyph in @face.glyphs { is_left<T>(@lefts[id], glyph, @face.pixel) }
  claim every first in @face.glyphs {
    every second in @face.glyphs {
      is_reach(@reach, Neighbors { first, second, pixel: @face.pixel, clearance: @clearance })
    }
  }

pub spec fn Ruler.neighbors<T: Lane>(self, first: Int, second: Int) -> Neighbors {
  require 0 <= first < @face.glyphs.size, 0 <= second < @face.glyphs.size

  Neighbors {
    first: @face.glyphs[first],
    second: @face.glyphs[second],
    pixel: @face.pixel,
    clearance: @clearance,
  }
}

// A pair's gap by the plain calculation.
pub spec fn Ruler.plain_gap<T: Lane>(self, first: Int, second: Int) -> Int? {
  is_pair = 0 <= first < @face.glyphs.size and 0 <= second < @face.glyphs.size
  if is_pair { @neighbors(first, second).gap() } else { none }
}

pub proof fn gap_is_small<T: Lane>(ruler: Ruler<T>, first: Int, second: Int) {
  claim if ruler.plain_gap(first, second) is some(gap) { gap >= -2 * T.max_overhang() }
}

// Whether a lane's number stands for this gap.
pub spec fn is_gap_in_lane<T: Lane>(units: T, gap: Int?) -> Bool {
  match gap {
    some(exact) => units.int() == exact and -2 * T.max_overhang() <= exact <= max_gap<T>()
    none => blank_units<T>() - T.max_overhang() <= units.int() <= blank_units<T>()
  }
}

// Anything above this is a distance to a blank row.
inline fn max_gap<T: Lane>() -> Int { 2 * T.max_inset() }

// A blank row has to be further away than any white that counts.
inline fn max_depth<T: Lane>() -> Int {
  T.of_edge(T.blank()).int() - T.max_overhang() - max_gap<T>()
}

pub fn fits<T: Lane>(face: Font, depth: Length) -> Bool {
  depth <= max_depth<T>() and face.glyphs.all(glyph => profiles.fits<T>(glyph, face.pixel))
}

pub fn Ruler.new<T: Lane>(face: Font, clearance: Length, depth: Length) -> Ruler<T> {
  require fits<T>(face, depth)
  claim identical(result.face, face), result.clearance == clearance, result.depth == depth

  lefts = parallel.map(face.glyphs, glyph => profiles.left<T>(glyph, face.pixel))
  (bottom, top) = extent(lefts)

  // Rows that are n apart have n - 1 pixels between them. None are further apart than the extent.
  reach = min(clearance.ceil_div(face.pixel), (top - bottom) * tier_rows)
  Ruler { face, clearance, depth, lefts, reach }
}

fn extent<E>(shapes: [Profile<E>]) -> (Int, Int) {
  claim every shape in shapes {
    result.0 <= shape.bottom and shape.bottom + shape.tiers.size <= result.1
  }

  var bottom = shapes[0].bottom, top = shapes[0].top()
  for shape in shapes {
    (bottom, top) = (min(bottom, shape.bottom), max(top, shape.top()))
  }

  (bottom, top)
}

// Returns the parts of two profiles that are at the same heights.
inline fn facing<A, B>(a: Profile<A>, b: Profile<B>) -> ([[A; tier_rows]], [[B; tier_rows]]) {
  spec start = max(a.bottom, b.bottom)
  spec size = max(min(a.bottom + a.tiers.size, b.bottom + b.tiers.size) - start, 0)
  claim result.0.size == size, result.1.size == size
  claim every i in 0..size {
    identical(result.0[i], a.tiers[start - a.bottom + i])
      and identical(result.1[i], b.tiers[start - b.bottom + i])
  }

  (bottom, top) = (max(a.bottom, b.bottom), min(a.top(), b.top()))
  if bottom >= top { return (a.tiers[..0], b.tiers[..0]) }
  (a.tiers[bottom - a.bottom..top - a.bottom], b.tiers[bottom - b.bottom..top - b.bottom])
}

// A lane with no ink near the second glyph's gets a number above any gap.
pub simd fn Ruler.gaps<T: Lane>(self, block: Block<T>, second: GlyphId) -> Row<T> {
  proved require @has_block(block)
  claim every k, first in block.firsts { is_gap_in_lane(result[k], @plain_gap(first, second)) }

  gaps = least_sums<T>(block.spread, @lefts[second])
  prove every k, first in block.firsts { is_gap_in_lane(gaps[k], @plain_gap(first, second)) } by {
    least_sum_is_gap<T>(@neighbors(first, second), block, @lefts[second], @reach, k, gaps[k])
  }

  gaps
}

inline fn least_sums<T: Lane>(wide: Profile<Row<T.Edge>>, shape: Profile<T.Edge>) -> Row<T> {
  spec low = shared_start(wide, shape)
  claim every k in 0..lanes {
    result[k].int() == least_sum<T>(wide, shape, k, low, shared_end(wide, shape))
  }

  (rights, lefts) = facing(wide, shape)
  var gaps = [T.of_edge(T.blank()); lanes]
  for i, left in lefts {
    invariant every k in 0..lanes {
      gaps[k].int() == least_sum<T>(wide, shape, k, low, low + i * tier_rows)
    }

    gaps = lesser_sums<T>(gaps, rights[i], left)
    prove every k in 0..lanes {
      gaps[k].int() == least_sum<T>(wide, shape, k, low, low + i * tier_rows + tier_rows)
    } by {
      unfold least_sum<T>(wide, shape, k, low, low + i * tier_rows + tier_rows) 4
    }
  }

  gaps
}

inline fn lesser_sums<T: Lane>(
  so_far: Row<T>,
  right: [Row<T.Edge>; tier_rows],
  left: [T.Edge; tier_rows],
) -> Row<T> {
  claim every k in 0..lanes {
    a = units_of<T>(right[0][k]) + units_of<T>(left[0])
    b = units_of<T>(right[1][k]) + units_of<T>(left[1])
    c = units_of<T>(right[2][k]) + units_of<T>(left[2])
    d = units_of<T>(right[3][k]) + units_of<T>(left[3])
    result[k].int() == min(so_far[k].int(), min(min(a, b), min(c, d)))
  }

  var gaps = so_far
  for k in 0..lanes {
    a = T.of_edge(right[0][k]) + T.of_edge(left[0])
    b = T.of_edge(right[1][k]) + T.of_edge(left[1])
    c = T.of_edge(right[2][k]) + T.of_edge(left[2])
    d = T.of_edge(right[3][k]) + T.of_edge(left[3])
    gaps[k] = min(gaps[k], min(min(a, b), min(c, d)))
  }

  gaps
}

pub inline fn gap_of<T: Lane>(units: T) -> Gap? {
  if units.int() <= max_gap<T>() { i32(units.int()) } else { none }
}

// A Measure in each lane. The white is `(gap + depth) * shared_rows - shortfall`.
pub data Measured<T> { gaps: Row<T>, shared_rows: Row<i32>, shortfalls: Row<i32>, depth: Length }

pub spec fn Measured.white<T: Lane>(self, k: Int) -> Int {
  require 0 <= k < lanes

  (@gaps[k].int() + @depth) * @shared_rows[k] - @shortfalls[k]
}

// Whether a lane's numbers are ones that a pair could have.
pub spec fn Measured.is_in_range<T: Lane>(self, k: Int) -> Bool {
  0 <= k < lanes
    and @gaps[k].int().abs() <= blank_units<T>()
    and 0 <= @shared_rows[k] <= u16.max_value()
    and 0 <= @shortfalls[k] <= @shared_rows[k] * @depth
}

// Whether a lane has what the plain calculation gives for this pair.
pub spec fn Measured.is_plain<T: Lane>(self, k: Int, pair: Neighbors) -> Bool {
  @is_in_range(k)
    and is_gap_in_lane(@gaps[k], pair.gap())
    and @shared_rows[k] == pair.shared_rows()
    and @white(k) == pair.white(@depth)
}

pub simd fn Ruler.measure<T: Lane>(self, block: Block<T>, second: GlyphId) -> Measured<T> {
  require @depth <= max_depth<T>()
  proved require @has_block(block)
  claim second < @face.glyphs.size, result.depth == @depth
  claim every k, first in block.firsts { result.is_plain(k, @neighbors(first, second)) }

  gaps = @gaps(block, second)
  (depth, widest) = (T.of(@depth), T.of(max_gap<T>()))
  var caps = filled<T>(0)
  for k in 0..lanes { caps[k] = min(gaps[k], widest) + depth }

  (shared_rows, shortfalls) = add_up<T>(block.rights, @lefts[second], caps, @depth)
  measured = Measured { gaps, shared_rows, shortfalls, depth: @depth }
  spec job = Summing { shapes: block.rights, shape: @lefts[second], caps, depth: @depth }
  prove every k, first in block.firsts { measured.is_plain(k, @neighbors(first, second)) } by {
    sums_are_plain<T>(job, @neighbors(first, second), k, gaps[k])
  }

  measured
}

// In each lane, counts the rows that have ink on both sides, and adds up how far they fall short of
// the cap. If none does so by more than `depth`, the sums move to 32 bits before a T could
// overflow.
inline fn add_up<T: Lane>(
  shapes: Profile<Row<T.Edge>>,
  shape: Profile<T.Edge>,
  caps: Row<T>,
  depth: Length,
) -> (Row<i32>, Row<i32>) {
  require depth <= max_depth<T>()
  spec job = Summing { shapes, shape, caps, depth }
  claim every k in 0..lanes {
    job.has_sums(k, result.0[k], result.1[k], 0, job.tier_count())
  }

  var shared_rows = [i32(0); lanes], shortfalls = [i32(0); lanes]
  (rights, lefts) = facing(shapes, shape)
  stretch = highest<T>().int() / (tier_rows * max(depth, 1))
  var start: Size = 0
  while start < lefts.size {
    invariant every k in 0..lanes { job.has_sums(k, shared_rows[k], shortfalls[k], 0, start) }

    stop = min(start + stretch, lefts.size)
    var counts = filled<T>(0), sums = filled<T>(0)
    for i in start..stop {
      invariant every k in 0..lanes { job.has_sums(k, counts[k].int(), sums[k].int(), start, i) }

      prove every k in 0..lanes { job.is_next_tier(k, start, i, rights[i], lefts[i]) } by {
        next_tier<T>(job, k, start, i, rights[i], lefts[i])
      }

      (counts, sums) = add_tier<T>(counts, sums, rights[i], lefts[i], caps)
    }

    (shared_rows, shortfalls) = (plus(shared_rows, counts), plus(shortfalls, sums))
    start = stop
  }

  (shared_rows, shortfalls)
}

// The wrapping additions only spare the vector loop its guards. `add_up` proves that none wraps.
inline fn add_tier<T: Lane>(
  old_counts: Row<T>,
  old_sums: Row<T>,
  right: [Row<T.Edge>; tier_rows],
  left: [T.Edge; tier_rows],
  caps: Row<T>,
) -> (Row<T>, Row<T>) {
  claim every k in 0..lanes {
    count = old_counts[k].int() + count_in_tier<T>(right, left, k)
    if count <= highest<T>().int() { result.0[k].int() == count }
  }

  claim every k in 0..lanes {
    sum = old_sums[k].int() + shortfall_in_tier<T>(right, left, k, caps[k].int())
    if old_sums[k] >= 0 and sum <= highest<T>().int() { result.1[k].int() == sum }
  }

  widest = T.of(max_gap<T>())
  var counts = old_counts, sums = old_sums
  for k in 0..lanes {
    var count: T = 0, sum: T = 0
    for r in 0..tier_rows {
      across = T.of_edge(right[r][k]) + T.of_edge(left[r])
      count += if across <= widest { T.of(1) } else { 0 }
      sum = sum.wrapping_add(caps[k] - min(across, caps[k]))
    }

    (counts[k], sums[k]) = (counts[k].wrapping_add(count), sums[k].wrapping_add(sum))
  }

  (counts, sums)
}

inline fn plus<T: Lane>(totals: Row<i32>, more: Row<T>) -> Row<i32> {
  claim every k in 0..lanes { result[k] == totals[k] + more[k].int() }

  var sums = totals
  for k in 0..lanes { sums[k] += i32(more[k].int()) }
  sums
}

// Whether it's exactly what the plain calculation gives for this pair.
pub spec fn Measure.is_plain(self, pair: Neighbors, depth: Int) -> Bool {
  @gap == pair.gap() and @shared_rows == pair.shared_rows() and @white == pair.white(depth)
}

fn Measured.in_lane<T: Lane>(self, k: Size) -> Measure {
  claim k < lanes
  claim result.gap == gap_of(@gaps[k]), result.shared_rows == @shared_rows[k]
  claim result.white == (@gaps[k].int() + @depth) * @shared_rows[k] - @shortfalls[k]

  Measure {
    gap: gap_of(@gaps[k]),
    shared_rows: u16(@shared_rows[k]),
    white: (@gaps[k].int() + @depth) * @shared_rows[k] - @shortfalls[k],
  }
}

// Measures each of up to `lanes` first glyphs against every glyph.
pub simd fn Ruler.rows<T: Lane>(self, firsts: [GlyphId]) -> List<List<Measure>> {
  claim result.size == firsts.size
  claim every k, row in result {
    row.size == @face.glyphs.size
      and every second, pair in row { pair.is_plain(@neighbors(firsts[k], second), @depth) }
  }

  block = @block(firsts)
  var rows = firsts.map(_ => List<Measure>())
  for second in 0..@lefts.size {
    invariant every k, row in rows {
      row.size == second
        and every earlier, pair in row { pair.is_plain(@neighbors(firsts[k], earlier), @depth) }
    }

    measured = @measure(block, second)
    for lane, edit row in rows { row.push(measured.in_lane(lane)) }
  }

  rows
}

// The gaps between up to `lanes` first glyphs and every glyph. `gap_of` reads them.
pub simd fn Ruler.gap_strip<T: Lane>(self, firsts: [GlyphId]) -> List<Row<T>> {
  block = @block(firsts)
  var strip = List.filled(@lefts.size, filled<T>(0))
  for second, edit row in strip { row = @gaps(block, second) }
  strip
}

pub simd fn Ruler.pair<T: Lane>(self, first: GlyphId, second: GlyphId) -> Measure {
  claim first < @face.glyphs.size, second < @face.glyphs.size
  claim result.is_plain(@neighbors(first, second), @depth)

  @measure(@block([first]), second).in_lane(0)
}
