// Measures pairs of glyphs: their closest gap, and the white space that they enclose.
//
// The right edges of a block of first glyphs, one in each vector lane, are compared with one second
// glyph's left edge at once. Nothing is ever added up across lanes.
import parallel
import ./font { Font, GlyphId, Length }
import ./lanes { Lane, Row, filled, highest, lanes }
import ./profiles { Profile, tier_rows }

// The widest gap spans a full width, with each glyph's ink as far from the other as it can be.
pub type Gap = i32 where -2 * font.max_units <= it <= 3 * font.max_units

// Two glyphs at their own widths, with no adjustment.
pub data Measure {
  // The shortest distance across from the first glyph's ink to the second's, among rows that are
  // less than the clearance apart. It's none if the two have no such rows.
  gap: Gap?,

  // How many rows have ink in both glyphs.
  shared_rows: u16,

  // The sum of the distances across those rows. None counts for more than `depth` beyond the gap,
  // since the eye doesn't take the inside of a c for space between letters.
  white: Int,
}

// Measures any pairs of one font. That's quicker than storing and fetching millions of them.
pub type Ruler<T: Lane> {
  pub readonly face: read Font,
  lefts: List<Profile<T.Edge>>,
  reach: Size,  // how many rows up and down the clearance looks
  depth: Length,
}

// Anything above this is a distance to a blank row.
inline fn max_gap<T: Lane>() -> Int { 2 * T.max_inset() }

// A blank row has to be further away than any white that counts.
inline fn max_depth<T: Lane>() -> Int {
  T.of_edge(T.blank()).int() - T.max_overhang() - max_gap<T>()
}

pub fn fits<T: Lane>(face: Font, depth: Length) -> Bool {
  depth <= max_depth<T>() and face.glyphs.all(glyph => profiles.fits<T>(glyph, face.pixel))
}

pub fn Ruler.new<T: Lane>(face: Font, clearance: Length, depth: Length) -> Ruler<T> {
  require fits<T>(face, depth)

  lefts = parallel.map(face.glyphs, glyph => profiles.left<T>(glyph, face.pixel))
  (bottom, top) = extent(lefts)

  // Rows that are n apart have n - 1 pixels between them. None are further apart than the extent.
  reach = min(clearance.ceil_div(face.pixel), (top - bottom) * tier_rows)
  Ruler { face, lefts, reach, depth }
}

fn extent<E>(shapes: [Profile<E>]) -> (Int, Int) {
  var bottom = shapes[0].bottom, top = shapes[0].top()
  for shape in shapes {
    (bottom, top) = (min(bottom, shape.bottom), max(top, shape.top()))
  }

  (bottom, top)
}

// The right edges of up to `lanes` first glyphs. Any lanes that are left over are blank.
pub type Block<T: Lane> { rights: Profile<Row<T.Edge>>, spread: Profile<Row<T.Edge>> }

pub fn Ruler.block<T: Lane>(self, firsts: [GlyphId]) -> Block<T> {
  require 1 <= firsts.size <= lanes

  shapes = firsts.map(id => profiles.right<T>(@face.glyphs[id], @face.pixel))
  (bottom, top) = extent(shapes)
  var tiers = List.filled(top - bottom, [[T.blank(); lanes]; tier_rows])
  for lane, shape in shapes {
    for i, edges in shape.tiers {
      edit tier = tiers[shape.bottom - bottom + i]
      for r in 0..tier_rows { tier[r][lane] = edges[r] }
    }
  }

  rights = Profile { bottom, tiers }
  Block { spread: spread<T>(rights, @reach), rights }
}

// Gives each row the outermost edge of all rows within `reach` of it. Comparing that with a
// neighbor straight across also finds ink that's close diagonally.
simd fn spread<T: Lane>(rights: Profile<Row<T.Edge>>, reach: Size) -> Profile<Row<T.Edge>> {
  margin = reach.ceil_div(tier_rows)
  var rows = List.filled(margin * tier_rows + reach, [T.blank(); lanes])
  for tier in rights.tiers { rows.extend(tier) }
  rows.grow_by(margin * tier_rows + reach, [T.blank(); lanes])

  // Each row stands for itself and those above it, `covered` in all, which doubles in each pass.
  var covered = 1
  while covered <= 2 * reach {
    step = min(covered, 2 * reach + 1 - covered)
    for y in 0..rows.size - step {
      var row = rows[y]
      for k in 0..lanes { row[k] = T.nearer(row[k], rows[y + step][k]) }
      rows[y] = row
    }

    covered += step
  }

  tiers = List.filled_by(rights.tiers.size + 2 * margin, i => {
    [rows[4 * i], rows[4 * i + 1], rows[4 * i + 2], rows[4 * i + 3]]
  })

  Profile { bottom: rights.bottom - margin, tiers }
}

// Returns the parts of two profiles that are at the same heights.
inline fn facing<A, B>(a: Profile<A>, b: Profile<B>) -> ([[A; tier_rows]], [[B; tier_rows]]) {
  claim result.0.size == result.1.size

  (bottom, top) = (max(a.bottom, b.bottom), min(a.top(), b.top()))
  if bottom >= top { return (a.tiers[..0], b.tiers[..0]) }
  (a.tiers[bottom - a.bottom..top - a.bottom], b.tiers[bottom - b.bottom..top - b.bottom])
}

// A lane with no ink near the second glyph's gets a number above any gap.
pub simd fn Ruler.gaps<T: Lane>(self, block: Block<T>, second: GlyphId) -> Row<T> {
  (rights, lefts) = facing(block.spread, @lefts[second])
  var gaps = [T.of_edge(T.blank()); lanes]
  for i, left in lefts {
    for k in 0..lanes {
      a = T.of_edge(rights[i][0][k]) + T.of_edge(left[0])
      b = T.of_edge(rights[i][1][k]) + T.of_edge(left[1])
      c = T.of_edge(rights[i][2][k]) + T.of_edge(left[2])
      d = T.of_edge(rights[i][3][k]) + T.of_edge(left[3])
      gaps[k] = min(gaps[k], min(min(a, b), min(c, d)))
    }
  }

  gaps
}

pub inline fn gap_of<T: Lane>(units: T) -> Gap? {
  if units.int() <= max_gap<T>() { i32(units.int()) } else { none }
}

// A Measure in each lane. The white is `(gap + depth) * shared_rows - shortfall`.
pub data Measured<T> { gaps: Row<T>, shared_rows: Row<i32>, shortfalls: Row<i32>, depth: Length }

// The wrapping additions never wrap, and only spare the vector loop its guards. A row falls short
// by at most `depth`, and the sums move to 32 bits before a T could overflow. A glyph has at most
// 65,534 rows, so they stay below 2^31.
pub simd fn Ruler.measure<T: Lane>(self, block: Block<T>, second: GlyphId) -> Measured<T> {
  require @depth <= max_depth<T>()

  gaps = @gaps(block, second)
  (depth, widest) = (T.of(@depth), T.of(max_gap<T>()))
  var caps = filled<T>(0), shared_rows = [i32(0); lanes], shortfalls = [i32(0); lanes]
  for k in 0..lanes { caps[k] = min(gaps[k], widest) + depth }

  (rights, lefts) = facing(block.rights, @lefts[second])
  stretch = highest<T>().int() / (tier_rows * max(@depth, 1))
  for start in 0..lefts.size by stretch {
    var counts = filled<T>(0), sums = filled<T>(0)
    for i in start..min(start + stretch, lefts.size) {
      for k in 0..lanes {
        var count: T = 0, sum: T = 0
        for r in 0..tier_rows {
          across = T.of_edge(rights[i][r][k]) + T.of_edge(lefts[i][r])
          count += if across <= widest { T.of(1) } else { 0 }
          sum = sum.wrapping_add(caps[k] - min(across, caps[k]))
        }

        (counts[k], sums[k]) = (counts[k].wrapping_add(count), sums[k].wrapping_add(sum))
      }
    }

    for k in 0..lanes {
      shared_rows[k] += i32(counts[k].int())
      shortfalls[k] += i32(sums[k].int())
    }
  }

  Measured { gaps, shared_rows, shortfalls, depth: @depth }
}

fn Measured.in_lane<T: Lane>(self, k: Size) -> Measure {
  Measure {
    gap: gap_of(@gaps[k]),
    shared_rows: u16(@shared_rows[k]),
    white: (@gaps[k].int() + @depth) * @shared_rows[k] - @shortfalls[k],
  }
}

// Measures each of up to `lanes` first glyphs against every glyph.
pub simd fn Ruler.rows<T: Lane>(self, firsts: [GlyphId]) -> List<List<Measure>> {
  block = @block(firsts)
  var rows = firsts.map(_ => List<Measure>())
  for second in 0..@lefts.size {
    measured = @measure(block, second)
    for lane, edit row in rows { row.push(measured.in_lane(lane)) }
  }

  rows
}

// The gaps between up to `lanes` first glyphs and every glyph. `gap_of` reads them.
pub simd fn Ruler.gap_strip<T: Lane>(self, firsts: [GlyphId]) -> List<Row<T>> {
  block = @block(firsts)
  var strip = List.filled(@lefts.size, filled<T>(0))
  for second, edit row in strip { row = @gaps(block, second) }
  strip
}

pub simd fn Ruler.pair<T: Lane>(self, first: GlyphId, second: GlyphId) -> Measure {
  @measure(@block([first]), second).in_lane(0)
}
