// Measures every pair of glyphs: its closest gap, and the white space that it encloses.
//
// One glyph's right edge is compared with the left edges of a block of glyphs at once, one in each
// vector lane. Nothing is ever added up across lanes.
import parallel
import ./font { Font, Length, PositiveLength }
import ./profiles { Edge, Profile, blank }

const lanes = 32

type Lanes = [i32; lanes]

// The widest gap spans a full width, with each glyph's ink as far from the other as it can be.
const max_gap = 3 * font.max_units

pub type Gap = i32 where -2 * font.max_units <= it <= max_gap

// Two glyphs at their own widths, with no adjustment.
pub data Measure {
  // The shortest distance across from the first glyph's ink to the second's, among rows that are
  // less than the clearance apart. It's none if the two have no such rows.
  gap: Gap?,

  // How many rows have ink in both glyphs.
  shared_rows: u16,

  // The sum of the distances across those rows. None counts for more than `depth` beyond the gap,
  // since the eye doesn't take the inside of a c for space between letters.
  white: Int,
}

// `measures[first][second]`, by GlyphId.
pub type Measures = List<List<Measure>>

// The left profiles of up to `lanes` glyphs. `rows[i]` is `bottom + i` pixels above the baseline.
data Block { bottom: Int, rows: List<[Edge; lanes]> }

pub fn all_pairs(face: Font, clearance: Length, depth: Length) -> Measures {
  blocks = face.glyphs.chunks(lanes).map(glyphs => {
    Block.of(glyphs.map(glyph => profiles.left(glyph, face.pixel)))
  })

  parallel.map(face.glyphs, glyph => {
    right = profiles.right(glyph, face.pixel)
    var row = against_blocks(right, right.spread(clearance, face.pixel), blocks, depth)
    row.truncate(face.glyphs.size)
    row
  })
}

fn Block.of(lefts: [Profile]) -> Block {
  require 1 <= lefts.size <= lanes

  var bottom = lefts[0].bottom, top = lefts[0].top()
  for left in lefts {
    (bottom, top) = (min(bottom, left.bottom), max(top, left.top()))
  }

  var rows: List<[Edge; lanes]> = List.filled(top - bottom, [blank; lanes])
  for lane, left in lefts {
    for row, edge in left.edges { rows[left.bottom - bottom + row][lane] = edge }
  }

  Block { bottom, rows }
}

// Returns the parts of the profile and of the block that are at the same heights.
inline fn Block.facing(self, right: Profile) -> ([Edge], [[Edge; lanes]]) {
  claim result.0.size == result.1.size

  bottom = max(@bottom, right.bottom)
  top = min(@bottom + @rows.size, right.top())
  if bottom >= top { return (right.edges[..0], @rows[..0]) }
  (right.edges[bottom - right.bottom..top - right.bottom], @rows[bottom - @bottom..top - @bottom])
}

simd fn against_blocks(
  right: Profile,
  spread: Profile,
  blocks: [Block],
  depth: Length,
) -> List<Measure> {
  var measures = List<Measure>()
  measures.reserve(blocks.size * lanes)
  for block in blocks {
    gaps = closest_gaps(spread, block)
    (shared_rows, beyond_gap) = white_beyond(gaps, right, block, depth)
    for k in 0..lanes {
      measures.push(Measure {
        gap: if gaps[k] <= max_gap { gaps[k] } else { none },
        shared_rows: u16(shared_rows[k]),
        white: Int(gaps[k]) * shared_rows[k] + beyond_gap[k],
      })
    }
  }

  measures
}

// A lane with no ink near the profile's is left far above `max_gap`.
inline fn closest_gaps(spread: Profile, block: Block) -> Lanes {
  (rights, lefts) = block.facing(spread)
  var gaps = [i32(blank); lanes]
  for row, right in rights {
    for k in 0..lanes { gaps[k] = min(gaps[k], right + lefts[row][k]) }
  }

  gaps
}

// Counts each lane's shared rows, and adds up how much wider than its gap they are.
//
// The wrapping operators never wrap, and only spare the vector loop its guards. A glyph has at most
// 65,534 rows and each adds at most 32,767, which comes to less than 2^31.
inline fn white_beyond(gaps: Lanes, right: Profile, block: Block, depth: Length) -> (Lanes, Lanes) {
  (rights, lefts) = block.facing(right)
  var shared_rows = [i32(0); lanes], sums = [i32(0); lanes]
  for row, edge in rights {
    if edge == blank { continue }
    for k in 0..lanes {
      left = lefts[row][k]
      beyond = min((edge + left) -% gaps[k], i32(depth))
      shared_rows[k] = shared_rows[k] +% if left == blank { 0 } else { 1 }
      sums[k] = sums[k] +% if left == blank { 0 } else { beyond }
    }
  }

  (shared_rows, sums)
}
