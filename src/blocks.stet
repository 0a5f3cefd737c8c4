// Puts the right edges of 32 glyphs side by side, for vector code to measure at once.
part of measure

// The right edges of up to `lanes` first glyphs. Any lanes that are left over are blank.
pub type Block<T: Lane> {
  pub readonly firsts: ProofOnly<List<GlyphId>>,
  rights: Profile<Row<T.Edge>>,
  spread: Profile<Row<T.Edge>>,
}

// Whether the block has the edges of its `firsts` in this ruler's font.
pub spec fn Ruler.has_block<T: Lane>(self, block: Block<T>) -> Bool {
  opaque
  block.firsts.size <= lanes
    and is_spread<T>(block.spread, block.rights, @reach)
    and every k, first in block.firsts {
      first < @face.glyphs.size and has_right<T>(block.rights, k, @face.glyphs[first], @face.pixel)
    }
}

pub fn Ruler.block<T: Lane>(self, firsts: [GlyphId]) -> Block<T> {
  require 1 <= firsts.size <= lanes
  claim result.firsts == firsts, @has_block(result)
  claim every first in firsts { first < @face.glyphs.size }

  shapes = firsts.map(id => profiles.right<T>(@face.glyphs[id], @face.pixel))
  rights = side_by_side<T>(shapes)
  Block { firsts: proof_only(firsts), spread: spread<T>(rights, @reach), rights }
}

// Puts each profile in a lane.
fn side_by_side<T: Lane>(shapes: [Profile<T.Edge>]) -> Profile<Row<T.Edge>> {
  require shapes.size <= lanes
  claim every k, shape in shapes {
    every y: Int { lane_at<T>(result, k, y) == edge_at<T>(shape, y) }
  }

  (bottom, top) = extent(shapes)
  var tiers = List.filled(top - bottom, [[T.blank(); lanes]; tier_rows])
  for lane, shape in shapes {
    invariant every k in 0..shapes.size {
      every i in 0..tiers.size {
        every r in 0..tier_rows {
          units_of<T>(tiers[i][r][k])
            == if k < lane {
              edge_at<T>(shapes[k], (bottom + i) * tier_rows + r)
            } else {
              blank_units<T>()
            }
        }
      }
    }

    fill_lane<T>(edit tiers, lane, shape.tiers, shape.bottom - bottom)
  }

  Profile { bottom, tiers }
}

inline fn fill_lane<T: Lane>(
  edit tiers: [[Row<T.Edge>; tier_rows]],
  lane: Size,
  edges: [[T.Edge; tier_rows]],
  start: Int,
) {
  claim every i in 0..tiers.size {
    every r in 0..tier_rows {
      every k in 0..lanes {
        is_new = k == lane and start <= i < start + edges.size
        units_of<T>(tiers[i][r][k])
          == units_of<T>(if is_new { edges[i - start][r] } else { (old tiers)[i][r][k] })
      }
    }
  }

  for done, tier in edges {
    edit rows = tiers[start + done]
    for r in 0..tier_rows { rows[r][lane] = tier[r] }
  }
}

// Gives each row the outermost edge of all rows within `reach` of it. Comparing that with a
// neighbor straight across also finds ink that's close diagonally.
simd fn spread<T: Lane>(rights: Profile<Row<T.Edge>>, reach: Size) -> Profile<Row<T.Edge>> {
  claim is_spread<T>(result, rights, reach)

  margin = reach.ceil_div(tier_rows)
  var rows = padded<T>(rights, margin * tier_rows + reach)
  spec low = (rights.bottom - margin) * tier_rows - reach
  spec size = rows.size

  // Each row stands for itself and those above it, `covered` in all, which doubles in each pass.
  var covered = 1
  while covered <= 2 * reach {
    invariant 1 <= covered <= 2 * reach + 1, rows.size == size
    invariant every y in 0..size - covered + 1 {
      every k in 0..lanes {
        units_of<T>(rows[y][k]) == outermost<T>(rights, k, low + y, low + y + covered)
      }
    }

    step = min(covered, 2 * reach + 1 - covered)
    take_nearer<T>(edit rows, step)
    covered += step
  }

  tiers = List.filled_by(rights.tiers.size + 2 * margin, i => {
    [rows[4 * i], rows[4 * i + 1], rows[4 * i + 2], rows[4 * i + 3]]
  })

  Profile { bottom: rights.bottom - margin, tiers }
}

// The rows from the bottom up, with `padding` blank ones at each end.
inline fn padded<T: Lane>(rights: Profile<Row<T.Edge>>, padding: Size) -> List<Row<T.Edge>> {
  claim result.size == rights.tiers.size * tier_rows + 2 * padding
  claim every y in 0..result.size {
    every k in 0..lanes {
      units_of<T>(result[y][k]) == lane_at<T>(rights, k, rights.bottom * tier_rows - padding + y)
    }
  }

  var rows = List.filled(padding, [T.blank(); lanes])
  for tier in rights.tiers { rows.extend(tier) }
  rows.grow_by(padding, [T.blank(); lanes])
  rows
}

// Each row takes the edge of the one that's `step` above it, where that's further out.
inline fn take_nearer<T: Lane>(edit rows: [Row<T.Edge>], step: Size) {
  claim every y in 0..rows.size - step {
    every k in 0..lanes {
      units_of<T>(rows[y][k])
        == min(units_of<T>((old rows)[y][k]), units_of<T>((old rows)[y + step][k]))
    }
  }

  for y in 0..rows.size - step {
    var row = rows[y]
    for k in 0..lanes { row[k] = T.nearer(row[k], rows[y + step][k]) }
    rows[y] = row
  }
}
