// A glyph's edges, with one number for each row of pixels.
import ./font { Glyph, PositiveLength }
import ./geometry { left_edge, right_edge }
import ./lanes { Lane, blank_units, units_of }

// Vector code takes this many rows at a time, so that each step needn't wait for the last.
pub const tier_rows = 4

// `tiers[i][r]` is for the row that's `(bottom + i) * tier_rows + r` pixels above the baseline.
pub data Profile<E> { bottom: Int, tiers: List<[E; tier_rows]> }

// The first tier above the profile.
pub fn Profile.top<E>(self) -> Int { @bottom + @tiers.size }

// The edge at any height, in font units.
pub spec fn edge_at<T: Lane>(shape: Profile<T.Edge>, y: Int) -> Int {
  i = y.floor_div(tier_rows) - shape.bottom
  if 0 <= i < shape.tiers.size {
    units_of<T>(shape.tiers[i][y.floor_mod(tier_rows)])
  } else {
    blank_units<T>()
  }
}

// Whether the profile has a place for each of the glyph's rows.
pub spec fn Profile.spans<E>(self, glyph: Glyph) -> Bool {
  @bottom * tier_rows <= glyph.top - glyph.bitmap.rows
    and glyph.top <= (@bottom + @tiers.size) * tier_rows
}

pub spec fn is_left<T: Lane>(shape: Profile<T.Edge>, glyph: Glyph, pixel: Int) -> Bool {
  shape.spans(glyph) and every y: Int {
    edge_at<T>(shape, y) == (left_edge(glyph, pixel, y) else blank_units<T>())
  }
}

pub spec fn is_right<T: Lane>(shape: Profile<T.Edge>, glyph: Glyph, pixel: Int) -> Bool {
  every y: Int {
    edge_at<T>(shape, y) == (right_edge(glyph, pixel, y) else blank_units<T>())
  }
}

pub fn left<T: Lane>(glyph: Glyph, pixel: PositiveLength) -> Profile<T.Edge> {
  claim is_left<T>(result, glyph, pixel)

  extract<T>(glyph, pixel, :left)
}

pub fn right<T: Lane>(glyph: Glyph, pixel: PositiveLength) -> Profile<T.Edge> {
  claim is_right<T>(result, glyph, pixel)

  extract<T>(glyph, pixel, :right)
}

type Flank = left | right

spec fn plain_edge(glyph: Glyph, pixel: Int, flank: Flank, y: Int) -> Int? {
  if flank is :left { left_edge(glyph, pixel, y) } else { right_edge(glyph, pixel, y) }
}

inline fn edge_of(glyph: Glyph, pixel: PositiveLength, flank: Flank, row: Size) -> Int? {
  claim if row < glyph.bitmap.rows {
    result == plain_edge(glyph, pixel, flank, glyph.top - 1 - row)
  }

  match flank {
    :left => (glyph.left + try glyph.bitmap.first_ink(row)) * pixel
    :right => glyph.width - (glyph.left + 1 + try glyph.bitmap.last_ink(row)) * pixel
  }
}

inline fn extract<T: Lane>(glyph: Glyph, pixel: PositiveLength, flank: Flank) -> Profile<T.Edge> {
  claim result.spans(glyph)
  claim every y: Int {
    edge_at<T>(result, y) == (plain_edge(glyph, pixel, flank, y) else blank_units<T>())
  }

  bottom = (glyph.top - glyph.bitmap.rows).floor_div(tier_rows)
  height = glyph.top - bottom * tier_rows
  var tiers = List.filled(height.ceil_div(tier_rows), [T.blank(); tier_rows])
  for row in 0..glyph.bitmap.rows {
    invariant tiers.size == height.ceil_div(tier_rows)
    invariant every i in 0..tiers.size {
      every r in 0..tier_rows {
        at = (bottom + i) * tier_rows + r
        edge = if at >= glyph.top - row { plain_edge(glyph, pixel, flank, at) } else { none }
        units_of<T>(tiers[i][r]) == (edge else blank_units<T>())
      }
    }

    y = Size(height - 1 - row)
    if edge_of(glyph, pixel, flank, row) is some(units) {
      tiers[y / tier_rows][y % tier_rows] = T.edge(units)
    }
  }

  Profile { bottom, tiers }
}

// Whether both of the glyph's edges are sure to fit in a T.
pub fn fits<T: Lane>(glyph: Glyph, pixel: PositiveLength) -> Bool {
  claim if result { has_small_edges<T>(glyph, pixel) }
  claim not glyph.is_in_bounds(pixel) or T.max_overhang() < font.max_units or result

  (start, end) = (glyph.left * pixel, (glyph.left + glyph.bitmap.columns) * pixel)
  glyph.bitmap.rows == 0 or [start, end, glyph.width - start, glyph.width - end].all(edge => {
    -T.max_overhang() <= edge <= T.max_inset()
  })
}

pub spec fn has_small_edges<T: Lane>(glyph: Glyph, pixel: Int) -> Bool {
  every y: Int {
    (if left_edge(glyph, pixel, y) is some(units) { -T.max_overhang() <= units <= T.max_inset() })
      and (if right_edge(glyph, pixel, y) is some(units) {
        -T.max_overhang() <= units <= T.max_inset()
      })
  }
}
