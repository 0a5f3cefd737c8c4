// A glyph's edges, with one number for each row of pixels.
import ./font { Glyph, PositiveLength }
import ./lanes { Lane }

// Vector code takes this many rows at a time, so that each step needn't wait for the last.
pub const tier_rows = 4

// `tiers[i][r]` is for the row that's `(bottom + i) * tier_rows + r` pixels above the baseline.
pub data Profile<E> { bottom: Int, tiers: List<[E; tier_rows]> }

// The first tier above the profile.
pub fn Profile.top<E>(self) -> Int { @bottom + @tiers.size }

pub fn left<T: Lane>(glyph: Glyph, pixel: PositiveLength) -> Profile<T.Edge> {
  extract<T>(glyph, row => (glyph.left + try glyph.bitmap.first_ink(row)) * pixel)
}

pub fn right<T: Lane>(glyph: Glyph, pixel: PositiveLength) -> Profile<T.Edge> {
  extract<T>(glyph, row => glyph.width - (glyph.left + 1 + try glyph.bitmap.last_ink(row)) * pixel)
}

inline fn extract<T: Lane>(glyph: Glyph, edge_of: fn(Size) -> Int?) -> Profile<T.Edge> {
  bottom = (glyph.top - glyph.bitmap.rows).floor_div(tier_rows)
  height = glyph.top - bottom * tier_rows
  var tiers = List.filled(height.ceil_div(tier_rows), [T.blank(); tier_rows])
  for row in 0..glyph.bitmap.rows {
    y = Size(height - 1 - row)
    if edge_of(row) is some(units) { tiers[y / tier_rows][y % tier_rows] = T.edge(units) }
  }

  Profile { bottom, tiers }
}

// Whether both of the glyph's edges are sure to fit in a T.
pub fn fits<T: Lane>(glyph: Glyph, pixel: PositiveLength) -> Bool {
  (start, end) = (glyph.left * pixel, (glyph.left + glyph.bitmap.columns) * pixel)
  glyph.bitmap.rows == 0 or [start, end, glyph.width - start, glyph.width - end].all(edge => {
    -T.max_overhang() <= edge <= T.max_inset()
  })
}
