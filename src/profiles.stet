// A glyph's edges, with one number for each row of pixels.
import ./font { Glyph, Length, PositiveLength }

// The edge of a row with no ink. It's so far away that it never wins a minimum, which lets vector
// code treat such rows like any other, and so near that two of them add up in 32 bits.
pub const blank = 1 << 24

// The white between a row's ink and one side of the glyph's width, in font units. It's negative
// where the ink hangs over that side.
pub type Edge = i32 where -font.max_units <= it <= blank

// `edges[i]` is for the row that's `bottom + i` pixels above the baseline.
pub data Profile { bottom: Int, edges: List<Edge> }

// The first row above the profile.
pub fn Profile.top(self) -> Int { @bottom + @edges.size }

pub fn left(glyph: Glyph, pixel: PositiveLength) -> Profile {
  extract(glyph, row => (glyph.left + try glyph.bitmap.first_ink(row)) * pixel)
}

pub fn right(glyph: Glyph, pixel: PositiveLength) -> Profile {
  extract(glyph, row => glyph.width - (glyph.left + 1 + try glyph.bitmap.last_ink(row)) * pixel)
}

fn extract(glyph: Glyph, edge_of: fn(Size) -> Int?) -> Profile {
  var edges = List<Edge>()
  for row in reverse 0..glyph.bitmap.rows { edges.push(i32(edge_of(row) else blank)) }
  Profile { bottom: glyph.top - edges.size, edges }
}

// Gives each row the outermost edge of all rows that are less than `clearance` above or below it.
// Comparing that with a neighbor straight across also finds ink that's close diagonally.
pub fn Profile.spread(self, clearance: Length, pixel: PositiveLength) -> Profile {
  // Rows that are n apart have n - 1 pixels between them.
  reach = clearance.ceil_div(pixel)

  var edges: List<Edge> = List.filled(@edges.size + 2 * reach, blank)
  for row, edge in @edges {
    for edit near in edges[row..row + 2 * reach + 1] { near = min(near, edge) }
  }

  Profile { bottom: @bottom - reach, edges }
}
