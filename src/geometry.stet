// The plain calculation on the bitmaps, which the vector code is proved to equal. None of it runs.
//
// `x` and `y` count pixels from the pen on the baseline, to the right and upward.
import ./font { Glyph }

pub spec fn is_ink(glyph: Glyph, x: Int, y: Int) -> Bool {
  glyph.bitmap.is_ink(glyph.top - 1 - y, x - glyph.left)
}

// The font units from the pen to a row's first ink, if it has any.
pub spec fn left_edge(glyph: Glyph, pixel: Int, y: Int) -> Int? {
  column = glyph.bitmap.ink_from(glyph.top - 1 - y, 0) else return none
  (glyph.left + column) * pixel
}

// The font units from a row's last ink to the end of the glyph's width, if it has any.
pub spec fn right_edge(glyph: Glyph, pixel: Int, y: Int) -> Int? {
  column = glyph.bitmap.ink_before(glyph.top - 1 - y, glyph.bitmap.columns) else return none
  glyph.width - (glyph.left + column + 1) * pixel
}
