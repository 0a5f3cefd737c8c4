// Finds the glyphs of a word that are under the clearance once the table has spaced it, for both
// the warnings and the proof sheet.
import ./font { GlyphId }
import ./kerning { Table }
import ./lanes { Lane }
import ./measure { Ruler }

// The positions of two glyphs in the word, whose gap is under the clearance.
pub data Squeeze { left: Size, right: Size, gap: Int }

// Those that have exactly `between` other glyphs between them, from left to right.
pub fn squeezes<T: Lane>(
  ruler: Ruler<T>,
  packed: Table<T>,
  word: [GlyphId],
  between: Size,
) -> List<Squeeze> {
  var found = List<Squeeze>()
  for right in between + 1..word.size {
    left = right - between - 1
    var gap: Int = ruler.pair(word[left], word[right]).gap else continue
    for i in left..right { gap += packed.adjustment(word[i], word[i + 1]) }
    for middle in word[left + 1..right] { gap += ruler.face.glyphs[middle].width }
    if gap < ruler.clearance { found.push(Squeeze { left, right, gap }) }
  }

  found
}

// The position of each glyph that's too close to a neighbor, or to the glyph beyond one.
pub fn too_close<T: Lane>(ruler: Ruler<T>, packed: Table<T>, word: [GlyphId]) -> Set<Size> {
  var positions = Set<Size>()
  for between in 0..=1 {
    for squeeze in squeezes(ruler, packed, word, between) {
      positions.extend([squeeze.left, squeeze.right])
    }
  }

  positions
}
