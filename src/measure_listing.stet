// What the `measure` command prints.
import ./font { GlyphId }
import ./lanes { Lane }
import ./measure { Ruler }

pub const heading = "first\tsecond\tgap\theight\twhite\n"

// A line for each pair that begins with one of these glyphs, of which there are at most 32.
pub fn text_of<T: Lane>(ruler: Ruler<T>, firsts: [GlyphId]) -> Text {
  face = ruler.face
  var text = ""
  for lane, row in ruler.rows(firsts) {
    for second, pair in row {
      text.add("{face.glyphs[firsts[lane]].name}\t{face.glyphs[second].name}\t")
      if pair.gap is some(gap) { text.add_int(gap) } else { text.add("none") }
      text.add("\t{Int(pair.shared_rows) * face.pixel}\t{pair.white * face.pixel}\n")
    }
  }

  text
}
