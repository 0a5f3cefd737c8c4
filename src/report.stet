// The measures as text, and what the typesetter is told about the table.
import ./font { Font, GlyphId }
import ./kerning { Table }
import ./lanes { Lane }
import ./measure { Ruler }
import ./rules { Pair, Rules }

pub fn pair_name(face: Font, pair: Pair) -> Text {
  "{face.glyphs[pair.0].name} {face.glyphs[pair.1].name}"
}

pub const measures_heading = "first\tsecond\tgap\theight\twhite\n"

// A line for each pair that begins with one of these glyphs, of which there are at most 32.
pub fn measures_text<T: Lane>(ruler: Ruler<T>, firsts: [GlyphId]) -> Text {
  face = ruler.face
  var text = ""
  for lane, row in ruler.rows(firsts) {
    for second, pair in row {
      text.add("{face.glyphs[firsts[lane]].name}\t{face.glyphs[second].name}\t")
      if pair.gap is some(gap) { text.add_int(gap) } else { text.add("none") }
      text.add("\t{Int(pair.shared_rows) * face.pixel}\t{pair.white * face.pixel}\n")
    }
  }

  text
}

// The places where a lock or a reference conflicts with the clearance, then the tabular pairs that
// had to move, and last the samples' glyphs that are too close across another.
pub fn warnings<T: Lane>(ruler: Ruler<T>, wishes: Rules, packed: Table<T>) -> List<Text> {
  face = ruler.face
  var found = List<Text>()
  for pair, locked in wishes.locks {
    if ruler.pair(pair.0, pair.1).gap is some(gap) and Int(gap) + locked < wishes.clearance {
      found.push(
        "{pair_name(face, pair)} is locked at a gap of {Int(gap) + locked}, under the clearance"
      )
    }
  }

  for pair, _ in wishes.references {
    if wishes.locks.has(pair) { continue }
    if ruler.pair(pair.0, pair.1).gap is some(gap) and gap < wishes.clearance {
      found.push("the reference {pair_name(face, pair)} has a gap of only {gap}, so it's opened")
    }
  }

  listed = wishes.tabular.keys().sorted()
  for first in listed {
    for second in listed {
      pair = (first, second)
      adjustment = packed.adjustment(first, second)
      if adjustment == 0 or wishes.locks.has(pair) or wishes.references.has(pair) { continue }
      bases = (face.bases[first], face.bases[second])
      reason = if bases != pair and adjustment == packed.adjustment(bases.0, bases.1) {
        "like its base pair {pair_name(face, bases)}"
      } else {
        "to keep the clearance"
      }

      found.push("the tabular pair {pair_name(face, pair)} is moved by {adjustment}, {reason}")
    }
  }

  for word in wishes.samples {
    for (i, gap) in tight_spans(ruler, packed, word) {
      names = word.map(id => face.glyphs[id].name[..])
      found.push(
        "in the sample {names.join("")}, {names[i]} and {names[i + 2]} have a gap of {gap}, "
          + "under the clearance"
      )
    }
  }

  found
}

// The position of each glyph in the word that's under the clearance with the next but one, and
// their gap.
pub fn tight_spans<T: Lane>(
  ruler: Ruler<T>,
  packed: Table<T>,
  word: [GlyphId],
) -> List<(Size, Int)> {
  var found = List<(Size, Int)>()
  for i in 0..word.size - 2 {
    (first, middle, last) = (word[i], word[i + 1], word[i + 2])
    own_gap = ruler.pair(first, last).gap else continue
    adjustments: Int = packed.adjustment(first, middle) + packed.adjustment(middle, last)
    gap = ruler.face.glyphs[middle].width + adjustments + own_gap
    if gap < ruler.clearance { found.push((i, gap)) }
  }

  found
}

pub fn summary<T: Lane>(packed: Table<T>) -> Text {
  "glyphs: {packed.firsts.class_of.size}, "
    + "classes: {packed.firsts.members.size} by {packed.seconds.members.size}, "
    + "class pairs: {packed.class_pair_count()}, exceptions: {packed.exception_count()}"
}

// The line and its end, with whatever a terminal would act on written as `\xhh`, but for color
// codes. That's how `io.print_error` writes it.
pub fn printable(line: Str) -> Text {
  var text = "", at = 0
  for char in line.chars {
    if char.is_unsafe_to_print() and not begins_with_color(line.bytes[at..]) {
      for byte in line.bytes[at..at + char.utf8_size()] { text.add("\\x{byte.hex(2)}") }
    } else {
      text.push_char(char)
    }

    at += char.utf8_size()
  }

  text + "\n"
}

const color_digits = ascii_set("0123456789;:")

fn begins_with_color(bytes: [u8]) -> Bool {
  bytes.starts_with("\u{1b}[") and bytes.get(bytes.skip(2, color_digits)) == 'm'
}
