// Glyphs, and the file that they're read from. README.md describes its format.
import ./lines { Line }

// As in OpenType, a coordinate has 16 bits.
pub const max_units = 32_767

pub type Units = Int where -max_units <= it <= max_units
pub type Length = Int where 0 <= it <= max_units
pub type PositiveLength = Int where 1 <= it <= max_units

// A glyph's position in `Font.glyphs`.
pub type GlyphId = Size

pub const ink: u8 = '#'

pub data Glyph {
  name: Text,
  width: Length,       // how far the pen advances, in font units
  left: Units,         // pixels from the pen to the bitmap's first column
  top: Units,          // pixels from the baseline up to the top of the bitmap
  bitmap: List<Text>,  // rows of # and ., from the top down
}

pub data Font {
  em: PositiveLength,     // font units in an em
  pixel: PositiveLength,  // font units in a pixel
  glyphs: List<Glyph>,
  ids: Map<Text, GlyphId>,
}

pub fn parse(text: Str) -> Font {
  var em: Int? = none, pixel: Int? = none
  var glyphs = List<Glyph>(), ids = Map<Text, GlyphId>()
  for line in lines.split(text) {
    match line.words[0] {
      "em" => line.set_once(edit em, 1, max_units)
      "pixel" => line.set_once(edit pixel, 1, max_units)
      "glyph" => {
        if pixel is none {
          fail line.mistake("the pixel line has to come before any glyph")
        }

        glyph = parse_heading(line)
        if ids.has(glyph.name) { fail line.mistake("there's already a glyph {glyph.name}") }
        ids[glyph.name] = glyphs.size
        glyphs.push(glyph)
      }
      else => {
        if not is_bitmap_row(line) { fail line.mistake("expected em, pixel, glyph, or # and .") }
        if glyphs.is_empty() { fail line.mistake("a bitmap has to follow a glyph line") }
        glyphs[glyphs.size - 1].add_row(line, pixel else panic("a glyph needs a pixel size"))
      }
    }
  }

  if glyphs.is_empty() { fail lines.missing("glyph") }
  Font {
    em: em else fail lines.missing("em"),
    pixel: pixel else panic("a glyph needs a pixel size"),
    glyphs,
    ids,
  }
}

fn parse_heading(line: Line) -> Glyph {
  [_, name, "width", width, "left", left, "top", top] =
    line.words else fail line.mistake("expected: glyph NAME width UNITS left PIXELS top PIXELS")

  Glyph {
    name,
    width: line.integer("width", width, 0, max_units),
    left: line.integer("left", left, -max_units, max_units),
    top: line.integer("top", top, -max_units, max_units),
    bitmap: [],
  }
}

fn is_bitmap_row(line: Line) -> Bool {
  line.words.size == 1 and line.words[0].bytes.all(byte => byte == ink or byte == '.')
}

fn Glyph.add_row(edit self, line: Line, pixel: PositiveLength) {
  row = line.words[0]
  if @bitmap.first() is some(first) and first.size != row.size {
    fail line.mistake("this row has {row.size} pixels, but the first of {@name} has {first.size}")
  }

  @bitmap.push(row)
  sides = [@left, @left + row.size, @top, @top - @bitmap.size]
  if sides.any(side => side.abs() > max_units / pixel) {
    fail line.mistake("{@name} reaches more than {max_units} font units from its origin")
  }
}
