// Glyphs, and the file that they're read from. README.md describes its format.
import unicode
import ./lines { Line }

// As in OpenType, a coordinate has 16 bits.
pub const max_units = 32_767

pub type Units = Int where -max_units <= it <= max_units
pub type Length = Int where 0 <= it <= max_units
pub type PositiveLength = Int where 1 <= it <= max_units

// A glyph's position in `Font.glyphs`.
pub type GlyphId = Size

pub const ink: u8 = '#'

pub data Glyph {
  name: Text,
  width: Length,       // how far the pen advances, in font units
  left: Units,         // pixels from the pen to the bitmap's first column
  top: Units,          // pixels from the baseline up to the top of the bitmap
  bitmap: List<Text>,  // rows of # and ., from the top down
}

pub data Font {
  em: PositiveLength,     // font units in an em
  pixel: PositiveLength,  // font units in a pixel
  glyphs: List<Glyph>,
  ids: Map<Text, GlyphId>,
  bases: List<GlyphId>,  // each glyph's unaccented letter, which is itself if it has no accent
}

pub fn Font.find(self, name: Str, line: Line) -> GlyphId { find_id(@ids, name, line) }

fn find_id(ids: Map<Text, GlyphId>, name: Str, line: Line) -> GlyphId {
  ids.get(name) else fail line.mistake("the font has no glyph {name}")
}

pub fn parse(text: Str) -> Font {
  var em: Int? = none, pixel: Int? = none
  var glyphs = List<Glyph>(), ids = Map<Text, GlyphId>(), headings = List<Line>()
  for line in lines.split(text) {
    match line.words[0] {
      "em" => line.set_once(edit em, 1, max_units)
      "pixel" => line.set_once(edit pixel, 1, max_units)
      "glyph" => {
        if pixel is none {
          fail line.mistake("the pixel line has to come before any glyph")
        }

        glyph = parse_heading(line)
        if ids.has(glyph.name) { fail line.mistake("there's already a glyph {glyph.name}") }
        ids[glyph.name] = glyphs.size
        glyphs.push(glyph)
        headings.push(line)
      }
      else => {
        if not is_bitmap_row(line) { fail line.mistake("expected em, pixel, glyph, or # and .") }
        if glyphs.is_empty() { fail line.mistake("a bitmap has to follow a glyph line") }
        glyphs[glyphs.size - 1].add_row(line, pixel else panic("a glyph needs a pixel size"))
      }
    }
  }

  if glyphs.is_empty() { fail lines.missing("glyph") }
  Font {
    em: em else fail lines.missing("em"),
    pixel: pixel else panic("a glyph needs a pixel size"),
    glyphs,
    bases: find_bases(headings, ids),
    ids,
  }
}

fn parse_heading(line: Line) -> Glyph {
  usage = "expected: glyph NAME width UNITS left PIXELS top PIXELS, and perhaps base NAME"
  [_, name, "width", width, "left", left, "top", top, ..] = line.words else fail line.mistake(usage)
  if line.words.size > 8 and stated_base(line) is none { fail line.mistake(usage) }

  Glyph {
    name,
    width: line.integer("width", width, 0, max_units),
    left: line.integer("left", left, -max_units, max_units),
    top: line.integer("top", top, -max_units, max_units),
    bitmap: [],
  }
}

fn stated_base(heading: Line) -> Str? {
  if heading.words is [_, _, _, _, _, _, _, _, "base", name] { name } else { none }
}

// A base may have a base of its own, as ǿ has ø and ø has o. This follows each chain to its end.
fn find_bases(headings: [Line], ids: Map<Text, GlyphId>) -> List<GlyphId> {
  var parents = List<GlyphId>()
  for id, heading in headings {
    parents.push(match stated_base(heading) {
      some("none") => id
      some(name) => find_id(ids, name, heading)
      none => if unaccented(heading.words[1]) is some(name) { ids.get(name) else id } else { id }
    })
  }

  var bases = List<GlyphId>()
  for id, heading in headings {
    var base = id, steps = 0
    while parents[base] != base {
      (base, steps) = (parents[base], steps + 1)
      if steps > parents.size {
        fail heading.mistake("this glyph's bases go round in a circle")
      }
    }

    bases.push(base)
  }

  bases
}

// Returns the letter, if the name is one letter followed by accents once it's decomposed.
fn unaccented(name: Str) -> Text? {
  chars = unicode.nfd(name).char_list()
  is_accented = chars.size > 1
    and unicode.is_letter(chars[0])
    and chars[1..].all(char => unicode.category(char) is :nonspacing_mark)
  if is_accented { "{chars[0]}" } else { none }
}

fn is_bitmap_row(line: Line) -> Bool {
  line.words.size == 1 and line.words[0].bytes.all(byte => byte == ink or byte == '.')
}

fn Glyph.add_row(edit self, line: Line, pixel: PositiveLength) {
  row = line.words[0]
  if @bitmap.first() is some(first) and first.size != row.size {
    fail line.mistake("this row has {row.size} pixels, but the first of {@name} has {first.size}")
  }

  @bitmap.push(row)
  sides = [@left, @left + row.size, @top, @top - @bitmap.size]
  if sides.any(side => side.abs() > max_units / pixel) {
    fail line.mistake("{@name} reaches more than {max_units} font units from its origin")
  }
}
