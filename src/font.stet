// Glyphs, and the file that they're read from. README.md describes its format.
import unicode
import ./bitmaps { Bitmap }
import ./lines { Line, Mistake }

// As in OpenType, a coordinate has 16 bits.
pub const max_units = 32_767

pub type Units = Int where -max_units <= it <= max_units
pub type Length = Int where 0 <= it <= max_units
pub type PositiveLength = Int where 1 <= it <= max_units

// A glyph's position in `Font.glyphs`.
pub type GlyphId = Size

// The ids of this many glyphs, or of this many classes, in order.
pub fn ids_below(count: Size) -> List<Size> { List.filled_by(count, id => id) }

pub data Glyph {
  name: Text,
  width: Length,  // how far the pen advances, in font units
  left: Units,    // pixels from the pen to the bitmap's first column
  top: Units,     // pixels from the baseline up to the top of the bitmap
  bitmap: Bitmap,
}

// Whether all of the bitmap is within `max_units` of the glyph's origin.
pub spec fn Glyph.is_in_bounds(self, pixel: PositiveLength) -> Bool {
  most = max_units / pixel
  @bitmap.rows == 0
    or (-most <= @left
      and @left + @bitmap.columns <= most
      and -most <= @top - @bitmap.rows
      and @top <= most)
}

pub type Font {
  pub readonly em: PositiveLength,     // font units in an em
  pub readonly pixel: PositiveLength,  // font units in a pixel
  pub readonly glyphs: List<Glyph>,
  pub readonly ids: Map<Text, GlyphId>,
  // each glyph's unaccented letter, or itself if it has no accent
  pub readonly bases: List<GlyphId>,
}
  claim every glyph in @glyphs { glyph.is_in_bounds(@pixel) }
  // No two glyphs have the same name.
  claim every id, glyph in @glyphs { @ids.get(glyph.name) == id }
  // A base letter is its own base.
  claim @bases.size == @glyphs.size
  claim every base in @bases { base < @bases.size and @bases[base] == base }

pub fn Font.find(self, name: Str, line: Line) -> GlyphId { find_id(@ids, name, line.number) }

fn find_id(ids: Map<Text, GlyphId>, name: Str, line: Int) -> GlyphId {
  ids.get(name) else fail Mistake { line, message: "the font has no glyph {name}" }
}

pub fn parse(text: Str) -> Font {
  var parser = Parser()
  parser.add(text)
  parser.finish()
}

// Reads a font a piece at a time, since its file is many times larger than its bitmaps.
pub type Parser {
  em: Int? = none,
  pixel: Int? = none,
  glyphs: List<Glyph> = [],
  ids: Map<Text, GlyphId> = Map(),
  headings: List<Heading> = [],
  line_count: Int = 0,
  partial_line: List<u8> = [],  // what the pieces so far have of a line that hasn't ended
}
  claim if @pixel is some(units) { 1 <= units <= max_units }
  claim every glyph in @glyphs { @pixel is some(units) and glyph.is_in_bounds(units) }
  claim every id, glyph in @glyphs { @ids.get(glyph.name) == id }
  claim @headings.size == @glyphs.size

// What's kept of a glyph's line until all the names are known.
data Heading { line: Int, base: Text? }

pub fn Parser.new() -> Parser { Parser {} }

// A piece may end anywhere, even inside a character.
pub fn Parser.add(edit self, piece: [u8]) {
  var at: Size = 0
  while piece[at..].find('\n') is some(length) {
    @partial_line.extend(piece[at..at + length])
    @end_line()
    at += length + 1
    at += @add_plain_rows(piece[at..])
  }

  @partial_line.extend(piece[at..])
}

// Nearly all of a file is rows that need no more checking than this. Returns the bytes used.
fn Parser.add_plain_rows(edit self, text: [u8]) -> Size {
  edit glyph = @glyphs.last() else return 0
  pixel = @pixel else panic("a glyph needs a pixel size")
  old_rows = glyph.bitmap.rows
  used = glyph.bitmap.add_plain_rows(text, glyph.top + max_units / pixel)
  @line_count += glyph.bitmap.rows - old_rows
  used
}

fn Parser.end_line(edit self) {
  @line_count += 1
  text = @partial_line.utf8() else fail Mistake { line: @line_count, message: "this isn't UTF-8" }
  parsed = lines.parse(@line_count, text)
  @partial_line.clear()
  line = parsed else return
  match line.words[0] {
    "em" => line.set_once(edit @em, 1, max_units)
    "pixel" => line.set_once(edit @pixel, 1, max_units)
    "glyph" => @add_glyph(line)
    else => {
      if not is_bitmap_row(line) { fail line.mistake("expected em, pixel, glyph, or # and .") }
      edit glyph = @glyphs.last() else fail line.mistake("a bitmap has to follow a glyph line")
      glyph.add_row(line, @pixel else panic("a glyph needs a pixel size"))
    }
  }
}

fn Parser.add_glyph(edit self, line: Line) {
  if @pixel is none {
    fail line.mistake("the pixel line has to come before any glyph")
  }

  glyph = parse_heading(line)
  if @ids.has(glyph.name) { fail line.mistake("there's already a glyph {glyph.name}") }
  if edit @glyphs.last() is some(finished) { finished.bitmap.shrink() }
  @ids[glyph.name] = @glyphs.size
  @glyphs.push(glyph)
  @headings.push(Heading { line: line.number, base: stated_base(line) })
}

// A parser for a later part of the file, which has to begin with a glyph line. It can't know its
// line numbers, so its mistakes, and any from `join` or `finish` after that, aren't for showing.
pub fn Parser.fork(self) -> Parser { Parser { pixel: @pixel, line_count: @line_count } }

// Carries on from where a forked parser stopped. Its part has to come next in the file.
pub fn Parser.join(edit self, take later: Parser) {
  require @partial_line.is_empty()

  if @em is not none and later.em is not none {
    fail Mistake { line: none, message: "two em lines" }
  }

  if later.pixel != @pixel { fail Mistake { line: none, message: "two pixel sizes" } }

  @em = @em else later.em
  if edit @glyphs.last() is some(finished) { finished.bitmap.shrink() }
  for i, glyph in later.glyphs {
    invariant every j in 0..i { @ids.get(later.glyphs[j].name) == @glyphs.size + j }

    if @ids.has(glyph.name) {
      fail Mistake { line: none, message: "there's already a glyph {glyph.name}" }
    }

    @ids[glyph.name] = @glyphs.size + i
  }

  @glyphs.append(take later.glyphs)
  @headings.append(take later.headings)
  @partial_line = take later.partial_line
}

pub fn Parser.finish(take self) -> Font {
  @end_line()
  if @glyphs.is_empty() { fail lines.missing("glyph") }
  Font {
    em: @em else fail lines.missing("em"),
    pixel: @pixel else panic("a glyph needs a pixel size"),
    bases: @find_bases(),
    glyphs: take @glyphs,
    ids: take @ids,
  }
}

fn parse_heading(line: Line) -> Glyph {
  usage = "expected: glyph NAME width UNITS left PIXELS top PIXELS, and perhaps base NAME"
  [_, name, "width", width, "left", left, "top", top, ..] = line.words else fail line.mistake(usage)
  if line.words.size > 8 and stated_base(line) is none { fail line.mistake(usage) }

  Glyph {
    name,
    width: line.integer("width", width, 0, max_units),
    left: line.integer("left", left, -max_units, max_units),
    top: line.integer("top", top, -max_units, max_units),
    bitmap: Bitmap(),
  }
}

fn stated_base(heading: Line) -> Str? {
  if heading.words is [_, _, _, _, _, _, _, _, "base", name] { name } else { none }
}

// A base may have a base of its own, as ǿ has ø and ø has o. This follows each chain to its end.
fn Parser.find_bases(self) -> List<GlyphId> {
  claim if succeeds {
    result.size == @glyphs.size
      and every base in result { base < result.size and result[base] == base }
  }

  var parents = List<GlyphId>()
  for id, heading in @headings {
    parents.push(match heading.base {
      some("none") => id
      some(name) => find_id(@ids, name, heading.line)
      none => if unaccented(@glyphs[id].name) is some(name) { @ids.get(name) else id } else { id }
    })
  }

  var bases = List<GlyphId>()
  for id, heading in @headings {
    invariant bases.size == id
    invariant every earlier in 0..id {
      if parents[earlier] == earlier { bases[earlier] == earlier }
    }

    var base = id, steps = 0
    while parents[base] != base {
      (base, steps) = (parents[base], steps + 1)
      if steps > parents.size {
        fail Mistake { line: heading.line, message: "this glyph's bases go round in a circle" }
      }
    }

    bases.push(base)
  }

  bases
}

// Returns the letter, if the name is one letter followed by accents once it's decomposed.
fn unaccented(name: Str) -> Text? {
  chars = unicode.nfd(name).char_list()
  is_accented = chars.size > 1
    and unicode.is_letter(chars[0])
    and chars[1..].all(char => unicode.category(char) is :nonspacing_mark)
  if is_accented { "{chars[0]}" } else { none }
}

fn is_bitmap_row(line: Line) -> Bool { line.words.size == 1 and bitmaps.is_row(line.words[0]) }

fn Glyph.add_row(edit self, line: Line, pixel: PositiveLength) {
  claim @name == old @name
  claim if (old self).is_in_bounds(pixel) { @is_in_bounds(pixel) }

  (row, columns) = (line.words[0], @bitmap.columns)
  if @bitmap.rows > 0 and columns != row.size {
    fail line.mistake("this row has {row.size} pixels, but the first of {@name} has {columns}")
  }

  sides = [@left, @left + row.size, @top, @top - @bitmap.rows - 1]
  if sides.any(side => side.abs() > max_units / pixel) {
    fail line.mistake("{@name} reaches more than {max_units} font units from its origin")
  }

  @bitmap.add_row(row)
}
