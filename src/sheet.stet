// Draws the proof sheet as an SVG picture, from the bitmaps that were measured.
import markup
import unicode
import ./font { Font, Glyph, GlyphId }
import ./kerning { Table }
import ./lanes { Lane }
import ./proofing { Card, Section }

// These are in the picture's pixels.
const em_size = 64
const page_width = 1000
const margin = 24
const caption_height = 15
const caption_char_width = 7

const red = "#c00"

// A row of glyphs. Positions are in font units from the row's start.
data Placement { pens: List<Int>, left: Int, right: Int }

// A card that has been drawn with its top left corner at the origin.
data Drawing { picture: Html, width: Int, height: Int }

pub fn draw<T: Lane>(face: Font, packed: Table<T>, clearance: Int, sections: [Section]) -> Text {
  var parts = List<Html>(), used = Set<GlyphId>(), width = page_width, y = margin + 42
  for section in sections {
    parts.push(
      "<text x='{margin}' y='{y + 30}' font-size='15' font-weight='bold'>{section.title}</text>\n"
    )
    y += 44

    // Cards fill each line from the left, and share their baselines.
    heights = height_range(face, section.cards)
    var x = margin, line_height = 0
    for card in section.cards {
      drawing = draw_card(face, packed, card, heights)
      if x > margin and x + drawing.width > page_width - margin {
        (x, y, line_height) = (margin, y + line_height + margin, 0)
      }

      parts.push("<g transform='translate({x} {y})'>{drawing.picture}</g>\n")
      used.extend(card.glyphs)
      x += drawing.width + margin
      (width, line_height) = (max(width, x), max(line_height, drawing.height))
    }

    y += line_height
  }

  shapes: List<Html> = used.map(id => shape(face, id))
  page: Html = """
    <svg xmlns='http://www.w3.org/2000/svg' width='{width}' height='{y + margin}' font-family='sans-serif' font-size='12'>
    <defs>{shapes}</defs>
    <rect width='100%' height='100%' fill='white'/>
    <text x='{margin}' y='{margin + 16}' font-size='20' font-weight='bold'>Spacing proof</text>
    <text x='{margin}' y='{margin + 38}'>Gray is as supplied, and black is with the table. Numbers are in font units, {face.em} to the em. Red is under the clearance of {clearance}.</text>
    {parts}</svg>

    """
  page.xml()
}

// The lowest and the highest point of these cards' glyphs, in font units.
fn height_range(face: Font, cards: [Card]) -> (Int, Int) {
  var bottom = 0, top = 0
  for id in cards.flat_map(card => card.glyphs) {
    glyph = face.glyphs[id]
    (bottom, top) = (min(bottom, glyph.top - glyph.bitmap.rows), max(top, glyph.top))
  }

  (bottom * face.pixel, top * face.pixel)
}

fn draw_card<T: Lane>(face: Font, packed: Table<T>, card: Card, heights: (Int, Int)) -> Drawing {
  before = place(face, card.glyphs, (_, _) => 0)
  after = place(face, card.glyphs, (first, second) => packed.adjustment(first, second))
  left = min(before.left, after.left)
  (bottom, top) = heights
  line_pitch = top - bottom + face.em / 8
  color = if card.too_close.size == card.glyphs.size { red } else { "black" }
  rows: List<Html> = [
    draw_row(card.glyphs, before, -left, top, "#999", Set()),
    draw_row(card.glyphs, after, -left, top + line_pitch, color, card.too_close),
  ]

  scale = F64(em_size) / F64(face.em)
  var picture: Html = "<g transform='scale({scale.to_fixed(8)})'>{rows}</g>"
  var width = ((max(before.right, after.right) - left) * em_size).ceil_div(face.em)
  var height = (2 * line_pitch * em_size).ceil_div(face.em)
  for caption in card.captions {
    height += caption_height
    width = max(width, unicode.display_width(caption) * caption_char_width)
    picture.add("<text y='{height}' fill='{color}'>{caption}</text>")
  }

  Drawing { picture, width, height }
}

fn place(face: Font, ids: [GlyphId], adjustment: fn(GlyphId, GlyphId) -> Int) -> Placement {
  var placement = Placement { pens: [], left: 0, right: 0 }, pen = 0
  for i, id in ids {
    if i > 0 { pen += adjustment(ids[i - 1], id) }
    glyph = face.glyphs[id]
    columns = glyph.bitmap.columns
    placement.pens.push(pen)
    placement.left = min(placement.left, pen + glyph.left * face.pixel)
    placement.right =
      max(placement.right, pen + max(glyph.width, (glyph.left + columns) * face.pixel))
    pen += glyph.width
  }

  placement
}

// The glyphs have the row's color, except that those at the positions in `too_close` are red.
fn draw_row(
  ids: [GlyphId],
  placement: Placement,
  x: Int,
  baseline: Int,
  color: Str,
  too_close: Set<Size>,
) -> Html {
  var glyphs = List<Html>()
  for i, id in ids {
    pen = x + placement.pens[i]
    if too_close.has(i) and color != red {
      glyphs.push("<use href='#g{id}' x='{pen}' y='{baseline}' fill='{red}'/>")
    } else {
      glyphs.push("<use href='#g{id}' x='{pen}' y='{baseline}'/>")
    }
  }

  "<g fill='{color}'>{glyphs}</g>"
}

fn shape(face: Font, id: GlyphId) -> Html {
  "<path id='g{id}' transform='scale({face.pixel})' d='{outline(face.glyphs[id])}'/>\n"
}

// One rectangle for each run of ink, in the glyph's pixels. In SVG, y points down.
fn outline(glyph: Glyph) -> Text {
  var path = ""
  for row in 0..glyph.bitmap.rows {
    var run = 0
    for column in 0..=glyph.bitmap.columns {
      if column < glyph.bitmap.columns and glyph.bitmap.has_ink(row, column) {
        run += 1
      } else if run > 0 {
        path.add("M{glyph.left + column - run} {row - glyph.top}h{run}v1h-{run}z")
        run = 0
      }
    }
  }

  path
}
