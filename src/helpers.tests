// Fonts for tests, and the plain calculation that the vector code has to equal.
import sim
import ./bitmaps { Bitmap }
import ./font { Font, Glyph }
import ./goals { Goal, Goals, Tolerance }
import ./grid { Grid }
import ./kerning { Classes, Table }
import ./lanes { Lane, lanes }
import ./listing
import ./measure { Measure, Ruler }
import ./rules { Rules }
import ./spacing

pub fn between(low: Int, high: Int) -> Int { low + Sim.below(high - low + 1) }

pub fn bitmap_of(rows: [Str]) -> Bitmap {
  var bitmap = Bitmap()
  for row in rows { bitmap.add_row(row) }
  bitmap
}

pub fn rows_of(bitmap: Bitmap) -> List<Text> {
  List.filled_by(bitmap.rows, row => {
    var text = ""
    for column in 0..bitmap.columns {
      text.push(if bitmap.has_ink(row, column) { '#' } else { '.' })
    }

    text
  })
}

// Everything about a font, to compare it with another.
pub fn described(face: Font) -> Text {
  glyphs = face.glyphs.map(
    glyph => (glyph.name, glyph.width, glyph.left, glyph.top, rows_of(glyph.bitmap))
  )
  "{face.em} {face.pixel} {glyphs} {face.ids} {face.bases}"
}

// A font file of small, ragged glyphs named g0, g1 and so on. They may be empty, have blank rows,
// hang over their widths and miss each other's heights. About a third have a base.
pub fn any_font_file(glyph_count: Int) -> Text {
  pixel = between(1, 12)
  var text = "em {10 * pixel}\npixel {pixel}\n"
  for id in 0..glyph_count {
    text.add("glyph g{id} width {between(0, 6 * pixel)} left {between(-1, 1)}")
    text.add(" top {between(-2, 6)}")
    text.add(if id > 0 and Sim.below(3) == 0 { " base g{Sim.below(id)}\n" } else { "\n" })
    columns = between(1, 4)
    for _ in 0..between(0, 5) {
      pixels = Sim.below(1 << columns).to_radix(2, columns)
      text.add("{pixels.replace("0", ".").replace("1", "#")}\n")
    }
  }

  text
}

pub fn solved<T: Lane>(face: Font, wishes: Rules) -> Table<T> {
  spacing.solve(Ruler<T>(face, wishes.clearance, wishes.depth), wishes).packed
}

pub fn table_text<T: Lane>(face: Font, packed: Table<T>) -> Text {
  var bytes = List<u8>()
  _ = listing.write_table(face, packed, piece => bytes.extend(piece))
  bytes.into_text() else panic("the table isn't UTF-8")
}

pub fn exceptions_of<T: Lane>(packed: Table<T>) -> List<(Int, Int, Int)> {
  var found = List<(Int, Int, Int)>()
  for first, row in packed.exceptions {
    for exception in row { found.push((first, exception.second, exception.adjustment)) }
  }

  found
}

// The code of any kind of goal, whose ideal is within `spread` of `middle`.
pub fn any_code<T: Lane>(middle: Int, spread: Int, tolerance: Int) -> T {
  (wish, least) = (middle + between(-spread, spread), middle + between(-4 * spread, spread))
  if Sim.below(4) == 0 {
    goals.keeping(T.of(wish), T.of(least))
  } else {
    goals.about(T.of(wish), T.of(least), T.of(tolerance))
  }
}

pub fn goal_of<T: Lane>(code: T, tolerance: Int) -> Goal {
  goal = goals.decode(code, T.of(tolerance))
  Goal { low: i32(goal.low.int()), ideal: i32(goal.ideal.int()), high: i32(goal.high.int()) }
}

pub fn about(ideal: Int, tolerance: Int) -> i16 { goals.about(i16(ideal), -999, i16(tolerance)) }

pub fn goals_of<T: Lane>(glyph_count: Int, tolerance: Int, code_of: fn(Int, Int) -> T) -> Goals<T> {
  var strips = List.filled(
    glyph_count.ceil_div(lanes),
    List.filled(glyph_count + 1, [goals.filler<T>(); lanes]),
  )
  for first in 0..glyph_count {
    for second in 0..glyph_count {
      strips[first / lanes][second][first % lanes] = code_of(first, second)
    }
  }

  Goals {
    codes: Grid { width: glyph_count, strips },
    tolerance: Tolerance<T>(tolerance),
    limit: min(10 * tolerance, font.max_units),
  }
}

// The glyphs are of a few kinds or of many, and those of a kind have much the same goals.
pub fn any_goals<T: Lane>(glyph_count: Int, scale: Int) -> Goals<T> {
  (kind_count, spread, tolerance) = (between(1, glyph_count), between(0, 3), between(0, 3) * scale)
  middles = List.filled_by(kind_count * kind_count, _ => between(-9, 9) * scale)
  kinds = List.filled_by(glyph_count, _ => between(0, between(0, kind_count - 1)))
  goals_of(glyph_count, tolerance, (first, second) => {
    any_code<T>(middles[kinds[first] * kind_count + kinds[second]], spread * scale, tolerance)
  })
}

// With `is_uneven`, some classes are far larger than others.
pub fn any_classes(glyph_count: Int, is_uneven: Bool = false) -> Classes {
  most = between(0, glyph_count)
  Classes.of(List.filled_by(glyph_count, _ => {
    Size(between(0, if is_uneven { between(0, most) } else { most }))
  }))
}

pub fn unpacked<T: Lane>(wanted: Goals<T>) -> List<List<Goal>> {
  List.filled_by(wanted.codes.width, first => {
    rows = wanted.codes.strips[first / lanes][..wanted.codes.width]
    rows.map(row => goal_of(row[first % lanes], wanted.tolerance.units.int()))
  })
}

// The lower left corner of each pixel of ink, in font units, with the pen at `pen`.
pub fn ink_corners(glyph: Glyph, pixel: Int, pen: Int) -> List<(Int, Int)> {
  var corners = List<(Int, Int)>()
  for row, pixels in rows_of(glyph.bitmap) {
    for column, byte in pixels.bytes {
      if byte != '#' { continue }
      corners.push((pen + (glyph.left + column) * pixel, (glyph.top - row - 1) * pixel))
    }
  }

  corners
}

// Compares every pixel of one glyph with every pixel of the other. It uses no profiles.
pub fn plain_measure(
  first: Glyph,
  second: Glyph,
  pixel: Int,
  clearance: Int,
  depth: Int,
) -> Measure {
  var gap: Int? = none, across = Map<Int, Int>()
  second_ink = ink_corners(second, pixel, first.width)
  for (x1, y1) in ink_corners(first, pixel, 0) {
    for (x2, y2) in second_ink {
      distance = x2 - (x1 + pixel)
      if (y1 - y2).abs() - pixel < clearance { gap = min(gap else distance, distance) }
      if y1 == y2 { across[y1] = min(across.get(y1) else distance, distance) }
    }
  }

  closest = gap else return Measure { gap: none, shared_rows: 0, white: 0 }
  white = across.values().sum(distance => min(distance, closest + depth))
  Measure { gap: i32(closest), shared_rows: u16(across.size), white }
}

// The caron of ď hangs over its width, one row below the footnote mark.
pub fn d_caron_font(scale: Int = 1) -> Text {
  """
    em {100 * scale}
    pixel {10 * scale}
    glyph d width {30 * scale} left 1 top 5\n#\n#\n#\n#\n#
    glyph ď width {30 * scale} left 1 top 5\n#.#\n#..\n#..\n#..\n#..
    glyph a width {40 * scale} left 2 top 2\n#\n#
    glyph ¹ width {10 * scale} left 0 top 6\n#
    """
}

pub fn d_caron_rules(scale: Int = 1) -> Text {
  "clearance {10 * scale}\ntolerance 0\nreference d d\n"
}

// A font and its rules. The glyphs are near copies of a few shapes, so classes of all sizes form.
// At a `scale` of 100, the numbers are too large for 16 bits.
pub fn any_family(glyph_count: Int, scale: Int) -> (Text, Text) {
  shapes = List.filled_by(between(1, 12), _ => {
    rows = List.filled_by(between(0, 3), _ => sim.one_of(["#..", ".#.", "..#", "###", "..."]))
    "left {between(-1, 1)} top {between(1, 3)}|{rows.join("\n")}"
  })

  var font_file = "em {100 * scale}\npixel {20 * scale}\n"
  noise = between(0, 30)
  for id in 0..glyph_count {
    shape = shapes[min(Sim.below(shapes.size), Sim.below(shapes.size))]
    base = if id > 0 and Sim.below(4) == 0 { " base g{Sim.below(id)}" } else { "" }
    font_file.add("glyph g{id} width {(60 + between(0, noise)) * scale} ")
    font_file.add("{shape.replace("|", "{base}\n")}\n")
  }

  font_file.add("glyph l width {50 * scale} left 0 top 3\n#\n#\n")
  font_file.add("glyph ĺ width {between(0, 60) * scale} left 0 top 3\n#\n#\n#\n")
  var rules_file = "reference l l\nreference {sim.one_of(["l l", "ĺ l", "ĺ ĺ"])}\n"
  limit = sim.one_of([0, 40, 40])
  for (name, most) in [("clearance", 40), ("depth", 40), ("limit", limit), ("tolerance", 8)] {
    rules_file.add("{name} {between(0, most) * scale}\n")
  }

  for id in 0..glyph_count {
    if Sim.below(6) == 0 {
      rules_file.add("lock g{id} g{Sim.below(glyph_count)} {between(-40, 40) * scale}\n")
    }
  }

  if Sim.below(4) == 0 {
    rules_file.add("lock {sim.one_of(["l l", "ĺ l"])} {between(-9, 9)}\n")
  }

  (font_file, rules_file + any_tabular_lines(glyph_count))
}

// Half the time there are none. Otherwise they list a few or most of l, ĺ, g0, g1 and so on.
pub fn any_tabular_lines(glyph_count: Int) -> Text {
  quarters = sim.one_of([0, 0, 1, 3])
  names: List<Text> = ["l", "ĺ"]
  listed = (names + List.filled_by(glyph_count, id => "g{id}")).filter(_ => Sim.below(4) < quarters)
  listed.map(name => "tabular {name}\n").join("")
}

pub data Drawn { glyph: Size, x: Int, color: Text }

// Reads a proof sheet's cards as a viewer would. Each has its gray row, and then its adjusted one.
pub fn drawn_cards(svg: Str) -> List<List<List<Drawn>>> {
  cards =
    svg.replace("\"", "'").lines().filter(line => line.contains("<use")).map(line => copy line)
  cards.map(card => {
    card.split_text("<g fill='").list()[1..].map(row => {
      row.split_text("<use").list()[1..].map(rest => {
        tag = rest.cut('>').0
        Drawn {
          glyph: Size(number_after(tag, "href='#g")),
          x: number_after(tag, " x='"),
          color: (tag.cut_text("fill='").1 else row).cut('\'').0,
        }
      })
    })
  })
}

fn number_after(tag: Str, start: Str) -> Int {
  rest = tag.cut_text(start).1 else panic("the tag lacks an attribute")
  rest.cut('\'').0.to_int() else panic("not a number")
}
