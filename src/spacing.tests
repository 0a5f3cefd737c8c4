// These tests judge the table as it's written, and work out what they expect from the bitmaps.
import sim
import ./helpers {
  any_family, any_font_file, any_tabular_lines, between, d_caron_font, d_caron_rules, ink_corners,
  plain_measure, solved, table_text,
}
import ./plain

// Reads a table's text as README.md describes it.
fn written_adjustment(text: Str, first: Str, second: Str) -> Int {
  rows = text.lines().map(line => line.words().list())
  leaders = [("first", first), ("second", second)].map(((side, name)) => {
    classes = rows.filter(words => words[0] == side and words[1..].has(name))
    expect classes.size == 1
    classes[0][1]
  })

  for key in [["pair", first, second], ["class", leaders[0], leaders[1]]] {
    if rows.first_where(words => words.first_items(3) == key) is some(words) {
      return words[3].to_int() else panic("not a number")
    }
  }

  0
}

data Job { face: Font, wishes: Rules, table_text: Text }

fn Job.of(font_file: Str, rules_file: Str) -> Job {
  face = font.parse(font_file)
  wishes = rules.parse(rules_file, face)
  text = if fits<i16>(face, wishes) {
    table_text(face, solved<i16>(face, wishes))
  } else {
    table_text(face, solved<i32>(face, wishes))
  }

  Job { table_text: text, face, wishes }
}

fn Job.adjustment(self, first: GlyphId, second: GlyphId) -> Int {
  written_adjustment(@table_text, @face.glyphs[first].name, @face.glyphs[second].name)
}

fn Job.plain(self, first: GlyphId, second: GlyphId) -> measure.Measure {
  plain_measure(
    @face.glyphs[first],
    @face.glyphs[second],
    @face.pixel,
    @wishes.clearance,
    @wishes.depth,
  )
}

fn Job.expect_plain_table(self) {
  expected = plain.solve(@face, plain.measures(@face, @wishes), @wishes)
  expect @table_text == plain.table_text(@face, expected)
}

fn any_job(glyph_count: Int) -> Job {
  var rules_file = "clearance {between(0, 25)}\ndepth {between(0, 30)}\nlimit {between(0, 30)}\n"
  rules_file.add("tolerance {between(0, 12)}\nreference l l\n")
  for id in 0..glyph_count {
    if Sim.below(3) == 0 {
      rules_file.add("lock g{id} g{Sim.below(glyph_count)} {between(-40, 40)}\n")
    }
  }

  reference = "glyph l width {between(0, 40)} left 0 top 3\n#\n#\n#"
  accented = "glyph ĺ width {between(0, 60)} left 0 top 1\n#\n"
  Job.of(
    any_font_file(glyph_count) + accented + reference,
    rules_file + any_tabular_lines(glyph_count),
  )
}

test "no two specks of ink end up within the clearance, in any direction, unless locked" (
  size: u8,
) {
  job = any_job(size % 10)
  (pixel, clearance) = (job.face.pixel, job.wishes.clearance)
  for first, first_glyph in job.face.glyphs {
    for second, second_glyph in job.face.glyphs {
      if job.wishes.locks.has((first, second)) { continue }
      second_ink =
        ink_corners(second_glyph, pixel, first_glyph.width + job.adjustment(first, second))
      for (x1, y1) in ink_corners(first_glyph, pixel, 0) {
        for (x2, y2) in second_ink {
          expect max((x1 - x2).abs(), (y1 - y2).abs()) - pixel >= clearance
        }
      }
    }
  }
}

test "every pair gets what a plain model says, to within the tolerance" (size: u8) {
  job = any_job(size % 10)
  wishes = job.wishes
  l = job.face.glyphs.size - 1
  for first, first_base in job.face.bases {
    for second, second_base in job.face.bases {
      actual = job.adjustment(first, second)
      pair = job.plain(first, second)
      least = if pair.gap is some(gap) { wishes.clearance - gap } else { Int.min_value() }
      if wishes.locks.get((first, second)) is some(locked) {
        expect actual == locked
      } else if wishes.tabular.has(first) and wishes.tabular.has(second) {
        shared = job.adjustment(first_base, second_base)
        is_shared = (first, second) != (first_base, second_base) and shared >= least
        expect actual == if is_shared { shared } else { max(least, 0) }
      } else if (first, second) == (l, l) or (first, second) != (first_base, second_base) {
        exact = if first == l and second == l {
          max(least, 0)
        } else {
          job.adjustment(first_base, second_base)
        }

        expect if exact >= least {
          actual == exact
        } else {
          least <= actual <= least + wishes.tolerance
        }
      } else {
        shortfall = if pair.shared_rows == 0 {
          0
        } else {
          job.plain(l, l).white / 3 - pair.white.floor_div(pair.shared_rows)
        }

        evening = shortfall * min(Int(pair.shared_rows), 3) / 3
        ideal = max(evening.clamp(-wishes.limit, wishes.limit), least)
        expect actual >= least and (actual - ideal).abs() <= wishes.tolerance
      }
    }
  }
}

test "the table is exactly the plain one" (size: u8, is_large: Bool) {
  (font_file, rules_file) = any_family(size % 70, if is_large { 100 } else { 1 })
  Job.of(font_file, rules_file).expect_plain_table()
}

// The claims don't cover a run that panics, and an overflow is likeliest where 16 bits run out.
test "the table is the plain one at the ends of what fits in 16 bits, and just beyond" (
  size: u8,
  beyond: u8,
) {
  var font_file = "em 2048\npixel 1000\nglyph l width 1000 left 0 top 1\n#\n"
  for id in 0..size % 12 {
    (width, left) = sim.one_of([(0, -3), (0, 2), (3000, -3), (3000, 5), (6000, 0), (1001, 0)])
    base = if id > 0 and Sim.below(3) == 0 { " base g{Sim.below(id)}" } else { "" }
    font_file.add("glyph g{id} width {width} left {left} top {sim.one_of([1, 1, 2, 9])}{base}\n#\n")
  }

  // At most one of these is too large.
  most = [
    ("clearance", 2128),
    ("depth", 1000),
    ("limit", 255),
    ("tolerance", 63),
    ("lock l l", 8191),
  ]
  var rules_file = "reference l l\n"
  for i, (rule, units) in most { rules_file.add("{rule} {units + Int(i == beyond % 10)}\n") }

  for id in 0..size % 12 {
    rules_file.add("lock g{id} g{Sim.below(size % 12)} {sim.one_of([-8191, 8191])}\n")
  }

  job = Job.of(font_file, rules_file + any_tabular_lines(size % 12).replace("ĺ", "l"))
  expect fits<i16>(job.face, job.wishes) == (beyond % 10 >= most.size)
  job.expect_plain_table()
}

// Specks of a few shapes, so that many glyphs have identical needs, whatever their bases are.
fn any_specks(glyph_count: Int, scale: Int) -> Text {
  shapes = List.filled_by(between(1, 4), _ => {
    "width {between(2, 9) * 5 * scale} left {between(0, 2)} top {sim.one_of([1, 9])}"
  })

  var text = "em 100\npixel {10 * scale}\nglyph l width {between(20, 40) * scale} left 1 top 1\n#\n"
  for id in 0..glyph_count {
    base = if id > 0 and Sim.below(2) == 0 { " base g{Sim.below(id)}" } else { "" }
    text.add("glyph g{id} {shapes[Sim.below(shapes.size)]}{base}\n#\n")
  }

  text
}

// A font, and its rules without a tolerance.
fn any_speck_job(glyph_count: Int, scale: Int) -> (Text, Text) {
  limit = sim.one_of([0, between(1, 20)]) * scale
  var rules_file = "clearance {between(5, 30) * scale}\nlimit {limit}\nreference l l\n"
  for id in 0..glyph_count {
    if Sim.below(12) == 0 {
      rules_file.add("lock g{id} g{Sim.below(glyph_count)} {between(-9, 9) * scale}\n")
    }
  }

  (any_specks(glyph_count, scale), rules_file + any_tabular_lines(glyph_count).replace("ĺ", "l"))
}

test "the table is exactly the plain one where many glyphs have identical needs" (size: u8) {
  (font_file, rules_file) = any_speck_job(3 + size % 9, 1)
  for tolerance in [2, 5, 10, 20] {
    Job.of(font_file, "{rules_file}tolerance {tolerance}").expect_plain_table()
  }
}

test "ď shares d's adjustment before a, but not before a tall letter or a footnote mark" {
  job = Job.of(d_caron_font(), d_caron_rules())
  expect [0, 2, 3].map(second => job.adjustment(0, second)) == [0, -4, 0]
  expect [0, 2, 3].map(second => job.adjustment(1, second)) == [10, -4, 20]
}

test "a lock on a base pair doesn't free its accented pairs from the clearance" {
  job = Job.of(d_caron_font(), "{d_caron_rules()}lock d ¹ -30\nlock d a -15")
  expect (job.adjustment(0, 3), job.adjustment(1, 3)) == (-30, 20)
  expect (job.adjustment(0, 2), job.adjustment(1, 2)) == (-15, -15)
}

test "an accent shares the adjustment of a reference that had to be opened" {
  // The reference shares a cell with pairs that need more room than it does.
  job = Job.of(
    """
      em 100
      pixel 10
      glyph l width 15 left 0 top 1
      #
      glyph i width 13 left 0 top 1
      #
      glyph ĺ width 15 left 0 top 1
      #
      glyph í width 8 left 0 top 1
      #
      """,
    "clearance 10\ntolerance {each(0..12)}\nreference l l",
  )
  expect job.adjustment(0, 0) == 5 and job.adjustment(2, 2) == 5 and job.adjustment(0, 2) == 5
}

test "carons that collide with tall letters share a class, in a font that's otherwise well spaced" {
  (size, is_accented) = ("width 30 left 1 top", each(false, true))
  var font_file = "em 100\npixel 10\n"
  for i in 0..12 { font_file.add("glyph n{i} {size} 1\n#\n") }
  for i in 0..4 {
    font_file.add("glyph l{i} {size} 4\n#\n#\n#\n#\n")
    base = if is_accented { "l{i}" } else { "none" }
    font_file.add("glyph ľ{i} {size} 4 base {base}\n#.#\n#..\n#..\n#..\n")
  }

  text = Job.of(font_file, "clearance 5\nreference n0 n0").table_text
  expect text.lines().filter(line => line.starts_with("class") or line.starts_with("pair"))
    == ["class ľ0 l0 5"]
}

// In `d_caron_font`, these are d, ď, a and ¹.
fn caron_rows(more_rules: Str) -> List<List<Int>> {
  job = Job.of(d_caron_font(), "clearance 10\nreference d d\n{more_rules}")
  [0, 1, 2, 3].map(first => [0, 1, 2, 3].map(second => job.adjustment(first, second)))
}

test "tabular pairs have 0 at any tolerance, and are only opened as far as the clearance needs" {
  expect caron_rows("tolerance {each(0, 5, 63, 64)}\ntabular d ď a ¹")
    == [[0, 0, 0, 0], [10, 10, 0, 20], [0, 0, 0, 0], [0, 0, 0, 10]]
}

test "a locked tabular pair has its lock, even under the clearance" {
  rows = caron_rows("tabular a ¹\nlock a a -3\nlock ¹ ¹ 0")
  expect rows[2][2] == -3 and rows[3][3] == 0
}

test "an accent shares its base pair's adjustment, whichever of them is tabular" {
  expect caron_rows("tolerance 0\ntabular d a").map(row => row[2])[..2] == [0, 0]
  expect caron_rows("tolerance 0\ntabular ď a").map(row => row[2])[..2] == [-4, -4]
}

test "a tabular accent has 0 if its base pair's adjustment isn't clear, or it's a reference" {
  expect caron_rows("tolerance 5\nlock d a -25")[1][2] == -20
  expect caron_rows("tolerance 5\nlock d a -25\ntabular ď a")[1][2] == 0
  expect caron_rows("lock d a -4\nreference ď a\ntabular ď a")[1][2] == 0
}

// With no tolerance, every pair gets exactly what it needs. Of the glyphs whose needs are
// identical, this keeps one on each side, and counts the pairs of those that need anything.
fn entries_for_identical_glyphs(font_file: Str, rules_file: Str) -> Int {
  job = Job.of(font_file, "{rules_file}tolerance 0")
  count = job.face.glyphs.size
  needs =
    List.filled_by(count, first => List.filled_by(count, second => job.adjustment(first, second)))
  rows = Set.of(needs).keys()
  columns = Set.of(List.filled_by(count, second => rows.map(row => row[second]))).keys()
  columns.sum(column => column.count(need => need != 0))
}

test "no table is longer than with only identical glyphs grouped" (size: u8, is_large: Bool) {
  scale = if is_large { 100 } else { 1 }
  (font_file, rules_file) = any_speck_job(size % 12, scale)
  most = entries_for_identical_glyphs(font_file, rules_file)
  for tolerance in [0, 2, 5, 10, 20] {
    lines = Job.of(font_file, "{rules_file}tolerance {tolerance * scale}").table_text.lines()
    expect lines.count(line => line.starts_with("class ") or line.starts_with("pair ")) <= most
  }
}
