// The fonts and rules that these runs are given.

pub const tiny_font = """
  em 100
  pixel 10
  glyph l width 30 left 1 top 2
  #
  #
  glyph ¹ width 10 left 0 top 4
  #
  """

pub const tiny_rules = "clearance 5\nreference l l\n"

// Four carons meet four tall letters, and need from 101 to 110 units. No two are exactly alike.
pub const tall_letters_font = """
  em 1000
  pixel 2
  glyph n width 500 left 100 top 100\n#
  glyph ď width 500 left 299 top 350 base none\n#
  glyph ť width 501 left 299 top 350 base none\n#
  glyph ľ width 502 left 299 top 350 base none\n#
  glyph Ľ width 503 left 299 top 350 base none\n#
  glyph b width 500 left 20 top 350\n#
  glyph h width 500 left 21 top 350\n#
  glyph k width 500 left 22 top 350\n#
  glyph l width 500 left 23 top 350\n#

  """

pub const collision_rules = "clearance 50\nlimit 0\ntolerance 20\nreference n n\n"

pub const tight_lock_report = """
  warning: ď b is locked at a gap of 10, under the clearance
  glyphs: 9, classes: 2 by 2, class pairs: 1, exceptions: 1

  """

// A glyph for each name. Any two of them have a gap of 490.
pub fn dots(names: Str) -> Text {
  names.words().map(name => "glyph {name} width 500 left 10 top 5\n#\n").join("")
}

// A glyph for each name, with one row of ink and `margin` pixels of white on each side.
pub fn bars(names: Str, margin: Int) -> Text {
  shape = "width 500 left {margin} top 5\n{"#".repeat(10 - 2 * margin)}\n"
  names.words().map(name => "glyph {name} {shape}").join("")
}

// Left to themselves, the figures are tightened by 50 beside a letter, and by 100 beside a figure.
pub const figures_font = "em 1000\npixel 50\n{bars("n m u", 1)}{bars("1 4 7", 2)}"
pub const figures_rules = "clearance 50\ntolerance 0\nreference n n\n"

// At their own widths, the caron of ď is 100 units from a ¹ that follows a full stop.
pub const full_stop_font = """
  em 1000
  pixel 100
  glyph n width 300 left 1 top 1\n#
  glyph ď width 400 left 0 top 5\n#...#\n#....\n#....\n#....\n#....
  glyph . width 200 left 1 top 1\n#
  glyph ¹ width 200 left 0 top 5\n#
  """

pub const full_stop_rules = "clearance 50\ntolerance 0\nreference n n\n"
