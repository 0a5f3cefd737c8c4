import ./lines { Mistake }

const face = font.parse("""
  em 1000
  pixel 10
  glyph a width 1 left 0 top 0
  glyph ď width 1 left 0 top 0
  """)

fn mistake_in(text: Str) -> Text {
  _ = parse(text, face) catch Mistake(e) { return "{e.line else 0}: {e.message}" }
  "none"
}

test "only the clearance has no default" {
  usual = parse("clearance 30", face)
  expect (usual.clearance, usual.depth, usual.limit, usual.tolerance) == (30, 200, 100, 10)
  given = parse("depth 7\nclearance 0\nlimit 8\ntolerance 9", face)
  expect (given.clearance, given.depth, given.limit, given.tolerance) == (0, 7, 8, 9)
  expect mistake_in("depth 7") == "0: there's no clearance line"
}

test "references and locks name their pairs in order" {
  wishes = parse("clearance 1\nreference a ď\nlock d\u{30c} a -5", face)
  expect wishes.references == Map.of_pairs([((0, 1), 2)])
  expect wishes.locks == Map.of_pairs([((1, 0), -5)])
}

test "tabular lines make one list, and may repeat a glyph" {
  expect parse("clearance 1", face).tabular.is_empty()
  expect parse("clearance 1\ntabular ď", face).tabular == Set.of([1])
  expect parse("tabular d\u{30c} ď\nclearance 1\ntabular a ď", face).tabular == Set.of([0, 1])
}

test "each character of a sample names a glyph" {
  expect parse("clearance 1\nsample ďa aaď", face).samples == [[1, 0], [0, 0, 1]]
  expect mistake_in("sample ab") == "1: the font has no glyph b"
}

test "a name line gives a glyph its export name, which may be another's" {
  names = parse("clearance 1\nname d\u{30c} d.alt\nname a d.alt", face).names
  expect names.size == 2 and names.get(0) == "d.alt" and names.get(1) == "d.alt"
}

test "a wrong name line is reported with its line" {
  expect mistake_in(each("name", "name a", "name a b c")) == "1: expected: name GLYPH EXPORT_NAME"
  expect mistake_in("name b b") == "1: the font has no glyph b"
  expect mistake_in("name ď x\nname d\u{30c} {each("x", "y")}") == "2: ď is named twice"
  expect mistake_in("\nname a 1a")
    == "2: an export name has to be .notdef, or up to 56 ASCII letters, digits, underscores and "
      + "periods that begin with a letter or an underscore, not 1a"
}

test "each mistake in the rules is reported with its line" {
  expect mistake_in("clearance 1\nclearance 1") == "2: clearance is given twice"
  expect mistake_in("clearence 1") == "1: there's no rule called clearence"
  expect mistake_in("reference a") == "1: expected: reference FIRST SECOND"
  expect mistake_in("reference a b") == "1: the font has no glyph b"
  expect mistake_in("tabular a\ntabular") == "2: expected: tabular GLYPH..."
  expect mistake_in("tabular a aď") == "1: the font has no glyph aď"
  expect mistake_in("lock a a") == "1: expected: lock FIRST SECOND UNITS"
  expect mistake_in("lock a a 1\nlock a a 2") == "2: a a is locked twice"
  expect mistake_in("lock a a 1.5")
    == "1: an adjustment has to be a whole number from -32767 to 32767, not 1.5"
  expect mistake_in("clearance -1")
    == "1: clearance has to be a whole number from 0 to 32767, not -1"
}
