import sim
import ./grid { Grid }
import ./helpers { between, table_text }
import ./kerning { Exception }
import ./lanes { lanes }
import ./plain

// Its glyphs are g0, g1 and so on, which are valid export names.
fn font_of(count: Int) -> Font {
  glyphs = List.filled_by(count, id => "glyph g{id} width 0 left 0 top 0")
  font.parse("em 1000\npixel 1\n{glyphs.join("\n")}")
}

// Glyphs with the same label share a class.
fn table_of(
  first_labels: [Size],
  second_labels: [Size],
  cell: fn(Int, Int) -> Int,
  exceptions: [(Int, Int, Int)] = [],
) -> Table<i32> {
  (firsts, seconds) = (Classes.of(first_labels), Classes.of(second_labels))
  (height, width) = (firsts.members.size, seconds.members.size)
  var strips = List.filled(width.ceil_div(lanes), List.filled(height + 1, [i32(0); lanes]))
  for class in 0..height {
    for other in 0..width {
      strips[other / lanes][class][other % lanes] = i32(cell(class, other))
    }
  }

  var rows = first_labels.map(_ => List<Exception>())
  for (first, second, units) in exceptions {
    rows[first].push(Exception { second: u32(second), adjustment: i32(units) })
  }

  Table { firsts, seconds, cells: Grid { width, strips }, exceptions: rows }
}

fn exported(packed: Table<i32>) -> Text {
  var bytes = List<u8>()
  _ = Export(font_of(packed.exceptions.size), Map(), packed).write(piece => bytes.extend(piece))
  bytes.into_text() else panic("the file isn't UTF-8")
}

test "only the classes in use are defined, and pairs come first, even at 0" {
  cells = [[0, 0, 0], [7, 0, -8]]
  packed = table_of([0, 1, 1], [0, 1, 2], (class, other) => cells[class][other], [(2, 0, 0)])
  expect exported(packed).lines() == [
    "# em 1000",
    `@first.g1 = [\g1 \g2];`,
    `@second.g0 = [\g0];`,
    `@second.g2 = [\g2];`,
    `feature kern {`,
    `lookup spacing useExtension {`,
    `pos \g2 \g0 0;`,
    "pos @first.g1 @second.g0 7;",
    "pos @first.g1 @second.g2 -8;",
    "} spacing;",
    "} kern;",
  ]
}

test "a table with no class line has no classes, and one with no lines has no feature" {
  expect exported(table_of([0, 0], [0, 1], (_, _) => 0)) == "# em 1000\n"
  expect exported(table_of([0, 0], [0, 1], (_, _) => 0, [(0, 1, 5)]))
    == "# em 1000\nfeature kern \{\nlookup spacing useExtension \{\npos \\g0 \\g1 5;\n"
      + "} spacing;\n} kern;\n"
}

test "a subtable has as many first classes as make 16,000 cells, and at least one" {
  (first_count, second_count, sizes) = each(
    (125, 128, [125].list()),
    (126, 128, [125, 1].list()),
    (250, 128, [125, 125].list()),
    (250, 129, [124, 124, 2].list()),
    (3, 8000, [2, 1].list()),
    (2, 8001, [1, 1].list()),
    (2, 16_001, [1, 1].list()),
  )

  expect split(ids_below(first_count), second_count).map(classes => classes.size) == sizes
}

// The line that an export is refused for.
fn refused_line(packed: Table<i32>) -> Text {
  start = "a font only holds adjustments from -32768 to 32767, but the table has "
  _ = exported(packed) catch Mistake(e) { return e.message.trim_prefix(start) }
  "none"
}

test "an adjustment has to fit in 16 bits" {
  (units, fits) = each((32_767, true), (32_768, false), (-32_768, true), (-32_769, false))
  expect refused_line(table_of([0, 0], [0, 1], (_, other) => other * units))
    == if fits { "none" } else { "class g0 g1 {units}" }
  expect refused_line(table_of([0, 0], [0, 1], (_, _) => 0, [(1, 0, units)]))
    == if fits { "none" } else { "pair g1 g0 {units}" }
}

test "of several lines that don't fit, the table's first is given" {
  cells = [[1, 2, 3], [4, 5, 40_001], [40_002, 6, 7]]
  exceptions = [(0, 0, 8), (0, 3, 40_003), (1, 0, 40_004)]
  labels: [Size; 4] = [0, 0, 1, 2]
  expect refused_line(table_of(labels, labels, (class, other) => cells[class][other], exceptions))
    == "class g2 g3 40001"
  expect refused_line(table_of(labels, labels, (_, _) => 1, exceptions)) == "pair g0 g3 40003"
}

// About one class in `sparseness` is in no line.
fn any_table(count: Int, class_count: Int, sparseness: Int) -> Table<i32> {
  numbers = [0, 1, -1, 70, -1000, 32_767, -32_768]
  labels = List.filled_by(2 * count, id => {
    Size(if id % count < class_count { id % count } else { Sim.below(class_count) })
  })

  is_used = List.filled_by(2 * class_count, _ => Sim.below(sparseness) > 0)
  var exceptions = List<(Int, Int, Int)>()
  for first in 0..count {
    seconds = Set.of(List.filled_by(between(0, 2), _ => Sim.below(count)))
    for second in seconds.keys().sorted() { exceptions.push((first, second, sim.one_of(numbers))) }
  }

  stride = between(1, 9)
  table_of(labels[..count].reversed(), labels[count..], (class, other) => {
    is_line = is_used[class] and is_used[class_count + other] and (class + other) % stride == 0
    if is_line { numbers[(3 * class + other) % numbers.size] } else { 0 }
  }, exceptions)
}

// Reads a feature file as OpenType does.
type Reader {
  classes: Map<Text, List<Text>> = Map(),
  pairs: Map<(Text, Text), Int> = Map(),
  subtables: List<Subtable> = [Subtable {}],
}

// A subtable puts each of its glyphs in one class on each side.
data Subtable {
  firsts: Map<Text, Text> = Map(),
  seconds: Map<Text, Text> = Map(),
  cells: Map<(Text, Text), Int> = Map(),
}

fn Reader.of(text: Str) -> Reader {
  var reader = Reader {}
  for line in text.lines() {
    match line.trim_suffix(";").words().list() {
      [class, "=", ..] => {
        expect not reader.classes.has(class)
        members = line.cut('[').1 else panic("a class has no members")
        reader.classes[class] = members.trim_suffix("];").words().map(glyph => copy glyph)
      }
      ["subtable"] => reader.subtables.push(Subtable {})
      ["pos", first, second, units] => {
        reader.add(first, second, units.to_int() else panic("not a number"))
      }
      else => {}
    }
  }

  reader
}

fn Reader.add(edit self, first: Str, second: Str, units: Int) {
  if not first.starts_with("@") {
    _ = @pairs.get_or_insert((first, second), units)
    return
  }

  edit subtable = @subtables[@subtables.size - 1]
  for glyph in @classes[first] { expect subtable.firsts.get_or_insert(glyph, first) == first }
  for glyph in @classes[second] {
    expect subtable.seconds.get_or_insert(glyph, second) == second
  }

  _ = subtable.cells.get_or_insert((first, second), units)
}

fn Reader.adjustment(self, first: Text, second: Text) -> Int {
  if @pairs.get((first, second)) is some(units) { return units }
  subtable = @subtables.first_where(found => found.firsts.has(first)) else return 0
  other = subtable.seconds.get(second) else return 0
  subtable.cells.get((subtable.firsts[first], other)) else 0
}

// Returns the number of subtables.
fn check_export(packed: Table<i32>) -> Int {
  (text, count) = (exported(packed), packed.exceptions.size)
  expect text == plain.feature_text(table_text(font_of(count), packed))

  reader = Reader.of(text)
  names = List.filled_by(count, id => "\\g{id}")
  for first in 0..count {
    for second in 0..count {
      expect reader.adjustment(names[first], names[second]) == packed.adjustment(first, second)
    }
  }

  reader.subtables.size
}

test "any small table is exported as the plain version does it, and reads back" (_seed: u8) {
  count = between(1, 12)
  _ = check_export(any_table(count, between(1, count), between(1, 4)))
}

test "a table with several subtables is exported as the plain version does it, and reads back" {
  expect check_export(any_table(230, 210, 20)) >= 2
}
