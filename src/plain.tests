// The plain way from a font to its table, a pair at a time. The program has to give exactly the
// same answers.
import ./font { Font, GlyphId, Length }
import ./goals { Band, Goal }
import ./helpers { plain_measure }
import ./measure { Gap, Measure }
import ./rules { Pair, Rules }

// `goals[first][second]`
pub type Goals = List<List<Goal>>

// `classes[glyph]`. Classes are numbered in order of their first glyphs.
pub type Classes = List<Size>

// This is the plain version's own, so that one slip can't change both it and the program.
fn all_ids(count: Size) -> List<GlyphId> { List.filled_by(count, id => id) }

pub data Table {
  firsts: Classes,
  seconds: Classes,
  cells: List<List<i32>>,
  exceptions: Map<Pair, i32>,
}

pub fn Table.adjustment(self, first: GlyphId, second: GlyphId) -> i32 {
  @exceptions.get((first, second)) else @cells[@firsts[first]][@seconds[second]]
}

pub fn Table.entry_count(self) -> Int {
  @cells.sum(row => row.count(cell => cell != 0)) + @exceptions.size
}

pub fn measures(face: Font, wishes: Rules) -> List<List<Measure>> {
  face.glyphs.map(first => {
    face.glyphs.map(second => {
      plain_measure(first, second, face.pixel, wishes.clearance, wishes.depth)
    })
  })
}

pub fn evening(band: Band, pair: Measure, limit: Length) -> i32 {
  if pair.shared_rows == 0 { return 0 }
  mean = pair.white.floor_div(pair.shared_rows)
  shortfall = mean.clamp(band.tightest, band.loosest) - mean
  i32((shortfall * min(Int(pair.shared_rows), band.rows) / band.rows).clamp(-limit, limit))
}

pub fn exactly(adjustment: i32) -> Goal {
  Goal { low: adjustment, ideal: adjustment, high: adjustment }
}

// What a pair would get if it didn't have to keep the clearance. Only `about` may be rounded.
pub type Wish = exactly(i32) | about(i32)

// With `limit 0`, an unaccented pair that needs nothing gets exactly 0.
fn own_wish(band: Band, pair: Measure, limit: Length) -> Wish {
  if limit == 0 { :exactly(0) } else { :about(evening(band, pair, limit)) }
}

// A lock comes first, then the clearance, then a reference's own spacing, and last the wish. Two
// tabular glyphs stay as near 0 as they can, unless they share their base pair's adjustment.
pub fn choose(pair: Pair, gap: Gap?, wish: Wish, wishes: Rules) -> Goal {
  if wishes.locks.get(pair) is some(locked) { return exactly(i32(locked)) }

  least = if gap is some(units) { i32(wishes.clearance) - units } else { i32.min_value() }
  tolerance = i32(wishes.tolerance)
  is_listed = [pair.0, pair.1].all(glyph => wishes.tabular.has(glyph))
  if is_listed and not (wish is :exactly(shared) and shared >= least) {
    return exactly(max(least, 0))
  }

  match if wishes.references.has(pair) { Wish.exactly(max(least, 0)) } else { wish } {
    :exactly(adjustment) if adjustment >= least => exactly(adjustment)
    :exactly(_) => Goal { low: least, ideal: least, high: least + tolerance }
    :about(adjustment) => {
      ideal = max(adjustment, least)
      Goal { low: max(ideal - tolerance, least), ideal, high: ideal + tolerance }
    }
  }
}

pub fn solve(face: Font, measured: List<List<Measure>>, wishes: Rules) -> Table {
  ids = all_ids(face.glyphs.size)
  unaccented = ids.filter(id => face.bases[id] == id)
  band = Band.of(wishes, wishes.references.keys().map(pair => measured[pair.0][pair.1]))
  by_shape = unaccented.map(first => {
    unaccented.map(second => {
      pair = measured[first][second]
      choose((first, second), pair.gap, own_wish(band, pair, wishes.limit), wishes)
    })
  })

  each_alone = ids[..unaccented.size]
  base_table = compress(by_shape, each_alone, each_alone)
  places = face.bases.map(base => Size(unaccented.find(base) else panic("a base has a base")))
  seconds = numbered(places.map(place => base_table.seconds[place]))
  wanted = inherit(measured, wishes, (a, b) => base_table.adjustment(places[a], places[b]))
  packed = compress(wanted, face.bases, seconds)

  // No table is longer than if every pair got what it needs, and only twins were grouped.
  needs = inherit(measured, wishes, (a, b) => by_shape[places[a]][places[b]].ideal)
  if packed.entry_count() <= twin_entries(needs) {
    packed
  } else {
    compress(needs, face.bases, seconds)
  }
}

// `inherited` gives the adjustment of a pair's base pair.
fn inherit(
  measured: List<List<Measure>>,
  wishes: Rules,
  inherited: fn(GlyphId, GlyphId) -> i32,
) -> Goals {
  ids = all_ids(measured.size)
  ids.map(first => {
    ids.map(second => {
      choose(
        (first, second),
        measured[first][second].gap,
        :exactly(inherited(first, second)),
        wishes,
      )
    })
  })
}

pub fn compress(wanted: Goals, bases: [GlyphId], seconds: [Size]) -> Table {
  columns = columns_of(wanted)
  found = refine(wanted, columns, bases, group(wanted, columns, bases, seconds))

  (first_twins, second_twins) = (twins_of(wanted), twins_of(columns))
  needed = twin_entries(wanted)
  cells = members_of(found.firsts).size * members_of(found.seconds).size
  has_collapsed = needed < found.entry_count() or needed < 4 * (found.entry_count() - cells)
  var start: Table? = none
  if needed < found.entry_count() { start = pack(wanted, first_twins, second_twins) }
  if needed <= wanted.size * if has_collapsed { 1024 } else { 128 } {
    (firsts, merged_seconds) = merge(wanted, first_twins, second_twins, 256)
    merged = pack(wanted, firsts, merged_seconds)
    if merged.entry_count() <= needed { start = merged }
  }

  other = refine(wanted, columns, bases, start else return found)
  if other.entry_count() < found.entry_count() { other } else { found }
}

fn columns_of(wanted: Goals) -> Goals {
  List.filled_by(wanted.size, second => wanted.map(row => row[second]))
}

fn twin_entries(wanted: Goals) -> Int {
  seconds = members_of(twins_of(columns_of(wanted)))
  members_of(twins_of(wanted)).sum(rows => {
    seconds.count(others => not wanted[rows[0]][others[0]].allows(0))
  })
}

fn twins_of(lines: Goals) -> Classes {
  needs = lines.map(line => line.map(goal => if goal.allows(0) { 0 } else { goal.ideal }))
  numbered(needs.map(line => Size(needs.find(line) else panic("it's in the list"))))
}

data Cell { needs: Int, misses: Int, low: i32, high: i32 }

// A class, with a cell for each class on the other side.
data Group { members: List<GlyphId>, cells: List<Cell> }

fn Group.entries(self) -> Int { @cells.sum(cell => min(cell.needs, 1 + cell.misses)) }

pub fn merge(
  wanted: Goals,
  firsts: [Size],
  seconds: [Size],
  batch_size: Size,
) -> (Classes, Classes) {
  var lines = copy wanted, others = members_of(seconds)
  var groups = members_of(firsts).map(members => {
    Group { members, cells: others.map(theirs => first_pair_cell(lines, members, theirs)) }
  })

  for percent in [100, 100, 75, 75, 50, 50, 25, 25, 0, 0] {
    batches = groups.sorted_by(one => one.entries())
    merged = batches.chunks(batch_size)
      .list()
      .flat_map(batch => merge_batch(lines, batch, others, percent))
    groups = List.filled_by(others.size, i => {
      Group { members: others[i], cells: merged.map(one => one.cells[i]) }
    })

    others = merged.map(one => one.members)
    lines = List.filled_by(lines.size, other => lines.map(line => line[other]))
  }

  (classes_of(groups.map(one => one.members)), classes_of(others))
}

fn first_pair_cell(lines: Goals, members: [GlyphId], theirs: [GlyphId]) -> Cell {
  goal = lines[members[0]][theirs[0]]
  needs = if goal.allows(0) { 0 } else { members.size * theirs.size }
  Cell { needs, misses: 0, low: goal.low, high: goal.high }
}

fn merge_batch(lines: Goals, batch: [Group], others: [List<GlyphId>], percent: Int) -> List<Group> {
  var hosts = List<Group>()
  for guest in batch {
    unions = hosts.map(host => united(lines, host, guest, others))
    saved =
      List.filled_by(hosts.size, i => hosts[i].entries() + guest.entries() - unions[i].entries())
    best = saved.find_max_by(count => count)
    if best is some(i) and saved[i] > 0 and saved[i] * 100 >= guest.entries() * percent {
      hosts[i] = unions[i]
    } else {
      hosts.push(guest)
    }
  }

  hosts
}

fn united(lines: Goals, host: Group, guest: Group, others: [List<GlyphId>]) -> Group {
  cells = List.filled_by(others.size, i => {
    (a, b) = (host.cells[i], guest.cells[i])
    needs = a.needs + b.needs
    if needs == 0 { return first_pair_cell(lines, host.members, others[i]) }
    if a.low <= b.high and b.low <= a.high {
      return Cell {
        needs,
        misses: a.misses + b.misses,
        low: max(a.low, b.low),
        high: min(a.high, b.high),
      }
    }

    suited_a = host.members.size * others[i].size - a.misses
    suited_b = guest.members.size * others[i].size - b.misses
    misses = (host.members.size + guest.members.size) * others[i].size - max(suited_a, suited_b)
    if suited_a >= suited_b { Cell { ..a, needs, misses } } else { Cell { ..b, needs, misses } }
  })

  Group { members: host.members + guest.members, cells }
}

fn classes_of(groups: [List<GlyphId>]) -> Classes {
  numbered(List.filled_by(groups.sum(members => members.size), glyph => {
    Size(groups.find_where(members => members.has(glyph)) else panic("it's in a class"))
  }))
}

fn group(rows: Goals, columns: Goals, bases: [GlyphId], seconds: [Size]) -> Table {
  shorten(
    group_afresh(rows, columns, bases, seconds),
    last => group_afresh(rows, columns, bases, last.seconds),
  )
}

fn refine(wanted: Goals, columns: Goals, bases: [GlyphId], take start: Table) -> Table {
  shorten(start, last => {
    rows = last.cells.map(row => last.seconds.map(class => row[class]))
    firsts = regroup(wanted, bases, last.seconds, rows)
    cells = pack(wanted, firsts, last.seconds).cells
    offers = List.filled_by(cells[0].size, column => firsts.map(class => cells[class][column]))
    pack(wanted, firsts, regroup(columns, bases, firsts, offers))
  })
}

fn group_afresh(rows: Goals, columns: Goals, bases: [GlyphId], seconds: [Size]) -> Table {
  firsts = regroup(rows, bases, seconds, [])
  pack(rows, firsts, regroup(columns, bases, firsts, []))
}

fn shorten(take start: Table, propose: fn(Table) -> Table) -> Table {
  var best = start
  loop {
    next = propose(best)
    saved = best.entry_count() - next.entry_count()
    if saved > 0 { best = next }
    if saved * 100 <= best.entry_count() { return best }
  }
}

// `lines[glyph]` has a glyph's goals, and each offer its values, against every glyph in `others`.
pub fn regroup(
  lines: Goals,
  bases: [GlyphId],
  others: [Size],
  take offers: List<List<i32>>,
) -> Classes {
  var labels: List<Size> = List.filled(lines.size, 0)
  groups = members_of(others)
  for glyph in all_ids(lines.size).sorted_by(id => bases[id] != id) {
    line = lines[glyph]
    alone = groups.map(members => settle(members.map(other => line[other])))
    entries = alone.sum(((_, count)) => count)
    misses = offers.map(values => count_misses(line, values))
    if bases[glyph] != glyph and misses[labels[bases[glyph]]] <= entries {
      labels[glyph] = labels[bases[glyph]]
    } else if misses.find_min_by(count => count) is some(class) and misses[class] <= entries {
      labels[glyph] = class
    } else {
      labels[glyph] = offers.size
      offers.push(others.map(class => alone[class].0))
    }
  }

  numbered(labels)
}

fn count_misses(line: [Goal], values: [i32]) -> Int {
  var count = 0
  for i, goal in line { count += Int(not goal.allows(values[i])) }
  count
}

pub fn pack(wanted: Goals, firsts: [Size], seconds: [Size]) -> Table {
  groups = members_of(seconds)
  cells = members_of(firsts).map(rows => {
    groups.map(columns => settle(rows.flat_map(row => columns.map(at => wanted[row][at]))).0)
  })

  var exceptions = Map<Pair, i32>()
  for first, row in wanted {
    for second, goal in row {
      if not goal.allows(cells[firsts[first]][seconds[second]]) {
        exceptions[(first, second)] = goal.ideal
      }
    }
  }

  Table { firsts: copy firsts, seconds: copy seconds, cells, exceptions }
}

// Returns the value for a cell of pairs, and the entries that they then take.
pub fn settle(cell: [Goal]) -> (i32, Int) {
  zero_entries = cell.count(goal => not goal.allows(0))
  if zero_entries <= 1 { return (0, zero_entries) }

  lows = Set.of(cell.map(goal => goal.low)).keys()
  low = lows.min_by(value => (-cell.count(goal => goal.allows(value)), value))
    else panic("the cell has goals")

  suited = cell.filter(goal => goal.allows(low))
  entries = 1 + cell.size - suited.size
  if entries >= zero_entries { return (0, zero_entries) }

  high = suited.map(goal => goal.high).min() else panic("a goal allows its own low")
  (i32((suited.sum(goal => Int(goal.ideal)) / suited.size).clamp(low, high)), entries)
}

pub fn numbered(labels: [Size]) -> Classes {
  distinct = Set.of(labels).keys()
  labels.map(label => Size(distinct.find(label) else panic("it's in the set")))
}

fn members_of(classes: [Size]) -> List<List<GlyphId>> {
  all_ids(classes.size).group_by(id => classes[id]).values()
}

pub fn table_text(face: Font, packed: Table) -> Text {
  names = face.glyphs.map(glyph => glyph.name)
  (firsts, seconds) = (members_of(packed.firsts), members_of(packed.seconds))
  var text = "em {face.em}\n"
  for members in firsts { text.add("first {members.map(id => names[id]).join(" ")}\n") }
  for members in seconds {
    text.add("second {members.map(id => names[id]).join(" ")}\n")
  }

  for i, row in packed.cells {
    for j, cell in row {
      if cell != 0 {
        text.add("class {names[firsts[i][0]]} {names[seconds[j][0]]} {cell}\n")
      }
    }
  }

  for (first, second), units in packed.exceptions {
    text.add("pair {names[first]} {names[second]} {units}\n")
  }

  text
}

// Retypes a table's text as a feature file, for glyphs whose export names are their own.
pub fn feature_text(listed: Str) -> Text {
  rows = listed.lines().map(line => line.words().list())
  class_rows = rows.filter(words => words[0] == "class")
  pair_rows = rows.filter(words => words[0] == "pair")
  var text = "# em {rows[0][1]}\n"
  if class_rows.is_empty() and pair_rows.is_empty() { return text }

  firsts = Set.of(class_rows.map(words => words[1]))
  seconds = Set.of(class_rows.map(words => words[2]))
  for words in rows {
    if (words[0] == "first" and firsts.has(words[1]))
        or (words[0] == "second" and seconds.has(words[1])) {
      text.add("@{words[0]}.{words[1]} = [{words[1..].map(name => "\\{name}").join(" ")}];\n")
    }
  }

  text.add("feature kern \{\nlookup spacing useExtension \{\n")
  for words in pair_rows { text.add("pos \\{words[1]} \\{words[2]} {words[3]};\n") }

  var finished = 0
  for i, words in class_rows {
    text.add("pos @first.{words[1]} @second.{words[2]} {words[3]};\n")
    if class_rows.get(i + 1) is some(next) and next[1] != words[1] {
      finished += 1
      if finished % max(16_000 / seconds.size, 1) == 0 { text.add("subtable;\n") }
    }
  }

  text + "} spacing;\n} kern;\n"
}

// For each kind of change on the proof sheet, how many pairs have it, and the largest one from each
// pair of classes, in the order that they're shown.
pub fn changes(
  face: Font,
  measured: List<List<Measure>>,
  wishes: Rules,
  packed: Table,
) -> List<(Int, List<Pair>)> {
  var kinds = List.filled(4, List<(Pair, Int)>())
  for first, row in measured {
    for second, pair in row {
      if wishes.locks.has((first, second)) { continue }
      bases = (face.bases[first], face.bases[second])
      adjustment = Int(packed.adjustment(first, second))
      inherited = Int(packed.adjustment(bases.0, bases.1))
      least = if pair.gap is some(gap) { wishes.clearance - gap } else { Int.min_value() }
      if bases != (first, second) and inherited < least {
        kinds[0].push(((first, second), adjustment - inherited))
      } else if least > 0 {
        kinds[1].push(((first, second), adjustment))
      } else if adjustment != 0 {
        kinds[if adjustment > 0 { 2 } else { 3 }].push(((first, second), adjustment.abs()))
      }
    }
  }

  kinds.map(found => {
    cells = found.group_by(((pair, _)) => (packed.firsts[pair.0], packed.seconds[pair.1])).values()
    largest = cells.map(cell => cell.sorted_by(((_, amount)) => -amount)[0])
    (found.size, largest.sorted_by(((_, amount)) => -amount).map(((pair, _)) => pair))
  })
}
