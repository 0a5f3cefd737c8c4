// Merges classes whose needs are alike within the tolerance, wherever that shortens the table.
//
// It only keeps the cells in which some pair can't stay at 0, so it's quick where those are few.
import parallel
import ./font { GlyphId }
import ./goals { Goals }
import ./grid { Side }
import ./kerning { Classes }
import ./lanes { Lane, lanes }

// The pairs of one class with an `other` class. `needs` of them can't stay at 0, and any value in
// `low..=high` suits all but `misses` of them. It's an estimate, and `packing` has the last word.
data Cell { other: Size, needs: Int, misses: Int, low: i32, high: i32 }

fn Cell.entries(self) -> Int { min(@needs, 1 + @misses) }

// A class, and its cells that have needs, in order of the other classes.
data Group { members: List<GlyphId>, cells: List<Cell> }

fn Group.entries(self) -> Int { @cells.sum(cell => cell.entries()) }

// In each pass, a merge has to save this percentage of the joining class's entries. Glyphs that are
// wholly alike go first, so that a loose likeness can't take one of them away from the others.
const passes = [100, 75, 50, 25, 0]

// Begins from classes of twins, and returns the first classes and the second. In a pass, a class is
// only compared with the others in its batch.
pub fn merge<T: Lane>(
  wanted: Goals<T>,
  firsts: Classes,
  seconds: Classes,
  batch_size: Size = 256,
) -> (Classes, Classes) {
  start = Merger { wanted, side: :first, others: seconds.members }
  var groups = parallel.map(firsts.members, members => start.group_of(members))
  var others = seconds.members
  for percent in passes {
    for side in Side.all {
      merged = Merger { wanted, side, others }.merge_all(groups, percent, batch_size)
      groups = groups_across(merged, others)
      others = merged.map(group => group.members)
    }
  }

  count = wanted.codes.width
  (classes_of(groups.map(group => group.members), count), classes_of(others, count))
}

// The merging of one side's classes, given the members of the other side's.
data Merger<T: Lane> { wanted: read Goals<T>, side: Side, others: [List<GlyphId>] }

fn Merger.group_of<T: Lane>(self, members: [GlyphId]) -> Group {
  var cells = List<Cell>()
  for other in 0..@others.size {
    cell = @cell_of(members, other)
    if cell.needs > 0 { cells.push(cell) }
  }

  Group { members, cells }
}

// Judges a cell by its first pair. That will do for twins, and where no pair has a need.
inline fn Merger.cell_of<T: Lane>(self, members: [GlyphId], other: Size) -> Cell {
  (own, theirs) = (members[0], @others[other][0])
  (first, second) = if @side is :first { (own, theirs) } else { (theirs, own) }
  code = @wanted.codes.strips[first / lanes][second][first % lanes]
  goal = goals.decode(code, @wanted.tolerance.units)
  needs = if goal.allows(0) { 0 } else { members.size * @others[other].size }
  Cell { other, needs, misses: 0, low: i32(goal.low.int()), high: i32(goal.high.int()) }
}

// Classes that are alike take about as many entries, so sorting mostly puts them in one batch.
fn Merger.merge_all<T: Lane>(
  self,
  take groups: List<Group>,
  percent: Int,
  batch_size: Size,
) -> List<Group> {
  var sorted = groups, merged = List<Group>()
  sorted.sort_by_int(group => group.entries())
  batches = parallel.map(sorted.chunks(batch_size).list(), batch => @merge_batch(batch, percent))
  for batch in take batches { merged.append(batch) }
  merged
}

// Each class in turn joins the first of the earlier ones that saves the most, if that's enough.
fn Merger.merge_batch<T: Lane>(self, groups: [Group], percent: Int) -> List<Group> {
  var hosts = List<Group>()
  for group in groups {
    var best: Size? = none, least = max((group.entries() * percent).ceil_div(100), 1)
    for i, host in hosts {
      if @saving(host, group, least) is some(saved) { (best, least) = (i, saved + 1) }
    }

    if best is some(i) { hosts[i] = @joined(hosts[i], group) } else { hosts.push(group) }
  }

  hosts
}

// How many entries a merge would save, unless that's below `least`.
fn Merger.saving<T: Lane>(self, a: Group, b: Group, least: Int) -> Int? {
  var saved = 0, i: Size = 0, j: Size = 0

  // Only a cell in which both have needs can save anything, and then just one entry.
  while saved + min(a.cells.size - i, b.cells.size - j) >= least {
    (x, y) = @next_cells(a, b, edit i, edit j) else return saved
    saved += x.entries() + y.entries() - @join(x, a.members.size, y, b.members.size).entries()
  }

  none
}

fn Merger.joined<T: Lane>(self, a: Group, b: Group) -> Group {
  var cells = List<Cell>(), i: Size = 0, j: Size = 0
  while @next_cells(a, b, edit i, edit j) is some((x, y)) {
    cells.push(@join(x, a.members.size, y, b.members.size))
  }

  Group { members: a.members + b.members, cells }
}

// Steps through two classes' cells together, to the next other class with which either has needs.
inline fn Merger.next_cells<T: Lane>(
  self,
  a: Group,
  b: Group,
  edit i: Size,
  edit j: Size,
) -> (Cell, Cell)? {
  end = @others.size
  other = min(a.cells.get(i)?.other else end, b.cells.get(j)?.other else end)
  if other == end { return none }
  (@take_cell(a, edit i, other), @take_cell(b, edit j, other))
}

inline fn Merger.take_cell<T: Lane>(self, group: Group, edit next: Size, other: Size) -> Cell {
  if group.cells.get(next)?.other != other { return @cell_of(group.members, other) }
  next += 1
  group.cells[next - 1]
}

// The sizes are those of the cells' classes. If no value suits both, one's pairs are all missed.
inline fn Merger.join<T: Lane>(self, a: Cell, a_size: Size, b: Cell, b_size: Size) -> Cell {
  (needs, low, high) = (a.needs + b.needs, max(a.low, b.low), min(a.high, b.high))
  if low <= high {
    return Cell { other: a.other, needs, misses: a.misses + b.misses, low, high }
  }

  width = @others[a.other].size
  with_a = Cell { ..a, needs, misses: a.misses + b_size * width }
  with_b = Cell { ..b, needs, misses: b.misses + a_size * width }
  if with_a.misses <= with_b.misses { with_a } else { with_b }
}

// The same cells, as the other side's classes have them.
fn groups_across(groups: [Group], others: [List<GlyphId>]) -> List<Group> {
  var found = others.map(members => Group { members, cells: [] })
  for class, group in groups {
    for cell in group.cells { found[cell.other].cells.push(Cell { ..cell, other: class }) }
  }

  found
}

fn classes_of(groups: [List<GlyphId>], glyph_count: Size) -> Classes {
  var labels: List<Size> = List.filled(glyph_count, 0)
  for class, members in groups {
    for glyph in members { labels[glyph] = class }
  }

  Classes.of(labels)
}
