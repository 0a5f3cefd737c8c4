// The table of adjustments: one value for each pair of classes, and exceptions for single pairs.
import parallel
import ./font { GlyphId }
import ./goals { Goal, Goals }
import ./rules { Pair }

// A division of the glyphs into classes, for one side of a pair.
pub type Classes { pub readonly class_of: List<Size>, pub readonly members: List<List<GlyphId>> }

// Glyphs with the same label share a class. Classes are numbered in order of their first glyphs.
pub fn Classes.of(labels: [Size]) -> Classes {
  var numbers = Map<Size, Size>(), class_of = List<Size>(), members = List<List<GlyphId>>()
  for glyph, label in labels {
    class = numbers.get_or_insert(label, members.size)
    if class == members.size { members.push([]) }
    members[class].push(glyph)
    class_of.push(class)
  }

  Classes { class_of, members }
}

pub data Table {
  firsts: Classes,
  seconds: Classes,
  cells: List<List<i32>>,  // `cells[first class][second class]`
  exceptions: Map<Pair, i32>,
}

pub fn Table.adjustment(self, first: GlyphId, second: GlyphId) -> i32 {
  claim @lookup(first, second) == some(result)

  @exceptions.get((first, second)) else @cell(first, second)
}

fn Table.cell(self, first: GlyphId, second: GlyphId) -> i32 {
  @cells[@firsts.class_of[first]][@seconds.class_of[second]]
}

// `adjustment` for claims, which is none where that would panic.
pub spec fn Table.lookup(self, first: GlyphId, second: GlyphId) -> i32? {
  if @exceptions.get((first, second)) is some(exception) { return exception }
  row = try @cells.get(try @firsts.class_of.get(first))
  row.get(try @seconds.class_of.get(second))
}

// Whether the table gives every pair an adjustment that its goal allows.
pub spec fn Table.meets(self, wanted: Goals) -> Bool {
  every first, row in wanted { @meets_row(first, row) }
}

spec fn Table.meets_row(self, first: GlyphId, row: [Goal]) -> Bool {
  every second, goal in row { @meets_goal(first, second, goal) }
}

spec fn Table.meets_goal(self, first: GlyphId, second: GlyphId, goal: Goal) -> Bool {
  @lookup(first, second) is some(value) and goal.low <= value <= goal.high
}

// A cell of 0 isn't written down.
pub fn Table.class_pair_count(self) -> Int { @cells.sum(row => row.count(cell => cell != 0)) }

pub fn Table.entry_count(self) -> Int { @class_pair_count() + @exceptions.size }

// Any classes will do, since a pair that its cell doesn't suit becomes an exception. Poor classes
// only make the table longer.
pub fn pack(wanted: Goals, take firsts: Classes, take seconds: Classes) -> Table {
  claim result.meets(wanted)

  cells = best_cells(wanted, firsts, seconds)
  var packed = Table { firsts, seconds, cells, exceptions: Map() }
  for first, row in wanted {
    for second, goal in row {
      invariant every done in 0..first { packed.meets_row(done, wanted[done]) }
      invariant every done in 0..second { packed.meets_goal(first, done, row[done]) }
      invariant every pair, _ in packed.exceptions {
        pair.0 < first or (pair.0 == first and pair.1 < second)
      }

      if not goal.allows(packed.cell(first, second)) {
        packed.exceptions[(first, second)] = goal.ideal
      }
    }
  }

  packed
}

pub fn best_cells(wanted: Goals, firsts: Classes, seconds: Classes) -> List<List<i32>> {
  parallel.map(firsts.members, rows => {
    var cell = Cell()
    seconds.members.map(columns => {
      cell.clear()
      for first in rows {
        for second in columns { cell.add(wanted[first][second]) }
      }

      cell.settle().value
    })
  })
}

// The goals of the pairs that would share one value. It's cleared and reused, to save allocations.
pub type Cell { goals: List<Goal> = [], lows: List<i32> = [], highs: List<i32> = [] }

// `entries` counts the exceptions, and the value itself unless it's 0.
pub data Settlement { value: i32, entries: Int }

pub fn Cell.new() -> Cell { Cell {} }

pub fn Cell.clear(edit self) { @goals.clear() }

pub fn Cell.add(edit self, goal: Goal) { @goals.push(goal) }

// Finds the value that takes the fewest entries. Among equals it prefers 0, and then one near the
// mean of what the pairs would like.
pub fn Cell.settle(edit self) -> Settlement {
  zero = Settlement { value: 0, entries: @goals.count(goal => not goal.allows(0)) }
  if zero.entries <= 1 { return zero }

  (low, high) = @most_allowed_range()
  var suited = 0, total = 0
  for goal in @goals {
    if goal.allows(low) { (suited, total) = (suited + 1, total + goal.ideal) }
  }

  entries = 1 + @goals.size - suited
  if entries >= zero.entries { return zero }
  Settlement { value: i32((total / suited).clamp(low, high)), entries }
}

// Returns a range whose every value is allowed by as many goals as any value is.
fn Cell.most_allowed_range(edit self) -> (i32, i32) {
  // Usually the goals all overlap, and nothing has to be sorted.
  var low = i32.min_value(), high = i32.max_value()
  for goal in @goals { (low, high) = (max(low, goal.low), min(high, goal.high)) }
  if low <= high { return (low, high) }

  @lows.clear()
  @highs.clear()
  for goal in @goals {
    @lows.push(goal.low)
    @highs.push(goal.high)
  }

  @lows.sort()
  @highs.sort()
  var ended = 0, most = 0
  for started, start in @lows {
    while @highs[ended] < start { ended += 1 }
    open = started + 1 - ended
    if open > most { (most, low, high) = (open, start, @highs[ended]) }
  }

  (low, high)
}
