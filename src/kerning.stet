// The table of adjustments: one value for each pair of classes, and exceptions for single pairs.
import parallel
import ./font { GlyphId }
import ./goals { Goal, Goals }
import ./lanes { Lane, Row, filled }

// A division of the glyphs into classes, for one side of a pair.
pub type Classes { pub readonly class_of: List<Size>, pub readonly members: List<List<GlyphId>> }

// Glyphs with the same label share a class. Classes are numbered in order of their first glyphs.
pub fn Classes.of(labels: [Size]) -> Classes {
  var numbers = Map<Size, Size>(), class_of = List<Size>(), members = List<List<GlyphId>>()
  for glyph, label in labels {
    class = numbers.get_or_insert(label, members.size)
    if class == members.size { members.push([]) }
    members[class].push(glyph)
    class_of.push(class)
  }

  Classes { class_of, members }
}

pub data Table {
  firsts: Classes,
  seconds: Classes,
  cells: List<List<i32>>,             // `cells[first class][second class]`
  exceptions: List<List<Exception>>,  // for each first glyph, in order of the second
}

pub data Exception { second: u32, adjustment: i32 }

pub fn Table.adjustment(self, first: GlyphId, second: GlyphId) -> i32 {
  row = @exceptions[first]
  match row.get(row.partition_point(exception => exception.second < second)) {
    some(exception) if exception.second == second => exception.adjustment
    else => @cell(first, second)
  }
}

// The adjustments of up to 32 first glyphs, one in each lane, against each second glyph.
pub fn Table.strip<T: Lane>(self, firsts: [GlyphId]) -> List<Row<T>> {
  var by_class = List.filled(@seconds.members.size, filled<T>(0))
  for lane, first in firsts {
    for class, cell in @cells[@firsts.class_of[first]] { by_class[class][lane] = T.of(cell) }
  }

  var strip = @seconds.class_of.map(class => by_class[class])
  for lane, first in firsts {
    for exception in @exceptions[first] {
      strip[Int(exception.second)][lane] = T.of(exception.adjustment)
    }
  }

  strip
}

fn Table.cell(self, first: GlyphId, second: GlyphId) -> i32 {
  @cells[@firsts.class_of[first]][@seconds.class_of[second]]
}

// A cell of 0 isn't written down.
pub fn Table.class_pair_count(self) -> Int { @cells.sum(row => row.count(cell => cell != 0)) }

pub fn Table.exception_count(self) -> Int { @exceptions.sum(row => row.size) }

pub fn Table.entry_count(self) -> Int { @class_pair_count() + @exception_count() }

// Any classes will do, since a pair that its cell doesn't suit becomes an exception. Poor classes
// only make the table longer.
pub fn pack(wanted: Goals, take firsts: Classes, take seconds: Classes) -> Table {
  cells = best_cells(wanted, firsts, seconds)
  exceptions = parallel.filled_by(wanted.size, first => {
    var found = List<Exception>()
    for second, goal in wanted[first] {
      if not goal.allows(cells[firsts.class_of[first]][seconds.class_of[second]]) {
        found.push(Exception { second: u32(second), adjustment: goal.ideal })
      }
    }

    found
  })

  Table { firsts, seconds, cells, exceptions }
}

pub fn best_cells(wanted: Goals, firsts: Classes, seconds: Classes) -> List<List<i32>> {
  parallel.map(firsts.members, rows => {
    var cell = Cell()
    seconds.members.map(columns => {
      cell.clear()
      for first in rows {
        for second in columns { cell.add(wanted[first][second]) }
      }

      cell.settle().value
    })
  })
}

// The goals of the pairs that would share one value. It's cleared and reused, to save allocations.
pub type Cell { goals: List<Goal> = [], lows: List<i32> = [], highs: List<i32> = [] }

// `entries` counts the exceptions, and the value itself unless it's 0.
pub data Settlement { value: i32, entries: Int }

pub fn Cell.new() -> Cell { Cell {} }

pub fn Cell.clear(edit self) { @goals.clear() }

pub fn Cell.add(edit self, goal: Goal) { @goals.push(goal) }

// Finds the value that takes the fewest entries. Among equals it prefers 0, and then one near the
// mean of what the pairs would like.
pub fn Cell.settle(edit self) -> Settlement {
  zero = Settlement { value: 0, entries: @goals.count(goal => not goal.allows(0)) }
  if zero.entries <= 1 { return zero }

  (low, high) = @most_allowed_range()
  var suited = 0, total = 0
  for goal in @goals {
    if goal.allows(low) { (suited, total) = (suited + 1, total + goal.ideal) }
  }

  entries = 1 + @goals.size - suited
  if entries >= zero.entries { return zero }
  Settlement { value: i32((total / suited).clamp(low, high)), entries }
}

// Returns a range whose every value is allowed by as many goals as any value is.
fn Cell.most_allowed_range(edit self) -> (i32, i32) {
  // Usually the goals all overlap, and nothing has to be sorted.
  var low = i32.min_value(), high = i32.max_value()
  for goal in @goals { (low, high) = (max(low, goal.low), min(high, goal.high)) }
  if low <= high { return (low, high) }

  @lows.clear()
  @highs.clear()
  for goal in @goals {
    @lows.push(goal.low)
    @highs.push(goal.high)
  }

  @lows.sort()
  @highs.sort()
  var ended = 0, most = 0
  for started, start in @lows {
    while @highs[ended] < start { ended += 1 }
    open = started + 1 - ended
    if open > most { (most, low, high) = (open, start, @highs[ended]) }
  }

  (low, high)
}
