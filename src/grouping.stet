// Finds classes of glyphs that behave alike. This only decides how long the table is: whatever it
// proposes, `kerning.pack` keeps every pair within its goal.
import parallel
import ./font { GlyphId }
import ./goals { Goals }
import ./kerning { Cell, Classes, Table }

// Which glyph of a pair is being grouped.
type Side = first | second

// Groups each side in turn given the other side's classes, beginning from `seconds`. Then it moves
// glyphs between the classes that it found.
//
// A glyph stays in the class of its entry in `bases`, unless one of its own takes fewer entries.
pub fn compress(wanted: Goals, bases: [GlyphId], seconds: Classes) -> Table {
  (firsts, next_seconds) = group_afresh(wanted, bases, seconds)
  first_try = kerning.pack(wanted, firsts, next_seconds)
  grouped = shorten(wanted, first_try, last => group_afresh(wanted, bases, last.seconds))
  shorten(wanted, grouped, last => improve(wanted, bases, last))
}

// Takes proposals for as long as each saves more than a hundredth of the table.
fn shorten(wanted: Goals, take start: Table, propose: fn(Table) -> (Classes, Classes)) -> Table {
  var best = start
  loop {
    (firsts, seconds) = propose(best)
    next = kerning.pack(wanted, firsts, seconds)
    saved = best.entry_count() - next.entry_count()
    if saved > 0 { best = next }
    if saved * 100 <= best.entry_count() { return best }
  }
}

fn group_afresh(wanted: Goals, bases: [GlyphId], seconds: Classes) -> (Classes, Classes) {
  firsts = regroup(wanted, :first, bases, seconds, [])
  (firsts, regroup(wanted, :second, bases, firsts, []))
}

// A class was founded on one glyph's values. This offers every glyph the values that the classes
// ended up with.
fn improve(wanted: Goals, bases: [GlyphId], start: Table) -> (Classes, Classes) {
  rows = start.cells.map(row => start.seconds.class_of.map(class => row[class]))
  firsts = regroup(wanted, :first, bases, start.seconds, rows)

  cells = kerning.best_cells(wanted, firsts, start.seconds)
  columns = List.filled_by(start.seconds.members.size, column => {
    firsts.class_of.map(class => cells[class][column])
  })

  (firsts, regroup(wanted, :second, bases, firsts, columns))
}

// The adjustments that a class gives its members, against each glyph on the other side.
type Offer = List<i32>

// One glyph's goals against every other glyph, laid out for vector code.
data Applicant {
  lows: List<i32>,
  highs: List<i32>,
  values: Offer,  // what it would have in a class of its own
  entries: Int,   // what that class would add to the table
}

fn Applicant.of(wanted: Goals, side: Side, glyph: GlyphId, others: Classes) -> Applicant {
  line = if side is :first { wanted[glyph] } else { wanted.map(row => row[glyph]) }
  var cell = Cell()
  settlements = others.members.map(members => {
    cell.clear()
    for other in members { cell.add(line[other]) }
    cell.settle()
  })

  Applicant {
    lows: line.map(goal => goal.low),
    highs: line.map(goal => goal.high),
    values: others.class_of.map(class => settlements[class].value),
    entries: settlements.sum(settlement => settlement.entries),
  }
}

// Each glyph joins the class that gives it the fewest exceptions, or founds one if that's cheaper.
// `offers` has the classes that exist already.
fn regroup(
  wanted: Goals,
  side: Side,
  bases: [GlyphId],
  others: Classes,
  take offers: List<Offer>,
) -> Classes {
  // Base letters go first, so that their accents can follow them.
  order = List.filled_by(wanted.size, id => id).sorted_by(id => bases[id] != id)
  var labels: List<Size> = List.filled(wanted.size, 0)
  for batch in order.chunks(batch_size) {
    known = offers.size
    searches = parallel.map(batch, glyph => {
      applicant = Applicant.of(wanted, side, glyph, others)
      choice = applicant.choose(offers, 0, Choice { class: none, most: applicant.entries })
      (applicant, choice)
    })

    for i, (applicant, choice) in searches {
      (glyph, base) = (batch[i], bases[batch[i]])
      if base != glyph and applicant.misses(offers[labels[base]], applicant.entries) is not none {
        labels[glyph] = labels[base]
      } else if applicant.choose(offers, known, choice).class is some(class) {
        labels[glyph] = class
      } else {
        labels[glyph] = offers.size
        offers.push(applicant.values)
      }
    }
  }

  Classes.of(labels)
}

// This many glyphs search the known classes at once, on all cores. Each then only has to look at
// the classes that its batch has founded, so the result is as if they had gone one at a time.
const batch_size = 64

// The best class so far, and the most exceptions that a better one could cause.
data Choice { class: Size?, most: Int }

// Carries a search on through `offers[start..]`.
fn Applicant.choose(self, offers: [Offer], start: Size, so_far: Choice) -> Choice {
  var best = so_far
  for class in start..offers.size {
    if @misses(offers[class], best.most) is some(count) { best = Choice { class, most: count - 1 } }
  }

  best
}

// Most classes are a poor match, so the count is tested after this many glyphs, and given up early.
const stretch = 256

// Counts the exceptions that a class's values would cause, or returns none if that's above `most`.
simd fn Applicant.misses(self, values: [i32], most: Int) -> Int? {
  var count = 0
  for start in 0..values.size by stretch {
    end = min(start + stretch, values.size)
    count += count_outside(values[start..end], @lows[start..end], @highs[start..end])
    if count > most { return none }
  }

  count
}

inline fn count_outside(values: [i32], lows: [i32], highs: [i32]) -> u32 {
  require values.size <= stretch, lows.size == values.size, highs.size == values.size

  var count: u32 = 0
  for i, value in values { count += u32((value < lows[i]) | (value > highs[i])) }
  count
}
