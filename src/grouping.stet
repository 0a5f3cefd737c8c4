// Finds classes of glyphs that behave alike. This only decides how long the table is: whatever it
// proposes, `packing` keeps every pair within its goal.
import parallel
import ./font { GlyphId }
import ./goals { Goals }
import ./grid { Grid }
import ./kerning { Classes, Table }
import ./lanes { Lane, lanes }
import ./packing { Draft }
import ./settling { Stack }

// Which glyph of a pair is being grouped.
type Side = first | second

// Groups each side in turn given the other side's classes, beginning from `seconds`. Then it moves
// glyphs between the classes that it found.
//
// A glyph stays in the class of its entry in `bases`, unless one of its own takes fewer entries.
pub fn compress<T: Lane>(wanted: Goals<T>, bases: [GlyphId], seconds: Classes) -> Table {
  first_try = group_afresh(wanted, bases, seconds)
  grouped = shorten(first_try, last => group_afresh(wanted, bases, last.seconds))
  shorten(grouped, last => improve(wanted, bases, last)).finish(wanted)
}

// Takes proposals for as long as each saves more than a hundredth of the table.
fn shorten<T: Lane>(take start: Draft<T>, propose: fn(Draft<T>) -> Draft<T>) -> Draft<T> {
  var best = start
  loop {
    next = propose(best)
    saved = best.entries - next.entries
    if saved > 0 { best = next }
    if saved * 100 <= best.entries { return best }
  }
}

fn group_afresh<T: Lane>(wanted: Goals<T>, bases: [GlyphId], seconds: Classes) -> Draft<T> {
  firsts = regroup(wanted, :first, bases, seconds, [])
  next_seconds = regroup(wanted, :second, bases, firsts, [])
  packing.draft(wanted, firsts, next_seconds)
}

// A class was founded on one glyph's values. This offers every glyph the values that the classes
// ended up with.
fn improve<T: Lane>(wanted: Goals<T>, bases: [GlyphId], start: Draft<T>) -> Draft<T> {
  rows = List.filled_by(start.cells.width, first => {
    start.seconds.class_of.map(second => at(start.cells, first, second))
  })

  firsts =
    regroup(wanted, :first, bases, start.seconds, rows.map(row => row.map(n => i32(n.int()))))
  cells = packing.draft(wanted, firsts, start.seconds).cells
  columns = List.filled_by(start.seconds.members.size, second => {
    firsts.class_of.map(first => i32(at(cells, first, second).int()))
  })

  seconds = regroup(wanted, :second, bases, firsts, columns)
  packing.draft(wanted, firsts, seconds)
}

fn at<T: Lane>(numbers: Grid<T>, column: Size, row: Size) -> T {
  numbers.strips[column / lanes][row][column % lanes]
}

// The adjustments that a class gives its members, against each glyph on the other side.
type Offer = List<i32>

// One glyph's goals against every other glyph, laid out for vector code.
data Applicant {
  lows: List<i32>,
  highs: List<i32>,
  values: Offer,  // what it would have in a class of its own
  entries: Int,   // what that class would add to the table
}

fn Applicant.of<T: Lane>(
  wanted: Goals<T>,
  side: Side,
  glyph: GlyphId,
  others: Classes,
) -> Applicant {
  codes = List.filled_by(wanted.codes.width, other => {
    if side is :first { at(wanted.codes, glyph, other) } else { at(wanted.codes, other, glyph) }
  })

  var stack = Stack(wanted.tolerance)
  settlements = others.members.map(members => {
    stack.clear()
    for part in members.chunks(lanes) {
      var row = [goals.filler<T>(); lanes]
      for k, other in part { row[k] = codes[other] }
      stack.push(row)
    }

    stack.settle_together()
  })

  line = codes.map(code => goals.decode(code, wanted.tolerance))
  Applicant {
    lows: line.map(goal => i32(goal.low.int())),
    highs: line.map(goal => i32(goal.high.int())),
    values: others.class_of.map(class => i32(settlements[class].value.int())),
    entries: settlements.sum(settlement => settlement.entries),
  }
}

// Each glyph joins the class that gives it the fewest exceptions, or founds one if that's cheaper.
// `offers` has the classes that exist already.
fn regroup<T: Lane>(
  wanted: Goals<T>,
  side: Side,
  bases: [GlyphId],
  others: Classes,
  take offers: List<Offer>,
) -> Classes {
  // Base letters go first, so that their accents can follow them.
  order = List.filled_by(bases.size, id => id).sorted_by(id => bases[id] != id)
  var labels: List<Size> = List.filled(bases.size, 0)
  for batch in order.chunks(batch_size) {
    known = offers.size
    searches = parallel.map(batch, glyph => {
      applicant = Applicant.of(wanted, side, glyph, others)
      choice = applicant.choose(offers, 0, Choice { class: none, most: applicant.entries })
      (applicant, choice)
    })

    for i, (applicant, choice) in searches {
      (glyph, base) = (batch[i], bases[batch[i]])
      if base != glyph and applicant.misses(offers[labels[base]], applicant.entries) is not none {
        labels[glyph] = labels[base]
      } else if applicant.choose(offers, known, choice).class is some(class) {
        labels[glyph] = class
      } else {
        labels[glyph] = offers.size
        offers.push(applicant.values)
      }
    }
  }

  Classes.of(labels)
}

// This many glyphs search the known classes at once, on all cores. Each then only has to look at
// the classes that its batch has founded, so the result is as if they had gone one at a time.
const batch_size = 64

// The best class so far, and the most exceptions that a better one could cause.
data Choice { class: Size?, most: Int }

// Carries a search on through `offers[start..]`.
fn Applicant.choose(self, offers: [Offer], start: Size, so_far: Choice) -> Choice {
  var best = so_far
  for class in start..offers.size {
    if @misses(offers[class], best.most) is some(count) { best = Choice { class, most: count - 1 } }
  }

  best
}

// Most classes are a poor match, so the count is tested after this many glyphs, and given up early.
const stretch = 256

// Counts the exceptions that a class's values would cause, or returns none if that's above `most`.
simd fn Applicant.misses(self, values: [i32], most: Int) -> Int? {
  var count = 0
  for start in 0..values.size by stretch {
    end = min(start + stretch, values.size)
    count += count_outside(values[start..end], @lows[start..end], @highs[start..end])
    if count > most { return none }
  }

  count
}

inline fn count_outside(values: [i32], lows: [i32], highs: [i32]) -> u32 {
  require values.size <= stretch, lows.size == values.size, highs.size == values.size

  var count: u32 = 0
  for i, value in values { count += u32((value < lows[i]) | (value > highs[i])) }
  count
}
