// Finds classes of glyphs that behave alike. This only decides how long the table is: whatever it
// proposes, `kerning.pack` keeps every pair within its goal.
import parallel
import ./font { GlyphId }
import ./goals { Goals }
import ./kerning { Cell, Classes, Table }

// Which glyph of a pair is being grouped.
type Side = first | second

// Groups each side in turn, given the other side's classes, for as long as the table gets shorter.
// It begins from `seconds`. A glyph stays in the class of its entry in `bases`, unless a class of
// its own would take fewer entries.
pub fn compress(wanted: Goals, bases: [GlyphId], seconds: Classes) -> Table {
  var best = regroup_both(wanted, bases, seconds)
  loop {
    next = regroup_both(wanted, bases, best.seconds)
    if next.entry_count() >= best.entry_count() { return best }
    best = next
  }
}

fn regroup_both(wanted: Goals, bases: [GlyphId], seconds: Classes) -> Table {
  firsts = regroup(wanted, :first, bases, seconds)
  kerning.pack(wanted, firsts, regroup(wanted, :second, bases, firsts))
}

// One glyph's goals against every other glyph, laid out for vector code.
data Applicant {
  lows: List<i32>,
  highs: List<i32>,
  values: List<i32>,  // the adjustments that it would have in a class of its own
  entries: Int,       // what that class would add to the table
}

fn Applicant.of(wanted: Goals, side: Side, glyph: GlyphId, others: Classes) -> Applicant {
  line = if side is :first { wanted[glyph] } else { wanted.map(row => row[glyph]) }
  var cell = Cell()
  settlements = others.members.map(members => {
    cell.clear()
    for other in members { cell.add(line[other]) }
    cell.settle()
  })

  Applicant {
    lows: line.map(goal => goal.low),
    highs: line.map(goal => goal.high),
    values: others.class_of.map(class => settlements[class].value),
    entries: settlements.sum(settlement => settlement.entries),
  }
}

// Each glyph joins the class that gives it the fewest exceptions, or founds one if that's cheaper.
fn regroup(wanted: Goals, side: Side, bases: [GlyphId], others: Classes) -> Classes {
  applicants = parallel.filled_by(wanted.size, glyph => Applicant.of(wanted, side, glyph, others))

  // A class is labeled by its founder. Base letters go first, so that their accents can follow.
  var founders = List<GlyphId>(), labels: List<GlyphId> = List.filled(wanted.size, 0)
  for glyph in List.filled_by(wanted.size, id => id).sorted_by(id => bases[id] != id) {
    applicant = applicants[glyph]
    base = bases[glyph]
    if base != glyph
        and applicant.misses(applicants[labels[base]].values, applicant.entries) is not none {
      labels[glyph] = labels[base]
      continue
    }

    labels[glyph] = applicant.best_class(founders, applicants) else glyph
    if labels[glyph] == glyph { founders.push(glyph) }
  }

  Classes.of(labels)
}

// Returns none if every class would take more entries than one of its own.
fn Applicant.best_class(self, founders: [GlyphId], applicants: [Applicant]) -> GlyphId? {
  var best: GlyphId? = none, most = @entries
  for founder in founders {
    if @misses(applicants[founder].values, most) is some(count) {
      (best, most) = (founder, count - 1)
    }
  }

  best
}

// Most classes are a poor match, so the count is tested after this many glyphs, and given up early.
const stretch = 256

// Counts the exceptions that a class's values would cause, or returns none if that's above `most`.
simd fn Applicant.misses(self, values: [i32], most: Int) -> Int? {
  var count = 0
  for start in 0..values.size by stretch {
    end = min(start + stretch, values.size)
    count += count_outside(values[start..end], @lows[start..end], @highs[start..end])
    if count > most { return none }
  }

  count
}

inline fn count_outside(values: [i32], lows: [i32], highs: [i32]) -> u32 {
  require values.size <= stretch, lows.size == values.size, highs.size == values.size

  var count: u32 = 0
  for i, value in values { count += u32((value < lows[i]) | (value > highs[i])) }
  count
}
