// Counts the pairs with each kind of change while their gaps are at hand, so that the proof sheet
// only has to look again at the few glyphs with the largest changes.
import masks
import ./font { GlyphId }
import ./goals { Tolerance }
import ./lanes { Lane, Row, filled, lanes }

// The kinds of change that a typesetter should look at, in the order that they're shown.
pub table Change   | title: Str {
  accent_collision | "Accents that need more room than their base letters"
  collision        | "Other pairs that were under the clearance"
  opened           | "Other pairs that were opened"
  tightened        | "Other pairs that were tightened"
}

// Returns what the table does to a pair that isn't locked, and by how much, which is more than 0.
// `inherited` is its base pair's adjustment, which is its own if it has no accent.
pub inline fn classify(adjustment: Int, inherited: Int, least: Int) -> (Change, Int)? {
  if inherited < least { return (:accent_collision, adjustment - inherited) }
  if least > 0 { return (:collision, adjustment) }
  if adjustment == 0 { return none }
  (if adjustment > 0 { Change.opened } else { Change.tightened }, adjustment.abs())
}

// The same for vector code, which asks about one kind of change at a time. It's for a pair that has
// its base pair's adjustment if that's clear, and is otherwise opened.
inline fn amount_of<T: Lane>(change: Change, adjustment: T, inherited: T, least: T) -> T {
  claim if (if inherited >= least { adjustment == inherited } else { adjustment >= least }) {
    match classify(adjustment.int(), inherited.int(), least.int()) {
      some((kind, amount)) if kind == change => result.int() == amount and amount > 0
      else => result <= 0
    }
  }

  is_kept = inherited >= least
  match change {
    :accent_collision => adjustment - inherited
    :collision => if is_kept & (least > 0) { inherited } else { 0 }
    :opened => if least <= 0 { inherited } else { 0 }
    :tightened => if is_kept { T.of(0) - inherited } else { 0 }
  }
}

const kinds = Change.all.size

// Both are by `Int(change)`. They leave out the locks and the references.
pub data Census {
  counts: [Int; kinds] = [0; kinds],
  ceilings: List<[Int; kinds]> = [],  // for each first glyph, no change of that kind is larger
}

pub fn Census.append(edit self, take later: Census) {
  for kind in 0..kinds { @counts[kind] += later.counts[kind] }
  @ceilings.append(take later.ceilings)
}

// A census of the first glyphs in one block.
pub type Tally<T: Lane> {
  left_out: List<u32>,  // for each second glyph, a bit for each lane whose pair isn't counted
  tolerance: Tolerance<T>,
  counts: [Int; kinds],
  largest: [Row<T>; kinds],
}

pub inline fn Tally.new<T: Lane>(take left_out: List<u32>, tolerance: Tolerance<T>) -> Tally<T> {
  Tally { left_out, tolerance, counts: [0; kinds], largest: [filled<T>(0); kinds] }
}

// Counts the pairs with one second glyph. It takes each pair's goal, its base pair's adjustment,
// and the least that the clearance allows it.
pub inline fn Tally.add<T: Lane>(
  edit self,
  second: GlyphId,
  codes: Row<T>,
  inherited: Row<T>,
  least: Row<T>,
) {
  var ideals = filled<T>(0)
  for k in 0..lanes { ideals[k] = goals.decode(codes[k], @tolerance.units).ideal }

  left_out = @left_out[second]
  for change in Change.all {
    var amounts = filled<T>(0)
    for k in 0..lanes {
      amounts[k] = amount_of(change, ideals[k], inherited[k], least[k])
    }

    if left_out != 0 { amounts = without(amounts, left_out) }

    edit largest = @largest[Int(change)]
    for k in 0..lanes { largest[k] = max(largest[k], amounts[k]) }
    @counts[Int(change)] += masks.bitmask_x32(k => amounts[k] > 0).count_ones()
  }
}

// Sets each lane that has a bit in the mask to 0.
inline fn without<T: Lane>(row: Row<T>, mask: u32) -> Row<T> {
  var rest = filled<T>(0)
  for k in 0..lanes {
    rest[k] = if (mask >> k) & 1 == 0 { row[k] } else { 0 }
  }

  rest
}

pub fn Tally.finish<T: Lane>(self, glyph_count: Size) -> Census {
  ceilings = List.filled_by(glyph_count, lane => {
    var sizes = [0; kinds]
    for kind in 0..kinds { sizes[kind] = @largest[kind][lane].int() }

    // Grouping may open a colliding accent by up to the tolerance more.
    edit opening = sizes[Int(Change.accent_collision)]
    if opening > 0 { opening += @tolerance.units.int() }
    sizes
  })

  Census { counts: @counts, ceilings }
}
