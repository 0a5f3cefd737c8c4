// Counts the pairs with each kind of change while their gaps are at hand, so that the proof sheet
// only has to look again at the few glyphs with the largest changes.
import masks
import ./lanes { Lane, Row, filled, lanes }

// The kinds of change that a typesetter should look at, in the order that they're shown.
pub table Change   | title: Str {
  accent_collision | "Accents that need more room than their base letters"
  collision        | "Other pairs that were under the clearance"
  opened           | "Other pairs that were opened"
  tightened        | "Other pairs that were tightened"
}

const kinds = 4

// Both are by `Int(change)`. They leave out the locks and the references.
pub data Census {
  counts: [Int; kinds] = [0; kinds],
  ceilings: List<[Int; kinds]> = [],  // for each first glyph, no change of that kind is larger
}

pub fn Census.append(edit self, take later: Census) {
  for kind in 0..kinds { @counts[kind] += later.counts[kind] }
  @ceilings.append(take later.ceilings)
}

// A census of the first glyphs in one block.
pub type Tally<T: Lane> { counts: [Int; kinds], largest: [Row<T>; kinds] }

pub inline fn Tally.new<T: Lane>() -> Tally<T> {
  Tally { counts: [0; kinds], largest: [filled<T>(0); kinds] }
}

// Takes each pair's base pair's adjustment, and the least that the clearance allows it.
pub inline fn Tally.add<T: Lane>(edit self, inherited: Row<T>, least: Row<T>) {
  var amounts = [filled<T>(0); kinds]
  for k in 0..lanes {
    (units, is_kept) = (inherited[k], inherited[k] >= least[k])
    amounts[0][k] = max(least[k], units) - units
    amounts[1][k] = if is_kept & (least[k] > 0) { units } else { 0 }
    amounts[2][k] = if least[k] <= 0 { units } else { 0 }
    amounts[3][k] = if is_kept { T.of(0) - units } else { 0 }
  }

  for kind in 0..kinds {
    @counts[kind] += masks.bitmask_x32(k => amounts[kind][k] > 0).count_ones()
    for k in 0..lanes { @largest[kind][k] = max(@largest[kind][k], amounts[kind][k]) }
  }
}

// Grouping may open a colliding accent by up to `tolerance` more.
pub fn Tally.finish<T: Lane>(self, glyph_count: Size, tolerance: Int) -> Census {
  ceilings = List.filled_by(glyph_count, lane => {
    var sizes = [0; kinds]
    for kind in 0..kinds { sizes[kind] = @largest[kind][lane].int() }
    if sizes[0] > 0 { sizes[0] += tolerance }
    sizes
  })

  Census { counts: @counts, ceilings }
}
