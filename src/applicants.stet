// Compares glyphs' goals with the offers of classes.
//
// Counting an offer's misses takes a pass over the whole font. Most offers never need one, since
// their values for the key classes already show that they'd miss too many.
import masks
import ./font { GlyphId }
import ./goals { Goals, Tolerance }
import ./grid { Side }
import ./lanes { Lane, Row, filled, lanes, one_if }
import ./offers { Offers, Plan, keys_of, sheaf_size, vector_size }
import ./settling { Settlements, Stack }

// An offer, and how many of an applicant's pairs it would make into exceptions.
pub data Match { misses: Int, offer: Size }

// In each lane, a key outside `lows..=highs` gives at least `weights` more misses in one key class
// than the best value does.
data Hull { lows: Row<i8>, highs: Row<i8>, weights: Row<u8> }

// A weight that's too large for a byte is cut down, since a smaller one is just a weaker bound.
inline fn Hull.of<T: Lane>(cells: Settlements<T>, plan: Plan) -> Hull {
  var weights = [u8(0); lanes]
  for k in 0..lanes {
    weights[k] = u8((2 * cells.suited[k] - cells.pairs[k]).clamp(0, 255))
  }

  Hull {
    lows: keys_of(cells.low, plan.coarseness),
    highs: keys_of(cells.high, plan.coarseness),
    weights,
  }
}

// Weights add up in a byte. Where an offer could have more misses than that and still be chosen,
// they're halved this many times.
fn halvings(entries: Int, floor: Int) -> Int { ((entries - floor) / 255).bit_width() }

// Up to 32 glyphs that are looking for classes. It's reused for the next 32, to save allocations.
pub type Panel<T: Lane> {
  tolerance: Tolerance<T>,
  entries: Row<i32> = [0; lanes],   // what a class of its own would add to the table
  floors: Row<i32> = [0; lanes],    // no offer has fewer misses
  ceilings: Row<i32> = [0; lanes],  // the misses of an offer that suits nothing in the layout
  unsuited: Row<i32> = [0; lanes],  // the misses that no class could avoid
  hulls: List<Hull> = [],
  values: List<Row<T>> = [],      // what each would have, against each class on the other side
  own_offers: List<Row<T>> = [],  // the same, with the lanes taken apart
  lines: List<Row<T>> = [],       // each one's codes, in the plan's layout
  strip: List<Row<T>> = [],
  stack: Stack<T>,
}

pub fn Panel.new<T: Lane>(tolerance: Tolerance<T>, plan: Plan) -> Panel<T> {
  Panel {
    tolerance,
    stack: Stack(tolerance),
    values: List.filled(plan.shared.size + plan.lone.size + 1, filled<T>(0)),
    lines: List.filled(lanes * plan.layout.slots.size, filled<T>(0)),
  }
}

// Takes on the glyphs from `block * lanes` onward.
pub simd fn Panel.load<T: Lane>(edit self, wanted: Goals<T>, side: Side, block: Size, plan: Plan) {
  tolerance = @tolerance.units
  wanted.codes.read_strip(side, block, edit @strip)
  strip = @strip[..]

  var lone_misses = [i32(0); lanes]
  for glyphs in plan.lone.chunks(stretch) {
    misses = zero_misses(strip, glyphs, tolerance)
    for k in 0..lanes { lone_misses[k] += i32(misses[k].int()) }
  }

  var entries = lone_misses, floors = if plan.has_lone { [i32(0); lanes] } else { lone_misses }
  laid_out = i32(plan.glyph_count - if plan.has_lone { 0 } else { plan.lone.size })
  for k in 0..lanes { @ceilings[k] = floors[k] + laid_out }

  var unsuited = [i32(0); lanes]
  @hulls.clear()
  for i, piece in plan.shared {
    @stack.clear()
    for glyph in piece.glyphs { @stack.push(strip[glyph]) }
    cells = @stack.settle_lanes()
    @values[piece.class] = cells.value
    for k in 0..lanes {
      entries[k] += cells.entries[k]
      unsuited[k] += cells.pairs[k] - cells.suited[k]
    }

    if i < plan.key_count { @hulls.push(Hull.of(cells, plan)) }
  }

  for k in 0..lanes { floors[k] += unsuited[k] }
  (@entries, @floors, @unsuited) = (entries, floors, unsuited)
  grid.separate(strip, plan.layout.slots, edit @lines)
  @halve_weights()
}

inline fn Panel.halve_weights<T: Lane>(edit self) {
  var shifts = [u16(0); lanes]
  for k in 0..lanes { shifts[k] = u16(halvings(@entries[k], @floors[k])) }
  for edit hull in @hulls {
    for k in 0..lanes {
      hull.weights[k] = u8(u16(hull.weights[k]) >> Int(min(shifts[k], 8)))
    }
  }
}

// This many can be counted in any lane.
const stretch = 32_767

// In each lane, how many of these glyphs' goals don't allow 0.
inline fn zero_misses<T: Lane>(strip: [Row<T>], glyphs: [GlyphId], tolerance: T) -> Row<T> {
  require glyphs.size <= stretch

  var misses = filled<T>(0)
  for i in 0..glyphs.size {
    codes = strip[glyphs[i]]
    for k in 0..lanes {
      misses[k] += one_if<T>(not goals.decode(codes[k], tolerance).allows(0))
    }
  }

  misses
}

pub fn Panel.unsuited_in<T: Lane>(self, lane: Size) -> Int { @unsuited[lane] }

// Works out the offer that each glyph would make, if it founded a class.
pub fn Panel.make_offers<T: Lane>(edit self, plan: Plan) {
  @own_offers.grow_to(lanes * plan.layout.groups.size, filled<T>(0))
  grid.separate(@values, plan.layout.groups, edit @own_offers)
}

pub fn Panel.own_offer<T: Lane>(self, lane: Size) -> [Row<T>] {
  @own_offers.chunk(lane, @own_offers.size / lanes)
}

// One glyph of a panel. It's reused too.
pub type Applicant<T: Lane> {
  pub readonly entries: Int = 0,
  lane: masks.Lane32 = 0,
  floor: Int = 0,
  ceiling: Int = 0,
  halvings: Int = 0,
  goals: List<(Row<T>, Row<T>)> = [],  // the lows and the highs of each slot
  penalties: List<Penalties> = [],     // for each offer, the weights of the hulls that it's outside
}

pub fn Applicant.new<T: Lane>() -> Applicant<T> { Applicant {} }

pub simd fn Applicant.load<T: Lane>(edit self, panel: Panel<T>, lane: masks.Lane32) {
  tolerance = panel.tolerance.units
  (@entries, @floor, @ceiling) = (panel.entries[lane], panel.floors[lane], panel.ceilings[lane])
  (@lane, @halvings) = (lane, halvings(@entries, @floor))

  line = panel.lines.chunk(lane, panel.lines.size / lanes)
  @goals.grow_to(line.size, (filled<T>(0), filled<T>(0)))
  edit decoded = @goals[..line.size]
  for i, codes in line {
    var lows = filled<T>(0), highs = filled<T>(0)
    for k in 0..lanes {
      goal = goals.decode(codes[k], tolerance)
      (lows[k], highs[k]) = (goal.low, goal.high)
    }

    decoded[i] = (lows, highs)
  }
}

// Counts the exceptions that an offer would cause.
pub simd fn Applicant.misses<T: Lane>(self, values: [Row<T>], plan: Plan) -> Int {
  groups = plan.layout.group_of_slot[..@goals.size]
  var suited = 0
  for i, (lows, highs) in @goals {
    row = values[Int(groups[i])]
    suited += masks.bitmask_x32(k => (lows[k] <= row[k]) & (row[k] <= highs[k])).count_ones()
  }

  @ceiling - suited
}

type Penalties = [u8; vector_size]

// Sets the penalties of the first `count` offers. Any more get 255, which never passes.
simd fn Applicant.screen<T: Lane>(edit self, hulls: [Hull], known: Offers<T>, count: Size) {
  lane = @lane
  @penalties.clear()
  for sheaf in 0..count.ceil_div(sheaf_size) {
    keys = known.sheaf(sheaf)[..hulls.size]
    var sums = [[u8(0); vector_size]; 4]
    for i, hull in hulls {
      (low, high, weight) = (hull.lows[lane], hull.highs[lane], hull.weights[lane])
      for v in 0..4 {
        for k in 0..vector_size {
          key = keys[i][v * vector_size + k]
          sums[v][k] = if (low <= key) & (key <= high) {
            sums[v][k]
          } else {
            sums[v][k].saturating_add(weight)
          }
        }
      }
    }

    for v in 0..4 { @penalties.push(sums[v]) }
  }

  @penalties.truncate(count.ceil_div(vector_size))
  if count % vector_size != 0 {
    @penalties[count / vector_size][count % vector_size..].fill(255)
  }
}

// The first offer with the least penalty.
inline fn Applicant.likeliest<T: Lane>(self) -> Size {
  var lowest = [u8(255); vector_size], least: u8 = 255
  for row in @penalties {
    for k in 0..vector_size { lowest[k] = min(lowest[k], row[k]) }
  }

  for k in 0..vector_size { least = min(least, lowest[k]) }
  for i, row in @penalties {
    found = masks.bitmask_x64(k => row[k] == least)
    if found != 0 { return i * vector_size + found.trailing_zeros() }
  }

  panic("there's an offer")
}

// A bit for each offer in a vector that could have at most `most` misses.
inline fn Applicant.passing<T: Lane>(self, vector: Size, most: Int) -> u64 {
  if most < @floor { return 0 }
  allowance = u8((most - @floor) >> @halvings)
  penalties = @penalties[vector]
  masks.bitmask_x64(k => penalties[k] <= allowance)
}

// The first offer with the fewest misses, unless a class of its own would take fewer entries.
pub simd fn Applicant.best_match<T: Lane>(
  edit self,
  panel: Panel<T>,
  known: Offers<T>,
  plan: Plan,
) -> Match? {
  if known.count == 0 { return none }

  // The likeliest offer goes first, since a good match rules out most others.
  @screen(panel.hulls, known, known.count)
  likeliest = @likeliest()
  var best = Match { misses: @misses(known.values_of(likeliest), plan), offer: likeliest }
  for vector in 0..@penalties.size {
    var passed = @passing(vector, min(best.misses, @entries))
    while passed != 0 {
      offer = vector * vector_size + masks.first_set_bit(passed)
      passed = masks.clear_first_set_bit(passed)
      if offer == likeliest { continue }

      misses = @misses(known.values_of(offer), plan)
      if (misses, offer) < (best.misses, best.offer) {
        best = Match { misses, offer }
        passed &= @passing(vector, min(misses, @entries))
      }
    }
  }

  if best.misses <= @entries { best } else { none }
}

// All of the first `count` offers that have at most `most` misses.
pub simd fn Applicant.matches<T: Lane>(
  edit self,
  panel: Panel<T>,
  known: Offers<T>,
  count: Size,
  most: Int,
  plan: Plan,
) -> List<Match> {
  @screen(panel.hulls, known, count)
  var found = List<Match>()
  for vector in 0..@penalties.size {
    var passed = @passing(vector, most)
    while passed != 0 {
      offer = vector * vector_size + masks.first_set_bit(passed)
      passed = masks.clear_first_set_bit(passed)
      misses = @misses(known.values_of(offer), plan)
      if misses <= most { found.push(Match { misses, offer }) }
    }
  }

  found
}
