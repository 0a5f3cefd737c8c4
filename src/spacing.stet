// From the glyphs' edges to the finished table.
import parallel
import ./census { Census, Tally }
import ./font { Font, GlyphId }
import ./goals { Band, Goals }
import ./grid { Grid }
import ./grouping
import ./kerning { Classes, Table }
import ./lanes { Lane, Row, filled, lanes }
import ./measure { Ruler }
import ./rules { Rules }

// Whether the whole job can be done in lanes of T.
pub fn fits<T: Lane>(face: Font, wishes: Rules) -> Bool {
  measure.fits<T>(face, wishes.depth) and goals.fits<T>(wishes)
}

// Whatever doesn't fit in 16 bits does in 32.
pub proof fn any_job_fits(face: Font, wishes: Rules) {
  claim fits<i32>(face, wishes)

  goals.any_rules_fit(wishes)
}

pub data Solution<T> { packed: Table<T>, census: Census }

// The unaccented glyphs are settled first, so that an accented letter can take exactly the value
// that its base letter ends up with, and be tested against the clearance at that value.
pub fn solve<T: Lane>(ruler: Ruler<T>, wishes: Rules) -> Solution<T> {
  tested claim if succeeds { is_respected(result.packed, ruler, wishes) }

  band = Band.of(wishes, wishes.references.keys().map(pair => ruler.pair(pair.0, pair.1)))
  deriver = Deriver { ruler, wishes, pins: find_pins(ruler, wishes) }
  bases = ruler.face.bases
  unaccented = first_ids(bases.size).filter(id => bases[id] == id)
  (wanted, found, seconds) = deriver.inherit(deriver.solve_among(unaccented, band), unaccented)
  Solution { packed: grouping.compress(wanted, bases, seconds), census: found }
}

// Spaces each of these glyphs by its own shape. The table is indexed by position in `ids`.
fn Deriver.solve_among<T: Lane>(self, ids: [GlyphId], band: Band) -> Table<T> {
  strips = parallel.map(ids.chunks(lanes).list(), firsts => @by_shape(firsts, ids, band))
  each_alone = first_ids(ids.size)
  grouping.compress(@goals_of(ids.size, strips), each_alone, Classes.of(each_alone))
}

// Returns the goals of all pairs, and each glyph's base letter's second class to begin from.
fn Deriver.inherit<T: Lane>(
  self,
  base_table: Table<T>,
  unaccented: [GlyphId],
) -> (Goals<T>, Census, Classes) {
  // Where each glyph's base letter is in `base_table`.
  places = @ruler.face.bases.map(base => Size(unaccented.partition_point(id => id < base)))
  ids = first_ids(places.size)
  parts = parallel.map(ids.chunks(lanes).list(), firsts => @by_base(firsts, base_table, places))

  var strips = List<List<Row<T>>>(), found = Census {}
  for (strip, counted) in take parts {
    strips.push(strip)
    found.append(counted)
  }

  seconds = Classes.of(places.map(place => base_table.seconds.class_of[place]))
  (@goals_of(ids.size, strips), found, seconds)
}

// Whether every pair has exactly its lock, or keeps the clearance if it has none.
fn is_respected<T: Lane>(packed: Table<T>, ruler: Ruler<T>, wishes: Rules) -> Bool {
  for firsts in first_ids(ruler.face.glyphs.size).chunks(lanes) {
    for lane, row in ruler.rows(firsts) {
      for second, pair in row {
        adjustment = Int(packed.adjustment(firsts[lane], second))
        if wishes.locks.get((firsts[lane], second)) is some(locked) {
          if adjustment != locked { return false }
        } else if pair.gap is some(gap) and gap + adjustment < wishes.clearance {
          return false
        }
      }
    }
  }

  true
}

// For each first glyph, the second glyphs of its locks and references, and their adjustments.
type Pins = List<List<(GlyphId, Int)>>

data Deriver<T: Lane> { ruler: read Ruler<T>, wishes: read Rules, pins: Pins }

fn find_pins<T: Lane>(ruler: Ruler<T>, wishes: Rules) -> Pins {
  var pins: Pins = List.filled(ruler.face.glyphs.size, [])
  for pair in wishes.locks.keys() + wishes.references.keys() {
    gap = if wishes.locks.has(pair) { none } else { ruler.pair(pair.0, pair.1).gap }
    pins[pair.0].push((pair.1, goals.pinned(pair, gap, wishes)))
  }

  pins
}

fn Deriver.goals_of<T: Lane>(self, width: Size, take strips: List<List<Row<T>>>) -> Goals<T> {
  Goals { codes: Grid { width, strips }, tolerance: T.of(@wishes.tolerance), limit: @wishes.limit }
}

fn new_strip<T: Lane>(glyph_count: Size) -> List<Row<T>> {
  List.filled(glyph_count + 1, [goals.filler<T>(); lanes])
}

// The goals of pairs that are each spaced by their own shapes.
simd fn Deriver.by_shape<T: Lane>(
  self,
  firsts: [GlyphId],
  seconds: [GlyphId],
  band: Band,
) -> List<Row<T>> {
  (clearance, tolerance) = (T.of(@wishes.clearance), T.of(@wishes.tolerance))
  block = @ruler.block(firsts)
  var strip = new_strip<T>(seconds.size)
  for i, second in seconds {
    pairs = @ruler.measure(block, second)
    evening = band.evening(pairs, @wishes.limit)
    var codes = filled<T>(0)
    for k in 0..lanes {
      codes[k] = goals.about(evening[k], clearance - pairs.gaps[k], tolerance)
    }

    strip[i] = codes
  }

  for lane, first in firsts {
    for (second, adjustment) in @pins[first] {
      i = seconds.partition_point(id => id < second)
      if seconds.get(i) == second { strip[i][lane] = goals.exactly(T.of(adjustment)) }
    }
  }

  strip
}

// The goals of pairs that each follow their base pair.
simd fn Deriver.by_base<T: Lane>(
  self,
  firsts: [GlyphId],
  base_table: Table<T>,
  places: [Size],
) -> (List<Row<T>>, Census) {
  clearance = T.of(@wishes.clearance)
  block = @ruler.block(firsts)
  inherited = base_table.strip(firsts.map(first => places[first]))
  var pinned_lanes = List.filled(places.size, u32(0))
  for lane, first in firsts {
    for (second, _) in @pins[first] { pinned_lanes[second] |= u32(1) << lane }
  }

  var strip = new_strip<T>(places.size), tally = Tally<T>()
  for second, place in places {
    gaps = @ruler.gaps(block, second)
    var wish = inherited[place], least = filled<T>(0), codes = filled<T>(0)
    for k in 0..lanes {
      least[k] = clearance - gaps[k]
      codes[k] = goals.inheriting(wish[k], least[k])
    }

    strip[second] = codes
    if pinned_lanes[second] != 0 {
      (wish, least) = (without(wish, pinned_lanes[second]), without(least, pinned_lanes[second]))
    }

    tally.add(wish, least)
  }

  for lane, first in firsts {
    for (second, adjustment) in @pins[first] {
      strip[second][lane] = goals.exactly(T.of(adjustment))
    }
  }

  (strip, tally.finish(firsts.size, @wishes.tolerance))
}

// Sets each lane that has a bit in the mask to 0.
inline fn without<T: Lane>(row: Row<T>, mask: u32) -> Row<T> {
  var rest = filled<T>(0)
  for k in 0..lanes {
    rest[k] = if (mask >> k) & 1 == 0 { row[k] } else { 0 }
  }

  rest
}

fn first_ids(count: Size) -> List<GlyphId> { List.filled_by(count, id => id) }
