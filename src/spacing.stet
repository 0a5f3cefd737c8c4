// From the glyphs' edges to the finished table.
import parallel
import ./font { Font, GlyphId }
import ./goals { Band, Goals }
import ./grid { Grid }
import ./grouping
import ./kerning { Classes, Table }
import ./lanes { Lane, Row, filled, lanes }
import ./measure { Ruler }
import ./rules { Rules }

// Whether the whole job can be done in lanes of T.
pub fn fits<T: Lane>(face: Font, wishes: Rules) -> Bool {
  measure.fits<T>(face, wishes.depth) and goals.fits<T>(wishes)
}

// The unaccented glyphs are settled first, so that an accented letter can take exactly the value
// that its base letter ends up with, and be tested against the clearance at that value.
pub fn solve<T: Lane>(ruler: Ruler<T>, wishes: Rules) -> Table {
  tested claim if succeeds { is_respected(result, ruler, wishes) }

  band = Band.of(wishes, ((first, second)) => ruler.pair(first, second))
  deriver = Deriver { ruler, wishes, pins: find_pins(ruler, wishes) }
  bases = ruler.face.bases
  ids = first_ids(bases.size)
  unaccented = ids.filter(id => bases[id] == id)
  each_alone = first_ids(unaccented.size)
  by_shape = deriver.build(unaccented, firsts => deriver.by_shape(firsts, unaccented, band))
  base_table = grouping.compress(by_shape, each_alone, Classes.of(each_alone))

  // Where each glyph's base letter is in `base_table`.
  places = bases.map(base => Size(unaccented.partition_point(id => id < base)))
  wanted = deriver.build(ids, firsts => deriver.by_base(firsts, base_table, places))
  seconds = Classes.of(places.map(place => base_table.seconds.class_of[place]))
  grouping.compress(wanted, bases, seconds)
}

// Whether every pair has exactly its lock, or keeps the clearance if it has none.
fn is_respected<T: Lane>(packed: Table, ruler: Ruler<T>, wishes: Rules) -> Bool {
  for firsts in first_ids(ruler.face.glyphs.size).chunks(lanes) {
    for lane, row in ruler.rows(firsts) {
      for second, pair in row {
        adjustment = Int(packed.adjustment(firsts[lane], second))
        if wishes.locks.get((firsts[lane], second)) is some(locked) {
          if adjustment != locked { return false }
        } else if pair.gap is some(gap) and gap + adjustment < wishes.clearance {
          return false
        }
      }
    }
  }

  true
}

// For each first glyph, the second glyphs of its locks and references, and their adjustments.
type Pins = List<List<(GlyphId, Int)>>

data Deriver<T: Lane> { ruler: read Ruler<T>, wishes: read Rules, pins: Pins }

fn find_pins<T: Lane>(ruler: Ruler<T>, wishes: Rules) -> Pins {
  var pins: Pins = List.filled(ruler.face.glyphs.size, [])
  for pair in wishes.locks.keys() + wishes.references.keys() {
    gap = if wishes.locks.has(pair) { none } else { ruler.pair(pair.0, pair.1).gap }
    pins[pair.0].push((pair.1, goals.pinned(pair, gap, wishes)))
  }

  pins
}

fn Deriver.build<T: Lane>(
  self,
  ids: [GlyphId],
  strip_for: pure fn([GlyphId]) -> List<Row<T>>,
) -> Goals<T> {
  strips = parallel.map(ids.chunks(lanes).list(), strip_for)
  Goals { codes: Grid { width: ids.size, strips }, tolerance: T.of(@wishes.tolerance) }
}

fn new_strip<T: Lane>(glyph_count: Size) -> List<Row<T>> {
  List.filled(glyph_count + 1, [goals.filler<T>(); lanes])
}

// The goals of pairs that are each spaced by their own shapes.
simd fn Deriver.by_shape<T: Lane>(
  self,
  firsts: [GlyphId],
  seconds: [GlyphId],
  band: Band,
) -> List<Row<T>> {
  (clearance, tolerance) = (T.of(@wishes.clearance), T.of(@wishes.tolerance))
  block = @ruler.block(firsts)
  var strip = new_strip<T>(seconds.size)
  for i, second in seconds {
    pairs = @ruler.measure(block, second)
    evening = band.evening(pairs, @wishes.limit)
    var codes = filled<T>(0)
    for k in 0..lanes {
      codes[k] = goals.about(evening[k], clearance - pairs.gaps[k], tolerance)
    }

    strip[i] = codes
  }

  for lane, first in firsts {
    for (second, adjustment) in @pins[first] {
      i = seconds.partition_point(id => id < second)
      if seconds.get(i) == second { strip[i][lane] = goals.exactly(T.of(adjustment)) }
    }
  }

  strip
}

// The goals of pairs that each follow their base pair.
simd fn Deriver.by_base<T: Lane>(
  self,
  firsts: [GlyphId],
  base_table: Table,
  places: [Size],
) -> List<Row<T>> {
  clearance = T.of(@wishes.clearance)
  block = @ruler.block(firsts)
  inherited = base_table.strip<T>(firsts.map(first => places[first]))
  var strip = new_strip<T>(places.size)
  for second, place in places {
    (wish, gaps) = (inherited[place], @ruler.gaps(block, second))
    var codes = filled<T>(0)
    for k in 0..lanes { codes[k] = goals.inheriting(wish[k], clearance - gaps[k]) }
    strip[second] = codes
  }

  for lane, first in firsts {
    for (second, adjustment) in @pins[first] {
      strip[second][lane] = goals.exactly(T.of(adjustment))
    }
  }

  strip
}

fn first_ids(count: Size) -> List<GlyphId> { List.filled_by(count, id => id) }
