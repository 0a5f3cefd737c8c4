// From the measures of every pair to the finished table.
import parallel
import ./font { Font, GlyphId }
import ./goals { Band }
import ./grouping
import ./kerning { Classes, Table }
import ./measure { Measures }
import ./rules { Rules }

// The unaccented glyphs are settled first, so that an accented letter can take exactly the value
// that its base letter ends up with, and be tested against the clearance at that value.
pub fn solve(face: Font, measures: Measures, wishes: Rules) -> Table {
  claim if succeeds {
    every first in 0..face.glyphs.size {
      every second in 0..face.glyphs.size { is_respected(result, first, second, measures, wishes) }
    }
  }

  ids = first_ids(face.glyphs.size)
  unaccented = ids.filter(id => face.bases[id] == id)
  base_table = solve_among(unaccented, measures, wishes)

  // Where each glyph's base letter is in `base_table`.
  places = face.bases.map(base => Size(unaccented.partition_point(id => id < base)))
  wanted = parallel.map(ids, first => {
    ids.map(second => {
      inherited = base_table.adjustment(places[first], places[second])
      goals.choose((first, second), measures[first][second].gap, :exactly(inherited), wishes)
    })
  })

  seconds = Classes.of(places.map(place => base_table.seconds.class_of[place]))
  grouping.compress(wanted, face.bases, seconds)
}

// Whether the pair has exactly its lock, or keeps the clearance if it has none.
spec fn is_respected(
  packed: Table,
  first: GlyphId,
  second: GlyphId,
  measures: Measures,
  wishes: Rules,
) -> Bool {
  adjustment = packed.lookup(first, second) else return false
  if wishes.locks.get((first, second)) is some(locked) { return adjustment == locked }

  row = measures.get(first) else return false
  pair = row.get(second) else return false
  if pair.gap is some(gap) { gap + adjustment >= wishes.clearance } else { true }
}

// Spaces each of these glyphs by its own shape. The table is indexed by position in `ids`.
fn solve_among(ids: [GlyphId], measures: Measures, wishes: Rules) -> Table {
  band = Band.of(measures, wishes)
  wanted = parallel.map(ids, first => {
    ids.map(second => {
      pair = measures[first][second]
      goals.choose((first, second), pair.gap, :about(band.evening(pair, wishes.limit)), wishes)
    })
  })

  each_alone = first_ids(ids.size)
  grouping.compress(wanted, each_alone, Classes.of(each_alone))
}

fn first_ids(count: Size) -> List<GlyphId> { List.filled_by(count, id => id) }
