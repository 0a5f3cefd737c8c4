// Finds twins: glyphs that need exactly the same adjustments, on one side of a pair.
import parallel
import ./font { GlyphId, ids_below }
import ./goals { Goals, Tolerance }
import ./grid { Side }
import ./kerning { Classes }
import ./lanes { Lane, Row, lanes }

// With these classes, a table needs no more than `entries`.
pub data Twins { firsts: Classes, seconds: Classes, entries: Int }

pub fn find<T: Lane>(wanted: Goals<T>) -> Twins {
  everyone = ids_below(wanted.codes.width)
  firsts = classes_of(needs_of(wanted, :first, everyone))

  // Twins are alike against every glyph, so one can stand for its class.
  needs = needs_of(wanted, :second, firsts.members.map(members => members[0]))
  seconds = classes_of(needs)
  Twins { entries: seconds.members.sum(members => needs[members[0]].count), firsts, seconds }
}

// How many of a glyph's pairs can't stay at 0, and a hash of which they are and of their ideals.
// Two hashes that are equal by chance only make for poorer classes.
data Needs { count: Int, hash: u64 }

fn classes_of(needs: [Needs]) -> Classes { Classes.of(needs.map(one => Size(one.hash >> 8))) }

// The needs of each glyph on one side, against these glyphs on the other.
fn needs_of<T: Lane>(wanted: Goals<T>, side: Side, others: [GlyphId]) -> List<Needs> {
  glyph_count = wanted.codes.width
  blocks = parallel.filled_by(glyph_count.ceil_div(lanes), block => {
    var strip = List<Row<T>>()
    wanted.codes.read_strip(side, block, edit strip)
    needs_in_lanes(strip, others, wanted.tolerance)
  })

  List.filled_by(glyph_count, id => blocks[id / lanes][id % lanes])
}

// An odd number whose bits have no pattern.
const mixer: u64 = 0x9e37_79b9_7f4a_7c15

simd fn needs_in_lanes<T: Lane>(
  strip: [Row<T>],
  others: [GlyphId],
  tolerance: Tolerance<T>,
) -> List<Needs> {
  var counts = [u32(0); lanes], hashes = [mixer; lanes]
  for other in others {
    codes = strip[other]
    for k in 0..lanes {
      goal = goals.decode(codes[k], tolerance.units)
      need = if goal.allows(0) { 0 } else { goal.ideal }
      counts[k] += u32(need != 0)
      hashes[k] = (hashes[k] ^ (hashes[k] >> 32) ^ u64.wrap(need.int())) *% mixer
    }
  }

  List.filled_by(lanes, k => Needs { count: counts[k], hash: hashes[k] })
}
