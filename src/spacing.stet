// From the measures of every pair to the finished table.
import parallel
import ./font { Font, GlyphId }
import ./goals { Band }
import ./grouping
import ./kerning { Classes, Table }
import ./measure { Measures }
import ./rules { Rules }

pub fn solve(face: Font, measures: Measures, wishes: Rules) -> Table {
  band = Band.of(measures, wishes)
  ids: List<GlyphId> = List.filled_by(face.glyphs.size, id => id)
  wanted = parallel.map(ids, first => {
    ids.map(second => {
      pair = measures[first][second]
      goals.choose((first, second), pair.gap, :about(band.evening(pair, wishes.limit)), wishes)
    })
  })

  grouping.compress(wanted, ids, Classes.of(ids))
}
