import ./font { ids_below }
import ./grid { Grid }
import ./helpers { between, table_text }
import ./kerning { Exception }
import ./plain

fn row_of(numbers: [i32]) -> [i32; lanes] {
  var row = [i32(0); lanes]
  row[..numbers.size].copy_from(numbers)
  row
}

test "names and numbers of any length are written as the plain version writes them" (_seed: u8) {
  count = each(1, 5, buffers_at_once * rows_in_buffer + 1)
  glyphs =
    List.filled_by(count, id => "glyph {"ď".repeat(between(0, 20))}{id} width 0 left 0 top 0")
  face = font.parse("em 1\npixel 1\n{glyphs.join("\n")}")
  numbers = [0, 7, -7, 999, -999, 1000, -1000, 131_068, i32.min_value()]
  firsts = ids_below(count)
  seconds = firsts.map(id => Size(id % 3))
  cells = firsts.map(_ => List.filled_by(min(count, 3), _ => numbers[between(0, 8)]))
  strays = firsts.map(_ => Exception {
    second: u32(between(0, count - 1)),
    adjustment: numbers[between(0, 8)],
  })

  packed = Table {
    firsts: Classes.of(firsts),
    seconds: Classes.of(seconds),
    cells: Grid { width: min(count, 3), strips: [cells.map(row => row_of(row))] },
    exceptions: strays.map(stray => [stray].list()),
  }

  exceptions = Map.of(firsts, id => ((id, Size(strays[id].second)), strays[id].adjustment))
  expected = plain.Table { firsts, seconds, cells, exceptions }
  expect table_text(face, packed) == plain.table_text(face, expected)
}
