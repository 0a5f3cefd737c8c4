import sim
import ./helpers { between, bitmap_of, rows_of }

const padding = "\n".repeat(64)

fn any_row(columns: Int) -> Text {
  rarity = between(1, 2 * columns)
  List.filled_by(columns, _ => if Sim.below(rarity) == 0 { "#" } else { "." }).join("")
}

test "rows read 64 bytes at a time have the pixels and the edges of their text" (_seed: u8) {
  columns = each(1, 7, 8, 9, 63, 64, 65, 128, 130)
  rows = List.filled_by(5, _ => any_row(columns))
  text = rows[1..].map(row => row + sim.one_of(["\n", "\r\n"])).join("")

  var bitmap = bitmap_of([rows[0]])
  expect bitmap.add_plain_rows(text + padding, 99) == text.size
  bitmap.shrink()
  expect rows_of(bitmap) == rows
  for i, row in rows {
    expect bitmap.first_ink(i) == row.find('#') and bitmap.last_ink(i) == row.find_last('#')
  }
}

test "a line that isn't just a row like the first is left for the caller" {
  row = "#".repeat(each(2, 64, 65, 129))
  other = each("{row}#", "{row[1..]}", "{row} ", " {row}", "x{row[1..]}", "{row[1..]}x", "{row}\r#")
  var bitmap = bitmap_of([row])
  expect bitmap.add_plain_rows("{row}\n{other}\n{row}\n{padding}", 99) == row.size + 1

  blank = row.replace("#", ".")
  bitmap.add_row(blank)
  expect rows_of(bitmap) == [row, row, blank]
}

test "no more rows are added than are allowed" {
  var bitmap = bitmap_of(["#"])
  expect bitmap.add_plain_rows("#\n".repeat(300) + padding, 200) == 2 * 199
  expect bitmap.rows == 200
}
