// A glyph's pixels, at one bit each. In a font file, a row is a line of # for ink and . for none.
import masks

// Each row takes a whole number of bytes, and the rows go from the top down.
pub type Bitmap { pub readonly columns: Size, pub readonly rows: Size, bits: List<u8> }

// Pixels are read and written 64 at a time, so `bits` has this many bytes after its last row.
const spare_bytes = 8

pub fn Bitmap.new() -> Bitmap { Bitmap { columns: 0, rows: 0, bits: [] } }

pub fn is_row(text: [u8]) -> Bool { text.all(byte => byte == '#' or byte == '.') }

inline fn Bitmap.row_bytes(self) -> Size { (@columns + 7) / 8 }

pub fn Bitmap.add_row(edit self, row: [u8]) {
  require @rows == 0 or row.size == @columns
  claim @rows == old @rows + 1, @columns == row.size

  @columns = row.size
  start = @rows * @row_bytes()
  @rows += 1
  @bits.grow_to(@rows * @row_bytes() + spare_bytes, 0)
  @bits[start..].fill(0)
  for column, byte in row { @bits[start + column / 8] |= u8(byte == '#') << (column % 8) }
}

// Adds the lines at the start of `text` for as long as they're rows like the first and nothing
// else, up to `most_rows` in all. It may stop sooner near the end. Returns the bytes that it used.
pub simd fn Bitmap.add_plain_rows(edit self, text: [u8], most_rows: Int) -> Size {
  claim @columns == old @columns
  claim @rows == old @rows or (old @rows > 0 and @rows <= most_rows)

  if @rows == 0 { return 0 }

  (columns, row_bytes) = (@columns, @row_bytes())
  var at: Size = 0
  while @rows < most_rows and at + columns + 64 <= text.size {
    start = @rows * row_bytes
    if @bits.size < start + row_bytes + spare_bytes {
      @bits.grow_to(start + 128 * row_bytes + spare_bytes, 0)
    }

    // The loop ends at the first byte that isn't a pixel.
    var length: Size = 0
    loop {
      bytes = text[at + length..at + length + 64]
      ink = masks.bitmask_x64(k => bytes[k] == '#')
      pixels = (~(ink | masks.bitmask_x64(k => bytes[k] == '.'))).trailing_zeros()
      @bits.store_le64(start + length / 8, ink)
      if length + 64 > columns {
        if length + pixels != columns { return at }
        break
      }

      if pixels < 64 { return at }
      length += 64
    }

    end = at + columns + Int(text[at + columns] == '\r')
    if text[end] != '\n' { return at }
    at = end + 1
    @rows += 1
  }

  at
}

// Gives back the room that was kept for more rows.
pub fn Bitmap.shrink(edit self) {
  @bits.truncate(@rows * @row_bytes() + spare_bytes)
  @bits.shrink_to_fit()
}

// What the bits mean. There's no ink outside the bitmap.
pub spec fn Bitmap.is_ink(self, row: Int, column: Int) -> Bool {
  0 <= row < @rows
    and 0 <= column < @columns
    and @bits.get(row * ((@columns + 7) / 8) + column / 8) is some(byte)
    and has_bit(byte, column % 8)
}

// A row's first column of ink from `start` onward.
pub spec fn Bitmap.ink_from(self, row: Int, start: Int) -> Int? {
  decreases @columns - start
  claim if result is some(column) { start <= column and @is_ink(row, column) }
  claim every column in start..(result else @columns) { not @is_ink(row, column) }

  if start >= @columns { return none }
  if @is_ink(row, start) { start } else { @ink_from(row, start + 1) }
}

// A row's last column of ink before `end`.
pub spec fn Bitmap.ink_before(self, row: Int, end: Int) -> Int? {
  decreases end
  claim if result is some(column) { column < end and @is_ink(row, column) }
  claim every column in (result else -1) + 1..end { not @is_ink(row, column) }

  if end <= 0 { return none }
  if @is_ink(row, end - 1) { end - 1 } else { @ink_before(row, end - 1) }
}

pub fn Bitmap.has_ink(self, row: Size, column: Size) -> Bool {
  require row < @rows, column < @columns
  claim result == @is_ink(row, column)

  (@bits[row * @row_bytes() + column / 8] >> (column % 8)) & 1 == 1
}

// Up to 64 pixels of a row, from a column that's a multiple of 64. The first is the lowest bit.
inline fn Bitmap.pixels(self, row: Size, column: Size) -> u64 {
  require column < @columns
  claim if row < @rows and column % 64 == 0 {
    every k in 0..64 { has_bit(result, k) == @is_ink(row, column + k) }
  }

  in_row = u64.max_value() >> max(column + 64 - @columns, 0)
  @bits.load_le64(row * @row_bytes() + column / 8) & in_row
}

// The column of a row's first pixel of ink.
pub inline fn Bitmap.first_ink(self, row: Size) -> Int? {
  claim if row < @rows { result == @ink_from(row, 0) }

  for column in 0..@columns by 64 {
    ink = @pixels(row, column)
    if ink != 0 { return column + ink.trailing_zeros() }
  }

  none
}

pub inline fn Bitmap.last_ink(self, row: Size) -> Int? {
  claim if row < @rows { result == @ink_before(row, @columns) }

  for word in reverse 0..(@columns + 63) / 64 {
    invariant if row < @rows {
      every later in 64 * word..@columns { not @is_ink(row, later) }
    }

    ink = @pixels(row, 64 * word)
    if ink != 0 { return 64 * word + last_set_bit(ink) }
  }

  none
}

inline fn last_set_bit(mask: u64) -> Int {
  require mask != 0
  claim has_bit(mask, result), every k in result + 1..64 { not has_bit(mask, k) }

  63 - mask.leading_zeros()
}
