// Writes the table as text, which may be hundreds of thousands of lines.
import masks
import ./font { Font }
import ./kerning { Classes, Table }
import ./lanes { Lane, Row, lanes }
import ./wording { Line, EntryKind, class_line, class_lines, entry, leader, name, spelled }

// Passes the table's text to `add`, a piece at a time. README.md describes the format.
// For proofs, it returns all that it passed.
pub fn write_table<T: Lane, E>(face: Font, packed: Table<T>, add: fn([u8]) fails E) -> Sent {
  // The text is exactly the table's lines, and those give each pair the table's adjustment.
  claim if succeeds and packed.covers(face.glyphs.size) {
    result == wording.table_text(face, packed) and wording.reads_back(packed)
  }

  proof if packed.covers(face.glyphs.size) { wording.lines_read_back(packed) }
  var heading = "em {face.em}\n", sent: Sent = proof_only([])
  add_classes(edit heading, "first", face, packed.firsts)
  add_classes(edit heading, "second", face, packed.seconds)
  send(heading, add, edit sent)

  lister = Lister(face, packed)
  var buffers = List.filled(buffers_at_once, Buffer {})
  lister.write_rows(:classes, packed.firsts.members.size, edit buffers, add, edit sent)
  lister.write_rows(:pairs, packed.exceptions.size, edit buffers, add, edit sent)
  proof wording.text_in_order(face, packed)
  sent
}

pub type Sent = ProofOnly<List<u8>>

// Proofs can't see what `add` is given, so every call of it has to go through here.
pub inline fn send<E>(bytes: [u8], add: fn([u8]) fails E, edit sent: Sent) {
  claim if succeeds { sent == old sent + bytes }

  add(bytes)
  sent = proof_only(sent + bytes)
}

fn add_classes(edit text: Text, side: Str, face: Font, classes: Classes) {
  claim text.bytes == (old text).bytes + wording.member_text(side, face, classes.members)

  for members in classes.members {
    text.add(side)
    spec start = text.bytes
    for j, id in members {
      invariant text.bytes == start + wording.names(face, members[..j])

      text.add(" {face.glyphs[id].name}")
    }

    text.add("\n")
  }
}

type Lister<T: Lane> {
  face: read Font,
  packed: read Table<T>,
  names: List<Word>,    // of each glyph
  leaders: List<Word>,  // of each second class's first member
}
  claim every id, word in @names { word.spells(name(@face, id)) }
  claim @leaders.size == @packed.seconds.members.size
  claim every class, word in @leaders { word.spells(name(@face, leader(@packed.seconds, class))) }

fn Lister.new<T: Lane>(face: Font, packed: Table<T>) -> Lister<T> {
  names = face.glyphs.map(glyph => Word.of(glyph.name))
  Lister { face, packed, leaders: packed.seconds.members.map(members => names[members[0]]), names }
}

spec fn Lister.text<T: Lane>(self, kind: EntryKind, start: Int, end: Int) -> [u8] {
  spelled(@face, wording.rows(@packed, kind, start, end))
}

// Whether every second class has a column of cells.
spec fn Lister.has_cells<T: Lane>(self) -> Bool {
  @packed.seconds.members.size <= @packed.cells.strips.size * lanes
}

// The buffers are filled on all cores, and are small enough to stay in the cache until they're
// written.
const buffers_at_once = 8
const rows_in_buffer = 24

fn Lister.write_rows<T: Lane, E>(
  self,
  kind: EntryKind,
  count: Size,
  edit buffers: [Buffer],
  add: fn([u8]) fails E,
  edit sent: Sent,
) {
  require buffers.size == buffers_at_once
  claim if succeeds and @has_cells() { sent == old sent + @text(kind, 0, count) }

  for batch in 0..count.ceil_div(buffers_at_once * rows_in_buffer) {
    invariant if @has_cells() {
      sent == old sent + @text(kind, 0, row_of(batch * buffers_at_once, count))
    }

    first = batch * buffers_at_once
    @fill_buffers(edit buffers, kind, first, count)
    for i, buffer in buffers {
      invariant if @has_cells() { sent == old sent + @text(kind, 0, row_of(first + i, count)) }

      if buffer.size > 0 { send(buffer.bytes[..buffer.size], add, edit sent) }
      proof wording.rows_join(
        @face,
        @packed,
        kind,
        row_of(first + i, count),
        row_of(first + i + 1, count),
      )
    }
  }
}

// The row at which the nth buffer of one kind of entry begins.
spec fn row_of(n: Int, count: Int) -> Int { min(n * rows_in_buffer, count) }

fn Lister.fill_buffers<T: Lane>(
  self,
  edit buffers: [Buffer],
  kind: EntryKind,
  first: Size,
  count: Size,
) {
  claim every i, buffer in buffers {
    not @has_cells()
      or buffer.text() == @text(kind, row_of(first + i, count), row_of(first + i + 1, count))
  }

  buffers.parallel_each((i, edit buffer) => {
    start = min((first + i) * rows_in_buffer, count)
    @fill(edit buffer, kind, start, min(start + rows_in_buffer, count))
  })
}

fn Lister.fill<T: Lane>(self, edit buffer: Buffer, kind: EntryKind, start: Size, end: Size) {
  claim if @has_cells() { buffer.text() == @text(kind, start, end) }

  buffer.size = 0
  for row in start..end {
    match kind {
      :classes => @add_class_lines(edit buffer, row)
      :pairs => @add_pair_lines(edit buffer, row)
    }
  }
}

fn Lister.add_class_lines<T: Lane>(self, edit buffer: Buffer, class: Size) {
  claim if @has_cells() {
    buffer.text() == (old buffer).text() + spelled(@face, wording.row(@packed, :classes, class))
  }

  start = Word.of("class {@face.glyphs[@packed.firsts.members[class][0]].name}")
  for i, strip in @packed.cells.strips {
    invariant buffer.text() == (old buffer).text() + @cell_text(class, i * lanes)

    @add_cells(edit buffer, start, strip[class], i * lanes, proof_only(class))
  }
}

// The text of a first class's cells before the column `end`.
spec fn Lister.cell_text<T: Lane>(self, class: Int, end: Int) -> [u8] {
  spelled(@face, class_lines(@packed, class, min(end, @leaders.size)))
}

// Adds a line for each of these cells that isn't 0. The first is for the second class `column`.
inline fn Lister.add_cells<T: Lane>(
  self,
  edit buffer: Buffer,
  start: Word,
  cells: Row<T>,
  column: Size,
  class: ProofOnly<Size>,
) {
  proved require start.spells("class ".bytes + name(@face, leader(@packed.firsts, class)))
  proved require every k in 0..lanes { cells[k] == @packed.cells.at(column + k, class) }
  claim every before: ProofOnly<List<u8>> {
    if (old buffer).text() == before + @cell_text(class, column) {
      buffer.text() == before + @cell_text(class, column + lanes)
    }
  }

  var in_use = u64(masks.bitmask_x32(k => cells[k] != 0))
  spec var from = 0
  spec var added: List<u8> = []
  while in_use != 0 {
    invariant 0 <= from <= lanes
    invariant every k in 0..64 { has_bit(in_use, k) == (from <= k < lanes and cells[k] != 0) }
    invariant buffer.text() == (old buffer).text() + added
    invariant @cell_text(class, column + from) == @cell_text(class, column) + added

    k = masks.first_set_bit(in_use)
    buffer.add_line(start, @leaders[column + k], i32(cells[k].int()))
    in_use = masks.clear_first_set_bit(in_use)
    proof wording.zeros_have_no_lines(@packed, class, column + from, column + k)
    spec added = added + class_line(@packed, class, column + k).text(@face)
    spec from = k + 1
  }

  proof wording.zeros_have_no_lines(
    @packed,
    class,
    min(column + from, @leaders.size),
    min(column + lanes, @leaders.size),
  )
}

fn Lister.add_pair_lines<T: Lane>(self, edit buffer: Buffer, first: Size) {
  claim buffer.text() == (old buffer).text() + spelled(@face, wording.row(@packed, :pairs, first))

  start = Word.of("pair {@face.glyphs[first].name}")
  exceptions = @packed.exceptions[first]
  for i, exception in exceptions {
    invariant buffer.text()
      == (old buffer).text() + spelled(@face, wording.pair_lines(first, exceptions[..i]))

    buffer.add_line(start, @names[Int(exception.second)], exception.adjustment)
  }
}

// Text is copied in blocks of this many bytes, and whatever goes too far is then overwritten.
const block_size = 16

// Some text and a space after it, in whole blocks.
type Word { size: Size, blocks: List<[u8; block_size]>, text: ProofOnly<List<u8>> }
  claim @size == @text.size + 1, @size <= @blocks.size * block_size
  claim every i in 0..@size {
    @blocks[i / block_size][i % block_size] == (@text.get(i) else ' ')
  }

spec fn Word.spells(self, text: [u8]) -> Bool { @text == text }

fn Word.of(text: Str) -> Word {
  claim result.spells(text.bytes)

  var blocks = List.filled(text.size / block_size + 1, [u8(' '); block_size])
  for i, byte in text.bytes { blocks[i / block_size][i % block_size] = byte }

  Word { size: text.size + 1, blocks, text: proof_only(text.bytes) }
}

// The first `size` of the bytes are text.
type Buffer { bytes: List<u8> = [], size: Size = 0 }
  claim @size <= @bytes.size

spec fn Buffer.text(self) -> [u8] { @bytes[..@size] }

// Most adjustments have at most three digits. Each of those has its text and a line break in the
// low bytes of a number, and their size in the top byte.
const max_short = 999

type ShortNumbers { packed: List<u64> }
  claim every i, packed in @packed { is_short_number(packed, i - max_short) }

const short_numbers = ShortNumbers.new()

fn ShortNumbers.new() -> ShortNumbers {
  ShortNumbers { packed: List.filled_by(2 * max_short + 1, i => short_number(i - max_short)) }
}

fn short_number(number: Int) -> u64 {
  require -max_short <= number <= max_short
  claim is_short_number(result, number)

  text = "{number}\n"
  text.bytes.load_le64_padded() | (u64(text.size) << 56)
}

spec fn is_short_number(packed: u64, number: Int) -> Bool {
  text = signed_decimal(number) + ['\n']
  text.size < 8
    and packed >> 56 == text.size
    and every k in 0..text.size { byte_of(packed, k) == text[k] }
}

inline fn Buffer.add_line(edit self, first: Word, second: Word, number: i32) {
  claim @text() == (old self).text() + entry(first.text, second.text, number)

  room = @size + first.size + second.size + 2 * block_size
  if @bytes.size < room { @bytes.grow_to(2 * room, 0) }
  @add_word(first)
  @add_word(second)
  @add_number(number)
}

inline fn Buffer.add_number(edit self, number: i32) {
  claim @text() == (old self).text() + signed_decimal(number) + ['\n']

  if -max_short <= number <= max_short {
    packed = short_numbers.packed[number + max_short]
    @bytes.store_le64(@size, packed)
    @size += Int(packed >> 56)
  } else {
    text = "{number}\n"
    @bytes[@size..@size + text.size].copy_from(text)
    @size += text.size
  }
}

inline fn Buffer.add_word(edit self, word: Word) {
  claim @text() == (old self).text() + word.text + [' ']

  for i, block in word.blocks {
    invariant every j in 0..i * block_size {
      @bytes[@size + j] == word.blocks[j / block_size][j % block_size]
    }

    @bytes[@size + i * block_size..][..block_size].copy_from(block)
  }

  @size += word.size
}
