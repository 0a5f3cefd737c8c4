// Writes the table as text, which may be hundreds of thousands of lines.
import masks
import ./font { Font }
import ./kerning { Classes, Table }
import ./lanes { Lane, lanes }
import ./wording

// Passes the table's text to `add`, a piece at a time. README.md describes the format.
pub fn write_table<T: Lane, E>(face: Font, packed: Table<T>, add: fn([u8]) fails E) {
  // The lines that it's meant to write give each pair the table's adjustment.
  claim if packed.covers(face.glyphs.size) { wording.reads_back(packed) } by {
    wording.lines_read_back(packed)
  }

  var heading = "em {face.em}\n"
  add_classes(edit heading, "first", face, packed.firsts)
  add_classes(edit heading, "second", face, packed.seconds)
  add(heading)

  names = face.glyphs.map(glyph => Word.of(glyph.name))
  leaders = packed.seconds.members.map(members => names[members[0]])
  var pieces = List.filled(pieces_at_once, Piece {})
  write_rows(edit pieces, packed.firsts.members.size, add, (class, edit piece) => {
    start = Word.of("class {face.glyphs[packed.firsts.members[class][0]].name}")
    for i, strip in packed.cells.strips {
      cells = strip[class]
      var in_use = u64(masks.bitmask_x32(k => cells[k] != 0))
      while in_use != 0 {
        k = masks.first_set_bit(in_use)
        piece.add_line(start, leaders[i * lanes + k], i32(cells[k].int()))
        in_use = masks.clear_first_set_bit(in_use)
      }
    }
  })

  write_rows(edit pieces, packed.exceptions.size, add, (first, edit piece) => {
    start = Word.of("pair {face.glyphs[first].name}")
    for exception in packed.exceptions[first] {
      piece.add_line(start, names[Int(exception.second)], exception.adjustment)
    }
  })
}

// The pieces are made on all cores, and are small enough to stay in the cache until they're
// written.
const pieces_at_once = 8
const rows_in_piece = 24

fn write_rows<E>(
  edit pieces: [Piece],
  count: Size,
  add: fn([u8]) fails E,
  add_row: pure fn(Size, edit Piece),
) {
  for batch in 0..count by pieces_at_once * rows_in_piece {
    pieces.parallel_each((i, edit piece) => {
      piece.size = 0
      start = batch + i * rows_in_piece
      for row in start..min(start + rows_in_piece, count) { add_row(row, edit piece) }
    })

    for piece in pieces {
      if piece.size > 0 { add(piece.bytes[..piece.size]) }
    }
  }
}

// Text is copied in blocks of this many bytes, and whatever goes too far is then overwritten.
const block_size = 16

// Some text and a space after it, in whole blocks.
data Word { size: Size, blocks: List<[u8; block_size]> }

fn Word.of(text: Str) -> Word {
  var blocks = List.filled(text.size / block_size + 1, [u8(' '); block_size])
  for i, byte in text.bytes { blocks[i / block_size][i % block_size] = byte }
  Word { size: text.size + 1, blocks }
}

// The first `size` of the bytes are text.
data Piece { bytes: List<u8> = [], size: Size = 0 }

// Most adjustments have at most three digits. Each of those has its text and a line break in the
// low bytes of a number, and their size in the top byte.
const max_short = 999

const short_numbers: List<u64> = List.filled_by(2 * max_short + 1, i => {
  text = "{i - max_short}\n"
  text.bytes.load_le64_padded() | (u64(text.size) << 56)
})

inline fn Piece.add_line(edit self, first: Word, second: Word, number: i32) {
  room = @size + first.size + second.size + 2 * block_size
  if @bytes.size < room { @bytes.grow_to(2 * room, 0) }
  @add_word(first)
  @add_word(second)
  if -max_short <= number <= max_short {
    packed = short_numbers[number + max_short]
    @bytes.store_le64(@size, packed)
    @size += Int(packed >> 56)
  } else {
    text = "{number}\n"
    @bytes[@size..@size + text.size].copy_from(text)
    @size += text.size
  }
}

inline fn Piece.add_word(edit self, word: Word) {
  for i, block in word.blocks {
    @bytes[@size + i * block_size..][..block_size].copy_from(block)
  }

  @size += word.size
}

fn add_classes(edit text: Text, side: Str, face: Font, classes: Classes) {
  for members in classes.members {
    text.add(side)
    for id in members { text.add(" {face.glyphs[id].name}") }
    text.add("\n")
  }
}
