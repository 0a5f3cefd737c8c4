import system { FakeDisk }
import ./helpers { any_font_file, between, described }
import ./lines { Mistake }

with Fs, Disk, FileInfo, FileControl = FakeDisk.new()

fn expect_as_whole(text: Str, part_size: Int) {
  io.save("font", text)
  whole: Font? = font.parse(text) catch Mistake(_) { none }
  expect try_read("font", part_size).map(face => described(face))
    == whole.map(face => described(face))
}

test "a font that's read in parts is the same as one that's read whole" (size: u8) {
  expect_as_whole(any_font_file(1 + size % 20).trim_end(), between(8, 200))
}

test "the parts of a font's file have to agree with each other" {
  (a, b) = ("glyph a width 1 left 0 top 1\n#\n", "glyph á width 1 left 0 top 1\n#\n")
  text = each(
    "pixel 1\n{a}{b}em 9",
    "pixel 1\n{b}em 9\n{a}",
    "em 9\npixel 1\n{a}{b}{a}",
    "em 9\npixel 1\n{a}{b}em 9\n",
    "pixel 1\n{a}em 9\n{b}em 9\n",
    "em 9\npixel 1\n{a}{b}pixel 1\n",
    "em 9\n{a}pixel 1\n{b}",
    "\u{feff}em 9\npixel 1\n{a}{b}\u{feff}",
    "",
  )

  expect_as_whole(text, each(8, 20, 33))
}
