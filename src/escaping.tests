import io
import sim
import unix { FakeStderr, Stderr }

test "a glyph's name is escaped as in any other message" (size: u8) with Stderr = FakeStderr.new() {
  pieces = [
    "ď",
    "m",
    "[",
    "3;",
    ":",
    "\\",
    "\u{1b}",
    "\u{1b}[",
    "\u{0}",
    "\u{7f}",
    "\u{85}",
    "\u{202e}",
  ]
  line = List.filled_by(size % 20, _ => sim.one_of(pieces)).join("")
  io.print_error(line)
  expect printable(line).bytes == Stderr.bytes
}
