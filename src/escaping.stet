// Keeps a glyph's name from acting on the terminal that a message is printed to.

// The line and its end, with whatever a terminal would act on written as `\xhh`, but for color
// codes. That's how `io.print_error` writes it.
pub fn printable(line: Str) -> Text {
  var text = "", at = 0
  for char in line.chars {
    if char.is_unsafe_to_print() and not begins_with_color(line.bytes[at..]) {
      for byte in line.bytes[at..at + char.utf8_size()] { text.add("\\x{byte.hex(2)}") }
    } else {
      text.push_char(char)
    }

    at += char.utf8_size()
  }

  text + "\n"
}

const color_digits = ascii_set("0123456789;:")

fn begins_with_color(bytes: [u8]) -> Bool {
  bytes.starts_with("\u{1b}[") and bytes.get(bytes.skip(2, color_digits)) == 'm'
}
