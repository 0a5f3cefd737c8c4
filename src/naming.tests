import ./rules

test "a valid name is .notdef, or up to 56 plain characters that start like a word" {
  expect is_valid(each(".notdef", "a", "Z", "_", "f_i", "one.sups", "a1.", "pos"))
  expect not is_valid(
    each("", ".", ".null", ".Notdef", ".notdef.alt", "1a", "a-b", "a;", "ď", "aď")
  )
  expect is_valid("a".repeat(56)) and not is_valid("a".repeat(57))
}

// The export names of these glyphs, or else the mistake.
fn exported(glyphs: Str, name_lines: Str = "") -> Text {
  headings = glyphs.words().map(glyph => "glyph {glyph} width 0 left 0 top 0\n")
  face = font.parse("em 1\npixel 1\n{headings.join("")}")
  wishes = rules.parse("clearance 0\n{name_lines}", face)
  export_names(face, wishes.names).join(" ") catch e { copy e.message }
}

test "a name line comes first, then the standard name, the glyph's own and its code point" {
  expect exported("ď _ a ⁴") == "dcaron underscore a uni2074"
  expect exported("ď _ a ⁴", "name ď w\nname _ x\nname a y\nname ⁴ z") == "w x y z"
  expect exported(".notdef f_i A a pos") == ".notdef f_i A a pos"
}

test "the whole standard list is built in" {
  expect standard_names.size == 290
  expect exported("! # / \\ 1 Ľ −") == "exclam numbersign slash backslash one Lcaron minus"
}

test "a code point has four capital digits, or five or six above FFFF" {
  expect exported("\u{1} ǆ \u{ffff} \u{10000} 𝐀 \u{10ffff}")
    == "uni0001 uni01C6 uniFFFF u10000 u1D400 u10FFFF"
}

test "a glyph is named as it is once composed" {
  expect exported("d\u{30c} a\u{30c} \u{2126} \u{37e}") == "dcaron uni01CE uni03A9 semicolon"
  expect exported("\u{958}")
    == "there's no export name for \u{915}\u{93c} (add a name line for each)"
}

test "every glyph with no export name is listed" {
  long = "a".repeat(57)
  expect exported("a ď.sc 12 q\u{30c} {long}", "name 12 twelve")
    == "there's no export name for ď.sc q\u{30c} {long} (add a name line for each)"
}

test "two glyphs can't have one export name, wherever they got it" {
  expect exported("ď a dcaron") == "ď and dcaron have the same export name, dcaron"
  expect exported("uni2074 ⁴") == "uni2074 and ⁴ have the same export name, uni2074"
  expect exported("a b", "name b a") == "a and b have the same export name, a"
  expect exported("a b", "name a x\nname b x") == "a and b have the same export name, x"
}

test "a name is free once its glyph has another, and case matters" {
  expect exported("a b", "name a b\nname b a") == "b a"
  expect exported("ď dcaron Dcaron", "name dcaron d.alt") == "dcaron d.alt Dcaron"
}
