test "a valid name is .notdef, or up to 56 plain characters that start like a word" {
  expect is_valid(each(".notdef", "a", "Z", "_", "f_i", "one.sups", "a1.", "pos"))
  expect not is_valid(
    each("", ".", ".null", ".Notdef", ".notdef.alt", "1a", "a-b", "a;", "ď", "aď")
  )
  expect is_valid("a".repeat(56)) and not is_valid("a".repeat(57))
}
