test "classes are numbered by their first glyphs" {
  classes = Classes.of([7, 2, 7, 0])
  expect classes.class_of == [0, 1, 0, 2] and classes.members == [[0, 2], [1], [3]]
}
