test "the steep steps around one stop at the first that isn't, or at the bounds" {
  steep = [true, false, true, true, true, false, true]
  expect steep_steps_around(3, 0, 6, step => steep[step]) == (2, 4)
  expect steep_steps_around(3, 3, 3, step => steep[step]) == (3, 3)
  expect steep_steps_around(3, 0, 6, _ => true) == (0, 6)
}
