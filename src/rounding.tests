expect text(20.26, 3) == "20.260"
expect text(20, 1) == "20.0"
expect text(0.05, 2) == "0.05"
expect text(20.23749, 6) == "20.237490"
expect text(2.001, 1) == "2.001"

test "a rounded volume is written with exactly that many places" (volume: Volume) {
  places = each(1..=6)
  shown = to_places(volume, places)
  written = text(shown, places)
  expect Milliliters.read(written) == shown and written.cut('.').1?.size == places
}
