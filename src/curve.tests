// The readings are on rows 2 and up, as they are under a row of headings.
fn curve_of(points: [(Volume, Ph)]) -> Curve {
  var readings = List<Reading>()
  for i, (volume, ph) in points { readings.push(Reading { row: i + 2, volume, ph }) }
  Curve(readings)
}

test "each volume that repeats or falls is reported, in the file's order" {
  expect curve_of([(0, 2), (1, 3), (1, 4), (2, 5), (1.5, 6), (3, 7)]) fails :not_increasing([4, 6])
  expect curve_of([(3, 2), (2, 3), (1, 4)]) fails :not_increasing([3, 4])
}

test "a volume is compared only with the one before it" {
  expect curve_of([(1, 2), (20, 3), (3, 4), (4, 5)]) fails :not_increasing([4])
}

test "a curve needs two readings" {
  expect curve_of([]) fails :too_few_readings
  expect curve_of([(0, 7)]) fails :too_few_readings
}

test "a pH is interpolated between its neighbors, and never beyond the readings" {
  curve = curve_of([(1, 2), (2, 4), (5, 3), (6, 14)])
  expect curve.ph_at(1.25) == 2.5 and curve.ph_at(3) == 3.6667
  expect curve.ph_at(1) == 2 and curve.ph_at(2) == 4 and curve.ph_at(6) == 14
  expect curve.ph_at(0.999999) is none and curve.ph_at(6.000001) is none
}

test "the widest readings don't overflow" {
  expect curve_of([(0, 20), (10_000, -20)]).ph_at(7_500) == -10
}
