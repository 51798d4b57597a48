import ./samples { acetic, even_steps, Meter }

test "the noise is estimated to within a fifth, in spite of the jump" {
  noise = each(0.003, 0.01, 0.05)
  estimate = Signal(Meter { noise }.measure(even_steps(0.05, 40.0), v => acetic.ph_at(v))).noise
  expect 0.8 * noise < estimate < 1.2 * noise
}

test "rounding counts as noise" {
  (places, resolution) = each((1, 0.1), (2, 0.01), (3, 0.001))
  signal = Signal(Meter { places }.measure(even_steps(0.1, 40.0), v => acetic.ph_at(v)))
  expect signal.resolution == resolution and signal.noise >= resolution / 2.0
}

test "a falling curve is turned over, and a clean one loses no points" {
  signal = Signal(Meter {}.measure(even_steps(1.0, 40.0), v => 14.0 - acetic.ph_at(v)))
  expect signal.points.size == 41
  for i in 0..40 { expect slope_after(signal.points, i) > 0.0 }
}

test "a glitch goes, with one neighbor" {
  (at, ph) = each((0.0, 13.0), (10.0, 9.0), (10.0, 0.0), (40.0, 0.0))
  curve = Meter {}.measure(even_steps(1.0, 40.0), v => if v == at { ph } else { acetic.ph_at(v) })
  points = Signal(curve).points
  expect points.size == 39 and not points.any(point => point.volume == at)
}
