import ./points { slope_after }
import ./samples { acetic, even_steps, Meter }

test "the noise is estimated to within a fifth, in spite of the jump" {
  noise = each(0.003, 0.01, 0.05)
  estimate = Signal(Meter { noise }.measure(even_steps(0.05, 40.0), v => acetic.ph_at(v))).noise
  expect 0.8 * noise < estimate < 1.2 * noise
}

test "rounding counts as noise" {
  (places, resolution) = each((1, 0.1), (2, 0.01), (3, 0.001))
  signal = Signal(Meter { places }.measure(even_steps(0.1, 40.0), v => acetic.ph_at(v)))
  expect signal.resolution == resolution and signal.noise >= resolution / 2.0
}

test "a falling curve is turned over, and a clean one loses no points" {
  signal = Signal(Meter {}.measure(even_steps(1.0, 40.0), v => 14.0 - acetic.ph_at(v)))
  expect signal.points.size == 41
  for i in 0..40 { expect slope_after(signal.points, i) > 0.0 }
}

test "a glitch is put back on the curve, and no other point changes" {
  (volumes, ph) = (even_steps(1.0, 40.0), each(9.0, 0.0))
  sound = Signal(Meter {}.measure(volumes, v => acetic.ph_at(v))).points
  points =
    Signal(Meter {}.measure(volumes, v => if v == 10.0 { ph } else { acetic.ph_at(v) })).points
  expect points[..10] == sound[..10] and points[11..] == sound[11..]
  expect (points[10].ph - sound[10].ph).abs() < 0.001
}

test "a glitch at an end goes, with one neighbor" {
  (at, ph) = each((0.0, 13.0), (40.0, 0.0))
  curve = Meter {}.measure(even_steps(1.0, 40.0), v => if v == at { ph } else { acetic.ph_at(v) })
  points = Signal(curve).points
  expect points.size == 39 and not points.any(point => point.volume == at)
}
