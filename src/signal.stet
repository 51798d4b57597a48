// A curve made ready for finding jumps: in floats, always rising, without glitches, and with an
// estimate of its noise. Nothing here is reported as a measurement.
import ./curve { Curve, Reading }
import ./glitches
import ./kept_jumps { has_jump_from_start, KeptJump }
import ./noise { measure_noise }
import ./points { exact_phs, Point }
import ./resolution { resolution_of }
import ./stairs { Staircase }
import ./units { Ph }

// `noise` is the standard deviation of one pH reading, and `resolution` is the meter's least step.
// If there's a `staircase`, the points are its updates.
pub data Signal {
  points: List<Point>,
  noise: F64,
  resolution: F64,
  kept: List<KeptJump>,
  staircase: Staircase?,
}

// A base that's titrated with an acid has a falling curve, which is turned upside down.
pub fn Signal.new(measured: Curve) -> Signal {
  sent = measured.readings
  staircase = stairs.find(sent)
  readings: [Reading] = if staircase is some(found) { found.updates } else { sent }
  resolution = resolution_of(readings)
  var points = readings.map(it => Point { volume: F64(it.volume), ph: F64(it.ph) })

  // Repeats count as readings toward a kept jump, so one near either end isn't lost with them.
  ups = kept_jumps.rises_in(sent.map(it => it.ph)).map(at => index_in(readings, sent[at]))
  downs = kept_jumps.rises_in(sent.map(it => -it.ph)).map(at => index_in(readings, sent[at]))
  rough_noise = measure_noise(edit points, resolution)
  glitches.mend(edit points, rough_noise, ups + downs)

  falls = is_falling(exact_phs(points))
  if falls {
    for edit point in points {
      point = Point { ..point, ph: -point.ph, stray: -point.stray }
    }
  }

  // A glitch makes the curve around it seem noisier than it is, so the noise is estimated again.
  noise = measure_noise(edit points, resolution)
  tolerance = glitches.tolerance_for(noise)

  // A jump is kept if it meets the rule with the glitches or without them.
  var rises = (kept_jumps.rises_in(exact_phs(points)) + if falls { downs } else { ups }).sorted()
  rises.dedup()
  kept = kept_jumps.hold(edit points, rises, tolerance)
  points = glitches.without_unmended(points, tolerance)
  Signal { points, noise, resolution, kept, staircase }
}

fn index_in(readings: [Reading], reading: Reading) -> Int {
  readings.partition_point(it => it.volume < reading.volume)
}

// A jump that the curve keeps shows which way it goes, however long the pH then sinks. Otherwise
// this compares the two halves, since the first or the last reading alone may be a glitch.
fn is_falling(phs: [Ph]) -> Bool {
  jumps_down = has_jump_from_start(phs.map(ph => -ph))
  if jumps_down != has_jump_from_start(phs) { return jumps_down }
  half = phs.size / 2
  phs.last_items(half).sum(ph => ph.units) < phs.first_items(half).sum(ph => ph.units)
}
