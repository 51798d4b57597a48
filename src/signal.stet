// A curve made ready for finding jumps: in floats, always rising, without glitches, and with an
// estimate of its noise. Nothing here is reported as a measurement. Each repair has its own module,
// and this one puts them in order.
import ./curve { Curve, Reading }
import ./direction { make_rising, SentJumps }
import ./glitches
import ./kept_jumps { hold, KeptJump }
import ./noise { measure_noise }
import ./points { Point }
import ./resolution { resolution_of }
import ./stairs { Staircase }

// `noise` is the standard deviation of one pH reading, and `resolution` is the meter's least step.
// If there's a `staircase`, the points are its updates.
pub data Signal {
  points: List<Point>,
  noise: F64,
  resolution: F64,
  kept_jumps: List<KeptJump>,
  staircase: Staircase?,
}

pub fn Signal.new(measured: Curve) -> Signal {
  staircase = stairs.find(measured.readings)
  readings: [Reading] = if staircase is some(found) { found.updates } else { measured.readings }
  resolution = resolution_of(readings)
  sent_jumps = SentJumps(measured.readings, readings)

  var points = readings.map(it => Point { volume: F64(it.volume), ph: F64(it.ph) })
  rough_noise = measure_noise(edit points, resolution)
  glitches.mend(edit points, rough_noise, sent_jumps.either_way())
  direction = make_rising(edit points)

  // A glitch makes the curve around it seem noisier than it is, so the noise is measured again.
  noise = measure_noise(edit points, resolution)
  tolerance = glitches.tolerance_for(noise)
  kept_jumps = hold(edit points, sent_jumps.going(direction), tolerance)
  points = glitches.without_unmended(points, tolerance)
  Signal { points, noise, resolution, kept_jumps, staircase }
}
