// A curve made ready for finding jumps: in floats, always rising, without glitches, and with an
// estimate of its noise. Nothing here is reported as a measurement.
import ./curve { Curve, Reading }
import ./glitches
import ./kept_jumps { has_jump_from_start, KeptJump }
import ./points { exact_phs, mean, Point, turn_in }
import ./stairs { Staircase }
import ./units { Ph, PhUnits }

// `noise` is the standard deviation of one pH reading, and `resolution` is the meter's least step.
// If there's a `staircase`, the points are its updates.
pub data Signal {
  points: List<Point>,
  noise: F64,
  resolution: F64,
  kept: List<KeptJump>,
  staircase: Staircase?,
}

// A base that's titrated with an acid has a falling curve, which is turned upside down.
pub fn Signal.new(measured: Curve) -> Signal {
  sent = measured.readings
  staircase = stairs.find(sent)
  readings: [Reading] = if staircase is some(found) { found.updates } else { sent }
  resolution = resolution_of(readings)
  var points = readings.map(it => Point { volume: F64(it.volume), ph: F64(it.ph) })

  // Repeats count as readings toward a kept jump, so one near either end isn't lost with them.
  ups = kept_jumps.rises_in(sent.map(it => it.ph)).map(at => index_in(readings, sent[at]))
  downs = kept_jumps.rises_in(sent.map(it => -it.ph)).map(at => index_in(readings, sent[at]))
  rough_noise = noise_in(points, resolution)
  mark_bursts(edit points, rough_noise)
  glitches.mend(edit points, rough_noise, ups + downs)

  falls = is_falling(exact_phs(points))
  if falls {
    for edit point in points {
      point = Point { ..point, ph: -point.ph, stray: -point.stray }
    }
  }

  // A glitch makes the curve around it seem noisier than it is, so the noise is estimated again.
  noise = noise_in(points, resolution)
  mark_bursts(edit points, noise)
  tolerance = glitches.tolerance_for(noise)

  // A jump is kept if it meets the rule with the glitches or without them.
  var rises = (kept_jumps.rises_in(exact_phs(points)) + if falls { downs } else { ups }).sorted()
  rises.dedup()
  kept = kept_jumps.hold(edit points, rises, tolerance)
  points = glitches.without_unmended(points, tolerance)
  Signal { points, noise, resolution, kept, staircase }
}

fn index_in(readings: [Reading], reading: Reading) -> Int {
  readings.partition_point(it => it.volume < reading.volume)
}

fn noise_in(points: [Point], resolution: F64) -> F64 { max(scatter(points), resolution / 2.0) }

// With fewer averages than this, the curve's own shape would be taken for noise.
const fewest_averages = 50

// A real electrode wanders, so that averaging removes less of its noise than it should. This
// returns the noise that independent readings would need, to leave as much in averages of `count`.
// It's none if the curve is too short to tell.
pub fn Signal.noise_over(self, count: Int) -> F64? {
  require count >= 1

  if @points.size / count < fewest_averages { return none }
  averages = List.filled_by(@points.size / count, i => mean(@points[i * count..(i + 1) * count]))
  scatter(averages) * F64(count).sqrt()
}

// A jump that the curve keeps shows which way it goes, however long the pH then sinks. Otherwise
// this compares the two halves, since the first or the last reading alone may be a glitch.
fn is_falling(phs: [Ph]) -> Bool {
  jumps_down = has_jump_from_start(phs.map(ph => -ph))
  if jumps_down != has_jump_from_start(phs) { return jumps_down }
  half = phs.size / 2
  phs.last_items(half).sum(ph => ph.units) < phs.first_items(half).sum(ph => ph.units)
}

fn resolution_of(readings: [Reading]) -> F64 {
  written = last_digit_of(readings)
  if tick_of(readings) is some(tick) { max(written, F64(tick)) } else { written }
}

fn last_digit_of(readings: [Reading]) -> F64 {
  if readings.all(it => it.ph % 0.1 == 0) { return 0.1 }
  if readings.all(it => it.ph % 0.01 == 0) { 0.01 } else { 0.001 }
}

// A larger step is taken for a jump, even between two flat stretches.
const coarsest_tick: PhUnits = 0.5

// A meter may be coarser than its digits, as when a calibration is added to its readings. The curve
// is then a staircase, and this returns its lowest stair.
fn tick_of(readings: [Reading]) -> PhUnits? {
  steps = List.filled_by(readings.size - 1, i => (readings[i + 1].ph - readings[i].ph).abs())
  var stairs = List<PhUnits>()
  for i in 1..steps.size - 1 {
    if steps[i - 1] == 0 and steps[i] > 0 and steps[i + 1] == 0 { stairs.push(steps[i]) }
  }

  // A fine meter repeats itself now and then by chance, but it also takes many smaller steps.
  tick = try stairs.min()
  smaller_steps = steps.count(step => step > 0 and step * 2 < tick)
  if tick <= coarsest_tick and smaller_steps < stairs.size { tick } else { none }
}

// On a short curve, the jumps spoil most of the misfits, so an ordinary meter's noise is the most
// that's believed.
const short_curve_points = 30
const ordinary_noise = 0.02

// Half of a normal distribution lies within this many deviations of its mean.
const median_deviation = 0.6745

// Estimates the noise from the median misfit, which the few steep stretches don't affect.
fn scatter(points: [Point]) -> F64 {
  if points.size < 5 { return ordinary_noise }
  var misfits = List.filled_by(points.size - 4, i => misfit(points[i..i + 5]))
  misfits.sort_by(it => it)
  estimate = misfits[misfits.size / 2] / median_deviation
  if points.size < short_curve_points { min(estimate, ordinary_noise) } else { estimate }
}

const burst_points = 32
const burst_stride = 8
const burst_ratio = 2.0

// The noise of the whole curve says nothing of a stretch that's far worse, as when the stirrer
// begins to strike the electrode. The stretches that are tried overlap, and the last ends with the
// curve.
fn mark_bursts(edit points: [Point], noise: F64) {
  for edit point in points { point.burst = 0.0 }
  last_start = points.size - burst_points
  if last_start < 0 { return }
  for from in 0..last_start + burst_stride by burst_stride {
    start = min(from, last_start)
    edit stretch = points[start..start + burst_points]
    burst = scatter(stretch)

    // Close jumps spoil the misfits too, but they never take the pH backward.
    if burst > burst_ratio * noise and turn_in(stretch) > noise {
      for edit point in stretch { point.burst = max(point.burst, burst) }
    }
  }
}

// How far five points are from lying on a cubic. It's their fourth divided difference, scaled so
// that noise in the pH gives it the same deviation, however the volumes are spaced.
fn misfit(five: [Point]) -> F64 {
  var difference = 0.0, squares = 0.0
  for i, point in five {
    var weight = 1.0
    for j, other in five {
      if j != i { weight /= point.volume - other.volume }
    }

    difference += weight * point.ph
    squares += weight * weight
  }

  difference.abs() / squares.sqrt()
}
