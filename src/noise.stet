// Estimates an electrode's noise from the curve that it measured.
import ./points { mean, Point, turn_in }

// Returns the standard deviation of one reading, and marks the points where it's far greater.
pub fn measure_noise(edit points: [Point], resolution: F64) -> F64 {
  deviation = max(scatter(points), resolution / 2.0)
  mark_bursts(edit points, deviation)
  deviation
}

// With fewer averages than this, the curve's own shape would be taken for noise.
const fewest_averages = 50

// A real electrode wanders, so that averaging removes less of its noise than it should. This
// returns the noise that independent readings would need, to leave as much in averages of `count`.
// It's none if the curve is too short to tell.
pub fn noise_over(points: [Point], count: Int) -> F64? {
  require count >= 1

  if points.size / count < fewest_averages { return none }
  averages = List.filled_by(points.size / count, i => mean(points[i * count..(i + 1) * count]))
  scatter(averages) * F64(count).sqrt()
}

// On a short curve, the jumps spoil most of the misfits, so an ordinary meter's noise is the most
// that's believed.
const short_curve_points = 30
const ordinary_noise = 0.02

// Half of a normal distribution lies within this many deviations of its mean.
const median_deviation = 0.6745

// Estimates the noise from the median misfit, which the few steep stretches don't affect.
fn scatter(points: [Point]) -> F64 {
  if points.size < 5 { return ordinary_noise }
  var misfits = List.filled_by(points.size - 4, i => misfit(points[i..i + 5]))
  misfits.sort_by(it => it)
  estimate = misfits[misfits.size / 2] / median_deviation
  if points.size < short_curve_points { min(estimate, ordinary_noise) } else { estimate }
}

// How far five points are from lying on a cubic. It's their fourth divided difference, scaled so
// that noise in the pH gives it the same deviation, however the volumes are spaced.
fn misfit(five: [Point]) -> F64 {
  var difference = 0.0, squares = 0.0
  for i, point in five {
    var weight = 1.0
    for j, other in five {
      if j != i { weight /= point.volume - other.volume }
    }

    difference += weight * point.ph
    squares += weight * weight
  }

  difference.abs() / squares.sqrt()
}

const burst_points = 32
const burst_stride = 8
const burst_ratio = 2.0

// The noise of the whole curve says nothing of a stretch that's far worse, as when the stirrer
// begins to strike the electrode. The stretches that are tried overlap, and the last ends with the
// curve.
fn mark_bursts(edit points: [Point], noise: F64) {
  for edit point in points { point.burst = 0.0 }
  last_start = points.size - burst_points
  if last_start < 0 { return }
  for from in 0..last_start + burst_stride by burst_stride {
    start = min(from, last_start)
    edit stretch = points[start..start + burst_points]
    burst = scatter(stretch)

    // Close jumps spoil the misfits too, but they never take the pH backward.
    if burst > burst_ratio * noise and turn_in(stretch) > noise {
      for edit point in stretch { point.burst = max(point.burst, burst) }
    }
  }
}
