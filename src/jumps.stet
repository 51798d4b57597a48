// Finds the jumps in a curve: the stretches where its slope rises and falls again by more than
// noise can explain. The second derivative also changes sign in a buffer region, but there the
// slope is at its lowest, so that's no jump.
//
// No one amount of smoothing suits every curve. Close jumps need little, or they merge, and a weak
// jump in noisy readings needs a lot. So the curve is smoothed more and more, and each jump is
// taken from the first pass that shows it.
import math { pi }
import ./kept_jumps { sunk_from }
import ./noise { noise_over }
import ./points { least_jump, Point, slope_after, steep_steps_around, width_after }
import ./signal { Signal }

// A step goes from one of the signal's points to the next, and has the first one's index. A jump
// covers the steps `first..=last`, and the top half of its peak is `first_steep..=last_steep`.
// `steepness` is its greatest slope, in pH per mL.
pub data Jump {
  first: Int,
  first_steep: Int,
  steepest: Int,
  last_steep: Int,
  last: Int,
  steepness: F64,
}

// No real sample comes near this. It bounds the work, and the size of a stored run.
pub const max_jumps = 100
pub data TooManyJumps {}

// How far a slope may be from the truth, in standard deviations.
const margin_in_deviations = 4.0

// The least pH that the top half of a jump has to gain. Less is taken for electrode drift.
const least_rise = 0.025

// Returns the jumps with the steepest first.
pub fn find(signal: Signal) -> List<Jump> {
  var found = List<Jump>()
  if signal.points.size < 4 { return found }

  // `variance` is that of all the passes together, in steps squared. Each stride is used twice, so
  // that the next has no ripples to pick up.
  var points = copy signal.points, variance = 0.0, pass = 0, stride = 1, noise = signal.noise
  while pass == 0 or 8 * stride <= points.size {
    points = smoothed(points, stride)
    variance += F64(stride * stride) / 2.0

    // Each pass has to stand out from the electrode's wander over about the stretch that it
    // averages.
    if noise_over(signal.points, if pass == 0 { 2 } else { 4 * stride }) is some(wander) {
      noise = max(noise, wander)
    }

    slopes = slopes_of(points, noise, variance)
    valleys = find_valleys(slopes)
    for i in 1..valleys.size {
      (left, right) = (valleys[i - 1], valleys[i])
      jump = jump_between(signal, slopes, left, right, stride) else continue
      if found.any(known => left <= known.steepest <= right) { continue }
      if found.size == max_jumps { fail TooManyJumps {} }
      found.push(jump)
    }

    pass += 1
    if pass % 2 == 0 { stride *= 2 }
  }

  found.sort_by(jump => -jump.steepness)
  found
}

// Averages each point with those `stride` away. Volumes are averaged too, so a straight line stays
// straight however it was sampled. The ends are mirrored, since repeating the last point instead
// makes false jumps near it.
fn smoothed(points: [Point], stride: Int) -> List<Point> {
  count = points.size
  List.filled_by(count, i => {
    left = points[if i >= stride { i - stride } else { stride - i - 1 }]
    right = points[if i + stride < count { i + stride } else { 2 * count - 1 - i - stride }]
    Point {
      volume: (left.volume + 2.0 * points[i].volume + right.volume) / 4.0,
      ph: (left.ph + 2.0 * points[i].ph + right.ph) / 4.0,
      burst: max(points[i].burst, (left.burst + 2.0 * points[i].burst + right.burst) / 4.0),
    }
  })
}

// The true slope of a step is within `margin` of `value`.
data Slope { value: F64, margin: F64, width: F64 }

fn Slope.least(self) -> F64 { @value - @margin }

fn Slope.most(self) -> F64 { @value + @margin }

fn Slope.is_clearly_above(self, other: Slope) -> Bool { @least() > max(other.most(), 0.0) }

fn slopes_of(points: [Point], noise: F64, variance: F64) -> List<Slope> {
  // This is the share of the noise that's left in the rise of one step, after Gaussian smoothing.
  share_left = 1.0 / (4.0 * pi.sqrt() * variance.pow(1.5)).sqrt()
  List.filled_by(points.size - 1, i => {
    width = width_after(points, i)
    Slope {
      value: slope_after(points, i),
      margin: margin_in_deviations * share_left * max(noise, points[i].burst) / width,
      width,
    }
  })
}

// Returns the flattest steps, such that between each two the slope is clearly above both.
fn find_valleys(slopes: [Slope]) -> List<Int> {
  var valleys = List<Int>(), valley = 0, peak: Int? = none
  for i, slope in slopes {
    if peak is some(top) {
      if slope.least() > slopes[top].least() {
        peak = i
      } else if slopes[top].is_clearly_above(slope) {
        peak = none
        valley = i
      }
    } else if slope.most() < slopes[valley].most() {
      valley = i
    } else if slope.is_clearly_above(slopes[valley]) {
      valleys.push(valley)
      peak = i
    }
  }

  if peak is none { valleys.push(valley) }
  valleys
}

// Returns the steps around the steepest that are steeper than both valleys, if they gain enough pH.
// Only the top half of the peak counts toward that. A valley may be low by chance, and a long run
// of ordinary steps would then add up to a jump. The climb back from a sinking isn't one either.
fn jump_between(signal: Signal, slopes: [Slope], left: Int, right: Int, stride: Int) -> Jump? {
  var steepest = left
  for i in left..right {
    if slopes[i].value > slopes[steepest].value { steepest = i }
  }

  steepness = slopes[steepest].value
  base = max(max(slopes[left].value, slopes[right].value), 0.0)
  halfway = (base + steepness) / 2.0
  (from, to) = steps_above(slopes, halfway, steepest)
  needed_rise = max(least_rise, 1.5 * signal.resolution)
  if slopes[from..to + 1].sum(slope => (slope.value - halfway) * slope.width) < needed_rise {
    return none
  }

  // Smoothing blurs where the rise begins, by about its stride.
  if is_climb_back(signal, left, max(from - stride, 0), to) { return none }
  (first, last) = steps_above(slopes, base, steepest)
  Jump { first, first_steep: from, steepest, last_steep: to, last, steepness }
}

// A rise that gets steep within this much pH of a sinking has no buffer region before it.
const shortest_buffer = 0.15

// Whether the steep steps `from..=to` only climb back from a sinking at the step `valley`. They may
// pass the pH that had been reached, since the true curve rose meanwhile, but not by a whole jump.
fn is_climb_back(signal: Signal, valley: Int, from: Int, to: Int) -> Bool {
  // The sinking may have been removed as a glitch, so it can be anywhere on the valley's floor.
  points = signal.points
  rim = points[valley + 1].ph + shortest_buffer
  var past_floor = valley + 1
  while past_floor <= to and points[past_floor].ph < rim { past_floor += 1 }

  level = sunk_from(signal.kept_jumps, points[past_floor].volume) else return false
  points[from].ph < level + shortest_buffer and points[to + 1].ph < level + F64(least_jump)
}

// The first and last of the unbroken steps around `middle` whose slopes are above `level`.
fn steps_above(slopes: [Slope], level: F64, middle: Int) -> (Int, Int) {
  steep_steps_around(middle, 0, slopes.size - 1, step => slopes[step].value > level)
}
