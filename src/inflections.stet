// Places each jump's endpoint, where the smoothed second derivative goes from positive to negative.
//
// The smoothing here is over volume, and not over a count of readings as in jumps.stet. That would
// pull a weak endpoint toward wherever the titrator took longer steps.
import math { pi, tau }
import ./curve { Curve }
import ./jumps { Jump }
import ./kept_jumps { KeptJump }
import ./opening { is_opening_rise }
import ./points { Point, slope_after, width_after }
import ./signal { Signal }
import ./units { Milliliters, Volume }

// Returns the volume of each jump's inflection, with the steepest first.
pub fn find(measured: Curve) -> List<Volume> {
  signal = Signal(measured)
  searched = jumps.find(signal).filter(jump => not is_opening_rise(signal.points, jump))
  var found = searched.map(jump => Inflection {
    volume: locate(signal, jump),
    steepness: jump.steepness,
    from: signal.points[jump.first].volume,
    to: signal.points[jump.last + 1].volume,
  })

  add_kept_jumps(edit found, signal.kept_jumps)
  if found.size > jumps.max_jumps { fail jumps.TooManyJumps {} }
  found.sort_by(it => -it.steepness)
  found.map(it => {
    volume = if signal.staircase is some(stairs) { stairs.edge_at(it.volume) } else { it.volume }
    Milliliters.from_float(volume, :half_even) else panic("it's between two readings")
  })
}

// Its jump goes `from` one volume `to` another.
data Inflection { volume: F64, steepness: F64, from: F64, to: F64 }

// The search can miss or misplace a kept jump, if another is very close or there's a gap in the
// points beside it. Its inflection is then halfway through its step, as a lone step's is.
fn add_kept_jumps(edit found: List<Inflection>, kept: [KeptJump]) {
  for jump in kept {
    if found.any(it => jump.has(it.volume)) { continue }
    KeptJump { middle, steepness, from, to, .. } = jump

    // One that was found for the same steps, or right beside them, is this jump misplaced.
    found.retain(it => it.to < from or to < it.from or kept.any(other => other.has(it.volume)))
    found.push(Inflection { volume: middle, steepness, from, to })
  }
}

// Smoothing shifts the inflection of a lopsided jump, so this smooths only until noise no longer
// blurs it. `blur` is the standard deviation of the Gaussian, in mL.
fn locate(signal: Signal, jump: Jump) -> F64 {
  points = signal.points
  (low, high) = (points[jump.first].volume, points[jump.last + 1].volume)
  ph_noise = max(signal.noise, points[jump.steepest].burst)
  var blur = width_after(points, jump.steepest) / 2.0
  var volume = points[jump.steepest].volume + blur
  loop {
    crossing = nearest_crossing(points, volume, blur)
    if not (low < crossing < high) { return volume }
    volume = crossing
    if is_sharp(points, ph_noise, volume, blur) { return volume }
    blur *= F64(2).sqrt()
    if blur > (high - low) / 4.0 { return volume }
  }
}

// Goes toward the steeper side of `start` until the second derivative changes sign, and then
// bisects. It's zero beyond the readings, so the walk ends.
fn nearest_crossing(points: [Point], start: F64, blur: F64) -> F64 {
  stride = if second_derivative(points, start, blur) > 0.0 { blur / 2.0 } else { -blur / 2.0 }
  var near = start
  while second_derivative(points, near + stride, blur) * stride > 0.0 { near += stride }

  var low = min(near, near + stride), high = max(near, near + stride)
  for _ in 0..24 {
    middle = (low + high) / 2.0
    if second_derivative(points, middle, blur) > 0.0 { low = middle } else { high = middle }
  }

  (low + high) / 2.0
}

// This is exact for straight lines between the points, smoothed by a Gaussian: each change of slope
// adds one bell curve.
fn second_derivative(points: [Point], volume: F64, blur: F64) -> F64 {
  (from, to) = indexes_near(points, volume, 6.0 * blur)
  var total = 0.0
  for i in max(from, 1)..min(to, points.size - 1) {
    distance = (volume - points[i].volume) / blur
    total += (slope_after(points, i) - slope_after(points, i - 1))
      * (-distance * distance / 2.0).exp()
  }

  total / (blur * tau.sqrt())
}

const sharp_in_deviations = 10.0

// Whether the second derivative falls through zero so fast that noise can hardly move the crossing.
fn is_sharp(points: [Point], ph_noise: F64, volume: F64, blur: F64) -> Bool {
  fall = second_derivative(points, volume - blur / 2.0, blur)
    - second_derivative(points, volume + blur / 2.0, blur)
  (from, to) = indexes_near(points, volume, 2.0 * blur)
  step = 4.0 * blur / F64(max(to - from, 1))

  // This is the noise in a Gaussian-smoothed third derivative, times the distance of the fall.
  noise = ph_noise * (15.0 * step / (16.0 * pi.sqrt() * blur.powi(5))).sqrt()
  fall > sharp_in_deviations * noise
}

fn indexes_near(points: [Point], volume: F64, reach: F64) -> (Int, Int) {
  from = points.partition_point(point => point.volume < volume - reach)
  (from, points.partition_point(point => point.volume <= volume + reach))
}
