// The points that the search for endpoints works on, and the measures that its stages share.
import ./units { Ph, PhUnits }

// `burst` is the standard deviation of the pH where the curve is far noisier than usual, and is
// otherwise 0. `lift` is how far the pH was raised, if it sank after a kept jump. `stray` is how
// far the reading was from this pH, if it was mended as a glitch but may be part of a sinking.
pub data Point { volume: F64, ph: F64, burst: F64 = 0.0, lift: F64 = 0.0, stray: F64 = 0.0 }

// The least rise of a kept jump, and the most readings of a short glitch.
pub const least_jump: PhUnits = 2
pub const longest_glitch = 4

pub fn exact_phs(points: [Point]) -> List<Ph> {
  points.map(it => PhUnits.from_float(it.ph, :half_even) else panic("it's between two readings"))
}

// This is of the pH as it was measured, since a stretch that's held level has no noise.
pub fn mean(points: [Point]) -> Point {
  count = F64(points.size)
  Point {
    volume: points.sum(it => it.volume) / count,
    ph: points.sum(it => it.ph - it.lift) / count,
  }
}

// The slope from one point to the next, in pH per mL.
pub fn slope_after(points: [Point], at: Int) -> F64 {
  (points[at + 1].ph - points[at].ph) / width_after(points, at)
}

pub fn width_after(points: [Point], at: Int) -> F64 { points[at + 1].volume - points[at].volume }

// Returns the first and last of the unbroken steep steps around the step `middle`, among the steps
// `lowest..=highest`. A step has the index of the point that it starts from.
pub fn steep_steps_around(
  middle: Int,
  lowest: Int,
  highest: Int,
  is_steep: fn(Int) -> Bool,
) -> (Int, Int) {
  var first = middle, last = middle
  while first > lowest and is_steep(first - 1) { first -= 1 }
  while last < highest and is_steep(last + 1) { last += 1 }
  (first, last)
}

pub fn deepest_fall(points: [Point]) -> F64 {
  var deepest = 0.0
  for i in 1..points.size { deepest = max(deepest, points[i - 1].ph - points[i].ph) }
  deepest
}

// How far the pH goes against the direction that it takes over the whole span.
pub fn turn_in(span: [Point]) -> F64 {
  var up = 0.0, down = 0.0
  for i in 1..span.size {
    rise = span[i].ph - span[i - 1].ph
    if rise > 0.0 { up += rise } else { down -= rise }
  }

  min(up, down)
}
