// A weak acid's pH rises fastest at its very start, on the way into its buffer region. If that rise
// starts late or slowly, as behind a bubble or a lagging electrode, it looks like a small jump.
import ./jumps { Jump }
import ./points { least_jump, Point, slope_after, steep_steps_around }

// The most pH that the opening rise gains before its steepest step.
const longest_lead = 0.5

pub fn is_opening_rise(points: [Point], jump: Jump) -> Bool {
  var steepest = jump.first_steep
  for i in jump.first_steep..=jump.last_steep {
    if slope_after(points, i) > slope_after(points, steepest) { steepest = i }
  }

  // Smoothing makes a lopsided rise's steepest step late, and noise can do that to the measured
  // one.
  is_near_start(points[0], points[min(steepest, jump.steepest)])
    and not is_tall(points, jump, steepest)
    and tails_off(points, jump, steepest)
}

// If the readings begin after 0 mL, the pH is taken to have risen as fast before them.
fn is_near_start(first: Point, foot: Point) -> Bool {
  (foot.ph - first.ph) * foot.volume <= longest_lead * (foot.volume - first.volume)
}

// Whether the steps that are at least half as steep as the steepest gain as much as a kept jump.
fn is_tall(points: [Point], jump: Jump, steepest: Int) -> Bool {
  steep = slope_after(points, steepest) / 2.0
  (first, last) = steep_steps_around(steepest, jump.first_steep, jump.last_steep, step => {
    slope_after(points, step) >= steep
  })

  points[last + 1].ph - points[first].ph >= F64(least_jump)
}

// A rise that's all but over after its steepest step doesn't lead into a buffer region.
fn tails_off(points: [Point], jump: Jump, steepest: Int) -> Bool {
  end = min(max(jump.last + 1, steepest + 3), points.size - 1)
  (foot, top) = (points[steepest].ph, points[steepest + 1].ph)
  points[end].ph - top > (top - foot) / 4.0
}
