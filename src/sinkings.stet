// The pH often sinks after a jump. Its climb back is steeper than the curve on either side, so it
// looks like another jump.
import ./points { longest_glitch, Point }

// The pH had reached `level` at `volume`, and then sank.
pub data Sinking { volume: F64, level: F64 }

// Returns the sinkings from the point `top` on that are deeper than `tolerance`, in order.
pub fn after(points: [Point], top: Int, tolerance: F64) -> List<Sinking> {
  var found = List<Sinking>(), peak = top, spike_end = 0
  for i in top + 1..points.size {
    // A spike's pH doesn't count as reached, or it would hide the endpoints under it.
    if i >= spike_end { spike_end = i + spike_length(points, i) }
    if i >= spike_end and points[i].ph > points[peak].ph { peak = i }
    sinking = Sinking { volume: points[peak].volume, level: points[peak].ph }
    if sinking.level - points[i].ph > tolerance and found.last() != sinking { found.push(sinking) }
  }

  found
}

// A step that rises this much more than the one before may begin a spike.
const sudden_rise = 0.15

// How many points from `at` on may be a spike. On a slope, the pH needn't come halfway down again.
fn spike_length(points: [Point], at: Int) -> Int {
  (earlier, foot, ph) = (points[at - 2].ph, points[at - 1].ph, points[at].ph)
  if ph - foot <= max(foot - earlier, 0.0) + sudden_rise { return 0 }
  points[at..].find_where(later => later.ph < (foot + ph) / 2.0) else longest_glitch
}

// Returns the highest level that the pH reached before `volume` and then sank from.
pub fn level_before(sinkings: [Sinking], volume: F64) -> F64? {
  sinkings[..sinkings.partition_point(sinking => sinking.volume < volume)].last()?.level
}
