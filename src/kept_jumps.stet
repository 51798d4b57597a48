// The jumps that a curve keeps: rises so large and so lasting that they're no glitch, even if the
// pH then sinks back a little. A falling curve has to be turned upside down first.
import ./points {
  deepest_fall, exact_phs, least_jump, mean, Point, slope_after, steep_steps_around,
}
import ./sinkings { Sinking }
import ./units { Ph }

const readings_before = 5
const readings_after = 3

// The reading has five before it and three after, it's 2 or more above each of those five, and no
// later reading gives back more than a quarter of its rise.
spec fn is_jump(phs: [Ph], at: Int) -> Bool {
  5 <= at < phs.size - 3
    and (every i in at - 5..at { phs[at] - phs[i] >= 2 })
    and every i in at + 1..phs.size { 4 * (phs[at] - phs[i]) <= phs[at] - phs[at - 1] }
}

// Returns the readings that the pH jumped to, from the first to the last.
pub fn rises_in(phs: [Ph]) -> List<Int> {
  claim every at in result { is_jump(phs, at) }
  claim every at in 0..phs.size {
    if is_jump(phs, at) { result.has(at) }
  }

  var rises = List<Int>(), lowest_later: Ph = 20
  for at in reverse readings_before..phs.size {
    // `lowest_later` is the lowest of the readings that are done.
    invariant every i in at..phs.size { lowest_later <= phs[i] }
    invariant lowest_later == 20 or any i in at..phs.size { lowest_later == phs[i] }

    ph = phs[at]
    if at + readings_after < phs.size
        and phs[at - readings_before..at].all(earlier => ph - earlier >= least_jump)
        and 4 * (ph - lowest_later) <= ph - phs[at - 1] {
      rises.insert(0, at)
    }

    lowest_later = min(lowest_later, ph)
  }

  rises
}

// Whether the pH jumps up without having fallen far first, which shows that the curve is rising.
pub fn has_jump_from_start(phs: [Ph]) -> Bool {
  rises_in(phs).any(at => phs[at - readings_before..at].any(foot => {
    phs[..readings_before].any(first => first - foot < least_jump)
  }))
}

// `middle` is the volume halfway through the step that rose, and the steep steps around it go
// `from` one volume `to` another. `steepness` is smoothed as in the search's first pass.
pub data KeptJump { middle: F64, from: F64, to: F64, steepness: F64, sinkings: List<Sinking> }

pub fn KeptJump.has(self, volume: F64) -> Bool { @from < volume < @to }

// Returns the kept jumps, and lifts the points that sank after each to its top. They'd otherwise be
// removed as a glitch, and the jump with them. A fall of up to `setback` may be noise.
pub fn hold(edit points: [Point], sent_rises: [Int], setback: F64) -> List<KeptJump> {
  // A jump is kept if it meets the rule with the glitches mended, or as it was sent.
  var rises = (rises_in(exact_phs(points)) + sent_rises).sorted()
  rises.dedup()

  var kept = List<KeptJump>()
  for at in rises {
    if regains_level(kept, points[at]) or ends_dip(points, at) or is_buffer_region(points, at) {
      continue
    }

    // A short curve's noise is overestimated, so if it never fell before the jump, any fall counts.
    tolerance = if deepest_fall(points[..at]) > 0.0 { setback } else { 0.0 }
    top = top_of(points, at)
    unmended = points.map(it => Point { ..it, ph: it.ph + it.stray })
    kept.push(jump_at(points, at, sinkings.after(unmended, top, tolerance)))

    level = points[top].ph
    for edit point in points[top..] {
      point.lift += max(level - point.ph, 0.0)
      point.ph = max(point.ph, level)
    }
  }

  kept
}

// Returns the highest pH that was reached after a jump and before `volume`, and then sank.
pub fn sunk_from(kept: [KeptJump], volume: F64) -> F64? {
  kept.filter_map(jump => sinkings.level_before(jump.sinkings, volume)).max()
}

const steep_rise = 0.5

// A climb back from a deep sinking can be as large as a jump.
fn regains_level(kept: [KeptJump], point: Point) -> Bool {
  sunk_from(kept, point.volume) is some(level) and point.ph - level < steep_rise
}

// A dip's return meets the rule too, if the dip is long and deep. But the pH had then been about as
// high already, and had stayed above the middle of the rise for longer than the dip lasted.
fn ends_dip(points: [Point], at: Int) -> Bool {
  (foot, ph) = (points[at - 1].ph, points[at].ph)
  rim = points[..at].find_last_where(it => ph - it.ph < F64(least_jump) / 2.0) else return false
  length = at - 1 - rim
  length <= rim and points[rim - length..rim].all(it => it.ph > (foot + ph) / 2.0)
}

// One long dose can cross a whole buffer region. The curve is then steeper on both sides of it.
fn is_buffer_region(points: [Point], at: Int) -> Bool {
  slope = slope_after(points, at - 1)
  [1, readings_after].all(reach => {
    reach < at < points.size - reach
      and slope < slope_after([points[at - 1 - reach], points[at - 1]], 0)
      and slope < slope_after([points[at], points[at + reach]], 0)
  })
}

// A jump may go on for several steep steps, but not into a spike.
fn top_of(points: [Point], at: Int) -> Int {
  for i in at + 1..points.size {
    ph = points[i].ph
    if ph - points[i - 1].ph < steep_rise
        or points[i..].any(later => ph - later.ph >= F64(least_jump)) {
      return i - 1
    }
  }

  points.size - 1
}

fn jump_at(points: [Point], at: Int, sunk: List<Sinking>) -> KeptJump {
  steep = slope_after(points, at - 1) / 4.0
  (first, last) =
    steep_steps_around(at - 1, 0, points.size - 2, step => slope_after(points, step) >= steep)
  KeptJump {
    middle: mean(points[at - 1..at + 1]).volume,
    from: points[first].volume,
    to: points[last + 1].volume,
    steepness: slope_after(
      [mean(points[..at].last_items(2)), mean(points[at..].first_items(2))],
      0,
    ),
    sinkings: sunk,
  }
}
