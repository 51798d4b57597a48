// Glitches: readings that leave the curve, upward, downward or both, and return to it. The short
// ones are mended first, whichever way the curve goes, since a glitch can mislead that too. Any
// that are left are removed last, once the curve rises and its kept jumps are safe.
import ./points { least_jump, longest_glitch, Point, slope_after, turn_in }

// The best choice of glitches up to a point. The last is the `length` points just before it.
data Choice { score: F64, length: Int }

// Puts each glitch's points on the line between its neighbors. `noise` is the deviation of one
// reading. Nothing is mended on or beside the step to a point in `jumps`.
pub fn mend(edit points: [Point], noise: F64, jumps: [Int]) {
  // Part of a glitch can look like one, and so can the sound readings beside it. So this chooses
  // the glitches that score highest together, of those that don't overlap.
  var best = List.filled(points.size, Choice { score: 0.0, length: 0 })
  for end in 2..points.size {
    best[end].score = best[end - 1].score
    for length in 1..=min(longest_glitch, end - 1) {
      start = end - length - 1
      score = best[start].score + (score_between(points, start, end, noise) else continue)
      if score > best[end].score and not jumps.any(at => start <= at <= end + 1) {
        best[end] = Choice { score, length }
      }
    }
  }

  var end = points.size - 1
  while end > 0 {
    start = end - best[end].length - 1
    slope = slope_after([points[start], points[end]], 0)

    // Unless the curve goes on much as it had been going, this may be a sinking instead.
    before = if start > 0 { slope_after(points, start - 1) } else { slope }
    may_have_sunk = (slope - before).abs() > before.abs() / 4.0
    for i in start + 1..end {
      ph = points[start].ph + slope * (points[i].volume - points[start].volume)
      if may_have_sunk { points[i].stray = points[i].ph - ph }
      points[i].ph = ph
    }

    end = start
  }
}

const glitch_in_deviations = 6.0

// How well a glitch explains the points between `start` and `end`, or none if they aren't one.
fn score_between(points: [Point], start: Int, end: Int, noise: F64) -> F64? {
  span = points[start..end + 1]
  turn = turn_in(span)
  if turn == 0.0 { return none }

  // These slopes are in pH per step. Beyond its readings, the curve is taken to go straight on.
  steps = F64(end - start)
  width = (points[end].volume - points[start].volume) / steps
  across = (points[end].ph - points[start].ph) / steps
  before = if start > 0 { slope_after(points, start - 1) * width } else { across }
  after = if end + 1 < points.size { slope_after(points, end) * width } else { across }

  // The pH has to return to where the curve would have been. Otherwise the line would hide a jump,
  // or the start of a longer dip.
  slack = 3.0 * noise + across.abs() / 4.0
  if not (min(before, after) - slack < across < max(before, after) + slack) { return none }
  if across.abs() * steps >= F64(least_jump) { return none }

  // A whole glitch adds bends of four times its turn. Part of one leaves some of them behind.
  misfit = (across - before).abs() + (after - across).abs()
  size = min(turn, (bends_in(span, width, before, after) - misfit) / 4.0)
  if 4.0 * size <= misfit { return none }

  // A reading has to undo the curve's own gain before it turns back. The start may be flat.
  gain = if start > 0 { min(min(before.abs(), after.abs()), across.abs()) } else { 0.0 }
  if size + gain <= glitch_in_deviations * max(noise, points[start].burst) { return none }

  // Of two that are as large, the better one fits the curve more closely, and changes less of it.
  doubt = (misfit + (noise + across.abs() / 5.0) * steps) / 4.0
  size * size / (size + doubt)
}

// Adds up the changes of slope from `before` the span to `after` it, in pH per `width`.
fn bends_in(span: [Point], width: F64, before: F64, after: F64) -> F64 {
  var total = 0.0, last = before
  for i in 0..span.size - 1 {
    slope = slope_after(span, i) * width
    total += (slope - last).abs()
    last = slope
  }

  total + (after - last).abs()
}

const setback_in_deviations = 6.0

// The largest fall in pH that may only be noise.
pub fn tolerance_for(noise: F64) -> F64 { setback_in_deviations * noise }

// Returns a rising curve's points, less those of any glitch that `mend` had to leave.
pub fn without_unmended(points: [Point], tolerance: F64) -> List<Point> {
  var remaining = without_long_glitches(points, tolerance)
  for _ in 0..longest_glitch { remaining = without_setbacks(remaining, tolerance) }
  remaining
}

// A real fall in pH that's left is a glitch that couldn't be mended, as beside a jump or at an end
// of the curve. Either of its two points may be the bad one, so both go.
fn without_setbacks(points: [Point], tolerance: F64) -> List<Point> {
  var remaining = List<Point>()
  for i, point in points {
    fell_to_here = i > 0 and is_setback(points, i - 1, tolerance)
    falls_from_here = i + 1 < points.size and is_setback(points, i, tolerance)
    if not fell_to_here and not falls_from_here { remaining.push(point) }
  }

  remaining
}

// A fall that's slight beside the jump that follows it is left alone. A blank has so few points
// before its jump that it can't spare two.
fn is_setback(points: [Point], at: Int, tolerance: F64) -> Bool {
  fall = points[at].ph - points[at + 1].ph
  ahead = points[min(at + longest_glitch, points.size - 1)]
  fall > tolerance and 50.0 * fall > ahead.ph - points[at].ph
}

// `without_setbacks` wears a glitch down by one reading at a time, so it leaves part of a long one.
fn without_long_glitches(points: [Point], tolerance: F64) -> List<Point> {
  var remaining = List<Point>(), at = 0
  while at < points.size {
    match long_glitch_between(remaining, points[at..], tolerance) {
      :spike(length) => remaining.truncate(remaining.size - length)
      :dip(length) => at += length
      :neither(passed) => {
        remaining.extend(points[at..at + passed])
        at += passed
      }
    }
  }

  remaining
}

// `passed` is how many points to move on by, so that no long stretch is searched again and again.
type LongGlitch = spike(length: Int) | dip(length: Int) | neither(passed: Int)

// A fall may end a spike or begin a dip, and this tries whichever has fewer points.
fn long_glitch_between(before: [Point], after: [Point], tolerance: F64) -> LongGlitch {
  (last, longest) = (before.size - 1, min(before.size, after.size))
  for length in 0..longest {
    spike_began = before[last - length].ph - after[0].ph <= tolerance
    dip_ended = before[last].ph - after[length].ph <= tolerance
    if not spike_began and not dip_ended { continue }
    if length <= longest_glitch { return :neither(1) }

    span = if spike_began { before[last - length..] } else { after[..length + 1] }
    if not has_sudden_edge(span, before[last].ph - after[0].ph) { return :neither(length) }
    return if spike_began { :spike(length) } else { :dip(length) }
  }

  :neither(max(longest, 1))
}

// A glitch makes up much of its fall at one end. A second titration in the same file doesn't.
fn has_sudden_edge(span: [Point], fall: F64) -> Bool {
  [span.first_items(longest_glitch + 1), span.last_items(longest_glitch + 1)].any(edge => {
    edge[longest_glitch].ph - edge[0].ph >= fall / 2.0
  })
}
