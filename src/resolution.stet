// Finds the least step in pH that a meter can show.
import ./curve { Reading }
import ./units { PhUnits }

pub fn resolution_of(readings: [Reading]) -> F64 {
  written = last_digit_of(readings)
  if tick_of(readings) is some(tick) { max(written, F64(tick)) } else { written }
}

fn last_digit_of(readings: [Reading]) -> F64 {
  if readings.all(it => it.ph % 0.1 == 0) { return 0.1 }
  if readings.all(it => it.ph % 0.01 == 0) { 0.01 } else { 0.001 }
}

// A larger step is taken for a jump, even between two flat stretches.
const coarsest_tick: PhUnits = 0.5

// A meter may be coarser than its digits, as when a calibration is added to its readings. The pH
// then moves in ticks with flat stretches between them, and this returns the smallest.
fn tick_of(readings: [Reading]) -> PhUnits? {
  steps = List.filled_by(readings.size - 1, i => (readings[i + 1].ph - readings[i].ph).abs())
  var ticks = List<PhUnits>()
  for i in 1..steps.size - 1 {
    if steps[i - 1] == 0 and steps[i] > 0 and steps[i + 1] == 0 { ticks.push(steps[i]) }
  }

  // A fine meter repeats itself now and then by chance, but it also takes many smaller steps.
  smallest = try ticks.min()
  smaller_steps = steps.count(step => step > 0 and step * 2 < smallest)
  if smallest <= coarsest_tick and smaller_steps < ticks.size { smallest } else { none }
}
