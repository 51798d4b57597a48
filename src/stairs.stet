// A meter that updates less often than the volume is logged repeats its pH, so the curve moves in
// stairs. Each would look like a jump, so the search is given only the updates.
import ./curve { Reading }
import ./points { least_jump, longest_glitch }
import ./units { PhUnits }

// `edges` has the volume halfway through the step that leads to each update but the first.
pub data Staircase { updates: List<Reading>, edges: List<F64> }

// Returns none unless the readings move in stairs.
pub fn find(readings: [Reading]) -> Staircase? {
  treads = readings.chunks_by(it => it.ph).map(tread => tread.size)
  period = try period_of(readings, treads)
  var staircase = Staircase { updates: [], edges: [] }, start = 0
  for length in treads {
    // A tread that's far longer than the others is several updates that showed the same pH.
    count = if length > 2 * period { length / period } else { 1 }
    for at in start..start + count * period by period {
      staircase.updates.push(readings[at])
      if at > 0 {
        staircase.edges.push(F64(readings[at - 1].volume + readings[at].volume) / 2.0)
      }
    }

    start += length
  }

  staircase
}

// Returns where the readings moved, for a volume that's between two updates.
pub fn Staircase.edge_at(self, volume: F64) -> F64 {
  @edges[@updates.partition_point(it => F64(it.volume) <= volume) - 1]
}

// `tread` is the longer run of equal readings beside it.
data Stair { height: PhUnits, tread: Int }

const least_stair: PhUnits = 0.05
const stairs_judged = 10

// Returns how many readings an update lasts, if most of the tallest stairs are beside repeats. Any
// meter repeats itself where the pH moves by less than it can show, so the lowest stairs don't
// count. If the rest are all as tall as jumps, that's what they are.
fn period_of(readings: [Reading], treads: [Int]) -> Int? {
  var stairs = List<Stair>(), at = 0
  for i in 1..treads.size {
    at += treads[i - 1]
    height = (readings[at].ph - readings[at - 1].ph).abs()
    stairs.push(Stair { height, tread: max(treads[i - 1], treads[i]) })
  }

  // A glitch can add a few stairs that are lower than the meter's own.
  stairs.sort_by(it => it.height)
  lowest = (try stairs.get(min(stairs.size / 4, longest_glitch + 1))).height
  stairs.retain(it => it.height >= least_stair and 2 * it.height > 5 * lowest)
  if stairs.all(it => it.height >= least_jump) { return none }
  lengths = stairs.last_items(stairs_judged).map(it => it.tread).sorted()
  if lengths.size < 2 or lengths[(lengths.size - 1) / 2] == 1 { return none }

  // A glitch cuts treads short, so this is longer than the median.
  lengths[3 * lengths.size / 4]
}
