// A titration curve: readings in the order that they were measured, with increasing volumes.
import ./units { Ph, PhUnits, Volume }

// `row` is the reading's line in the uploaded file, counted from 1.
pub data Reading { row: Int, volume: Volume, ph: Ph }

pub type Curve { pub readonly readings: List<Reading> }
  claim @readings.size >= 2
  claim every i in 1..@readings.size { @readings[i - 1].volume < @readings[i].volume }

pub type CurveError = too_few_readings | not_increasing(rows: List<Int>)

pub spec fn fails_to_increase(readings: [Reading], at: Int) -> Bool {
  1 <= at < readings.size and readings[at].volume <= readings[at - 1].volume
}

// Whether `rows` are those of the readings whose volumes fail to increase: one for each, in the
// readings' order, and no other.
pub spec fn are_offending_rows(rows: [Int], readings: [Reading]) -> Bool {
  offenders = range_list(0, readings.size).filter(i => fails_to_increase(readings, i))
  rows == offenders.map(i => readings[i].row)
}

pub spec fn is_in_file_order(readings: [Reading]) -> Bool {
  every j in 0..readings.size {
    every i in 0..j { readings[i].row < readings[j].row }
  }
}

pub fn Curve.new(take readings: List<Reading>) -> Curve {
  // Nothing is reordered, dropped or changed.
  claim if succeeds { result.readings == old readings }
  claim fails
    == ((old readings).size < 2
      or any i in 1..(old readings).size { fails_to_increase(old readings, i) })
  claim if fails CurveError.not_increasing(rows) { are_offending_rows(rows, old readings) }
  claim if fails CurveError.too_few_readings { (old readings).size < 2 }

  // A person is told at least one row, and can work down their file without meeting one twice.
  claim if fails CurveError.not_increasing(rows) {
    rows.size > 0
      and if is_in_file_order(old readings) {
        every j in 0..rows.size {
          every i in 0..j { rows[i] < rows[j] }
        }
      }
  }

  if readings.size < 2 { fail CurveError.too_few_readings }
  offending = offending_rows(readings)
  if not offending.is_empty() { fail CurveError.not_increasing(offending) }
  Curve { readings }
}

fn offending_rows(readings: [Reading]) -> List<Int> {
  claim are_offending_rows(result, readings)

  var rows = List<Int>()
  for i in 1..readings.size {
    // The rows so far are those of the offenders so far.
    invariant rows
      == range_list(0, i).filter(at => fails_to_increase(readings, at)).map(at => readings[at].row)

    if readings[i].volume <= readings[i - 1].volume { rows.push(readings[i].row) }
  }

  rows
}

pub fn Curve.first_volume(self) -> Volume { @readings[0].volume }

pub fn Curve.last_volume(self) -> Volume { @readings[@readings.size - 1].volume }

// Whether `ph` is, to its last decimal place, the height at `volume` of the line through two
// readings.
spec fn is_on_line(ph: Ph, volume: Volume, left: Reading, right: Reading) -> Bool {
  (to_left, to_right) = (volume.units - left.volume.units, right.volume.units - volume.units)
  width = to_left + to_right
  error = ph.units * width - (left.ph.units * to_right + right.ph.units * to_left)
  -width <= 2 * error <= width
}

// Whether `ph` is interpolated from the two neighboring readings that bracket `volume`, or is none
// because no two do.
pub spec fn is_interpolated(ph: Ph?, volume: Volume, readings: [Reading]) -> Bool {
  value = ph
    else return readings.size < 2
      or volume < readings[0].volume
      or readings[readings.size - 1].volume < volume
  any i in 1..readings.size {
    (left, right) = (readings[i - 1], readings[i])
    left.volume <= volume <= right.volume
      and is_on_line(value, volume, left, right)
      and min(left.ph, right.ph) <= value <= max(left.ph, right.ph)
  }
}

// Returns the measured pH at `volume`. It's never extrapolated, and never smoothed.
pub fn Curve.ph_at(self, volume: Volume) -> Ph? {
  claim is_interpolated(result, volume, @readings)

  if volume < @first_volume() { return none }
  for i in 1..@readings.size {
    invariant @readings[i - 1].volume <= volume and (i == 1 or @readings[i - 1].volume < volume)

    if volume <= @readings[i].volume { return interpolate(@readings[i - 1], @readings[i], volume) }
  }

  none
}

fn interpolate(left: Reading, right: Reading, volume: Volume) -> Ph {
  require left.volume <= volume <= right.volume, left.volume < right.volume
  claim is_on_line(result, volume, left, right)
  claim min(left.ph, right.ph) <= result <= max(left.ph, right.ph)

  width = right.volume.units - left.volume.units
  rise = (right.ph.units - left.ph.units) * (volume.units - left.volume.units)
  PhUnits.units(left.ph.units + (2 * rise + width).floor_div(2 * width))
}
