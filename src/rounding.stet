// Volumes to as many decimal places as a person's burette has.
import decimal
import ./units { Milliliters, Volume }

pub type Decimals = Int where 1 <= it <= 6

// One in the last of so many places, in the millionths of a mL that a volume counts.
pub table last_place(places: Decimals) -> Int {
  1 => 100_000
  2 => 10_000
  3 => 1_000
  4 => 100
  5 => 10
  6 => 1
}

// Whether `shown` is the number with so many places that's nearest `exact`, with a half going up.
pub spec fn is_rounded(shown: Volume, exact: Volume, places: Decimals) -> Bool {
  step = Int(10).pow(6 - places)
  shown.units % step == 0 and -step < 2 * (shown.units - exact.units) <= step
}

pub fn to_places(volume: Volume, places: Decimals) -> Volume {
  claim is_rounded(result, volume, places)

  step = last_place(places)
  Milliliters.units((volume.units + step / 2) / step * step)
}

// Whether the text is exactly this volume, to some number of places. Reading never rounds.
pub spec fn reads_as(written: Str, volume: Volume) -> Bool {
  any places in 1..7 {
    decimal.read(written, places) is some(count) and count * Int(10).pow(6 - places) == volume.units
  }
}

// Writes so many places, or more if the volume has them, so that no digit is hidden.
pub fn text(volume: Volume, decimals: Decimals) -> Text {
  claim reads_as(result, volume)

  for places in decimals..6 {
    step = last_place(places)
    if volume.units % step == 0 { return decimal.text(volume.units / step, places) }
  }

  volume.text()
}
