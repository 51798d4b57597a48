// Tells whether one heading fits the pH or the titrant's volume, whatever stands beside it.
import ./changes { is_change }
import ./heading { Heading }
import ./scales { has_scale }
import ./spelling { is_digits }
import ./vocabulary { describes_titrant, time_units, volume_words, VolumeUnit }

pub fn is_ph(heading: Heading) -> Bool {
  heading.words.has("ph")
    and not names_volume(heading.words)
    and heading.units().is_empty()
    and not is_change(heading)
}

pub fn is_plain_ph(heading: Heading) -> Bool {
  not heading.words.is_empty() and heading.words.all(word => word == "ph")
}

// Returns none unless this is the heading of the volumes, and its unit is beyond doubt. A wrong
// guess would make every result 1,000 times too large or too small.
pub fn volume_unit_of(heading: Heading) -> VolumeUnit? {
  if is_other_quantity(heading) or has_scale(heading) { return none }

  bracketed = heading.units_in_brackets()
  if bracketed.first() is some(unit) {
    return if bracketed.all(other => other == unit) { unit } else { none }
  }

  if heading.has_foreign_unit() { return none }
  match heading.units() {
    [] if names_volume(heading.words) and not heading.may_give_unknown_unit() => :milliliters
    [(at, unit)] if is_own_unit(heading.words, at, unit) => unit
    else => none
  }
}

// Whether the unit at `at` is the column's, and not part of "25 mL" or "mL/min". An L turns up in
// too much else, such as "moles/L" and "L-histidine", so it has to be placed as in "Volume in L".
fn is_own_unit(words: [Text], at: Int, unit: VolumeUnit) -> Bool {
  (before, after) = (words.get(at - 1), words.get(at + 1))
  if unit is :liters {
    after is none and (before is none or before == "in" or names_volume(words[at - 1..at]))
  } else {
    not (before is some(word) and (is_digits(word) or word == "per"))
      and not (after is some(word) and time_units.has(word))
  }
}

// After the name of another quantity, as in "Potential V", a V is volts.
pub fn names_volume(words: [Text]) -> Bool {
  words.any(word => volume_words.has(word))
    or words.find("v") is some(at) and words[..at].all(word => describes_titrant(word))
}

pub fn is_other_quantity(heading: Heading) -> Bool {
  heading.words.has("ph") or is_change(heading) or is_of_sample(heading)
}

// Whether this heads the sample's own volume, and not one that's added to it.
fn is_of_sample(heading: Heading) -> Bool {
  words = heading.words
  before = words[..(words.find("sample") else return false)]
  is_added_to_it = before.any(word => word is "to" | "into")
    or (before.has("added") and before.last() != "added" and before.last() != "of")
  not is_added_to_it and not words.has("titrant")
}
