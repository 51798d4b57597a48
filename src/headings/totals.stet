// The rule on totals: a total volume or a burette's reading never stands in for a volume whose
// heading is ruled out.
import ./heading { Heading }
import ./quantities { is_other_quantity, names_volume, volume_unit_of }
import ./scales { has_scale }
import ./spelling { is_digits, words_of }
import ./vocabulary {
  ends_titrant_name, is_amount_of_matter, is_any_unit, unit_called, volume_words,
}

// Returns the columns that can't be used, in a row of headings.
pub fn barred_among(headings: [Heading]) -> Set<Int> {
  var barred = Set<Int>()
  for at, heading in headings {
    if is_stand_in(heading) { barred.add(at) }
  }

  if barred.is_empty() or headings.any(it => is_ruled_out_volume(it)) { barred } else { Set() }
}

// Whether the column `volume` can't be used, in a header of two rows. There a heading may also be
// ruled out by the unit under it.
pub fn is_barred_over_units(headings: [Text], units: [Text], volume: Int, ph: Int) -> Bool {
  if not is_stand_in(Heading(headings.get(volume) else "")) { return false }
  for at, cell in headings {
    if at == volume or at == ph { continue }

    // These are two statements so that a long heading's words aren't held twice.
    if is_ruled_out_volume(Heading(cell)) { return true }
    if is_ruled_out_volume(Heading.over_unit(cell, units.get(at) else "")) { return true }
  }

  false
}

// A total may include the sample, and a burette needn't start at 0.
fn is_stand_in(heading: Heading) -> Bool {
  text = heading.with_asides()
  (text.contains("total") or text.contains("buret")) and not text.contains("added")
}

// Whether this may head the titrant's volume, but doesn't fit for its unit, a scale or a word.
fn is_ruled_out_volume(heading: Heading) -> Bool {
  if volume_unit_of(heading) is not none or is_other_quantity(heading) { return false }
  if names_volume(heading.words) { not is_volts(heading) } else { has_unit_of_volume(heading) }
}

const volt_words = [
  "mv", "μv", "uv", "volt", "millivolt", "voltage", "potential", "emf", "electrode", "vs",
]

// Whether the V that begins a heading is a voltage, as in "V (mV)" or "V/V".
fn is_volts(heading: Heading) -> Bool {
  words = heading.words
  not words.any(word => volume_words.has(word) or is_any_unit(word))
    and (words.count(word => word == "v") > 1
      or words.any(word => volt_words.has(word) or volt_words.has(word.trim_suffix("s"))))
}

// An L turns up in much else, and so do words such as "count", so those need more to go on.
fn has_unit_of_volume(heading: Heading) -> Bool {
  is_scaled = has_scale(heading)
  words = words_of(heading.with_asides())  // The only unit may be that of an uncertainty.
  is_of_titrant = words.any(word => names_titrant(word))
  for at, word in words {
    before = words.get(at - 1) else ""
    if is_amount_of_matter(before) or before == "per" or word.starts_with("gram") { continue }
    is_volume = match unit_called(word) {
      some(:liters) => is_scaled or names_titrant(before) or (at > 0 and is_digits(before))
      some(_) => true
      none => is_of_titrant and is_any_unit(word)
    }

    if is_volume { return true }
  }

  false
}

fn names_titrant(word: Str) -> Bool { word == "added" or ends_titrant_name(word) }
