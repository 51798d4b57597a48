// Recognizes the volume and pH columns of an export by their headings.
import ./heading { Heading }
import ./scales { has_scale }
import ./spelling { closing_brackets, is_digits, normalized, opening_brackets, words_of }
import ./vocabulary {
  amount_units, describes_titrant, ends_titrant_name, is_amount_of_matter, is_any_unit,
  is_foreign_unit, is_garbled_liter, is_known_word, time_units, unit_called, volume_words,
  VolumeUnit,
}

// Columns are counted from 0, and `count` is how many the table has.
pub data Columns {
  volume: Size,
  ph: Size,
  count: Size,
  unit: VolumeUnit = :milliliters,
  is_unit_in_heading: Bool = false,
}

// Returns none unless the row has a heading for each column. Of several that fit, a plain "pH" and
// a volume that's "added" win. Otherwise the first is used. A stand-in doesn't fit beside a volume
// that's ruled out.
pub fn find_columns(cells: [Text]) -> Columns? {
  if cells.size < 2 { return none }
  headings = cells.map(cell => Heading(cell))
  first_ph = try headings.find_where(heading => is_ph(heading))
  ph = headings.find_where(heading => is_plain_ph(heading)) else first_ph
  bars_stand_ins =
    headings.any(it => is_stand_in(it)) and headings.any(it => is_ruled_out_volume(it))
  var first: Columns? = none
  for volume, heading in headings {
    if bars_stand_ins and is_stand_in(heading) { continue }
    unit = volume_unit_of(heading) else continue
    is_unit_in_heading = not heading.units().is_empty()
    columns = Columns { volume, ph, count: cells.size, unit, is_unit_in_heading }
    if heading.words.has("added") { return columns }
    if first is none { first = columns }
  }

  first
}

// Returns the unit that the row has in the volumes' column, if it has nothing else there.
pub fn Columns.unit_under_volume(self, cells: [Text]) -> VolumeUnit? {
  [word] = Heading(try cells.get(@volume)).words else return none
  unit_called(word)
}

// Returns the volumes' unit if this is a row of units, such as "[mL],[pH]", that agrees with the
// heading.
pub fn Columns.unit_in_row(self, cells: [Text]) -> VolumeUnit? {
  unit = try @unit_under_volume(cells)
  if @is_unit_in_heading and unit != @unit { return none }
  under_ph = Heading(cells.get(@ph) else "").words
  if under_ph.all(word => word is "ph" | "unit" | "units") { unit } else { none }
}

// Whether this is a row of units, under headings that make the volumes' column a stand-in for one
// that's ruled out. "drops,mL,pH" doesn't show that by itself.
pub fn Columns.stands_in_under(self, above: [Text], cells: [Text]) -> Bool {
  if @unit_under_volume(cells) is none or not is_stand_in(Heading(above.get(@volume) else "")) {
    return false
  }

  for at, heading in above {
    if at == @volume or at == @ph { continue }
    with_unit = "{heading} ({cells.get(at) else ""})"
    if is_ruled_out_volume(Heading(heading)) { return true }
    if is_ruled_out_volume(Heading(with_unit)) { return true }
  }

  false
}

// A total may include the sample, and a burette needn't start at 0.
fn is_stand_in(heading: Heading) -> Bool {
  text = heading.with_asides()
  (text.contains("total") or text.contains("buret")) and not text.contains("added")
}

// Whether this may head the titrant's volume, but doesn't fit for its unit, a scale or a word.
fn is_ruled_out_volume(heading: Heading) -> Bool {
  if volume_unit_of(heading) is not none or is_other_quantity(heading) { return false }
  if names_volume(heading.words) { not is_volts(heading) } else { has_unit_of_volume(heading) }
}

const volt_words = [
  "mv", "μv", "uv", "volt", "millivolt", "voltage", "potential", "emf", "electrode", "vs",
]

// Whether the V that begins a heading is a voltage, as in "V (mV)" or "V/V".
fn is_volts(heading: Heading) -> Bool {
  words = heading.words
  not words.any(word => volume_words.has(word) or is_any_unit(word))
    and (words.count(word => word == "v") > 1
      or words.any(word => volt_words.has(word) or volt_words.has(word.trim_suffix("s"))))
}

// An L turns up in much else, and so do words such as "count", so those need more to go on.
fn has_unit_of_volume(heading: Heading) -> Bool {
  is_scaled = has_scale(heading)
  words = words_of(heading.with_asides())  // The only unit may be that of an uncertainty.
  is_of_titrant = words.any(word => names_titrant(word))
  for at, word in words {
    before = words.get(at - 1) else ""
    if is_amount_of_matter(before) or before == "per" or word.starts_with("gram") { continue }
    is_volume = match unit_called(word) {
      some(:liters) => is_scaled or names_titrant(before) or (at > 0 and is_digits(before))
      some(_) => true
      none => is_of_titrant and is_any_unit(word)
    }

    if is_volume { return true }
  }

  false
}

fn names_titrant(word: Str) -> Bool { word == "added" or ends_titrant_name(word) }

fn is_ph(heading: Heading) -> Bool {
  heading.words.has("ph")
    and not names_volume(heading.words)
    and heading.units().is_empty()
    and not is_change(heading)
}

fn is_plain_ph(heading: Heading) -> Bool {
  not heading.words.is_empty() and heading.words.all(word => word == "ph")
}

// After the name of another quantity, as in "Potential V", a V is volts.
fn names_volume(words: [Text]) -> Bool {
  words.any(word => volume_words.has(word))
    or words.find("v") is some(at) and words[..at].all(word => describes_titrant(word))
}

// A "?v" has lost its delta to an encoding that lacks one.
const change_words = [
  "d", "dv", "dph", "dvol", "?v", "change", "changes", "diff", "difference", "increase", "decrease",
  "incr", "rise", "shift", "step", "slope", "gradient", "rate", "flow", "flowrate", "speed",
  "drift",
]

// The last two are UTF-8's Δ and ∆ in a file that was read as Latin-1.
const change_prefixes = ["δ", "delta", "deriv", "increment", "î\u{94}", "â\u{88}\u{86}"]

// Whether this heads a change, a slope or a rate, and so isn't the running measurement.
fn is_change(heading: Heading) -> Bool {
  words = heading.words
  for at, word in words {
    if change_words.has(word) or change_prefixes.any(it => word.starts_with(it)) { return true }

    // This is a rate such as "mL min-1".
    if time_units.has(word) and words.get(at + 1) == "1" and not ends_in_amount(words[..at]) {
      return true
    }
  }

  is_divided(heading)
}

const divisor_words = ["t", "dt", "time", "v", "drop", "dose", "addition", "reading"]

// Whether a slash or a "per" divides the column's quantity by time or by dose, as in "mL/30 s".
fn is_divided(heading: Heading) -> Bool {
  slashed = heading.text.replace("per ", "/").replace("per_", "/")
  var above: Str = ""
  for below in slashed.split('/') {
    if words_of(below).first_where(it => not is_digits(it)) is some(divisor)
        and (time_units.has(divisor) or divisor_words.has(divisor))
        and not above.is_empty()
        and not ends_in_amount(words_of(above.split_in(opening_brackets).last() else "")) {
      return true
    }

    above = below
  }

  false
}

// The rate in "NaOH at 2 mL/min" only describes the titrant.
fn ends_in_amount(words: [Text]) -> Bool { words is [.., amount, _] and is_digits(amount) }

// Whether this heads the sample's own volume, and not one that's added to it.
fn is_of_sample(heading: Heading) -> Bool {
  words = heading.words
  before = words[..(words.find("sample") else return false)]
  is_added_to_it = before.any(word => word is "to" | "into")
    or (before.has("added") and before.last() != "added" and before.last() != "of")
  not is_added_to_it and not words.has("titrant")
}

fn is_other_quantity(heading: Heading) -> Bool {
  heading.words.has("ph") or is_change(heading) or is_of_sample(heading)
}

// Returns none unless this is the heading of the volumes, and its unit is beyond doubt. A wrong
// guess would make every result 1,000 times too large or too small.
fn volume_unit_of(heading: Heading) -> VolumeUnit? {
  if is_other_quantity(heading) or has_scale(heading) { return none }

  bracketed = heading.units_in_brackets()
  if bracketed.first() is some(unit) {
    return if bracketed.all(other => other == unit) { unit } else { none }
  }

  if heading.has_foreign_unit() { return none }
  match heading.units() {
    [] if names_volume(heading.words) and not heading.may_give_unknown_unit() => :milliliters
    [(at, unit)] if is_own_unit(heading.words, at, unit) => unit
    else => none
  }
}

// Whether the unit at `at` is the column's, and not part of "25 mL" or "mL/min". An L turns up in
// too much else, such as "moles/L" and "L-histidine", so it has to be placed as in "Volume in L".
fn is_own_unit(words: [Text], at: Int, unit: VolumeUnit) -> Bool {
  (before, after) = (words.get(at - 1), words.get(at + 1))
  if unit is :liters {
    after is none and (before is none or before == "in" or names_volume(words[at - 1..at]))
  } else {
    not (before is some(word) and (is_digits(word) or word == "per"))
      and not (after is some(word) and time_units.has(word))
  }
}
