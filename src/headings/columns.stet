// Recognizes the volume and pH columns of an export by their headings.
import ./asides { may_have_aside, without_run_numbers, without_uncertainties }
import ./scales { has_scale }
import ./spelling { closing_brackets, is_digits, normalized, opening_brackets, words_of }
import ./vocabulary {
  amount_units, describes_titrant, ends_titrant_name, is_amount_of_matter, is_any_unit,
  is_foreign_unit, is_garbled_liter, is_known_word, time_units, unit_called, volume_words,
  VolumeUnit,
}

// Columns are counted from 0, and `count` is how many the table has.
pub data Columns {
  volume: Size,
  ph: Size,
  count: Size,
  unit: VolumeUnit = :milliliters,
  is_unit_in_heading: Bool = false,
}

// Returns none unless the row has a heading for each column. Of several that fit, a plain "pH" and
// a volume that's "added" win. Otherwise the first is used. A stand-in doesn't fit beside a volume
// that's ruled out.
pub fn find_columns(cells: [Text]) -> Columns? {
  first_ph = try cells.find_where(cell => is_ph(heading_in(cell)))
  ph = cells.find_where(cell => is_plain_ph(heading_in(cell))) else first_ph
  bars_stand_ins =
    cells.any(cell => is_stand_in(cell)) and cells.any(cell => is_ruled_out_volume(cell))
  var first: Columns? = none
  for volume, cell in cells {
    if bars_stand_ins and is_stand_in(cell) { continue }
    heading = heading_in(cell)
    unit = volume_unit_of(heading) else continue
    words = words_of(heading)
    is_unit_in_heading = not units_in(words).is_empty()
    columns = Columns { volume, ph, count: cells.size, unit, is_unit_in_heading }
    if words.has("added") { return columns }
    if first is none { first = columns }
  }

  first
}

// Returns the unit that the row has in the volumes' column, if it has nothing else there.
pub fn Columns.unit_under_volume(self, cells: [Text]) -> VolumeUnit? {
  [word] = words_of(heading_in(try cells.get(@volume))) else return none
  unit_called(word)
}

// Returns the volumes' unit if this is a row of units, such as "[mL],[pH]", that agrees with the
// heading.
pub fn Columns.unit_in_row(self, cells: [Text]) -> VolumeUnit? {
  unit = try @unit_under_volume(cells)
  if @is_unit_in_heading and unit != @unit { return none }
  under_ph = words_of(heading_in(cells.get(@ph) else ""))
  if under_ph.all(word => word is "ph" | "unit" | "units") { unit } else { none }
}

// Whether this is a row of units, under headings that make the volumes' column a stand-in for one
// that's ruled out. "drops,mL,pH" doesn't show that by itself.
pub fn Columns.stands_in_under(self, above: [Text], cells: [Text]) -> Bool {
  if @unit_under_volume(cells) is none or not is_stand_in(above.get(@volume) else "") {
    return false
  }

  for at, heading in above {
    if at == @volume or at == @ph { continue }
    with_unit = "{heading} ({cells.get(at) else ""})"
    if is_ruled_out_volume(heading) or is_ruled_out_volume(with_unit) { return true }
  }

  false
}

// A total may include the sample, and a burette needn't start at 0.
fn is_stand_in(cell: Str) -> Bool {
  heading = normalized(cell)
  (heading.contains("total") or heading.contains("buret")) and not heading.contains("added")
}

// Whether this may head the titrant's volume, but doesn't fit for its unit, a scale or a word.
fn is_ruled_out_volume(cell: Str) -> Bool {
  heading = heading_in(cell)
  if volume_unit_of(heading) is not none { return false }

  // The only unit may be that of an uncertainty, so it's looked for in the whole cell.
  has_unit = has_unit_of_volume(words_of(normalized(cell)), has_scale(heading))
  words = words_of(heading)
  if is_other_quantity(heading, words) { return false }
  if names_volume(words) { not is_volts(words) } else { has_unit }
}

const volt_words = [
  "mv", "μv", "uv", "volt", "millivolt", "voltage", "potential", "emf", "electrode", "vs",
]

// Whether the V that begins a heading is a voltage, as in "V (mV)" or "V/V".
fn is_volts(words: [Text]) -> Bool {
  not words.any(word => volume_words.has(word) or is_any_unit(word))
    and (words.count(word => word == "v") > 1
      or words.any(word => volt_words.has(word) or volt_words.has(word.trim_suffix("s"))))
}

// An L turns up in much else, and so do words such as "count", so those need more to go on.
fn has_unit_of_volume(words: [Text], is_scaled: Bool) -> Bool {
  is_of_titrant = words.any(word => names_titrant(word))
  for at, word in words {
    before = words.get(at - 1) else ""
    if is_amount_of_matter(before) or before == "per" or word.starts_with("gram") { continue }
    is_volume = match unit_called(word) {
      some(:liters) => is_scaled or names_titrant(before) or (at > 0 and is_digits(before))
      some(_) => true
      none => is_of_titrant and is_any_unit(word)
    }

    if is_volume { return true }
  }

  false
}

fn names_titrant(word: Str) -> Bool { word == "added" or ends_titrant_name(word) }

fn is_ph(heading: Str) -> Bool {
  words = words_of(heading)
  words.has("ph")
    and not names_volume(words)
    and units_in(words).is_empty()
    and not is_change(heading, words)
}

fn is_plain_ph(heading: Str) -> Bool {
  words = words_of(heading)
  not words.is_empty() and words.all(word => word == "ph")
}

// After the name of another quantity, as in "Potential V", a V is volts.
fn names_volume(words: [Text]) -> Bool {
  words.any(word => volume_words.has(word))
    or words.find("v") is some(at) and words[..at].all(word => describes_titrant(word))
}

// A "?v" has lost its delta to an encoding that lacks one.
const change_words = [
  "d", "dv", "dph", "dvol", "?v", "change", "changes", "diff", "difference", "increase", "decrease",
  "incr", "rise", "shift", "step", "slope", "gradient", "rate", "flow", "flowrate", "speed",
  "drift",
]

// The last two are UTF-8's Δ and ∆ in a file that was read as Latin-1.
const change_prefixes = ["δ", "delta", "deriv", "increment", "î\u{94}", "â\u{88}\u{86}"]

// Whether this heads a change, a slope or a rate, and so isn't the running measurement.
fn is_change(heading: Str, words: [Text]) -> Bool {
  for at, word in words {
    if change_words.has(word) or change_prefixes.any(it => word.starts_with(it)) { return true }

    // This is a rate such as "mL min-1".
    if time_units.has(word) and words.get(at + 1) == "1" and not ends_in_amount(words[..at]) {
      return true
    }
  }

  is_divided(heading.replace("per ", "/").replace("per_", "/"))
}

const divisor_words = ["t", "dt", "time", "v", "drop", "dose", "addition", "reading"]

// Whether a slash divides the column's quantity by time or by dose, as in "mL/30 s".
fn is_divided(heading: Str) -> Bool {
  var above: Str = ""
  for below in heading.split('/') {
    if words_of(below).first_where(it => not is_digits(it)) is some(divisor)
        and (time_units.has(divisor) or divisor_words.has(divisor))
        and not above.is_empty()
        and not ends_in_amount(words_of(above.split_in(opening_brackets).last() else "")) {
      return true
    }

    above = below
  }

  false
}

// The rate in "NaOH at 2 mL/min" only describes the titrant.
fn ends_in_amount(words: [Text]) -> Bool { words is [.., amount, _] and is_digits(amount) }

// Whether this heads the sample's own volume, and not one that's added to it.
fn is_of_sample(words: [Text]) -> Bool {
  before = words[..(words.find("sample") else return false)]
  is_added_to_it = before.any(word => word is "to" | "into")
    or (before.has("added") and before.last() != "added" and before.last() != "of")
  not is_added_to_it and not words.has("titrant")
}

fn is_other_quantity(heading: Str, words: [Text]) -> Bool {
  words.has("ph") or is_change(heading, words) or is_of_sample(words)
}

// Returns none unless this is the heading of the volumes, and its unit is beyond doubt. A wrong
// guess would make every result 1,000 times too large or too small.
fn volume_unit_of(heading: Str) -> VolumeUnit? {
  words = words_of(heading)
  if is_other_quantity(heading, words) or has_scale(heading) { return none }

  bracketed = units_in_brackets(heading)
  if bracketed.first() is some(unit) {
    return if bracketed.all(other => other == unit) { unit } else { none }
  }

  if words.any(word => is_foreign_unit(word)) { return none }
  match units_in(words) {
    [] if names_volume(words) and has_no_unit(heading) and has_no_bare_unit(words) => :milliliters
    [(at, unit)] if is_own_unit(words, at, unit) => unit
    else => none
  }
}

// The units that have a pair of brackets to themselves.
fn units_in_brackets(heading: Str) -> List<VolumeUnit> {
  heading.split_in(opening_brackets)[1..].filter_map(rest => {
    [word] = words_of(rest.cut_in(closing_brackets).0) else return none
    unit_called(word)
  })
}

// Each word that's a unit, with its index. Those of concentrations such as "4 g/L" are left out.
fn units_in(words: [Text]) -> List<(Int, VolumeUnit)> {
  var found = List<(Int, VolumeUnit)>()
  for i, word in words {
    is_concentration = i > 0 and is_amount_of_matter(words[i - 1])
    if not is_concentration and unit_called(word) is some(unit) { found.push((i, unit)) }
  }

  found
}

// Whether the unit at `at` is the column's, and not part of "25 mL" or "mL/min". An L turns up in
// too much else, such as "moles/L" and "L-histidine", so it has to be placed as in "Volume in L".
fn is_own_unit(words: [Text], at: Int, unit: VolumeUnit) -> Bool {
  (before, after) = (words.get(at - 1), words.get(at + 1))
  if unit is :liters {
    after is none and (before is none or before == "in" or names_volume(words[at - 1..at]))
  } else {
    not (before is some(word) and (is_digits(word) or word == "per"))
      and not (after is some(word) and time_units.has(word))
  }
}

const unit_marks = ascii_set("([\{/,")

// Where a unit would stand, "V (0.1 M NaOH)" only describes the titrant. Any other word there may
// be a unit that isn't known, as in "V (drops)".
fn has_no_unit(heading: Str) -> Bool {
  marked = heading.replace(" in ", ",")
  words_of(marked.cut_in(unit_marks).1 else "").all(word => describes_titrant(word))
}

// A unit needs no mark before it, as in "Volume drops". So each word after "volume" has to be
// known, unless it's part of a name that follows "of".
fn has_no_bare_unit(words: [Text]) -> Bool {
  var is_after_volume = false, is_in_name = false
  for at, word in words {
    if is_garbled_liter(word) { return false }
    is_name_part = is_in_name and word.bytes.is_ascii() and not amount_units.has(word)
    is_amount = at > 0 and is_digits(words[at - 1]) and amount_units.has(word)
    if is_after_volume and not (is_known_word(word) or is_name_part or is_amount) { return false }
    is_after_volume = is_after_volume or word == "v" or volume_words.has(word)
    is_in_name = word == "of" or (is_in_name and not ends_titrant_name(word))
  }

  true
}

// Returns the cell as the functions above take it: `normalized`, and with no uncertainty or run's
// number. An uncertainty stays if it has the only unit, or "Volume (± 50 µL)" would be in mL.
fn heading_in(cell: Str) -> Text {
  text = normalized(cell)
  if not may_have_aside(text) { return text }
  whole = without_run_numbers(text)
  (rest, had_unit) = without_uncertainties(whole, word => is_any_unit(word))
  if had_unit and is_without_any_unit(rest) { whole } else { rest }
}

fn is_without_any_unit(heading: Str) -> Bool {
  words = words_of(heading)
  units_in(words).is_empty()
    and not words.any(word => is_foreign_unit(word))
    and has_no_unit(heading)
    and has_no_bare_unit(words)
}
