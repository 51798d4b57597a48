// A cell of a header, read once into the shape that the rest of this folder asks about.
import ./asides { may_have_aside, without_run_numbers, without_uncertainties }
import ./spelling { closing_brackets, is_digits, normalized, opening_brackets, words_of }
import ./vocabulary {
  amount_units, describes_titrant, ends_titrant_name, is_amount_of_matter, is_any_unit,
  is_foreign_unit, is_garbled_liter, is_known_word, unit_called, volume_words, VolumeUnit,
}

pub type Heading {
  pub readonly text: Text,         // This is `normalized`, and has no uncertainty or run's number.
  pub readonly words: List<Text>,  // These are the text's.
  whole: Text? = none,             // The text before those were taken out, if it may have had any.
}

pub fn Heading.new(cell: Str) -> Heading {
  whole = normalized(cell)
  if not may_have_aside(whole) { return Heading { words: words_of(whole), text: whole } }

  unnumbered = without_run_numbers(whole)
  (rest, had_unit) = without_uncertainties(unnumbered, word => is_any_unit(word))
  heading = Heading { words: words_of(rest), text: rest, whole }

  // An uncertainty stays if it has the only unit, or "Volume (± 50 µL)" would be in mL.
  if not had_unit or heading.may_give_unit() { return heading }
  Heading { words: words_of(unnumbered), text: unnumbered, whole: heading.whole }
}

// A unit in the row under a heading means what it would in brackets after it.
pub fn Heading.over_unit(cell: Str, unit: Str) -> Heading { Heading("{cell} ({unit})") }

// The text with any uncertainty or run's number still in it.
pub fn Heading.with_asides(self) -> Str {
  if @whole is some(whole) { whole } else { @text }
}

// Each word that's a unit, with its index. Those of concentrations such as "4 g/L" are left out.
pub fn Heading.units(self) -> List<(Int, VolumeUnit)> {
  var found = List<(Int, VolumeUnit)>()
  for i, word in @words {
    is_concentration = i > 0 and is_amount_of_matter(@words[i - 1])
    if not is_concentration and unit_called(word) is some(unit) { found.push((i, unit)) }
  }

  found
}

// The units that have a pair of brackets to themselves.
pub fn Heading.units_in_brackets(self) -> List<VolumeUnit> {
  @text.split_in(opening_brackets)[1..].filter_map(rest => {
    [word] = words_of(rest.cut_in(closing_brackets).0) else return none
    unit_called(word)
  })
}

pub fn Heading.has_foreign_unit(self) -> Bool { @words.any(word => is_foreign_unit(word)) }

fn Heading.may_give_unit(self) -> Bool {
  not @units().is_empty() or @has_foreign_unit() or @may_give_unknown_unit()
}

pub fn Heading.may_give_unknown_unit(self) -> Bool {
  @has_unknown_word_after_mark()
    or @words.any(word => is_garbled_liter(word))
    or @has_unknown_word_after_volume()
}

const unit_marks = ascii_set("([\{/,")

// Where a unit would stand, "V (0.1 M NaOH)" only describes the titrant. Any other word there may
// be a unit, as in "V (drops)".
fn Heading.has_unknown_word_after_mark(self) -> Bool {
  marked = @text.replace(" in ", ",")
  words_of(marked.cut_in(unit_marks).1 else "").any(word => not describes_titrant(word))
}

// A unit needs no mark before it, as in "Volume drops". So each word after "volume" has to be
// known, unless it's part of a name that follows "of".
fn Heading.has_unknown_word_after_volume(self) -> Bool {
  var is_after_volume = false, is_in_name = false
  for at, word in @words {
    is_name_part = is_in_name and word.bytes.is_ascii() and not amount_units.has(word)
    is_amount = at > 0 and is_digits(@words[at - 1]) and amount_units.has(word)
    if is_after_volume and not (is_known_word(word) or is_name_part or is_amount) { return true }
    is_after_volume = is_after_volume or word == "v" or volume_words.has(word)
    is_in_name = word == "of" or (is_in_name and not ends_titrant_name(word))
  }

  false
}
