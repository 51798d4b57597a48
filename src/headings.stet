// Recognizes the volume and pH columns of an export by their headings.
import unicode

pub table VolumeUnit | per_milliliter: F64 | spellings: List<Text> {
  microliters        | 1000.0              | ["ul", "µl", "μl", "microliters", "microlitres"]  // The micro sign, and mu.
  milliliters        | 1.0                 | ["ml", "cm3", "cm³", "cc", "milliliters", "millilitres"]
  liters             | 0.001               | ["l", "dm3", "dm³", "liters", "litres"]
}

// Columns are counted from 0, and `count` is how many the table has.
pub data Columns { volume: Size, ph: Size, count: Size, unit: VolumeUnit = :milliliters }

const volume_words = ["v", "vol", "volume", "volumen"]

// These mark a column such as "Volume increment" or "d pH", which isn't the running measurement.
const other_words = [
  "d", "dv", "dph", "δ", "δv", "δph", "delta", "derivative", "increment", "sample", "step",
]

// Returns none unless the row has a heading for each column. If several fit, the first is used.
pub fn find_columns(cells: [Text]) -> Columns? {
  headings = cells.map(cell => words_of(cell))
  ph = try headings.find_where(words => is_ph(words))
  volume = try headings.find_where(words => is_volume(words))
  Columns { volume, ph, count: cells.size, unit: unit_in(headings[volume]) else :milliliters }
}

// Returns the volumes' unit if this is a row of units, such as "[mL],[pH]".
pub fn Columns.unit_in_row(self, cells: [Text]) -> VolumeUnit? {
  under_volume = words_of(try cells.get(@volume))
  under_ph = words_of(cells.get(@ph) else "")
  if under_volume.size == 1 and under_ph.all(word => word == "ph") {
    unit_in(under_volume)
  } else {
    none
  }
}

fn is_ph(words: [Text]) -> Bool {
  words.has("ph") and not mentions_volume(words) and not is_other(words)
}

fn is_volume(words: [Text]) -> Bool {
  mentions_volume(words) and not words.has("ph") and not is_other(words)
}

fn mentions_volume(words: [Text]) -> Bool {
  unit_in(words) is not none or words.any(word => volume_words.has(word))
}

fn is_other(words: [Text]) -> Bool { words.any(word => other_words.has(word)) }

const amount_words = ["g", "mg", "ug", "µg", "μg", "kg", "eq", "meq"]
const time_words = ["s", "sec", "min", "h"]

// The units of a concentration or a rate don't count, as in "0.1 mol/L", "4 g/L" and "mL/min".
fn unit_in(words: [Text]) -> VolumeUnit? {
  for i, word in words {
    is_concentration = i > 0 and (words[i - 1].ends_with("mol") or amount_words.has(words[i - 1]))
    is_rate = words.get(i + 1) is some(next) and time_words.has(next)
    if is_concentration or is_rate { continue }
    for unit in VolumeUnit.all {
      if unit.spellings.has(word) { return unit }
    }
  }

  none
}

const word_breaks = ascii_set(" \t()[]\{}/,;:=_-.#*")

fn words_of(cell: Str) -> List<Text> {
  lower = unicode.lower(cell)
  var words = List<Text>()
  for word in lower.split_in(word_breaks) {
    if not word.is_empty() { words.push(word) }
  }

  words
}
