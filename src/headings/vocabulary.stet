// What a heading's single words say about units and the titrant. Every word here is spelled as
// `normalized` writes it, so each μ is a mu.
import ./spelling { is_digits }

pub table VolumeUnit | per_milliliter: F64 | symbols: List<Text>                | prefix: Str {
  microliters        | 1000.0              | ["ul", "μl", "mcl", "mm3", "mm^3"] | "micro"
  milliliters        | 1.0                 | ["ml", "mls", "cc", "cm3", "cm^3"] | "milli"
  liters             | 0.001               | ["l", "dm3", "dm^3"]               | ""
}

pub fn unit_called(word: Str) -> VolumeUnit? {
  for unit in VolumeUnit.all {
    is_spelled_out = word.strip_prefix(unit.prefix) is some("liter" | "liters" | "litre" | "litres")
    if is_spelled_out or unit.symbols.has(word) { return unit }
  }

  none
}

// These units can't be converted, so they rule a heading out wherever they stand.
const foreign_units = [
  "drop", "droplet", "gtt", "tropfen", "pulse", "count", "tick", "step", "turn", "oz", "gal", "m3",
  "m^3", "in3", "ft3", "gram",
]

pub fn is_foreign_unit(word: Str) -> Bool { foreign_units.has(word.trim_suffix("s")) }

// Such as "nL", or a "µL" that was read in the wrong encoding. A lone L is a concentration's.
pub fn is_garbled_liter(word: Str) -> Bool {
  word.size > 1 and word.ends_with("l") and word.bytes.count(byte => byte.is_letter()) <= 2
}

// Whether the word is a unit of titrant, even one that can't be converted.
pub fn is_any_unit(word: Str) -> Bool {
  unit_called(word) is not none or is_foreign_unit(word) or is_garbled_liter(word)
}

// A number that stands before one of these is a size or a concentration, as in "500 µL" or
// "10^-3 M", where it would otherwise be a scale. They're fewer than the units above, and each
// that's added lets more numbers pass. The search for scales cuts at digits, so it meets cm³ as
// "cm".
pub const size_units = ["ml", "μl", "ul", "l", "cm", "cc"]
pub const concentration_units = ["m", "mm", "n", "mol", "mmol", "%"]

// Masses and equivalents.
pub const amount_units = ["g", "mg", "ug", "μg", "kg", "eq", "meq"]

pub fn is_amount_of_matter(word: Str) -> Bool { word.ends_with("mol") or amount_units.has(word) }

pub const time_units = [
  "ms", "s", "sec", "second", "seconds", "min", "mins", "minute", "minutes", "h", "hr", "hrs",
  "hour", "hours",
]

pub const volume_words = ["vol", "volume", "volumen"]

// The words below are no units, and each is in just one list. All of them may follow "volume", and
// the lists differ in what else their words may do.

// These may stand where a unit would, as in "V (NaOH)", and end a name, as in "of acetic acid".
const common_titrants = ["titrant", "acid", "base", "naoh", "koh", "hcl"]

// These may stand where a unit would, as in "V (0.1 M added)", but end no name.
const titrant_details = ["h2so4", "hno3", "added", "total", "of", "m", "n", "mol", "l"]

// These end a name, as in "of sodium hydroxide", but may not stand where a unit would.
const name_endings = ["hydroxide", "solution"]

// These do neither.
const other_known_words = [
  "edta", "ammonia", "alkali", "reagent", "standard", "burette", "buret", "reading", "titration",
  "titr", "cumulative", "tot", "net", "actual", "value", "so", "far", "run", "trial", "sample",
  "flask", "to", "into", "from", "the", "a", "b", "t",
]

// No unit ends as "dispensed" does, or as a chemical's name does.
const known_suffixes = ["ed", "ate", "ide", "ine", "ic", "ium"]

// Whether the word may stand where a unit would.
pub fn describes_titrant(word: Str) -> Bool {
  is_digits(word) or common_titrants.has(word) or titrant_details.has(word)
}

pub fn ends_titrant_name(word: Str) -> Bool { common_titrants.has(word) or name_endings.has(word) }

// Whether the word may follow "volume".
pub fn is_known_word(word: Str) -> Bool {
  // A word with a digit is a formula or a concentration, as in "AgNO3" or "1M".
  is_formula = word.bytes.any(byte => byte.is_digit())
    and word.bytes.all(byte => byte.is_digit() or byte.is_letter())
  describes_titrant(word)
    or name_endings.has(word)
    or other_known_words.has(word)
    or known_suffixes.any(it => word.ends_with(it))
    or is_formula
}
