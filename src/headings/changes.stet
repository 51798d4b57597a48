// Recognizes the heading of a change, a slope or a rate, such as "ΔpH" or "Flow (mL/min)".
import ./heading { Heading }
import ./spelling { is_digits, opening_brackets, words_of }
import ./vocabulary { time_units }

// A "?v" has lost its delta to an encoding that lacks one.
const change_words = [
  "d", "dv", "dph", "dvol", "?v", "change", "changes", "diff", "difference", "increase", "decrease",
  "incr", "rise", "shift", "step", "slope", "gradient", "rate", "flow", "flowrate", "speed",
  "drift",
]

// The last two are UTF-8's Δ and ∆ in a file that was read as Latin-1.
const change_prefixes = ["δ", "delta", "deriv", "increment", "î\u{94}", "â\u{88}\u{86}"]

// Whether this heads a change, a slope or a rate, and so isn't the running measurement.
pub fn is_change(heading: Heading) -> Bool {
  words = heading.words
  for at, word in words {
    if change_words.has(word) or change_prefixes.any(it => word.starts_with(it)) { return true }

    // This is a rate such as "mL min-1".
    if time_units.has(word) and words.get(at + 1) == "1" and not ends_in_amount(words[..at]) {
      return true
    }
  }

  is_divided(heading)
}

const divisor_words = ["t", "dt", "time", "v", "drop", "dose", "addition", "reading"]

// Whether a slash or a "per" divides the column's quantity by time or by dose, as in "mL/30 s".
fn is_divided(heading: Heading) -> Bool {
  slashed = heading.text.replace("per ", "/").replace("per_", "/")
  var above: Str = ""
  for below in slashed.split('/') {
    if words_of(below).first_where(it => not is_digits(it)) is some(divisor)
        and (time_units.has(divisor) or divisor_words.has(divisor))
        and not above.is_empty()
        and not ends_in_amount(words_of(above.split_in(opening_brackets).last() else "")) {
      return true
    }

    above = below
  }

  false
}

// The rate in "NaOH at 2 mL/min" only describes the titrant.
fn ends_in_amount(words: [Text]) -> Bool { words is [.., amount, _] and is_digits(amount) }
