// Recognizes a scale factor in a volume's heading, as in "V/10^-3 mL" or "V (mL) x 1000". Some
// writers mean that the numbers were multiplied by it, and some that they should be, so it can't be
// applied. Other numbers are harmless, as in "Volume 2" or "0.1 M NaOH".
import unicode
import ./heading { Heading }
import ./vocabulary { concentration_units, size_units, volume_words }

const scale_words = ["tenth", "hundred", "thousand", "million", "scaled"]

pub fn has_scale(heading: Heading) -> Bool {
  if scale_words.any(word => heading.text.contains(word)) { return true }
  tokens = tokens_of(heading.text)
  for at, token in tokens {
    if is_numeral(token) and is_factor(tokens[..at], token, tokens[at + 1..]) { return true }
  }

  false
}

// An "e" is that of an exponent.
const times_signs = ["x", "×", "*", "·", "⋅", "÷", "e", "xe", "times", "by", "factor", "scale"]

// A power of ten takes up to this many tokens after its first, as in "2 x 10^-3".
const longest_power = 3

fn is_factor(earlier: [Str], number: Str, later: [Str]) -> Bool {
  unit = later.first_items(longest_power + 1)
    .first_where(it => not is_numeral(it) and not times_signs.has(it))
  if unit is some(word) and concentration_units.has(word) { return false }

  (before, after) = (earlier.last() else "", later.first() else "")
  if times_signs.has(before) or times_signs.has(after) { return true }
  if number == "10" and is_numeral(after) { return true }
  if earlier is [.., divided, "/"] and not is_name(divided) and not is_numeral(divided) {
    return true
  }

  // What's left is harmless if it's short, or is part of a name or a size, as in "Run 10".
  (number == "10" or number.size > 2)
    and not is_name(before)
    and not is_name(after)
    and not size_units.has(after)
}

// These belong to the volume's own heading, so a number beside one is no part of a name.
const measure_words = ["v", "added", "in", "of"]

fn is_name(token: Str) -> Bool {
  token.get(0) is some('a'..='z')
    and not volume_words.has(token)
    and not measure_words.has(token)
    and not size_units.has(token)
}

// A token is a whole numeral, with any decimal marks, as in "0.05".
fn is_numeral(token: Str) -> Bool { token.get(0) is some('0'..='9') }

// Splits a heading into numbers, words and single symbols, without spaces or an exponent's signs.
fn tokens_of(text: Str) -> List<Str> {
  var tokens = List<Str>(), last = Kind.gap, start = 0
  for (at, character) in unicode.char_indices(text) {
    kind = kind_of(character, last)
    if kind == last and kind is not :symbol { continue }
    if last is not :gap { tokens.push(text[start..at]) }
    (start, last) = (at, kind)
  }

  if last is not :gap { tokens.push(text[start..]) }
  tokens
}

type Kind = number | word | symbol | gap

table kind_of(character: Char, last: Kind) -> Kind {
  '0'..='9'        | _                               => :number
  '.' or ','       | :number                         => :number
  'a'..='z' or 'μ' | _                               => :word
  ' ' or '\t' or '_' or '=' or '^' or '-' or '+' | _ => :gap
  _                | _                               => :symbol
}
