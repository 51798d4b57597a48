// Gives a heading's text one spelling, and cuts it into words.
import unicode

// Returns the cell in lower case, with ordinary spaces, brackets and letters for their variants.
pub fn normalized(cell: Str) -> Text {
  if cell.bytes.is_ascii() { return cell.lower_ascii() }

  var text = ""
  for character in unicode.lower(cell).chars {
    match character {
      '\u{a0}' | '\u{2000}'..='\u{200a}' | '\u{202f}' | '\u{3000}' => text.add(" ")
      '\u{ff01}'..='\u{ff5e}' | '₀'..='₉' | 'ℓ' | '㎕'..='㎖' | '㎤' =>
        text.add(unicode.nfkc("{character}"))
      'µ' => text.add("μ")
      '∆' => text.add("δ")  // The increment sign looks like a capital delta.
      '−' | '⁻' => text.add("-")
      '¹' => text.add("1")
      '³' => text.add("^3")
      else => text.push_char(character)
    }
  }

  text
}

pub const opening_brackets = ascii_set("([\{")
pub const closing_brackets = ascii_set(")]}")
const word_breaks = ascii_set(" \t()[]\{}/,;:=_-.#*")

pub fn words_of(text: Str) -> List<Text> {
  var words = List<Text>()
  for word in text.split_in(word_breaks) {
    if not word.is_empty() { words.push(word) }
  }

  words
}

// A decimal mark ends a word, so "0.1" is two of these.
pub fn is_digits(word: Str) -> Bool { word.bytes.all(byte => byte.is_digit()) }
