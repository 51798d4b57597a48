// Takes an uncertainty or a run's number out of a heading, since neither says what its column is.
// Its text has to be `normalized`.

// This is a quick test, since every line above a table is tried as headings.
pub fn may_have_aside(text: Str) -> Bool { text.has('#') or text.has('+') or text.contains("±") }

const digits = ascii_set("0123456789")

// Drops each "#10". The "run" of "Run #10" goes too, unless it begins the heading, since the V of
// "Run #10 (V)" is volts.
pub fn without_run_numbers(text: Str) -> Text {
  var kept = "", rest = text
  while rest.cut('#') is (before, some(after)) {
    if after_run_number(after.trim_start()) is some(later) {
      name = before.trim_end().trim_suffix("run").trim_suffix("trial")
      kept.add(if kept.is_empty() and name.is_empty() { "{before} " } else { "{name} " })
      rest = later
    } else {
      kept.add("{before}#")
      rest = after
    }
  }

  kept + rest
}

fn after_run_number(text: Str) -> Str? {
  rest = try after_number(text)
  is_whole = rest.size == text.trim_start_chars(digits).size
  if is_whole and rest.get(0) is not some('a'..='z') { rest } else { none }
}

// The last is UTF-8's ± in a file that was read as Latin-1.
const other_signs = ["+/-", "+-", "â±"]

const unit_ends = ascii_set(" \t()[]\{}/,;:")

// Drops each "± 0.05", with any percent sign or unit after it. Also returns whether one had a unit.
pub fn without_uncertainties(text: Str, is_unit: fn(Str) -> Bool) -> (Text, Bool) {
  var signed = Text(text)
  for sign in other_signs { signed = signed.replace(sign, "±") }
  parts = signed.split_text("±")
  var kept = Text(parts[0]), has_unit = false
  for part in parts[1..] {
    if after_number(part.trim_start()) is some(after) {
      var rest = after.trim_start().trim_prefix("%")
      word = rest.cut_in(unit_ends).0
      if is_unit(word) { (rest, has_unit) = (rest[word.size..], true) }
      kept.add(" {rest}")
    } else {
      kept.add("±{part}")
    }
  }

  (kept, has_unit)
}

const digits_and_marks = ascii_set("0123456789.,")
const exponent_signs = ascii_set("^-+")
const superscripts = ["²", "⁴", "⁵", "⁶"]

// What follows the number that `text` begins with, such as "0,05", ".5", "5e-2" or "10^-3".
fn after_number(text: Str) -> Str? {
  number = text[..text.bytes.skip(0, digits_and_marks)].trim_end_chars(ascii_set(".,"))
  if number.is_empty() { return none }
  rest = text[number.size..]
  if rest.strip_prefix("e") is some(exponent) { return after_exponent(exponent) else rest }
  if number == "10" { after_exponent(rest) else rest } else { rest }
}

fn after_exponent(text: Str) -> Str? {
  unsigned = text.trim_start_chars(exponent_signs)
  if unsigned.get(0) is some('0'..='9') { return unsigned.trim_start_chars(digits) }
  unsigned.strip_prefix(try superscripts.first_where(it => unsigned.starts_with(it)))
}
