import ./columns { aside_texts, unit_words }

const two_columns = Columns { volume: 0, ph: 1, count: 2 }

test "a row of units has nothing else in the two columns" {
  expect unit_in_row(two_columns, ["[uL]", "[pH]"]) == :microliters
  expect unit_in_row(two_columns, ["5 mL", ""]) is none
    and unit_in_row(two_columns, ["mL", "7"]) is none
}

test "a row of units may have an uncertainty or a run's number too" {
  (aside, (word, unit)) = (each(aside_texts), each(unit_words))
  expect unit_in_row(two_columns, ["{word} {aside}", "pH ± 0.01"]) == unit
}
