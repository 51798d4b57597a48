fn points(export: [u8]) -> List<(Int, Volume, Ph)> {
  readings_in(export).map(reading => (reading.row, reading.volume, reading.ph))
}

test "a table is read with any common separator and line ending" {
  export = each(
    "volume,pH\n0,2.9\n1.5,3.25\n",
    "\u{feff}volume,pH\r\n0,2.9\r\n1.5,3.25",
    "V\tpH\t\r0\t2.9\t\r1.5\t3.25\t\r",
    "Volume, mL;pH\n0;2,9\n1,5;3,25\n;\n",
    "\"V\",\"pH\"\n\"0\",\"2,9\"\n\"1,5\",\"3,25\"\n",
    "Time, pH, Volume (uL), T\n0, 2.9, 0, 25\n8, 3.25, 1.5e3\n",
    "\n0,2.9\n1.5,3.25\n",
  )

  expect points(export) == [(2, 0, 2.9), (3, 1.5, 3.25)]
}

test "rows are counted from the top of the file, with its remarks, units and blank lines" {
  export = """
    Titrator "A
    Stop volume; stop pH
    Stop volume,30,Stop pH,12

    V,pH
    [L],
    0,2.9

    0.0015,3.25
    """
  expect points(export) == [(7, 0, 2.9), (9, 1.5, 3.25)]
}

expect points("Increment,Volume,pH,Remark\nmL,mL,pH\n0.5,1,7,ok\n") == [(3, 1, 7)]

test "UTF-16 and Latin-1 are read" {
  var utf16 = List<u8>()
  for unit in "\u{feff}V (µL)\tpH\r\n500\t7\r\n".to_utf16() { utf16.put_le16(unit) }
  expect points(utf16) == [(2, 0.5, 7)]
  expect points(concat(["V (", [0xB5], "L),pH\n500,7\n"])) == [(2, 0.5, 7)]
}

test "extra decimal places are rounded" {
  expect points("V,pH\n0.30000000000000004,6.99999\n") == [(2, 0.3, 7)]
}

test "a row that isn't a reading is reported, and never skipped" {
  bad = each(
    "1,",
    ",3",
    "x,3",
    "1,NaN",
    "-1,3",
    "10001,3",
    "1,250",
    "1e999,3",
    "1,5,3,2",
    "\"1,3",
    "End",
  )
  expect points("V,pH\n{bad}\n2,4\n{bad}\n") fails :unreadable([2, 4])
  expect points("V,pH\n{bad}\n") fails :unreadable([2])
}

test "a second table isn't joined to the first, or read in its place" {
  expect points("V,pH\n0,2\n1,3\nV,pH\n2,4\n") fails :unreadable([4])
  expect points("V,pH\n0,2\nuL,\n2000,4\n") fails :unreadable([3])
}

test "a second row of units doesn't overrule the first" {
  expect points("V,pH\nuL,\nL,\n1,2\n2,3\n") fails :unreadable([3])
}

test "columns aren't guessed" {
  export = each("", "V,mV\n0,250\n", "a,b\n0,2\n1,3\n", "1,0,2\n2,1,3\n", "0,2x\n1,3\n2,4\n")
  expect points(export) fails :no_table
}

test "written readings are read back exactly" (written: List<(Volume, Ph)>, is_german: Bool) {
  var export = "Volume,pH\n", expected = List<(Int, Volume, Ph)>()
  for i, (volume, ph) in written {
    export.add("{volume},{ph}\n")
    expected.push((i + 2, volume, ph))
  }

  if is_german { export = export.replace(",", ";").replace(".", ",") }
  expect points(export) == expected
}

test "no bytes cause a panic" (start: List<u8>, rest: List<u8>) {
  _ = readings_in(concat([start, "\nV,pH\n0,1\n", rest])) catch _ { [] }
}

type Line = reading(Volume, Ph) | blank | empty_cells | remark | half_written(Volume)
type Encoding = utf8 | utf8_with_mark | utf16

fn encoded(text: Str, encoding: Encoding) -> List<u8> {
  match encoding {
    :utf8 => copy text.bytes
    :utf8_with_mark => concat(["\u{feff}", text])
    :utf16 => "\u{feff}{text}".to_utf16().flat_map(unit => [u8.wrap(unit), u8(unit >> 8)])
  }
}

// The proofs stop at how lines and cells are split, and would let every export be refused.
test "any table's readings or unreadable rows are found on their lines" (
  lines: List<Line>,
  encoding: Encoding,
) {
  (separator, ending) = each((",", "\n"), (";", "\r\n"), ("\t", "\r"))
  var rows: List<Text> = ["Sample 7", "", "pH{separator}T{separator}V"]
  var expected = List<(Int, Volume, Ph)>(), unreadable = List<Int>()
  for line in lines {
    rows.push(match line {
      :reading(volume, ph) => "{ph}{separator}25{separator}{volume}"
      :blank => " "
      :empty_cells => "{separator}{separator}"
      :remark => "paused"
      :half_written(volume) => "{separator}25{separator}{volume}"
    })

    if line is :reading(volume, ph) { expected.push((rows.size, volume, ph)) }
    if line is :remark | :half_written(_) { unreadable.push(rows.size) }
  }

  export = encoded(rows.join(ending), encoding)
  if unreadable.is_empty() {
    expect points(export) == expected
  } else {
    expect points(export) fails :unreadable(reported) and reported == unreadable
  }
}

test "a heading's volumes are read in the unit that it names" {
  expect points("Volume of L-ascorbic acid (mL),pH\n2,7\n") == [(2, 2, 7)]
  expect points("NaOH 0.1 moles/L (mL),pH\n2,7\n") == [(2, 2, 7)]
  expect points("Volume (microliter),pH\n2,7\n") == [(2, 0.002, 7)]
  expect points("V (dm^3),pH\n2,7\n") == [(2, 2_000, 7)]
}

test "a unit that isn't known isn't taken for mL" {
  expect points("Volume (drops),pH\n2,7\n") fails :no_table

  // A µ is lost like this when a sheet is saved in an encoding that lacks it, or in a DOS one.
  expect points("V (?L),pH\n2,7\n") fails :no_table
  expect points(concat(["V (", [0xE6], "L),pH\n2,7\n"])) fails :no_table
}

test "volts and increments aren't read as the volume" {
  other = each("E (V)", "potential_V", "∆V (mL)")
  expect points("{other},Volume (mL),pH\n0.01,0,6.9\n0.2,3,3.6\n") == [(2, 0, 6.9), (3, 3, 3.6)]
}

test "an increment isn't read as the volume, though a remark in Latin-1 garbles its delta" {
  headings = "{each("Δ", "∆")}V (mL),Volume (mL),pH"
  expect points(concat(["25 ", [0xB0], "C\n{headings}\n0.5,3,7\n"])) == [(3, 3, 7)]
}

test "a table isn't passed over for a later one with another separator" {
  expect points("V,pH\n0,2\n2,3\n1,4\nV;pH\n10;7\n11;8\n") fails :unreadable([5, 6, 7])
  expect points("V,pH\n0,2\n1,3\nEnd volume\tEnd pH\n") fails :unreadable([4])
}

test "a row of units isn't taken for new headings" {
  expect points("V,pH\nuL,pH\nL,pH\n1,2\n2,3\n") fails :unreadable([3])
  expect points("Increment,Volume,pH\nmL,mL,pH units\n1,2,3\n") == [(3, 2, 3)]
}

test "a row of units doesn't overrule the heading's unit" {
  expect points("V (mL),pH\nL,\n1,2\n2,3\n") fails :unreadable([2])
}

test "volumes are read only in a unit that the whole header agrees on" {
  units = [("mL", 2.0), ("uL", 0.002), ("L", 2_000.0)]
  under_ph = each("", "pH", "[pH units]", "25 °C pH")
  var header: List<Text> = ["Increment,Volume,pH"], stated = List<F64>()
  for row in 0..3 {
    // Each of the three rows may state a unit. Under the headings, one that doesn't is left out.
    (name, milliliters) = units.get(each(0..=3)) else continue
    stated.push(milliliters)
    if row == 0 {
      header[0] = "Increment,Volume ({name}),pH"
    } else {
      header.push("{name},{name},{under_ph}")
    }
  }

  found = points("{header.join("\n")}\n1,2,7\n") catch _ {
    expect header.size == 3
      or stated.min() != stated.max()
      or (header.size == 2 and under_ph == "25 °C pH")
    return
  }

  expect found.size == 1 and stated.all(milliliters => F64(found[0].1) == milliliters)
}

test "a thousands separator isn't read as a decimal mark, where the pH shows that it's none" {
  expect points("V (uL)\tpH\n0\t2.9\n1,000\t3.5\n2,000\t4.1\n") fails :unreadable([3, 4])
  expect points("V (uL);pH\n0;2,9\n1.000;3,5\n2.000;4,1\n") fails :unreadable([3, 4])
}

test "grouped microliters are read as they were meant, or not at all" (
  microliters: u16,
  ph: Ph,
  is_german: Bool,
) {
  (mark, groups) = if is_german { (",", ".") } else { (".", ",") }
  volume = Int(microliters).with_commas().replace(",", each(groups, " ", "'"))
  found = points("V (uL)\tpH\n{volume}\t{ph.text().replace(".", mark)}\n") catch _ {
    expect microliters >= 1_000
    return
  }

  expect found == [(2, Milliliters.units(1_000 * Int(microliters)), ph)]
}

test "a row of units doesn't let a total stand in for a volume that's ruled out" {
  total = each("Total volume", "Burette reading (mL)")
  (volume, unit) =
    each(("Volume drops", "drops"), ("V/10⁻³ mL", ""), ("Volume", "10⁻³ mL"), ("NaOH", "[drops]"))

  expect points("{volume},{total},pH\n{unit},mL,pH\n20,51,7\n") fails :no_table
  expect points("{total},{volume},pH\nmL,{unit},\n51,20,7\n") fails :no_table
}

test "a total over a row of units is read if no volume is ruled out" {
  (other, unit) = each(("Potential", "V"), ("V", "mV"), ("Sample volume", "oz"), ("Time", "s"))
  expect points("{other},Total volume,pH\n{unit},mL,pH\n20,51,7\n") == [(3, 51, 7)]
  expect points("Burette volume: 50 mL\nmL,pH\n1,7\n") == [(3, 1, 7)]
}
