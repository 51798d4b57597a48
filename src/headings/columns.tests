test "common headings are recognized, with their units" {
  unitless = Columns { volume: 0, ph: 1, count: 2 }
  for heading in ["V", "Volume", "vol."] { expect find_columns([heading, "pH"]) == unitless }
  for heading in ["V/mL", "volume_ml", "NaOH added (cm³)", "0.1 mol/L NaOH [mL]"] {
    expect find_columns([heading, "pH"]) == Columns { ..unitless, is_unit_in_heading: true }
  }

  expect find_columns(["Measured value [pH]", "Volume (µL)"])
    == Columns { volume: 1, ph: 0, count: 2, unit: :microliters, is_unit_in_heading: true }
  expect find_columns(["V (L)", "PH"])?.unit == :liters
}

test "derivatives, increments and rates aren't taken for the measurements" {
  for other in [
    "dpH/dV", "pH/mL", "ΔpH", "delta pH", "dV (mL)", "ΔV (mL)", "Volume increment", "Rate (mL/min)",
  ] {
    expect find_columns([other, "Volume", "pH"]) == Columns { volume: 1, ph: 2, count: 3 }
  }
}

test "the liters of a concentration or a rate aren't the volume's unit" {
  per_liter = each("mol/L", "g/L", "mg/L", "g/dm3", "eq/L", "meq/L", "g L-1", "L/h", "L/sec")
  expect find_columns(["NaOH, 4 {per_liter} (mL)", "pH"])?.unit == :milliliters
  expect find_columns(["Titrant ({per_liter})", "Volume", "pH"])?.volume == 1
}

expect find_columns(["Volume", "mV"]) is none
expect find_columns(["Time", "pH"]) is none

// Words about the titrant or the sample, many of which look like a unit.
const descriptions = [
  "NaOH",
  "of 0.1 M HCl",
  "of L-ascorbic acid",
  "(L-histidine)",
  "0.1 mol/L",
  "(0.1 moles/L)",
  "0.1 M/L",
  "0.1 mol per liter",
  "2 equiv/dm3",
  "into 25 mL of acid",
  "(from a 500 µL syringe)",
  "of H-form resin",
  "at 2 mL/min",
]

// None stands for a unit that can't be converted.
pub const unit_words: List<(Text, VolumeUnit?)> = [
  ("mL", :milliliters),
  ("cm^3", :milliliters),
  ("millilitre", :milliliters),
  ("µL", :microliters),
  ("microliter", :microliters),
  ("mm3", :microliters),
  ("L", :liters),
  ("Liter", :liters),
  ("dm^3", :liters),
  ("drops", none),
  ("nL", none),
  ("?L", none),
  ("g", none),
  ("10^-3 L", none),
  ("Tropfen", none),
]

test "whatever else a heading says, it gives its own unit or is refused" {
  description = each(descriptions)
  (word, unit) = each(unit_words)
  for heading in ["Volume {description} ({word})", "V [{word}] {description}"] {
    expect find_columns([heading, "pH"])?.unit == unit
  }

  // Without brackets, it may be unclear which of the words is the unit.
  for mark in ["/", " / ", ", ", " in "] {
    expect find_columns(["Volume{mark}{word}", "pH"])?.unit == unit
    found = find_columns(["Volume {description}{mark}{word}", "pH"])
    expect found is none or found?.unit == unit
  }
}

test "a volume with no unit is in mL, though its heading describes the titrant" {
  heading = each(
    "V(NaOH)",
    "Volume dispensed",
    "Volume of sodium hydroxide",
    "Volume (0.1 M HCl)",
    "Volume of 0.1 mol/L NaOH",
    "Volume, total",
  )

  expect find_columns([heading, "pH"])?.unit == :milliliters
}

// None of these is the running volume or pH, though each has a word of their headings.
const other_columns = [
  "E (V)",
  "U/V",
  "Potential [V]",
  "signal_v",
  "Voltage, V",
  "V (mV)",
  "V (V)",
  "∆V (mL)",
  "∆ V",
  "∆ pH",
  "ΔV (mL)",
  "dV/dt (mL/min)",
  "Volume rate (mL/min)",
  "Titrant (moles/L)",
  "Sample (mL)",
]

test "another column is never taken for a measurement, wherever it stands" {
  (other, at) = (each(other_columns), each(0..=2))
  volume = each("V", "V NaOH", "Titrant V", "Volume (mL)")
  var cells: List<Text> = [volume, "pH"]
  cells.insert(at, other)
  expect find_columns(cells) is some(found)
    and cells[found.volume] == volume
    and cells[found.ph] == "pH"
  expect find_columns([other, "pH"]) is none and find_columns([volume, other]) is none
}

// Ways to head a quantity's change, slope or rate, where X is the quantity and U is its unit.
const changes = [
  "X change (U)", "Change in X (U)", "Change of X [U]", "X_change_U", "X increment (U)",
  "X difference (U)", "X diff (U)", "X increase (U)", "ΔX (U)", "Δ X (U)", "X slope (U)",
  "Slope of X (U)", "X gradient (U)", "X derivative (U)", "X rate (U)", "Rate of X (U)",
  "X drift (U)", "X (U/s)", "X (U/hr)", "X (U / hour)", "X (U/30 s)", "X (U per min)", "X (U)/min",
  "X (U min-1)", "X per second (U)", "X per drop (U)", "X per dose (U)", "X/time (U)",
  "X 2 (U) per min",
]

test "a change, a slope or a rate is never taken for a measurement, even if there's no other" {
  change = each(changes)
  volume =
    change.replace("X", each("Volume", "V", "Volume added")).replace("U", each("mL", "µL", "L"))
  ph = change.replace("X", each("pH", "Sample pH")).replace("U", "pH")
  expect find_columns([volume, "pH"]) is none and find_columns(["V", ph]) is none
  expect find_columns([ph, volume, "Measured pH", "Titrant V"])
    == Columns { volume: 3, ph: 2, count: 4 }
}

test "a rate that only describes the titrant doesn't rule a column out" {
  expect find_columns(["NaOH at 2 mL per min (mL)", "pH after 30 s"])?.volume == 0
}

test "the sample has a pH, and a volume is added to it, but its own volume doesn't fit" {
  ph = each("Sample pH", "pH of sample", "pH (sample 2)")
  added = each("Volume added to sample (mL)", "NaOH into the sample [mL]", "Sample titrant (mL)")
  own = each(
    "Sample volume (mL)",
    "Volume of sample",
    "Sample added (mL)",
    "Volume of sample added (mL)",
    "Sample added to flask (mL)",
  )

  expect find_columns([own, added, ph]) is some(found) and found.volume == 1 and found.ph == 2
  expect find_columns([own, ph]) is none
}

// Each of these fits. Only the first two of each kind are preferred.
table VolumeHeading | text: Str                   | is_preferred: Bool {
  added             | "Volume added (mL)"         | true
  added_to_sample   | "NaOH ADDED to sample [mL]" | true
  letter            | "V"                         | false
  burette           | "Burette reading (mL)"      | false
  total             | "Total volume (mL)"         | false
}

table PhHeading | text: Str   | is_preferred: Bool {
  plain         | "pH"        | true
  bracketed     | "[PH]"      | true
  sample        | "Sample pH" | false
  blank         | "Blank pH"  | false
  target        | "Target pH" | false
}

test "of several that fit, a plain pH and an added volume win, and otherwise the first" (
  volumes: List<VolumeHeading>,
  phs: List<PhHeading>,
) {
  if volumes.is_empty() or phs.is_empty() { return }
  found = find_columns(volumes.map(it => Text(it.text)) + phs.map(it => Text(it.text)))
  expect found?.volume == (volumes.find_where(it => it.is_preferred) else 0)
  expect found?.ph == volumes.size + (phs.find_where(it => it.is_preferred) else 0)
}

// None of these is mL. Some are a µL that was written in one encoding and read in another.
const other_units: List<(Text, VolumeUnit?)> = [
  ("µL", :microliters),
  ("μl", :microliters),
  ("㎕", :microliters),
  ("ｕＬ", :microliters),
  ("mm³", :microliters),
  ("L", :liters),
  ("ℓ", :liters),
  ("æL", none),
  ("ÂµL", none),
  ("Î¼L", none),
  ("\u{fffd}L", none),
  ("?L", none),
  ("мкл", none),
  ("nL", none),
  ("cL", none),
  ("m³", none),
  ("nanoliters", none),
  ("drops", none),
  ("gtt", none),
  ("Tropfen", none),
  ("pulses", none),
  ("turns", none),
  ("g", none),
  ("fl oz", none),
  ("0.1mL", none),
]

test "another unit is never read as mL, however it's set off from its heading" {
  (word, unit) = each(other_units)
  name = each("V", "Volume", "Volume NaOH", "Volume added", "Volume of sodium hydroxide")
  for layout in [
    " U",
    "_U",
    "-U",
    ": U",
    "\u{a0}U",
    "\u{202f}U",
    "\u{3000}U",
    " （U）",
    "［U］",
    "\u{ff0f}U",
    " <U>",
    " 【U】",
    " «U»",
    " U (0.1 M)",
    " U total",
    " (U per mL)",
  ] {
    found = find_columns([name + layout.replace("U", word), "pH"])
    expect found is none or found?.unit == unit
  }
}

expect find_columns(["Volume (mL) / 20", "pH"]) is none

const factors = [
  "10⁻³",
  "10³",
  "10²",
  "10^-3",
  "10^3",
  "10-3",
  "10**3",
  "1e-3",
  "1E3",
  "E-3",
  "1000",
  "1,000",
  "1 000",
  "0.001",
  "0,001",
  "0.05",
  "10",
  "１０００",
  "10â\u{81}»Â³",
  "10??",
  "thousandths of",
]

test "a heading with a scale doesn't fit, wherever the scale stands" {
  (scale, unit) = (each(factors), each("mL", "cm³", "µL"))
  for layout in [
    "V/S U", "V (S U)", "V (×S U)", "V (U x S)", "V (U*S)", "V (U/S)", "V (U S)", "V (U) ×S",
    "V (U) S", "V (U)/S", "V x S (U)", "V·S/U", "S V/U", "S × Volume [U]", "NaOH (xS) (U)",
    "Volume added/S (U)", "V (S)", "Volume xS", "Volume of NaOH × S",
  ] {
    expect find_columns([layout.replace("S", scale).replace("U", unit), "pH"]) is none
  }
}

test "a number that's no scale, or a word that's no unit, leaves a heading in mL" {
  heading = each(
    "Volume 2 (mL)",
    "Run 10 volume (mL)",
    "NaOH 0.1 (mL)",
    "N/10 NaOH (mL)",
    "10⁻³ M NaOH (mL)",
    "10% HCl (mL)",
    "Volume at 25 °C (cm³)",
    "Volume (mL) (10 mL burette)",
    "Volume NaOH\u{a0}mL",
    "Volume （mL）",
    "Cumulative volume",
    "Volume reading",
    "Volume EDTA used",
    "Volume AgNO3",
    "Volume thiosulfate",
    "V_b",
    "NaOH c=0.1 (mL)",
    "Volume 0.1M H₂SO₄",
    "Volume of vinegar",
    "Volume added to sample",
  )

  expect find_columns([heading, "pH"])?.unit == :milliliters
}

// An uncertainty or a run's number, which any column may have.
const common_asides: List<Text> = [
  "± 0.05",
  "±0.05",
  "± 0,05",
  "± .05",
  "± 1",
  "±10",
  "± 1000",
  "+/- 0.05",
  "+/-0,001",
  "+- 10",
  "+-0.05",
  "+/− 0.05",
  "±\u{a0}0.05",
  "Â± 0.05",
  "± 5e-2",
  "± 10^-3",
  "± 10⁻²",
  "± 0.5%",
  "± 1 %",
  "#9",
  "#10",
  "Run #9",
  "Run #10",
  "Run # 100",
  "Trial #1000",
  "± 0.05 Run #10",
  "Run #10 ± 0.05",
]

// A volume's uncertainty may also have a unit of its own.
pub const aside_texts = common_asides
  + ["± 50 µL", "±50µL", "± 0.05 mL", "± 0.05 cm³", "± 0.001 L", "± 50 nL", "± 1 drop"]

// The aside goes at A, after the unit U.
const aside_layouts = [
  "Volume (U) A", "Volume (U A)", "Volume (U) (A)", "V [U], A", "V/U A", "Volume in U (A)",
  "NaOH added (U A)",
]

test "an uncertainty or a run's number after the unit changes neither column, nor the unit" {
  (word, unit) = each(unit_words)
  for layout in aside_layouts {
    for aside in aside_texts {
      volume = layout.replace("U", word).replace("A", aside)
      ph = if common_asides.has(aside) { "pH {aside}" } else { "pH ± 0.01" }
      found = find_columns(["Target pH", volume, ph])
      expect found == unit.map(it => Columns {
        volume: 1,
        ph: 2,
        count: 3,
        unit: it,
        is_unit_in_heading: true,
      })
    }
  }
}

test "an uncertainty or a run's number hides no scale" {
  scale = each(factors)
  for layout in [
    "V/S mL A", "V (×S mL A)", "V (mL A) ×S", "V (mL) A x S", "V (mL) S A", "A V/S mL",
  ] {
    for aside in aside_texts {
      expect find_columns([layout.replace("A", aside).replace("S", scale), "pH"]) is none
    }
  }
}

test "an uncertainty's unit is never the column's in place of another, and is never ignored" {
  (word, unit) = each(other_units)
  for mark in ["± 1 ", "±1 ", "±1", "+/- 0.5 "] {
    for heading in ["Volume ({mark}{word})", "V {mark}{word}", "Volume ({word}) {mark}mL"] {
      found = find_columns([heading, "pH"])
      expect found is none or found?.unit == unit
    }
  }
}

expect find_columns(["Volume (±5 µL)", "pH"])?.unit == :microliters
expect find_columns(["V (± 50 µL) / mL", "pH"])?.unit == :milliliters

test "an uncertainty or a run's number makes no other column a measurement" {
  (other, aside) = (each(other_columns), each(aside_texts))
  expect find_columns(["{other} {aside}", "Volume", "pH"])?.volume == 1
}

test "an uncertainty's unit or a run's name doesn't make a column the volume" {
  other = each("Uncertainty (± 0.05 mL)", "Aliquot ± 0.03 mL", "V ± 0.1 mV", "Run #10 (V)")
  expect find_columns([other, "Volume", "pH"])?.volume == 1
}

// Each of these names a volume, and is ruled out for its unit, a scale or an unknown word.
const ruled_out = [
  "V/10⁻³ mL",
  "Volume drops",
  "Volume LiOH",
  "V (nL)",
  "V (?L)",
  "V (mL) (µL)",
  "Vol. (steps)",
  "Volume added (×10⁻³ mL)",
  "Volume (± 50 µL)",
  "V (drops) ± 1",
  "V drops, V",
  "V/10⁻³ mL vs time",
  "NaOH (×10⁻³ mL)",
  "NaOH/0.1 mL",
  "LiOH (L) x 1000",
  "NaOH / dm³",
  "NaOH (drops)",
  "Titrant added (nL)",
  "LiOH(aq) (± 0.05 mL)",
  "Burette reading (×10⁻³ mL)",
]

// None of these fits either, but none may be the titrant's volume.
const bystanders: List<Text> = [
  "Time (s)",
  "T (°C)",
  "Count",
  "V (volts)",
  "V/10⁻³ V",
  "V ± 0.1 mV",
  "V electrode",
  "V vs SCE",
  "Change in volume (drops)",
  "ΔV/10⁻³ mL",
  "Flow (drops/min)",
  "mV per mL",
  "Sample volume (oz)",
  "NaOH (mol/L)",
  "NaOH (mmol/mL)",
  "Acid (mg/dL)",
  "NaOH (grams)",
  "L-histidine",
  "Cl (ppm)",
]

const stand_ins = [
  "Total volume (mL)",
  "TOTAL VOLUME",
  "V_total",
  "Vtotal (mL)",
  "Volume, total",
  "Total (µL)",
  "Burette reading (mL)",
  "Buret (cm³ ± 0.05)",
  "Volume (burette) / mL",
]

test "a total or a burette's reading fits, except beside a volume that's ruled out" {
  stand_in = each(stand_ins)
  for other in ruled_out {
    expect find_columns([other, stand_in, "pH"]) is none
    expect find_columns([stand_in, "pH", other]) is none
  }

  for other in bystanders + other_columns.map(it => Text(it)) {
    expect find_columns([other, stand_in, "pH"])?.volume == 1
    expect find_columns([stand_in, "pH", other])?.volume == 0
  }
}

table Candidate  | text: Str                 | fits: Bool | is_added: Bool | is_stand_in: Bool {
  ordinary       | "Volume (mL)"             | true       | false          | false
  added          | "NaOH added (mL)"         | true       | true           | false
  total          | "Total volume (mL)"       | true       | false          | true
  burette        | "Buret reading (mL)"      | true       | false          | true
  total_added    | "Total volume added (mL)" | true       | true           | false
  scaled         | "V/10⁻³ mL"               | false      | false          | false
  added_in_drops | "Volume added (drops)"    | false      | false          | false
  volts          | "V (mV)"                  | false      | false          | false
  sample         | "Sample volume (mL)"      | false      | false          | false
}

test "beside a volume that's ruled out, any that fits is used but a stand-in, in any order" (
  row: List<Candidate>,
) {
  has_ruled_out = row.any(it => it is :scaled | :added_in_drops)
  expected = row.find_where(it => it.fits and it.is_added)
    else row.find_where(it => it.fits and not (it.is_stand_in and has_ruled_out))
  expect find_columns(row.map(it => Text(it.text)) + ["pH"])?.volume == expected
}

test "another column's uncertainty or run number doesn't rule a total out" {
  (other, aside) = (each(bystanders + ["NaOH (moles/L)"]), each(common_asides))
  expect find_columns(["{other} {aside}", "Total volume", "pH"])?.volume == 1
}
