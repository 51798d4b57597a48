// The curves that several scenes upload. A name that ends in `_export` is a whole file, and one
// with `_phs` is only the pHs, separated by spaces.
import ../units { PhUnits }

// The pH is read every `step` mL from `first_volume`.
pub fn dosed_export(first_volume: F64, phs: Str, step: F64 = 0.5) -> Text {
  rows = phs.words().list()
  lines = List.filled_by(rows.size, i => "{first_volume + F64(i) * step},{rows[i]}")
  "Volume (mL),pH\n{lines.join("\n")}"
}

pub fn numbers_in(phs: Str) -> List<PhUnits> {
  phs.words().map(word => PhUnits.read(word) else panic("it's a pH"))
}

// This has two jumps, which are symmetrical about 4.5 mL and 10.5 mL.
pub const two_jumps_export = """
  Volume (mL),pH
  0,2.0
  1,2.1
  2,2.2
  3,2.3
  4,2.4
  5,6.0
  6,6.1
  7,6.2
  8,6.3
  9,6.4
  10,6.5
  11,11.0
  12,11.1
  13,11.2
  14,11.3
  15,11.4
  """

// Its remark, "Sample" and then the mark, lets a test look for the file on the disk.
pub fn marked_export(mark: Str) -> Text { "Sample {mark}\n{two_jumps_export}" }

pub const no_jump_export = "V,pH\n0,7\n1,7.1\n"

// In steps of 0.5 mL from 0 mL, its endpoint is at 10.247626 mL.
pub const hydrochloric_phs = """
  1.69 1.72 1.74 1.77 1.80 1.83 1.87 1.90 1.94 1.98 2.02 2.07 2.12 2.18 2.25
  2.33 2.42 2.54 2.69 2.93 3.48 10.70 11.12 11.33 11.46 11.57 11.65 11.72 11.77
  """

// A blank, whose pH jumps between its third reading and its fourth.
pub const blank_phs = "3.00 ".repeat(3) + "11.00 ".repeat(26)

// These readings go from 10 mL to 20 mL, and the pH jumps at the next.
pub const acetic_phs_before_jump = """
  4.76 4.80 4.84 4.89 4.93 4.97 5.02 5.07 5.12 5.17 5.23
  5.29 5.35 5.42 5.50 5.58 5.69 5.82 5.99 6.25 6.95
  """

// Its endpoint is at 20.237490 mL.
pub const acetic_export =
  dosed_export(10.0, "{acetic_phs_before_jump} 10.72 11.09 11.28 11.41 11.51 11.59")

// Its endpoints are at 10.131535 mL and 20.260068 mL.
pub const phosphoric_export: Str = embed "../../examples/phosphoric.csv"

// These are the form's fields for an assay of each.
pub const acetic_method = "blank=0.05 sample_volume=25 molar_mass=60.052 sample_mass=0.12"
pub const phosphoric_method = "endpoint=last ratio=2 molar_mass=97.994 sample_mass=0.1168"
