// Decides where a table's header ends. A header is a row of headings, and perhaps a row of units
// right under it. Any rows above it are remarks.
import ./columns { Columns, find_columns }
import ./heading { Heading }
import ./totals
import ./vocabulary { unit_called, VolumeUnit }

// A line of the file that isn't blank. Lines are counted from 1.
pub data Row { number: Int, cells: List<Text> }

// `last_row` is the number of its row of units, if it has one, and otherwise of its headings.
pub data Header { columns: Columns, last_row: Int, has_units: Bool = false }

// Whether these are the cells of the header's last row.
pub spec fn Header.ends_with(self, cells: [Text]) -> Bool {
  if @has_units {
    unit_in_row(@columns, cells) == @columns.unit
  } else {
    find_columns(cells) == @columns
  }
}

// What a row does to the header, if no reading has come before it.
pub type Role =
  | ends(Header)  // It's the last row of this header, which replaces any that was found before.
  | refuses       // It's the units of a total that can't be used, so there's no header yet.
  | no_part

// `above` is the last row that wasn't blank, and `so_far` is the header that ends there or higher.
pub fn role_of(row: Row, above: Row, so_far: Header?) -> Role {
  claim if result is :ends(header) {
    header.last_row == row.number and header.ends_with(row.cells)
  }

  // A row of units moves no column, and overrules no unit that was given above it.
  claim if result is :ends(header) and header.has_units {
    so_far is some(was)
      and not was.has_units
      and header.columns == Columns { ..was.columns, unit: header.columns.unit }
      and (header.columns.unit == was.columns.unit or not was.columns.is_unit_in_heading)
  }

  // Later headings win, since a remark such as "Stop volume, stop pH" looks like headings too. So
  // does a row of units such as "mL,pH", which mustn't win.
  header = if so_far is some(earlier)
      and unit_under_volume(earlier.columns, row.cells) is not none {
    if earlier.has_units or earlier.last_row != above.number { return :no_part }
    unit = unit_in_row(earlier.columns, row.cells) else return :no_part
    Header { columns: Columns { ..earlier.columns, unit }, last_row: row.number, has_units: true }
  } else {
    Header { columns: find_columns(row.cells) else return :no_part, last_row: row.number }
  }

  // A row of units is judged with the headings above it, even if those were refused and it has
  // passed for headings itself, as "drops,mL,pH" can.
  Columns { volume, ph, .. } = header.columns
  is_units = unit_under_volume(header.columns, row.cells) is not none
  if is_units and totals.is_barred_over_units(above.cells, row.cells, volume, ph) {
    return :refuses
  }

  :ends(header)
}

// Returns the unit that the row has in the volumes' column, if it has nothing else there.
fn unit_under_volume(columns: Columns, cells: [Text]) -> VolumeUnit? {
  [word] = Heading(try cells.get(columns.volume)).words else return none
  unit_called(word)
}

// Returns the volumes' unit if this is a row of units, such as "[mL],[pH]", that agrees with the
// heading.
fn unit_in_row(columns: Columns, cells: [Text]) -> VolumeUnit? {
  unit = try unit_under_volume(columns, cells)
  if columns.is_unit_in_heading and unit != columns.unit { return none }
  under_ph = Heading(cells.get(columns.ph) else "").words
  if under_ph.all(word => word is "ph" | "unit" | "units") { unit } else { none }
}
