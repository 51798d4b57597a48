// Chooses the volume and pH columns of an export, from its row of headings.
import ./heading { Heading }
import ./quantities { is_ph, is_plain_ph, volume_unit_of }
import ./totals
import ./vocabulary { VolumeUnit }

// Columns are counted from 0, and `count` is how many the table has.
pub data Columns {
  volume: Size,
  ph: Size,
  count: Size,
  unit: VolumeUnit = :milliliters,
  is_unit_in_heading: Bool = false,
}

// Returns none unless the row has a heading for each column. Of several that fit, a plain "pH" and
// a volume that's "added" win. Otherwise the first is used.
pub fn find_columns(cells: [Text]) -> Columns? {
  if cells.size < 2 { return none }
  headings = cells.map(cell => Heading(cell))
  first_ph = try headings.find_where(heading => is_ph(heading))
  ph = headings.find_where(heading => is_plain_ph(heading)) else first_ph
  barred = totals.barred_among(headings)
  var first: Columns? = none
  for volume, heading in headings {
    if barred.has(volume) { continue }
    unit = volume_unit_of(heading) else continue
    is_unit_in_heading = not heading.units().is_empty()
    columns = Columns { volume, ph, count: cells.size, unit, is_unit_in_heading }
    if heading.words.has("added") { return columns }
    if first is none { first = columns }
  }

  first
}
