// Chooses the volume and pH columns of an export, from its row of headings.
import ./heading { Heading }
import ./quantities { is_ph, is_plain_ph, volume_unit_of }
import ./totals { is_ruled_out_volume, is_stand_in }
import ./vocabulary { unit_called, VolumeUnit }

// Columns are counted from 0, and `count` is how many the table has.
pub data Columns {
  volume: Size,
  ph: Size,
  count: Size,
  unit: VolumeUnit = :milliliters,
  is_unit_in_heading: Bool = false,
}

// Returns none unless the row has a heading for each column. Of several that fit, a plain "pH" and
// a volume that's "added" win. Otherwise the first is used. A stand-in doesn't fit beside a volume
// that's ruled out.
pub fn find_columns(cells: [Text]) -> Columns? {
  if cells.size < 2 { return none }
  headings = cells.map(cell => Heading(cell))
  first_ph = try headings.find_where(heading => is_ph(heading))
  ph = headings.find_where(heading => is_plain_ph(heading)) else first_ph
  bars_stand_ins =
    headings.any(it => is_stand_in(it)) and headings.any(it => is_ruled_out_volume(it))
  var first: Columns? = none
  for volume, heading in headings {
    if bars_stand_ins and is_stand_in(heading) { continue }
    unit = volume_unit_of(heading) else continue
    is_unit_in_heading = not heading.units().is_empty()
    columns = Columns { volume, ph, count: cells.size, unit, is_unit_in_heading }
    if heading.words.has("added") { return columns }
    if first is none { first = columns }
  }

  first
}

// Returns the unit that the row has in the volumes' column, if it has nothing else there.
pub fn Columns.unit_under_volume(self, cells: [Text]) -> VolumeUnit? {
  [word] = Heading(try cells.get(@volume)).words else return none
  unit_called(word)
}

// Returns the volumes' unit if this is a row of units, such as "[mL],[pH]", that agrees with the
// heading.
pub fn Columns.unit_in_row(self, cells: [Text]) -> VolumeUnit? {
  unit = try @unit_under_volume(cells)
  if @is_unit_in_heading and unit != @unit { return none }
  under_ph = Heading(cells.get(@ph) else "").words
  if under_ph.all(word => word is "ph" | "unit" | "units") { unit } else { none }
}

// Whether this is a row of units, under headings that make the volumes' column a stand-in for one
// that's ruled out. "drops,mL,pH" doesn't show that by itself.
pub fn Columns.stands_in_under(self, above: [Text], cells: [Text]) -> Bool {
  if @unit_under_volume(cells) is none or not is_stand_in(Heading(above.get(@volume) else "")) {
    return false
  }

  for at, heading in above {
    if at == @volume or at == @ph { continue }
    with_unit = "{heading} ({cells.get(at) else ""})"
    if is_ruled_out_volume(Heading(heading)) { return true }
    if is_ruled_out_volume(Heading(with_unit)) { return true }
  }

  false
}
