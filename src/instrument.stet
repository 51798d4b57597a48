// Reads a titrator's export: a table of volume against pH, which may have other lines above it.
import csv
import ./curve { Reading }
import ./headings { Columns }
import ./units { Milliliters, Ph, PhUnits, Volume }

pub type ExportError = no_table | unreadable(rows: List<Int>)

// Commas come last, since a file with another separator may have them in its numbers.
const separators: [csv.Separator; 3] = ['\t', ';', ',']

// Returns the table's readings in the file's order. A row is a line, so a quoted cell can't span
// two. Every row of the table is either blank, a reading, or reported as unreadable.
pub fn readings_in(export: [u8]) -> List<Reading> {
  text = decode(export).replace("\r\n", "\n").replace("\r", "\n")
  var first_failure: ExportError? = none
  for separator in separators {
    match read_table(text, separator) {
      none => {}
      some(found) if found.readings.is_empty() and not found.unreadable.is_empty() => {
        // The line that looked like headings may only be a remark, with another separator in it.
        if first_failure is none { first_failure = :unreadable(found.unreadable) }
      }
      some(found) => {
        if not found.unreadable.is_empty() { fail ExportError.unreadable(found.unreadable) }
        return found.readings
      }
    }
  }

  fail first_failure else ExportError.no_table
}

// Windows software writes UTF-16 with a byte-order mark, UTF-8, or a legacy encoding. Latin-1
// stands in for the last, where only the µ of a unit matters.
fn decode(export: [u8]) -> Text {
  if export.le16(0) == 0xFEFF and export.size % 2 == 0 {
    var code_units = List<u16>()
    for at in 2..export.size by 2 {
      code_units.push(export.le16(at) else panic("the size is even"))
    }

    return Text.from_utf16(code_units)
  }

  if export.utf8() is some(text) { text.trim_prefix("\u{feff}") } else { Text.from_latin1(export) }
}

data Table {
  columns: Columns,
  has_units: Bool = false,  // Whether there's a row of units under the headings.
  readings: List<Reading> = [],
  unreadable: List<Int> = [],
}

fn read_table(text: Str, separator: csv.Separator) -> Table? {
  var found: Table? = none, row = 0, is_first = true
  for line in text.split('\n') {
    row += 1
    if line.is_blank() { continue }

    // A line with malformed quotes has no cells, so it's unreadable and not blank.
    cells = cells_of(line, separator) else []
    if not cells.is_empty() and ends_by(cells, 0) { continue }

    if is_first and is_pair_of_numbers(cells) {
      found = Table { columns: Columns { volume: 0, ph: 1, count: 2 } }
    }

    is_first = false
    if edit found is some(current) {
      current.add(row, cells)
    } else if headings.find_columns(cells) is some(columns) {
      found = Table { columns }
    }
  }

  found
}

fn Table.add(edit self, row: Int, cells: [Text]) {
  if reading_in(row, cells, @columns) is some(reading) { return @readings.push(reading) }
  if @readings.is_empty() {
    if not @has_units and @unreadable.is_empty() and @columns.unit_in_row(cells) is some(unit) {
      @columns.unit = unit
      @has_units = true
      return
    }

    // Until the readings begin, later headings win, since a remark such as "Stop volume, stop pH"
    // looks like headings too.
    if headings.find_columns(cells) is some(columns) {
      self = Table { columns }
      return
    }
  }

  @unreadable.push(row)
}

fn cells_of(line: Str, separator: csv.Separator) -> List<Text>? {
  var reader = csv.reader(line, separator)
  reader.max_cells = 1_000
  _ = reader.next() catch _ { return none }
  reader.row.map(cell => Text(cell.trim()))
}

// Whether any cells after the first `count` are empty.
fn ends_by(cells: [Text], count: Size) -> Bool {
  cells.size <= count or cells[count..].all(cell => cell.is_empty())
}

fn is_pair_of_numbers(cells: [Text]) -> Bool {
  cells is [a, b, ..]
    and number_in(a) is not none
    and number_in(b) is not none
    and ends_by(cells, 2)
}

fn reading_in(row: Int, cells: [Text], columns: Columns) -> Reading? {
  // Extra cells may be numbers that were split at their decimal commas.
  if not ends_by(cells, columns.count) { return none }

  volume = try number_in(try cells.get(columns.volume)) / columns.unit.per_milliliter
  ph = try number_in(try cells.get(columns.ph))
  Reading {
    row,
    volume: try Volume.of(try Milliliters.from_float(volume, :half_even)),
    ph: try Ph.of(try PhUnits.from_float(ph, :half_even)),
  }
}

// Going through a float accepts any number of places, as in 0.30000000000000004.
fn number_in(cell: Str) -> F64? { cell.replace(",", ".").to_float() }
