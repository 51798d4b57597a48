// Reads a titrator's export: a table of volume against pH, which may have other lines above it.
import csv
import ./curve { is_in_file_order, Reading }
import ./headings/columns { Columns }
import ./headings/header { Header, role_of, Row }
import ./units { Milliliters, Ph, PhUnits, Volume }

pub type ExportError = no_table | unreadable(rows: List<Int>)

// Commas lose a tie, since a file with another separator may have them in its numbers.
const separators: [csv.Separator; 3] = ['\t', ';', ',']

// Returns the table's readings in the file's order. A row is a line, so a quoted cell can't span
// two. Every row of the table is either blank, a reading, or reported as unreadable.
pub fn readings_in(export: [u8]) -> List<Reading> {
  claim if succeeds { is_in_file_order(result) }

  // They're all of one table, which has no unreadable row.
  claim if succeeds {
    any separator in separators {
      read_table(text_of(export), separator) is some(found)
        and result == found.readings
        and found.unreadable.is_empty()
    }
  }

  // No reading is passed over as a remark, whichever separator it has.
  claim if succeeds {
    every separator in separators {
      if read_table(text_of(export), separator) is some(other) and not other.readings.is_empty() {
        not result.is_empty() and result[0].row <= other.readings[0].row
      }
    }
  }

  text = text_of(export)
  var best: Table? = none
  for separator in separators {
    found = read_table(text, separator) else continue
    if best is some(current) and not found.outranks(current) { continue }
    best = found
  }

  chosen = best else fail ExportError.no_table
  if not chosen.unreadable.is_empty() { fail ExportError.unreadable(chosen.unreadable) }
  chosen.readings
}

// The file's table is the one whose readings begin first. Headings with no readings under them may
// only be a remark, so among those the last wins.
fn Table.outranks(self, other: Table) -> Bool {
  match (@readings.first(), other.readings.first()) {
    (some(first), some(other_first)) => first.row < other_first.row
    (some(_), none) => true
    (none, some(_)) => false
    (none, none) => @header.last_row > other.header.last_row
  }
}

fn text_of(export: [u8]) -> Text { decode(export).replace("\r\n", "\n").replace("\r", "\n") }

// Windows software writes UTF-16 with a byte-order mark, UTF-8, or a legacy encoding. Latin-1
// stands in for the last, where only the µ of a unit matters.
fn decode(export: [u8]) -> Text {
  if export.le16(0) == 0xFEFF and export.size % 2 == 0 {
    var code_units = List<u16>()
    for at in 2..export.size by 2 {
      code_units.push(export.le16(at) else panic("the size is even"))
    }

    return Text.from_utf16(code_units)
  }

  if export.utf8() is some(text) { text.trim_prefix("\u{feff}") } else { Text.from_latin1(export) }
}

data Table { header: Header, readings: List<Reading> = [], unreadable: List<Int> = [] }

// Whether the first `count` lines are blank rows.
spec fn are_blank(lines: [Str], count: Int, separator: csv.Separator) -> Bool {
  every line in lines[..count] { filled_cells(line, separator) is none }
}

// Whether the table has what's in the first `count` lines, from its header down, and nothing else.
spec fn Table.holds(self, lines: [Str], count: Int, separator: csv.Separator) -> Bool {
  0 <= @header.last_row <= count <= lines.size
    and (are_blank(lines, @header.last_row, separator)
      or filled_cells(lines[@header.last_row - 1], separator) is some(last)
        and @header.ends_with(last))
    and (every reading in @readings {
      @header.last_row < reading.row <= count
        and filled_cells(lines[reading.row - 1], separator) is some(cells)
        and reading_in(reading.row, cells, @header.columns) == reading
    })
    and every row in @header.last_row + 1..=count {
      filled_cells(lines[row - 1], separator) is none
        or @unreadable.has(row)
        or any reading in @readings { reading.row == row }
    }
}

fn read_table(text: Str, separator: csv.Separator) -> Table? {
  spec lines = text.split('\n').list()
  claim if result is some(found) { is_in_file_order(found.readings) }
  claim if result is some(found) { found.holds(lines, lines.size, separator) }

  var found: Table? = none, count = 0, above = Row { number: 0, cells: [] }
  for line in text.split('\n') {
    invariant if found is some(current) {
      above.number > 0
        and is_in_file_order(current.readings)
        and every reading in current.readings { reading.row <= count }
    }

    invariant count + _rest.remaining().size == lines.size
    invariant every i, rest in _rest.remaining() { lines[count + i].bytes == rest }
    invariant if above.number == 0 { are_blank(lines, count, separator) }
    invariant if found is some(current) { current.holds(lines, count, separator) }

    count += 1
    row = Row { number: count, cells: filled_cells(line, separator) else continue }
    if above.number == 0 and is_pair_of_numbers(row.cells) {
      found = Table { header: Header { columns: unheaded_columns, last_row: count - 1 } }
    }

    add_row(edit found, row, above)
    above = row
  }

  found
}

const unheaded_columns = Columns { volume: 0, ph: 1, count: 2 }

// The header is settled by the first reading under it. Until then, each row may change it.
fn add_row(edit found: Table?, row: Row, above: Row) {
  // A row under a header is a reading if it can be. Otherwise it's unreadable, or it changes the
  // header, which loses no reading.
  claim if old found is some(was) {
    if reading_in(row.number, row.cells, was.header.columns) is some(reading) {
      found is some(now)
        and now == Table { ..was, readings: now.readings }
        and now.readings == was.readings + [reading]
    } else {
      (found is some(now)
          and now == Table { ..was, unreadable: now.unreadable }
          and now.unreadable == was.unreadable + [row.number])
        or (was.readings.is_empty() and match role_of(row, above, was.header) {
          :ends(header) => found == Table { header }
          :refuses => found is none
          :no_part => false
        })
    }
  }

  if edit found is some(current) {
    reading = reading_in(row.number, row.cells, current.header.columns)
    if reading is some(sound) { return current.readings.push(sound) }
    if not current.readings.is_empty() { return current.unreadable.push(row.number) }
  }

  match role_of(row, above, found?.header) {
    :ends(header) => found = Table { header }
    :refuses => found = none
    :no_part => if edit found is some(current) { current.unreadable.push(row.number) }
  }
}

// Returns none for a blank row. A line with malformed quotes has no cells, so it's unreadable and
// not blank.
fn filled_cells(line: Str, separator: csv.Separator) -> List<Text>? {
  if line.is_blank() { return none }
  cells = cells_of(line, separator) else return some([])
  if not cells.is_empty() and ends_by(cells, 0) { none } else { cells }
}

fn cells_of(line: Str, separator: csv.Separator) -> List<Text>? {
  var reader = csv.reader(line, separator)
  reader.max_cells = 1_000
  _ = reader.next() catch _ { return none }
  reader.row.map(cell => Text(cell.trim()))
}

// Whether any cells after the first `count` are empty.
fn ends_by(cells: [Text], count: Size) -> Bool {
  cells.size <= count or cells[count..].all(cell => cell.is_empty())
}

fn is_pair_of_numbers(cells: [Text]) -> Bool {
  cells is [a, b, ..]
    and number_in(a) is not none
    and number_in(b) is not none
    and ends_by(cells, 2)
}

fn reading_in(row: Int, cells: [Text], columns: Columns) -> Reading? {
  claim if result is some(reading) { reading.row == row }

  // Extra cells may be numbers that were split at their decimal commas.
  if not ends_by(cells, columns.count) { return none }

  (volume_cell, ph_cell) = (try cells.get(columns.volume), try cells.get(columns.ph))
  if have_different_marks(volume_cell, ph_cell) { return none }

  volume = try number_in(volume_cell) / columns.unit.per_milliliter
  ph = try number_in(ph_cell)
  Reading {
    row,
    volume: try Volume.of(try Milliliters.from_float(volume, :half_even)),
    ph: try Ph.of(try PhUnits.from_float(ph, :half_even)),
  }
}

// One of the two marks then groups thousands, as in 1,500 µL at pH 4.2.
fn have_different_marks(a: Str, b: Str) -> Bool {
  (a.has(',') and b.has('.')) or (a.has('.') and b.has(','))
}

// Going through a float accepts any number of places, as in 0.30000000000000004.
fn number_in(cell: Str) -> F64? { cell.replace(",", ".").to_float() }
