// Reads a titrator's export: a table of volume against pH, which may have other lines above it.
import csv
import ./curve { is_in_file_order, Reading }
import ./headings/columns as headings { Columns }
import ./units { Milliliters, Ph, PhUnits, Volume }

pub type ExportError = no_table | unreadable(rows: List<Int>)

// Commas lose a tie, since a file with another separator may have them in its numbers.
const separators: [csv.Separator; 3] = ['\t', ';', ',']

// Returns the table's readings in the file's order. A row is a line, so a quoted cell can't span
// two. Every row of the table is either blank, a reading, or reported as unreadable.
pub fn readings_in(export: [u8]) -> List<Reading> {
  claim if succeeds { is_in_file_order(result) }

  // They're all of one table, which has no unreadable row.
  claim if succeeds {
    any separator in separators {
      read_table(text_of(export), separator) is some(found)
        and result == found.readings
        and found.unreadable.is_empty()
    }
  }

  // No reading is passed over as a remark, whichever separator it has.
  claim if succeeds {
    every separator in separators {
      if read_table(text_of(export), separator) is some(other) and not other.readings.is_empty() {
        not result.is_empty() and result[0].row <= other.readings[0].row
      }
    }
  }

  text = text_of(export)
  var best: Table? = none
  for separator in separators {
    found = read_table(text, separator) else continue
    if best is some(current) and not found.outranks(current) { continue }
    best = found
  }

  chosen = best else fail ExportError.no_table
  if not chosen.unreadable.is_empty() { fail ExportError.unreadable(chosen.unreadable) }
  chosen.readings
}

// The file's table is the one whose readings begin first. Headings with no readings under them may
// only be a remark, so among those the last wins.
fn Table.outranks(self, other: Table) -> Bool {
  match (@readings.first(), other.readings.first()) {
    (some(first), some(other_first)) => first.row < other_first.row
    (some(_), none) => true
    (none, some(_)) => false
    (none, none) => @header_rows > other.header_rows
  }
}

fn text_of(export: [u8]) -> Text { decode(export).replace("\r\n", "\n").replace("\r", "\n") }

// Windows software writes UTF-16 with a byte-order mark, UTF-8, or a legacy encoding. Latin-1
// stands in for the last, where only the µ of a unit matters.
fn decode(export: [u8]) -> Text {
  if export.le16(0) == 0xFEFF and export.size % 2 == 0 {
    var code_units = List<u16>()
    for at in 2..export.size by 2 {
      code_units.push(export.le16(at) else panic("the size is even"))
    }

    return Text.from_utf16(code_units)
  }

  if export.utf8() is some(text) { text.trim_prefix("\u{feff}") } else { Text.from_latin1(export) }
}

data Table {
  columns: Columns,
  header_rows: Int,         // The lines down to the headings, or to the row of units under them.
  has_units: Bool = false,  // Whether there's such a row.
  readings: List<Reading> = [],
  unreadable: List<Int> = [],
}

// Whether the first `count` lines are blank rows.
spec fn are_blank(lines: [Str], count: Int, separator: csv.Separator) -> Bool {
  every line in lines[..count] { filled_cells(line, separator) is none }
}

spec fn Table.is_headed_by(self, cells: [Text]) -> Bool {
  if @has_units {
    @columns.unit_in_row(cells) == @columns.unit
  } else {
    headings.find_columns(cells) == @columns
  }
}

// Whether the table has what's in the first `count` lines, from its header down, and nothing else.
spec fn Table.holds(self, lines: [Str], count: Int, separator: csv.Separator) -> Bool {
  0 <= @header_rows <= count <= lines.size
    and (are_blank(lines, @header_rows, separator)
      or filled_cells(lines[@header_rows - 1], separator) is some(last) and @is_headed_by(last))
    and (every reading in @readings {
      @header_rows < reading.row <= count
        and filled_cells(lines[reading.row - 1], separator) is some(cells)
        and reading_in(reading.row, cells, @columns) == reading
    })
    and every row in @header_rows + 1..=count {
      filled_cells(lines[row - 1], separator) is none
        or @unreadable.has(row)
        or any reading in @readings { reading.row == row }
    }
}

fn read_table(text: Str, separator: csv.Separator) -> Table? {
  spec lines = text.split('\n').list()
  claim if result is some(found) { is_in_file_order(found.readings) }
  claim if result is some(found) { found.holds(lines, lines.size, separator) }

  var found: Table? = none, row = 0, is_first = true, above = List<Text>()
  for line in text.split('\n') {
    invariant if found is some(current) {
      not is_first
        and is_in_file_order(current.readings)
        and every reading in current.readings { reading.row <= row }
    }

    invariant row + _rest.remaining().size == lines.size
    invariant every i, rest in _rest.remaining() { lines[row + i].bytes == rest }
    invariant if is_first { are_blank(lines, row, separator) }
    invariant if found is some(current) { current.holds(lines, row, separator) }

    row += 1
    cells = filled_cells(line, separator) else continue
    if is_first and is_pair_of_numbers(cells) {
      found = Table { columns: Columns { volume: 0, ph: 1, count: 2 }, header_rows: row - 1 }
    }

    is_first = false
    if edit found is some(current) {
      current.add(row, cells)
    } else if headings.find_columns(cells) is some(columns) {
      found = Table { columns, header_rows: row }
    }

    if found is some(latest)
        and latest.header_rows == row
        and latest.columns.stands_in_under(above, cells) {
      found = none
    }

    above = cells
  }

  found
}

fn Table.add(edit self, row: Int, cells: [Text]) {
  spec was = old self
  claim if reading_in(row, cells, was.columns) is some(reading) {
    self == Table { ..was, readings: @readings } and @readings == was.readings + [reading]
  } else {
    (self == Table { ..was, unreadable: @unreadable } and @unreadable == was.unreadable + [row])
      or (@header_rows == row
        and @is_headed_by(cells)
        and @readings.is_empty()
        and was.readings.is_empty())
  }

  // A row of units moves no column, and overrules no unit that was given above it.
  claim if @has_units {
    @columns == Columns { ..was.columns, unit: @columns.unit }
      and (@columns.unit == was.columns.unit
        or not (was.has_units or was.columns.is_unit_in_heading))
  }

  if reading_in(row, cells, @columns) is some(reading) { return @readings.push(reading) }
  if @readings.is_empty() {
    if not @has_units and @unreadable.is_empty() and @columns.unit_in_row(cells) is some(unit) {
      @columns.unit = unit
      @has_units = true
      @header_rows = row
      return
    }

    // Until the readings begin, later headings win, since a remark such as "Stop volume, stop pH"
    // looks like headings too. So does a row of units such as "mL,pH", which mustn't win.
    if @columns.unit_under_volume(cells) is none and headings.find_columns(cells) is some(columns) {
      self = Table { columns, header_rows: row }
      return
    }
  }

  @unreadable.push(row)
}

// Returns none for a blank row. A line with malformed quotes has no cells, so it's unreadable and
// not blank.
fn filled_cells(line: Str, separator: csv.Separator) -> List<Text>? {
  if line.is_blank() { return none }
  cells = cells_of(line, separator) else return some([])
  if not cells.is_empty() and ends_by(cells, 0) { none } else { cells }
}

fn cells_of(line: Str, separator: csv.Separator) -> List<Text>? {
  var reader = csv.reader(line, separator)
  reader.max_cells = 1_000
  _ = reader.next() catch _ { return none }
  reader.row.map(cell => Text(cell.trim()))
}

// Whether any cells after the first `count` are empty.
fn ends_by(cells: [Text], count: Size) -> Bool {
  cells.size <= count or cells[count..].all(cell => cell.is_empty())
}

fn is_pair_of_numbers(cells: [Text]) -> Bool {
  cells is [a, b, ..]
    and number_in(a) is not none
    and number_in(b) is not none
    and ends_by(cells, 2)
}

fn reading_in(row: Int, cells: [Text], columns: Columns) -> Reading? {
  claim if result is some(reading) { reading.row == row }

  // Extra cells may be numbers that were split at their decimal commas.
  if not ends_by(cells, columns.count) { return none }

  (volume_cell, ph_cell) = (try cells.get(columns.volume), try cells.get(columns.ph))
  if have_different_marks(volume_cell, ph_cell) { return none }

  volume = try number_in(volume_cell) / columns.unit.per_milliliter
  ph = try number_in(ph_cell)
  Reading {
    row,
    volume: try Volume.of(try Milliliters.from_float(volume, :half_even)),
    ph: try Ph.of(try PhUnits.from_float(ph, :half_even)),
  }
}

// One of the two marks then groups thousands, as in 1,500 µL at pH 4.2.
fn have_different_marks(a: Str, b: Str) -> Bool {
  (a.has(',') and b.has('.')) or (a.has('.') and b.has(','))
}

// Going through a float accepts any number of places, as in 0.30000000000000004.
fn number_in(cell: Str) -> F64? { cell.replace(",", ".").to_float() }
