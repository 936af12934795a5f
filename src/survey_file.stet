// Reads a crew's survey, which is CSV with a row for each segment.
import csv
import error
import ./geometry { Coordinate, Elevation, Meters, Point }
import ./pipes { Survey, SurveyedEnd }
import ./rejected_sheet
import ./standards

pub const max_rows = 10_000
const max_cell_bytes = 100
const max_columns = 1_000

// The columns that are read. Only `id`, the crew's own name for a segment, may be left out.
pub type Column =
  | id
  | upstream_x
  | upstream_y
  | upstream_invert
  | downstream_x
  | downstream_y
  | downstream_invert
  | diameter_mm

// A row's text in each of those columns. It's saved in their order, so changing them takes a
// migration.
pub data Cells { texts: List<Text> } where texts.size == Column.all.size

pub fn Cells.get(self, column: Column) -> Str { @texts[Int(column)] }

// Why a row isn't a segment. It spoils only that row.
pub type Misfit =
  | wrong_cell_count
  | bad_cell(Column)
  | resent  // It's from a sheet of rejected rows, and its own numbers wouldn't keep it out.

pub type Reading = survey(Survey) | misfit(Misfit)

// `number` is the one that a spreadsheet shows, so the header is row 1.
pub type Row { pub readonly number: Int, pub readonly cells: Cells, pub readonly reading: Reading }
  claim @cells.reads_as(@reading)
  // The cells stay in memory, so a quota of rows has to be a limit on bytes too.
  claim every cell in @cells.texts { cell.size <= 120 }

// Whether each of the survey's numbers is the one in its own column. This checks the result of
// reading, so it mustn't call that code.
pub fn Cells.say(self, survey: Survey) -> Bool {
  Meters.read(@get(:upstream_x)) == survey.upstream.at.x
    and Meters.read(@get(:upstream_y)) == survey.upstream.at.y
    and Meters.read(@get(:upstream_invert)) == survey.upstream.invert
    and Meters.read(@get(:downstream_x)) == survey.downstream.at.x
    and Meters.read(@get(:downstream_y)) == survey.downstream.at.y
    and Meters.read(@get(:downstream_invert)) == survey.downstream.invert
    and @get(:diameter_mm).to_int() == survey.diameter
}

spec fn Cells.reads_as(self, reading: Reading) -> Bool {
  match reading {
    :survey(survey) => @say(survey) and every column: Column { is_valid(column, @get(column)) }
    :misfit(:bad_cell(column)) => not is_valid(column, @get(column))
    :misfit(:wrong_cell_count | :resent) => true  // The cells can't show those, so see `read_row`.
  }
}

// What a rejected row's `detail` tells the crew that a cell has to be.
spec fn is_valid(column: Column, cell: Str) -> Bool {
  cell.size <= 100 and match column {
    :id => not cell.contains("\u{fffd}")
    :upstream_x | :upstream_y | :downstream_x | :downstream_y =>
      Meters.read(cell) is some(meters) and -100_000_000 <= meters <= 100_000_000
    :upstream_invert | :downstream_invert =>
      Meters.read(cell) is some(meters) and -10_000 <= meters <= 10_000
    :diameter_mm => cell.to_int() is some(size) and 1 <= size <= 100_000
  }
}

// Fails with a 4xx if the file as a whole can't be read.
pub fn read(file: [u8]) -> List<Row> {
  // Numbers are ASCII in any code page, so a note in another one doesn't refuse the file.
  rows = read_text(file.utf8_lossy()) catch csv.ParseError(e) { fail e.error() }
  error.check(not rows.is_empty(), "the file has no segments")
  rows
}

fn read_text(text: Str) -> List<Row> {
  // A note such as 8" clay isn't strict CSV.
  strict = csv.repair(text, ',', csv.Leniency { quotes: :allow_bare })
  var reader = csv.reader(strict, ','), rows = List<Row>()
  reader.max_cells = max_columns
  if not reader.next() { return rows }

  header = reader.row.map(name => name.trim().lower_ascii())
  positions = Column.all.map(column => position_of(column, header))
  refuse_hidden_rows(reader, header.size)
  while reader.next() {
    refuse_hidden_rows(reader, header.size)
    if reader.row.all(cell => cell.is_blank()) { continue }
    if rows.size == max_rows { fail error.new(413, "a file may have {max_rows} segments") }
    rows.push(read_row(reader.row_number, reader.row, header, positions))
  }

  rows
}

fn refuse_hidden_rows(reader: csv.Reader, column_count: Size) {
  if reader.row.any(cell => may_hide_a_row(cell, column_count)) {
    fail error.bad_request(
      "the row on line {reader.line} has a quote mark that seems to swallow the next row"
    )
  }
}

// Ditto marks in two rows read as the quotes around one cell, which has a whole row's commas.
pub fn may_hide_a_row(cell: Str, column_count: Size) -> Bool {
  (cell.has('\n') or cell.has('\r')) and cell.count(",") >= column_count - 1
}

fn read_row(number: Int, line: [Text], header: [Text], positions: [Int?]) -> Row {
  proved require positions.size == Column.all.size
    and every column: Column { is_position(positions[Int(column)], column, header) }

  claim result.number == number
  claim (result.reading is :misfit(:wrong_cell_count)) == (line.size != header.size)
  claim (result.reading is :misfit(:resent))
    == (line.size == header.size and any index in 0..line.size {
      header[index] == "reason"
        and csv.unescape_formula(line[index].trim()) is "by_reviewer" | "duplicate" | "resent"
    })

  // Each cell is the one under its column's name. It's cut short only if the row is bad.
  claim every column: Column {
    every index in 0..min(line.size, header.size) {
      if header[index] == column.name {
        whole = csv.unescape_formula(line[index].trim())
        result.cells.get(column) == whole or (whole.size > 100 and result.reading is :misfit(_))
      }
    }
  }

  cells = Cells { texts: positions.map(position => cell_at(line, position)) }

  // A cell too many or too few may have moved the numbers to the wrong columns.
  if line.size != header.size {
    return Row { number, cells, reading: :misfit(:wrong_cell_count) }
  }

  if rejected_sheet.is_resent(line, header) {
    return Row { number, cells, reading: :misfit(:resent) }
  }

  Row { number, cells, reading: read_cells(cells) }
}

spec fn is_position(position: Int?, column: Column, header: [Text]) -> Bool {
  every index in 0..header.size { (header[index] == column.name) == (position == index) }
}

fn position_of(column: Column, header: [Text]) -> Int? {
  claim if succeeds { is_position(result, column, header) }

  count = header.count(name => name == column.name)
  error.check(count <= 1, "the column {column} is repeated")
  error.check(count == 1 or column is :id, "the column {column} is missing")
  header.find_where(name => name == column.name)
}

// It's empty if the file has no such column, or the row stops short of it. The sheet of rejected
// segments may be mended and sent again, so this takes off the marks that it adds.
fn cell_at(row: [Text], position: Int?) -> Text {
  cell = row.get(position else return "") else return ""
  cut_short(csv.unescape_formula(cell.trim()))
}

// What's left of a long cell is still too long, so it can't pass for a good one.
fn cut_short(cell: Str) -> Text {
  claim result.size <= 120
  claim result == cell or (cell.size > max_cell_bytes and result.size > max_cell_bytes)

  if cell.size <= 120 { cell } else { cell.first_bytes(117) + "…" }
}

fn read_cells(cells: Cells) -> Reading {
  claim cells.reads_as(result) and result is not :misfit(:wrong_cell_count)

  :survey(cells.survey() catch misfit { return :misfit(misfit) })
}

fn Cells.survey(self) -> Survey {
  for column in Column.all {
    if @get(column).size > max_cell_bytes { fail Misfit.bad_cell(column) }
  }

  // `read` puts U+FFFD in place of bytes that aren't UTF-8.
  if @get(:id).contains("\u{fffd}") { fail Misfit.bad_cell(:id) }
  Survey {
    upstream: @end(:upstream_x, :upstream_y, :upstream_invert),
    downstream: @end(:downstream_x, :downstream_y, :downstream_invert),
    diameter: standards.parse_diameter(@get(:diameter_mm)) else fail Misfit.bad_cell(:diameter_mm),
  }
}

fn Cells.end(self, x: Column, y: Column, invert: Column) -> SurveyedEnd {
  SurveyedEnd {
    at: Point { x: @coordinate(x), y: @coordinate(y) },
    invert: Elevation.of(@meters(invert)) else fail Misfit.bad_cell(invert),
  }
}

fn Cells.coordinate(self, column: Column) -> Coordinate {
  Coordinate.of(@meters(column)) else fail Misfit.bad_cell(column)
}

fn Cells.meters(self, column: Column) -> Meters {
  Meters.read(@get(column)) else fail Misfit.bad_cell(column)
}
