// Reads a crew's survey, which is CSV with a row for each segment.
import csv
import error
import ./geometry { Coordinate, Elevation, Meters, Point }
import ./pipes { Survey, SurveyedEnd }
import ./standards

pub const max_rows = 10_000
pub const max_id_bytes = 100
const max_columns = 1_000

// The columns that are read. Only `id`, the crew's own name for a segment, may be left out.
pub type Column =
  | id
  | upstream_x
  | upstream_y
  | upstream_invert
  | downstream_x
  | downstream_y
  | downstream_invert
  | diameter_mm

// A row's text in each of those columns. It's saved in their order, so changing them takes a
// migration.
pub data Cells { texts: List<Text> } where texts.size == Column.all.size

pub fn Cells.get(self, column: Column) -> Str { @texts[Int(column)] }

// Why a row isn't a segment. It spoils only that row.
pub type Misfit = wrong_cell_count | bad_cell(Column)
pub type Reading = survey(Survey) | misfit(Misfit)

// `number` is the one that a spreadsheet shows, so the header is row 1.
pub data Row { number: Int, cells: Cells, reading: Reading }

// Fails with a 4xx if the file as a whole can't be read.
pub fn read(file: [u8]) -> List<Row> {
  // Numbers are ASCII in any code page, so a note in another one doesn't refuse the file.
  rows = read_text(file.utf8_lossy()) catch csv.ParseError(e) { fail e.error() }
  error.check(not rows.is_empty(), "the file has no segments")
  rows
}

fn read_text(text: Str) -> List<Row> {
  var reader = csv.reader(text, ','), rows = List<Row>()
  reader.max_cells = max_columns
  if not reader.next() { return rows }

  header = reader.row.map(name => name.trim().lower_ascii())
  positions = Column.all.map(column => position_of(column, header))
  while reader.next() {
    if reader.row.all(cell => cell.is_blank()) { continue }
    if rows.size == max_rows { fail error.new(413, "a file may have {max_rows} segments") }

    cells = Cells { texts: positions.map(position => cell_at(reader.row, position)) }

    // A cell too many or too few may have moved the numbers to the wrong columns.
    is_aligned = reader.row.size == header.size
    reading = if is_aligned { read_cells(cells) } else { Reading.misfit(:wrong_cell_count) }
    rows.push(Row { number: reader.row_number, cells, reading })
  }

  rows
}

fn position_of(column: Column, header: [Text]) -> Int? {
  count = header.count(name => name == column.name)
  error.check(count <= 1, "the column {column} is repeated")
  error.check(count == 1 or column is :id, "the column {column} is missing")
  header.find_where(name => name == column.name)
}

// It's empty if the file has no such column, or the row stops short of it. The sheet of rejected
// segments may be mended and sent again, so this takes off the marks that it adds.
fn cell_at(row: [Text], position: Int?) -> Text {
  cell = row.get(position else return "") else return ""
  csv.unescape_formula(cell.trim())
}

fn read_cells(cells: Cells) -> Reading {
  :survey(cells.survey() catch misfit { return :misfit(misfit) })
}

fn Cells.survey(self) -> Survey {
  if @get(:id).size > max_id_bytes { fail Misfit.bad_cell(:id) }
  Survey {
    upstream: @end(:upstream_x, :upstream_y, :upstream_invert),
    downstream: @end(:downstream_x, :downstream_y, :downstream_invert),
    diameter: standards.parse_diameter(@get(:diameter_mm)) else fail Misfit.bad_cell(:diameter_mm),
  }
}

fn Cells.end(self, x: Column, y: Column, invert: Column) -> SurveyedEnd {
  SurveyedEnd {
    at: Point { x: @coordinate(x), y: @coordinate(y) },
    invert: Elevation.of(@meters(invert)) else fail Misfit.bad_cell(invert),
  }
}

fn Cells.coordinate(self, column: Column) -> Coordinate {
  Coordinate.of(@meters(column)) else fail Misfit.bad_cell(column)
}

fn Cells.meters(self, column: Column) -> Meters {
  Meters.read(@get(column)) else fail Misfit.bad_cell(column)
}
