// The sheet of an upload's rejected rows. It has a survey's columns, so a crew can mend it and send
// it back. survey_file.stet then reads it like any survey, but asks `is_resent` about each row.
import csv
import ./segment { Reason, Rejection }
import ./state { State }
import ./survey_file { Cells, Column }

const reason_column = "reason"

const columns: List<Text> =
  ["row"] + Column.all.map(column => Text(column.name)) + [reason_column, "detail"]

// A row's own numbers wouldn't get it rejected for these again, so the word has to keep it out.
const lasting_reasons: [Reason; 3] = [:by_reviewer, :duplicate, :resent]

pub fn write(state: State, upload: Str) -> csv.Writer {
  // The second column is the crew's id, which a spreadsheet mustn't take for a number or a date.
  var sheet = csv.Writer.for_people(',', [:general, :words])
  sheet.write_row(columns)
  for entry in state.segments.all().under(upload) {
    saved = entry.value()
    :rejected(rejection) = saved.outcome else continue
    write_row(edit sheet, entry.key().1, saved.cells, rejection)
  }

  sheet
}

fn write_row(edit sheet: csv.Writer, number: Int, cells: Cells, rejection: Rejection) {
  sheet.write_cell("{number}")
  for column in Column.all {
    sheet.write_cell("{fit_to_upload(cells.get(column))}{doubt_mark(column, rejection)}")
  }

  explanation = rejection.explain()
  sheet.write_cell(explanation.reason.name)
  sheet.write_cell(on_one_line(explanation.detail))
  sheet.end_row()
}

// With a cell too many or too few, a row's numbers may be in the wrong columns. So they mustn't
// read as numbers until someone has checked them.
fn doubt_mark(column: Column, rejection: Rejection) -> Str {
  if rejection is :misfit(:wrong_cell_count) and column is not :id { "?" } else { "" }
}

// A line break among enough commas would have the whole sheet refused. A `detail` is never read
// back, so it always loses its breaks, but a crew's own cell keeps them if it can.
fn fit_to_upload(cell: Str) -> Text {
  if survey_file.may_hide_a_row(cell, columns.size) { on_one_line(cell) } else { cell }
}

fn on_one_line(text: Str) -> Text {
  text.replace("\r\n", " ").replace("\r", " ").replace("\n", " ")
}

// Whether a row that's being read has a lasting reason. A crew may have a `reason` column of its
// own beside the sheet's, so each one counts.
pub fn is_resent(line: [Text], header: [Text]) -> Bool {
  require line.size == header.size

  for index, name in header {
    if name != reason_column { continue }
    word = csv.unescape_formula(line[index].trim())
    if lasting_reasons.any(reason => reason.name == word) { return true }
  }

  false
}
