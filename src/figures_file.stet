// Reads the figures file.
import csv
import time { Date, YearMonth }
import ./figures { Clash, Figures, Publication, Row }
import ./fraction

pub data BadRow { line: Int, message: Text }

// Reads CSV with the columns index, month, value and published. Any others are ignored.
pub fn read(text: Str) -> Figures {
  read_rows(text) catch csv.ParseError(e) {
    fail BadRow { line: e.line, message: "{e.kind.message()}" }
  }
}

// Where the cells that matter are in each row.
data Columns { index: Size, month: Size, value: Size, published: Size, count: Size }

// The library's `named_reader` would refuse two columns of one name, even among those ignored.
fn find_columns(rows: csv.Reader) -> Columns {
  Columns {
    index: find_column(rows, "index"),
    month: find_column(rows, "month"),
    value: find_column(rows, "value"),
    published: find_column(rows, "published"),
    count: rows.row.size,
  }
}

fn find_column(rows: csv.Reader, wanted: Str) -> Size {
  names = rows.row.map(name => name.trim().lower_ascii())
  if names.count(name => name == wanted) > 1 {
    fail bad_row(rows, "two columns have the same name")
  }

  names.find_where(name => name == wanted)
    else fail bad_row(rows, "the first line must be index,month,value,published")
}

fn read_rows(text: Str) -> Figures {
  var rows = csv.reader(text, ','), figures = Figures.empty()
  _ = rows.next()  // An empty file leaves the row empty, so it lacks every column.
  columns = find_columns(rows)
  while rows.next() {
    if rows.row.size != columns.count {
      fail bad_row(rows, "a row has a different number of cells than the header")
    }

    // A spreadsheet saves an empty row as a line of commas.
    if rows.row.all(cell => cell.is_blank()) { continue }

    row = read_row(rows, columns)
    figures.add(row) catch clash { fail bad_row(rows, clash_message(clash, row)) }
  }

  figures
}

fn read_row(rows: csv.Reader, columns: Columns) -> Row {
  index = cell(rows, columns.index)
  if index.is_empty() { fail bad_row(rows, "the index has no name") }

  month = YearMonth.parse(cell(rows, columns.month))
    else fail bad_cell(rows, columns.month, "month", "a month such as 2024-01")
  published = Date.parse(cell(rows, columns.published))
    else fail bad_cell(rows, columns.published, "published", "a date such as 2024-02-14")
  if fraction.read(cell(rows, columns.value)) is not some(value) or not value.is_positive() {
    fail bad_cell(rows, columns.value, "value", "a number above zero such as 290.6")
  }

  // A mistyped year here could let a late figure through.
  if published < month.first_day() {
    fail bad_row(
      rows,
      "{index} for {month} can't have been published on {published}, before that month",
    )
  }

  Row { index, month, publication: Publication { value, published } }
}

fn clash_message(clash: Clash, row: Row) -> Text {
  match clash {
    :misspelled(earlier) => "the index '{row.index}' differs from the earlier '{earlier}' only in capitals, spaces or no-break spaces"
    :repeated => "{row.index} for {row.month} is given twice with the publication date {row.publication.published}"
  }
}

fn cell(rows: csv.Reader, column: Size) -> Str { rows.row[column].trim() }

fn bad_row(rows: csv.Reader, message: Str) -> BadRow { BadRow { line: rows.line, message } }

fn bad_cell(rows: csv.Reader, column: Size, name: Str, expected: Str) -> BadRow {
  bad_row(rows, "in the {name} column, expected {expected}, but found '{cell(rows, column)}'")
}
