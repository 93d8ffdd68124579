// The index figures that the user supplies. They're private to this module, so the only way to get
// one is to say which review it's for.
import csv
import time { Date, YearMonth }
import ./fraction { Fraction }

pub data Figure { index: Text, month: YearMonth, value: Fraction, published: Date }

pub type Figures { by_month: Map<(Text, YearMonth), Figure> }

pub type Unavailable = missing | too_late(Figure)

pub data BadRow { line: Int, message: Text }

pub fn Figures.empty() -> Figures { Figures { by_month: Map() } }

pub spec fn Figures.listed(self, index: Text, month: YearMonth) -> Figure? {
  @by_month.get((index, month))
}

// A figure that's published on the review date itself is in time.
pub fn Figures.for_review(self, index: Text, month: YearMonth, review_date: Date) -> Figure {
  claim match @listed(index, month) {
    none => fails Unavailable.missing
    some(figure) => if figure.published > review_date {
      fails Unavailable.too_late(figure)
    } else {
      succeeds and result == figure
    }
  }

  claim if succeeds { result.published <= review_date }

  figure = @by_month.get((index, month)) else fail Unavailable.missing
  if figure.published > review_date { fail Unavailable.too_late(figure) }
  figure
}

pub fn Figures.has_index(self, index: Str) -> Bool {
  @by_month.any((_, figure) => figure.index == index)
}

// Reads CSV with the columns index, month, value and published. Any others are ignored.
pub fn read(text: Str) -> Figures {
  read_rows(text) catch csv.ParseError(e) {
    fail BadRow { line: e.line, message: "{e.kind.message()}" }
  }
}

fn read_rows(text: Str) -> Figures {
  var rows = csv.named_reader(text, ','), figures = Figures.empty()
  rows.rename_columns(name => name.trim().lower_ascii())
  if not ["index", "month", "value", "published"].all(name => rows.names.has(name)) {
    fail BadRow { line: 1, message: "the first line must be index,month,value,published" }
  }

  while rows.next() {
    // A spreadsheet saves an empty row as a line of commas.
    if rows.row.all(cell => cell.is_blank()) { continue }

    figure = read_figure(rows)
    key = (figure.index, figure.month)
    if figures.by_month.has(key) {
      fail bad_row(
        rows,
        "{figure.index} for {figure.month} is given twice; keep the one that the lease calls for",
      )
    }

    figures.by_month[key] = figure
  }

  figures
}

fn read_figure(rows: csv.Reader) -> Figure {
  index = cell(rows, "index")
  if index.is_empty() { fail bad_row(rows, "the index has no name") }

  month = YearMonth.parse(cell(rows, "month"))
    else fail bad_cell(rows, "month", "a month such as 2024-01")
  published = Date.parse(cell(rows, "published"))
    else fail bad_cell(rows, "published", "a date such as 2024-02-14")
  if fraction.read(cell(rows, "value")) is not some(value) or not value.is_positive() {
    fail bad_cell(rows, "value", "a number above zero such as 290.6")
  }

  // A mistyped year here could let a late figure through.
  if published < month.first_day() {
    fail bad_row(
      rows,
      "{index} for {month} can't have been published on {published}, before that month",
    )
  }

  Figure { index, month, value, published }
}

fn cell(rows: csv.Reader, column: Str) -> Str {
  (rows.get(column) else panic("the header was checked")).trim()
}

fn bad_row(rows: csv.Reader, message: Str) -> BadRow { BadRow { line: rows.line, message } }

fn bad_cell(rows: csv.Reader, column: Str, expected: Str) -> BadRow {
  bad_row(rows, "in the {column} column, expected {expected}, but found '{cell(rows, column)}'")
}
