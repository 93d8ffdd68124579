// The index figures that the user supplies, and estimates of later ones. They're private to this
// module, so the only way to get one is to say which review it's for.
import csv
import time { Date, YearMonth }
import ./assumption { Assumption }
import ./fraction { Fraction }

// One row of the file. A month's earliest is its first publication, and the rest are revisions.
pub data Publication { value: Fraction, published: Date }

// A month's figure as it stood on a review's date.
pub data Figure {
  index: Text,
  month: YearMonth,
  value: Fraction,
  published: Date,
  revised_from: Fraction? = none,  // The value that was published just before, if there was one.
}

// Stands for a figure that's yet to come. It's made from `latest`, its index's last in the file.
pub data Estimate { month: YearMonth, value: Fraction, expected: Date, latest: Figure }

// A revision by more than this is a rebasing.
const rebasing_percent = 5

// A revision that's so large that it's taken to put its whole index on a new base from that day.
pub data Rebasing {
  index: Text,
  month: YearMonth,
  published: Date,
  value: Fraction,
  replaced: Fraction,
}

pub type Figures {
  by_month: Map<(Text, YearMonth), List<Publication>>,
  latest_months: Map<Text, YearMonth> = Map(),
  spellings: Map<Text, Text> = Map(),  // Each index's name, by its `plain_name`.
  pub readonly assumptions: List<Assumption> = [],
}
  claim every key, history in @by_month {
    history.size > 0
      and is_oldest_first(history)
      and @latest_months.get(key.0) is some(latest)
      and key.1 <= latest
  }
  claim every index, latest in @latest_months { @by_month.has((index, latest)) }
  claim every index, _ in @latest_months { @spellings.get(plain_name(index)) == index }

  // No index's figures are split between two spellings of its name.
  claim every index, _ in @latest_months {
    every other, _ in @latest_months { index == other or plain_name(index) != plain_name(other) }
  }

// What's left of a name without the differences that are easily mistyped, or can't be seen.
fn plain_name(index: Str) -> Text { index.lower_ascii().replace(" ", "").replace("\u{a0}", "") }

pub spec fn is_oldest_first(history: [Publication]) -> Bool {
  every later in 0..history.size {
    every earlier in 0..later { history[earlier].published < history[later].published }
  }
}

// `too_late` has the date of the first publication. An expected date is none if it's after the year
// 9999.
pub type Unavailable = missing | too_late(Date) | expected_too_late(Date?)

pub data UnknownIndex { index: Text }

pub data BadRow { line: Int, message: Text }

pub fn Figures.empty() -> Figures { Figures { by_month: Map() } }

pub spec fn Figures.listed(self, index: Text, month: YearMonth) -> List<Publication>? {
  @by_month.get((index, month))
}

spec fn Figures.history(self, index: Text, month: YearMonth) -> [Publication] {
  history = @listed(index, month) else return []
  history
}

// What had been published for the month by that day, oldest first.
pub spec fn Figures.known_on(self, index: Text, month: YearMonth, day: Date) -> [Publication] {
  // A revision is never known before the first publication.
  claim if @history(index, month).first() is some(first) and first.published <= day {
    result.first() == first
  } else {
    result.is_empty()
  }

  @history(index, month).filter(one => one.published <= day)
}

// Whether this is its month's newest publication by that day, with the value of the one before.
pub spec fn Figures.is_current(self, figure: Figure, day: Date) -> Bool {
  known = @known_on(figure.index, figure.month, day)
  known.last() == Publication { value: figure.value, published: figure.published }
    and known.get(known.size - 2)?.value == figure.revised_from
}

pub spec fn Figures.has_rebasing(self, rebasing: Rebasing) -> Bool {
  is_rebased_by(@history(rebasing.index, rebasing.month), rebasing)
}

// Whether it's one of these revisions, and more than 5% above or below the value before.
spec fn is_rebased_by(history: [Publication], rebasing: Rebasing) -> Bool {
  Rebasing { published, value, replaced, .. } = rebasing
  now = value.top() * replaced.bottom()
  before = replaced.top() * value.bottom()
  (100 * now > 105 * before or 100 * now < 95 * before) and any at in 1..history.size {
    history[at] == Publication { value, published } and history[at - 1].value == replaced
  }
}

pub spec fn Figures.without_assumptions(self) -> Figures { Figures { ..self, assumptions: [] } }

// Gives the month's newest publication by the review date. One on that date itself is in time.
pub fn Figures.for_review(self, index: Text, month: YearMonth, review_date: Date) -> Figure {
  claim match @listed(index, month) {
    none => fails Unavailable.missing
    some(history) => if history[0].published > review_date {
      first = history[0].published
      fails Unavailable.too_late(first)
    } else {
      succeeds
        and history.has(Publication { value: result.value, published: result.published })
        and every other in history {
          other.published <= result.published or other.published > review_date
        }
    }
  }

  claim if succeeds { result.published <= review_date }
  claim if succeeds {
    result.index == index and result.month == month and @is_current(result, review_date)
  }

  history = @by_month.get((index, month)) else fail Unavailable.missing
  in_time = history.partition_point(one => one.published <= review_date)
  proof known_ones_come_first(history, review_date, in_time)
  if in_time == 0 { fail Unavailable.too_late(history[0].published) }
  newest = history[in_time - 1]
  revised_from = history.get(in_time - 2)?.value
  Figure { index, month, value: newest.value, published: newest.published, revised_from }
}

proof fn known_ones_come_first(history: [Publication], day: Date, count: Int) {
  require 0 <= count <= history.size
  require every at, one in history { (one.published <= day) == (at < count) }
  claim history.filter(one => one.published <= day) == history[..count]

  if history.size > 0 {
    known_ones_come_first(history[..history.size - 1], day, min(count, history.size - 1))
  }
}

// Is none unless the index has an assumption, and the month is after its latest.
pub fn Figures.estimate_for_review(
  self,
  index: Text,
  month: YearMonth,
  review_date: Date,
) -> Estimate? {
  // An estimate never stands in for a figure in the file, or fills a gap before one.
  claim every listed_month: YearMonth {
    if month <= listed_month and @listed(index, listed_month) is not none {
      succeeds and result is none
    }
  }

  claim if succeeds and result is some(estimate) {
    estimate.latest.published <= review_date and estimate.expected <= review_date
  }

  assumed = try @assumptions.first_where(one => one.index == index)
  latest_month = try @latest_month(index)
  months = latest_month.months_until(month)
  if months <= 0 { return none }

  // A revision doesn't delay the months that follow, so they're counted from the first publication.
  history = @by_month.get((index, latest_month)) else panic("an index's latest month has a figure")
  expected = history[0].published.plus_months(months) else fail Unavailable.expected_too_late(none)
  if expected > review_date { fail Unavailable.expected_too_late(expected) }
  latest = @for_review(index, latest_month, review_date)
  Estimate { month, value: assumed.value_after(latest.value, months), expected, latest }
}

// Is none if there are no figures for this index.
pub fn Figures.latest_month(self, index: Text) -> YearMonth? {
  claim if result is some(latest) { @listed(index, latest) is not none }
  claim every month: YearMonth {
    if @listed(index, month) is not none { result is some(latest) and month <= latest }
  }

  @latest_months.get(index)
}

// Every rebasing of every index, in no particular order.
pub fn Figures.rebasings(self) -> List<Rebasing> {
  claim every one: Rebasing { result.has(one) == @has_rebasing(one) }

  var found = List<Rebasing>()
  for (index, month), history in @by_month {
    invariant every one: Rebasing {
      found.has(one) == (@has_rebasing(one) and not _rest.has((one.index, one.month)))
    }

    found.append(rebasings_in(history, index, month))
  }

  found
}

fn rebasings_in(history: [Publication], index: Text, month: YearMonth) -> List<Rebasing> {
  claim every one: Rebasing {
    result.has(one) == (one.index == index and one.month == month and is_rebased_by(history, one))
  }

  var found = List<Rebasing>()
  for at, Publication { value, published } in history {
    invariant every one: Rebasing {
      found.has(one)
        == (one.index == index and one.month == month and is_rebased_by(history[..at], one))
    }

    if history.get(at - 1) is some(before) and value.strays_from(before.value, rebasing_percent) {
      found.push(Rebasing { index, month, published, value, replaced: before.value })
    }
  }

  found
}

pub fn Figures.assume(edit self, take assumed: Assumption) {
  if @latest_month(assumed.index) is none { fail UnknownIndex { index: assumed.index } }
  @assumptions.push(assumed)
}

// How this name was written when it was first met, which may be now.
fn Figures.first_spelling(edit self, index: Text) -> Text {
  @spellings.get_or_insert(plain_name(index), index)
}

// Returns false if the month already has a publication on that day.
fn Figures.add(edit self, figure: Figure) -> Bool {
  proved require @spellings.get(plain_name(figure.index)) == figure.index

  claim result == not any one in (old self).history(figure.index, figure.month) {
    one.published == figure.published
  }

  // No row is lost or altered, and none is made up.
  claim every one: Publication {
    @history(figure.index, figure.month).has(one)
      == ((old self).history(figure.index, figure.month).has(one)
        or (result and one == Publication { value: figure.value, published: figure.published }))
  }

  claim every other: (Text, YearMonth) {
    other == (figure.index, figure.month) or @by_month.get(other) == (old @by_month).get(other)
  }

  if @latest_month(figure.index) is not some(latest) or latest < figure.month {
    @latest_months[figure.index] = figure.month
  }

  key = (figure.index, figure.month)
  edit history = @by_month.get_or_insert(key, [])
  at = history.partition_point(one => one.published < figure.published)
  if history.get(at) is some(next) and next.published == figure.published { return false }
  history.insert(at, Publication { value: figure.value, published: figure.published })
  true
}

// Two files with the same rows for a month give it the same history, whatever order they came in.
pub proof fn row_order_makes_no_difference(a: [Publication], b: [Publication]) {
  require is_oldest_first(a), is_oldest_first(b)
  require every one in a { b.has(one) }, every one in b { a.has(one) }
  claim a == b

  if a.size > 0 and b.size > 0 {
    row_order_makes_no_difference(a[..a.size - 1], b[..b.size - 1])
  }
}

// Reads CSV with the columns index, month, value and published. Any others are ignored.
pub fn read(text: Str) -> Figures {
  read_rows(text) catch csv.ParseError(e) {
    fail BadRow { line: e.line, message: "{e.kind.message()}" }
  }
}

// Where the cells that matter are in each row.
data Columns { index: Size, month: Size, value: Size, published: Size, count: Size }

// The library's `named_reader` would refuse two columns of one name, even among those ignored.
fn find_columns(rows: csv.Reader) -> Columns {
  Columns {
    index: find_column(rows, "index"),
    month: find_column(rows, "month"),
    value: find_column(rows, "value"),
    published: find_column(rows, "published"),
    count: rows.row.size,
  }
}

fn find_column(rows: csv.Reader, wanted: Str) -> Size {
  names = rows.row.map(name => name.trim().lower_ascii())
  if names.count(name => name == wanted) > 1 {
    fail bad_row(rows, "two columns have the same name")
  }

  names.find_where(name => name == wanted)
    else fail bad_row(rows, "the first line must be index,month,value,published")
}

fn read_rows(text: Str) -> Figures {
  var rows = csv.reader(text, ','), figures = Figures.empty()
  _ = rows.next()  // An empty file leaves the row empty, so it lacks every column.
  columns = find_columns(rows)
  while rows.next() {
    if rows.row.size != columns.count {
      fail bad_row(rows, "a row has a different number of cells than the header")
    }

    // A spreadsheet saves an empty row as a line of commas.
    if rows.row.all(cell => cell.is_blank()) { continue }

    figure = read_figure(rows, columns)
    spelling = figures.first_spelling(figure.index)
    if spelling != figure.index {
      fail bad_row(
        rows,
        "the index '{figure.index}' differs from the earlier '{spelling}' only in capitals, spaces or no-break spaces",
      )
    }

    if not figures.add(figure) {
      fail bad_row(
        rows,
        "{figure.index} for {figure.month} is given twice with the publication date {figure.published}",
      )
    }
  }

  figures
}

fn read_figure(rows: csv.Reader, columns: Columns) -> Figure {
  index = cell(rows, columns.index)
  if index.is_empty() { fail bad_row(rows, "the index has no name") }

  month = YearMonth.parse(cell(rows, columns.month))
    else fail bad_cell(rows, columns.month, "month", "a month such as 2024-01")
  published = Date.parse(cell(rows, columns.published))
    else fail bad_cell(rows, columns.published, "published", "a date such as 2024-02-14")
  if fraction.read(cell(rows, columns.value)) is not some(value) or not value.is_positive() {
    fail bad_cell(rows, columns.value, "value", "a number above zero such as 290.6")
  }

  // A mistyped year here could let a late figure through.
  if published < month.first_day() {
    fail bad_row(
      rows,
      "{index} for {month} can't have been published on {published}, before that month",
    )
  }

  Figure { index, month, value, published }
}

fn cell(rows: csv.Reader, column: Size) -> Str { rows.row[column].trim() }

fn bad_row(rows: csv.Reader, message: Str) -> BadRow { BadRow { line: rows.line, message } }

fn bad_cell(rows: csv.Reader, column: Size, name: Str, expected: Str) -> BadRow {
  bad_row(rows, "in the {name} column, expected {expected}, but found '{cell(rows, column)}'")
}
