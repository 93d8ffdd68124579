// Stores the index figures and the assumptions that the user supplies. The publications are private
// to this module, so the only way for a formula to get one is to say which review it's for.
import time { Date, YearMonth }
import ./assumption { Assumption }
import ./fraction { Fraction }

// A month's earliest is its first publication, and the rest are revisions.
pub data Publication { value: Fraction, published: Date }

// One row of the figures file.
pub data Row { index: Text, month: YearMonth, publication: Publication }

// A month's figure as it stood on a review's date.
pub data Figure {
  index: Text,
  month: YearMonth,
  value: Fraction,
  published: Date,
  revised_from: Fraction? = none,  // The value that was published just before, if there was one.
}

pub type Figures {
  by_month: Map<(Text, YearMonth), List<Publication>>,
  latest_months: Map<Text, YearMonth> = Map(),
  spellings: Map<Text, Text> = Map(),  // Each index's name, by its `plain_name`.
  pub readonly assumptions: List<Assumption> = [],
}
  claim every key, history in @by_month {
    history.size > 0
      and is_oldest_first(history)
      and @latest_months.get(key.0) is some(latest)
      and key.1 <= latest
  }
  claim every index, latest in @latest_months { @by_month.has((index, latest)) }
  claim every index, _ in @latest_months { @spellings.get(plain_name(index)) == index }

  // No index's figures are split between two spellings of its name.
  claim every index, _ in @latest_months {
    every other, _ in @latest_months { index == other or plain_name(index) != plain_name(other) }
  }

// What's left of a name without the differences that are easily mistyped, or can't be seen.
fn plain_name(index: Str) -> Text { index.lower_ascii().replace(" ", "").replace("\u{a0}", "") }

pub spec fn is_oldest_first(history: [Publication]) -> Bool {
  every later in 0..history.size {
    every earlier in 0..later { history[earlier].published < history[later].published }
  }
}

// `too_late` has the date of the first publication. An expected date is none if it's after the year
// 9999.
pub type Unavailable = missing | too_late(Date) | expected_too_late(Date?)

// Why a row can't be added. `misspelled` has the index's name as an earlier row wrote it.
pub type Clash = misspelled(Text) | repeated

pub data UnknownIndex { index: Text }

pub fn Figures.empty() -> Figures { Figures { by_month: Map() } }

pub spec fn Figures.listed(self, index: Text, month: YearMonth) -> List<Publication>? {
  @by_month.get((index, month))
}

pub spec fn Figures.history(self, index: Text, month: YearMonth) -> [Publication] {
  history = @listed(index, month) else return []
  history
}

// What had been published for the month by that day, oldest first.
pub spec fn Figures.known_on(self, index: Text, month: YearMonth, day: Date) -> [Publication] {
  // A revision is never known before the first publication.
  claim if @history(index, month).first() is some(first) and first.published <= day {
    result.first() == first
  } else {
    result.is_empty()
  }

  @history(index, month).filter(one => one.published <= day)
}

// Whether this is its month's newest publication by that day, with the value of the one before.
pub spec fn Figures.is_current(self, figure: Figure, day: Date) -> Bool {
  known = @known_on(figure.index, figure.month, day)
  known.last() == Publication { value: figure.value, published: figure.published }
    and known.get(known.size - 2)?.value == figure.revised_from
}

pub spec fn Figures.without_assumptions(self) -> Figures { Figures { ..self, assumptions: [] } }

// Gives the month's newest publication by the review date. One on that date itself is in time.
pub fn Figures.for_review(self, index: Text, month: YearMonth, review_date: Date) -> Figure {
  claim match @listed(index, month) {
    none => fails Unavailable.missing
    some(history) => if history[0].published > review_date {
      first = history[0].published
      fails Unavailable.too_late(first)
    } else {
      succeeds
        and history.has(Publication { value: result.value, published: result.published })
        and every other in history {
          other.published <= result.published or other.published > review_date
        }
    }
  }

  claim if succeeds { result.published <= review_date }
  claim if succeeds {
    result.index == index and result.month == month and @is_current(result, review_date)
  }

  history = @by_month.get((index, month)) else fail Unavailable.missing
  in_time = history.partition_point(one => one.published <= review_date)
  proof known_ones_come_first(history, review_date, in_time)
  if in_time == 0 { fail Unavailable.too_late(history[0].published) }
  newest = history[in_time - 1]
  revised_from = history.get(in_time - 2)?.value
  Figure { index, month, value: newest.value, published: newest.published, revised_from }
}

proof fn known_ones_come_first(history: [Publication], day: Date, count: Int) {
  require 0 <= count <= history.size
  require every at, one in history { (one.published <= day) == (at < count) }
  claim history.filter(one => one.published <= day) == history[..count]

  if history.size > 0 {
    known_ones_come_first(history[..history.size - 1], day, min(count, history.size - 1))
  }
}

pub fn Figures.first_published(self, index: Text, month: YearMonth) -> Date? {
  (try @by_month.get((index, month)))[0].published
}

// Is none if there are no figures for this index.
pub fn Figures.latest_month(self, index: Text) -> YearMonth? {
  claim if result is some(latest) { @listed(index, latest) is not none }
  claim every month: YearMonth {
    if @listed(index, month) is not none { result is some(latest) and month <= latest }
  }

  @latest_months.get(index)
}

// Every publication of every month, oldest first, including those that are too late for a review.
// So package.stet lets only the search for rebasings call this.
pub fn Figures.histories(self) -> read Map<(Text, YearMonth), List<Publication>> { @by_month }

pub fn Figures.assume(edit self, take assumed: Assumption) {
  if @latest_month(assumed.index) is none { fail UnknownIndex { index: assumed.index } }
  @assumptions.push(assumed)
}

// Refuses a row whose index's name is another spelling of an earlier one, or whose month already
// has a publication on that day.
pub fn Figures.add(edit self, row: Row) {
  spec earlier = (old self).history(row.index, row.month)
  claim (fails Clash.repeated) == any one in earlier { one.published == row.publication.published }

  // No row is lost or altered, and none is made up.
  claim every one: Publication {
    @history(row.index, row.month).has(one)
      == (earlier.has(one) or (succeeds and one == row.publication))
  }

  claim every other: (Text, YearMonth) {
    other == (row.index, row.month) or @by_month.get(other) == (old @by_month).get(other)
  }

  // The only other reason to refuse a row is its spelling.
  claim (fails Clash.misspelled(_))
    == ((old @spellings).get(plain_name(row.index)) is some(known) and known != row.index)

  Row { index, month, publication } = row
  spelling = @spellings.get_or_insert(plain_name(index), index)
  if spelling != index { fail Clash.misspelled(spelling) }

  if @latest_month(index) is not some(latest) or latest < month { @latest_months[index] = month }

  edit history = @by_month.get_or_insert((index, month), [])
  at = history.partition_point(one => one.published < publication.published)
  if history.get(at)?.published == publication.published { fail Clash.repeated }
  history.insert(at, publication)
}

// Two files with the same rows for a month give it the same history, whatever order they came in.
pub proof fn row_order_makes_no_difference(a: [Publication], b: [Publication]) {
  require is_oldest_first(a), is_oldest_first(b)
  require every one in a { b.has(one) }, every one in b { a.has(one) }
  claim a == b

  if a.size > 0 and b.size > 0 {
    row_order_makes_no_difference(a[..a.size - 1], b[..b.size - 1])
  }
}
