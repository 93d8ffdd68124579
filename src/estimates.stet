// Estimates the figures that are yet to come, from an index's latest and its assumed rates.
import time { Date, YearMonth }
import ./figures { Figure, Figures, Unavailable }
import ./fraction { Fraction }

// Stands for a figure that's yet to come. It's made from `latest`, its index's last in the file.
pub data Estimate { month: YearMonth, value: Fraction, expected: Date, latest: Figure }

// Is none unless the index has an assumption, and the month is after its latest.
pub fn for_review(figures: Figures, index: Text, month: YearMonth, review_date: Date) -> Estimate? {
  // An estimate never stands in for a figure in the file, or fills a gap before one.
  claim every listed_month: YearMonth {
    if month <= listed_month and figures.listed(index, listed_month) is not none {
      succeeds and result is none
    }
  }

  claim if succeeds and result is some(estimate) {
    estimate.latest.published <= review_date and estimate.expected <= review_date
  }

  assumed = try figures.assumptions.first_where(one => one.index == index)
  latest_month = try figures.latest_month(index)
  months = latest_month.months_until(month)
  if months <= 0 { return none }

  // A revision doesn't delay the months that follow, so they're counted from the first publication.
  published =
    figures.first_published(index, latest_month) else panic("an index's latest month has a figure")
  expected = published.plus_months(months) else fail Unavailable.expected_too_late(none)
  if expected > review_date { fail Unavailable.expected_too_late(expected) }
  latest = figures.for_review(index, latest_month, review_date)
  Estimate { month, value: assumed.value_after(latest.value, months), expected, latest }
}
