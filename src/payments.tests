import ./calendar { DayOfYear }
import ./fraction { whole }
import ./helpers { date }

const calendar_quarters = Terms {
  unit: :year,
  frequency: :quarterly,
  timing: :in_advance,
  calendar: calendar.evenly_spaced(:quarterly, DayOfYear { month: 1, day: 1 }),
  rounding: Rounding { step: ratio(1, 100), mode: :half_up },
}

// Bills 10,000 from `start` until the day before `end`, in a term that ends with November 2024.
fn billed(terms: Terms, start: Str, end: Str) -> List<Text> {
  term = Period { start: date("2024-01-01"), end: date("2024-12-01") }
  stretch = Stretch { days: Period { start: date(start), end: date(end) }, rent: whole(10_000) }
  terms.bill(stretch, term).map(payment => "{payment.due} {payment.amount.money_text()}")
}

test "whole periods cost the same, and a part costs its share of the period's days" {
  // 2,500 x 46/91, then two whole quarters, then 2,500 x 1/92.
  expect billed(calendar_quarters, "2024-02-15", "2024-10-02")
    == ["2024-02-15 1,263.74", "2024-04-01 2,500.00", "2024-07-01 2,500.00", "2024-10-01 27.17"]
}

test "in arrears, a part is due on the last day of its period, or of the term" {
  terms = Terms { ..calendar_quarters, timing: :in_arrears }
  expect billed(terms, "2024-04-01", "2024-04-02") == ["2024-06-30 27.47"]
  expect billed(terms, "2024-07-01", "2024-12-01") == ["2024-09-30 2,500.00", "2024-11-30 1,657.61"]
}

test "a monthly rent can be paid quarterly" {
  expect billed(Terms { ..calendar_quarters, unit: :month }, "2024-01-01", "2024-04-01")
    == ["2024-01-01 30,000.00"]
}
