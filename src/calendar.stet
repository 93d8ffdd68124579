// The days of the year on which payment periods begin.
import time { Date }

pub table Frequency | words: Str    | per_year: Int {
  monthly           | "monthly"     | 12
  quarterly         | "quarterly"   | 4
  half_yearly       | "half yearly" | 2
  yearly            | "yearly"      | 1
}

// In a month that's too short for `day`, it's the month's last day.
pub data DayOfYear { month: time.Month, day: time.Day }

spec fn DayOfYear.falls_on(self, date: Date) -> Bool {
  date.month == @month
    and (date.day == @day
      or (date.day < @day and date.day == time.days_in_month(date.year, date.month)))
}

// The days from `start` up to, but not including, `end`.
pub data Period { start: Date, end: Date }

pub fn Period.days(self) -> Int { time.days_between(@start, @end) }

pub fn Period.last_day(self) -> Date {
  claim time.days_between(result, @end) == 1

  @end.plus_days(-1) else panic("a period has a day in it")
}

pub fn earlier(a: Date, b: Date) -> Date {
  if a < b { a } else { b }
}

pub data Calendar { days: List<DayOfYear> } where days.size > 0

pub spec fn Calendar.is_payment_day(self, date: Date) -> Bool {
  any day in @days { day.falls_on(date) }
}

// Whether the period runs from one payment day to the very next.
pub spec fn Calendar.has_period(self, period: Period) -> Bool {
  @is_payment_day(period.start) and @is_payment_day(period.end) and every date: Date {
    if period.start < date < period.end { not @is_payment_day(date) }
  }
}

// The same day of the month, at equal steps through the year.
pub fn evenly_spaced(frequency: Frequency, first: DayOfYear) -> Calendar {
  step = 12 / frequency.per_year
  Calendar {
    days: List.filled_by(frequency.per_year, n => DayOfYear {
      ..first,
      month: (first.month - 1 + n * step) % 12 + 1,
    }),
  }
}

// A period can reach into the year before or after, so that year has to exist too.
pub fn has_periods_around(date: Date) -> Bool { 1 <= date.year <= 9998 }

pub fn Calendar.period_around(self, date: Date) -> Period {
  require has_periods_around(date)

  claim result.start <= date < result.end
  claim @has_period(result)

  var start = @days[0].in_year(date.year - 1), end = @days[0].in_year(date.year + 1)
  for year in date.year - 1..date.year + 2 {
    invariant @is_payment_day(start) and @is_payment_day(end)
    invariant every other: Date {
      if other.year < year and start < other < end { not @is_payment_day(other) }
    }

    for done, day in @days {
      invariant @is_payment_day(start) and @is_payment_day(end)
      invariant every other: Date {
        if other.year < year and start < other < end { not @is_payment_day(other) }
      }

      invariant every other: Date {
        if other.year == year and start < other < end {
          every at in 0..done { not @days[at].falls_on(other) }
        }
      }

      boundary = day.in_year(year)
      if start < boundary <= date { start = boundary }
      if date < boundary < end { end = boundary }
    }
  }

  Period { start, end }
}

fn DayOfYear.in_year(self, year: time.Year) -> Date {
  claim result.year == year and @falls_on(result)

  Date { year, month: @month, day: min(@day, time.days_in_month(year, @month)) }
}
