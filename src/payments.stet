// Turns the rents in force over a lease into payments.
import time { Date }
import ./calendar { Calendar, Frequency, Period, earlier }
import ./fraction { Fraction, ratio }
import ./rounding { Rounding }

// The length of time that a rent is quoted for.
pub table RentUnit | per_year: Int {
  year             | 1
  month            | 12
}

pub table Timing | words: Str {
  in_advance     | "in advance"
  in_arrears     | "in arrears"
}

pub data Terms {
  unit: RentUnit,
  frequency: Frequency,
  timing: Timing,
  calendar: Calendar,
  rounding: Rounding,
}

// A rent, and the days that it's in force.
pub data Stretch { days: Period, rent: Fraction }

// `days` is the part of the payment period `period` that this pays for.
pub data Payment { due: Date, days: Period, period: Period, rent: Fraction, amount: Fraction }

// Whether the payments run from `start` to `end`, with no day left out and none charged twice.
pub spec fn covers(payments: [Payment], start: Date, end: Date) -> Bool {
  if payments.is_empty() { return start == end }
  payments[0].days.start == start
    and payments[payments.size - 1].days.end == end
    and (every payment in payments { payment.days.start < payment.days.end })
    and (every at in 1..payments.size { payments[at - 1].days.end == payments[at].days.start })
}

// Gives one payment for each payment period, or part of one, in the stretch.
pub fn Terms.bill(self, stretch: Stretch, term: Period) -> List<Payment> {
  require stretch.days.start <= stretch.days.end

  claim covers(result, stretch.days.start, stretch.days.end)
  claim every payment in result {
    payment.rent == stretch.rent
      and stretch.days.start <= payment.days.start
      and payment.days.end <= stretch.days.end
  }

  var payments = List<Payment>(), start = stretch.days.start
  while start < stretch.days.end {
    invariant stretch.days.start <= start <= stretch.days.end
      and covers(payments, stretch.days.start, start)

    period = @calendar.period_around(start)
    days = Period { start, end: earlier(period.end, stretch.days.end) }
    due = match @timing {
      :in_advance => start
      :in_arrears => Period { start, end: earlier(period.end, term.end) }.last_day()
    }

    amount = @rounding.apply(@instalment(stretch.rent).times(ratio(days.days(), period.days())))
    payments.push(Payment { due, days, period, rent: stretch.rent, amount })
    start = days.end
  }

  payments
}

// What a whole payment period costs before rounding, however many days it has.
pub fn Terms.instalment(self, rent: Fraction) -> Fraction {
  rent.times(ratio(@unit.per_year, @frequency.per_year))
}
