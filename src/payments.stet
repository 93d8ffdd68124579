// Turns the rents in force over a lease into payments.
import time { Date, days_between }
import ./calendar { Calendar, Frequency, Period, earlier }
import ./fraction { Fraction, ratio }
import ./rounding { Rounding }

// The length of time that a rent is quoted for.
pub table RentUnit | per_year: Int {
  year             | 1
  month            | 12
}

pub table Timing | words: Str {
  in_advance     | "in advance"
  in_arrears     | "in arrears"
}

pub data Terms {
  unit: RentUnit,
  frequency: Frequency,
  timing: Timing,
  calendar: Calendar,
  rounding: Rounding,
}

// A rent, and the days that it's in force.
pub data Stretch { days: Period, rent: Fraction }

// `days` is the part of the payment period `period` that this pays for.
pub data Payment { due: Date, days: Period, period: Period, rent: Fraction, amount: Fraction }

// Whether the payments run from `start` to `end`, with no day left out and none charged twice.
pub spec fn covers(payments: [Payment], start: Date, end: Date) -> Bool {
  if payments.is_empty() { return start == end }
  payments[0].days.start == start
    and payments[payments.size - 1].days.end == end
    and (every payment in payments { payment.days.start < payment.days.end })
    and (every at in 1..payments.size { payments[at - 1].days.end == payments[at].days.start })
}

// Whether the payment is for days of one payment period, and its amount and due date are right.
pub spec fn Terms.charges(self, payment: Payment, term: Period) -> Bool {
  @calendar.has_period(payment.period)
    and payment.period.start <= payment.days.start < payment.days.end <= payment.period.end
    and @has_right_amount(payment)
    and @has_right_due_date(payment, term)
}

// The months are written out here, so that a slip in a table's `per_year` isn't in the claims too.
spec fn RentUnit.months(self) -> Int {
  match self {
    :year => 12
    :month => 1
  }
}

spec fn months_in(frequency: Frequency) -> Int {
  match frequency {
    :monthly => 1
    :quarterly => 3
    :half_yearly => 6
    :yearly => 12
  }
}

// Whether `cost` is exactly the rent for a period's months, times `days` over the period's days.
spec fn Terms.is_cost(self, cost: Fraction, rent: Fraction, days: Period, period: Period) -> Bool {
  cost.equals(
    rent.top() * months_in(@frequency) * days_between(days.start, days.end),
    rent.bottom() * @unit.months() * days_between(period.start, period.end),
  )
}

spec fn Terms.has_right_amount(self, payment: Payment) -> Bool {
  any cost: Fraction {
    @is_cost(cost, payment.rent, payment.days, payment.period)
      and @rounding.rounds(cost, payment.amount)
  }
}

spec fn Terms.has_right_due_date(self, payment: Payment, term: Period) -> Bool {
  match @timing {
    :in_advance => payment.due == payment.days.start
    :in_arrears =>
      min(days_between(payment.due, payment.period.end), days_between(payment.due, term.end)) == 1
  }
}

// Gives one payment for each payment period, or part of one, in the stretch.
pub fn Terms.bill(self, stretch: Stretch, term: Period) -> List<Payment> {
  require stretch.days.start <= stretch.days.end

  claim covers(result, stretch.days.start, stretch.days.end)
  claim every payment in result {
    payment.rent == stretch.rent
      and stretch.days.start <= payment.days.start
      and payment.days.end <= stretch.days.end
  }

  // A period is cut only where the stretch ends, since each part is rounded by itself.
  claim every payment in result {
    @charges(payment, term)
      and (payment.days.end == payment.period.end or payment.days.end == stretch.days.end)
  }

  var payments = List<Payment>(), start = stretch.days.start
  while start < stretch.days.end {
    invariant stretch.days.start <= start <= stretch.days.end
      and covers(payments, stretch.days.start, start)

    payment = @first_payment(Period { start, end: stretch.days.end }, stretch.rent, term)
    start = payment.days.end
    payments.push(payment)
  }

  payments
}

// Bills as many of the `unbilled` days as are in the same payment period as the first.
fn Terms.first_payment(self, unbilled: Period, rent: Fraction, term: Period) -> Payment {
  require unbilled.start < unbilled.end

  claim @charges(result, term) and result.rent == rent
  claim result.days.start == unbilled.start and result.days.end <= unbilled.end
  claim result.days.end == result.period.end or result.days.end == unbilled.end

  // Nobody is asked to pay before the days begin or after the lease is over, and never a negative
  // sum.
  claim if unbilled.end <= term.end { result.days.start <= result.due < term.end }
  claim if rent.top() >= 0 { result.amount.top() >= 0 }

  start = unbilled.start
  period = @calendar.period_around(start)
  days = Period { start, end: earlier(period.end, unbilled.end) }
  due = match @timing {
    :in_advance => start
    :in_arrears => Period { start, end: earlier(period.end, term.end) }.last_day()
  }

  Payment { due, days, period, rent, amount: @rounding.apply(@cost(rent, days, period)) }
}

// What these days of a payment period cost before rounding.
fn Terms.cost(self, rent: Fraction, days: Period, period: Period) -> Fraction {
  claim @is_cost(result, rent, days, period)
  claim if rent.top() >= 0 and days.start < days.end { result.top() >= 0 }

  instalment = @instalment(rent)
  share = ratio(days.days(), period.days())
  cost = instalment.times(share)
  proof fraction.product_is_exact(
    cost,
    instalment,
    rent.top() * months_in(@frequency),
    rent.bottom() * @unit.months(),
    share,
    days.days(),
    period.days(),
  )
  cost
}

// What a whole payment period costs before rounding, however many days it has.
pub fn Terms.instalment(self, rent: Fraction) -> Fraction {
  claim result.equals(rent.top() * months_in(@frequency), rent.bottom() * @unit.months())

  rent.times(ratio(@unit.per_year, @frequency.per_year))
}
