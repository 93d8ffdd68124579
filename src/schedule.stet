// Runs a lease from its first day: each review in turn, and then the payments between them.
part proofs/schedule

import time { Date }
import ./calendar { Period }
import ./evaluation { Occasion, has_estimate, has_no_late_figure }
import ./excess { balance, held_back, keep_all_excess, lead, stand_alone }
import ./figures { Figures }
import ./fraction { Fraction, whole }
import ./lease { Lease }
import ./particulars { Particulars }
import ./payments { Payment, Stretch, covers }
import ./rebasing { Rebasings, keeps_to_one_base }
import ./review { Review }

// `reviews` are in the same order as the lease's. `end` is the day after the last that's billed.
// `forecast_from` is the date of the first review that reached an estimate.
pub data Schedule {
  reviews: List<Review>,
  payments: List<Payment>,
  end: Date,
  forecast_from: Date?,
}

// Whether a review on this day, or a payment that begins on it, is a forecast. Otherwise it's firm.
pub fn Schedule.is_forecast(self, day: Date) -> Bool {
  @forecast_from is some(first) and first <= day
}

// With `until`, the schedule stops after the payment that covers that day. Later reviews aren't
// held, so their figures needn't exist yet.
pub fn build(lease: Lease, figures: Figures, until: Date? = none) -> Schedule {
  require if until is some(day) { lease.particulars.term.start <= day }

  claim if succeeds {
    follow_the_lease(result.reviews, lease, figures) and use_no_late_figure(result.reviews)
  }

  claim if succeeds { mix_no_bases(result.reviews, figures) }

  // Over the lease, the tenant is never charged more points of increase than the clauses asked for.
  // Where every cap carries its excess and none is cleared, each point that the landlord didn't get
  // is still owed.
  claim if succeeds { held_back(result.reviews).top >= 0 }
  claim if succeeds and keep_all_excess(result.reviews) {
    lead(held_back(result.reviews), balance(result.reviews)) == 0
  }

  claim if succeeds { use_no_ended_excess(result.reviews, lease) }

  // Nothing that depends on an estimate is firm, and nothing is a forecast until something does.
  claim if succeeds {
    marks_reviews(result, lease, figures) and marks_payments(result)
  }

  claim if fails { review.hold failed _ }

  claim if succeeds {
    covers(result.payments, lease.particulars.term.start, result.end)
      and every payment in result.payments { is_right(payment, lease, result.reviews) }
  }

  // No payment runs past a review, and none is for days after a review that wasn't held.
  claim if succeeds {
    every payment in result.payments {
      every at, planned in lease.reviews {
        payment.days.end <= planned.date
          or (planned.date <= payment.days.start and at < result.reviews.size)
      }
    }
  }

  // `until` leaves out the reviews and payments that begin after it, and nothing else.
  claim if succeeds {
    if until is some(day) and day < lease.particulars.term.end {
      day < result.end <= lease.particulars.term.end
        and (every payment in result.payments { payment.days.start <= day })
        and every at, planned in lease.reviews {
          (at < result.reviews.size) == (planned.date <= day)
        }
    } else {
      result.end == lease.particulars.term.end and result.reviews.size == lease.reviews.size
    }
  }

  (review_count, end) = extent(lease, until)
  reviews = hold_reviews(lease, review_count, figures)
  payments = bill(lease, reviews, end)
  forecast_from = reviews.first_where(held => has_estimate(held.notes))?.occasion.date
  built = Schedule { reviews, payments, end, forecast_from }

  proof {
    excess.balance_was_held_back(built.reviews)
    ended_excess_is_gone(built.reviews, lease, figures)
    forecasts_are_marked(built, lease, figures)

    // This step keeps the proof quick.
    if until is some(day) and day < lease.particulars.term.end {
      begin_by(built, lease, day, lease.particulars.payable.calendar.period_around(day))
    }
  }

  built
}

// Gives how many of the lease's reviews to hold, and the day after the last one to bill.
fn extent(lease: Lease, until: Date?) -> (Size, Date) {
  var review_count = lease.reviews.size, end = lease.particulars.term.end
  if until is some(day) and day < end {
    review_count = lease.reviews.partition_point(planned => planned.date <= day)
    if lease.reviews.get(review_count) is some(next) { end = next.date }
    end = calendar.earlier(end, lease.particulars.payable.calendar.period_around(day).end)
  }

  (review_count, end)
}

// Holds the lease's first `count` reviews.
fn hold_reviews(lease: Lease, count: Size, figures: Figures) -> List<Review> {
  claim if succeeds {
    result.size == count and follow_the_lease(result, lease, figures) and use_no_late_figure(result)
  }

  claim if succeeds { note_their_estimates(result, lease, figures) }
  claim if succeeds { mix_no_bases(result, figures) }

  start = lease.particulars
  rebasings = Rebasings(figures)
  var reviews = List<Review>()
  for planned in lease.reviews[..count] {
    previous: read Review? = reviews.last()
    occasion = Occasion {
      number: reviews.size + 1,
      date: planned.date,
      rent: previous?.rent else copy start.rent,
      previous_date: previous?.occasion.date else start.term.start,
      start_date: start.term.start,
      start_rent: copy start.rent,
    }

    brought = previous?.outcome.carried else whole(0)
    reviews.push(
      review.hold(
        lease.clauses[planned.clause],
        occasion,
        brought,
        figures,
        rebasings,
        lease.definitions,
      )
    )
  }

  reviews
}

// A review always starts a new payment, even if it leaves the rent as it was. So no payment depends
// on a review that comes after its first day.
fn bill(lease: Lease, reviews: [Review], end: Date) -> List<Payment> {
  proved require every at, held in reviews { held.occasion.date == next_change(lease, at) }
  proved require end == next_change(lease, reviews.size)
    or (end < next_change(lease, reviews.size)
      and lease.particulars.payable.calendar.is_payment_day(end))

  claim covers(result, lease.particulars.term.start, end)
  claim every payment in result { is_right(payment, lease, reviews) }
  claim every payment in result { payment.days.end <= end }

  start = lease.particulars
  var payments = List<Payment>(), since = start.term.start, rent = start.rent
  for done, held in reviews {
    invariant covers(payments, start.term.start, since)
    invariant if done == 0 {
      rent == start.rent
    } else {
      rent == reviews[done - 1].rent and since == reviews[done - 1].occasion.date
    }

    invariant every payment in payments { is_right(payment, lease, reviews) }

    days = Period { start: since, end: held.occasion.date }
    payments.append(start.payable.bill(Stretch { days, rent }, start.term))
    since = held.occasion.date
    rent = held.rent
  }

  payments.append(
    start.payable.bill(Stretch { days: Period { start: since, end }, rent }, start.term)
  )
  payments
}

// The rest defines the terms that the claims use, and is never run.

// Whether these are the lease's first reviews, each held on its own date and by its own clause.
spec fn follow_the_lease(reviews: [Review], lease: Lease, figures: Figures) -> Bool {
  reviews.size <= lease.reviews.size
    and is_chain(reviews, lease.particulars)
    and every at, held in reviews {
      held.occasion.date == lease.reviews[at].date
        and held.follows(lease.clauses[lease.reviews[at].clause], figures, lease.definitions)
    }
}

// Whether each review starts from the rent, the excess and the date that the one before it left.
// That's what keeps excess from being used twice.
spec fn is_chain(reviews: [Review], start: Particulars) -> Bool {
  every at, held in reviews {
    held.occasion.number == at + 1
      and held.occasion.start_date == start.term.start
      and held.occasion.start_rent == start.rent
      and if at == 0 {
        held.occasion.rent == start.rent
          and held.brought.top() == 0
          and held.occasion.previous_date == start.term.start
      } else {
        held.occasion.rent == reviews[at - 1].rent
          and held.brought == reviews[at - 1].outcome.carried
          and held.occasion.previous_date == reviews[at - 1].occasion.date
      }
  }
}

spec fn use_no_late_figure(reviews: [Review]) -> Bool {
  every held in reviews { has_no_late_figure(held.notes, held.occasion.date) }
}

spec fn mix_no_bases(reviews: [Review], figures: Figures) -> Bool {
  every held in reviews { keeps_to_one_base(held.notes, figures) }
}

// Whether no earlier excess is charged after a clause that ends it. The reviews that follow add up
// as if the lease began there.
spec fn use_no_ended_excess(reviews: [Review], lease: Lease) -> Bool {
  reviews.size <= lease.reviews.size and every at in 0..reviews.size {
    if lease.clauses[lease.reviews[at].clause].ends_excess() { stand_alone(reviews[at + 1..]) }
  }
}

// Whether a review is firm just when it, and each before it, follows its clause with no
// assumptions. So no assumed rate has any part in it.
spec fn marks_reviews(schedule: Schedule, lease: Lease, figures: Figures) -> Bool {
  schedule.reviews.size <= lease.reviews.size and every at, held in schedule.reviews {
    schedule.is_forecast(held.occasion.date)
      == any earlier in 0..=at { needs_assumptions(schedule.reviews, earlier, lease, figures) }
  }
}

spec fn needs_assumptions(reviews: [Review], at: Int, lease: Lease, figures: Figures) -> Bool {
  require 0 <= at < reviews.size <= lease.reviews.size

  not reviews[at].follows(
    lease.clauses[lease.reviews[at].clause],
    figures.without_assumptions(),
    lease.definitions,
  )
}

// Whether a payment is a forecast just when it has a day on or after a forecast review.
spec fn marks_payments(schedule: Schedule) -> Bool {
  every payment in schedule.payments {
    schedule.is_forecast(payment.days.start) == any held in schedule.reviews {
      schedule.is_forecast(held.occasion.date) and held.occasion.date < payment.days.end
    }
  }
}

spec fn note_their_estimates(reviews: [Review], lease: Lease, figures: Figures) -> Bool {
  reviews.size <= lease.reviews.size and every at, held in reviews {
    has_estimate(held.notes) == needs_assumptions(reviews, at, lease, figures)
  }
}

// Whether the payment is at the rent in force on its days, with the right amount and due date.
spec fn is_right(payment: Payment, lease: Lease, reviews: [Review]) -> Bool {
  lease.particulars.payable.charges(payment, lease.particulars.term)
    and any count in 0..=reviews.size { follows_reviews(payment, lease, reviews, count) }
}

// Whether the payment's days all lie between the lease's first `count` reviews and the rest, held
// or not, and its rent is the one that those reviews left. It stops short of its period's end only
// for the next review or the end of the term.
spec fn follows_reviews(payment: Payment, lease: Lease, reviews: [Review], count: Int) -> Bool {
  require 0 <= count <= reviews.size

  next = next_change(lease, count)
  payment.days.end <= next
    and (payment.days.end == next or payment.days.end == payment.period.end)
    and if count == 0 {
      payment.rent == lease.particulars.rent
    } else {
      reviews[count - 1].occasion.date <= payment.days.start
        and payment.rent == reviews[count - 1].rent
    }
}

// The day after the last on which the rent that `count` reviews leave is in force.
spec fn next_change(lease: Lease, count: Int) -> Date {
  if lease.reviews.get(count) is some(next) { next.date } else { lease.particulars.term.end }
}
