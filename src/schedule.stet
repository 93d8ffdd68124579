// Runs a lease from its first day: each review in turn, and then the payments between them.
import time { Date }
import ./calendar { Period }
import ./evaluation { Occasion, has_no_late_figure }
import ./figures { Figures }
import ./fraction { Fraction, whole }
import ./lease { Lease, PlannedReview }
import ./particulars { Particulars }
import ./payments { Payment, Stretch, covers }
import ./review { Review }

// `reviews` are in the same order as the lease's. `end` is the day after the last that's billed.
pub data Schedule { reviews: List<Review>, payments: List<Payment>, end: Date }

// With `until`, the schedule stops after the payment that covers that day. Later reviews aren't
// held, so their figures needn't exist yet.
pub fn build(lease: Lease, figures: Figures, until: Date? = none) -> Schedule {
  require if until is some(day) { lease.particulars.term.start <= day }

  claim if succeeds {
    is_chain(result.reviews, lease.particulars.rent) and use_no_late_figure(result.reviews)
  }

  claim if succeeds {
    covers(result.payments, lease.particulars.term.start, result.end)
      and every payment in result.payments {
        any count in 0..=result.reviews.size {
          follows_reviews(payment, lease.particulars.rent, result.reviews, count)
        }
      }
  }

  claim if succeeds and until is none {
    result.end == lease.particulars.term.end and result.reviews.size == lease.reviews.size
  }

  var end = lease.particulars.term.end, review_count = lease.reviews.size
  if until is some(day) and day < end {
    review_count = lease.reviews.partition_point(planned => planned.date <= day)
    if lease.reviews.get(review_count) is some(next) { end = next.date }
    end = calendar.earlier(end, lease.particulars.payable.calendar.period_around(day).end)
  }

  reviews = hold_reviews(lease, lease.reviews[..review_count], figures)
  Schedule { payments: bill(lease.particulars, reviews, end), reviews, end }
}

// Whether each review starts from the rent and the excess that the one before it left. That's what
// keeps excess from being used twice.
spec fn is_chain(reviews: [Review], first_rent: Fraction) -> Bool {
  first = reviews.first() else return true
  first.occasion.rent == first_rent and first.brought.top() == 0 and every at in 1..reviews.size {
    reviews[at].occasion.rent == reviews[at - 1].rent
      and reviews[at].brought == reviews[at - 1].outcome.carried
  }
}

spec fn use_no_late_figure(reviews: [Review]) -> Bool {
  every held in reviews { has_no_late_figure(held.notes, held.occasion.date) }
}

fn hold_reviews(lease: Lease, plan: [PlannedReview], figures: Figures) -> List<Review> {
  claim if succeeds {
    is_chain(result, lease.particulars.rent) and use_no_late_figure(result)
  }

  claim if succeeds {
    result.size == plan.size
      and every at in 0..result.size { result[at].occasion.date == plan[at].date }
  }

  start = lease.particulars
  var reviews = List<Review>()
  for planned in plan {
    previous: read Review? = reviews.last()
    occasion = Occasion {
      number: reviews.size + 1,
      date: planned.date,
      rent: previous?.rent else copy start.rent,
      previous_date: previous?.occasion.date else start.term.start,
      start_date: start.term.start,
      start_rent: copy start.rent,
    }

    brought = previous?.outcome.carried else whole(0)
    reviews.push(
      review.hold(lease.clauses[planned.clause], occasion, brought, figures, lease.definitions)
    )
  }

  reviews
}

// Whether the payment's days all lie between the first `count` reviews and the rest, and its rent
// is the one that those reviews left.
spec fn follows_reviews(
  payment: Payment,
  first_rent: Fraction,
  reviews: [Review],
  count: Int,
) -> Bool {
  require 0 <= count <= reviews.size

  (count == reviews.size or payment.days.end <= reviews[count].occasion.date)
    and if count == 0 {
      payment.rent == first_rent
    } else {
      reviews[count - 1].occasion.date <= payment.days.start
        and payment.rent == reviews[count - 1].rent
    }
}

// A review always starts a new payment, even if it leaves the rent as it was. So no payment depends
// on a review that comes after its first day.
fn bill(start: Particulars, reviews: [Review], end: Date) -> List<Payment> {
  claim covers(result, start.term.start, end)
  claim every payment in result {
    any count in 0..=reviews.size { follows_reviews(payment, start.rent, reviews, count) }
  }

  var payments = List<Payment>(), since = start.term.start, rent = start.rent
  for done, held in reviews {
    invariant covers(payments, start.term.start, since)
    invariant if done == 0 {
      rent == start.rent
    } else {
      rent == reviews[done - 1].rent and since == reviews[done - 1].occasion.date
    }

    invariant every payment in payments {
      any count in 0..=reviews.size { follows_reviews(payment, start.rent, reviews, count) }
    }

    days = Period { start: since, end: held.occasion.date }
    payments.append(start.payable.bill(Stretch { days, rent }, start.term))
    since = held.occasion.date
    rent = held.rent
  }

  payments.append(
    start.payable.bill(Stretch { days: Period { start: since, end }, rent }, start.term)
  )
  payments
}
