// Runs a lease from its first day: each review in turn, and then the payments between them.
import time { Date }
import ./calendar { Period }
import ./evaluation { Occasion, has_no_late_figure }
import ./figures { Figures }
import ./fraction { Fraction, whole }
import ./lease { Lease }
import ./particulars { Particulars }
import ./payments { Payment, Stretch, covers }
import ./review { Review }

// `reviews` are in the same order as the lease's. `end` is the day after the last that's billed.
pub data Schedule { reviews: List<Review>, payments: List<Payment>, end: Date }

// With `until`, the schedule stops after the payment that covers that day. Later reviews aren't
// held, so their figures needn't exist yet.
pub fn build(lease: Lease, figures: Figures, until: Date? = none) -> Schedule {
  require if until is some(day) { lease.particulars.term.start <= day }

  claim if succeeds {
    follow_the_lease(result.reviews, lease, figures) and use_no_late_figure(result.reviews)
  }

  claim if fails { review.hold failed _ }

  claim if succeeds {
    covers(result.payments, lease.particulars.term.start, result.end)
      and every payment in result.payments {
        any count in 0..=result.reviews.size {
          follows_reviews(payment, lease.particulars.rent, result.reviews, count)
        }
      }
  }

  claim if succeeds and until is none {
    result.end == lease.particulars.term.end and result.reviews.size == lease.reviews.size
  }

  var end = lease.particulars.term.end, review_count = lease.reviews.size
  if until is some(day) and day < end {
    review_count = lease.reviews.partition_point(planned => planned.date <= day)
    if lease.reviews.get(review_count) is some(next) { end = next.date }
    end = calendar.earlier(end, lease.particulars.payable.calendar.period_around(day).end)
  }

  reviews = hold_reviews(lease, review_count, figures)
  Schedule { payments: bill(lease.particulars, reviews, end), reviews, end }
}

// Whether these are the lease's first reviews, each held on its own date and by its own clause.
spec fn follow_the_lease(reviews: [Review], lease: Lease, figures: Figures) -> Bool {
  reviews.size <= lease.reviews.size
    and is_chain(reviews, lease.particulars)
    and every at, held in reviews {
      held.occasion.date == lease.reviews[at].date
        and held.follows(lease.clauses[lease.reviews[at].clause], figures, lease.definitions)
    }
}

// Whether each review starts from the rent, the excess and the date that the one before it left.
// That's what keeps excess from being used twice.
spec fn is_chain(reviews: [Review], start: Particulars) -> Bool {
  every at, held in reviews {
    held.occasion.number == at + 1
      and held.occasion.start_date == start.term.start
      and held.occasion.start_rent == start.rent
      and if at == 0 {
        held.occasion.rent == start.rent
          and held.brought.top() == 0
          and held.occasion.previous_date == start.term.start
      } else {
        held.occasion.rent == reviews[at - 1].rent
          and held.brought == reviews[at - 1].outcome.carried
          and held.occasion.previous_date == reviews[at - 1].occasion.date
      }
  }
}

spec fn use_no_late_figure(reviews: [Review]) -> Bool {
  every held in reviews { has_no_late_figure(held.notes, held.occasion.date) }
}

// Holds the lease's first `count` reviews.
fn hold_reviews(lease: Lease, count: Size, figures: Figures) -> List<Review> {
  claim if succeeds {
    result.size == count and follow_the_lease(result, lease, figures) and use_no_late_figure(result)
  }

  start = lease.particulars
  var reviews = List<Review>()
  for planned in lease.reviews[..count] {
    previous: read Review? = reviews.last()
    occasion = Occasion {
      number: reviews.size + 1,
      date: planned.date,
      rent: previous?.rent else copy start.rent,
      previous_date: previous?.occasion.date else start.term.start,
      start_date: start.term.start,
      start_rent: copy start.rent,
    }

    brought = previous?.outcome.carried else whole(0)
    reviews.push(
      review.hold(lease.clauses[planned.clause], occasion, brought, figures, lease.definitions)
    )
  }

  reviews
}

// Whether the payment's days all lie between the first `count` reviews and the rest, and its rent
// is the one that those reviews left.
spec fn follows_reviews(
  payment: Payment,
  first_rent: Fraction,
  reviews: [Review],
  count: Int,
) -> Bool {
  require 0 <= count <= reviews.size

  (count == reviews.size or payment.days.end <= reviews[count].occasion.date)
    and if count == 0 {
      payment.rent == first_rent
    } else {
      reviews[count - 1].occasion.date <= payment.days.start
        and payment.rent == reviews[count - 1].rent
    }
}

// A review always starts a new payment, even if it leaves the rent as it was. So no payment depends
// on a review that comes after its first day.
fn bill(start: Particulars, reviews: [Review], end: Date) -> List<Payment> {
  claim covers(result, start.term.start, end)
  claim every payment in result {
    any count in 0..=reviews.size { follows_reviews(payment, start.rent, reviews, count) }
  }

  var payments = List<Payment>(), since = start.term.start, rent = start.rent
  for done, held in reviews {
    invariant covers(payments, start.term.start, since)
    invariant if done == 0 {
      rent == start.rent
    } else {
      rent == reviews[done - 1].rent and since == reviews[done - 1].occasion.date
    }

    invariant every payment in payments {
      any count in 0..=reviews.size { follows_reviews(payment, start.rent, reviews, count) }
    }

    days = Period { start: since, end: held.occasion.date }
    payments.append(start.payable.bill(Stretch { days, rent }, start.term))
    since = held.occasion.date
    rent = held.rent
  }

  payments.append(
    start.payable.bill(Stretch { days: Period { start: since, end }, rent }, start.term)
  )
  payments
}
