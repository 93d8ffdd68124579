// The lemmas about a whole schedule. None of this is run.
part of schedule

proof fn ended_excess_is_gone(reviews: [Review], lease: Lease, figures: Figures) {
  require follow_the_lease(reviews, lease, figures)
  claim use_no_ended_excess(reviews, lease)

  prove every at in 0..reviews.size {
    if lease.clauses[lease.reviews[at].clause].ends_excess() { stand_alone(reviews[at + 1..]) }
  } by {
    if lease.clauses[lease.reviews[at].clause].ends_excess() {
      review.leaves_no_excess(
        reviews[at],
        lease.clauses[lease.reviews[at].clause],
        figures,
        lease.definitions,
      )
      excess.balance_was_held_back(reviews[at + 1..])
    }
  }
}

proof fn forecasts_are_marked(schedule: Schedule, lease: Lease, figures: Figures) {
  require note_their_estimates(schedule.reviews, lease, figures)
  require every at, held in schedule.reviews { held.occasion.date == next_change(lease, at) }
  require schedule.forecast_from
    == schedule.reviews.first_where(held => has_estimate(held.notes))?.occasion.date
  require every payment in schedule.payments {
    payment.days.start < payment.days.end and every held in schedule.reviews {
      payment.days.end <= held.occasion.date or held.occasion.date <= payment.days.start
    }
  }

  claim marks_reviews(schedule, lease, figures)
  claim marks_payments(schedule)
}

// Each payment but the first begins on a payment day or at a review, and neither comes between
// `day` and the schedule's end.
proof fn begin_by(schedule: Schedule, lease: Lease, day: Date, period: Period) {
  require lease.particulars.term.start <= day, period.start <= day, schedule.end <= period.end
  require lease.particulars.payable.calendar.has_period(period)
  require schedule.end <= next_change(lease, schedule.reviews.size)
  require every count in 0..schedule.reviews.size { next_change(lease, count) <= day }
  require covers(schedule.payments, lease.particulars.term.start, schedule.end)
  require every payment in schedule.payments {
    payment.days.end <= schedule.end and is_right(payment, lease, schedule.reviews)
  }

  claim every payment in schedule.payments { payment.days.start <= day }
}
