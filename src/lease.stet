// A whole lease: its particulars, and then named values and review clauses.
import time { Date }
import ./clause { Clause }
import ./expression { Definition }
import ./formula_parser { parse_definition }
import ./particulars { Particulars }
import ./problem { Problem }
import ./scope { Scope }
import ./tokens { Tokens }

// `clause` is a position in the lease's clauses.
pub data PlannedReview { date: Date, clause: Size }

// Only `parse` makes one, so these claims are true of every lease.
pub type Lease {
  pub readonly particulars: Particulars,
  pub readonly definitions: List<Definition>,
  pub readonly clauses: List<Clause>,
  pub readonly reviews: List<PlannedReview>,
}
  claim is_plan_of(@reviews, @clauses) and is_in_date_order(@reviews)
  claim every planned in @reviews {
    @particulars.term.start < planned.date < @particulars.term.end
  }

// Whether each review is on a date of its own clause, and each date of each clause has its review.
pub spec fn is_plan_of(reviews: [PlannedReview], clauses: [Clause]) -> Bool {
  (every planned in reviews {
    planned.clause < clauses.size and clauses[planned.clause].dates.has(planned.date)
  })
    and every position, written in clauses {
      every date in written.dates { reviews.has(PlannedReview { date, clause: position }) }
    }
}

// Earliest first, and no two on the same day.
pub spec fn is_in_date_order(reviews: [PlannedReview]) -> Bool {
  every later in 0..reviews.size {
    every earlier in 0..later { reviews[earlier].date < reviews[later].date }
  }
}

pub fn parse(source: Str) -> Lease {
  var tokens = Tokens(source), scope = Scope(), clauses = List<Clause>()
  opening = particulars.parse(edit tokens)
  while not tokens.is_at_end() {
    invariant every written in clauses { clause.are_within(written.dates, opening.term) }

    if tokens.eat("let") {
      parse_definition(edit tokens, edit scope)
    } else if tokens.peek().text == "review" {
      clauses.push(clause.parse(edit tokens, edit scope, opening.term))
    } else {
      fail tokens.expected("'let' or 'review'")
    }
  }

  Lease {
    particulars: opening,
    definitions: scope.definitions,
    reviews: in_date_order(clauses),
    clauses,
  }
}

fn in_date_order(clauses: [Clause]) -> List<PlannedReview> {
  claim if succeeds { is_plan_of(result, clauses) and is_in_date_order(result) }

  var reviews = List<PlannedReview>(), taken = Set<Date>()
  for position, written in clauses {
    invariant every planned in reviews { taken.has(planned.date) }
    invariant have_different_dates(reviews)

    for date in written.dates {
      invariant every planned in reviews { taken.has(planned.date) }
      invariant have_different_dates(reviews)

      if taken.has(date) { fail Problem(written.at, "there are two reviews on {date}") }
      taken.add(date)
      reviews.push(PlannedReview { date, clause: position })
    }
  }

  reviews.sort_by(review => review.date)
  prove have_different_dates(reviews)
  reviews
}

spec fn have_different_dates(reviews: [PlannedReview]) -> Bool {
  every later in 0..reviews.size {
    every earlier in 0..later { reviews[earlier].date != reviews[later].date }
  }
}
