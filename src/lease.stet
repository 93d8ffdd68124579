// A whole lease: its particulars, and then named values and review clauses.
import time { Date }
import ./clause { Clause }
import ./expression { Definition }
import ./formula_parser { parse_definition }
import ./particulars { Particulars }
import ./problem { Problem }
import ./scope { Scope }
import ./tokens { Tokens }

// `clause` is a position in the lease's clauses.
pub data PlannedReview { date: Date, clause: Size }

pub data Lease {
  particulars: Particulars,
  definitions: List<Definition>,
  clauses: List<Clause>,
  reviews: List<PlannedReview>,  // Earliest first.
}

pub fn parse(source: Str) -> Lease {
  var tokens = Tokens(source), scope = Scope(), clauses = List<Clause>()
  opening = particulars.parse(edit tokens)
  while not tokens.is_at_end() {
    if tokens.eat("let") {
      parse_definition(edit tokens, edit scope)
    } else if tokens.peek().text == "review" {
      clauses.push(clause.parse(edit tokens, edit scope, opening.term))
    } else {
      fail tokens.expected("'let' or 'review'")
    }
  }

  Lease {
    particulars: opening,
    definitions: scope.definitions,
    reviews: in_date_order(clauses),
    clauses,
  }
}

fn in_date_order(clauses: [Clause]) -> List<PlannedReview> {
  var reviews = List<PlannedReview>(), taken = Set<Date>()
  for position, written in clauses {
    for date in written.dates {
      if taken.has(date) { fail Problem(written.at, "there are two reviews on {date}") }
      taken.add(date)
      reviews.push(PlannedReview { date, clause: position })
    }
  }

  reviews.sort_by(review => review.date)
  reviews
}
