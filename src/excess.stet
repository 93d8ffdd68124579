// Adds up a lease's changes, to prove that carrying excess neither overcharges nor loses anything.
// The total doesn't read the balance, so it doesn't share the bookkeeping's mistakes. None of this
// is run.
import ./collar { Collar, Outcome }
import ./fraction { Fraction, at_most, is_sum }
import ./review { Review }

// A fraction that needn't be in lowest terms.
pub spec data Total { top: Int, bottom: Int }

// All the changes that the clauses asked for, after their floors, less all that were applied.
pub spec fn held_back(reviews: [Review]) -> Total {
  claim result.bottom > 0

  last = reviews.last() else return Total { top: 0, bottom: 1 }
  moved(held_back(reviews[..reviews.size - 1]), last.outcome.floored, last.outcome.applied)
}

// What the last review left for later ones.
pub spec fn balance(reviews: [Review]) -> Total {
  last = reviews.last() else return Total { top: 0, bottom: 1 }
  total_of(last.outcome.carried)
}

// Whether no review has `clear excess`, or a cap without `carry excess forward`.
pub spec fn keep_all_excess(reviews: [Review]) -> Bool {
  every held in reviews { drops_nothing(held.collar) }
}

spec fn drops_nothing(collar: Collar) -> Bool {
  collar.excess != :clear and (collar.cap is none or collar.excess == :carry)
}

// Whether these reviews apply no more than they ask for themselves. Unless they drop some excess,
// the balance is just what they've held back.
pub spec fn stand_alone(reviews: [Review]) -> Bool {
  held_back(reviews).top >= 0
    and (not keep_all_excess(reviews) or lead(held_back(reviews), balance(reviews)) == 0)
}

// Positive if `a` is the larger, and zero if they're equal.
pub spec fn lead(a: Total, b: Total) -> Int { a.top * b.bottom - b.top * a.bottom }

spec fn total_of(amount: Fraction) -> Total { Total { top: amount.top(), bottom: amount.bottom() } }

// `total + gain - loss`
spec fn moved(total: Total, gain: Fraction, loss: Fraction) -> Total {
  common = gain.bottom() * loss.bottom()
  Total {
    top: total.top * common
      + (gain.top() * loss.bottom() - loss.top() * gain.bottom()) * total.bottom,
    bottom: total.bottom * common,
  }
}

pub proof fn balance_was_held_back(reviews: [Review]) {
  require every at, held in reviews {
    held.collar.gives(held.change, held.brought, held.outcome)
      and if at == 0 {
        held.brought.top() == 0
      } else {
        held.brought == reviews[at - 1].outcome.carried
      }
  }

  claim held_back(reviews).top >= 0 and lead(held_back(reviews), balance(reviews)) >= 0
  claim if keep_all_excess(reviews) { lead(held_back(reviews), balance(reviews)) == 0 }

  if reviews.last() is some(last) {
    earlier = reviews[..reviews.size - 1]
    balance_was_held_back(earlier)
    before = held_back(earlier)
    brought = total_of(last.brought)
    one_review(last.collar, last.change, last.brought, last.outcome)
    moving_keeps_order(before, brought, last.outcome.floored, last.outcome.applied)
    order_is_transitive(
      held_back(reviews),
      moved(brought, last.outcome.floored, last.outcome.applied),
      balance(reviews),
    )
  }
}

// Positive if the review lost excess, and negative if it made some up.
spec fn dropped(brought: Fraction, outcome: Outcome) -> Int {
  lead(moved(total_of(brought), outcome.floored, outcome.applied), total_of(outcome.carried))
}

proof fn one_review(collar: Collar, change: Fraction, brought: Fraction, outcome: Outcome) {
  require collar.gives(change, brought, outcome)

  claim dropped(brought, outcome) >= 0
  claim if drops_nothing(collar) { dropped(brought, outcome) == 0 }

  prove if collar.excess != :clear and outcome.banked.top() == 0 and outcome.used.top() == 0 {
    brought.equals(outcome.carried.top(), outcome.carried.bottom())
  }

  if collar.excess == :clear {
    clearing_adds_nothing(brought, outcome)
  } else if collar.cap is not some(cap) or at_most(outcome.floored, cap) {
    using_drops_nothing(brought, outcome)
  } else if collar.excess == :carry {
    banking_drops_nothing(brought, outcome)
  } else {
    // The last case: a cap that doesn't carry drops the change above it.
    capping_adds_nothing(brought, outcome)
  }
}

proof fn using_drops_nothing(brought: Fraction, outcome: Outcome) {
  require is_sum(outcome.applied, outcome.floored, outcome.used)
  require is_sum(brought, outcome.carried, outcome.used)
  claim dropped(brought, outcome) == 0
}

proof fn banking_drops_nothing(brought: Fraction, outcome: Outcome) {
  require is_sum(outcome.floored, outcome.banked, outcome.applied)
  require is_sum(outcome.carried, brought, outcome.banked)
  claim dropped(brought, outcome) == 0
}

proof fn capping_adds_nothing(brought: Fraction, outcome: Outcome) {
  require at_most(outcome.applied, outcome.floored)
  require brought.equals(outcome.carried.top(), outcome.carried.bottom())
  claim dropped(brought, outcome) >= 0

  prove dropped(brought, outcome)
    == lead(total_of(outcome.floored), total_of(outcome.applied)) * brought.bottom()
      * outcome.carried.bottom()
}

proof fn clearing_adds_nothing(brought: Fraction, outcome: Outcome) {
  require at_most(outcome.applied, outcome.floored), brought.top() >= 0, outcome.carried.top() == 0
  claim dropped(brought, outcome) >= 0
}

proof fn moving_keeps_order(a: Total, b: Total, gain: Fraction, loss: Fraction) {
  claim if lead(a, b) >= 0 { lead(moved(a, gain, loss), moved(b, gain, loss)) >= 0 }
  claim if lead(a, b) == 0 { lead(moved(a, gain, loss), moved(b, gain, loss)) == 0 }
}

proof fn order_is_transitive(a: Total, b: Total, c: Total) {
  require a.bottom > 0, b.bottom > 0, c.bottom > 0, lead(a, b) >= 0, lead(b, c) >= 0

  claim lead(a, c) >= 0
  claim if lead(a, b) == 0 and lead(b, c) == 0 { lead(a, c) == 0 }
  claim if c.top >= 0 { a.top >= 0 }

  prove lead(a, c) * b.bottom == lead(a, b) * c.bottom + lead(b, c) * a.bottom
}
