// Holds one review: works out its clause, applies the floor and the cap, and rounds the new rent.
import ./clause { Clause }
import ./collar { Collar, Outcome }
import ./evaluation { Evaluation, Note, Occasion, has_no_late_figure }
import ./expression { Definition, Formula }
import ./figures { Figures }
import ./fraction { Fraction, whole }
import ./rounding { Rounding }

// A new rent, and every number that went into it. The working is printed from these. Only `hold`
// makes one, so its claims are true of every review.
pub type Review {
  pub readonly occasion: Occasion,
  pub readonly notes: List<Note>,
  pub readonly asked: Fraction,   // The value of the clause's `change` or `new rent`.
  pub readonly change: Fraction,  // The same, as a change to the rent.
  pub readonly collar: Collar,
  pub readonly brought: Fraction,  // The excess that earlier reviews left.
  pub readonly outcome: Outcome,
  pub readonly exact_rent: Fraction,
  pub readonly rounding: Rounding,
  pub readonly rent: Fraction,
}

// Whether the rent follows from the review's own numbers, by its collar and its rounding.
spec fn Review.adds_up(self) -> Bool {
  @outcome == @collar.apply(@change, @brought)
    and @exact_rent == @occasion.rent.times(whole(1).plus(@outcome.applied))
    and @rent == @rounding.apply(@exact_rent)
}

pub fn hold(
  clause: Clause,
  occasion: Occasion,
  brought: Fraction,
  figures: Figures,
  definitions: [Definition],
) -> Review {
  claim if succeeds {
    result.occasion == occasion
      and result.brought == brought
      and has_no_late_figure(result.notes, occasion.date)
      and result.adds_up()
      and result.rounding == clause.rounding
      and result.rent.is_positive()
  }

  // None of the clause's limits is left out.
  claim if succeeds {
    (result.collar.floor is none) == (clause.floor is none)
      and (result.collar.cap is none) == (clause.cap is none)
      and result.collar.carries_excess == clause.carries_excess
  }

  var evaluation = Evaluation(occasion, figures, definitions)
  asked = evaluation.number(clause.basis.formula().expr)
  change = match clause.basis {
    :change(_) => asked
    :new_rent(_) => (asked.over(occasion.rent) else panic("a rent is above zero")).minus(whole(1))
  }

  floor = limit(edit evaluation, clause.floor)
  cap = limit(edit evaluation, clause.cap)
  if floor is some(low) and cap is some(high) and low.is_above(high) {
    fail evaluation.rejection(
      clause.at,
      "has a floor of {low.percent_text()}, which is above its cap of {high.percent_text()}",
    )
  }

  collar = Collar { floor, cap, carries_excess: clause.carries_excess }
  outcome = collar.apply(change, brought)
  exact_rent = occasion.rent.times(whole(1).plus(outcome.applied))
  rent = clause.rounding.apply(exact_rent)
  if not rent.is_positive() {
    fail evaluation.rejection(
      clause.at,
      "gives a rent of {rent.money_text()}, but a rent must be above zero",
    )
  }

  Review {
    occasion,
    notes: evaluation.notes,
    asked,
    change,
    collar,
    brought,
    outcome,
    exact_rent,
    rounding: clause.rounding,
    rent,
  }
}

fn limit(edit evaluation: Evaluation, formula: Formula?) -> Fraction? {
  evaluation.number((try formula).expr)
}
