// Holds one review: works out its clause, applies the floor and the cap, and rounds the new rent.
part proofs/review

import big
import ./clause { Clause }
import ./collar { Collar, Outcome }
import ./evaluation {
  Evaluation, Note, Occasion, has_estimate, has_no_late_figure, shows_current_figures,
}
import ./expression { Definition, Formula, Value }
import ./figures { Figures }
import ./fraction { Fraction, at_most, whole }
import ./meaning { Setting }
import ./rebasing { Rebasing, Rebasings, has_rebasing, keeps_to_one_base }
import ./rounding { Rounding }

// Stops a mistaken clause that keeps multiplying the rent by itself.
const max_rent_digits = 100

// A new rent, and every number that went into it. The working is printed from these. Only `hold`
// makes one, so its claims are true of every review.
pub type Review {
  pub readonly occasion: Occasion,
  pub readonly notes: List<Note>,
  pub readonly asked: Fraction,   // The value of the clause's `change` or `new rent`.
  pub readonly change: Fraction,  // The same, as a change to the rent.
  pub readonly collar: Collar,
  pub readonly brought: Fraction,  // The excess that earlier reviews left.
  pub readonly outcome: Outcome,
  pub readonly exact_rent: Fraction,
  pub readonly rounding: Rounding,
  pub readonly rent: Fraction,
}

pub fn hold(
  clause: Clause,
  occasion: Occasion,
  brought: Fraction,
  figures: Figures,
  rebasings: Rebasings,
  definitions: [Definition],
) -> Review {
  proved require rebasings.are_those_of(figures)

  claim if succeeds {
    result.occasion == occasion
      and result.brought == brought
      and has_no_late_figure(result.notes, occasion.date)
      and result.follows(clause, figures, definitions)
      and result.rent.is_positive()
      and not is_runaway(result.rent)
  }

  claim if succeeds { shows_current_figures(result.notes, figures, occasion.date) }
  claim if succeeds { keeps_to_one_base(result.notes, figures) }

  // Its working has an estimate just when the file's figures alone wouldn't give this review.
  claim if succeeds {
    has_estimate(result.notes)
      == not result.follows(clause, figures.without_assumptions(), definitions)
  }

  // A review is rejected only if a formula has no value, it mixes bases, it leaves excess
  // unsettled, its limits cross, or the rent would be nothing or a runaway.
  spec setting = Setting { occasion, figures, definitions }
  claim if fails
      and not (refuse_mixed_bases failed _)
      and not leaves_excess_unsettled(clause, brought)
      and change_of(clause, setting) is some(change)
      and collar_of(clause, setting) is some(collar) {
    rounded =
      clause.rounding.apply(rent_after(occasion.rent, collar.apply(change, brought).applied))
    not rounded.is_positive() or is_runaway(rounded)
  }

  // A `new rent` that has no limits is the rent that the tenant gets, but for rounding.
  claim if succeeds
      and clause.basis is :new_rent(_)
      and clause.floor is none
      and clause.cap is none {
    result.exact_rent.equals(result.asked.top(), result.asked.bottom())
  }

  var evaluation = Evaluation(occasion, figures, definitions)
  (asked, change) = work_out_change(edit evaluation, clause)
  collar = work_out_limits(edit evaluation, clause)

  // These checks come after the formulas, so that a late figure is always named. Mixed bases are
  // first, since they could be what breaks the others.
  refuse_mixed_bases(evaluation, clause, figures, rebasings)
  refuse_unsettled_excess(evaluation, clause, brought)
  refuse_crossed_limits(evaluation, clause, collar)

  outcome = collar.apply(change, brought)
  exact_rent = rent_after(occasion.rent, outcome.applied)
  proof new_rent_is_reached(occasion.rent, asked, outcome.applied, exact_rent)
  rent = clause.rounding.apply(exact_rent)
  refuse_rent_out_of_range(evaluation, clause, rent)

  Review {
    occasion,
    notes: evaluation.notes,
    asked,
    change,
    collar,
    brought,
    outcome,
    exact_rent,
    rounding: clause.rounding,
    rent,
  }
}

// Gives the value of the clause's `change` or `new rent`, and the same as a change to the rent.
fn work_out_change(edit evaluation: Evaluation, clause: Clause) -> (Fraction, Fraction) {
  claim if succeeds and clause.basis is :new_rent(_) {
    meaning.growth(:number((old evaluation).occasion.rent), :number(result.0))
      == Value.number(result.1)
  }

  asked = evaluation.number(clause.basis.formula().expr)
  change = match clause.basis {
    :change(_) => asked
    :new_rent(_) =>
      (asked.over(evaluation.occasion.rent) else panic("a rent is above zero")).minus(whole(1))
  }

  (asked, change)
}

fn work_out_limits(edit evaluation: Evaluation, clause: Clause) -> Collar {
  floor = limit(edit evaluation, clause.floor)
  cap = limit(edit evaluation, clause.cap)
  Collar { floor, cap, excess: clause.excess }
}

fn limit(edit evaluation: Evaluation, formula: Formula?) -> Fraction? {
  evaluation.number((try formula).expr)
}

pub fn rent_after(rent: Fraction, change: Fraction) -> Fraction {
  claim result.equals(
    rent.top() * (change.bottom() + change.top()),
    rent.bottom() * change.bottom(),
  )

  factor = whole(1).plus(change)
  product = rent.times(factor)
  proof fraction.product_is_exact(
    product,
    rent,
    rent.top(),
    rent.bottom(),
    factor,
    change.bottom() + change.top(),
    change.bottom(),
  )
  product
}

fn refuse_mixed_bases(
  evaluation: Evaluation,
  clause: Clause,
  figures: Figures,
  rebasings: Rebasings,
) {
  proved require rebasings.are_those_of(figures)
  claim succeeds == keeps_to_one_base(evaluation.notes, figures)

  // A rebasing that comes after a review never gets it rejected.
  claim if fails {
    any one: Rebasing {
      has_rebasing(figures, one) and one.published <= evaluation.occasion.date
    }
  }

  Rebasing { index, month, published, value, replaced } =
    rebasings.first_dividing(rebasing.sources(evaluation.notes)) else return
  fail evaluation.rejection(
    clause.at,
    "uses figures from before and after {index} was rebased on {published}, when its value for {month} was revised from {replaced.text()} to {value.text()}; add the older figures on the new base, with that publication date",
  )
}

fn refuse_unsettled_excess(evaluation: Evaluation, clause: Clause, brought: Fraction) {
  if clause.basis is :new_rent(_) and clause.excess is none and brought.is_positive() {
    fail evaluation.rejection(
      clause.at,
      "sets a new rent while {brought.percent_text()} of excess is carried; add 'clear excess' to drop it, or 'keep excess' to leave it for later reviews",
    )
  }
}

fn refuse_crossed_limits(evaluation: Evaluation, clause: Clause, collar: Collar) {
  if collar.floor is some(floor) and collar.cap is some(cap) and floor.is_above(cap) {
    fail evaluation.rejection(
      clause.at,
      "has a floor of {floor.percent_text()}, which is above its cap of {cap.percent_text()}",
    )
  }
}

fn refuse_rent_out_of_range(evaluation: Evaluation, clause: Clause, rent: Fraction) {
  if not rent.is_positive() {
    fail evaluation.rejection(
      clause.at,
      "gives a rent of {rent.money_text()}, but a rent must be above zero",
    )
  }

  if rent.reaches_power_of_ten(max_rent_digits) {
    fail evaluation.rejection(
      clause.at,
      "gives a rent with more than {max_rent_digits} digits before the point",
    )
  }
}

// The rest defines the terms that the claims use, and is never run.

// Whether the rent follows from the review's own numbers, by its collar and its rounding.
spec fn Review.adds_up(self) -> Bool {
  applied = @outcome.applied
  @collar.gives(@change, @brought, @outcome)
    and @exact_rent.equals(
      @occasion.rent.top() * (applied.bottom() + applied.top()),
      @occasion.rent.bottom() * applied.bottom(),
    )
    and @rounding.rounds(@exact_rent, @rent)
}

// Whether the review's numbers are the ones that this clause calls for, and its rent follows from
// them.
pub spec fn Review.follows(
  self,
  clause: Clause,
  figures: Figures,
  definitions: [Definition],
) -> Bool {
  setting = Setting { occasion: @occasion, figures, definitions }
  number_of(clause.basis.formula(), setting) == @asked
    and change_of(clause, setting) == @change
    and collar_of(clause, setting) == @collar
    and not leaves_excess_unsettled(clause, @brought)
    and @rounding == clause.rounding
    and @adds_up()
}

// Whether a `new rent` meets a balance, and says neither `keep excess` nor `clear excess`.
spec fn leaves_excess_unsettled(clause: Clause, brought: Fraction) -> Bool {
  clause.basis is :new_rent(_)
    and brought.top() > 0
    and clause.excess != :keep
    and clause.excess != :clear
}

// Whether it has more than 100 digits before the point.
pub spec fn is_runaway(rent: Fraction) -> Bool { rent.top() >= big.power(10, 100) * rent.bottom() }

spec fn number_of(formula: Formula, setting: Setting) -> Fraction? {
  some(:number(number)) = setting.value(formula.expr) else return none
  number
}

// The change that the clause asks for. Carried excess is no part of it.
spec fn change_of(clause: Clause, setting: Setting) -> Fraction? {
  asked = try number_of(clause.basis.formula(), setting)
  if clause.basis is :change(_) { return asked }
  some(:number(change)) =
    meaning.growth(:number(setting.occasion.rent), :number(asked)) else return none
  change
}

// Is none if a limit can't be worked out, or if the floor is above the cap.
spec fn collar_of(clause: Clause, setting: Setting) -> Collar? {
  floor: Fraction? = if clause.floor is some(formula) {
    try number_of(formula, setting)
  } else {
    none
  }

  cap: Fraction? = if clause.cap is some(formula) { try number_of(formula, setting) } else { none }
  if floor is some(low) and cap is some(high) and not at_most(low, high) { return none }
  Collar { floor, cap, excess: clause.excess }
}
