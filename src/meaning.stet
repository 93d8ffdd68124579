// What a formula means, as LANGUAGE.md gives it. Nothing here is run: evaluation is proved to agree
// with it, so keep the two apart.
import time { YearMonth }
import ./assumption { Assumption }
import ./evaluation { Occasion }
import ./expression { Definition, Expr, Extreme, Fact, Value }
import ./figures { Figures, Publication }
import ./fraction { Fraction, at_most, whole }
import ./kinds { Operator }
import ./rounding { Rounding }

// All that a formula can depend on.
pub spec data Setting { occasion: Occasion, figures: Figures, definitions: [Definition] }

// The same review as it would be with no `--assume`.
pub spec fn Setting.firm(self) -> Setting {
  Setting { ..self, figures: @figures.without_assumptions() }
}

// Is none if the review has to be rejected, or if the formula is one that the parser refuses.
pub spec fn Setting.value(self, expr: Expr) -> Value? {
  decreases (expr.depth, 1, 0)

  match expr.form {
    :literal(value) => value
    :fact(fact) => fact_value(fact, @occasion)
    :named(position) => {
      named = (try @definitions.get(position)).formula.expr
      if named.depth < expr.depth { @value(named) } else { none }
    }
    :figure(index, month) => {
      some(:month(measured)) = @value(month) else return none
      Value.number(try @figure(index, measured))
    }
    :negated(inner) => applied(:minus, :number(whole(0)), try @value(inner))
    :inverted(inner) => {
      some(:truth(holds)) = @value(inner) else return none
      Value.truth(not holds)
    }
    :binary(operator, left, right) => match (operator, try @value(left)) {
      (:both, :truth(false)) => Value.truth(false)
      (:either, :truth(true)) => Value.truth(true)
      (:both | :either, _) => @value(right)
      (_, first) => applied(operator, first, try @value(right))
    }
    :choice(condition, if_true, if_false) => {
      some(:truth(holds)) = @value(condition.expr) else return none
      if holds { @value(if_true) } else { @value(if_false) }
    }
    :extreme(extreme, first, rest) => @most(extreme, first, rest, expr.depth)
    :growth(earlier, later) => growth(try @value(earlier), try @value(later))
    :rounded(inner, rounding) => {
      some(:number(exact)) = @value(inner) else return none
      Value.number(try rounded(exact, rounding))
    }
  }
}

// A figure in the file is never estimated, even if it's too late for the review. An estimate starts
// from the latest month's newest value, but is expected by that month's first publication.
pub spec fn Setting.figure(self, index: Text, month: YearMonth) -> Fraction? {
  if @figures.listed(index, month) is not none { return @known_history(index, month).last()?.value }
  assumed = try @figures.assumptions.first_where(one => one.index == index)
  latest_month = try @figures.latest_month(index)
  known = @known_history(index, latest_month)
  months = latest_month.months_until(month)
  expected = try (try known.first()).published.plus_months(months)
  if months > 0 and expected <= @occasion.date {
    estimated(assumed, (try known.last()).value, months)
  } else {
    none
  }
}

// The least or the greatest of the values, which are all needed. `depth` shows that recursion ends.
pub spec fn Setting.most(self, extreme: Extreme, first: Expr, rest: [Expr], depth: Size) -> Value? {
  require first.depth < depth, every other in rest { other.depth < depth }
  decreases (depth, 0, rest.size)

  claim if result is not none {
    @value(first) is not none and every other in rest { @value(other) is not none }
  }

  if rest.is_empty() { return @value(first) }
  best = try @most(extreme, first, rest[..rest.size - 1], depth)
  last = try @value(rest[rest.size - 1])
  match extreme {
    :min => if is_less(last, best) { last } else { best }
    :max => if is_less(best, last) { last } else { best }
  }
}

// Whether they differ in nothing but figures and revisions that were published after the review.
// Those may have any values, or not be there at all, so long as estimates start from the same
// month. Removing an assumed index's late month could let a review estimate it, and not be
// rejected.
pub spec fn differ_only_in_late_figures(a: Setting, b: Setting) -> Bool {
  identical(a.occasion, b.occasion)
    and identical(a.definitions, b.definitions)
    and identical(a.figures.assumptions, b.figures.assumptions)
    and (every assumed in a.figures.assumptions {
      a.known_latest(assumed.index) == b.known_latest(assumed.index)
    })
    and every index: Text {
      every month: YearMonth {
        a.known_history(index, month) == b.known_history(index, month)
      }
    }
}

// No formula's value, and no rejection, depends on a figure that's published after its review.
pub proof fn late_figures_make_no_difference(a: Setting, b: Setting, expr: Expr) {
  require differ_only_in_late_figures(a, b)
  claim a.value(expr) == b.value(expr)

  prove every index: Text {
    every month: YearMonth { a.figure(index, month) == b.figure(index, month) }
  } by {
    same_figure(a, b, index, month)
  }

  same_value(a, b, expr)
}

proof fn same_figure(a: Setting, b: Setting, index: Text, month: YearMonth) {
  require differ_only_in_late_figures(a, b)
  claim a.figure(index, month) == b.figure(index, month)

  prove a.known_history(index, month) == b.known_history(index, month)
}

spec fn have_same_figures(a: Setting, b: Setting) -> Bool {
  identical(a.occasion, b.occasion)
    and identical(a.definitions, b.definitions)
    and every index: Text {
      every month: YearMonth { a.figure(index, month) == b.figure(index, month) }
    }
}

proof fn same_value(a: Setting, b: Setting, expr: Expr) {
  require have_same_figures(a, b)
  decreases (expr.depth, 1, 0)

  claim a.value(expr) == b.value(expr)

  match expr.form {
    :literal(_) | :fact(_) => {}
    :named(position) => if a.definitions.get(position) is some(named)
        and named.formula.expr.depth < expr.depth {
      same_value(a, b, named.formula.expr)
    }
    :figure(_, inner) | :negated(inner) | :inverted(inner) | :rounded(inner, _) =>
      same_value(a, b, inner)
    :binary(_, left, right) | :growth(left, right) => {
      same_value(a, b, left)
      same_value(a, b, right)
    }
    :choice(condition, if_true, if_false) => {
      same_value(a, b, condition.expr)
      same_value(a, b, if_true)
      same_value(a, b, if_false)
    }
    :extreme(extreme, first, rest) => same_extreme(a, b, extreme, first, rest, expr.depth)
  }
}

proof fn same_extreme(
  a: Setting,
  b: Setting,
  extreme: Extreme,
  first: Expr,
  rest: [Expr],
  depth: Size,
) {
  require have_same_figures(a, b)
  require first.depth < depth, every other in rest { other.depth < depth }
  decreases (depth, 0, rest.size)

  claim a.most(extreme, first, rest, depth) == b.most(extreme, first, rest, depth)

  same_value(a, b, rest.last() else first)
  if not rest.is_empty() {
    same_extreme(a, b, extreme, first, rest[..rest.size - 1], depth)
  }
}

spec fn Setting.known_history(self, index: Text, month: YearMonth) -> [Publication] {
  @figures.known_on(index, month, @occasion.date)
}

// The index's latest month, unless it was first published after the review.
spec fn Setting.known_latest(self, index: Text) -> YearMonth? {
  latest = try @figures.latest_month(index)
  if @known_history(index, latest).is_empty() { none } else { latest }
}

pub spec fn fact_value(fact: Fact, occasion: Occasion) -> Value {
  match fact {
    :rent => :number(occasion.rent)
    :start_rent => :number(occasion.start_rent)
    :review_number => :number(whole(occasion.number))
    :review_date => :date(occasion.date)
    :review_month => :month(occasion.date.year_month())
    :previous_date => :date(occasion.previous_date)
    :previous_month => :month(occasion.previous_date.year_month())
    :start_date => :date(occasion.start_date)
    :start_month => :month(occasion.start_date.year_month())
  }
}

pub spec fn applied(operator: Operator, left: Value, right: Value) -> Value? {
  match (operator, left, right) {
    (:plus, :date(date), :months(count)) => Value.date(try date.plus_months(count))
    (_, :date(date), :months(count)) => Value.date(try date.plus_months(-count))
    (:plus, :month(month), :months(count)) => Value.month(try month.plus_months(count))
    (_, :month(month), :months(count)) => Value.month(try month.plus_months(-count))
    (:plus | :minus | :times | :over, :number(a), :number(b)) =>
      Value.number(try calculated(operator, a, b))
    (:equal, _, _) => Value.truth(not is_less(left, right) and not is_less(right, left))
    (:unequal, _, _) => Value.truth(is_less(left, right) or is_less(right, left))
    (:below, _, _) => Value.truth(is_less(left, right))
    (:at_most, _, _) => Value.truth(not is_less(right, left))
    (:above, _, _) => Value.truth(is_less(right, left))
    (:at_least, _, _) => Value.truth(not is_less(left, right))
    else => none
  }
}

pub spec fn growth(earlier: Value, later: Value) -> Value? {
  applied(:minus, try applied(:over, later, earlier), :number(whole(1)))
}

pub spec fn is_less(left: Value, right: Value) -> Bool {
  match (left, right) {
    (:number(a), :number(b)) => not at_most(b, a)
    (:date(a), :date(b)) => a < b
    (:month(a), :month(b)) => a < b
    else => false
  }
}

// A recursive spec can call code that might panic only through a function whose result is optional.
// That these operations are exact is claimed where they're defined.
fn calculated(operator: Operator, a: Fraction, b: Fraction) -> Fraction? {
  match operator {
    :plus => a.plus(b)
    :minus => a.minus(b)
    :times => a.times(b)
    :over => a.over(b)
    else => none
  }
}

fn rounded(exact: Fraction, rounding: Rounding) -> Fraction? { rounding.apply(exact) }

fn estimated(assumed: Assumption, latest: Fraction, months: Size) -> Fraction? {
  assumed.value_after(latest, months)
}
