// Works out formulas for one review, and keeps a note of each step for the working.
import time { Date, YearMonth }
import ./estimates { Estimate }
import ./expression { Definition, Expr, Fact, Value }
import ./figures { Figure, Figures, Unavailable }
import ./fraction { Fraction, whole }
import ./kinds { Kind, Operator }
import ./meaning { Setting }
import ./problem { Problem }

// Where the lease stands as a review begins. Before the first, `previous_date` is the start date.
pub data Occasion {
  number: Int,
  date: Date,
  rent: Fraction,
  previous_date: Date,
  start_date: Date,
  start_rent: Fraction,
}

pub type Note =
  | figure(Figure)
  | estimate(Estimate)
  | named(name: Text, formula: Text, kind: Kind, value: Value)
  | condition(formula: Text, holds: Bool)

pub spec fn has_no_late_figure(notes: [Note], review_date: Date) -> Bool {
  every note in notes {
    match note {
      :figure(figure) => figure.published <= review_date
      :estimate(estimate) =>
        estimate.expected <= review_date and estimate.latest.published <= review_date
      :named(_, _, _, _) | :condition(_, _) => true
    }
  }
}

// Whether each figure in the working, and each that an estimate starts from, is the file's own as
// it stood on the review's date.
pub spec fn shows_current_figures(notes: [Note], figures: Figures, review_date: Date) -> Bool {
  every note in notes {
    match note {
      :figure(figure) => figures.is_current(figure, review_date)
      :estimate(estimate) => figures.is_current(estimate.latest, review_date)
      :named(_, _, _, _) | :condition(_, _) => true
    }
  }
}

pub fn has_estimate(notes: [Note]) -> Bool { notes.any(note => note is :estimate(_)) }

// Whether the first estimate is noted just when `value` can't be had without one. `firm` is what
// the same formula gives with no assumptions.
spec fn notes_any_estimate(before: [Note], after: [Note], value: Value, firm: Value?) -> Bool {
  if has_estimate(after) {
    has_estimate(before) or firm is none
  } else {
    not has_estimate(before) and firm == value
  }
}

pub type Evaluation {
  pub readonly occasion: Occasion,
  pub readonly notes: List<Note> = [],
  figures: read Figures,
  definitions: [Definition],
  known: Map<Size, Value> = Map(),
}
  claim has_no_late_figure(@notes, @occasion.date)
  claim shows_current_figures(@notes, @figures, @occasion.date)
  claim every position, value in @known {
    position < @definitions.size and @setting().value(@definitions[position].formula.expr) == value
  }
  claim has_estimate(@notes) or every position, value in @known {
    position < @definitions.size
      and @setting().firm().value(@definitions[position].formula.expr) == value
  }

pub spec fn Evaluation.setting(self) -> Setting {
  Setting { occasion: @occasion, figures: @figures, definitions: @definitions }
}

pub fn Evaluation.new(
  take occasion: Occasion,
  figures: Figures,
  definitions: [Definition],
) -> Evaluation {
  Evaluation { occasion, figures, definitions }
}

pub fn Evaluation.number(edit self, expr: Expr) -> Fraction {
  claim identical(@setting(), (old self).setting())
  claim if succeeds {
    @setting().value(expr) == Value.number(result)
  } else {
    @setting().value(expr) is none
  }

  claim if succeeds {
    notes_any_estimate(old @notes, @notes, :number(result), @setting().firm().value(expr))
  }

  as_number(@value(expr))
}

// Only what the result depends on is worked out, so a figure in a branch that isn't taken, or in a
// named value that isn't used, is never asked for.
fn Evaluation.value(edit self, expr: Expr) -> Value {
  claim identical(@setting(), (old self).setting())
  claim if succeeds { @setting().value(expr) == result } else { @setting().value(expr) is none }
  claim if succeeds {
    notes_any_estimate(old @notes, @notes, result, @setting().firm().value(expr))
  }

  match expr.form {
    :literal(value) => value
    :fact(fact) => @occasion.value_of(fact)
    :named(position) => {
      if @definitions[position].formula.expr.depth >= expr.depth {
        panic("a name is defined before it's used")
      }

      @named(position)
    }
    :figure(index, month) => {
      :month(measured) = @value(month) else panic("the parser checked that it's a month")
      :number(@figure(expr.at, index, measured))
    }
    :negated(inner) => :number(whole(0).minus(@number(inner)))
    :inverted(inner) => :truth(not as_truth(@value(inner)))
    :binary(:both, left, right) => :truth(as_truth(@value(left)) and as_truth(@value(right)))
    :binary(:either, left, right) => :truth(as_truth(@value(left)) or as_truth(@value(right)))
    :binary(operator, left, right) => {
      first = @value(left)
      second = @value(right)
      combine(operator, first, second) catch e { fail @rejection(right.at, e.message) }
    }
    :choice(condition, if_true, if_false) => {
      holds = as_truth(@value(condition.expr))
      @notes.push(:condition(condition.text, holds))
      if holds { @value(if_true) } else { @value(if_false) }
    }
    :extreme(extreme, first, rest) => {
      var best = @value(first)
      for done, candidate in rest {
        invariant @setting().most(extreme, first, rest[..done], expr.depth) == best
        invariant notes_any_estimate(
          old @notes,
          @notes,
          best,
          @setting().firm().most(extreme, first, rest[..done], expr.depth),
        )

        value = @value(candidate)
        is_better = if extreme == :max { is_above(value, best) } else { is_above(best, value) }
        if is_better { best = value }
      }

      best
    }
    :growth(earlier, later) => {
      base = @number(earlier)
      ratio =
        @number(later).over(base) else fail @rejection(earlier.at, Undefined.zero_divisor.message)
      :number(ratio.minus(whole(1)))
    }
    :rounded(inner, rounding) => :number(rounding.apply(@number(inner)))
  }
}

fn Evaluation.named(edit self, position: Size) -> Value {
  require position < @definitions.size

  claim identical(@setting(), (old self).setting())
  spec meant = (old self).setting().value((old @definitions)[position].formula.expr)
  claim if succeeds { meant == result } else { meant is none }

  spec firm = (old self).setting().firm().value((old @definitions)[position].formula.expr)
  claim if succeeds { notes_any_estimate(old @notes, @notes, result, firm) }

  if @known.get(position) is some(value) { return value }
  definition = @definitions[position]
  value = @value(definition.formula.expr)
  @known[position] = value
  @notes.push(:named(definition.name, definition.formula.text, definition.formula.expr.kind, value))
  value
}

fn Evaluation.figure(edit self, at: Size, index: Text, month: YearMonth) -> Fraction {
  // A formula gets a listed figure's value exactly when the figure was published in time.
  claim if (old self).figures.listed(index, month) is some(history) {
    if history.last_where(one => one.published <= (old @occasion).date) is some(newest) {
      succeeds and result == newest.value
    } else {
      fails
    }
  }

  spec meant = (old self).setting().figure(index, month)
  claim if succeeds { meant == result } else { meant is none }

  // The working gets the very figure whose value the formula gets.
  claim if succeeds and @figures.listed(index, month) is not none {
    any note in @notes {
      note is :figure(shown)
        and shown.index == index
        and shown.month == month
        and shown.value == result
    }
  }

  // An estimate is noted just when the file has no figure.
  claim if succeeds {
    has_estimate(@notes) == (has_estimate(old @notes) or @figures.listed(index, month) is none)
  }

  estimated = estimates.for_review(@figures, index, month, @occasion.date) catch e {
    fail @unavailable(at, index, month, e)
  }

  if estimated is some(estimate) {
    @notes.push_unique(:estimate(estimate))
    return estimate.value
  }

  figure = @figures.for_review(index, month, @occasion.date) catch e {
    fail @unavailable(at, index, month, e)
  }

  @notes.push_unique(:figure(figure))
  figure.value
}

fn Evaluation.unavailable(
  self,
  at: Size,
  index: Text,
  month: YearMonth,
  why: Unavailable,
) -> Problem {
  reason = match why {
    :too_late(day) => "which wasn't published until {day}"
    :expected_too_late(some(day)) => "which isn't expected until {day}"
    :expected_too_late(none) => "which isn't expected until after 9999-12-31"
    :missing => match @figures.latest_month(index) {
      some(latest) if latest < month => "which isn't among the figures; add it, or stop earlier with --until, or forecast with --assume"
      some(_) => "which isn't among the figures; add it, or stop earlier with --until"
      none => "but there are no figures for {index}"
    }
  }

  @rejection(at, "needs {index} for {month}, {reason}")
}

// `reason` finishes a sentence about the review, as "divides by zero" does.
pub fn Evaluation.rejection(self, at: Size, reason: Str) -> Problem {
  Problem(at, "the review on {@occasion.date} {reason}")
}

fn Occasion.value_of(self, fact: Fact) -> Value {
  match fact {
    :rent => :number(@rent)
    :start_rent => :number(@start_rent)
    :review_number => :number(whole(@number))
    :review_date => :date(@date)
    :review_month => :month(@date.year_month())
    :previous_date => :date(@previous_date)
    :previous_month => :month(@previous_date.year_month())
    :start_date => :date(@start_date)
    :start_month => :month(@start_date.year_month())
  }
}

table Undefined   | message: Str {
  zero_divisor    | "divides by zero"
  beyond_calendar | "needs a date outside the years 0 to 9999"
}

fn combine(operator: Operator, left: Value, right: Value) -> Value {
  claim if succeeds {
    meaning.applied(operator, left, right) == result
  } else {
    meaning.applied(operator, left, right) is none
  }

  if right is :months(count) {
    return shifted(left, if operator == :plus { count } else { -count })
  }

  match operator {
    :plus => :number(as_number(left).plus(as_number(right)))
    :minus => :number(as_number(left).minus(as_number(right)))
    :times => :number(as_number(left).times(as_number(right)))
    :over => :number(as_number(left).over(as_number(right)) else fail Undefined.zero_divisor)
    :equal => :truth(not is_above(left, right) and not is_above(right, left))
    :unequal => :truth(is_above(left, right) or is_above(right, left))
    :below => :truth(is_above(right, left))
    :at_most => :truth(not is_above(left, right))
    :above => :truth(is_above(left, right))
    :at_least => :truth(not is_above(right, left))
    :both | :either => panic("'and' and 'or' are worked out one side at a time")
  }
}

fn shifted(start: Value, months: Int) -> Value {
  match start {
    :date(date) => :date(date.plus_months(months) else fail Undefined.beyond_calendar)
    :month(month) => :month(month.plus_months(months) else fail Undefined.beyond_calendar)
    else => panic("the parser checked that it's a date or a month")
  }
}

fn is_above(left: Value, right: Value) -> Bool {
  claim result == meaning.is_less(right, left)

  match (left, right) {
    (:number(a), :number(b)) => a.is_above(b)
    (:date(a), :date(b)) => a > b
    (:month(a), :month(b)) => a > b
    else => panic("the parser checked that they can be compared")
  }
}

fn as_number(value: Value) -> Fraction {
  :number(number) = value else panic("the parser checked that it's numeric")
  number
}

fn as_truth(value: Value) -> Bool {
  :truth(holds) = value else panic("the parser checked that it's a condition")
  holds
}
