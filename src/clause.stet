// A review clause: when it applies, and how it sets the new rent.
import time { Date }
import ./calendar { Period }
import ./collar { ExcessRule }
import ./expression { Formula }
import ./formula_parser { check_kind, parse_definition, parse_formula }
import ./problem { Problem }
import ./rounding { Rounding }
import ./scope { Scope }
import ./tokens { Tokens }

// A clause gives either the percentage change or the new rent itself.
pub type Basis = change(Formula) | new_rent(Formula)

pub fn Basis.formula(self) -> read Formula {
  match self {
    :change(formula) | :new_rent(formula) => formula
  }
}

pub data Clause {
  at: Size,
  title: Text?,
  dates: List<Date>,
  basis: Basis,
  floor: Formula?,
  cap: Formula?,
  excess: ExcessRule?,
  rounding: Rounding,
} where not (basis is :new_rent(_) and excess == :carry)

// Whether excess from before this clause's review must never be used after it.
pub spec fn Clause.ends_excess(self) -> Bool {
  @excess == :clear or (@basis is :new_rent(_) and @excess != :keep)
}

// A review can't be on the term's first day.
pub spec fn are_within(dates: [Date], term: Period) -> Bool {
  every date in dates { term.start < date < term.end }
}

// Reads from `review` to `end`. The names that a clause defines are its own.
pub fn parse(edit tokens: Tokens, edit scope: Scope, term: Period) -> Clause {
  claim if succeeds { are_within(result.dates, term) }

  at = tokens.peek().at
  tokens.need("review")
  title = tokens.eat_quoted()
  dates = parse_dates(edit tokens, term)

  outer_names = scope.definitions.size
  var draft = Draft {}
  while not tokens.eat("end") { draft.parse_statement(edit tokens, edit scope) }
  scope.hide_since(outer_names)

  basis = draft.basis else fail Problem(at, "this review needs a 'change' or a 'new rent'")
  rounding = draft.rounding
    else fail Problem(at, "this review must say how to round, as in 'round rent to 0.01 half up'")
  if draft.excess is some(ExcessStatement { rule: :carry, at: carry_at }) {
    if draft.cap is none {
      fail Problem(carry_at, "there's no cap, so there's no excess to carry")
    }

    // A rent that's worked out from a fixed base catches up by itself once the cap allows.
    if basis is :new_rent(_) {
      fail Problem(
        carry_at,
        "carrying excess with 'new rent' could count an increase twice; use 'change'",
      )
    }
  }

  Clause {
    at,
    title,
    dates,
    basis,
    floor: draft.floor,
    cap: draft.cap,
    excess: draft.excess?.rule,
    rounding,
  }
}

type ExcessStatement { rule: ExcessRule, at: Size }

// The statements of a clause that have been read so far. They may come in any order.
type Draft {
  basis: Basis? = none,
  floor: Formula? = none,
  cap: Formula? = none,
  excess: ExcessStatement? = none,
  rounding: Rounding? = none,
}

fn Draft.parse_statement(edit self, edit tokens: Tokens, edit scope: Scope) {
  at = tokens.peek().at
  if tokens.eat("let") {
    parse_definition(edit tokens, edit scope)
  } else if tokens.eat("change") {
    set_once(
      edit @basis,
      Basis.change(parse_percentage(edit tokens, scope, "'change'")),
      at,
      "a 'change' or a 'new rent'",
    )
  } else if tokens.eat("new rent") {
    formula = parse_formula(edit tokens, scope)
    if formula.expr.kind != :number { check_kind(formula.expr, :money, "'new rent'") }
    set_once(edit @basis, Basis.new_rent(formula), at, "a 'change' or a 'new rent'")
  } else if tokens.eat("floor") {
    set_once(edit @floor, parse_percentage(edit tokens, scope, "'floor'"), at, "a floor")
  } else if tokens.eat("cap") {
    set_once(edit @cap, parse_percentage(edit tokens, scope, "'cap'"), at, "a cap")
  } else if eat_excess_rule(edit tokens) is some(rule) {
    if @excess is some(first) {
      fail Problem(at, "this review already has '{first.rule.words}'")
    }

    @excess = ExcessStatement { rule, at }
  } else if tokens.eat("round rent") {
    set_once(edit @rounding, tokens.money_rounding(), at, "a 'round rent'")
  } else {
    fail tokens.expected(
      "'let', 'change', 'new rent', 'floor', 'cap', 'carry excess forward', 'keep excess', 'clear excess', 'round rent' or 'end'"
    )
  }
}

fn eat_excess_rule(edit tokens: Tokens) -> ExcessRule? {
  for rule in ExcessRule.all {
    if tokens.eat(rule.words) { return rule }
  }

  none
}

fn set_once<T>(edit slot: T?, take value: T, at: Size, what: Str) {
  if slot is not none { fail Problem(at, "this review already has {what}") }
  slot = value
}

fn parse_percentage(edit tokens: Tokens, scope: Scope, user: Str) -> Formula {
  formula = parse_formula(edit tokens, scope)
  check_kind(formula.expr, :percentage, user)
  formula
}

fn parse_dates(edit tokens: Tokens, term: Period) -> List<Date> {
  claim if succeeds { are_within(result, term) }

  if tokens.eat("every") { return parse_series(edit tokens, term) }
  if not tokens.eat("on") { fail tokens.expected("'on' or 'every'") }

  var dates: List<Date> = [parse_review_date(edit tokens, term)]
  while tokens.eat(",") { dates.push(parse_review_date(edit tokens, term)) }
  dates
}

// Reads "5 years from DATE", and then "to DATE" if the series stops before the term does.
fn parse_series(edit tokens: Tokens, term: Period) -> List<Date> {
  claim if succeeds { are_within(result, term) }

  expected = tokens.expected("a length of time such as 'year' or '6 months'")
  step: Int = if tokens.eat("year") {
    12
  } else if tokens.eat("month") {
    1
  } else {
    tokens.eat_months() else fail expected
  }

  if step == 0 { fail expected }

  tokens.need("from")
  first = parse_review_date(edit tokens, term)
  at = tokens.peek().at
  last = if tokens.eat("to") { parse_review_date(edit tokens, term) } else { term.last_day() }
  if last < first { fail Problem(at, "these reviews end before they start") }

  // Counting from the first date keeps a short month from pulling the later dates back.
  var dates = List<Date>()
  while first.plus_months(dates.size * step) is some(date) and date <= last { dates.push(date) }
  dates
}

fn parse_review_date(edit tokens: Tokens, term: Period) -> Date {
  at = tokens.peek().at
  date = tokens.date()
  if not (term.start < date < term.end) {
    fail Problem(
      at,
      "a review must be after the term's first day, {term.start}, and no later than its last, {term.last_day()}",
    )
  }

  date
}
