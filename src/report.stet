// Writes a schedule: the working behind each new rent, and then the payments.
import csv
import unicode
import ./calendar { Period }
import ./changed_figures { ChangedFigure }
import ./clause { Clause }
import ./estimates { Estimate }
import ./evaluation { Note }
import ./expression { Formula }
import ./figures { Figure, Figures }
import ./fraction { Fraction, Length, whole }
import ./lease { Lease }
import ./overshoot
import ./payments { Payment, Terms }
import ./review { Review }
import ./schedule { Schedule }

// A review, with all else that's needed to write about it.
data ShownReview {
  held: read Review,
  clause: read Clause,
  is_forecast: Bool,
  changed_figures: List<ChangedFigure>,
}

fn shown_reviews(lease: Lease, schedule: Schedule) -> List<ShownReview> {
  var shown = List<ShownReview>()
  for at, changed in take changed_figures.find_all(schedule.reviews) {
    held = schedule.reviews[at]
    shown.push(ShownReview {
      held,
      clause: lease.clauses[lease.reviews[at].clause],
      is_forecast: schedule.is_forecast(held.occasion.date),
      changed_figures: changed,
    })
  }

  shown
}

fn ShownReview.length(self) -> Length {
  if @is_forecast { :brief } else { :full }
}

pub fn text(lease: Lease, figures: Figures, schedule: Schedule) -> Text {
  start = lease.particulars
  terms = start.payable
  var out = ""
  if start.title is some(title) { out.add("{title}\n") }
  out.add("Term: {start.term.start} to {start.term.last_day()}\n")
  out.add("Starting rent: {start.rent.money_text()} per {terms.unit.name}, ")
  out.add("payable {terms.frequency.words} {terms.timing.words}\n")
  if schedule.end < start.term.end {
    out.add("Shown only until {Period { ..start.term, end: schedule.end }.last_day()}\n")
  }

  for assumed in figures.assumptions {
    latest = figures.latest_month(assumed.index) else panic("an assumed index has a figure")
    rates = assumed.rates.map(rate => rate.percent_text()).join(", then ")
    out.add("Assumed: {assumed.index} changes after {latest} by {rates} a year\n")
  }

  for shown in shown_reviews(lease, schedule) {
    out.add("\n{heading(shown)}\n")
    out.add(unicode.format_table(working(shown, terms) + warnings(shown), []))
  }

  firm_count = schedule.payments.count(payment => not schedule.is_forecast(payment.days.start))
  out.add("\nPayments, each rounded {terms.rounding.text()}\n")
  out.add(payment_table(terms, schedule.payments[..firm_count]))
  if firm_count < schedule.payments.size {
    out.add("\nForecast payments, not to be billed\n")
    out.add(payment_table(terms, schedule.payments[firm_count..]))
  }

  out
}

// The working's warnings about changed figures, for a run that doesn't print the working.
pub fn changed_figure_warnings(lease: Lease, schedule: Schedule) -> List<Text> {
  var messages = List<Text>()
  for shown in shown_reviews(lease, schedule) {
    for changed in shown.changed_figures {
      detail = changed_figure_text(changed, shown.length())
      messages.push("warning for the review on {shown.held.occasion.date}: {detail}")
    }
  }

  messages
}

fn heading(shown: ShownReview) -> Text {
  title = if shown.clause.title is some(name) { " ({name})" } else { "" }
  status = if shown.is_forecast { ", forecast" } else { "" }
  "Review {shown.held.occasion.number} on {shown.held.occasion.date}{title}{status}"
}

fn step(label: Str, detail: Str) -> List<Text> { ["  {label}", Text(detail)] }

// The steps that lead to the new rent.
fn working(shown: ShownReview, terms: Terms) -> List<List<Text>> {
  ShownReview { held, clause, .. } = shown
  length = shown.length()
  before = held.occasion.rent.money_text(length)
  var steps = held.notes.map(note => note_step(note, length))
  match clause.basis {
    :change(formula) =>
      steps.push(step("Change", equation(formula.text, held.asked.percent_text(length))))
    :new_rent(formula) => {
      steps.push(step("Rent asked", equation(formula.text, held.asked.money_text(length))))
      steps.push(step("Change", "{held.change.percent_text(length)} on {before}"))
    }
  }

  if clause.floor is some(formula) and held.collar.floor is some(floor) {
    effect = if held.outcome.floored == held.change {
      "not needed"
    } else {
      "so the change is raised to it"
    }

    steps.push(step("Floor", "{limit_text(formula, floor, length)}, {effect}"))
  }

  if clause.cap is some(formula) and held.collar.cap is some(cap) {
    steps.push(
      step(
        "Cap",
        "{limit_text(formula, cap, length)}, {cap_effect(held.outcome.floored, cap, length)}",
      )
    )
  }

  if clause.excess == :carry or held.brought.is_positive() {
    steps.push(step("Excess", excess_text(held, length)))
  }

  factor = whole(1).plus(held.outcome.applied).percent_text(length)
  steps.push(
    step(
      "Applied",
      "{applied_text(held, length)}, so {before} x {factor} = {held.exact_rent.money_text(length)}",
    )
  )
  steps.push(
    step(
      "New rent",
      "{held.rent.money_text(length)} per {terms.unit.name}, rounded {held.rounding.text()}",
    )
  )
  steps
}

// The lines that follow the new rent: first about rounding, and then about changed figures.
fn warnings(shown: ShownReview) -> List<List<Text>> {
  length = shown.length()
  var details = List<Text>()
  if overshoot.below_floor(shown.held) is some(gap) {
    details.push("rounding takes the rent {gap.money_text(length)} below its floor")
  }

  if overshoot.above_cap(shown.held) is some(gap) {
    details.push("rounding takes the rent {gap.money_text(length)} above its cap")
  }

  for changed in shown.changed_figures { details.push(changed_figure_text(changed, length)) }
  details.map(detail => step("Warning", detail))
}

fn changed_figure_text(changed: ChangedFigure, length: Length) -> Text {
  ChangedFigure { figure, last_use } = changed
  "{figure.index} for {figure.month} is now {figure.value.text(length: length)}, but the review on {last_use.date} used {last_use.value.text(length: length)}"
}

fn note_step(note: Note, length: Length) -> List<Text> {
  match note {
    :figure(figure) => step("Figure", figure_text(figure, length))
    :estimate(Estimate { month, value, expected, latest }) => step(
      "Estimate",
      "{latest.index} for {month} = {value.text(length: length)}, from {latest.value.text(length: length)} for {latest.month}, expected {expected}",
    )
    :named(name, formula, kind, value) =>
      step("Value", "{name} = {equation(formula, value.text(kind, length))}")
    :condition(formula, holds) => step("Condition", "{formula}: {if holds { "yes" } else { "no" }}")
  }
}

fn figure_text(figure: Figure, length: Length) -> Text {
  revision = if figure.revised_from is some(replaced) {
    ", revised from {replaced.text(length: length)}"
  } else {
    ""
  }

  "{figure.index} for {figure.month} = {figure.value.text(length: length)}, published {figure.published}{revision}"
}

// A formula that's just its own value isn't repeated.
fn equation(formula: Str, value: Str) -> Text {
  if formula == value { Text(value) } else { "{formula} = {value}" }
}

fn limit_text(formula: Formula, value: Fraction, length: Length) -> Text {
  equation(formula.text, value.percent_text(length))
}

fn cap_effect(floored: Fraction, cap: Fraction, length: Length) -> Text {
  if floored.is_above(cap) {
    return "exceeded by {floored.minus(cap).percent_text(length)}"
  }

  if floored == cap {
    "with no room under it"
  } else {
    "with {cap.minus(floored).percent_text(length)} of room under it"
  }
}

fn excess_text(held: Review, length: Length) -> Text {
  outcome = held.outcome
  movement = if held.collar.excess == :clear {
    "{held.brought.percent_text(length)} cleared"
  } else if outcome.banked.is_positive() {
    "{outcome.banked.percent_text(length)} added"
  } else {
    "{outcome.used.percent_text(length)} used"
  }

  "{held.brought.percent_text(length)} brought forward, {movement}, {outcome.carried.percent_text(length)} carried forward"
}

fn applied_text(held: Review, length: Length) -> Text {
  outcome = held.outcome
  if not outcome.used.is_positive() { return outcome.applied.percent_text(length) }
  "{outcome.floored.percent_text(length)} + {outcome.used.percent_text(length)} = {outcome.applied.percent_text(length)}"
}

fn payment_table(terms: Terms, payments: [Payment]) -> Text {
  var rows: List<List<Text>> = [["  Due", "From", "To", "Rent", "Amount", "Part period"]]
  var total = whole(0)
  for payment in payments {
    rows.push([
      "  {payment.due}",
      "{payment.days.start}",
      "{payment.days.last_day()}",
      payment.rent.money_text(),
      payment.amount.money_text(),
      part_period_text(terms, payment),
    ])
    total = total.plus(payment.amount)
  }

  rows.push(["  Total", "", "", "", total.money_text()])
  unicode.format_table(rows, [:left, :left, :left, :right, :right])
}

fn part_period_text(terms: Terms, payment: Payment) -> Text {
  if payment.days == payment.period { return "" }
  "{terms.instalment(payment.rent).money_text()} x {payment.days.days()}/{payment.period.days()} days"
}

// Just the payments, for a spreadsheet or an accounts system. Each cell is a date, a number or a
// status.
pub fn payments_csv(schedule: Schedule, has_status: Bool) -> Text {
  var out = csv.Writer.for_programs(',', line_ending: :lf)
  var header: List<Text> = ["due", "from", "to", "days", "days_in_period", "rent", "amount"]
  if has_status { header.push("status") }
  out.write_row(header)
  for payment in schedule.payments {
    var row: List<Text> = [
      "{payment.due}",
      "{payment.days.start}",
      "{payment.days.last_day()}",
      "{payment.days.days()}",
      "{payment.period.days()}",
      payment.rent.text(2),
      payment.amount.text(2),
    ]
    if has_status {
      row.push(if schedule.is_forecast(payment.days.start) { "forecast" } else { "firm" })
    }

    out.write_row(row)
  }

  out.take_text()
}
