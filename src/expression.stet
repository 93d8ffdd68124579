// A formula as the parser leaves it, with its names resolved and its kinds checked.
import time { Date, YearMonth }
import ./fraction { Fraction, Length }
import ./kinds { Kind, Operator }
import ./rounding { Rounding }

pub type Value = number(Fraction) | truth(Bool) | date(Date) | month(YearMonth) | months(Size)

pub fn Value.text(self, kind: Kind, length: Length = :full) -> Text {
  match self {
    :number(number) if kind == :percentage => number.percent_text(length)
    :number(number) if kind == :money => number.money_text(length)
    :number(number) => number.text(length: length)
    :truth(holds) => if holds { "yes" } else { "no" }
    :date(date) => "{date}"
    :month(month) => "{month}"
    :months(count) => count.with_noun("month", "months")
  }
}

// The names that every review provides.
pub table Fact   | kind: Kind {
  rent           | :money
  start_rent     | :money
  review_number  | :number
  review_date    | :date
  review_month   | :month
  previous_date  | :date
  previous_month | :month
  start_date     | :date
  start_month    | :month
}

pub type Extreme = min | max

pub type Form =
  | literal(Value)
  | fact(Fact)
  | named(Size)  // A position in the lease's definitions.
  | figure(index: Text, month: Expr)
  | negated(Expr)
  | inverted(Expr)
  | binary(Operator, Expr, Expr)
  | choice(condition: Formula, if_true: Expr, if_false: Expr)
  | extreme(Extreme, first: Expr, rest: List<Expr>)
  | growth(earlier: Expr, later: Expr)
  | rounded(Expr, Rounding)

// `depth` is how far evaluation may have to recurse, counting through named values.
pub data Expr { at: Size, kind: Kind, depth: Size, form: Form } where form.has_parts_below(depth)

fn Form.has_parts_below(self, depth: Size) -> Bool {
  match self {
    :literal(_) | :fact(_) | :named(_) => true
    :figure(_, inner) | :negated(inner) | :inverted(inner) | :rounded(inner, _) =>
      inner.depth < depth
    :binary(_, left, right) | :growth(left, right) => left.depth < depth and right.depth < depth
    :extreme(_, first, rest) => first.depth < depth and rest.all(expr => expr.depth < depth)
    :choice(condition, if_true, if_false) =>
      condition.expr.depth < depth and if_true.depth < depth and if_false.depth < depth
  }
}

// An expression that the working quotes.
pub data Formula { text: Text, expr: Expr }

pub data Definition { name: Text, formula: Formula }

// Returns the greatest depth among the expressions that this one is made of.
pub fn Form.deepest_part(self, definitions: [Definition]) -> Size {
  match self {
    :literal(_) | :fact(_) => 0
    :named(position) => definitions[position].formula.expr.depth
    :figure(_, inner) | :negated(inner) | :inverted(inner) | :rounded(inner, _) => inner.depth
    :binary(_, left, right) | :growth(left, right) => max(left.depth, right.depth)
    :extreme(_, first, rest) => max(first.depth, rest.map(expr => expr.depth).max() else 0)
    :choice(condition, if_true, if_false) =>
      max(condition.expr.depth, max(if_true.depth, if_false.depth))
  }
}
