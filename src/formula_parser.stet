// Parses formulas. Names and kinds are checked here, so a mistake is found even in a branch that no
// review has taken yet.
import ./expression { Expr, Extreme, Fact, Form, Formula }
import ./kinds { Kind, Level, Operator }
import ./problem { Problem }
import ./scope { Scope, is_keyword }
import ./tokens { Tokens }

// Keeps parsing and evaluation within the stack.
const max_nesting = 200

pub fn parse_formula(edit tokens: Tokens, scope: Scope) -> Formula {
  start = tokens.position
  expr = parse_level(edit tokens, scope, :either) catch TooDeep {} {
    fail too_deep(tokens.peek().at)
  }

  Formula { text: tokens.text_since(start), expr }
}

// Reads what follows `let`, and adds the name to the scope.
pub fn parse_definition(edit tokens: Tokens, edit scope: Scope) {
  name = copy tokens.peek()
  if name.meaning is not :word { fail tokens.expected("a name") }
  tokens.advance()
  tokens.need("=")
  formula = parse_formula(edit tokens, scope)
  scope.define(name.at, name.text, formula)
}

pub fn check_kind(expr: Expr, kind: Kind, user: Str) {
  if expr.kind != kind {
    fail Problem(expr.at, "{user} needs {kind.noun}, but this is {expr.kind.noun}")
  }
}

fn too_deep(at: Size) -> Problem {
  Problem(at, "this formula is more than {max_nesting} steps deep")
}

fn node(scope: Scope, at: Size, kind: Kind, take form: Form) -> Expr {
  depth = form.deepest_part(scope.definitions) + 1
  if depth > max_nesting { fail too_deep(at) }
  Expr { at, kind, depth, form }
}

// Reads operands that are joined by operators of this level, from left to right.
fn parse_level(edit tokens: Tokens, scope: Scope, level: Level) -> Expr {
  max_depth max_nesting * Level.all.size

  var left = parse_operand(edit tokens, scope, level)
  loop {
    at = tokens.peek().at
    operator = eat_operator(edit tokens, level) else return left
    right = parse_operand(edit tokens, scope, level)
    kind = operator.result_kind(left.kind, right.kind) else fail Problem(
      at,
      "can't use '{operator.text}' with {left.kind.noun} and {right.kind.noun}",
    )
    left = node(scope, left.at, kind, :binary(operator, left, right))
  }
}

fn eat_operator(edit tokens: Tokens, level: Level) -> Operator? {
  for operator in Operator.all {
    if operator.level == level and tokens.eat(operator.text) { return operator }
  }

  none
}

fn parse_operand(edit tokens: Tokens, scope: Scope, level: Level) -> Expr {
  match level {
    :either => parse_level(edit tokens, scope, :both)
    :both => parse_negation(edit tokens, scope)
    :comparison => parse_level(edit tokens, scope, :sum)
    :sum => parse_level(edit tokens, scope, :product)
    :product => parse_signed(edit tokens, scope)
  }
}

fn parse_negation(edit tokens: Tokens, scope: Scope) -> Expr {
  max_depth max_nesting

  at = tokens.peek().at
  if not tokens.eat("not") { return parse_level(edit tokens, scope, :comparison) }
  inner = parse_negation(edit tokens, scope)
  check_kind(inner, :condition, "'not'")
  node(scope, at, :condition, :inverted(inner))
}

fn parse_signed(edit tokens: Tokens, scope: Scope) -> Expr {
  max_depth max_nesting

  at = tokens.peek().at
  if not tokens.eat("-") { return parse_term(edit tokens, scope) }
  inner = parse_signed(edit tokens, scope)
  if not inner.kind.is_numeric { fail Problem(at, "can't use '-' with {inner.kind.noun}") }
  node(scope, at, inner.kind, :negated(inner))
}

fn parse_term(edit tokens: Tokens, scope: Scope) -> Expr {
  at = tokens.peek().at
  if tokens.eat("if") { return parse_choice(edit tokens, scope, at) }
  if tokens.eat("min (") { return parse_extreme(edit tokens, scope, at, :min) }
  if tokens.eat("max (") { return parse_extreme(edit tokens, scope, at, :max) }
  if tokens.eat("growth (") { return parse_growth(edit tokens, scope, at) }
  if tokens.eat("round (") { return parse_round(edit tokens, scope, at) }
  if tokens.eat("money (") { return parse_money(edit tokens, scope, at) }
  if tokens.eat("(") {
    inner = parse_level(edit tokens, scope, :either)
    tokens.need(")")
    return inner
  }

  if tokens.eat_months() is some(count) { return node(scope, at, :span, :literal(:months(count))) }
  if tokens.peek(1).text == "[" { return parse_figure(edit tokens, scope, at) }

  token = tokens.peek()
  term = match token.meaning {
    :number(number) => node(scope, at, :number, :literal(:number(number)))
    :percentage(number) => node(scope, at, :percentage, :literal(:number(number)))
    :date(date) => node(scope, at, :date, :literal(:date(date)))
    :month(month) => node(scope, at, :month, :literal(:month(month)))
    :word if not is_keyword(token.text) => resolve(scope, at, token.text)
    :word | :symbol | :quoted(_) | :end_of_file => fail tokens.expected("a value")
  }

  tokens.advance()
  term
}

fn resolve(scope: Scope, at: Size, name: Str) -> Expr {
  if Fact.from_name(name) is some(fact) { return node(scope, at, fact.kind, :fact(fact)) }
  position = scope.find(name)
    else fail Problem(at, "'{name}' has no value here; give it one above with 'let'")
  node(scope, at, scope.definitions[position].formula.expr.kind, :named(position))
}

// Reads RPI[month], or "CPI-U"[month] for a name that isn't one word.
fn parse_figure(edit tokens: Tokens, scope: Scope, at: Size) -> Expr {
  index: Text = match tokens.peek().meaning {
    :word => tokens.peek().text
    :quoted(name) => name
    else => fail tokens.expected("the name of an index")
  }

  tokens.advance()
  tokens.need("[")
  month = parse_level(edit tokens, scope, :either)
  check_kind(month, :month, "an index figure")
  tokens.need("]")
  node(scope, at, :number, :figure(index, month))
}

fn parse_choice(edit tokens: Tokens, scope: Scope, at: Size) -> Expr {
  condition = parse_formula(edit tokens, scope)
  check_kind(condition.expr, :condition, "'if'")
  tokens.need("then")
  if_true = parse_level(edit tokens, scope, :either)
  tokens.need("else")
  if_false = parse_level(edit tokens, scope, :either)
  kind = kinds.common(if_true.kind, if_false.kind)
    else fail Problem(at, "'then' gives {if_true.kind.noun}, but 'else' gives {if_false.kind.noun}")
  node(scope, at, kind, :choice(condition, if_true, if_false))
}

// This and the functions below begin after the opening parenthesis.
fn parse_extreme(edit tokens: Tokens, scope: Scope, at: Size, extreme: Extreme) -> Expr {
  start = tokens.position
  first = parse_level(edit tokens, scope, :either)
  var kind = first.kind, rest = List<Expr>(), lacks_a_space = false
  if not kind.is_ordered() {
    fail Problem(first.at, "can't use '{extreme.name}' with {kind.noun}")
  }

  while rest.is_empty() or not tokens.eat(")") {
    tokens.need(",")
    if tokens.has_no_space_next() { lacks_a_space = true }
    next = parse_level(edit tokens, scope, :either)
    kind = kinds.common(kind, next.kind)
      else fail Problem(next.at, "can't use '{extreme.name}' with {kind.noun} and {next.kind.noun}")
    rest.push(next)
  }

  // Whoever left out one space may have left out another, and so run two values into one number.
  if lacks_a_space
      and tokens.since(start).first_where(token => token.could_be_several_numbers())
        is some(number) {
    fail Problem(
      number.at,
      "{number.text} could be one number or several; put a space after each comma between the values of '{extreme.name}'",
    )
  }

  node(scope, at, kind, :extreme(extreme, first, rest))
}

fn parse_growth(edit tokens: Tokens, scope: Scope, at: Size) -> Expr {
  tokens.need("from")
  earlier = parse_level(edit tokens, scope, :either)
  tokens.need("to")
  later = parse_level(edit tokens, scope, :either)
  tokens.need(")")
  if kinds.common(earlier.kind, later.kind) is not some(:number | :money) {
    fail Problem(at, "can't use 'growth' with {earlier.kind.noun} and {later.kind.noun}")
  }

  node(scope, at, :percentage, :growth(earlier, later))
}

fn parse_round(edit tokens: Tokens, scope: Scope, at: Size) -> Expr {
  inner = parse_level(edit tokens, scope, :either)
  if not inner.kind.is_numeric {
    fail Problem(inner.at, "can't use 'round' with {inner.kind.noun}")
  }

  tokens.need("to")
  step = if inner.kind == :percentage {
    tokens.positive_percentage("0.1%")
  } else {
    tokens.positive_number("0.01")
  }

  rounding = tokens.rounding_to(step)
  tokens.need(")")
  node(scope, at, inner.kind, :rounded(inner, rounding))
}

// Marks a number as money, so that a percentage of it is money too.
fn parse_money(edit tokens: Tokens, scope: Scope, at: Size) -> Expr {
  inner = parse_level(edit tokens, scope, :either)
  check_kind(inner, :number, "'money'")
  tokens.need(")")
  Expr { ..inner, at, kind: :money }
}
