// Gives the kind of a formula that follows some definitions, or else why it's refused.
fn checked(source: Str) -> Text {
  {
    var tokens = Tokens(source), scope = Scope()
    while tokens.eat("let") { parse_definition(edit tokens, edit scope) }
    formula = parse_formula(edit tokens, scope)
    if not tokens.is_at_end() { fail tokens.expected("the end") }
    Text(formula.expr.kind.name)
  } catch e {
    e.located(source)
  }
}

test "a formula's kind follows from its parts" {
  expect checked("rent * (100% + 3%)") == "money"
  expect checked("(RPI[review_month - 2 months] / \"CPI-U\"[2020-01] - 1) * 100%") == "percentage"
  expect checked("not rent > 1,000 and review_date < 2030-01-01 or -1 < 2") == "condition"
  expect checked("let lag = 1 year let base = start_month - lag base") == "month"
  expect checked("if review_number = 1 then 50,000 else rent") == "money"
}

test "kinds that don't go together are refused, even in a branch that's never taken" {
  expect checked("if 1 < 2 then rent else rent + 3%")
    == "1:30: can't use '+' with an amount of money and a percentage"
  expect checked("if 1 then 2 else 3") == "1:4: 'if' needs a condition, but this is a number"
  expect checked("if 1 < 2 then 2% else 3")
    == "1:1: 'then' gives a percentage, but 'else' gives a number"
  expect checked("RPI[review_date]") == "1:5: an index figure needs a month, but this is a date"
  expect checked("1 < 2 < 3") == "1:7: can't use '<' with a condition and a number"
  expect checked("not 1") == "1:5: 'not' needs a condition, but this is a number"
  expect checked("-review_date") == "1:1: can't use '-' with a date"
}

test "a function checks what it's given" {
  expect checked("min(1,200)") == "1:10: expected ',', but found ')'"
  expect checked("max(1%, 2)") == "1:9: can't use 'max' with a percentage and a number"
  expect checked("max(1 < 2, 2 < 3)") == "1:5: can't use 'max' with a condition"
  expect checked("growth(from 2020-01 to 2021-01)")
    == "1:1: can't use 'growth' with a month and a month"
  expect checked("round(3.14% to 0.1 up)")
    == "1:16: expected a percentage above zero such as 0.1%, but found '0.1'"
  expect checked("round(review_date to 1 up)") == "1:7: can't use 'round' with a date"
  expect checked("money(3%)") == "1:7: 'money' needs a number, but this is a percentage"
}

test "a name is defined once, before it's used" {
  expect checked("let a = a + 1") == "1:9: 'a' has no value here; give it one above with 'let'"
  expect checked("let a = 1 let a = 2") == "1:15: 'a' already has a value"
  expect checked("let {each("rent", "cap")} = 1").ends_with("so choose another name")
}

test "an unfinished formula says what it expected" {
  expect checked("1 +\n") == "1:4: expected a value, but found the end of the file"
  expect checked("1 + end") == "1:5: expected a value, but found 'end'"
  expect checked("(1 2") == "1:4: expected ')', but found '2'"
}

test "a formula that would overflow the stack is refused" {
  expect checked("{"(".repeat(199)}1{")".repeat(199)}") == "number"
  expect checked("{each("(", "-", "not ", "if ", "RPI[", "1 + ").repeat(5000)}1")
    .ends_with("200 steps deep")

  var chain = "let a0 = 1"
  for n in 0..600 { chain.add(" let a{n + 1} = a{n}") }
  expect checked(chain).ends_with("200 steps deep")
}

test "two values of a list with no spaces aren't taken for one number" {
  expect checked("min(rent*105%,rent+50,950)")
    == "1:20: 50,950 could be one number or several; put a space after each comma between the values of 'min'"
  expect checked("max(1%,2%*3,100%)").starts_with("1:11: 3,100% could be")
}
