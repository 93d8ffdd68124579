test "a phrase is consumed whole or not at all" {
  var tokens = Tokens("half even")
  expect not tokens.eat("half up")
  expect not tokens.eat("half even more")
  expect tokens.eat("half even")
  expect tokens.expected("more").message == "expected more, but found the end of the file"
}

test "a name in quotes isn't a keyword" {
  var tokens = Tokens(`"end"`)
  expect not tokens.eat("end")
  expect tokens.eat_quoted() == "end"
}

test "consumed text loses its comments and line breaks" {
  var tokens = Tokens("max(a, # why\n    b) more")
  tokens.need("max ( a , b )")
  expect tokens.text_since(0) == "max(a, b)"
}

test "lengths of time" {
  var tokens = Tokens("2 months 5 years 1.5 years")
  expect tokens.eat_months() == 2
  expect tokens.eat_months() == 60
  expect tokens.eat_months() fails Problem { .. }

  var huge = Tokens("9223372036854775807 years")
  expect huge.eat_months() fails Problem { .. }
}

test "a rounding needs a step above zero, and a mode" {
  var good = Tokens("to 0.05 half even"), bad = Tokens(each("to 0 up", "to 1", "to 1% up", "1 up"))
  expect good.money_rounding().text() == "to 0.05 half even"
  expect bad.money_rounding() fails Problem { .. }
}
