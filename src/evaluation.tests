import ./formula_parser { parse_definition, parse_formula }
import ./helpers { assuming, date }
import ./scope { Scope }
import ./tokens { Tokens }

const rpi = """
  index,month,value,published
  RPI,2023-01,300,2023-02-15
  RPI,2024-01,310,2024-02-14
  RPI,2024-03,320,2024-04-17
  AWE,2022-10,200,2022-12-31
  """

// Works out a formula, after any definitions, for a review on 2024-03-31.
fn evaluated(source: Str, assumed: [Text] = []) -> (Text, List<Note>) {
  var tokens = Tokens(source), scope = Scope()
  while tokens.eat("let") { parse_definition(edit tokens, edit scope) }
  formula = parse_formula(edit tokens, scope)
  occasion = Occasion {
    number: 2,
    date: date("2024-03-31"),
    rent: whole(1200),
    previous_date: date("2023-03-25"),
    start_date: date("2022-06-24"),
    start_rent: whole(1000),
  }

  supplied = assuming(rpi, assumed)
  var evaluation = Evaluation(occasion, supplied, scope.definitions)
  value = evaluation.value(formula.expr)
  (value.text(formula.expr.kind), evaluation.notes)
}

fn answer(source: Str, assumed: [Text] = []) -> Text {
  evaluated(source, assumed).0 catch Problem(e) { e.message }
}

test "arithmetic is exact, and has the usual precedence" {
  expect answer("1 + 2 * 3 - 4 / 8 - -1") == "7.5"
  expect answer("12 / 3 / 2") == "2"
  expect answer("0.1 + 0.2 = 0.3 and 1 / 3 * 3 = 1") == "yes"
  expect answer("rent * 102.5%") == "1,230.00"
  expect answer("1 = 1 or 1 = 2 and 1 = 2") == "yes"
  expect answer("not 1 = 1 and 1 = 2") == "no"
}

test "each comparison, on each ordered kind" {
  (low, high) = each(("1%", "2%"), ("2023-12", "2024-01"), ("2024-01-31", "2024-02-01"))
  operators = ["<", "<=", "=", "<>", ">=", ">"]
  expect operators.map(op => answer("{low} {op} {high}")).join(" ") == "yes yes no yes no no"
  expect operators.map(op => answer("{low} {op} {low}")).join(" ") == "no yes yes no yes no"
  expect operators.map(op => answer("{high} {op} {low}")).join(" ") == "no no no yes yes yes"
}

test "min, max, growth, round and money" {
  expect answer("min(3%, 1%, 2%)") == "1%"
  expect answer("max(1,000, rent, 1,100)") == "1,200.00"
  expect answer("max(start_month, 2023-01)") == "2023-01"
  expect answer("growth(from RPI[2023-01] to RPI[2024-01])") == "3.333333…%"
  expect answer("growth(from rent to start_rent)") == "-16.666666…%"
  expect answer("growth(from 0 to 1)") == "the review on 2024-03-31 divides by zero"
  expect answer("round(growth(from 300 to 310) to 0.1% up)") == "3.4%"
  expect answer("round(rent / 7 to 5 half up)") == "170.00"
  expect answer("money(50,000) * 103%") == "51,500.00"
}

test "a list that can be read only one way needs no spaces" {
  expect answer("min(3%,1%,2%)") == "1%"
  expect answer("max(rent,50,000)") == "50,000.00"
  expect answer("max(1,250, min(rent,900))") == "1,250.00"
}

// A value as a person might write it, with or without commas between its thousands.
data Written { amount: u16, has_commas: Bool, is_sum: Bool }

fn Written.text(self) -> Text {
  number = if @has_commas { Int(@amount).with_commas() } else { "{@amount}" }
  if @is_sum { "rent+{number}" } else { number }
}

test "a list that has no spaces is refused, or means the same as with them" (
  first: Written,
  second: Written,
  rest: List<Written>,
) {
  values = [first.text(), second.text()] + rest.map(value => value.text())
  extreme = each("min", "max")
  spaced = evaluated("{extreme}({values.join(", ")})").0
  tight = evaluated("{extreme}({values.join(",")})").0 catch Problem(_) { return }
  expect tight == spaced
}

test "the names that a review provides" {
  expect Fact.all.map(fact => answer(fact.name)).join(" ")
    == "1,200.00 1,000.00 2 2024-03-31 2024-03 2023-03-25 2023-03 2022-06-24 2022-06"
}

test "dates and months move by whole months" {
  expect answer("review_month - 3 months") == "2023-12"
  expect answer("start_month + 2 years") == "2024-06"
  expect answer("review_date - 1 month") == "2024-02-29"
}

test "a figure published after the review is rejected, though it's in the file" {
  expect answer("RPI[review_month - 2 months] / RPI[2023-01]") == "1.033333…"
  expect answer("RPI[review_month]")
    == "the review on 2024-03-31 needs RPI for 2024-03, which wasn't published until 2024-04-17"
  expect answer("if RPI[review_month] > 0 then 1 else 1").contains("wasn't published")
}

test "a figure that the result doesn't depend on isn't needed" {
  expect answer("let late = RPI[review_month] if 1 = 1 then 5 else late") == "5"
  expect answer("1 = 1 or RPI[review_month] > 0") == "yes"
  expect answer("1 = 2 and RPI[review_month] > 0") == "no"
}

test "what can't be worked out is rejected" {
  expect answer("RPI[2024-02]")
    == "the review on 2024-03-31 needs RPI for 2024-02, which isn't among the figures; add it, or stop earlier with --until"
  expect answer("CPI[2024-01]")
    == "the review on 2024-03-31 needs CPI for 2024-01, but there are no figures for CPI"
  expect answer("1 / (rent - 1,200)") == "the review on 2024-03-31 divides by zero"
  expect answer(
    "{each("review_date", "review_month")} {each("+", "-")} {each(9000, 1 << 50)} years"
  ).ends_with("0 to 9999")
}

const both: List<Text> = ["RPI=3%", "AWE=6%"]

test "a month after an assumed index's latest is estimated" {
  expect answer("AWE[2024-01]", both) == "215.18"
  expect answer("growth(from AWE[2022-10] to AWE[2023-10])", both) == "6%"
  expect evaluated("AWE[2023-10] + AWE[2022-10] + AWE[2023-10]", both).1
    is [:estimate(_), :figure(_)]
  expect evaluated("if 1 = 1 then 5 else AWE[2023-10]", both).1 is [:condition(_, true)]
}

test "an estimate that's expected after the review is rejected" {
  expect answer("AWE[2024-02]", both)
    == "the review on 2024-03-31 needs AWE for 2024-02, which isn't expected until 2024-04-30"
  expect answer("AWE[9999-11]", both).ends_with("which isn't expected until after 9999-12-31")

  // This one would be made from a figure that's too late itself.
  expect answer("RPI[2024-04]", both).ends_with("which isn't expected until 2024-05-17")
}

test "an assumption doesn't excuse a late figure or a gap" {
  formula = each("RPI[2024-03]", "RPI[2024-02]", "RPI[2022-12]")
  expect answer(formula, both) == answer(formula)
  expect answer(formula, both).starts_with("the review on 2024-03-31 needs RPI")
}

test "--assume is suggested for a month after the latest of an index that has none" {
  expect answer("RPI[2024-04]", ["AWE=6%"])
    == "the review on 2024-03-31 needs RPI for 2024-04, which isn't among the figures; add it, or stop earlier with --until, or forecast with --assume"
  expect answer("AWE[2022-11]").contains("--assume")
  expect not answer(each("AWE[2022-09]", "RPI[2024-03]", "CPI[2024-04]")).contains("--assume")
}

test "each figure and named value is noted once, before what uses it" {
  (_, notes) = evaluated("let a = RPI[2024-01] + RPI[2024-01] if a > 1 then a else 0")
  expect notes is [:figure(_), :named("a", _, _, _), :condition("a > 1", true)]
}

test "the deepest formula that the parser allows is worked out" {
  var chain = "let a0 = 1"
  for n in 0..198 { chain.add(" let a{n + 1} = a{n}") }
  expect answer("{chain} a198") == "1"
}

table Operand | text: Str {
  zero        | "0"
  number      | "-2.5"
  percentage  | "3%"
  money       | "rent"
  condition   | "(1 < 2)"
  date        | "review_date"
  month       | "2024-01"
  span        | "2 months"
}

// Evaluation panics on kinds that the parser should have refused, so this tries every pairing.
test "whatever the parser accepts is worked out or rejected, without a panic" {
  for a in Operand.all.map(operand => operand.text) {
    for b in Operand.all.map(operand => operand.text) {
      var formulas = Operator.all.map(operator => "{a} {operator.text} {b}")
      formulas.extend([
        "min({a}, {b})",
        "growth(from {a} to {b})",
        "if {a} then {b} else {b}",
        "if 1 > 2 then {a} else {b}",
        "-{a} + {b}",
        "not {a} or {b}",
        "RPI[{a}] * {b}",
        "money({a}) / {b}",
        "round({a} to {b} up)",
      ])

      for formula in formulas { expect not answer(formula).is_empty() }
    }
  }
}
