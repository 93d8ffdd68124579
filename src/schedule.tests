import ./figures_file
import ./helpers { november_cpi, opening }
import ./problem

const inflation =
  "let inflation = growth(from CPI[previous_month - 2 months] to CPI[review_month - 2 months])"

// Gives each payment's amount, or else why the lease is rejected.
fn amounts(clauses: Str) -> Text {
  schedule = build(
    lease.parse("{opening}{inflation} {clauses}"),
    figures_file.read(november_cpi),
  ) catch problem.Problem(e) {
    return e.message
  }

  schedule.payments.map(payment => payment.amount.text()).join(" ")
}

fn yearly(statements: Str) -> Text {
  amounts("review every year from 2021-01-01 {statements} round rent to 1 half up end")
}

test "each review builds on the last rounded rent" {
  expect yearly("change inflation") == "10000 10600 11660 11777 11541"
  expect yearly("change inflation floor 0% cap 5%") == "10000 10500 11025 11135 11135"
}

test "excess is carried until there's room for it" {
  // 1 and 5 points are carried. Then 4 are used on top of 1%, and 2 on top of the floor.
  expect yearly("change inflation floor 0% cap 5% carry excess forward")
    == "10000 10500 11025 11576 11808"
}

test "a clause that doesn't carry leaves the excess for one that does" {
  carrying = "review on 2021-01-01, 2023-01-01, 2024-01-01 change if review_number = 1 then 7% else 0% cap 5% carry excess forward"
  plain = "review on 2022-01-01 change 0% cap 5%"
  expect amounts("{carrying} round rent to 1 up end {plain} round rent to 1 up end")
    == "10000 10500 10500 10710 10710"
}

// Carries 2 points in 2021, and has room for them in 2023.
const two_points = "review on 2021-01-01, 2023-01-01 change if review_number = 1 then 7% else 0% cap 5% carry excess forward round rent to 1 up end"

test "a new rent needn't mention excess that's been used up" {
  expect amounts("{two_points} review on 2024-01-01 new rent 12,000 round rent to 1 up end")
    == "10000 10500 10500 10710 12000"
}

test "a new rent that meets a balance is rejected even if nothing later could use it" {
  expect amounts(
    "{two_points.replace(", 2023-01-01", "")} review on 2024-01-01 new rent rent round rent to 1 up end"
  ).starts_with("the review on 2024-01-01 sets a new rent while 2% of excess is carried")
}

test "a late figure is named even where a new rent meets a balance" {
  late = each("new rent CPI[2023-12]", "new rent rent cap growth(from 100 to CPI[2023-12])")
  expect amounts("{two_points} review on 2022-01-01 {late} round rent to 1 up end")
    == "the review on 2022-01-01 needs CPI for 2023-12, which wasn't published until 2024-01-17"
}

test "a new rent is held to the floor and the cap too" {
  expect yearly("new rent start_rent * CPI[review_month - 2 months] / 100 floor 0% cap 5%")
    == "10000 10500 11025 11576 11576"
}

test "a review inside a period splits its payment" {
  // 10,000 x 364/365 and 13,650 x 1/365.
  expect amounts("review on 2023-12-31 new rent 13,650 round rent to 1 up end")
    == "10000 10000 10000 9972.6 37.4 13650"
}

test "a review that makes no sense is rejected" {
  expect yearly("change 1% floor inflation cap 8%")
    == "the review on 2022-01-01 has a floor of 10%, which is above its cap of 8%"
  expect yearly("change -100%")
    == "the review on 2021-01-01 gives a rent of 0.00, but a rent must be above zero"
}

test "a rounded rent may have 100 digits before the point, and no more" {
  nines = "9".repeat(100)
  expect amounts("review on 2024-01-01 new rent {nines}.99 round rent to 0.01 up end")
    == "10000 10000 10000 10000 {nines}.99"

  // Rounding takes the first past the limit, and the second doesn't need it.
  expect amounts(
    "review on 2024-01-01 new rent {nines}{each(".991", " + 1")} round rent to 0.01 up end"
  ) == "the review on 2024-01-01 gives a rent with more than 100 digits before the point"
}

test "other numbers may have more than 100 digits" {
  huge = "1{"0".repeat(150)}"
  expect yearly("new rent {huge} cap 10%") == "10000 11000 12100 13310 14641"
  expect yearly("change 100% * {huge} cap 10% carry excess forward")
    == "10000 11000 12100 13310 14641"

  parsed = lease.parse(opening.replace("10,000", huge))
  expect build(parsed, Figures.empty()).payments[0].amount.text() == huge
}

test "a late figure is rejected wherever the clause needs it" {
  late = "growth(from 100 to CPI[2023-12])"
  statements =
    each("change {late}", "change 1% cap {late}", "change 1% floor {late}", "new rent CPI[2023-12]")
  expect amounts("review on 2024-01-16 {statements} round rent to 1 up end")
    == "the review on 2024-01-16 needs CPI for 2023-12, which wasn't published until 2024-01-17"
}

test "a term may begin in the year 1 and end in 9998" {
  (term, expected) = each(
    ("0001-01-01 to 0001-01-10", "0001-01-10 10"),
    ("9998-12-31 to 9998-12-31", "9998-12-31 1"),
  )

  parsed = lease.parse(
    "term {term} rent 365 per year payable yearly in arrears from 31 December round payments to 1 up"
  )
  expect build(parsed, Figures.empty()).payments.map(paid => "{paid.due} {paid.amount.text()}")
    == [expected]
}
