import ./helpers { opening }

const body = "change 2% round rent to 1 up end"

// Gives each review's date and clause, or else why the lease is refused.
fn planned(clauses: Str) -> Text {
  lease = parse("{opening}{clauses}") catch e { return e.message }
  lease.reviews.map(review => "{review.date}/{review.clause}").join(" ")
}

fn with_body(statements: Str) -> Text { planned("review on 2021-01-01 {statements} end") }

test "a series runs to its last date, or to the end of the term" {
  expect planned("review every 2 years from 2020-12-31 {body}")
    == "2020-12-31/0 2022-12-31/0 2024-12-31/0"
  expect planned("review every year from 2021-01-01 to 2022-01-01 {body}")
    == "2021-01-01/0 2022-01-01/0"
  expect planned("review every month from 2024-01-31 to 2024-04-29 {body}")
    == "2024-01-31/0 2024-02-29/0 2024-03-31/0"
  expect planned("review every 99,999 years from 2021-01-01 {body}") == "2021-01-01/0"
}

test "the reviews of all clauses are put in date order" {
  expect planned("") == ""
  expect planned("review on 2023-01-01, 2021-01-01 {body} review on 2022-01-01 {body}")
    == "2021-01-01/0 2022-01-01/1 2023-01-01/0"
}

test "mistakes in a review's dates" {
  expect planned("review every year from 2021-01-01 {body} review on 2023-01-01 {body}")
    == "there are two reviews on 2023-01-01"
  expect planned("review on {each("2020-01-01", "2025-01-01")} {body}")
    .starts_with("a review must be after")
  expect planned("review every 0 months from 2021-01-01 {body}")
    .starts_with("expected a length of time")
  expect planned("review every year from 2022-01-01 to 2021-01-01 {body}")
    == "these reviews end before they start"
}

test "mistakes in a clause" {
  expect with_body("round rent to 1 up") == "this review needs a 'change' or a 'new rent'"
  expect with_body("change 2%").starts_with("this review must say how to round")
  expect with_body("cap 4") == "'cap' needs a percentage, but this is a number"
  expect with_body("new rent 4%") == "'new rent' needs an amount of money, but this is a percentage"
  expect with_body("cap 4% cap 5%") == "this review already has a cap"
  expect with_body("change 4% new rent 5") == "this review already has a 'change' or a 'new rent'"
  expect with_body("change 2% carry excess forward round rent to 1 up")
    == "there's no cap, so there's no excess to carry"
  expect with_body("new rent 5 cap 4% carry excess forward round rent to 1 up").contains("twice")
  expect planned("review on 2021-01-01 change 2%")
    .ends_with("or 'end', but found the end of the file")
  expect planned("cap 4%") == "expected 'let' or 'review', but found 'cap'"
}

test "a clause says at most one thing about excess" {
  first = each("carry excess forward", "keep excess", "clear excess")
  second = each("carry excess forward", "keep excess", "clear excess")
  expect with_body("{first} cap 1% {second}") == "this review already has '{first}'"

  marked = "{opening}review on 2021-01-01 {first} cap 1% ^{second} {body}"
  expect with_error_marked(marked.replace("^", "")) == marked
}

test "keep, clear and excess can still name values" {
  name = each("keep", "clear", "excess")
  statement = each("keep excess", "clear excess")
  expect with_body("let {name} = 1% change {name} {statement} cap {name} round rent to 1 up")
    == "2021-01-01/0"
}

test "a clause sees the lease's names, but not another clause's" {
  first = "let shared = 1% review on 2021-01-01 let own = shared {body}"
  expect planned("{first} review on 2022-01-01 let own = shared {body}")
    == "2021-01-01/0 2022-01-01/1"
  expect planned("{first} review on 2022-01-01 cap own {body}")
    .starts_with("'own' has no value here")
}

// Gives the lease with a ^ where its error points.
fn with_error_marked(source: Str) -> Text {
  _ = parse(source) catch e { return "{source[..e.at]}^{source[e.at..]}" }
  "accepted"
}

test "a mistake in the opening lines is pointed to" {
  (right, wrong) = each(
    (`"Unit 4"`, "^Unit"),
    ("term 2020", "^term 2025"),
    ("term 2020", "^term 0000"),
    ("2024-12-31", "^2024-12"),
    ("10,000", "^0"),
    ("per year", "^per week"),
    ("yearly", "^weekly"),
    ("advance", "advance ^on 1 May, 1 June"),
    ("advance", "advance from ^1 Mai"),
    ("advance", "advance from ^30 February"),
    ("half up", "^nearest"),
  )

  marked = opening.replace(right, wrong)
  expect with_error_marked(marked.replace("^", "")) == marked
}

test "a mistake in a clause is pointed to, and only the first" {
  marked = opening + each(
    "let ^5 = 1",
    "let a = 1 let ^a = 2",
    "let a = ^5[2020-01]",
    "review ^2021-01-01 {body}",
    "review every ^week from 2021-01-01 {body}",
    "review every ^1.5 years from 2021-01-01 {body}",
    "review every year from 2022-01-01 ^to 2021-01-01 {body}",
    "review every year from 2022-01-01 to ^2025-01-01 {body}",
    "review on 2021-01-01, ^2020-01-01 {body}",
    "review on 2021-01-01 {body} ^review on 2021-01-01 {body}",
    "^review on 2021-01-01, 2021-01-01 {body}",
    "^review on 2021-01-01 change 2% end",
    "review on 2021-01-01 floor 1% ^floor 2% {body}",
    "review on 2021-01-01 change 2% round rent to 1 up ^round rent to 5 up end",
    "review on 2021-01-01 cap 1% carry excess forward ^carry excess forward {body}",
    "review on 2021-01-01 ^carry excess forward {body}",
    "review on 2021-01-01 floor ^1 cap 2 {body}",
    "review on 2021-01-01 ^collar 1% {body}",
  )

  expect with_error_marked(marked.replace("^", "")) == marked
}
