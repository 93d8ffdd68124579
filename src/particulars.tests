const sample = """
  lease "Unit 4"
  term 2020-02-15 to 2030-02-14
  rent 48,000 per year
  payable quarterly in advance
  round payments to 0.01 half up
  """

fn changed(before: Str, after: Str) -> Particulars {
  var tokens = Tokens(sample.replace(before, after))
  parse(edit tokens)
}

fn refusal(before: Str, after: Str) -> Text {
  _ = changed(before, after) catch e { return e.message }
  "accepted"
}

fn payment_days(payable: Str) -> Text {
  changed("quarterly in advance", payable).payable.calendar.days
    .map(day => "{day.day}/{day.month}")
    .join(" ")
}

test "the name is optional, and the term includes its last day" {
  particulars = changed(`lease "Unit 4"`, "")
  expect particulars.title is none
  expect particulars.term.days() == 3653
  expect changed("2030-02-14", "2020-02-15").term.days() == 1
}

test "periods run from the start of the term, unless the lease names their days" {
  expect payment_days("quarterly in advance") == "15/2 15/5 15/8 15/11"
  expect payment_days("half yearly in arrears from 1 October") == "1/10 1/4"
  expect payment_days("half yearly in advance on 25 March, 29 september") == "25/3 29/9"
}

test "mistakes in the opening lines" {
  expect refusal("2030", "2019") == "the term ends before it starts"
  expect refusal("2030", "9999") == "the term must be within the years 1 to 9998"
  expect refusal("48,000", "0") == "expected a number above zero such as 48,000, but found '0'"
  expect refusal("per year", "") == "expected 'per year' or 'per month', but found 'payable'"
  expect refusal("advance", "advance on 1 May")
    == "quarterly payments need 4 days after 'on', or one after 'from'"
  expect refusal("advance", "advance on 1 May, 2 May, 1 June, 1 July")
    == "two payment days are in the same month"
  expect refusal("advance", "advance from 31 April") == "April has no day 31"
  expect refusal("advance", "advance from May 1").starts_with("expected a day of the year")
  expect refusal("round payments", "") == "expected 'round payments', but found 'to'"
}
