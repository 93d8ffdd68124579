import ./figures { UnknownIndex }
import ./figures_file { read }
import ./helpers { assuming, date, month, revised_twice }

// RPI's latest month is neither its last row nor the last to be published.
const to_december = """
  index,month,value,published
  RPI,2023-12,200,2024-01-31
  RPI,2023-10,190,2024-06-01
  CPI,2024-05,130,2024-06-19
  """

fn estimated(index: Str, measured: Str, review: Str) -> Estimate? {
  for_review(assuming(to_december, ["RPI=6%"]), index, month(measured), date(review))
}

test "an estimate starts from its own index's latest month" {
  expect estimated("RPI", "2025-03", "2030-01-01") == Estimate {
    month: month("2025-03"),
    value: fraction.ratio(21_518, 100),
    expected: date("2025-04-30"),
    latest: read(to_december).for_review("RPI", month("2023-12"), date("2024-01-31")),
  }
}

test "nothing is estimated up to the latest month, or with no assumption" {
  expect estimated("RPI", each("2023-09", "2023-10", "2023-11", "2023-12"), "2030-01-01") is none
  expect estimated(each("CPI", "rpi"), "2025-03", "2030-01-01") is none
}

test "an estimate can be used from the day that it's expected" {
  expect estimated("RPI", "2024-01", "2024-02-29")?.expected == date("2024-02-29")
  expect estimated("RPI", "2024-01", "2024-02-28") fails Unavailable.expected_too_late(
    date("2024-02-29")
  )

  // A short month on the way doesn't pull the later dates forward.
  expect estimated("RPI", "2024-02", "2024-03-30") fails Unavailable.expected_too_late(
    date("2024-03-31")
  )
  expect estimated("RPI", "9999-12", "9998-12-31") fails Unavailable.expected_too_late(none)
}

test "an index needs a figure to have an assumption" {
  expect assuming(to_december, ["RPI=3%", "RIP=3%"]) fails UnknownIndex { index: "RIP" }
}

test "an estimate starts from the newest value by its review, and is due as if unrevised" {
  (review, value) = each(("2024-03-14", "201"), ("2024-04-10", "203.01"), ("2025-01-01", "206.025"))
  estimate = for_review(assuming(revised_twice, ["RPI=6%"]), "RPI", month("2024-02"), date(review))
  expect estimate?.value == fraction.read(value)
  expect estimate?.expected == date("2024-03-14")
}
