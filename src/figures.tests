import ./figures_file { read }
import ./helpers { date, header, month, revised_twice }

test "a figure can be used from the day that it's published" {
  figures = read("{header}RPI,2024-01,378.0,2024-02-14\nCPI,2024-01,131.5,2024-02-15\n")
  january = month("2024-01")
  expect figures.for_review("RPI", january, date("2024-02-14")).value == fraction.whole(378)
  expect figures.for_review("CPI", january, date("2024-02-14")) fails :too_late(_)
  expect figures.for_review("RPI", january, date("2023-12-31")) fails :too_late(_)
  expect figures.for_review("RPI", month("2024-02"), date("2030-01-01")) fails :missing
}

test "an index's name must match exactly" {
  figures = read("{header}RPI,2024-01,378,2024-02-14")
  expect figures.for_review(
    each("rpi", "RP", "RPIX"),
    month("2024-01"),
    date("2024-03-01"),
  ) fails :missing
}

test "a review uses the newest publication by its date" {
  (review, value, published) = each(
    ("2024-02-14", 200, "2024-02-14"),
    ("2024-04-09", 200, "2024-02-14"),
    ("2024-04-10", 202, "2024-04-10"),
    ("2024-06-11", 202, "2024-04-10"),
    ("2024-06-12", 205, "2024-06-12"),
    ("9998-12-31", 205, "2024-06-12"),
  )

  figure = read(revised_twice).for_review("RPI", month("2024-01"), date(review))
  expect figure.value == fraction.whole(value) and figure.published == date(published)
}

test "if every publication is late, the first is the one that's named" {
  expect read(revised_twice)
    .for_review("RPI", month("2024-01"), date("2024-02-13")) fails Unavailable.too_late(
      date("2024-02-14")
    )
}
