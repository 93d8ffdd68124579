import ./helpers { date }

fn around(calendar: Calendar, day: Str) -> Text {
  period = calendar.period_around(date(day))
  "{period.start} to {period.last_day()}, {period.days()} days"
}

test "periods from the 31st return to it after a short month" {
  monthly = evenly_spaced(:monthly, DayOfYear { month: 1, day: 31 })
  expect around(monthly, "2024-02-28") == "2024-01-31 to 2024-02-28, 29 days"
  expect around(monthly, "2024-02-29") == "2024-02-29 to 2024-03-30, 31 days"
}

test "a period can span the new year" {
  quarterly = evenly_spaced(:quarterly, DayOfYear { month: 11, day: 15 })
  expect around(quarterly, each("2023-11-15", "2024-02-14")) == "2023-11-15 to 2024-02-14, 92 days"

  yearly = evenly_spaced(:yearly, DayOfYear { month: 2, day: 29 })
  expect around(yearly, "2024-01-01") == "2023-02-28 to 2024-02-28, 366 days"
}

test "the days can be uneven, and in any order" {
  days = [(12, 25), (6, 24), (3, 25), (9, 29)].map(((month, day)) => DayOfYear { month, day })
  expect around(Calendar { days }, "2024-07-01") == "2024-06-24 to 2024-09-28, 97 days"
}
