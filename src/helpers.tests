import time { Date, YearMonth }

pub fn date(text: Str) -> Date { Date.parse(text) else panic("a test's date is valid") }

pub fn month(text: Str) -> YearMonth { YearMonth.parse(text) else panic("a test's month is valid") }

// Five lines that open a lease for the years 2020 to 2024.
pub const opening = """
  lease "Unit 4"
  term 2020-01-01 to 2024-12-31
  rent 10,000 per year
  payable yearly in advance
  round payments to 0.01 half up

  """
