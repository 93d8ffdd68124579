import time { Date, YearMonth }
import ./assumption
import ./figures { Figures }
import ./figures_file

pub fn date(text: Str) -> Date { Date.parse(text) else panic("a test's date is valid") }

pub fn month(text: Str) -> YearMonth { YearMonth.parse(text) else panic("a test's month is valid") }

// Reads a figures file, and then the values of some `--assume` options.
pub fn assuming(csv: Str, values: [Text]) -> Figures {
  var supplied = figures_file.read(csv)
  for assumed in assumption.read_all(values) { supplied.assume(assumed) }
  supplied
}

// Five lines that open a lease for the years 2020 to 2024.
pub const opening = """
  lease "Unit 4"
  term 2020-01-01 to 2024-12-31
  rent 10,000 per year
  payable yearly in advance
  round payments to 0.01 half up

  """

pub const header = "index,month,value,published\n"

// Prices rise by 6%, 10%, 1% and then fall by 2%.
pub const november_cpi = """
  index,month,value,published
  CPI,2019-11,100,2019-12-18
  CPI,2020-11,106,2020-12-16
  CPI,2021-11,116.6,2021-12-15
  CPI,2022-11,117.766,2022-12-14
  CPI,2023-11,115.41068,2023-12-20
  CPI,2023-12,116,2024-01-17
  """

// January has three publications, which are out of order.
pub const revised_twice = """
  index,month,value,published
  RPI,2024-01,202,2024-04-10
  RPI,2024-01,205,2024-06-12
  RPI,2023-12,199,2024-07-01
  RPI,2024-01,200,2024-02-14

  """
