import ./helpers { assuming, opening }
import ./problem { Problem }
import ./lease
import ./schedule

const first_publications = """
  index,month,value,published
  RPI,2020-03,100,2020-04-15
  RPI,2021-02,108,2021-03-15
  RPI,2021-03,110,2021-04-15
  CPI,2020-03,100,2020-04-15
  CPI,2021-03,104,2021-04-15

  """

const by_rpi = "change growth(from RPI[2020-03] to RPI[2021-03])"

// Holds one review on 2021-07-01. Gives its rent, the rebasing that's named, or another rejection.
fn outcome(rows: [Str], statements: Str = by_rpi) -> Text {
  parsed = lease.parse("{opening} review on 2021-07-01 {statements} round rent to 1 half up end")
  supplied = assuming(first_publications + rows.join("\n"), ["RPI=12%"])
  built = schedule.build(parsed, supplied) catch Problem(e) {
    return e.message.cut_text("before and after ").1?.cut(';').0 else e.message
  }

  built.reviews[0].rent.text()
}

test "a revision is a rebasing if it's more than 5% from the value that it replaced" {
  expect outcome(["RPI,2021-03,115.5,2021-05-01"]) == "11550"
  expect outcome(["RPI,2021-03,104.5,2021-05-01"]) == "10450"
  expect outcome(["RPI,2021-03,115,2021-05-01", "RPI,2021-03,120,2021-06-01"]) == "12000"

  value = each("115.5000001", "104.4999999")
  expect outcome(["RPI,2021-03,{value},2021-05-01"])
    == "RPI was rebased on 2021-05-01, when its value for 2021-03 was revised from 110 to {value}"
}

test "a rebasing covers its whole index, and no other" {
  expect outcome(["RPI,2021-02,54,2021-04-15"]).starts_with("RPI was rebased on 2021-04-15")
  expect outcome(["RPI,2021-02,54,2021-04-16"]) == "11000"
  expect outcome(["CPI,2020-03,50,2021-04-15"]) == "11000"
  expect outcome(["RPI,2021-03,55,2021-05-01"], "new rent CPI[2020-03] * RPI[2021-03]") == "5500"
}

test "a rebasing counts from the day that it's published" {
  expect outcome(["RPI,2021-03,55,2021-07-01"]).starts_with("RPI was rebased on 2021-07-01")
  expect outcome(["RPI,2021-03,55,2021-07-02"]) == "11000"
}

test "the older figures have to be added with the rebasing's own date" {
  expect outcome(["RPI,2021-03,55,2021-05-01", "RPI,2020-03,50,2021-05-01"]) == "11000"
  expect outcome(["RPI,2021-03,55,2021-05-01", "RPI,2020-03,50,2021-05-02"])
    .starts_with("RPI was rebased on 2021-05-02")
}

test "an estimate counts as the publication that it starts from" {
  to_april = "change growth(from RPI[2020-03] to RPI[2021-04])"
  expect outcome(["RPI,2021-03,55,2021-05-01"], to_april).starts_with("RPI was rebased")

  // April's figure is expected after this rebasing, but it's estimated on the old base.
  expect outcome(["RPI,2021-02,54,2021-05-01"], to_april) == "11110"
}

test "the earliest rebasing that divides the figures is named, and then its earliest month" {
  rows = [
    "RPI,2020-03,50,2021-06-01",
    "CPI,2021-03,26,2021-06-01",
    "RPI,2021-02,54,2021-03-20",
    "RPI,2021-03,55,2021-05-01",
    "RPI,2021-02,27,2021-05-01",
  ]

  expect outcome(
    rows,
    "cap growth(from RPI[2020-03] to RPI[2021-03]) change growth(from CPI[2020-03] to CPI[2021-03])",
  ) == "RPI was rebased on 2021-06-01, when its value for 2020-03 was revised from 100 to 50"
  expect outcome(rows[1..])
    == "RPI was rebased on 2021-03-20, when its value for 2021-02 was revised from 108 to 54"
  expect outcome(rows[3..])
    == "RPI was rebased on 2021-05-01, when its value for 2021-02 was revised from 108 to 27"
}

test "a tie between two indexes goes by their names" {
  rows = ["RPI,2021-03,55,2021-05-01", "CPI,2021-03,52,2021-05-01"]
  expect outcome(rows, "{by_rpi} cap growth(from CPI[2020-03] to CPI[2021-03])")
    .starts_with("CPI was rebased")
}

test "a late or missing figure is reported before mixed bases, and crossed limits after" {
  rows = ["RPI,2021-03,55,2021-05-01", "CPI,2021-06,105,2021-07-15"]
  expect outcome(rows, "{by_rpi} cap 1% * CPI[{each("2021-05", "2021-06")}]").contains("needs CPI")
  expect outcome(rows, "{by_rpi} floor 2% cap 1%").starts_with("RPI was rebased")
}

test "a figure that isn't reached mixes nothing" {
  unreached = "new rent if 1 = 1 then 100 * RPI[2021-03] else RPI[2020-03]"
  expect outcome(["RPI,2021-03,55,2021-05-01"], unreached) == "5500"
}
