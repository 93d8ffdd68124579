// Gives each index and its rates, or else why they're refused.
fn understood(values: [Text]) -> Text {
  assumptions = read_all(values) catch e { return e.message }
  assumptions
    .map(one => "{one.index} {one.rates.map(rate => rate.percent_text()).join(" ")}")
    .join("; ")
}

test "each index has its own rates, in the order given" {
  expect understood(["RPI=4%,3%,2.50%", "CPI-U=0%,-0.5%"]) == "RPI 4% 3% 2.5%; CPI-U 0% -0.5%"
  expect understood(["All items, 2015=100=3%"]) == "All items, 2015=100 3%"
}

test "a value needs an index and its rates" {
  value = each("", "RPI", "3%", "=3%")
  expect understood([value])
    == "--assume '{value}': expected an index and its yearly rates, such as RPI=3% or RPI=4%,3%"
}

test "a malformed rate is quoted" {
  rate = each("", "3", "%", "-%", "3%%", "--3%", "+3%", " 3%", "3 %", ".5%", "1e1%", "three%")
  value = each("RPI={rate}", "RPI=4%,{rate}", "RPI={rate},4%")
  expect understood([value])
    == "--assume '{value}': expected a rate such as 2.5%, but found '{rate}'"
}

test "a decimal comma isn't taken for two rates" {
  expect understood(["RPI=2,5%"]).ends_with("but found '2'")
}

test "a rate must be above -100%" {
  expect understood(["RPI=-99.999%,1000%"]) == "RPI -99.999% 1000%"

  rate = each("-100%", "-100.0%", "-250%")
  expect understood(["RPI=3%,{rate}"])
    == "--assume 'RPI=3%,{rate}': a rate must be above -100%, but found '{rate}'"
}

test "an index can't be given twice, even at the same rate" {
  expect understood(["RPI=3%", "CPI=2%", "RPI=3%"]) == "--assume 'RPI=3%': 'RPI' is given twice"
}

fn from_200(rates: Str, months: Size) -> Text {
  read("RPI={rates}").value_after(whole(200), months).text()
}

test "whole years compound, and the months that remain don't" {
  expect [1, 11, 12, 15, 24].map(months => from_200("6%", months))
    == ["201", "211", "212", "215.18", "224.72"]
}

test "each year has its own rate, and the last goes on" {
  expect [6, 12, 18, 24, 30, 36, 48].map(months => from_200("4%,0%,-50%", months))
    == ["204", "208", "208", "208", "156", "104", "52"]
}

test "nothing is rounded" {
  expect read("RPI=1%").value_after(whole(200), 1) == ratio(1201, 6)
  expect from_200("2.55%", 48) == "221.1936496650125"
}
