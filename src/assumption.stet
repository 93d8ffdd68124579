// What the user assumes about an index's future, as in `--assume RPI=4%,3%,2.5%`.
import ./fraction { Fraction, ratio, whole }

// `rates` are the changes in each year after the index's latest month. The last goes on for ever.
pub data Assumption { index: Text, rates: List<Rate> } where rates.size > 0

// A fall of 100% or more would leave an index at zero or below.
pub type Rate = Fraction where it.is_above(whole(-1))

// The index's value this many months after it stood at `latest`. Whole years compound, and the
// months that remain get their share of the next year's rate.
pub fn Assumption.value_after(self, latest: Fraction, months: Size) -> Fraction {
  years = months / 12
  part_year = @rates[min(years, @rates.size - 1)].times(ratio(months % 12, 12))
  latest.times(whole(1).plus(part_year)).times(fraction.compounded(@rates, years))
}

pub data BadAssumption { message: Text }

// Reads the value of each `--assume`, and keeps their order.
pub fn read_all(values: [Text]) -> List<Assumption> {
  var assumptions = List<Assumption>()
  for value in values {
    assumption = read(value)
    if assumptions.any(earlier => earlier.index == assumption.index) {
      fail refusal(value, "'{assumption.index}' is given twice")
    }

    assumptions.push(assumption)
  }

  assumptions
}

fn read(value: Str) -> Assumption {
  // An index's name may have an = in it, but a rate can't.
  (index, after) = value.cut_last('=')
  if after is not some(rates) or index.is_empty() {
    fail refusal(value, "expected an index and its yearly rates, such as RPI=3% or RPI=4%,3%")
  }

  Assumption { index, rates: rates.split(',').map(rate => read_rate(rate, value)) }
}

fn read_rate(text: Str, value: Str) -> Rate {
  rate =
    percentage(text) else fail refusal(value, "expected a rate such as 2.5%, but found '{text}'")
  Rate.of(rate) else fail refusal(value, "a rate must be above -100%, but found '{text}'")
}

fn percentage(text: Str) -> Fraction? {
  points = try fraction.read(try text.trim_prefix("-").strip_suffix("%"))
  points.times(ratio(if text.starts_with("-") { -1 } else { 1 }, 100))
}

fn refusal(value: Str, reason: Str) -> BadAssumption {
  BadAssumption { message: "--assume '{value}': {reason}" }
}
