// What the user assumes about an index's future, as in `--assume RPI=4%,3%,2.5%`.
import ./fraction { Fraction, grown_bottom, grown_top, rate_in, ratio, whole }

// `rates` are the changes in each year after the index's latest month. The last goes on for ever.
pub data Assumption { index: Text, rates: List<Rate> } where rates.size > 0

// A fall of 100% or more would leave an index at zero or below.
pub type Rate = Fraction where it.is_above(whole(-1))

// The index's value this many months after it stood at `latest`. Whole years compound, and the
// months that remain get their share of the next year's rate.
pub fn Assumption.value_after(self, latest: Fraction, months: Size) -> Fraction {
  spec next = rate_in(@rates, months / 12)
  spec part_top = 12 * next.bottom() + next.top() * (months % 12)
  claim result.equals(
    latest.top() * part_top * grown_top(@rates, months / 12),
    latest.bottom() * (12 * next.bottom()) * grown_bottom(@rates, months / 12),
  )

  // However long prices fall, an index stays above zero.
  claim if latest.top() > 0 { result.top() > 0 }

  years = months / 12
  part_year = part_year_factor(@rates[min(years, @rates.size - 1)], months % 12)
  whole_years = fraction.compounded(@rates, years)
  start = latest.times(part_year)
  value = start.times(whole_years)
  proof fraction.product_is_exact(
    start,
    latest,
    latest.top(),
    latest.bottom(),
    part_year,
    part_top,
    12 * next.bottom(),
  )
  proof fraction.product_is_exact(
    value,
    start,
    latest.top() * part_top,
    latest.bottom() * (12 * next.bottom()),
    whole_years,
    grown_top(@rates, years),
    grown_bottom(@rates, years),
  )
  prove every rate in @rates { rate.bottom() + rate.top() > 0 }
  proof fraction.sign_is_kept(whole_years, grown_top(@rates, years), grown_bottom(@rates, years))
  proof fraction.sign_is_kept(
    start,
    latest.top() * part_year.top(),
    latest.bottom() * part_year.bottom(),
  )
  proof fraction.sign_is_kept(
    value,
    start.top() * whole_years.top(),
    start.bottom() * whole_years.bottom(),
  )
  value
}

fn part_year_factor(rate: Rate, months: Size) -> Fraction {
  require months < 12

  claim result.equals(12 * rate.bottom() + rate.top() * months, 12 * rate.bottom())
  claim result.top() > 0

  share = ratio(months, 12)
  change = rate.times(share)
  proof fraction.product_is_exact(change, rate, rate.top(), rate.bottom(), share, months, 12)
  factor = whole(1).plus(change)
  proof fraction.one_more_is_exact(factor, change, rate.top() * months, rate.bottom() * 12)
  prove rate.bottom() + rate.top() > 0
  prove 12 * rate.bottom() + rate.top() * months > 0
  factor
}

pub data BadAssumption { message: Text }

// Reads the value of each `--assume`, and keeps their order.
pub fn read_all(values: [Text]) -> List<Assumption> {
  var assumptions = List<Assumption>()
  for value in values {
    assumption = read(value)
    if assumptions.any(earlier => earlier.index == assumption.index) {
      fail refusal(value, "'{assumption.index}' is given twice")
    }

    assumptions.push(assumption)
  }

  assumptions
}

fn read(value: Str) -> Assumption {
  // An index's name may have an = in it, but a rate can't.
  (index, after) = value.cut_last('=')
  if after is not some(rates) or index.is_empty() {
    fail refusal(value, "expected an index and its yearly rates, such as RPI=3% or RPI=4%,3%")
  }

  Assumption { index, rates: rates.split(',').map(rate => read_rate(rate, value)) }
}

fn read_rate(text: Str, value: Str) -> Rate {
  rate =
    percentage(text) else fail refusal(value, "expected a rate such as 2.5%, but found '{text}'")
  Rate.of(rate) else fail refusal(value, "a rate must be above -100%, but found '{text}'")
}

fn percentage(text: Str) -> Fraction? {
  points = try fraction.read(try text.trim_prefix("-").strip_suffix("%"))
  points.times(ratio(if text.starts_with("-") { -1 } else { 1 }, 100))
}

fn refusal(value: Str, reason: Str) -> BadAssumption {
  BadAssumption { message: "--assume '{value}': {reason}" }
}
