// The lines that open a lease: its name, term, first rent and how that's paid.
import time { Date }
import ./calendar { Calendar, DayOfYear, Frequency, Period }
import ./fraction { Fraction }
import ./payments { RentUnit, Terms, Timing }
import ./problem { Problem }
import ./tokens { Tokens }

pub data Particulars { title: Text?, term: Period, rent: Fraction, payable: Terms }
  where term.start < term.end

pub fn parse(edit tokens: Tokens) -> Particulars {
  title = if tokens.eat("lease") {
    some(tokens.eat_quoted() else fail tokens.expected("a name in quotes"))
  } else {
    none
  }

  term = parse_term(edit tokens)

  tokens.need("rent")
  rent = tokens.positive_number("48,000")
  unit = tokens.choose(RentUnit.all, unit => "per {unit.name}")

  tokens.need("payable")
  frequency = tokens.choose(Frequency.all, frequency => Text(frequency.words))
  timing = tokens.choose(Timing.all, timing => Text(timing.words))
  days = parse_calendar(edit tokens, frequency, term.start)

  tokens.need("round payments")
  rounding = tokens.money_rounding()
  Particulars {
    title,
    term,
    rent,
    payable: Terms { unit, frequency, timing, calendar: days, rounding },
  }
}

// The term includes both of its dates.
fn parse_term(edit tokens: Tokens) -> Period {
  at = tokens.peek().at
  tokens.need("term")
  start = tokens.date()
  tokens.need("to")
  last_day = tokens.date()
  if last_day < start { fail Problem(at, "the term ends before it starts") }
  if not calendar.has_periods_around(start) or not calendar.has_periods_around(last_day) {
    fail Problem(at, "the term must be within the years 1 to 9998")
  }

  Period { start, end: last_day.plus_days(1) else panic("the year was checked") }
}

fn parse_calendar(edit tokens: Tokens, frequency: Frequency, start: Date) -> Calendar {
  at = tokens.peek().at
  if tokens.eat("from") {
    return calendar.evenly_spaced(frequency, parse_day(edit tokens))
  }

  if not tokens.eat("on") {
    return calendar.evenly_spaced(frequency, DayOfYear { month: start.month, day: start.day })
  }

  var days: List<DayOfYear> = [parse_day(edit tokens)]
  while tokens.eat(",") { days.push(parse_day(edit tokens)) }
  if days.size != frequency.per_year {
    wanted = frequency.per_year.with_noun("day", "days")
    fail Problem(at, "{frequency.words} payments need {wanted} after 'on', or one after 'from'")
  }

  if Set.of(days.map(day => day.month)).size != days.size {
    fail Problem(at, "two payment days are in the same month")
  }

  Calendar { days }
}

const leap_year = 2000

fn parse_day(edit tokens: Tokens) -> DayOfYear {
  expected = tokens.expected("a day of the year such as 25 March")
  day = tokens.peek().text.to_int() else fail expected
  index = time.month_names.find_where(name => name.equals_no_case_ascii(tokens.peek(1).text))
    else fail expected
  date = Date.of(leap_year, index + 1, day)
    else fail Problem(expected.at, "{time.month_names[index]} has no day {day}")
  tokens.advance()
  tokens.advance()
  DayOfYear { month: date.month, day: date.day }
}
