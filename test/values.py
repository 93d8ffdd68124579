"""The model's dates, rounding and ways of writing values. None of it comes from the program."""
import calendar
import math
from datetime import date, timedelta
from fractions import Fraction
from functools import cache

DAY = timedelta(days=1)
MODES = {
    "up": math.ceil,
    "down": math.floor,
    "half up": lambda x: math.floor(x + Fraction(1, 2)),
    "half down": lambda x: math.ceil(x - Fraction(1, 2)),
    "half even": round,
}


def day_in(year, month, day):
    return date(year, month, min(day, calendar.monthrange(year, month)[1]))


@cache
def add_months(day, count):
    year, month = divmod(day.year * 12 + day.month - 1 + count, 12)
    return day_in(year, month + 1, day.day)


def rounded(amount, rounding):
    step, mode = rounding
    size = MODES[mode](abs(amount) / Fraction(step)) * Fraction(step)
    return -size if amount < 0 else size


def number_text(value, min_places=0, separator="", forecast=False):
    rest = value.denominator
    while math.gcd(rest, 10) > 1:
        rest //= math.gcd(rest, 10)
    in_full = rest == 1 and not (forecast and (value * 10**6).denominator > 1)
    places = min_places if in_full else 6
    while in_full and (value * 10**places).denominator > 1:
        places += 1
    units, decimals = divmod(math.floor(abs(value) * 10**places), 10**places)
    return "".join([
        "-" if value < 0 else "",
        format(units, separator),
        f".{decimals:0{places}}" if places else "",
        "" if in_full else "…",
    ])


def percent_text(value, forecast=False):
    return number_text(value * 100, forecast=forecast) + "%"


def money_text(value, forecast=False):
    return number_text(value, 2, ",", forecast)
