"""Draws a random lease and its figures. It keeps what they mean, beside their text.

`lease.publications[index, month]` lists that month's publications, oldest first.
"""
import calendar
from collections import namedtuple
from datetime import date
from decimal import Decimal
from types import SimpleNamespace

from formulas import INDEXES, Drawer, literal
from values import DAY, MODES, add_months

MONTHS_IN = {"monthly": 1, "quarterly": 3, "half yearly": 6, "yearly": 12}

# A value is kept as the file writes it.
Publication = namedtuple("Publication", "value published")
Row = namedtuple("Row", "index month value published is_revision")


def random_lease(rng):
    start = date(2019, 1, 1) + rng.randrange(800) * DAY
    lease = SimpleNamespace(
        title=rng.choice([None, "Unit #4"]),
        start=start,
        last=start + rng.randrange(1, 2500) * DAY,
        rent=f"{rng.randrange(50_000, 9_000_000) / 100:.2f}",
        unit=rng.choice(["year", "month"]),
        frequency=rng.choice(list(MONTHS_IN)),
        timing=rng.choice(["advance", "arrears"]),
        rounding=(rng.choice(["0.01", "0.05", "1"]), rng.choice(list(MODES))),
        reviews={},
        assumed={},
    )
    lease.payment_days, days_text = random_payment_days(rng, lease)
    lines = [
        f'lease "{lease.title}"' if lease.title else "",
        f"term {lease.start} to {lease.last}",
        f"rent {lease.rent} per {lease.unit}",
        f"payable {lease.frequency} in {lease.timing} {days_text}",
        "round payments to %s %s" % lease.rounding,
    ]
    shared = Drawer(rng, lease, [])
    for number in range(rng.choice([1, 1, 2, 3, 4])):
        lines += [shared.define(f"shared_{number}_{n}") for n in range(rng.randrange(3))]
        lines += add_clause(rng, lease, number, Drawer(rng, lease, shared.names))

    lease.text = "".join(line + rng.choice(["\n", "\n  ", "\r\n", " ", " # cap 1%\n"]) for line in lines)
    lease.publications = random_publications(rng, min(lease.reviews).day)
    lease.latest = latest_months(lease.publications)

    # A stop on a review's date, or the day before it, is the likeliest to go wrong.
    near_review = rng.choice(list(lease.reviews)) - rng.randrange(2) * DAY
    lease.until = rng.choice([None, None, near_review, start + rng.randrange(2000) * DAY])
    return lease


def running_lease(rng):
    """A lease whose figures stop early. Most of its indexes have assumed rates, which are kept in points."""
    lease = random_lease(rng)
    stop = {index: lease.start + rng.randrange(-90, 900) * DAY for index in INDEXES}
    extra_decimals = rng.choice(["", "", "0000001"])
    lease.publications = {
        (index, month): [Publication(first.value + extra_decimals, first.published)]
        for (index, month), [first] in rng.sample(list(lease.publications.items()), len(lease.publications))
        if month <= stop[index]}
    lease.latest = latest_months(lease.publications)
    for key in lease.latest.items():
        # This makes it likelier that an estimate is expected a day too late.
        [first] = lease.publications[key]
        lease.publications[key] = [Publication(first.value, first.published + (rng.random() < 0.2) * DAY)]
    lease.assumed = {index: random_rates(rng) for index in rng.sample(list(INDEXES), rng.choice([0, 1, 2, 2, 2, 2]))}
    return lease


def revised_lease(rng):
    """A lease, which may be running, with later rows for many of its figures."""
    lease = rng.choice([random_lease, running_lease])(rng)
    for history in lease.publications.values():
        value, first = history[0]

        # A revision on a review's date, or the day after it, is the likeliest to go wrong.
        days = {first + rng.randrange(1, rng.choice([30, 800])) * DAY for _ in range(rng.randrange(3))}
        days |= {day + rng.randrange(2) * DAY for day in lease.reviews if (day - first).days < 400 and rng.random() < 0.3}
        for day in sorted(day for day in days if day > first):
            extra_decimals = rng.choice(["", "", "0000001"])
            revised = rng.choice([value, f"{float(value) + rng.randrange(-9, 10) / 10:.1f}{extra_decimals}"])
            history.append(Publication(revised, day))
    return lease


def rebased_lease(rng):
    """A lease, which may be running, with a few days on which some or all of the figures are scaled."""
    lease = rng.choice([random_lease, running_lease])(rng)
    days = {rng.choice(list(lease.reviews)) + rng.choice([-200, -20, -1, 0, 0, 1]) * DAY for _ in range(3)}
    for day in sorted(days):
        factors = {index: Decimal(rng.choice(["0.5", "0.9499", "0.95", "1", "1.05", "1.0501", "2"])) for index in INDEXES}
        share = rng.choice([0.03, 0.5, 1])
        for (index, _), history in lease.publications.items():
            if history[0].published < day and rng.random() < share:
                history.append(Publication(str(Decimal(history[-1].value) * factors[index]), day))
    return lease


def random_rates(rng):
    return rng.choices(["0", "-2", "-0.5", "2.55", "3", "4.10", "9", "1.2345678"], k=rng.randrange(1, 5))


def latest_months(publications):
    return {index: max(month for each, month in publications if each == index) for index in INDEXES}


def random_payment_days(rng, lease):
    """Returns the day that each month has, if a period begins in it, and the words that say so."""
    step = MONTHS_IN[lease.frequency]
    if rng.random() < 0.3:
        months = rng.sample(range(1, 13), 12 // step)
        days = {month: min(rng.choice([1, 24, 25, 29, 31]), calendar.monthrange(2000, month)[1]) for month in months}
        return days, "on " + ", ".join(f"{day} {calendar.month_name[month]}" for month, day in days.items())

    named = rng.choice([None, lease.start, date(2000, 1, 31), date(2000, 3, 1), date(2000, 2, 29)])
    first = named or lease.start
    days = {month: first.day for month in range(1, 13) if (month - first.month) % step == 0}
    return days, f"from {named.day} {named:%B}" if named else ""


def random_dates(rng, lease):
    def any_day(limit):
        return min(lease.last, lease.start + rng.randrange(1, limit) * DAY)

    if rng.random() < 0.3:
        dates = list(dict.fromkeys(any_day(2000) for _ in range(rng.randrange(1, 4))))
        return dates, "on " + ", ".join(map(str, dates))

    words, step = rng.choice([("month", 1), ("1 months", 1), ("6 months", 6), ("year", 12), ("12 months", 12), ("2 years", 24)])
    first = any_day(400)
    last = rng.choice([None, None, max(first, any_day(2000))])
    dates = [add_months(first, n * step) for n in range(100)]
    return [day for day in dates if day <= (last or lease.last)], f"every {words} from {first}" + (f" to {last}" if last else "")


def add_clause(rng, lease, number, drawer):
    """Puts a clause's reviews in the lease, and returns its lines."""
    dates, dates_text = random_dates(rng, lease)
    if any(day in lease.reviews for day in dates):
        return []

    def limit(*choices):
        text = rng.choice([None, *choices])
        return text and (drawer.draw("percentage", 1) if rng.random() < 0.15 else literal(text))

    # Every clause uses the same names, for values of its own.
    names = [drawer.define(name) for name in ["first", "second"][:rng.randrange(3)]]
    basis = rng.choice(["change", "change", "change", "new rent"])
    if basis == "new rent":
        formula = drawer.draw("money", 3)
    elif rng.random() < 0.02:
        formula = literal("-100%")
    else:
        formula = drawer.inflation() if rng.random() < 0.4 else drawer.draw("percentage", 3)
    clause = SimpleNamespace(
        title=rng.choice([None, f"Clause {number}"]),
        basis=basis,
        formula=formula,
        floor=limit("-1%", "0%", "1%"),
        cap=limit("1%", "2.5%", "4%"),
        rounding=(rng.choice(["0.01", "1", "25", "250"]), rng.choice(list(MODES))),
    )
    clause.carries = basis == "change" and clause.cap is not None and rng.random() < 0.7
    clause.excess = "carry excess forward" if clause.carries else rng.choice(["", "keep excess", "clear excess"])
    lease.reviews.update({day: clause for day in dates})

    statements = [
        f"{basis} {formula.text}",
        f"floor {clause.floor.text}" if clause.floor else "",
        f"cap {clause.cap.text}" if clause.cap else "",
        clause.excess,
        "round rent to %s %s" % clause.rounding,
    ]
    rng.shuffle(statements)
    title = f'"{clause.title}" ' if clause.title else ""
    clause.opening = f"review {title}{dates_text}"
    return [clause.opening, *names, *statements, "end"]


def random_publications(rng, review_day):
    publications = {}
    for index in INDEXES:
        level = 1000
        for count in range(130):
            month = add_months(date(2018, 1, 1), count)
            level += rng.randrange(-14, 22)
            # With a lag of two months, a figure is often only just in time, and sometimes a day late.
            lateness = rng.choices([-20, -1, 0, 1], weights=[4, 4, 4, 1])[0]
            published = add_months(month, 2) + (review_day - 1 + lateness) * DAY
            if rng.random() < 0.999:
                publications[index, month] = [Publication(f"{level / 10:.1f}", published)]
    return publications


def figure_rows(lease):
    return [
        Row(index, month, one.value, one.published, is_revision=position > 0)
        for (index, month), history in lease.publications.items() for position, one in enumerate(history)]


def write_files(lease, rows):
    with open("lease", "w", newline="") as out:
        out.write(lease.text)
    with open("figures", "w") as out:
        out.write("index,month,value,published\n")
        for row in rows:
            out.write(f"{row.index},{row.month.year}-{row.month.month:02},{row.value},{row.published}\n")
