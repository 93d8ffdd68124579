#!/usr/bin/env python3
"""Compares $PROGRAM with a slow, plain model on random leases. The model walks the term by days."""
import calendar
import math
import os
import random
import subprocess
from collections import Counter
from datetime import date, timedelta
from fractions import Fraction
from itertools import groupby
from types import SimpleNamespace

DAY = timedelta(days=1)
MONTHS_IN = {"monthly": 1, "quarterly": 3, "half yearly": 6, "yearly": 12}
MODES = {
    "up": math.ceil,
    "down": math.floor,
    "half up": lambda x: math.floor(x + Fraction(1, 2)),
    "half down": lambda x: math.ceil(x - Fraction(1, 2)),
    "half even": round,
}


def add_months(day, count):
    year, month = divmod(day.year * 12 + day.month - 1 + count, 12)
    return date(year, month + 1, min(day.day, calendar.monthrange(year, month + 1)[1]))


def rounded(amount, rounding):
    step, mode = rounding
    return MODES[mode](amount / Fraction(step)) * Fraction(step)


def random_lease(rng):
    start = date(2019, 1, 1) + rng.randrange(800) * DAY
    last = start + rng.randrange(1, 2500) * DAY
    first_review = min(last, start + rng.randrange(1, 400) * DAY)
    figures, level = {}, 1000
    for count in range(130):
        month = add_months(date(2018, 1, 1), count)
        level += rng.randrange(-14, 22)
        # With a lag of two months, a figure is often only just in time, and sometimes a day late.
        lateness = rng.choices([-20, -1, 0, 1], weights=[4, 4, 4, 1])[0]
        published = add_months(month, 2) + (first_review.day - 1 + lateness) * DAY
        figures[f"{month:%Y-%m}"] = (f"{level / 10:.1f}", published)

    cap = rng.choice([None, "1", "2.5", "4"])
    return SimpleNamespace(
        start=start, last=last, figures=figures, cap=cap,
        rent=f"{rng.randrange(50_000, 9_000_000) / 100:.2f}",
        unit=rng.choice(["year", "month"]),
        frequency=rng.choice(list(MONTHS_IN)),
        timing=rng.choice(["advance", "arrears"]),
        anchor=rng.choice([start, date(2000, 1, 31), date(2000, 3, 1), date(2000, 2, 29)]),
        payment_rounding=(rng.choice(["0.01", "0.05", "1"]), rng.choice(list(MODES))),
        rent_rounding=(rng.choice(["0.01", "1", "25"]), rng.choice(list(MODES))),
        first_review=first_review,
        interval=rng.choice([1, 6, 12]),
        lag=rng.choice([2, 3, 3]),
        floor=rng.choice([None, "-1", "0", "1"]),
        carries=cap is not None and rng.random() < 0.7,
        until=rng.choice([None, start + rng.randrange(2000) * DAY]),
    )


def write_files(lease):
    lines = [
        f"term {lease.start} to {lease.last}",
        f"rent {lease.rent} per {lease.unit}",
        f"payable {lease.frequency} in {lease.timing} from {lease.anchor.day} {lease.anchor:%B}",
        "round payments to %s %s" % lease.payment_rounding,
        f"review every {lease.interval} months from {lease.first_review}",
        f"let lag = {lease.lag} months",
        "change growth(from CPI[previous_month - lag] to CPI[review_month - lag])",
        f"floor {lease.floor}%" if lease.floor else "",
        f"cap {lease.cap}%" if lease.cap else "",
        "carry excess forward" if lease.carries else "",
        "round rent to %s %s" % lease.rent_rounding,
        "end",
    ]
    with open("lease", "w") as out:
        out.write("\n".join(lines))
    with open("figures", "w") as out:
        out.write("index,month,value,published\n")
        for month, (value, published) in lease.figures.items():
            out.write(f"CPI,{month},{value},{published}\n")


class Rejected(Exception):
    pass


def model(lease, seen):
    """Returns the rows of the schedule, and counts in `seen` the cases that it met."""
    def figure(day, review):
        month = f"{add_months(day, -lease.lag):%Y-%m}"
        value, published = lease.figures[month]
        if published > review:
            raise Rejected(
                f"the review on {review} needs CPI for {month}, "
                f"which wasn't published until {published}\n")
        seen["published on the day"] += published == review
        return Fraction(value)

    months = MONTHS_IN[lease.frequency]
    boundaries = [add_months(lease.anchor, n * months) for n in range(-2, 400)]
    reviews = [add_months(lease.first_review, n * lease.interval) for n in range(100)]
    review_days, boundary_days = set(reviews), set(boundaries)
    rent, excess, previous, day, charges = Fraction(lease.rent), 0, lease.start, lease.start, []
    while day <= lease.last:
        if day == lease.start or day in review_days or day in boundary_days:
            if lease.until and day > lease.until:
                break
            first = day
        if day in review_days:
            base = figure(previous, day)
            change = figure(day, day) / base - 1
            if lease.floor:
                change = max(change, Fraction(lease.floor) / 100)
            owed = change + excess
            applied = min(owed, Fraction(lease.cap) / 100) if lease.cap else owed
            seen["excess used"] += applied > change
            excess = owed - applied if lease.carries else 0
            rent, previous = rounded(rent * (1 + applied), lease.rent_rounding), day
        charges.append((first, rent))
        day += DAY

    rows = []
    for (first, rent), group in groupby(charges):
        days = len(list(group))
        period_start = max(day for day in boundaries if day <= first)
        period_end = min(day for day in boundaries if day > first)
        period_days = (period_end - period_start).days
        monthly_rent = rent if lease.unit == "month" else rent / 12
        amount = rounded(monthly_rent * months * days / period_days, lease.payment_rounding)
        due = first if lease.timing == "advance" else min(period_end - DAY, lease.last)
        rows.append([f"{due}", f"{first}", f"{first + (days - 1) * DAY}", days, period_days, rent, amount])
    return rows


def check(seed, seen):
    lease = random_lease(random.Random(seed))
    write_files(lease)
    until = ["--until", f"{lease.until}"] if lease.until else []
    command = [os.environ["PROGRAM"], "lease", "figures", "--csv", *until]
    run = subprocess.run(command, capture_output=True, text=True)
    try:
        expected = model(lease, seen)
    except Rejected as reason:
        seen["rejected"] += 1
        assert (run.returncode, run.stdout) == (1, ""), (seed, run)
        assert run.stderr.endswith(str(reason)), (seed, run, reason)
        return

    assert (run.returncode, run.stderr) == (0, ""), (seed, run)
    cells = [line.split(",") for line in run.stdout.splitlines()[1:]]
    rows = [row[:3] + [Fraction(cell) for cell in row[3:]] for row in cells]
    assert rows == expected, (seed, rows, expected)


seen = Counter()
for seed in range(1000):
    check(seed, seen)
assert all(seen[case] >= 20 for case in ["rejected", "excess used", "published on the day"]), seen
