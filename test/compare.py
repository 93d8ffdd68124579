#!/usr/bin/env python3
"""Compares $PROGRAM with the model on random leases."""
import multiprocessing
import os
import random
import re
import subprocess
import tempfile
from collections import Counter
from datetime import date
from fractions import Fraction
from functools import partial
from itertools import zip_longest
from types import SimpleNamespace

import cases
import model
import working
from leases import figure_rows, random_lease, random_rates, rebased_lease, revised_lease, running_lease, write_files
from values import DAY


def run(lease, *options):
    until = ["--until", f"{lease.until}"] if lease.until else []
    for index, rates in lease.assumed.items():
        options += ("--assume", f"{index}={'%,'.join(rates)}%")
    command = [os.environ["PROGRAM"], "lease", "figures", *until, *options]
    return subprocess.run(command, capture_output=True, encoding="utf-8")


def check_rejection(lease, result, rejection):
    reason = f"the review on {rejection.review.review_date} {rejection.reason}"
    assert (result.returncode, result.stdout) == (1, ""), (result, reason)
    line, column, message = re.fullmatch(r"rent-review: lease:(\d+):(\d+): (.*)\n", result.stderr).groups()
    assert message == reason, (message, reason)
    pointed_at = lease.text.split("\n")[int(line) - 1][int(column) - 1:]
    assert pointed_at.startswith(rejection.place.lstrip("(")), (pointed_at, rejection.place)


def check_csv(lease, as_csv, reviews, payments):
    assert (as_csv.returncode, as_csv.stderr) == (0, working.csv_warnings(reviews)), as_csv
    cells = [line.split(",") for line in as_csv.stdout.splitlines()[1:]]
    rows = [row[:3] + [Fraction(cell) for cell in row[3:7]] + row[7:] for row in cells]
    expected = [[f"{p.due}", f"{p.first}", f"{p.last}", p.days, p.period_days, p.rent, p.amount] for p in payments]
    if lease.assumed:
        expected = [row + ["forecast" if p.forecast else "firm"] for row, p in zip(expected, payments)]
    assert rows == expected, (rows, expected)


def check_report(lease, as_text, reviews, payments):
    assert (as_text.returncode, as_text.stderr) == (0, ""), as_text
    lines = [re.split("  +", line.strip()) for line in as_text.stdout.splitlines()]
    for line, expected_line in zip_longest(lines, working.report(lease, reviews, payments)):
        assert line == expected_line, (line, expected_line)


def check(lease):
    """Returns the cases that this lease met."""
    write_files(lease, figure_rows(lease))
    as_csv, as_text = run(lease, "--csv"), run(lease)
    outcome = model.outcome_of(lease)
    met = cases.count(lease, outcome)
    if outcome.rejection:
        check_rejection(lease, as_csv, outcome.rejection)
        check_rejection(lease, as_text, outcome.rejection)
        return met

    check_csv(lease, as_csv, outcome.reviews, outcome.payments)
    check_report(lease, as_text, outcome.reviews, outcome.payments)
    if ", forecast\n" in as_text.stdout:
        check_firm_part(lease, as_text.stdout)
        met["firm reviews before a forecast"] += len(firm_part(as_text.stdout)) > 1
    return met


def firm_part(report):
    """The paragraphs of a report that show firm reviews and payments."""
    return [part.strip() for part in report.split("\n\n")[1:] if "forecast" not in part.split("\n")[0].lower()]


def check_firm_part(lease, report):
    """Asks only the program. What's firm is all that it can show with no assumption, whatever the rates."""
    first = date.fromisoformat(re.search(r" on (\S{10}).*, forecast\n", report)[1])

    def rerun(**changes):
        return run(SimpleNamespace(**vars(lease) | changes))

    assert firm_part(rerun(assumed={}, until=first - DAY).stdout) == firm_part(report)
    assert "--assume" in rerun(assumed={}, until=first).stderr

    rng = random.Random(report)
    other = rerun(assumed={index: random_rates(rng) for index in lease.assumed})
    if other.returncode == 1:
        assert re.search(r"the review on (\S+)", other.stderr)[1] >= f"{first}", other
    else:
        assert firm_part(other.stdout) == firm_part(report), other


def check_revised(lease):
    """Also asks only the program. The rows' order never matters, and no revision alters an earlier review."""
    met = check(lease)

    def output(rows):
        write_files(lease, rows)
        result = run(lease)
        return result.returncode, result.stdout, result.stderr

    rng, rows = random.Random(lease.text), figure_rows(lease)
    assert output(rows) == output(rng.sample(rows, len(rows)))

    lease.until = rng.choice(list(lease.reviews))
    assert output(rows) == output([row for row in rows if row.published <= lease.until or not row.is_revision])
    return met


def use_own_folder():
    os.chdir(tempfile.mkdtemp(dir="."))


def check_seed(draw, check, seed):
    lease = draw(random.Random(seed))
    try:
        return check(lease)
    except Exception as error:
        raise AssertionError(f"seed {seed}, until {lease.until}, assuming {lease.assumed}:\n{lease.text}") from error


def check_many(draw, check, seeds, wanted):
    """Shares the seeds among the cores. `wanted` says how often, at least, their leases must meet each case."""
    met = Counter()
    with multiprocessing.get_context("fork").Pool(initializer=use_own_folder) as pool:
        for counts in pool.imap(partial(check_seed, draw, check), seeds):
            met.update(counts)
    too_rare = {case: met[case] for case, least in wanted.items() if met[case] < least}
    assert not too_rare, f"{draw.__name__} met these cases too seldom: {too_rare}"


def at_least(count, names):
    return dict.fromkeys(names, count)


check_many(random_lease, check, range(1600), {"accepted": 1000} | at_least(20, [
    "rejected", "a figure is a day late", "published on the day", "limits cross", "no rent is left",
    "change", "new rent", "excess used", "excess passed over", "a condition is True", "a condition is False",
    "several clauses", "uneven payment days", "stopped by a review", "a name is used again",
    "change with keep excess", "change with clear excess", "new rent with keep excess", "new rent with clear excess",
    "a new rent leaves excess unsettled",
    "below its floor", "above its cap", "past a limit by less than 0.01", "past a limit that wasn't needed",
]))

check_many(running_lease, check, range(1600, 2200), {"accepted": 300} | at_least(10, [
    "--assume is suggested", "a figure is a day late", "an estimate is a day late", "expected on the day",
    "past the last rate", "a forecast with no estimate", "a warning in a forecast", "firm reviews before a forecast",
]))

check_many(revised_lease, check_revised, range(2200, 2600), {"accepted": 200} | at_least(10, [
    "a figure is a day late", "a revision is a day late", "revised on the day", "revised again",
    "revised to the same value", "a long replaced value in a forecast", "an estimate from a revision",
    "revised after an estimate is expected", "firm reviews before a forecast",
    "changed since a review before the last", "changed after several uses", "changed only before its last use",
    "a long changed value in a forecast", "several changed figures", "both kinds of warning",
]))

check_many(rebased_lease, check_revised, range(2600, 3400), {"accepted": 300, "bases are mixed": 100} | at_least(10, [
    "all on the new base", "rebased the day after a review", "revised by exactly 5%", "mixed on the day",
    "mixed in a forecast", "mixed across several days", "mixed across several months",
]))
