#!/usr/bin/env python3
"""Runs $PROGRAM on a 999-year lease, paid monthly and reviewed yearly, and then forecasts it.

The excess is never used up, so its exact fraction grows with each review.
"""
import os
import subprocess
from fractions import Fraction

with open("lease", "w") as out:
    out.write("""
        term 2000-01-01 to 2998-12-31
        rent 1,000 per year
        payable monthly in advance
        round payments to 0.01 half up
        review every year from 2001-01-01
          change growth(from CPI[previous_month - 2 months] to CPI[review_month - 2 months])
          cap 2%
          carry excess forward
          round rent to 0.01 half up
        end
    """)

with open("figures", "w") as out:
    out.write("index,month,value,published\n")
    tenths = 1000
    for year in range(1999, 2999):
        out.write(f"CPI,{year}-11,{tenths // 10}.{tenths % 10},{year}-12-15\n")
        tenths = tenths * 103 // 100

cents = 100_000
for _ in range(998):
    cents = (cents * 102 + 50) // 100

command = [os.environ["PROGRAM"], "lease", "figures"]
report = subprocess.run(command, capture_output=True, encoding="utf-8", check=True).stdout
assert report.count("\nReview ") == 998
assert len(report.split("\nPayments")[1].splitlines()) == 999 * 12 + 3
assert f"New rent  {cents // 100:,}.{cents % 100:02} per year" in report.split("\nReview 998 ")[1]

# The same lease with one figure, so that each review is a forecast from ever longer estimates.
with open("figures", "w") as out:
    out.write("index,month,value,published\nCPI,1999-11,132.3,1999-12-15\n")

for rates in [["2.55"], [f"2.{year % 90 + 10}" for year in range(999)]]:
    estimate = Fraction("132.3")
    for year in range(998):
        estimate *= 1 + Fraction(rates[year % len(rates)]) / 100
    units, decimals = divmod(int(estimate * 10**6), 10**6)

    assumed = [*command, "--assume", f"CPI={'%,'.join(rates)}%"]
    report = subprocess.run(assumed, capture_output=True, encoding="utf-8", check=True, timeout=30).stdout
    assert report.count(", forecast\n") == 998
    assert len(report.split("\nForecast payments")[1].splitlines()) == 998 * 12 + 3
    last_review = report.split("\nReview 998 ")[1]
    assert f"CPI for 2997-11 = {units}.{decimals:06}…, from 132.3 for 1999-11, expected 2997-12-15" in last_review
    assert f"New rent  {cents // 100:,}.{cents % 100:02} per year" in last_review
