#!/usr/bin/env python3
"""Runs $PROGRAM on a 999-year lease, paid monthly and reviewed yearly.

The excess is never used up, so its exact fraction grows with each review.
"""
import os
import subprocess

with open("lease", "w") as out:
    out.write("""
        term 2000-01-01 to 2998-12-31
        rent 1,000 per year
        payable monthly in advance
        round payments to 0.01 half up
        review every year from 2001-01-01
          change growth(from CPI[previous_month - 2 months] to CPI[review_month - 2 months])
          cap 2%
          carry excess forward
          round rent to 0.01 half up
        end
    """)

with open("figures", "w") as out:
    out.write("index,month,value,published\n")
    tenths = 1000
    for year in range(1999, 2999):
        out.write(f"CPI,{year}-11,{tenths // 10}.{tenths % 10},{year}-12-15\n")
        tenths = tenths * 103 // 100

cents = 100_000
for _ in range(998):
    cents = (cents * 102 + 50) // 100

command = [os.environ["PROGRAM"], "lease", "figures"]
report = subprocess.run(command, capture_output=True, encoding="utf-8", check=True).stdout
assert report.count("\nReview ") == 998
assert len(report.split("\nPayments")[1].splitlines()) == 999 * 12 + 3
assert f"New rent  {cents // 100:,}.{cents % 100:02} per year" in report.split("\nReview 998 ")[1]
