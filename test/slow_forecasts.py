#!/usr/bin/env python3
"""Times $PROGRAM on leases whose exact fractions grow to many thousands of digits.

The limits are on processor time, since the other scripts run beside this one.
"""
import os
import random
import resource
import subprocess

RPI_AND_CPI = "RPI,2024-03,383.0,2024-04-17\nCPI,2024-03,133.0,2024-04-17\n"
PASTED_RPI = "RPI=2.80373831775701%"
CARRYING = "carry excess forward cap"


def average(indexes, lags, month):
    figures = [f"{index}[{month} - {lag} months]" for index in indexes for lag in lags]
    return f"({' + '.join(figures)}) / {len(figures)}"


def following(indexes, lags=[2]):
    return f"""
        let before = {average(indexes, lags, "previous_month")}
        let now = {average(indexes, lags, "review_month")}
        change growth(from before to now)"""


def last_rent(seconds, first_year, years, every, statements, rates, rows=RPI_AND_CPI):
    """Runs a lease from that year's May, with and without --csv, and each in that many seconds."""
    with open("lease", "w") as out:
        out.write(f"""
            term {first_year}-05-01 to {first_year + years}-04-30
            rent 10,000 per year
            payable yearly in advance
            round payments to 0.01 half up
            review every {every} from {first_year + 1}-05-01 {statements} round rent to 0.01 half up end""")
    with open("figures", "w") as out:
        out.write("index,month,value,published\n" + rows)

    def run(*options):
        command = [os.environ["PROGRAM"], "lease", "figures", *(f"--assume={rate}" for rate in rates), *options]
        result = subprocess.run(
            command, capture_output=True, encoding="utf-8",
            preexec_fn=lambda: resource.setrlimit(resource.RLIMIT_CPU, (seconds, seconds)))
        assert result.returncode >= 0, f"stopped before it finished, with {seconds} s: {years} years of {statements}"
        assert (result.returncode, result.stderr) == (0, ""), result.stderr
        return result.stdout

    rent = run().rsplit("New rent", 1)[1].split()[0]
    assert run("--csv").splitlines()[-1].split(",")[5] == rent.replace(",", "")
    return rent


# Each takes a fraction of its limit, which leaves room for a slower machine.
two_indexes, two_rates = following(["RPI", "CPI"]), ["RPI=3%", "CPI=2%"]
assert last_rent(10, 2024, 99, "month", f"{two_indexes} {CARRYING} 0.1%", two_rates) == "32,394.78"
assert last_rent(40, 2024, 999, "year", f"{two_indexes} {CARRYING} 2%", two_rates) == "3,828,003,487,581.76"

# Other ways to get a long balance: one that's used up again, one on three indexes, and one with no forecast.
last_rent(10, 2024, 150, "month", f"{two_indexes} {CARRYING} if review_number < 900 then 0.1% else 0.4%", two_rates)
last_rent(
    10, 2024, 300, "year", f"{following(['RPI', 'CPI', 'AWE'])} floor 1% {CARRYING} 2%",
    ["RPI=4%,3.1%", "CPI=-0.5%,2.25%", "AWE=3.7%"], RPI_AND_CPI + "AWE,2024-03,211.7,2024-04-17\n")

rng, level, rows = random.Random(1), 100_000, ""
for month in range(2024 * 12, 2525 * 12):
    level += rng.randrange(level // 200)
    rows += f"RPI,{month // 12}-{month % 12 + 1:02},{level / 1000:.3f},{month // 12}-{month % 12 + 1:02}-28\n"
last_rent(10, 2024, 500, "month", f"{following(['RPI'])} {CARRYING} 0.2%", [], rows)

a_year = range(2, 14)
assert last_rent(40, 2025, 999, "year", following(["RPI"], a_year), [PASTED_RPI]) == "9,658,037,425,564,745.16"

# Other ways to combine long estimates: at a falling rate, at many rates, from a fixed base, and across two indexes.
last_rent(10, 2025, 700, "year", following(["RPI"], a_year), ["RPI=-0.373831775700935%"])
last_rent(10, 2025, 700, "year", following(["RPI"], a_year), [PASTED_RPI + ",1.86915887850467%,3.2710280373832%" * 5])
last_rent(10, 2025, 700, "year", f"new rent start_rent * {average(['RPI'], a_year, 'review_month')} / RPI[2024-03]", [PASTED_RPI])
last_rent(10, 2025, 500, "year", following(["RPI", "CPI"], a_year), [PASTED_RPI, "CPI=1.86915887850467%"])
