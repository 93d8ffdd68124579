# rent-review

Turns a lease's rent review clauses and your price index figures into a payment schedule, with the
working behind each new rent. A clause looks like this, and [LANGUAGE.md](LANGUAGE.md) has the rest.

    review "Clause 5.2" every year from 2022-05-01
      change growth(from RPI[previous_month - 2 months] to RPI[review_month - 2 months])
      floor 1%
      cap 5%
      carry excess forward
      round rent to 1 half up
    end

## Running it

    stet build -o tmp/rent-review
    tmp/rent-review examples/shop.lease examples/figures.csv
    tmp/rent-review examples/shop.lease examples/figures.csv --until 2022-12-31 --csv

The first run prints [examples/shop.txt](examples/shop.txt). The example's figures are made up.

- The figures are a CSV file with the columns `index`, `month`, `value` and `published`, as in
  `RPI,2022-03,321.0,2022-04-13`. Leave the file out if the lease uses no index.
- `--until DATE` leaves out the reviews and payment periods that begin after that day. Use it for a
  running lease, whose later figures don't exist yet.
- `--csv` prints just the payments, for a spreadsheet.

A rejected lease prints no schedule, only the reason:

    rent-review: late.lease:10:60: the review on 2022-05-01 needs RPI for 2022-04, which wasn't published until 2022-05-18

The exit code is 1 if the lease or the figures are rejected, 2 for a wrong command line or a file
that can't be read, and 3 if the output couldn't be written.

## What's proved, and what's only tested

These are proved for every run that finishes:
- A review's request for an index figure fails if the figure was published after the review date,
  and gets the figure's value if it was published in time.
- The change that's applied is never above the cap or below the floor. Working out those limits from
  their formulas is only tested.
- Excess is used only where there's room under a cap, and as far as there's room. What's used leaves
  the balance, and each review starts from the balance that the last one left, so none is used twice
  or lost.
- Adding, subtracting, multiplying and dividing are exact. Rounding gives the multiple of its step
  that its mode calls for, and each new rent is the old one with the applied change, rounded once.
- The payments cover each day of the term exactly once (or each day up to where `--until` stops),
  and each is based on the rent in force on its days.

These are only tested: reading leases and figures, the meaning of formulas, the dates of reviews and
payment periods, each payment's amount and due date, and all that's printed, including the working
and the messages. The tests also compare whole schedules with a separate day-by-day model on 1,000
random leases, and run a 999-year lease, which takes about a second.

That a fraction keeps its value when it's put in lowest terms is checked each time, as the program
runs.
