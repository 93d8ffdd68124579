# rent-review

rent-review is a command for lease administrators. You write a lease's rent review clauses in a small
language, and supply the figures of a price index such as RPI. It prints every payment that's due, and
the working behind each new rent.

A *review* is a date when the rent is recalculated, usually by the change in an index. A clause may set
a *floor*, which is the lowest percentage change that a review can make, and a *cap*, which is the
highest. The part of a rise that's above the cap is the *excess*. A clause can *carry* it forward as a
balance, which later reviews add to their own change when they have room under their caps.

## An example

This lease, examples/office.lease, follows RPI each May, using the figures for March.
[LANGUAGE.md](LANGUAGE.md) explains how to write your own, and
[examples/shop.lease](examples/shop.lease) shows more of the language.

    lease "First floor, 12 Mill Lane"
    term 2021-05-01 to 2024-04-30
    rent 10,000 per year
    payable yearly in advance
    round payments to 0.01 half up

    review every year from 2022-05-01
      change growth(from RPI[previous_month - 2 months] to RPI[review_month - 2 months])
      floor 1%
      cap 5%
      carry excess forward
      round rent to 1 half up
    end

The figures, in examples/figures.csv, are made up. Each has the month that it measures, and the day
that it was published.

    index,month,value,published
    RPI,2021-03,300.0,2021-04-21
    RPI,2022-03,321.0,2022-04-13
    RPI,2022-04,324.5,2022-05-18
    RPI,2023-03,330.0,2023-04-19
    RPI,2024-03,329.1,2024-04-17

Build the program and run it, from the top of this project:

    stet build -o tmp/rent-review
    tmp/rent-review examples/office.lease examples/figures.csv

It prints this schedule:

    First floor, 12 Mill Lane
    Term: 2021-05-01 to 2024-04-30
    Starting rent: 10,000.00 per year, payable yearly in advance

    Review 1 on 2022-05-01
      Figure    RPI for 2021-03 = 300, published 2021-04-21
      Figure    RPI for 2022-03 = 321, published 2022-04-13
      Change    growth(from RPI[previous_month - 2 months] to RPI[review_month - 2 months]) = 7%
      Floor     1%, not needed
      Cap       5%, exceeded by 2%
      Excess    0% brought forward, 2% added, 2% carried forward
      Applied   5%, so 10,000.00 x 105% = 10,500.00
      New rent  10,500.00 per year, rounded to 1 half up

    Review 2 on 2023-05-01
      Figure    RPI for 2022-03 = 321, published 2022-04-13
      Figure    RPI for 2023-03 = 330, published 2023-04-19
      Change    growth(from RPI[previous_month - 2 months] to RPI[review_month - 2 months]) = 2.803738…%
      Floor     1%, not needed
      Cap       5%, with 2.196261…% of room under it
      Excess    2% brought forward, 2% used, 0% carried forward
      Applied   2.803738…% + 2% = 4.803738…%, so 10,500.00 x 104.803738…% = 11,004.392523…
      New rent  11,004.00 per year, rounded to 1 half up

    Payments, each rounded to 0.01 half up
      Due         From        To               Rent     Amount  Part period
      2021-05-01  2021-05-01  2022-04-30  10,000.00  10,000.00
      2022-05-01  2022-05-01  2023-04-30  10,500.00  10,500.00
      2023-05-01  2023-05-01  2024-04-30  11,004.00  11,004.00
      Total                                          31,504.00

Prices rose by 7% in the first year, so the cap held the rise to 5%, and 2 percentage points were
carried forward. The second review had room under its cap, so it added them to that year's rise.

## Running it

Name the lease first, and then the figures.

- The figures are a CSV file with the columns `index`, `month`, `value` and `published`. Leave the file
  out if the lease uses no index.
- `--until DATE` leaves out the reviews and payments that begin after that day. Use it for a
  running lease, whose later figures don't exist yet.
- `--assume RPI=3%` forecasts those later reviews instead, as described below.
- `--csv` prints just the payments, for a spreadsheet.

A lease is rejected if it has a mistake, or if a review needs a figure that was published after its
date, even though that figure is in the file. The program then prints the reason, and no schedule:

    rent-review: late.lease:10:60: the review on 2022-05-01 needs RPI for 2022-04, which wasn't published until 2022-05-18

The exit code is 1 if the lease or the figures are rejected, 2 for a wrong command line or a file
that can't be read, and 3 if the output couldn't be written.

## Revised figures

The figures file may have a row for each publication of a month, in any order. A review uses the
newest that was published on or before its date, so a later revision never alters it. If that's a
revision, its line in the working ends with the value that was published just before:

    Figure    RPI for 2022-03 = 321.9, published 2022-04-27, revised from 321

Two rows with the same index, month and publication date are refused, even if their values agree.
So is any file with two index names that differ only in the capitals A to Z, spaces or no-break spaces,
such as `RPI` and `rpi`, since one could hide a revision. Ordinary spaces round a cell are ignored.

### A figure that changes between reviews

If one review measures up to 110, and that's then revised to 108, the next measures from 108. So both
charge for the rise from 108 to 110. If it's revised to 112, neither charges for the rise from 110.
Only the lease can settle that, so the rent stands, and the later review's working ends with a warning:

    Warning   RPI for 2022-03 is now 108, but the review on 2022-05-01 used 110

There's one for each `Figure` line whose value differs from that at the last review with a `Figure`
line for the same index and month. With `--csv` they go to standard error, and the exit code is still 0:

    rent-review: warning for the review on 2023-05-01: RPI for 2022-03 is now 108, but the review on 2022-05-01 used 110

### A rebased index

A revision that's more than 5% above or below the value that it replaced is taken to rebase its whole
index on its publication date. A review is rejected if it uses one figure of that index that was
published before that date, and another that was published on or after it. An estimate counts as the
publication that it starts from. If several rebasings qualify, the message names the earliest
published, and then the earliest month.

To get past the rejection:
- **If the index was rebased,** add a row for each older month that the review uses, with its value on
  the new base, and the very date that the message gives. A later date would count as another rebasing.
  Keep the old rows, since earlier reviews need them. If March 2022 went from 110 to 55 on 2022-04-25,
  and March 2021 was 100, add `RPI,2021-03,50,2022-04-25`. Use the publisher's own figures or linking
  factor, as the lease directs.
- **If a value was mistyped,** correct its row.
- **If it really was a large correction,** add the older months again with that date, at the same values.

## Forecasts

`--assume RPI=3%` gives an index's yearly change after its latest month in the figures file.
`--assume RPI=4%,3%,2.5%` gives the first year after that month, the second, and then every later one.
Each index has its own `--assume`, and needs at least one figure. A rate must be above -100%.

A review that reaches a later month then uses an estimate. Each whole year compounds at its rate, and
the months that remain get their twelfths of the next year's. So 200 at 6% is 212 after 12 months, and
215.18 after 15. Nothing is rounded. A gap before the latest month, or a late figure, is still rejected.

    Review 2 on 2025-05-01 (Clause 5.2), forecast
      Figure    RPI for 2024-03 = 327, published 2024-04-17
      Estimate  RPI for 2025-03 = 340.08, from 327 for 2024-03, expected 2025-04-17

An estimate starts from the latest month's value, as revised by the review date. It's expected on the
date of that month's first publication, moved on by as many months. If that's after the review date,
the lease is rejected now, as it would be when the day came.

The first review that reaches an estimate is a forecast. So is every later review, and each payment
for days from its date on. The rest are firm. Forecast payments have a table and a total of their own,
headed `Forecast payments, not to be billed`, and with `--assume`, `--csv` has a last column, `status`,
which is `firm` or `forecast`. A forecast's working cuts each value short after six decimals with `…`,
but its exact value is used.

### How long they take

Exact figures grow with each year and each decimal of a rate. A carried balance that follows two
indices grows much faster, since each review adds a fraction with a new denominator. These times
were measured on one machine.

| Forecast | Years | Time |
|-|-:|-:|
| Monthly reviews on the average of two indices, at 3% and 2%, carrying excess | 99 | 0.4 s |
| The same | 300 | 13 s |
| The same with yearly reviews | 999 | 5 s, and 700 MB |
| Yearly reviews on a 12-month average, at 2.80373831775701% | 999 | 4 s |
| Yearly reviews on two indices, both at such pasted rates, carrying excess | 250 | 1 s |
| The same, with `--csv` | 999 | 100 s, and 5 GB |

To avoid a long wait, give rates with a decimal or two, or stop sooner with `--until`. If the lease
rounds its change, as in `change round(growth(from before to now) to 0.1% half up)`, write that,
and the balance stays short.

## What it can't catch

The program does what a clause says, even where that charges for one price rise more than once. In each
example here, the rent starts at 10,000, and the index is given for the start and then for each review.

- **A `change` from a fixed base overcharges,** whether or not it carries excess, since each review
  applies the whole rise again. With no cap, an index of 100, 110, 110, 110 gives 13,310 after three
  reviews, and not 11,000. Measure a `change` from `previous_month`, or use `new rent`.
- **A catch-up that's written with `change` escapes the check on excess.** A catch-up is a review that
  brings a capped rent back into line with the index. Written with `new rent`, it's rejected until it
  says what becomes of any carried excess. Written as
  `change growth(from rent to start_rent * RPI[review_month - 2 months] / RPI[2021-03])`, it isn't, so
  you must remember `clear excess`. Say that the index is 100, 110, 110, 110, and that the catch-up comes
  between two reviews that carry under a 4% cap. The rents are then 10,400, 11,000 and 11,440. With
  `clear excess`, the last stays at 11,000.
- **`keep excess` is taken at its word,** even on a rent that has caught up.
- **A floor on a `change` from the previous review charges a rise again after a fall.** The floor keeps
  the rent from falling, and the next review measures from the lower figure. With `floor 0%`, an index
  of 100, 110, 100, 110 gives 12,100, though prices have risen by only 10%.
- **A revision between two reviews** is warned of, but isn't made up for. There's no warning if no
  later review has a `Figure` line for that month.
- **Some rebasings go unnoticed,** and can give a wrong rent with no rejection. One is seen only if a
  month has a row on each base, more than 5% apart. So it's missed if the base moves by 5% or less at a
  time, or if only new months are on the new base, or if the new values were typed over the old ones.
  Figures are then sorted by their publication dates alone. So one on the new base that's dated before
  that revision, or one on the old base that's dated on or after it, is taken for the other. Nor is a
  base that's written into a formula as a number checked, as in `RPI[2022-03] / 100`, or a pair of
  bases that have different index names.
- **Any other slip in an index's name,** such as `RIP`, makes a separate index, so a revision under
  that name is ignored.
- **Huge numbers.** A review whose rounded rent has more than 100 digits before the point is rejected.
  Other computed numbers have no limit, so named values that keep squaring one another, for example,
  can still take all of the time or memory that there is. An exact estimate grows with each year and
  each decimal of its rate, so a forecast over several thousand years can take minutes. So can reading
  several hundred thousand revisions of a single month, unless the oldest come first.

## What's proved, and what's only tested

The proofs begin with the lease, the figures and the assumptions as they were read, and end with the
schedule before it's written out. They hold for every run that finishes, with or without `--until`.

These rules are proved:
- **Dates.** Each date of each clause has one review, in date order and within the term.
- **Clauses.** Each review follows its own clause, starting from the rent, the excess and the date
  that the last one left. Its change, floor and cap are the values of that clause's formulas, as
  [src/meaning.stet](src/meaning.stet) defines them.
- **Late figures.** A review that needs a figure first published after its date is rejected. Changing
  or removing anything published after that date makes no difference to the review's formulas. The one
  exception is with `--assume`: if an index's latest month was first published after the review, that
  review gets no estimates for the index, though it might without that month's rows.
- **Revisions.** A formula gets its month's newest publication on or before the review's date. Each
  figure that's recorded for the working is that publication, with any value that it replaced. That the
  working lists every figure that was used is only tested.
- **Rebasing.** No review's working has figures, or estimates' starting figures, from both sides of a
  rebasing. The check rejects just those that do, and never for a rebasing that comes after the review.
- **Rows.** No row of figures overwrites another. A row is refused as a duplicate exactly when an
  earlier one has the same index, month and publication date. In any order, the same rows give a month
  the same publications. That the whole output is then the same is only tested.
- **Names.** No two indexes in an accepted file have the same name once capitals and spaces are left
  out. Leaving them out, and that no other names are refused, are only tested.
- **Estimates** are made only for an assumed index, and a month after all of its figures. Each is
  exactly what the rule in [Forecasts](#forecasts) gives from the latest month's value on the review's
  date, and no assumed fall takes it to zero. A review is rejected if it needs an estimate that's
  expected after its date.
- **Forecasts.** A review is firm exactly when it and all before it follow their clauses from the
  file's figures alone, so no assumed rate has any part in it. A payment is firm exactly when all its
  days come before the first forecast review.
- **Limits.** The percentage that's applied is never above the cap or below the floor.
- **Changed figures.** A figure in a review's working is picked for a warning exactly when its value
  differs from that in the last earlier working to list it.
- **Rounding warnings.** The amount for a warning is found exactly when the rounded rent is 0.01 or more past
  the old rent changed by a limit, and is the exact difference.
- **Excess** is used only by a clause that carries it, and then as far as there's room under its cap.
  It leaves the balance only by being used or by `clear excess`. Added up over a lease, the percentages
  applied are never more than the clauses asked for after their floors. If every cap carries its excess
  and none is cleared, the difference is exactly the balance.
- **Earlier excess** is never used after a `clear excess`, or after a `new rent` that doesn't say
  `keep excess`. A `new rent` that meets a balance and says neither is rejected.
- **Money.** Adding, subtracting, multiplying and dividing are exact. Rounding gives the multiple of
  its step that its mode calls for. Each new rent is the old one with the applied change, rounded once
  as its clause says. It's above zero, and has at most 100 digits before the point.
- **Days.** The payments cover each day of the term exactly once, at the rent in force on that day.
  A payment period runs from one payment day to the next, and is cut only by a review or by the
  term's start or end. `--until` leaves out just the reviews and payments that begin after its day.
- **Amounts.** Each payment is its days' exact share of its period's rent, rounded once as the lease
  says, and is due on the day that LANGUAGE.md gives.
- **Rejections.** A lease that has been read is rejected only if a review has a formula with no value
  (as with a late or missing figure, or a division by zero), mixes bases, is a `new rent` that says
  nothing about the balance that it meets, has a floor above its cap, or would leave no rent or one of
  more than 100 digits.
- **Output.** Nothing goes to standard output until the whole schedule has been built.

The rules on limits and excess are about percentages, and not about the rent that results. Rounding
can still take a rent past a limit, and the working then has a `Warning` line.

The rest is only tested:
- The command line, assumptions, leases and figures are read correctly, and passed to the proved code.
  That includes operator precedence, the kinds of value, the dates in a series of reviews, and which
  payment days a lease's words give.
- The right figures are picked out of a review's working, for the warnings and the check on rebasing,
  and the right one of several rebasings is named.
- Fractions are in lowest terms. Comparing a figure with its last use relies on that, so that 105.0 is
  the same as 105.
- A date's month is found, and a month is moved, correctly. The proofs leave that to Stet's library.
- A review after `--until` can't get the lease rejected.
- All that's printed is right. That covers the working and its warnings, the payments' tables, totals
  and CSV, what's marked as firm or forecast, and each error's words and place.
- A run finishes, and doesn't crash.

Three things are checked as the program runs, and it stops if one is ever false. A fraction keeps its
value when it's put in lowest terms, a formula's values are of the kinds that the parser found, and no
named value depends on itself.

`stet prove --thorough` runs the proofs, and `stet test --thorough --scripts` runs the tests.

test/compare.py compares the CSV, every warning and line of the working, and each rejection with a
separate day-by-day model on 1,600 random leases. They have up to four clauses, random formulas and
every way of giving payment days. It does the same for 600 more whose figures stop early, most with
`--assume`, and checks that their firm part is the same at other rates, and with no assumption. For 400
more with revisions, and 800 with rebasings, it also checks that shuffling the rows changes nothing, and
that no revision alters an earlier review.
test/long_lease.py runs a 999-year lease and forecasts it, which each take about a second.
test/slow_forecasts.py puts time limits on ten leases whose fractions grow very long.
