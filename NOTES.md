# Notes

## Rules that must always hold
1. No review rests on a figure or a revision that was published after its date, or on an estimate
   that's expected after it. Nor does a later publication get it a warning, or a rejection for
   rebasing. A clause that needs a figure that hadn't been published at all by then is rejected, with
   the figure and both dates named.
2. The change applied at a review is never above its cap or below its floor.
3. Carried-forward excess is used only once, and only where a later review has room under its cap.
   It leaves the balance only by being used or by `clear excess`. It's never used after a `new rent`
   review unless that clause says `keep excess` or the excess arose later.
4. Money is exact. Nothing is rounded except where, and how, the lease says.
5. Every day of the term is charged exactly once, at the rent in force on that day.
6. The working shows the numbers and the publications that really produced each rent. It warns of
   rounding exactly when that takes a rent 0.01 or more past a limit.
7. A lease or a figures file with a mistake gives an error that says where, and no schedule.
8. Nothing that depends on an estimate is shown as firm. The firm reviews and payments are the same
   whatever rates are assumed.
9. Only a run with `--assume` makes estimates, or says anything of forecasts in its schedule. An
   estimate never replaces a figure in the file.
10. The order of the rows in the figures file never changes a schedule.
11. A review warns of a changed figure exactly when one of its `Figure` lines has a different value
    from that at the last review with a `Figure` line for the same index and month. Only those lines
    count, at both reviews, so an estimate neither gets a warning nor stands as the last use. The
    warning never alters a rent or the exit code.
12. No review mixes figures from both sides of a rebasing.

## Other rules that a user would notice
These are the ones that SPEC.md and README.md don't give. LANGUAGE.md has the language itself.

### Leases
- A review must fall after the term's first day, and no two may share a date.
- The starting rent must be above zero, as a review's must, so there are no rent-free periods. Unlike
  a review's, it may have more than 100 digits.
- Excess doesn't compound. So 6% against a 4% cap carries 2 points, and not 1.06 / 1.04.
- The floor comes before carried excess. With a change of -1%, a floor of 1%, a cap of 4% and 2 points
  carried, the rent rises by 3%.
- Excess takes no account of what rounding adds to a rent, or takes from it.
- `previous_month` is the last review of any clause, even one that uses no index.
- A day that a month doesn't have, such as the 31st, means that month's last day.
- A term's last day is billed even when it's such a clipped payment day. A term from 2020-02-29 to
  2021-02-28 at 10,000 a year costs 10,027.40, since its second year begins on 28 February.
- A review cuts its payment period in two even if the rent doesn't change.
- The term must be within the years 1 to 9998, a number may have 5,000 digits, and a formula may be
  200 steps deep, counting the named values that it uses.
- A comment ends at LF or CR LF. One that has more text after another kind of line break, such as a
  lone CR, rejects the lease, since that text would look as if it counted.
- A `min` or `max` that lacks a space after a comma is rejected if one of its numbers could be several,
  as in `min(rent,rent+50,950)`. With the spaces there, `50,950` is always one number.

### Figures
- A figure must be above zero, and can't be published before the month that it measures begins.
- An index's name must match the figures file exactly. The file's columns may be in any order, and
  extra ones are ignored. Each of the four that matter may appear only once.
- When two names in the figures file are compared, only U+00A0 counts as a no-break space. Two
  spellings of one name are refused even if the lease uses neither.
- A month's first publication is the earliest that the file has, and each later one is a revision.
  If they're all too late for a review, the rejection gives the first one's date.
- The message for a repeated publication gives the second row's line, the index, the month and the date.
- The working shows the value that a revision replaced even if the two are equal.
- No other month's figure is used in place of a missing one.

### Forecasts
- An index's latest month is the last that the file measures, whenever it was published. So if its
  first publication is too late for a review, so is every estimate, and none is made from an earlier
  month.
- A rate in `--assume` is plain digits and `%`, with a point or a minus sign if needed, and no spaces,
  plus sign or thousands commas. The index's name is all that comes before the last `=`.
- A forecast review's working quotes the clause's formulas and rounding step in full. The `Assumed`
  lines, the payments and a rejection's message aren't cut short either.
- A 99-year forecast with monthly reviews that carries excess on two indices, at rates such as 3% and
  2%, must take under 10 seconds. Nothing is rounded or refused to save time.
- A rejection in a forecast rejects the whole lease, firm part included. `--until` stops before it.

### Warnings and rejections
- A changed figure is found by its exact value, so a forecast's warning can show two values that look
  the same when they're cut short.
- With `--csv`, the warnings about changed figures are written before the payments. A rejected lease
  gives none.
- A malformed or repeated `--assume` is reported before any file is read.
- Only the first mistake is reported. A review's formulas are worked out first, so a late figure is
  always named. Mixed bases come next, before unsettled excess or any other fault of that review.
- The message for mixed bases points to the clause. If two indexes tie on date and month, it names the
  first by name.
