# Notes

## Open questions about the spec
**Should an estimate warn when the figure that it starts from has changed?** The ticket gives the
warning for `Figure` lines, but its summary says any figure that a review "used". Only `Figure` lines
count, at both reviews, so an estimate neither gets a warning nor stands as the last use.

## Rules that must always hold
1. No rent depends on a figure, or a revision, published after its review date. A clause that needs a
   figure that hadn't been published at all by then is rejected, with the figure and both dates named.
2. The change applied at a review is never above its cap or below its floor.
3. Carried-forward excess is used only once, and only where a later review has room under its cap.
   It leaves the balance only by being used or by `clear excess`. It's never used after a `new rent`
   review unless that clause says `keep excess` or the excess arose later.
4. Money is exact. Nothing is rounded except where, and how, the lease says.
5. Every day of the term is charged exactly once, at the rent in force on that day.
6. The working shows the numbers that really produced each rent. It warns of rounding exactly when
   that takes a rent 0.01 or more past a limit.
7. A lease or a figures file with a mistake gives an error that says where, and no schedule.
8. Nothing that depends on an estimate is shown as firm. The firm reviews and payments are the same
   whatever rates are assumed.
9. An estimate never replaces a figure in the file, and never lets a review rest on anything published
   or expected after its date.
10. Without `--assume`, nothing is estimated, and the schedule says nothing of forecasts.
11. The order of the rows in the figures file never changes a schedule.
12. The working shows the publication that each rent really came from.
13. A figures file with no revisions gives the schedule and the exit code that it gave before
    revisions were accepted, unless it has two spellings of one index's name, which are refused.
14. A review warns of a figure exactly when its value has changed since the last review that used it.
    The warning never alters a rent or the exit code.
15. No review mixes figures from both sides of a rebasing, and nothing published after its date gets
    it a warning, or a rejection for rebasing.

## Other rules that a user would notice
LANGUAGE.md gives the language's rules. Besides those:
- A review must fall after the term's first day and within the term, and no two may share a date.
- A rent must stay above zero, so there are no rent-free periods.
- The limit of 100 digits is on a review's rent. The starting rent may be larger.
- A review whose floor is above its cap is rejected.
- Excess is in percentage points and doesn't compound. So 6% against a 4% cap carries 2 points, and
  not 1.06 / 1.04.
- The floor comes before carried excess. With a change of -1%, a floor of 1%, a cap of 4% and 2 points
  carried, the rent rises by 3%.
- A rent that rounding takes past a limit stands, and excess takes no account of it.
- `previous_month` is the last review of any clause, even one that uses no index.
- A day that a month doesn't have, such as the 31st, means that month's last day.
- A term's last day is billed even when it's such a clipped payment day. A term from 2020-02-29 to
  2021-02-28 at 10,000 a year costs 10,027.40, since its second year begins on 28 February.
- A review cuts its payment period in two even if the rent doesn't change.
- A figure must be above zero, and can't be published before the month that it measures begins.
- A month's first publication is the earliest that the file has, and each later one is a revision.
  If they're all too late for a review, the rejection gives the first one's date.
- Two rows with the same index, month and publication date are refused, even if their values agree.
  The message gives the second row's line, the index, the month and that date.
- A revision's line in the working ends with the value published just before it, even if that's equal.
- A changed figure is found by its exact value, so a forecast's warning can show two values that look
  the same when they're cut short.
- With `--csv`, the warnings about changed figures are written before the payments. A rejected lease
  gives none.
- An estimate's expected date is counted from the first publication of its index's latest month. Its
  value starts from that month's newest publication by the review date.
- An index's name must match the figures file exactly. The file's columns may be in any order, and
  extra ones are ignored. Each of the four that matter may appear only once.
- When two names in the figures file are compared, only U+00A0 counts as a no-break space. They're
  refused even if the lease uses neither.
- A missing figure rejects the lease, unless it's for a month after the latest of an index that has an
  `--assume`. No other month's figure is used in its place.
- An index's latest month is the last that the file measures, whenever it was published. So if its
  first publication is too late for a review, so is every estimate, and none is made from an earlier
  month.
- A rate in `--assume` is plain digits and `%`, with a point or a minus sign if needed, and no spaces,
  plus sign or thousands commas. The index's name is all that comes before the last `=`.
- A malformed or repeated `--assume` is reported before any file is read.
- A forecast review's working cuts values short, but quotes the clause's formulas and rounding step in
  full. The `Assumed` lines, the payments and a rejection's message aren't cut short either.
- A 99-year forecast with monthly reviews that carries excess on two indices, at rates such as 3% and
  2%, must take under 10 seconds. Nothing is rounded or refused to save time.
- A rejection in a forecast rejects the whole lease, firm part included. `--until` stops before it.
- The term must be within the years 1 to 9998, a number may have 5,000 digits, and a formula may be
  200 steps deep, counting the named values that it uses.
- A comment ends at LF or CR LF. One that has more text after another kind of line break, such as a
  lone CR, rejects the lease, since that text would look as if it counted.
- A `min` or `max` that lacks a space after a comma is rejected if one of its numbers could be several,
  as in `min(rent,rent+50,950)`. With the spaces there, `50,950` is always one number.
- Only the first mistake is reported. A review's formulas are worked out before it's rejected for
  saying nothing about its excess, so a late figure is always named.
- Mixed bases are reported after a formula that has no value, and before any other fault of that review.
  The message points to the clause. If two indexes tie on date and month, it names the first by name.
