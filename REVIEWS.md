# Reviews

## 2027-01-06, at 70903ab

One bug, which is about time. No rent or payment broke a written rule.

Tried:
- Revisions on and around a review's date, and duplicates after blank and multi-line rows. A separate
  model agreed on 500 shuffled files with revisions and estimates, under a floor and a carrying cap.
- Precedence, commas in numbers, negative ties in rounding, and the limits on depth, digits and dates.
- Odd names and line breaks, other encodings, and files that were empty, doubled, cut short, linked or
  piped. Wrong command lines, and a full disk.
- Leases of up to 999 years, with yearly and monthly reviews, firm and forecast.

### Bug: a long lease that carries excess can take many minutes

The lease, which follows the average of two indices:

    term 2024-05-01 to 3023-04-30
    rent 10,000 per year
    payable yearly in advance
    round payments to 0.01 half up
    review every year from 2025-05-01
      let before = (RPI[previous_month - 2 months] + CPI[previous_month - 2 months]) / 2
      let now = (RPI[review_month - 2 months] + CPI[review_month - 2 months]) / 2
      change growth(from before to now)
      cap 2%
      carry excess forward
      round rent to 0.01 half up
    end

The figures, to be run with `--assume RPI=3% --assume CPI=2%`:

    index,month,value,published
    RPI,2024-03,383.0,2024-04-17
    CPI,2024-03,133.0,2024-04-17

**The right answer** is a forecast within seconds, with 998 rises of 2% and a last rent of
3,828,003,487,581.76. The ticket on forecasts (87d97cf) says "A 999-year lease with yearly reviews
should forecast in seconds", and README.md warns of minutes only for a forecast over several thousand
years.

**The program** had printed nothing when it was stopped after 8 minutes, with or without `--csv`. The
same lease takes 0.5 s for 125 years, 9 s for 250, and 219 s for 500. Without `carry excess forward`,
999 years take 1.2 s.

Carrying is slow without `--assume` too, on a less likely lease. With monthly reviews capped at 0.2%,
on one index that has three decimals and rises by 0% to 0.5% a month, 99 years take 0.9 s, 250 take
9 s, and 999 were stopped after a minute.

### For the owner to decide

These follow the written rules, but could hurt a user. Each example starts from a rent of 10,000 and
an index of 100. In 1 to 5, the run succeeds with no warning.

1. **A downward revision between two reviews charges one rise twice.** Take README.md's `change`,
   yearly from 2022-05-01, with no limits and rounding to 0.01. RPI for 2022-03 is 110, revised to 108
   on 2022-06-15, and for 2023-03 it's 110. Prices have risen 10%, but the rent goes to 11,000 and then
   11,203.70. The second review's working does say `revised from 110`. README.md gave only the upward
   case, where the landlord loses: with 112 for both the revision and 2023-03, the rent stays at
   11,000. Should a review start from the figure that the last one used, or warn?
2. **A carrying `change` from a fixed base charges one rise repeatedly.** With a 4% cap, a single rise
   of 10% gives 11,698.59 after four reviews. `keep excess` on a rent that has caught up gives
   11,668.80. An earlier ticket accepted both.
3. **A revision with a slightly different index name is ignored.** If its row has `rpi`, or `RPI` and
   then a no-break space, which can't be seen, the review uses the older value.
4. **A figure may be dated before its month has ended.** If 2022-05-18 is mistyped as 2022-04-18 for
   RPI for 2022-04, a review on 2022-05-01 uses that late figure. And if `value` is the last column, a
   file that's cut short in the middle of `110` gives 11, and a rent of 1,100.
5. **`--until` can show only part of what's due on a day.** Pay quarterly in arrears from 1 January,
   with a review on 2022-05-01. `--until 2022-04-15 --csv` ends with 824.18 due on 2022-06-30, for
   April. May and June are due on that day too, and are left out.
6. **A rejected forecast hides the firm part too,** as when `--assume RPI=-99.99999%` takes a later
   rent to 0.00.
7. **Some mistakes run on with no message.** Thirty named values that each square the last were stopped
   after 15 s. 100,000 revisions of one month, newest first, take 21 s to read.

## 2027-01-06, a second look, at 3d86066

One minor bug, again about time. No rent or payment broke a written rule.

Tried, where the first review didn't look:
- 10,000 mutated leases with revisions and `--assume`, of which 5,706 ran. None crashed, and layout and
  comments changed no schedule. The tables and their totals agreed with the CSV, `--until` kept just
  the payments that had begun, and a lease that was rejected at a review ran until the day before it.
- Percentages mixed with money, several clauses that meet, series from a month's end, huge lengths of
  time, and a lease of 12,000 clauses.
- Figures that were rebased or quarterly, or had stray quotes, lone CRs or a second byte-order mark.
- The time to forecast other usual clauses: a fixed base, the greater of two indices, rounded figures
  and a year's average.

### Bug: a long forecast on a year's average takes over a minute, with no excess

The lease, where each `…` stands for the same term with 4 to 12 months:

    term 2025-05-01 to 3024-04-30
    rent 10,000 per year
    payable yearly in advance
    round payments to 0.01 half up
    review every year from 2026-05-01
      let before = (RPI[previous_month - 2 months] + RPI[previous_month - 3 months] + …
        + RPI[previous_month - 13 months]) / 12
      let now = (RPI[review_month - 2 months] + RPI[review_month - 3 months] + …
        + RPI[review_month - 13 months]) / 12
      change growth(from before to now)
      round rent to 0.01 half up
    end

The figures, to be run with a rate as a spreadsheet gives it, `--assume RPI=2.80373831775701%`:

    index,month,value,published
    RPI,2024-03,383.0,2024-04-17

**The right answer** is 998 rises at that rate, to 9,658,037,425,564,745.16, within seconds. The ticket
on forecasts (87d97cf) asks that of any 999-year lease with yearly reviews. README.md says that
decimals make estimates grow, but warns of minutes only over several thousand years.

**The program** gives that rent after 80 s, with or without `--csv`. It takes 15 s at 2.8037% and 4 s
at 2.75%, so rounding the rate avoids the wait. Python's exact fractions need 33 s for the same sum.

### The first review's bug needs only 99 years

Give its lease a term to 2123-04-30, `review every month` and `cap 0.1%`, with the same figures and
rates. The right last rent, 32,394.78, comes after 72 s. Without `carry excess forward`, it takes 0.1 s.

### More for the owner to decide

These too follow the written rules, and succeed with no warning. Each rent starts at 10,000.

8. **A rebased index is taken for a revision.** RPI is 100 for 2021-03 and 110 for 2022-03. Before the
   review, 2022-03 is republished as 55 on a new base, but the file has no such row for 2021-03. The
   rent falls to 5,500, and not up to 11,000. The working says `revised from 110`, but `--csv` doesn't.
   Before revisions were accepted, this file was refused. Should a large revision warn?
9. **A catch-up written with `change` escapes the check on excess.** The index goes 100, 110, 110, 110.
   The first and third reviews carry under a 4% cap. The second has
   `change growth(from rent to start_rent * RPI[review_month - 2 months] / RPI[2021-03])`. The rents
   are 10,400, 11,000 and 11,440. As a `new rent` it would be rejected until it said what becomes of
   the excess. Adding `clear excess` gives 11,000, but nothing asks for it.
10. **A rise can be charged again with no excess at all.** On those figures, a yearly `change` from a
    fixed base gives 13,310, and README.md warns only of one that carries. And with README.md's
    `change` and just `floor 0%`, an index of 100, 110, 100, 110 gives 12,100.
11. **A forecast estimates months that an index never has.** With a quarterly index, a clause that
    needs February is forecast, though it'll be rejected when the day comes.
12. **Ditto marks can hide a revision.** If two rows in turn end with a bare `"` in an extra column,
    CSV makes the second row part of the first one's cell. So 110 is used, and not its revision to 108.
