# Reviews

## 2027-01-06, at 70903ab

One bug, which is about time. No rent or payment broke a written rule.

Tried:
- Revisions on and around a review's date, and duplicates after blank and multi-line rows. A separate
  model agreed on 500 shuffled files with revisions and estimates, under a floor and a carrying cap.
- Precedence, commas in numbers, negative ties in rounding, and the limits on depth, digits and dates.
- Odd names and line breaks, other encodings, and files that were empty, doubled, cut short, linked or
  piped. Wrong command lines, and a full disk.
- Leases of up to 999 years, with yearly and monthly reviews, firm and forecast.

### Bug: a long lease that carries excess can take many minutes

The lease, which follows the average of two indices:

    term 2024-05-01 to 3023-04-30
    rent 10,000 per year
    payable yearly in advance
    round payments to 0.01 half up
    review every year from 2025-05-01
      let before = (RPI[previous_month - 2 months] + CPI[previous_month - 2 months]) / 2
      let now = (RPI[review_month - 2 months] + CPI[review_month - 2 months]) / 2
      change growth(from before to now)
      cap 2%
      carry excess forward
      round rent to 0.01 half up
    end

The figures, to be run with `--assume RPI=3% --assume CPI=2%`:

    index,month,value,published
    RPI,2024-03,383.0,2024-04-17
    CPI,2024-03,133.0,2024-04-17

**The right answer** is a forecast within seconds, with 998 rises of 2% and a last rent of
3,828,003,487,581.76. The ticket on forecasts (87d97cf) says "A 999-year lease with yearly reviews
should forecast in seconds", and README.md warns of minutes only for a forecast over several thousand
years.

**The program** had printed nothing when it was stopped after 8 minutes, with or without `--csv`. The
same lease takes 0.5 s for 125 years, 9 s for 250, and 219 s for 500. Without `carry excess forward`,
999 years take 1.2 s.

Carrying is slow without `--assume` too, on a less likely lease. With monthly reviews capped at 0.2%,
on one index that has three decimals and rises by 0% to 0.5% a month, 99 years take 0.9 s, 250 take
9 s, and 999 were stopped after a minute.

### For the owner to decide

These follow the written rules, but could hurt a user. Each example starts from a rent of 10,000 and
an index of 100. In 1 to 5, the run succeeds with no warning.

1. **A downward revision between two reviews charges one rise twice.** Take README.md's `change`,
   yearly from 2022-05-01, with no limits and rounding to 0.01. RPI for 2022-03 is 110, revised to 108
   on 2022-06-15, and for 2023-03 it's 110. Prices have risen 10%, but the rent goes to 11,000 and then
   11,203.70. The second review's working does say `revised from 110`. README.md gave only the upward
   case, where the landlord loses: with 112 for both the revision and 2023-03, the rent stays at
   11,000. Should a review start from the figure that the last one used, or warn?
2. **A carrying `change` from a fixed base charges one rise repeatedly.** With a 4% cap, a single rise
   of 10% gives 11,698.59 after four reviews. `keep excess` on a rent that has caught up gives
   11,668.80. An earlier ticket accepted both.
3. **A revision with a slightly different index name is ignored.** If its row has `rpi`, or `RPI` and
   then a no-break space, which can't be seen, the review uses the older value.
4. **A figure may be dated before its month has ended.** If 2022-05-18 is mistyped as 2022-04-18 for
   RPI for 2022-04, a review on 2022-05-01 uses that late figure. And if `value` is the last column, a
   file that's cut short in the middle of `110` gives 11, and a rent of 1,100.
5. **`--until` can show only part of what's due on a day.** Pay quarterly in arrears from 1 January,
   with a review on 2022-05-01. `--until 2022-04-15 --csv` ends with 824.18 due on 2022-06-30, for
   April. May and June are due on that day too, and are left out.
6. **A rejected forecast hides the firm part too,** as when `--assume RPI=-99.99999%` takes a later
   rent to 0.00.
7. **Some mistakes run on with no message.** Thirty named values that each square the last were stopped
   after 15 s. 100,000 revisions of one month, newest first, take 21 s to read.
