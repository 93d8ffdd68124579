# The lease language

A lease is a UTF-8 text file. Line breaks and indentation don't matter, capital letters do, and `#`
starts a comment. [examples/shop.lease](examples/shop.lease) is a whole one.

## The opening lines

They come first, in this order. Only the name may be left out.

    lease "Unit 4, Harbour Road"
    term 2021-05-01 to 2025-04-30
    rent 48,000 per year
    payable quarterly in advance
    round payments to 0.01 half up

- The term includes both of its dates.
- The rent is `per year` or `per month`, with no currency sign.
- It's payable `monthly`, `quarterly`, `half yearly` or `yearly`, and `in advance` or `in arrears`.
- Payment periods run from the term's first day. To count them from another day, add
  `from 1 January`. To name them all, add `on 25 March, 24 June, 29 September, 25 December`.
- A rounding is any step, and then `up`, `down`, `half up`, `half down` or `half even`. The last three
  go to the nearest step, and differ only on a tie. Up is away from zero.

## Review clauses

A lease can have any number of clauses. Each begins with `review`, a name in quotes if you like, and
its dates, and finishes with `end`. The new rent is in force from the review date.

    review "Clause 5.1" on 2022-05-01
      new rent max(rent, 50,000)
      round rent to 1 up
    end

    review "Clause 5.2" every year from 2023-05-01
      let inflation = growth(from RPI[previous_month - 2 months] to RPI[review_month - 2 months])
      change round(inflation to 0.1% half up) + 0.5%
      floor 1%
      cap if review_date < 2024-01-01 then 3% else 5%
      carry excess forward
      round rent to 0.01 half up
    end

The dates are `on DATE, DATE, …`, or a series such as `every year from DATE`, `every 5 years from
DATE` or `every 6 months from DATE to DATE`. With no `to`, a series runs to the end of the term.

| Statement | Meaning |
|-|-|
| `change PERCENTAGE` | Changes the current rent by this percentage. |
| `new rent AMOUNT` | Asks for this rent. A clause has either this or `change`. |
| `floor PERCENTAGE` | The least that the rent changes by, before rounding. `floor 0%` makes a review upward only. |
| `cap PERCENTAGE` | The most that the rent changes by, before rounding. |
| `carry excess forward` | Keeps any change above the cap, and uses what earlier reviews kept. |
| `keep excess` | Uses none of the carried excess, and leaves it all for later reviews. |
| `clear excess` | Uses none of the carried excess, and leaves none for later reviews. |
| `round rent to STEP MODE` | How the new rent is rounded. Every clause has to say. |
| `let NAME = FORMULA` | Names a value for the rest of the clause. Outside a clause, it's for all that follows. |

In whatever order they're written, a review applies the floor, then the cap, then as much carried
excess as fits under the cap, and then rounds. Excess is kept in percentage points, in one balance for
the lease. A clause without `carry excess forward` neither adds to that balance nor uses it. A clause
may have only one of `carry excess forward`, `keep excess` and `clear excess`.

Rounding comes last, so it can take the rent past the floor or the cap by less than one step. If
the rent is then 0.01 or more below the old rent changed by the floor, or above the old rent changed
by the cap, that review's working has a line such as this after its new rent. `--csv` doesn't show it.

    Warning   rounding takes the rent 40.00 below its floor

A review whose rounded rent has more than 100 digits before the point rejects the lease.

`change` applies to the current rent, so measure it from the previous review. To index from a fixed
base, write `new rent start_rent * RPI[review_month - 2 months] / RPI[2021-03]`. That catches up by
itself after a capped year, so it can't also `carry excess forward`.

If a `new rent` review begins with a balance that another clause has carried, its clause has to say
what becomes of it, or the lease is rejected. Write `clear excess` if the new rent already includes
that increase, as it does when it catches up with an index. Write `keep excess` if the increase is
still owed, as it may be after `new rent rent + 500`.

## Formulas

| Kind of value | Examples |
|-|-|
| number | `1,200.50`, or an index figure: `RPI[2022-03]`, `"CPI-U"[review_month - 3 months]` |
| percentage | `2.5%` |
| money | `rent`, `money(50,000)`. A plain number will do wherever money is expected. |
| date, month | `2022-05-01`, `2022-05` |
| length of time | `2 months`, `1 year`, to add to a date or a month, or to take from one |
| condition | `inflation > 3% and not review_number = 1` |

From the tightest to the loosest, the operators are `*` `/`, then `+` `-`, then `=` `<>` `<` `<=` `>`
`>=`, then `not`, `and` and `or`. Parentheses group.

A percentage can't be added to or compared with anything but a percentage, so `cap 4` and `rent + 3%`
are refused. Write `cap 4%` and `rent * 103%`. A percentage times money is money, and times a number
it's a percentage. So `(a / b - 1) * 100%` is a percentage, and `money(50,000) * 103%` is an amount.

| Write | For |
|-|-|
| `if CONDITION then A else B` | A choice. B reaches as far as it can, so use parentheses to add to the whole. |
| `growth(from A to B)` | The percentage change from A to B. |
| `min(A, B, …)`, `max(A, B, …)` | The least or the greatest. Put a space after each comma. |
| `round(A to STEP MODE)` | A rounded value. A percentage's step is a percentage too. |

| Name | Its value at a review |
|-|-|
| `rent`, `start_rent` | The rent just before this review, and at the start of the term. |
| `review_date`, `review_month` | When this review is. |
| `previous_date`, `previous_month` | When the last review of any clause was, or else the start of the term. |
| `start_date`, `start_month` | When the term started. |
| `review_number` | 1 for the lease's first review, 2 for its second, and so on, across all clauses. |

A named value is worked out afresh at each review that uses it. Nothing is rounded unless you say so.
In the working, a number whose decimals never end is cut short with `…`, but its exact value is used.
In a forecast's working, so is any with more than six decimals.

## Index figures

A review may use a figure that was published on or before its date. If it needs a later one, the lease
is rejected, even though the figure is in your file. A review needs only the figures that it reaches:
not those in a branch that isn't taken, in a name that isn't used, or after an `and` or an `or` whose
answer is already known.

If a figure has been revised, a review uses the newest publication on or before its date. It's rejected
only if even the first came after that date. Its working warns if the value has changed since the last
review that used it. A review that uses figures from both before and after its index was
[rebased](README.md#a-rebased-index) is rejected.

With `--assume`, a month after an index's latest is estimated, and the review is a forecast.
[README.md](README.md#forecasts) has the rules.

## Part periods

Whole payment periods at the same rent cost the same, however many days they have. The start of the
term, its end and each review date cut the period that they fall in. Each part is a payment of its own:
the whole period's cost at that part's rent, times the part's days, divided by the period's days.

In advance, a part is due on its own first day. In arrears, it's due on the last day of the period, or
of the term if that's sooner. Each payment is rounded by itself, so 10,000 a year is twelve monthly
payments of 833.33.
