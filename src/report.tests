import ./helpers { assuming, november_cpi, opening }

fn reported(clauses: Str) -> Text {
  parsed = lease.parse("{opening}{clauses}")
  supplied = assuming(november_cpi, [])
  text(parsed, supplied, schedule.build(parsed, supplied))
}

test "the working and the payments" {
  clauses = """
    review "Clause 3" on 2021-01-01
      let rise = growth(from CPI[2019-11] to CPI[2020-11])
      change if rise > 0% then rise else 0%
      floor 1% cap 2% + 2% carry excess forward round rent to 1 up
    end
    review on 2022-01-01 new rent 10,000 keep excess round rent to 0.01 down end
    review on 2023-07-01 change -1% / 3 floor 1% cap 2.5% carry excess forward round rent to 100 half up end
    """

  expect reported(clauses) == """
    Unit 4
    Term: 2020-01-01 to 2024-12-31
    Starting rent: 10,000.00 per year, payable yearly in advance

    Review 1 on 2021-01-01 (Clause 3)
      Figure     CPI for 2019-11 = 100, published 2019-12-18
      Figure     CPI for 2020-11 = 106, published 2020-12-16
      Value      rise = growth(from CPI[2019-11] to CPI[2020-11]) = 6%
      Condition  rise > 0%: yes
      Change     if rise > 0% then rise else 0% = 6%
      Floor      1%, not needed
      Cap        2% + 2% = 4%, exceeded by 2%
      Excess     0% brought forward, 2% added, 2% carried forward
      Applied    4%, so 10,000.00 x 104% = 10,400.00
      New rent   10,400.00 per year, rounded to 1 up

    Review 2 on 2022-01-01
      Rent asked  10,000 = 10,000.00
      Change      -3.846153…% on 10,400.00
      Excess      2% brought forward, 0% used, 2% carried forward
      Applied     -3.846153…%, so 10,400.00 x 96.153846…% = 10,000.00
      New rent    10,000.00 per year, rounded to 0.01 down

    Review 3 on 2023-07-01
      Change    -1% / 3 = -0.333333…%
      Floor     1%, so the change is raised to it
      Cap       2.5%, with 1.5% of room under it
      Excess    2% brought forward, 1.5% used, 0.5% carried forward
      Applied   1% + 1.5% = 2.5%, so 10,000.00 x 102.5% = 10,250.00
      New rent  10,300.00 per year, rounded to 100 half up
      Warning   rounding takes the rent 50.00 above its cap

    Payments, each rounded to 0.01 half up
      Due         From        To               Rent     Amount  Part period
      2020-01-01  2020-01-01  2020-12-31  10,000.00  10,000.00
      2021-01-01  2021-01-01  2021-12-31  10,400.00  10,400.00
      2022-01-01  2022-01-01  2022-12-31  10,000.00  10,000.00
      2023-01-01  2023-01-01  2023-06-30  10,000.00   4,958.90  10,000.00 x 181/365 days
      2023-07-01  2023-07-01  2023-12-31  10,300.00   5,192.33  10,300.00 x 184/365 days
      2024-01-01  2024-01-01  2024-12-31  10,300.00  10,300.00
      Total                                          50,851.23

    """
}

test "a change that's exactly the cap leaves no room" {
  expect reported("review on 2021-01-01 change 4% cap 4% round rent to 1 up end")
    .contains("4%, with no room under it")
}

test "with no balance to keep or clear, there's no Excess line" {
  statements = "{each("change 9% cap 4%", "new rent 5")} {each("keep excess", "clear excess")}"
  expect not reported("review on 2021-01-01 {statements} round rent to 1 up end").contains("Excess")
}

test "a warning begins at exactly 0.01, and gives the exact difference" {
  (statements, expected) = each(
    ("change 0% floor 0.0001% round rent to 1 down", "0.01 below its floor"),
    ("change 0% floor 0.000099% round rent to 1 down", ""),
    ("change 1% cap 0.9999% round rent to 1 up", "0.01 above its cap"),
    ("change 1% cap 0.999901% round rent to 1 up", ""),
    ("change 1% cap 1% / 3 round rent to 100 up", "66.666666… above its cap"),
    ("new rent 9,400 floor -6.00005% round rent to 4,000 down", "1,399.995 below its floor"),
    ("change 1% floor 0% cap 2% round rent to 1 up", ""),
    ("change 1% round rent to 4,000 {each("up", "down")}", ""),
  )

  shown = reported("review on 2021-01-01 {statements} end")
  expect shown.lines().filter_map(line => line.cut_text("rounding takes the rent ").1).join("; ")
    == expected
}

// CPI is known up to November 2020.
fn forecast(clauses: Str, csv: Bool = false) -> Text {
  parsed = lease.parse("{opening}{clauses}")
  supplied = assuming(november_cpi.cut_text("CPI,2021").0, ["CPI=10%,2.55%"])
  built = schedule.build(parsed, supplied)
  if csv { payments_csv(built, has_status: true) } else { text(parsed, supplied, built) }
}

// The second review reaches an estimate in its cap, which makes no difference to the rent.
const partly_known = """
  review "Clause 3" on 2021-01-01, 2022-07-01
    change 1% cap growth(from 100 to CPI[review_month - 2 months]) round rent to 1 up
  end
  review on 2024-01-01 new rent 12,000 round rent to 1 up end
  """

test "all is a forecast from the first review that reaches an estimate" {
  expect forecast(partly_known) == """
    Unit 4
    Term: 2020-01-01 to 2024-12-31
    Starting rent: 10,000.00 per year, payable yearly in advance
    Assumed: CPI changes after 2020-11 by 10%, then 2.55% a year

    Review 1 on 2021-01-01 (Clause 3)
      Figure    CPI for 2020-11 = 106, published 2020-12-16
      Change    1%
      Cap       growth(from 100 to CPI[review_month - 2 months]) = 6%, with 5% of room under it
      Applied   1%, so 10,000.00 x 101% = 10,100.00
      New rent  10,100.00 per year, rounded to 1 up

    Review 2 on 2022-07-01 (Clause 3), forecast
      Estimate  CPI for 2022-05 = 118.08665, from 106 for 2020-11, expected 2022-06-16
      Change    1%
      Cap       growth(from 100 to CPI[review_month - 2 months]) = 18.08665%, with 17.08665% of room under it
      Applied   1%, so 10,100.00 x 101% = 10,201.00
      New rent  10,201.00 per year, rounded to 1 up

    Review 3 on 2024-01-01, forecast
      Rent asked  12,000 = 12,000.00
      Change      17.635525…% on 10,201.00
      Applied     17.635525…%, so 10,201.00 x 117.635525…% = 12,000.00
      New rent    12,000.00 per year, rounded to 1 up

    Payments, each rounded to 0.01 half up
      Due         From        To               Rent     Amount  Part period
      2020-01-01  2020-01-01  2020-12-31  10,000.00  10,000.00
      2021-01-01  2021-01-01  2021-12-31  10,100.00  10,100.00
      2022-01-01  2022-01-01  2022-06-30  10,100.00   5,008.49  10,100.00 x 181/365 days
      Total                                          25,108.49

    Forecast payments, not to be billed
      Due         From        To               Rent     Amount  Part period
      2022-07-01  2022-07-01  2022-12-31  10,201.00   5,142.42  10,201.00 x 184/365 days
      2023-01-01  2023-01-01  2023-12-31  10,201.00  10,201.00
      2024-01-01  2024-01-01  2024-12-31  12,000.00  12,000.00
      Total                                          27,343.42

    """

  expect forecast(partly_known, csv: true).lines().filter_map(row => row.cut_last(',').1).join(" ")
    == "status firm firm firm forecast forecast forecast"
}

test "an estimate counts wherever it's reached, and nowhere else" {
  (statements, is_reached) = each(
    ("change if CPI[2021-11] > 0 then 1% else 1%", true),
    ("change 1% floor 0% * CPI[2021-11]", true),
    ("let later = CPI[2021-11] new rent max(rent, later)", true),
    ("let later = CPI[2021-11] new rent rent", false),
    ("change if 1 = 1 or CPI[2021-11] > 0 then 1% else 1% * CPI[2021-11]", false),
  )

  shown = forecast("review on 2022-01-01 {statements} round rent to 1 up end")
  expect shown.contains(", forecast\n") == is_reached
  expect shown.contains("Forecast payments") == is_reached
}

test "only a forecast's working cuts long values short" {
  shown = forecast("""
    review on 2021-01-01, 2022-01-01
      let rise = 2.1234567% + 0% * CPI[review_month - 2 months]
      change rise floor 0.0000001% cap 1.0000001% carry excess forward round rent to 0.0000003 up
    end
    """)

  expect shown.contains(
    "Excess    0% brought forward, 1.1234566% added, 1.1234566% carried forward"
  )
  expect shown.contains("""
    Review 2 on 2022-01-01, forecast
      Estimate  CPI for 2021-11 = 116.6, from 106 for 2020-11, expected 2021-12-16
      Value     rise = 2.1234567% + 0% * CPI[review_month - 2 months] = 2.123456…%
      Change    rise = 2.123456…%
      Floor     0.0000001% = 0.000000…%, not needed
      Cap       1.0000001% = 1.000000…%, exceeded by 1.123456…%
      Excess    1.123456…% brought forward, 1.123456…% added, 2.246913…% carried forward
      Applied   1.000000…%, so 10,100.00001 x 101.000000…% = 10,201.000020…
      New rent  10,201.000020… per year, rounded to 0.0000003 up
    """)
  expect shown.contains("2022-12-31  10,201.0000203  10,201.00")
}
