// Forecasts with `--assume`.
import server/scenarios { CommandResult, run_command }
import /src/main { rejection, run_lease, with_files }
import ./samples { opening_lines, running_lease, example_figures, shop_lease }

const to_march_2024 = """
  index,month,value,published
  RPI,2024-03,327.0,2024-04-17
  RPI,2023-03,300.0,2023-04-19
  """

test "--assume forecasts a running lease, and carries its excess into the forecast" with scenarios {
  stdout = """
    Unit 4
    Term: 2023-05-01 to 2028-04-30
    Starting rent: 48,000.00 per year, payable yearly in advance
    Assumed: RPI changes after 2024-03 by 4%, then 3% a year

    Review 1 on 2024-05-01 (Clause 5.2)
      Figure    RPI for 2023-03 = 300, published 2023-04-19
      Figure    RPI for 2024-03 = 327, published 2024-04-17
      Change    growth(from RPI[previous_month - 2 months] to RPI[review_month - 2 months]) = 9%
      Floor     1%, not needed
      Cap       5%, exceeded by 4%
      Excess    0% brought forward, 4% added, 4% carried forward
      Applied   5%, so 48,000.00 x 105% = 50,400.00
      New rent  50,400.00 per year, rounded to 1 half up

    Review 2 on 2025-05-01 (Clause 5.2), forecast
      Figure    RPI for 2024-03 = 327, published 2024-04-17
      Estimate  RPI for 2025-03 = 340.08, from 327 for 2024-03, expected 2025-04-17
      Change    growth(from RPI[previous_month - 2 months] to RPI[review_month - 2 months]) = 4%
      Floor     1%, not needed
      Cap       5%, with 1% of room under it
      Excess    4% brought forward, 1% used, 3% carried forward
      Applied   4% + 1% = 5%, so 50,400.00 x 105% = 52,920.00
      New rent  52,920.00 per year, rounded to 1 half up

    Review 3 on 2026-05-01 (Clause 5.2), forecast
      Estimate  RPI for 2025-03 = 340.08, from 327 for 2024-03, expected 2025-04-17
      Estimate  RPI for 2026-03 = 350.2824, from 327 for 2024-03, expected 2026-04-17
      Change    growth(from RPI[previous_month - 2 months] to RPI[review_month - 2 months]) = 3%
      Floor     1%, not needed
      Cap       5%, with 2% of room under it
      Excess    3% brought forward, 2% used, 1% carried forward
      Applied   3% + 2% = 5%, so 52,920.00 x 105% = 55,566.00
      New rent  55,566.00 per year, rounded to 1 half up

    Review 4 on 2027-05-01 (Clause 5.2), forecast
      Estimate  RPI for 2026-03 = 350.2824, from 327 for 2024-03, expected 2026-04-17
      Estimate  RPI for 2027-03 = 360.790872, from 327 for 2024-03, expected 2027-04-17
      Change    growth(from RPI[previous_month - 2 months] to RPI[review_month - 2 months]) = 3%
      Floor     1%, not needed
      Cap       5%, with 2% of room under it
      Excess    1% brought forward, 1% used, 0% carried forward
      Applied   3% + 1% = 4%, so 55,566.00 x 104% = 57,788.64
      New rent  57,789.00 per year, rounded to 1 half up

    Payments, each rounded to 0.01 half up
      Due         From        To               Rent     Amount  Part period
      2023-05-01  2023-05-01  2023-12-31  48,000.00  32,219.18  48,000.00 x 245/365 days
      2024-01-01  2024-01-01  2024-04-30  48,000.00  15,868.85  48,000.00 x 121/366 days
      2024-05-01  2024-05-01  2024-12-31  50,400.00  33,737.70  50,400.00 x 245/366 days
      2025-01-01  2025-01-01  2025-04-30  50,400.00  16,569.86  50,400.00 x 120/365 days
      Total                                          98,395.59

    Forecast payments, not to be billed
      Due         From        To               Rent      Amount  Part period
      2025-05-01  2025-05-01  2025-12-31  52,920.00   35,521.64  52,920.00 x 245/365 days
      2026-01-01  2026-01-01  2026-04-30  52,920.00   17,398.36  52,920.00 x 120/365 days
      2026-05-01  2026-05-01  2026-12-31  55,566.00   37,297.73  55,566.00 x 245/365 days
      2027-01-01  2027-01-01  2027-04-30  55,566.00   18,268.27  55,566.00 x 120/365 days
      2027-05-01  2027-05-01  2027-12-31  57,789.00   38,789.88  57,789.00 x 245/365 days
      2028-01-01  2028-01-01  2028-04-30  57,789.00   19,105.11  57,789.00 x 121/366 days
      Total                                          166,380.99

    """

  expect run_lease(running_lease, to_march_2024, "--assume RPI=4%,3%") == CommandResult { stdout }
}

test "with --assume, the CSV gives each payment's status" with scenarios {
  source = opening_lines(
    "2024-01-15 to 2026-01-14",
    rent: "12,000 per year",
    payable: "half yearly in arrears",
  ) + """
    review on 2025-05-15
      new rent start_rent * RPI[2025-04] / RPI[2024-01]
      round rent to 0.01 half up
    end
    review on 2025-10-15
      change growth(from "CPI-U"[2024-02] to "CPI-U"[2025-08])
      round rent to 0.01 half up
    end
    """

  figures_csv = """
    index,month,value,published
    RPI,2024-01,200,2024-02-15
    CPI-U,2024-02,100,2024-03-12
    """

  stdout = """
    due,from,to,days,days_in_period,rent,amount,status
    2024-07-14,2024-01-15,2024-07-14,182,182,12000.00,6000.00,firm
    2025-01-14,2024-07-15,2025-01-14,184,184,12000.00,6000.00,firm
    2025-07-14,2025-01-15,2025-05-14,120,181,12000.00,3977.90,firm
    2025-07-14,2025-05-15,2025-07-14,61,181,12910.80,2175.58,forecast
    2026-01-14,2025-07-15,2025-10-14,92,184,12910.80,3227.70,forecast
    2026-01-14,2025-10-15,2026-01-14,92,184,12781.69,3195.42,forecast

    """

  expect run_lease(source, figures_csv, "--assume RPI=6% --assume CPI-U=0%,-2% --csv")
    == CommandResult { stdout }
}

test "a forecast has caps and warnings, and goes on through a review that uses no index"
    with scenarios {
  source = opening_lines("2024-01-01 to 2028-12-31") + """
    review on 2027-01-01
      new rent start_rent * CPI[review_month - 3 months] / CPI[2023-10]
      cap 7.5%
      round rent to 100 up
    end
    review on 2028-01-01
      new rent 12,000
      round rent to 1 up
    end
    """

  figures_csv = """
    index,month,value,published
    CPI,2023-10,132.0,2023-11-15
    """

  stdout = """
    Term: 2024-01-01 to 2028-12-31
    Starting rent: 10,000.00 per year, payable yearly in advance
    Assumed: CPI changes after 2023-10 by 2.55% a year

    Review 1 on 2027-01-01, forecast
      Estimate    CPI for 2026-10 = 142.357687…, from 132 for 2023-10, expected 2026-11-15
      Figure      CPI for 2023-10 = 132, published 2023-11-15
      Rent asked  start_rent * CPI[review_month - 3 months] / CPI[2023-10] = 10,784.673313…
      Change      7.846733…% on 10,000.00
      Cap         7.5%, exceeded by 0.346733…%
      Applied     7.5%, so 10,000.00 x 107.5% = 10,750.00
      New rent    10,800.00 per year, rounded to 100 up
      Warning     rounding takes the rent 50.00 above its cap

    Review 2 on 2028-01-01, forecast
      Rent asked  12,000 = 12,000.00
      Change      11.111111…% on 10,800.00
      Applied     11.111111…%, so 10,800.00 x 111.111111…% = 12,000.00
      New rent    12,000.00 per year, rounded to 1 up

    Payments, each rounded to 0.01 half up
      Due         From        To               Rent     Amount  Part period
      2024-01-01  2024-01-01  2024-12-31  10,000.00  10,000.00
      2025-01-01  2025-01-01  2025-12-31  10,000.00  10,000.00
      2026-01-01  2026-01-01  2026-12-31  10,000.00  10,000.00
      Total                                          30,000.00

    Forecast payments, not to be billed
      Due         From        To               Rent     Amount  Part period
      2027-01-01  2027-01-01  2027-12-31  10,800.00  10,800.00
      2028-01-01  2028-01-01  2028-12-31  12,000.00  12,000.00
      Total                                          22,800.00

    """

  expect run_lease(source, figures_csv, "--assume CPI=2.55%") == CommandResult { stdout }
}

test "assumptions are listed even if no review reaches an estimate" with scenarios {
  source = opening_lines("2024-01-01 to 2027-12-31") + """
    review every year from 2025-01-01
      change if review_number = 1 then 2% else growth(from RPI[previous_month - 3 months] to RPI[review_month - 3 months])
      round rent to 1 half up
    end
    """

  figures_csv = """
    index,month,value,published
    RPI,2023-10,300,2023-11-15
    CPI,2023-11,130,2023-12-20
    """

  stdout = """
    Term: 2024-01-01 to 2027-12-31
    Starting rent: 10,000.00 per year, payable yearly in advance
    Shown only until 2025-12-31
    Assumed: RPI changes after 2023-10 by 3% a year
    Assumed: CPI changes after 2023-11 by 4%, then 0%, then -0.5% a year

    Review 1 on 2025-01-01
      Condition  review_number = 1: yes
      Change     if review_number = 1 then 2% else growth(from RPI[previous_month - 3 months] to RPI[review_month - 3 months]) = 2%
      Applied    2%, so 10,000.00 x 102% = 10,200.00
      New rent   10,200.00 per year, rounded to 1 half up

    Payments, each rounded to 0.01 half up
      Due         From        To               Rent     Amount  Part period
      2024-01-01  2024-01-01  2024-12-31  10,000.00  10,000.00
      2025-01-01  2025-01-01  2025-12-31  10,200.00  10,200.00
      Total                                          20,200.00

    """

  expect run_lease(
    source,
    figures_csv,
    "--assume RPI=3% --assume CPI=4%,0%,-0.5% --until 2025-12-31",
  ) == CommandResult { stdout }
}

test "--assume needs a figures file, and adds the status even if all is firm" with scenarios {
  with_files(shop_lease, example_figures, () => {
    expect run_command("a.lease --assume RPI=3%").exit_code == 2
    expect run_command("a.lease f.csv --assume RPI=3% --csv --until 2021-05-01").stdout
      == "due,from,to,days,days_in_period,rent,amount,status\n2021-05-01,2021-05-01,2021-06-23,54,91,48000.00,7120.88,firm\n"
  })
}

test "an estimate that's expected after its review is named with both dates" with scenarios {
  source = opening_lines("2023-02-28 to 2025-02-27") + """
    review on 2024-02-28
      change growth(from CPI[2023-01] to CPI[2024-01])
      round rent to 1 half up
    end
    """

  figures_csv = """
    index,month,value,published
    CPI,2023-01,120,2023-02-28
    CPI,2023-12,125,2024-01-31
    """

  expect run_lease(source, figures_csv, "--assume CPI=3%") == rejection(
    "a.lease:6:38: the review on 2024-02-28 needs CPI for 2024-01, which isn't expected until 2024-02-29"
  )
}

test "--assume doesn't fill a gap, or replace a late figure" with scenarios {
  (row, reason) = each(
    ("2024-04,328.0,2024-05-22", "isn't among the figures; add it, or stop earlier with --until"),
    ("2024-03,327.0,2024-05-02", "wasn't published until 2024-05-02"),
  )

  expect run_lease(
    running_lease,
    to_march_2024.replace("2024-03,327.0,2024-04-17", row),
    "--assume RPI=3%",
  ) == rejection("a.lease:7:56: the review on 2024-05-01 needs RPI for 2024-03, which {reason}")
}

test "a wrong --assume is quoted" with scenarios {
  (values, message) = each(
    ("RIP=3%", "needs a figure to start from, but there are none for 'RIP'"),
    ("RPI=3", "'RPI=3': expected a rate such as 2.5%, but found '3'"),
    ("RPI=-100%", "'RPI=-100%': a rate must be above -100%, but found '-100%'"),
    ("RPI=3% --assume RPI=4%", "'RPI=4%': 'RPI' is given twice"),
  )

  expected = CommandResult { exit_code: 2, stderr: "rent-review: --assume {message}\n" }
  expect run_lease(running_lease, to_march_2024, "--assume {values}") == expected
}
