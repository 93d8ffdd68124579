// The warnings about rounding and about changed figures.
import server/scenarios { CommandResult, run_command }
import /src/main { amounts, rejection, run_lease, with_files }
import ./samples { no_figures, opening_lines, rpi_lease_until }

test "the working warns when rounding takes a rent past a limit" with scenarios {
  source = opening_lines("2021-01-01 to 2024-12-31", rent: "10,040 per year") + """
    review on 2022-01-01, 2023-01-01
      change if review_number = 1 then 0.05% else 10%
      floor 0% cap 3.5% round rent to 100 half up
    end
    review on 2024-01-01 change 10% cap 3.3333% round rent to 0.01 up end
    """

  with_files(source, no_figures, () => {
    expect amounts() == "10040.00 10000.00 10400.00 10746.67"

    ended = run_command("a.lease")
    expect ended.exit_code == 0 and ended.stderr == ""
    expect ended.stdout.contains("""
        Applied    0.05%, so 10,040.00 x 100.05% = 10,045.02
        New rent   10,000.00 per year, rounded to 100 half up
        Warning    rounding takes the rent 40.00 below its floor

      Review 2 on 2023-01-01
        Condition  review_number = 1: no
        Change     if review_number = 1 then 0.05% else 10% = 10%
        Floor      0%, not needed
        Cap        3.5%, exceeded by 6.5%
        Applied    3.5%, so 10,000.00 x 103.5% = 10,350.00
        New rent   10,400.00 per year, rounded to 100 half up
        Warning    rounding takes the rent 50.00 above its cap

      Review 3 on 2024-01-01
        Change    10%
        Cap       3.3333%, exceeded by 6.6667%
        Applied   3.3333%, so 10,400.00 x 103.3333% = 10,746.6632
        New rent  10,746.67 per year, rounded to 0.01 up

      Payments, each rounded to 0.01 half up
      """)
  })
}

const revised_between_reviews = """
  index,month,value,published
  RPI,2021-03,100,2021-04-15
  RPI,2022-03,110,2022-04-15
  RPI,2023-03,110,2023-04-15
  RPI,2022-03,108,2022-06-15

  """

test "a review warns if a figure has changed since it was last used" with scenarios {
  stdout = """
    Term: 2021-05-01 to 2024-04-30
    Starting rent: 10,000.00 per year, payable yearly in advance

    Review 1 on 2022-05-01
      Figure    RPI for 2021-03 = 100, published 2021-04-15
      Figure    RPI for 2022-03 = 110, published 2022-04-15
      Change    growth(from RPI[previous_month - 2 months] to RPI[review_month - 2 months]) = 10%
      Applied   10%, so 10,000.00 x 110% = 11,000.00
      New rent  11,000.00 per year, rounded to 0.01 half up

    Review 2 on 2023-05-01
      Figure    RPI for 2022-03 = 108, published 2022-06-15, revised from 110
      Figure    RPI for 2023-03 = 110, published 2023-04-15
      Change    growth(from RPI[previous_month - 2 months] to RPI[review_month - 2 months]) = 1.851851…%
      Applied   1.851851…%, so 11,000.00 x 101.851851…% = 11,203.703703…
      New rent  11,203.70 per year, rounded to 0.01 half up
      Warning   RPI for 2022-03 is now 108, but the review on 2022-05-01 used 110

    Payments, each rounded to 0.01 half up
      Due         From        To               Rent     Amount  Part period
      2021-05-01  2021-05-01  2022-04-30  10,000.00  10,000.00
      2022-05-01  2022-05-01  2023-04-30  11,000.00  11,000.00
      2023-05-01  2023-05-01  2024-04-30  11,203.70  11,203.70
      Total                                          32,203.70

    """

  expect run_lease(rpi_lease_until(2024), revised_between_reviews) == CommandResult { stdout }
}

test "with --csv, a changed figure's warning goes to standard error" with scenarios {
  stdout = """
    due,from,to,days,days_in_period,rent,amount
    2021-05-01,2021-05-01,2022-04-30,365,365,10000.00,10000.00
    2022-05-01,2022-05-01,2023-04-30,365,365,11000.00,11000.00
    2023-05-01,2023-05-01,2024-04-30,366,366,11203.70,11203.70

    """

  expect run_lease(rpi_lease_until(2024), revised_between_reviews, "--csv") == CommandResult {
    stdout,
    stderr: "rent-review: warning for the review on 2023-05-01: RPI for 2022-03 is now 108, but the review on 2022-05-01 used 110\n",
  }
}

test "a changed figure is warned of once, and after the rounding" with scenarios {
  source = opening_lines("2021-05-01 to 2025-04-30") + """
    review every year from 2022-05-01
      new rent start_rent * RPI[review_month - 2 months] / RPI[2021-03]
      floor 0.5%
      round rent to 100 down
    end
    """

  figures_csv = """
    index,month,value,published
    RPI,2021-03,100,2021-04-15
    RPI,2022-03,110,2022-04-15
    RPI,2023-03,115.5,2023-04-15
    RPI,2024-03,126,2024-04-15
    RPI,2021-03,105,2023-04-20
    RPI,2021-03,105.0,2023-06-15
    """

  stdout = """
    Term: 2021-05-01 to 2025-04-30
    Starting rent: 10,000.00 per year, payable yearly in advance

    Review 1 on 2022-05-01
      Figure      RPI for 2022-03 = 110, published 2022-04-15
      Figure      RPI for 2021-03 = 100, published 2021-04-15
      Rent asked  start_rent * RPI[review_month - 2 months] / RPI[2021-03] = 11,000.00
      Change      10% on 10,000.00
      Floor       0.5%, not needed
      Applied     10%, so 10,000.00 x 110% = 11,000.00
      New rent    11,000.00 per year, rounded to 100 down

    Review 2 on 2023-05-01
      Figure      RPI for 2023-03 = 115.5, published 2023-04-15
      Figure      RPI for 2021-03 = 105, published 2023-04-20, revised from 100
      Rent asked  start_rent * RPI[review_month - 2 months] / RPI[2021-03] = 11,000.00
      Change      0% on 11,000.00
      Floor       0.5%, so the change is raised to it
      Applied     0.5%, so 11,000.00 x 100.5% = 11,055.00
      New rent    11,000.00 per year, rounded to 100 down
      Warning     rounding takes the rent 55.00 below its floor
      Warning     RPI for 2021-03 is now 105, but the review on 2022-05-01 used 100

    Review 3 on 2024-05-01
      Figure      RPI for 2024-03 = 126, published 2024-04-15
      Figure      RPI for 2021-03 = 105, published 2023-06-15, revised from 105
      Rent asked  start_rent * RPI[review_month - 2 months] / RPI[2021-03] = 12,000.00
      Change      9.090909…% on 11,000.00
      Floor       0.5%, not needed
      Applied     9.090909…%, so 11,000.00 x 109.090909…% = 12,000.00
      New rent    12,000.00 per year, rounded to 100 down

    Payments, each rounded to 0.01 half up
      Due         From        To               Rent     Amount  Part period
      2021-05-01  2021-05-01  2022-04-30  10,000.00  10,000.00
      2022-05-01  2022-05-01  2023-04-30  11,000.00  11,000.00
      2023-05-01  2023-05-01  2024-04-30  11,000.00  11,000.00
      2024-05-01  2024-05-01  2025-04-30  12,000.00  12,000.00
      Total                                          44,000.00

    """

  expect run_lease(source, figures_csv) == CommandResult { stdout }
}

test "each changed figure is warned of, past a review that didn't use it" with scenarios {
  source = opening_lines("2021-05-01 to 2025-04-30") + """
    review on 2022-05-01, 2024-05-01
      new rent start_rent * RPI[2022-03] / RPI[2021-03]
      round rent to 0.01 half up
    end
    review on 2023-05-01
      change 0%
      round rent to 0.01 half up
    end
    """

  figures_csv = """
    index,month,value,published
    RPI,2021-03,100,2021-04-15
    RPI,2022-03,110,2022-04-15
    RPI,2021-03,102,2022-06-15
    RPI,2022-03,113.322,2022-06-15
    """

  stdout = """
    Term: 2021-05-01 to 2025-04-30
    Starting rent: 10,000.00 per year, payable yearly in advance

    Review 1 on 2022-05-01
      Figure      RPI for 2022-03 = 110, published 2022-04-15
      Figure      RPI for 2021-03 = 100, published 2021-04-15
      Rent asked  start_rent * RPI[2022-03] / RPI[2021-03] = 11,000.00
      Change      10% on 10,000.00
      Applied     10%, so 10,000.00 x 110% = 11,000.00
      New rent    11,000.00 per year, rounded to 0.01 half up

    Review 2 on 2023-05-01
      Change    0%
      Applied   0%, so 11,000.00 x 100% = 11,000.00
      New rent  11,000.00 per year, rounded to 0.01 half up

    Review 3 on 2024-05-01
      Figure      RPI for 2022-03 = 113.322, published 2022-06-15, revised from 110
      Figure      RPI for 2021-03 = 102, published 2022-06-15, revised from 100
      Rent asked  start_rent * RPI[2022-03] / RPI[2021-03] = 11,110.00
      Change      1% on 11,000.00
      Applied     1%, so 11,000.00 x 101% = 11,110.00
      New rent    11,110.00 per year, rounded to 0.01 half up
      Warning     RPI for 2022-03 is now 113.322, but the review on 2022-05-01 used 110
      Warning     RPI for 2021-03 is now 102, but the review on 2022-05-01 used 100

    Payments, each rounded to 0.01 half up
      Due         From        To               Rent     Amount  Part period
      2021-05-01  2021-05-01  2022-04-30  10,000.00  10,000.00
      2022-05-01  2022-05-01  2023-04-30  11,000.00  11,000.00
      2023-05-01  2023-05-01  2024-04-30  11,000.00  11,000.00
      2024-05-01  2024-05-01  2025-04-30  11,110.00  11,110.00
      Total                                          43,110.00

    """

  expect run_lease(source, figures_csv) == CommandResult { stdout }
}

test "an estimate that changes between reviews isn't warned of" with scenarios {
  source = rpi_lease_until(2025)
  figures_csv = """
    index,month,value,published
    RPI,2021-03,100,2021-04-15
    RPI,2022-03,110,2022-04-15
    RPI,2022-03,108,2023-06-15
    """

  stdout = """
    Term: 2021-05-01 to 2025-04-30
    Starting rent: 10,000.00 per year, payable yearly in advance
    Assumed: RPI changes after 2022-03 by 10% a year

    Review 1 on 2022-05-01
      Figure    RPI for 2021-03 = 100, published 2021-04-15
      Figure    RPI for 2022-03 = 110, published 2022-04-15
      Change    growth(from RPI[previous_month - 2 months] to RPI[review_month - 2 months]) = 10%
      Applied   10%, so 10,000.00 x 110% = 11,000.00
      New rent  11,000.00 per year, rounded to 0.01 half up

    Review 2 on 2023-05-01, forecast
      Figure    RPI for 2022-03 = 110, published 2022-04-15
      Estimate  RPI for 2023-03 = 121, from 110 for 2022-03, expected 2023-04-15
      Change    growth(from RPI[previous_month - 2 months] to RPI[review_month - 2 months]) = 10%
      Applied   10%, so 11,000.00 x 110% = 12,100.00
      New rent  12,100.00 per year, rounded to 0.01 half up

    Review 3 on 2024-05-01, forecast
      Estimate  RPI for 2023-03 = 118.8, from 108 for 2022-03, expected 2023-04-15
      Estimate  RPI for 2024-03 = 130.68, from 108 for 2022-03, expected 2024-04-15
      Change    growth(from RPI[previous_month - 2 months] to RPI[review_month - 2 months]) = 10%
      Applied   10%, so 12,100.00 x 110% = 13,310.00
      New rent  13,310.00 per year, rounded to 0.01 half up

    Payments, each rounded to 0.01 half up
      Due         From        To               Rent     Amount  Part period
      2021-05-01  2021-05-01  2022-04-30  10,000.00  10,000.00
      2022-05-01  2022-05-01  2023-04-30  11,000.00  11,000.00
      Total                                          21,000.00

    Forecast payments, not to be billed
      Due         From        To               Rent     Amount  Part period
      2023-05-01  2023-05-01  2024-04-30  12,100.00  12,100.00
      2024-05-01  2024-05-01  2025-04-30  13,310.00  13,310.00
      Total                                          25,410.00

    """

  expect run_lease(source, figures_csv, "--assume RPI=10%") == CommandResult { stdout }
}

test "an estimate's starting figure isn't warned of, and doesn't count as a use" with scenarios {
  source = opening_lines("2021-01-01 to 2025-12-31") + """
    review on 2022-01-01, 2025-01-01 new rent 100 * RPI[2020-11] round rent to 1 up end
    review on 2023-01-01, 2024-01-01 new rent 100 * RPI[2021-11] round rent to 1 up end
    """

  figures_csv = """
    index,month,value,published
    RPI,2020-11,100.0000001,2020-12-16
    RPI,2020-11,101,2022-06-01
    RPI,2020-11,100.0000002,2023-06-01
    """

  expect run_lease(source, figures_csv, "--assume RPI=2% --csv").stderr
    == "rent-review: warning for the review on 2025-01-01: RPI for 2020-11 is now 100.000000…, but the review on 2022-01-01 used 100.000000…\n"
}

test "a rejected lease gives its reason, and no warning" with scenarios {
  expect run_lease(rpi_lease_until(2025), revised_between_reviews, "--csv") == rejection(
    "a.lease:6:56: the review on 2024-05-01 needs RPI for 2024-03, which isn't among the figures; add it, or stop earlier with --until, or forecast with --assume"
  )
}
