// Which publication a review uses when a figure has been revised.
import server/scenarios { CommandResult }
import /src/main { rejection, run_lease }
import ./samples { opening_lines, rpi_clause, rpi_lease_until, running_lease }

test "a revision is shown with the value that it replaced" with scenarios {
  figures_csv = """
    index,month,value,published
    RPI,2021-03,300.0,2021-04-21
    RPI,2022-03,321.0,2022-04-13
    RPI,2022-03,321.9,2022-04-27
    """

  stdout = """
    Term: 2021-05-01 to 2023-04-30
    Starting rent: 10,000.00 per year, payable yearly in advance

    Review 1 on 2022-05-01
      Figure    RPI for 2021-03 = 300, published 2021-04-21
      Figure    RPI for 2022-03 = 321.9, published 2022-04-27, revised from 321
      Change    growth(from RPI[previous_month - 2 months] to RPI[review_month - 2 months]) = 7.3%
      Applied   7.3%, so 10,000.00 x 107.3% = 10,730.00
      New rent  10,730.00 per year, rounded to 0.01 half up

    Payments, each rounded to 0.01 half up
      Due         From        To               Rent     Amount  Part period
      2021-05-01  2021-05-01  2022-04-30  10,000.00  10,000.00
      2022-05-01  2022-05-01  2023-04-30  10,730.00  10,730.00
      Total                                          20,730.00

    """

  expect run_lease(rpi_lease_until(2023), figures_csv) == CommandResult { stdout }
}

test "the value replaced is the one published just before, even if it's equal" with scenarios {
  figures_csv = """
    index,month,value,published
    RPI,2021-03,302,2021-06-16
    RPI,2022-03,312.0,2022-04-25
    RPI,2021-03,300,2021-09-15
    RPI,2021-03,298.5,2021-04-21
    RPI,2022-03,312,2022-04-13
    """

  stdout = """
    Term: 2021-05-01 to 2023-04-30
    Starting rent: 10,000.00 per year, payable yearly in advance

    Review 1 on 2022-05-01
      Figure    RPI for 2021-03 = 300, published 2021-09-15, revised from 302
      Figure    RPI for 2022-03 = 312, published 2022-04-25, revised from 312
      Change    growth(from RPI[previous_month - 2 months] to RPI[review_month - 2 months]) = 4%
      Applied   4%, so 10,000.00 x 104% = 10,400.00
      New rent  10,400.00 per year, rounded to 0.01 half up

    Payments, each rounded to 0.01 half up
      Due         From        To               Rent     Amount  Part period
      2021-05-01  2021-05-01  2022-04-30  10,000.00  10,000.00
      2022-05-01  2022-05-01  2023-04-30  10,400.00  10,400.00
      Total                                          20,400.00

    """

  expect run_lease(rpi_lease_until(2023), figures_csv) == CommandResult { stdout }
}

test "revisions feed the cap and the excess, and the CSV keeps its columns" with scenarios {
  source = rpi_lease_until(2024, "cap 5% carry excess forward")
  figures_csv = """
    index,month,value,published
    RPI,2021-03,100,2021-04-21
    RPI,2022-03,108,2022-04-20
    RPI,2022-03,104,2022-04-13
    CPI,2022-03,150,2022-04-28
    RPI,2023-03,112,2023-04-12
    RPI,2023-03,109.08,2023-04-26
    """

  stdout = """
    due,from,to,days,days_in_period,rent,amount
    2021-05-01,2021-05-01,2022-04-30,365,365,10000.00,10000.00
    2022-05-01,2022-05-01,2023-04-30,365,365,10500.00,10500.00
    2023-05-01,2023-05-01,2024-04-30,366,366,10920.00,10920.00

    """

  expect run_lease(source, figures_csv, "--csv") == CommandResult { stdout }
}

test "a revision on the review's day counts, and one on the next day doesn't" with scenarios {
  source = opening_lines("2021-05-01 to 2023-04-30") + rpi_clause("on 2022-05-01")
  figures_csv = """
    index,month,value,published
    RPI,2022-03,54,2022-05-02
    RPI,2022-03,108,2022-05-01
    RPI,2022-03,110,2022-04-15
    RPI,2021-03,100,2021-04-15
    """

  stdout = """
    due,from,to,days,days_in_period,rent,amount
    2021-05-01,2021-05-01,2022-04-30,365,365,10000.00,10000.00
    2022-05-01,2022-05-01,2023-04-30,365,365,10800.00,10800.00

    """

  expect run_lease(source, figures_csv, "--csv") == CommandResult { stdout }
}

test "a revision is used only by the reviews on or after its date" with scenarios {
  figures_csv = """
    index,month,value,published
    RPI,2023-03,300,2023-04-19
    RPI,2024-03,309,2024-04-17
    RPI,2024-03,310,2024-05-02
    RPI,2024-03,320,2026-05-01
    """

  shown = run_lease(running_lease, figures_csv, "--assume RPI=2% --until 2026-05-01").stdout
  expect shown.lines().filter(line => line.contains("RPI for") or line.contains("New rent")) == [
    "  Figure    RPI for 2023-03 = 300, published 2023-04-19",
    "  Figure    RPI for 2024-03 = 309, published 2024-04-17",
    "  New rent  49,440.00 per year, rounded to 1 half up",
    "  Figure    RPI for 2024-03 = 310, published 2024-05-02, revised from 309",
    "  Estimate  RPI for 2025-03 = 316.2, from 310 for 2024-03, expected 2025-04-17",
    "  New rent  50,429.00 per year, rounded to 1 half up",
    "  Warning   RPI for 2024-03 is now 310, but the review on 2024-05-01 used 309",
    "  Estimate  RPI for 2025-03 = 326.4, from 320 for 2024-03, expected 2025-04-17",
    "  Estimate  RPI for 2026-03 = 332.928, from 320 for 2024-03, expected 2026-04-17",
    "  New rent  51,438.00 per year, rounded to 1 half up",
  ]
}

test "an estimate starts from a revision, and is expected by the first publication" with scenarios {
  source = opening_lines("2021-05-01 to 2024-04-30") + """
    review on 2023-04-20
      change growth(from RPI[2022-03] to RPI[2023-03])
      round rent to 0.01 half up
    end
    """

  figures_csv = """
    index,month,value,published
    RPI,2022-03,200,2022-04-13
    RPI,2022-03,205,2022-05-18
    RPI,2022-02,198,2022-03-16
    RPI,2022-02,199,2022-06-15
    """

  stdout = """
    Term: 2021-05-01 to 2024-04-30
    Starting rent: 10,000.00 per year, payable yearly in advance
    Assumed: RPI changes after 2022-03 by 4% a year

    Review 1 on 2023-04-20, forecast
      Figure    RPI for 2022-03 = 205, published 2022-05-18, revised from 200
      Estimate  RPI for 2023-03 = 213.2, from 205 for 2022-03, expected 2023-04-13
      Change    growth(from RPI[2022-03] to RPI[2023-03]) = 4%
      Applied   4%, so 10,000.00 x 104% = 10,400.00
      New rent  10,400.00 per year, rounded to 0.01 half up

    Payments, each rounded to 0.01 half up
      Due         From        To               Rent     Amount  Part period
      2021-05-01  2021-05-01  2022-04-30  10,000.00  10,000.00
      2022-05-01  2022-05-01  2023-04-19  10,000.00   9,698.63  10,000.00 x 354/365 days
      Total                                          19,698.63

    Forecast payments, not to be billed
      Due         From        To               Rent     Amount  Part period
      2023-04-20  2023-04-20  2023-04-30  10,400.00     313.42  10,400.00 x 11/365 days
      2023-05-01  2023-05-01  2024-04-30  10,400.00  10,400.00
      Total                                          10,713.42

    """

  expect run_lease(source, figures_csv, "--assume RPI=4%") == CommandResult { stdout }
}

test "a repeated publication is refused at its second row" with scenarios {
  figures_csv = """
    index,month,value,published
    RPI,2021-03,300,2021-04-21
    RPI,2022-03,321,2022-04-13
    RPI,2022-03,321.9,2022-04-27
    RPI,2022-03,321,2022-04-13
    """

  expect run_lease(rpi_lease_until(2023), figures_csv)
    == rejection("f.csv:5: RPI for 2022-03 is given twice with the publication date 2022-04-13")
}

test "a row is checked even if a revision replaces it" with scenarios {
  figures_csv = """
    index,month,value,published
    RPI,2021-03,300,2021-04-21
    RPI,2022-03,321.9,2022-04-27
    RPI,2022-03,0,2022-04-13
    """

  expect run_lease(rpi_lease_until(2023), figures_csv) == rejection(
    "f.csv:4: in the value column, expected a number above zero such as 290.6, but found '0'"
  )
}

test "a revision under a mistyped name is refused, and not ignored" with scenarios {
  name = each("rpi", "RPI\u{a0}")
  figures_csv = """
    index,month,value,published
    RPI,2021-03,100,2021-04-15
    RPI,2022-03,110,2022-04-15
    {name},2022-03,108,2022-04-25
    """

  expect run_lease(rpi_lease_until(2023), figures_csv) == rejection(
    "f.csv:4: the index '{name}' differs from the earlier 'RPI' only in capitals, spaces or no-break spaces"
  )
}
