// These tests run the real main on a simulated machine.
import server/scenarios { CommandResult, run_command, start_command, write_file }

// Runs the scene on a machine that has this lease in a.lease, and these figures in f.csv.
fn with_files(source: Str, figures_csv: Str, scene: fn()) {
  files: [(Str, [u8])] = [("a.lease", source.bytes), ("f.csv", figures_csv.bytes)]
  scenarios.run(main, autostart: false, files: files, scene)
}

// Runs one command on this lease and these figures.
fn run_lease(source: Str, figures_csv: Str, options: Str = "") -> CommandResult {
  var ended: CommandResult? = none
  with_files(source, figures_csv, () => { ended = run_command("a.lease f.csv {options}") })
  ended else panic("the scene has run")
}

const no_figures = "index,month,value,published\n"

fn opening_lines(
  term: Str,
  rent: Str = "10,000 per year",
  payable: Str = "yearly in advance",
) -> Text {
  """
    term {term}
    rent {rent}
    payable {payable}
    round payments to 0.01 half up

    """
}

// A clause that changes the rent as RPI has changed since the last review.
fn rpi_clause(dates: Str, limits: Str = "") -> Text {
  """
    review {dates}
      change growth(from RPI[previous_month - 2 months] to RPI[review_month - 2 months]) {limits}
      round rent to 0.01 half up
    end

    """
}

// A lease from May 2021 to that year's April, which follows RPI each May.
fn rpi_lease_until(year: Int, limits: Str = "") -> Text {
  opening_lines("2021-05-01 to {year}-04-30") + rpi_clause("every year from 2022-05-01", limits)
}

fn rejection(message: Str) -> CommandResult {
  CommandResult { exit_code: 1, stderr: "rent-review: {message}\n" }
}

const shop_lease: Str = embed "../examples/shop.lease"
const shop_figures: Str = embed "../examples/figures.csv"
const shop_schedule: Str = embed "../examples/shop.txt"

test "the example's schedule" with scenarios {
  with_files(shop_lease, shop_figures, () => {
    expect run_command("a.lease f.csv") == CommandResult { stdout: shop_schedule }

    write_file("windows.lease", "\u{feff}{shop_lease.replace("\n", "\r\n")}")
    expect run_command("windows.lease f.csv") == CommandResult { stdout: shop_schedule }
  })
}

test "a late figure is named with both dates, and nothing is printed" with scenarios {
  with_files(shop_lease, shop_figures, () => {
    write_file("late.lease", shop_lease.replace("review_month - lag", "review_month - 1 month"))
    expect run_command("late.lease f.csv") == rejection(
      "late.lease:10:60: the review on 2022-05-01 needs RPI for 2022-04, which wasn't published until 2022-05-18"
    )
  })
}

test "a mistake is reported with its file and line" with scenarios {
  with_files(shop_lease, shop_figures, () => {
    write_file("bad.lease", shop_lease.replace("cap 5%", "cap 5"))
    expect run_command("bad.lease f.csv")
      == rejection("bad.lease:13:7: 'cap' needs a percentage, but this is a number")

    write_file("bad.csv", shop_figures.replace("321.0", ""))
    expect run_command("a.lease bad.csv") == rejection(
      "bad.csv:3: in the value column, expected a number above zero such as 290.6, but found ''"
    )
    expect run_command("a.lease") == rejection(
      "a.lease:10:31: the review on 2022-05-01 needs RPI for 2021-03, but there are no figures for RPI"
    )
  })
}

test "--until stops before the reviews whose figures don't exist yet" with scenarios {
  with_files(shop_lease, shop_figures, () => {
    write_file("early.csv", shop_figures.cut_text("RPI,2023").0)
    expect run_command("a.lease early.csv --until 2023-05-01").stderr
      .contains("needs RPI for 2023-03")

    shown = run_command("a.lease early.csv --until 2023-03-25").stdout
    expect shown.contains("\nShown only until 2023-04-30\n") and not shown.contains("Review 2")
    expect shown.ends_with(
      "12,600.00 x 37/91 days\n  Total                                          98,400.00\n"
    )
    expect run_command("a.lease --until 2021-05-01").stdout.contains("Shown only until 2021-06-23")

    expect run_command("a.lease f.csv --until {each("2025-04-30", "9999-12-31")}")
      == CommandResult { stdout: shop_schedule }
    expect run_command("a.lease --until 2021-04-30") == CommandResult {
      exit_code: 2,
      stderr: "rent-review: --until 2021-04-30 is before the term starts on 2021-05-01\n",
    }
  })
}

test "--csv prints just the payments" with scenarios {
  stdout = """
    due,from,to,days,days_in_period,rent,amount
    2021-05-01,2021-05-01,2021-06-23,54,91,48000.00,7120.88
    2021-06-24,2021-06-24,2021-09-28,97,97,48000.00,12000.00

    """

  with_files(shop_lease, shop_figures, () => {
    expect run_command("a.lease --csv --until 2021-07-01") == CommandResult { stdout }
  })
}

// Prices rise by 10% and then stay flat.
const one_rise = """
  index,month,value,published
  RPI,2020-11,100,2020-12-16
  RPI,2021-11,110,2021-12-15
  RPI,2022-11,110,2022-12-14
  RPI,2023-11,110,2023-12-20
  RPI,2024-11,110,2024-12-18
  """

// The first clause carries 6 points into the second, which has these statements.
fn carrying_into(statements: Str) -> Text {
  opening_lines("2021-01-01 to 2025-12-31") + """
    review "Index" on 2022-01-01, 2024-01-01, 2025-01-01
      change growth(from RPI[previous_month - 2 months] to RPI[review_month - 2 months])
      cap 4%
      carry excess forward
      round rent to 0.01 half up
    end
    review "Catch up" on 2023-01-01
      {statements}
      round rent to 0.01 half up
    end
    """
}

const catch_up = "new rent start_rent * RPI[review_month - 2 months] / RPI[2020-11]"

// Gives the last column of the CSV.
fn amounts(options: Str = "") -> Text {
  ended = run_command("a.lease f.csv --csv {options}")
  expect ended.exit_code == 0 and ended.stderr == ""
  ended.stdout.lines()[1..].filter_map(row => row.cut_last(',').1).join(" ")
}

test "a new rent that meets a balance must say what becomes of it" with scenarios {
  with_files(carrying_into(catch_up), one_rise, () => {
    expect run_command("a.lease f.csv --csv") == rejection(
      "a.lease:11:1: the review on 2023-01-01 sets a new rent while 6% of excess is carried; add 'clear excess' to drop it, or 'keep excess' to leave it for later reviews"
    )
    expect amounts("--until 2022-12-31") == "10000.00 10400.00"
  })
}

test "'clear excess' lets a rent catch up, and then stay flat" with scenarios {
  with_files(carrying_into("{catch_up} clear excess"), one_rise, () => {
    expect amounts() == "10000.00 10400.00 11000.00 11000.00 11000.00"
    expect run_command("a.lease f.csv").stdout.contains("""
        Change      5.769230…% on 10,400.00
        Excess      6% brought forward, 6% cleared, 0% carried forward
        Applied     5.769230…%, so 10,400.00 x 105.769230…% = 11,000.00
        New rent    11,000.00 per year, rounded to 0.01 half up

      Review 3 on 2024-01-01 (Index)
      """)
  })
}

test "'keep excess' takes the balance past a fixed step" with scenarios {
  with_files(carrying_into("new rent rent + 500 keep excess"), one_rise, () => {
    expect amounts() == "10000.00 10400.00 10900.00 11336.00 11562.72"
    expect run_command("a.lease f.csv").stdout
      .contains("Excess      6% brought forward, 0% used, 6% carried forward")
  })
}

test "a second statement about excess is rejected at its place" with scenarios {
  source = carrying_into("{catch_up} keep excess").replace("forward", "forward\n  clear excess")
  expect run_lease(source, one_rise)
    == rejection("a.lease:9:3: this review already has 'carry excess forward'")
}

test "a change can clear excess too, and uses none of it" with scenarios {
  source = opening_lines("2021-01-01 to 2025-12-31") + """
    let clear = 10%
    let keep = 1%
    review on 2022-01-01, 2025-01-01
      change if review_number = 1 then clear else keep
      cap 4% carry excess forward round rent to 0.01 half up
    end
    review on 2023-01-01 change keep clear excess cap 4% round rent to 0.01 half up end
    review on 2024-01-01 new rent 12,000 round rent to 0.01 half up end
    """

  with_files(source, no_figures, () => {
    expect amounts() == "10000.00 10400.00 10504.00 12000.00 12120.00"
  })
}

test "the working warns when rounding takes a rent past a limit" with scenarios {
  source = opening_lines("2021-01-01 to 2024-12-31", rent: "10,040 per year") + """
    review on 2022-01-01, 2023-01-01
      change if review_number = 1 then 0.05% else 10%
      floor 0% cap 3.5% round rent to 100 half up
    end
    review on 2024-01-01 change 10% cap 3.3333% round rent to 0.01 up end
    """

  with_files(source, no_figures, () => {
    expect amounts() == "10040.00 10000.00 10400.00 10746.67"

    ended = run_command("a.lease")
    expect ended.exit_code == 0 and ended.stderr == ""
    expect ended.stdout.contains("""
        Applied    0.05%, so 10,040.00 x 100.05% = 10,045.02
        New rent   10,000.00 per year, rounded to 100 half up
        Warning    rounding takes the rent 40.00 below its floor

      Review 2 on 2023-01-01
        Condition  review_number = 1: no
        Change     if review_number = 1 then 0.05% else 10% = 10%
        Floor      0%, not needed
        Cap        3.5%, exceeded by 6.5%
        Applied    3.5%, so 10,000.00 x 103.5% = 10,350.00
        New rent   10,400.00 per year, rounded to 100 half up
        Warning    rounding takes the rent 50.00 above its cap

      Review 3 on 2024-01-01
        Change    10%
        Cap       3.3333%, exceeded by 6.6667%
        Applied   3.3333%, so 10,400.00 x 103.3333% = 10,746.6632
        New rent  10,746.67 per year, rounded to 0.01 up

      Payments, each rounded to 0.01 half up
      """)
  })
}

test "a clause that keeps squaring the rent is rejected" with scenarios {
  source = opening_lines("2021-01-01 to 2060-12-31") + """
    review every year from 2022-01-01
      change growth(from start_rent to rent) + 3%
      round rent to 0.01 half up
    end
    """

  with_files(source, no_figures, () => {
    expect run_command("a.lease --until 2033-12-31").exit_code == 0
    expect run_command("a.lease {each("--until 2034-01-01", "")}") == rejection(
      "a.lease:5:1: the review on 2034-01-01 gives a rent with more than 100 digits before the point"
    )
  })
}

test "a wrong command line or an unreadable file" with scenarios {
  with_files(shop_lease, shop_figures, () => {
    expect run_command("a.lease x")
      == CommandResult { exit_code: 2, stderr: "rent-review: \"x\": no such file or folder\n" }
    expect run_command("").exit_code == 2
    expect run_command("--help").stdout.contains("usage")
  })
}

test "a reader that goes away ends the tool with 141" with scenarios {
  with_files(shop_lease, shop_figures, () => {
    process = start_command("a.lease f.csv")
    process.close_output()
    expect process.wait_for_exit(1m) == 141
  })
}

const running_lease = "lease \"Unit 4\"\n"
  + opening_lines(
    "2023-05-01 to 2028-04-30",
    rent: "48,000 per year",
    payable: "yearly in advance from 1 January",
  )
  + """
    review "Clause 5.2" every year from 2024-05-01
      change growth(from RPI[previous_month - 2 months] to RPI[review_month - 2 months])
      floor 1%
      cap 5%
      carry excess forward
      round rent to 1 half up
    end
    """

const to_march_2024 = """
  index,month,value,published
  RPI,2024-03,327.0,2024-04-17
  RPI,2023-03,300.0,2023-04-19
  """

test "--assume forecasts a running lease, and carries its excess into the forecast" with scenarios {
  stdout = """
    Unit 4
    Term: 2023-05-01 to 2028-04-30
    Starting rent: 48,000.00 per year, payable yearly in advance
    Assumed: RPI changes after 2024-03 by 4%, then 3% a year

    Review 1 on 2024-05-01 (Clause 5.2)
      Figure    RPI for 2023-03 = 300, published 2023-04-19
      Figure    RPI for 2024-03 = 327, published 2024-04-17
      Change    growth(from RPI[previous_month - 2 months] to RPI[review_month - 2 months]) = 9%
      Floor     1%, not needed
      Cap       5%, exceeded by 4%
      Excess    0% brought forward, 4% added, 4% carried forward
      Applied   5%, so 48,000.00 x 105% = 50,400.00
      New rent  50,400.00 per year, rounded to 1 half up

    Review 2 on 2025-05-01 (Clause 5.2), forecast
      Figure    RPI for 2024-03 = 327, published 2024-04-17
      Estimate  RPI for 2025-03 = 340.08, from 327 for 2024-03, expected 2025-04-17
      Change    growth(from RPI[previous_month - 2 months] to RPI[review_month - 2 months]) = 4%
      Floor     1%, not needed
      Cap       5%, with 1% of room under it
      Excess    4% brought forward, 1% used, 3% carried forward
      Applied   4% + 1% = 5%, so 50,400.00 x 105% = 52,920.00
      New rent  52,920.00 per year, rounded to 1 half up

    Review 3 on 2026-05-01 (Clause 5.2), forecast
      Estimate  RPI for 2025-03 = 340.08, from 327 for 2024-03, expected 2025-04-17
      Estimate  RPI for 2026-03 = 350.2824, from 327 for 2024-03, expected 2026-04-17
      Change    growth(from RPI[previous_month - 2 months] to RPI[review_month - 2 months]) = 3%
      Floor     1%, not needed
      Cap       5%, with 2% of room under it
      Excess    3% brought forward, 2% used, 1% carried forward
      Applied   3% + 2% = 5%, so 52,920.00 x 105% = 55,566.00
      New rent  55,566.00 per year, rounded to 1 half up

    Review 4 on 2027-05-01 (Clause 5.2), forecast
      Estimate  RPI for 2026-03 = 350.2824, from 327 for 2024-03, expected 2026-04-17
      Estimate  RPI for 2027-03 = 360.790872, from 327 for 2024-03, expected 2027-04-17
      Change    growth(from RPI[previous_month - 2 months] to RPI[review_month - 2 months]) = 3%
      Floor     1%, not needed
      Cap       5%, with 2% of room under it
      Excess    1% brought forward, 1% used, 0% carried forward
      Applied   3% + 1% = 4%, so 55,566.00 x 104% = 57,788.64
      New rent  57,789.00 per year, rounded to 1 half up

    Payments, each rounded to 0.01 half up
      Due         From        To               Rent     Amount  Part period
      2023-05-01  2023-05-01  2023-12-31  48,000.00  32,219.18  48,000.00 x 245/365 days
      2024-01-01  2024-01-01  2024-04-30  48,000.00  15,868.85  48,000.00 x 121/366 days
      2024-05-01  2024-05-01  2024-12-31  50,400.00  33,737.70  50,400.00 x 245/366 days
      2025-01-01  2025-01-01  2025-04-30  50,400.00  16,569.86  50,400.00 x 120/365 days
      Total                                          98,395.59

    Forecast payments, not to be billed
      Due         From        To               Rent      Amount  Part period
      2025-05-01  2025-05-01  2025-12-31  52,920.00   35,521.64  52,920.00 x 245/365 days
      2026-01-01  2026-01-01  2026-04-30  52,920.00   17,398.36  52,920.00 x 120/365 days
      2026-05-01  2026-05-01  2026-12-31  55,566.00   37,297.73  55,566.00 x 245/365 days
      2027-01-01  2027-01-01  2027-04-30  55,566.00   18,268.27  55,566.00 x 120/365 days
      2027-05-01  2027-05-01  2027-12-31  57,789.00   38,789.88  57,789.00 x 245/365 days
      2028-01-01  2028-01-01  2028-04-30  57,789.00   19,105.11  57,789.00 x 121/366 days
      Total                                          166,380.99

    """

  expect run_lease(running_lease, to_march_2024, "--assume RPI=4%,3%") == CommandResult { stdout }
}

test "with --assume, the CSV gives each payment's status" with scenarios {
  source = opening_lines(
    "2024-01-15 to 2026-01-14",
    rent: "12,000 per year",
    payable: "half yearly in arrears",
  ) + """
    review on 2025-05-15
      new rent start_rent * RPI[2025-04] / RPI[2024-01]
      round rent to 0.01 half up
    end
    review on 2025-10-15
      change growth(from "CPI-U"[2024-02] to "CPI-U"[2025-08])
      round rent to 0.01 half up
    end
    """

  figures_csv = """
    index,month,value,published
    RPI,2024-01,200,2024-02-15
    CPI-U,2024-02,100,2024-03-12
    """

  stdout = """
    due,from,to,days,days_in_period,rent,amount,status
    2024-07-14,2024-01-15,2024-07-14,182,182,12000.00,6000.00,firm
    2025-01-14,2024-07-15,2025-01-14,184,184,12000.00,6000.00,firm
    2025-07-14,2025-01-15,2025-05-14,120,181,12000.00,3977.90,firm
    2025-07-14,2025-05-15,2025-07-14,61,181,12910.80,2175.58,forecast
    2026-01-14,2025-07-15,2025-10-14,92,184,12910.80,3227.70,forecast
    2026-01-14,2025-10-15,2026-01-14,92,184,12781.69,3195.42,forecast

    """

  expect run_lease(source, figures_csv, "--assume RPI=6% --assume CPI-U=0%,-2% --csv")
    == CommandResult { stdout }
}

test "a forecast has caps and warnings, and goes on through a review that uses no index"
    with scenarios {
  source = opening_lines("2024-01-01 to 2028-12-31") + """
    review on 2027-01-01
      new rent start_rent * CPI[review_month - 3 months] / CPI[2023-10]
      cap 7.5%
      round rent to 100 up
    end
    review on 2028-01-01
      new rent 12,000
      round rent to 1 up
    end
    """

  figures_csv = """
    index,month,value,published
    CPI,2023-10,132.0,2023-11-15
    """

  stdout = """
    Term: 2024-01-01 to 2028-12-31
    Starting rent: 10,000.00 per year, payable yearly in advance
    Assumed: CPI changes after 2023-10 by 2.55% a year

    Review 1 on 2027-01-01, forecast
      Estimate    CPI for 2026-10 = 142.357687…, from 132 for 2023-10, expected 2026-11-15
      Figure      CPI for 2023-10 = 132, published 2023-11-15
      Rent asked  start_rent * CPI[review_month - 3 months] / CPI[2023-10] = 10,784.673313…
      Change      7.846733…% on 10,000.00
      Cap         7.5%, exceeded by 0.346733…%
      Applied     7.5%, so 10,000.00 x 107.5% = 10,750.00
      New rent    10,800.00 per year, rounded to 100 up
      Warning     rounding takes the rent 50.00 above its cap

    Review 2 on 2028-01-01, forecast
      Rent asked  12,000 = 12,000.00
      Change      11.111111…% on 10,800.00
      Applied     11.111111…%, so 10,800.00 x 111.111111…% = 12,000.00
      New rent    12,000.00 per year, rounded to 1 up

    Payments, each rounded to 0.01 half up
      Due         From        To               Rent     Amount  Part period
      2024-01-01  2024-01-01  2024-12-31  10,000.00  10,000.00
      2025-01-01  2025-01-01  2025-12-31  10,000.00  10,000.00
      2026-01-01  2026-01-01  2026-12-31  10,000.00  10,000.00
      Total                                          30,000.00

    Forecast payments, not to be billed
      Due         From        To               Rent     Amount  Part period
      2027-01-01  2027-01-01  2027-12-31  10,800.00  10,800.00
      2028-01-01  2028-01-01  2028-12-31  12,000.00  12,000.00
      Total                                          22,800.00

    """

  expect run_lease(source, figures_csv, "--assume CPI=2.55%") == CommandResult { stdout }
}

test "assumptions are listed even if no review reaches an estimate" with scenarios {
  source = opening_lines("2024-01-01 to 2027-12-31") + """
    review every year from 2025-01-01
      change if review_number = 1 then 2% else growth(from RPI[previous_month - 3 months] to RPI[review_month - 3 months])
      round rent to 1 half up
    end
    """

  figures_csv = """
    index,month,value,published
    RPI,2023-10,300,2023-11-15
    CPI,2023-11,130,2023-12-20
    """

  stdout = """
    Term: 2024-01-01 to 2027-12-31
    Starting rent: 10,000.00 per year, payable yearly in advance
    Shown only until 2025-12-31
    Assumed: RPI changes after 2023-10 by 3% a year
    Assumed: CPI changes after 2023-11 by 4%, then 0%, then -0.5% a year

    Review 1 on 2025-01-01
      Condition  review_number = 1: yes
      Change     if review_number = 1 then 2% else growth(from RPI[previous_month - 3 months] to RPI[review_month - 3 months]) = 2%
      Applied    2%, so 10,000.00 x 102% = 10,200.00
      New rent   10,200.00 per year, rounded to 1 half up

    Payments, each rounded to 0.01 half up
      Due         From        To               Rent     Amount  Part period
      2024-01-01  2024-01-01  2024-12-31  10,000.00  10,000.00
      2025-01-01  2025-01-01  2025-12-31  10,200.00  10,200.00
      Total                                          20,200.00

    """

  expect run_lease(
    source,
    figures_csv,
    "--assume RPI=3% --assume CPI=4%,0%,-0.5% --until 2025-12-31",
  ) == CommandResult { stdout }
}

test "an estimate that's expected after its review is named with both dates" with scenarios {
  source = opening_lines("2023-02-28 to 2025-02-27") + """
    review on 2024-02-28
      change growth(from CPI[2023-01] to CPI[2024-01])
      round rent to 1 half up
    end
    """

  figures_csv = """
    index,month,value,published
    CPI,2023-01,120,2023-02-28
    CPI,2023-12,125,2024-01-31
    """

  expect run_lease(source, figures_csv, "--assume CPI=3%") == rejection(
    "a.lease:6:38: the review on 2024-02-28 needs CPI for 2024-01, which isn't expected until 2024-02-29"
  )
}

test "--assume doesn't fill a gap, or replace a late figure" with scenarios {
  (row, reason) = each(
    ("2024-04,328.0,2024-05-22", "isn't among the figures; add it, or stop earlier with --until"),
    ("2024-03,327.0,2024-05-02", "wasn't published until 2024-05-02"),
  )

  expect run_lease(
    running_lease,
    to_march_2024.replace("2024-03,327.0,2024-04-17", row),
    "--assume RPI=3%",
  ) == rejection("a.lease:7:56: the review on 2024-05-01 needs RPI for 2024-03, which {reason}")
}

test "a wrong --assume is quoted" with scenarios {
  (values, message) = each(
    ("RIP=3%", "needs a figure to start from, but there are none for 'RIP'"),
    ("RPI=3", "'RPI=3': expected a rate such as 2.5%, but found '3'"),
    ("RPI=-100%", "'RPI=-100%': a rate must be above -100%, but found '-100%'"),
    ("RPI=3% --assume RPI=4%", "'RPI=4%': 'RPI' is given twice"),
  )

  expected = CommandResult { exit_code: 2, stderr: "rent-review: --assume {message}\n" }
  expect run_lease(running_lease, to_march_2024, "--assume {values}") == expected
}

test "--assume needs a figures file, and adds the status even if all is firm" with scenarios {
  with_files(shop_lease, shop_figures, () => {
    expect run_command("a.lease --assume RPI=3%").exit_code == 2
    expect run_command("a.lease f.csv --assume RPI=3% --csv --until 2021-05-01").stdout
      == "due,from,to,days,days_in_period,rent,amount,status\n2021-05-01,2021-05-01,2021-06-23,54,91,48000.00,7120.88,firm\n"
  })
}

test "a revision is shown with the value that it replaced" with scenarios {
  figures_csv = """
    index,month,value,published
    RPI,2021-03,300.0,2021-04-21
    RPI,2022-03,321.0,2022-04-13
    RPI,2022-03,321.9,2022-04-27
    """

  stdout = """
    Term: 2021-05-01 to 2023-04-30
    Starting rent: 10,000.00 per year, payable yearly in advance

    Review 1 on 2022-05-01
      Figure    RPI for 2021-03 = 300, published 2021-04-21
      Figure    RPI for 2022-03 = 321.9, published 2022-04-27, revised from 321
      Change    growth(from RPI[previous_month - 2 months] to RPI[review_month - 2 months]) = 7.3%
      Applied   7.3%, so 10,000.00 x 107.3% = 10,730.00
      New rent  10,730.00 per year, rounded to 0.01 half up

    Payments, each rounded to 0.01 half up
      Due         From        To               Rent     Amount  Part period
      2021-05-01  2021-05-01  2022-04-30  10,000.00  10,000.00
      2022-05-01  2022-05-01  2023-04-30  10,730.00  10,730.00
      Total                                          20,730.00

    """

  expect run_lease(rpi_lease_until(2023), figures_csv) == CommandResult { stdout }
}

test "the value replaced is the one published just before, even if it's equal" with scenarios {
  figures_csv = """
    index,month,value,published
    RPI,2021-03,302,2021-06-16
    RPI,2022-03,312.0,2022-04-25
    RPI,2021-03,300,2021-09-15
    RPI,2021-03,298.5,2021-04-21
    RPI,2022-03,312,2022-04-13
    """

  stdout = """
    Term: 2021-05-01 to 2023-04-30
    Starting rent: 10,000.00 per year, payable yearly in advance

    Review 1 on 2022-05-01
      Figure    RPI for 2021-03 = 300, published 2021-09-15, revised from 302
      Figure    RPI for 2022-03 = 312, published 2022-04-25, revised from 312
      Change    growth(from RPI[previous_month - 2 months] to RPI[review_month - 2 months]) = 4%
      Applied   4%, so 10,000.00 x 104% = 10,400.00
      New rent  10,400.00 per year, rounded to 0.01 half up

    Payments, each rounded to 0.01 half up
      Due         From        To               Rent     Amount  Part period
      2021-05-01  2021-05-01  2022-04-30  10,000.00  10,000.00
      2022-05-01  2022-05-01  2023-04-30  10,400.00  10,400.00
      Total                                          20,400.00

    """

  expect run_lease(rpi_lease_until(2023), figures_csv) == CommandResult { stdout }
}

test "revisions feed the cap and the excess, and the CSV keeps its columns" with scenarios {
  source = rpi_lease_until(2024, "cap 5% carry excess forward")
  figures_csv = """
    index,month,value,published
    RPI,2021-03,100,2021-04-21
    RPI,2022-03,108,2022-04-20
    RPI,2022-03,104,2022-04-13
    CPI,2022-03,150,2022-04-28
    RPI,2023-03,112,2023-04-12
    RPI,2023-03,109.08,2023-04-26
    """

  stdout = """
    due,from,to,days,days_in_period,rent,amount
    2021-05-01,2021-05-01,2022-04-30,365,365,10000.00,10000.00
    2022-05-01,2022-05-01,2023-04-30,365,365,10500.00,10500.00
    2023-05-01,2023-05-01,2024-04-30,366,366,10920.00,10920.00

    """

  expect run_lease(source, figures_csv, "--csv") == CommandResult { stdout }
}

test "a repeated publication is refused at its second row" with scenarios {
  figures_csv = """
    index,month,value,published
    RPI,2021-03,300,2021-04-21
    RPI,2022-03,321,2022-04-13
    RPI,2022-03,321.9,2022-04-27
    RPI,2022-03,321,2022-04-13
    """

  expect run_lease(rpi_lease_until(2023), figures_csv)
    == rejection("f.csv:5: RPI for 2022-03 is given twice with the publication date 2022-04-13")
}

test "a row is checked even if a revision replaces it" with scenarios {
  figures_csv = """
    index,month,value,published
    RPI,2021-03,300,2021-04-21
    RPI,2022-03,321.9,2022-04-27
    RPI,2022-03,0,2022-04-13
    """

  expect run_lease(rpi_lease_until(2023), figures_csv) == rejection(
    "f.csv:4: in the value column, expected a number above zero such as 290.6, but found '0'"
  )
}

test "an estimate starts from a revision, and is expected by the first publication" with scenarios {
  source = opening_lines("2021-05-01 to 2024-04-30") + """
    review on 2023-04-20
      change growth(from RPI[2022-03] to RPI[2023-03])
      round rent to 0.01 half up
    end
    """

  figures_csv = """
    index,month,value,published
    RPI,2022-03,200,2022-04-13
    RPI,2022-03,205,2022-05-18
    RPI,2022-02,198,2022-03-16
    RPI,2022-02,199,2022-06-15
    """

  stdout = """
    Term: 2021-05-01 to 2024-04-30
    Starting rent: 10,000.00 per year, payable yearly in advance
    Assumed: RPI changes after 2022-03 by 4% a year

    Review 1 on 2023-04-20, forecast
      Figure    RPI for 2022-03 = 205, published 2022-05-18, revised from 200
      Estimate  RPI for 2023-03 = 213.2, from 205 for 2022-03, expected 2023-04-13
      Change    growth(from RPI[2022-03] to RPI[2023-03]) = 4%
      Applied   4%, so 10,000.00 x 104% = 10,400.00
      New rent  10,400.00 per year, rounded to 0.01 half up

    Payments, each rounded to 0.01 half up
      Due         From        To               Rent     Amount  Part period
      2021-05-01  2021-05-01  2022-04-30  10,000.00  10,000.00
      2022-05-01  2022-05-01  2023-04-19  10,000.00   9,698.63  10,000.00 x 354/365 days
      Total                                          19,698.63

    Forecast payments, not to be billed
      Due         From        To               Rent     Amount  Part period
      2023-04-20  2023-04-20  2023-04-30  10,400.00     313.42  10,400.00 x 11/365 days
      2023-05-01  2023-05-01  2024-04-30  10,400.00  10,400.00
      Total                                          10,713.42

    """

  expect run_lease(source, figures_csv, "--assume RPI=4%") == CommandResult { stdout }
}

test "a revision is used only by the reviews on or after its date" with scenarios {
  figures_csv = """
    index,month,value,published
    RPI,2023-03,300,2023-04-19
    RPI,2024-03,309,2024-04-17
    RPI,2024-03,310,2024-05-02
    RPI,2024-03,320,2026-05-01
    """

  shown = run_lease(running_lease, figures_csv, "--assume RPI=2% --until 2026-05-01").stdout
  expect shown.lines().filter(line => line.contains("RPI for") or line.contains("New rent")) == [
    "  Figure    RPI for 2023-03 = 300, published 2023-04-19",
    "  Figure    RPI for 2024-03 = 309, published 2024-04-17",
    "  New rent  49,440.00 per year, rounded to 1 half up",
    "  Figure    RPI for 2024-03 = 310, published 2024-05-02, revised from 309",
    "  Estimate  RPI for 2025-03 = 316.2, from 310 for 2024-03, expected 2025-04-17",
    "  New rent  50,429.00 per year, rounded to 1 half up",
    "  Warning   RPI for 2024-03 is now 310, but the review on 2024-05-01 used 309",
    "  Estimate  RPI for 2025-03 = 326.4, from 320 for 2024-03, expected 2025-04-17",
    "  Estimate  RPI for 2026-03 = 332.928, from 320 for 2024-03, expected 2026-04-17",
    "  New rent  51,438.00 per year, rounded to 1 half up",
  ]
}

const revised_between_reviews = """
  index,month,value,published
  RPI,2021-03,100,2021-04-15
  RPI,2022-03,110,2022-04-15
  RPI,2023-03,110,2023-04-15
  RPI,2022-03,108,2022-06-15

  """

test "a review warns if a figure has changed since it was last used" with scenarios {
  stdout = """
    Term: 2021-05-01 to 2024-04-30
    Starting rent: 10,000.00 per year, payable yearly in advance

    Review 1 on 2022-05-01
      Figure    RPI for 2021-03 = 100, published 2021-04-15
      Figure    RPI for 2022-03 = 110, published 2022-04-15
      Change    growth(from RPI[previous_month - 2 months] to RPI[review_month - 2 months]) = 10%
      Applied   10%, so 10,000.00 x 110% = 11,000.00
      New rent  11,000.00 per year, rounded to 0.01 half up

    Review 2 on 2023-05-01
      Figure    RPI for 2022-03 = 108, published 2022-06-15, revised from 110
      Figure    RPI for 2023-03 = 110, published 2023-04-15
      Change    growth(from RPI[previous_month - 2 months] to RPI[review_month - 2 months]) = 1.851851…%
      Applied   1.851851…%, so 11,000.00 x 101.851851…% = 11,203.703703…
      New rent  11,203.70 per year, rounded to 0.01 half up
      Warning   RPI for 2022-03 is now 108, but the review on 2022-05-01 used 110

    Payments, each rounded to 0.01 half up
      Due         From        To               Rent     Amount  Part period
      2021-05-01  2021-05-01  2022-04-30  10,000.00  10,000.00
      2022-05-01  2022-05-01  2023-04-30  11,000.00  11,000.00
      2023-05-01  2023-05-01  2024-04-30  11,203.70  11,203.70
      Total                                          32,203.70

    """

  expect run_lease(rpi_lease_until(2024), revised_between_reviews) == CommandResult { stdout }
}

test "with --csv, a changed figure's warning goes to standard error" with scenarios {
  stdout = """
    due,from,to,days,days_in_period,rent,amount
    2021-05-01,2021-05-01,2022-04-30,365,365,10000.00,10000.00
    2022-05-01,2022-05-01,2023-04-30,365,365,11000.00,11000.00
    2023-05-01,2023-05-01,2024-04-30,366,366,11203.70,11203.70

    """

  expect run_lease(rpi_lease_until(2024), revised_between_reviews, "--csv") == CommandResult {
    stdout,
    stderr: "rent-review: warning for the review on 2023-05-01: RPI for 2022-03 is now 108, but the review on 2022-05-01 used 110\n",
  }
}

test "a changed figure is warned of once, and after the rounding" with scenarios {
  source = opening_lines("2021-05-01 to 2025-04-30") + """
    review every year from 2022-05-01
      new rent start_rent * RPI[review_month - 2 months] / RPI[2021-03]
      floor 0.5%
      round rent to 100 down
    end
    """

  figures_csv = """
    index,month,value,published
    RPI,2021-03,100,2021-04-15
    RPI,2022-03,110,2022-04-15
    RPI,2023-03,115.5,2023-04-15
    RPI,2024-03,126,2024-04-15
    RPI,2021-03,105,2023-04-20
    RPI,2021-03,105.0,2023-06-15
    """

  stdout = """
    Term: 2021-05-01 to 2025-04-30
    Starting rent: 10,000.00 per year, payable yearly in advance

    Review 1 on 2022-05-01
      Figure      RPI for 2022-03 = 110, published 2022-04-15
      Figure      RPI for 2021-03 = 100, published 2021-04-15
      Rent asked  start_rent * RPI[review_month - 2 months] / RPI[2021-03] = 11,000.00
      Change      10% on 10,000.00
      Floor       0.5%, not needed
      Applied     10%, so 10,000.00 x 110% = 11,000.00
      New rent    11,000.00 per year, rounded to 100 down

    Review 2 on 2023-05-01
      Figure      RPI for 2023-03 = 115.5, published 2023-04-15
      Figure      RPI for 2021-03 = 105, published 2023-04-20, revised from 100
      Rent asked  start_rent * RPI[review_month - 2 months] / RPI[2021-03] = 11,000.00
      Change      0% on 11,000.00
      Floor       0.5%, so the change is raised to it
      Applied     0.5%, so 11,000.00 x 100.5% = 11,055.00
      New rent    11,000.00 per year, rounded to 100 down
      Warning     rounding takes the rent 55.00 below its floor
      Warning     RPI for 2021-03 is now 105, but the review on 2022-05-01 used 100

    Review 3 on 2024-05-01
      Figure      RPI for 2024-03 = 126, published 2024-04-15
      Figure      RPI for 2021-03 = 105, published 2023-06-15, revised from 105
      Rent asked  start_rent * RPI[review_month - 2 months] / RPI[2021-03] = 12,000.00
      Change      9.090909…% on 11,000.00
      Floor       0.5%, not needed
      Applied     9.090909…%, so 11,000.00 x 109.090909…% = 12,000.00
      New rent    12,000.00 per year, rounded to 100 down

    Payments, each rounded to 0.01 half up
      Due         From        To               Rent     Amount  Part period
      2021-05-01  2021-05-01  2022-04-30  10,000.00  10,000.00
      2022-05-01  2022-05-01  2023-04-30  11,000.00  11,000.00
      2023-05-01  2023-05-01  2024-04-30  11,000.00  11,000.00
      2024-05-01  2024-05-01  2025-04-30  12,000.00  12,000.00
      Total                                          44,000.00

    """

  expect run_lease(source, figures_csv) == CommandResult { stdout }
}

test "an estimate's starting figure isn't warned of, and doesn't count as a use" with scenarios {
  source = opening_lines("2021-01-01 to 2025-12-31") + """
    review on 2022-01-01, 2025-01-01 new rent 100 * RPI[2020-11] round rent to 1 up end
    review on 2023-01-01, 2024-01-01 new rent 100 * RPI[2021-11] round rent to 1 up end
    """

  figures_csv = """
    index,month,value,published
    RPI,2020-11,100.0000001,2020-12-16
    RPI,2020-11,101,2022-06-01
    RPI,2020-11,100.0000002,2023-06-01
    """

  expect run_lease(source, figures_csv, "--assume RPI=2% --csv").stderr
    == "rent-review: warning for the review on 2025-01-01: RPI for 2020-11 is now 100.000000…, but the review on 2022-01-01 used 100.000000…\n"
}

test "a rejected lease gives its reason, and no warning" with scenarios {
  expect run_lease(rpi_lease_until(2025), revised_between_reviews, "--csv") == rejection(
    "a.lease:6:56: the review on 2024-05-01 needs RPI for 2024-03, which isn't among the figures; add it, or stop earlier with --until, or forecast with --assume"
  )
}

const half_rebased = """
  index,month,value,published
  RPI,2021-03,100,2021-04-15
  RPI,2022-03,110,2022-04-15
  RPI,2022-03,55,2022-04-25

  """

test "a review that mixes figures from before and after a rebasing is rejected" with scenarios {
  expect run_lease(rpi_lease_until(2023), half_rebased, each("", "--csv")) == rejection(
    "a.lease:5:1: the review on 2022-05-01 uses figures from before and after RPI was rebased on 2022-04-25, when its value for 2022-03 was revised from 110 to 55; add the older figures on the new base, with that publication date"
  )
}

test "a rebasing is accepted if each review keeps to one side of it" with scenarios {
  figures_csv = """
    index,month,value,published
    RPI,2021-03,100,2021-04-15
    RPI,2022-03,110,2022-04-15
    RPI,2023-03,57.75,2023-04-15
    RPI,2021-03,50,2022-09-15
    RPI,2022-03,55,2022-09-15
    """

  stdout = """
    Term: 2021-05-01 to 2024-04-30
    Starting rent: 10,000.00 per year, payable yearly in advance

    Review 1 on 2022-05-01
      Figure    RPI for 2021-03 = 100, published 2021-04-15
      Figure    RPI for 2022-03 = 110, published 2022-04-15
      Change    growth(from RPI[previous_month - 2 months] to RPI[review_month - 2 months]) = 10%
      Applied   10%, so 10,000.00 x 110% = 11,000.00
      New rent  11,000.00 per year, rounded to 0.01 half up

    Review 2 on 2023-05-01
      Figure    RPI for 2022-03 = 55, published 2022-09-15, revised from 110
      Figure    RPI for 2023-03 = 57.75, published 2023-04-15
      Change    growth(from RPI[previous_month - 2 months] to RPI[review_month - 2 months]) = 5%
      Applied   5%, so 11,000.00 x 105% = 11,550.00
      New rent  11,550.00 per year, rounded to 0.01 half up
      Warning   RPI for 2022-03 is now 55, but the review on 2022-05-01 used 110

    Payments, each rounded to 0.01 half up
      Due         From        To               Rent     Amount  Part period
      2021-05-01  2021-05-01  2022-04-30  10,000.00  10,000.00
      2022-05-01  2022-05-01  2023-04-30  11,000.00  11,000.00
      2023-05-01  2023-05-01  2024-04-30  11,550.00  11,550.00
      Total                                          32,550.00

    """

  expect run_lease(rpi_lease_until(2024), figures_csv) == CommandResult { stdout }
}

test "a revision under a mistyped name is refused, and not ignored" with scenarios {
  name = each("rpi", "RPI\u{a0}")
  figures_csv = """
    index,month,value,published
    RPI,2021-03,100,2021-04-15
    RPI,2022-03,110,2022-04-15
    {name},2022-03,108,2022-04-25
    """

  expect run_lease(rpi_lease_until(2023), figures_csv) == rejection(
    "f.csv:4: the index '{name}' differs from the earlier 'RPI' only in capitals, spaces or no-break spaces"
  )
}
