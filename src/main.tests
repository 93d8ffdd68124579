// These tests run the real main on a simulated machine.
import server/scenarios { CommandResult, run_command, start_command, write_file }

const shop_lease: [u8] = embed "../examples/shop.lease"
const shop_figures: [u8] = embed "../examples/figures.csv"
const shop_schedule: [u8] = embed "../examples/shop.txt"

fn as_text(bytes: [u8]) -> Text { bytes.utf8() else panic("the examples are text") }

fn with_examples(scene: fn()) {
  files: [(Str, [u8])] = [("shop.lease", shop_lease), ("figures.csv", shop_figures)]
  scenarios.run(main, autostart: false, files: files, scene)
}

fn rejection(message: Str) -> CommandResult {
  CommandResult { exit_code: 1, stderr: "rent-review: {message}\n" }
}

test "the example's schedule" with scenarios {
  with_examples(() => {
    expect run_command("shop.lease figures.csv") == CommandResult { stdout: as_text(shop_schedule) }

    write_file("windows.lease", "\u{feff}{as_text(shop_lease).replace("\n", "\r\n")}")
    expect run_command("windows.lease figures.csv")
      == CommandResult { stdout: as_text(shop_schedule) }
  })
}

test "a late figure is named with both dates, and nothing is printed" with scenarios {
  with_examples(() => {
    write_file(
      "late.lease",
      as_text(shop_lease).replace("review_month - lag", "review_month - 1 month"),
    )
    expect run_command("late.lease figures.csv") == rejection(
      "late.lease:10:60: the review on 2022-05-01 needs RPI for 2022-04, which wasn't published until 2022-05-18"
    )
  })
}

test "a mistake is reported with its file and line" with scenarios {
  with_examples(() => {
    write_file("bad.lease", as_text(shop_lease).replace("cap 5%", "cap 5"))
    expect run_command("bad.lease figures.csv")
      == rejection("bad.lease:13:7: 'cap' needs a percentage, but this is a number")

    write_file("bad.csv", as_text(shop_figures).replace("321.0", ""))
    expect run_command("shop.lease bad.csv") == rejection(
      "bad.csv:3: in the value column, expected a number above zero such as 290.6, but found ''"
    )
    expect run_command("shop.lease") == rejection(
      "shop.lease:10:31: the review on 2022-05-01 needs RPI for 2021-03, but there are no figures for RPI"
    )
  })
}

test "--until stops before the reviews whose figures don't exist yet" with scenarios {
  with_examples(() => {
    write_file("early.csv", as_text(shop_figures).cut_text("RPI,2023").0)
    expect run_command("shop.lease early.csv --until 2023-05-01").stderr
      .contains("needs RPI for 2023-03")

    shown = run_command("shop.lease early.csv --until 2023-03-25").stdout
    expect shown.contains("\nShown only until 2023-04-30\n") and not shown.contains("Review 2")
    expect shown.ends_with(
      "12,600.00 x 37/91 days\n  Total                                          98,400.00\n"
    )
    expect run_command("shop.lease --until 2021-05-01").stdout
      .contains("Shown only until 2021-06-23")

    expect run_command("shop.lease figures.csv --until {each("2025-04-30", "9999-12-31")}")
      == CommandResult { stdout: as_text(shop_schedule) }
    expect run_command("shop.lease --until 2021-04-30") == CommandResult {
      exit_code: 2,
      stderr: "rent-review: --until 2021-04-30 is before the term starts on 2021-05-01\n",
    }
  })
}

test "--csv prints just the payments" with scenarios {
  stdout = """
    due,from,to,days,days_in_period,rent,amount
    2021-05-01,2021-05-01,2021-06-23,54,91,48000.00,7120.88
    2021-06-24,2021-06-24,2021-09-28,97,97,48000.00,12000.00

    """

  with_examples(() => {
    expect run_command("shop.lease --csv --until 2021-07-01") == CommandResult { stdout }
  })
}

// Prices rise by 10% and then stay flat.
const one_rise = """
  index,month,value,published
  RPI,2020-11,100,2020-12-16
  RPI,2021-11,110,2021-12-15
  RPI,2022-11,110,2022-12-14
  RPI,2023-11,110,2023-12-20
  RPI,2024-11,110,2024-12-18
  """

// The four lines that open a lease, from 2021 to the end of that year.
fn opening_until(year: Int, rent: Str = "10,000") -> Text {
  """
    term 2021-01-01 to {year}-12-31
    rent {rent} per year
    payable yearly in advance
    round payments to 0.01 half up

    """
}

// The first clause carries 6 points into the second, which has these statements.
fn carrying_into(statements: Str) -> Text {
  opening_until(2025) + """
    review "Index" on 2022-01-01, 2024-01-01, 2025-01-01
      change growth(from RPI[previous_month - 2 months] to RPI[review_month - 2 months])
      cap 4%
      carry excess forward
      round rent to 0.01 half up
    end
    review "Catch up" on 2023-01-01
      {statements}
      round rent to 0.01 half up
    end
    """
}

const catch_up = "new rent start_rent * RPI[review_month - 2 months] / RPI[2020-11]"

fn with_lease(source: Str, scene: fn()) {
  files: [(Str, [u8])] = [("a.lease", source.bytes), ("f.csv", one_rise.bytes)]
  scenarios.run(main, autostart: false, files: files, scene)
}

// Gives the last column of the CSV.
fn amounts(options: Str = "") -> Text {
  ended = run_command("a.lease f.csv --csv {options}")
  expect ended.exit_code == 0 and ended.stderr == ""
  ended.stdout.lines()[1..].filter_map(row => row.cut_last(',').1).join(" ")
}

test "a new rent that meets a balance must say what becomes of it" with scenarios {
  with_lease(carrying_into(catch_up), () => {
    expect run_command("a.lease f.csv --csv") == rejection(
      "a.lease:11:1: the review on 2023-01-01 sets a new rent while 6% of excess is carried; add 'clear excess' to drop it, or 'keep excess' to leave it for later reviews"
    )
    expect amounts("--until 2022-12-31") == "10000.00 10400.00"
  })
}

test "'clear excess' lets a rent catch up, and then stay flat" with scenarios {
  with_lease(carrying_into("{catch_up} clear excess"), () => {
    expect amounts() == "10000.00 10400.00 11000.00 11000.00 11000.00"
    expect run_command("a.lease f.csv").stdout.contains("""
        Change      5.769230…% on 10,400.00
        Excess      6% brought forward, 6% cleared, 0% carried forward
        Applied     5.769230…%, so 10,400.00 x 105.769230…% = 11,000.00
        New rent    11,000.00 per year, rounded to 0.01 half up

      Review 3 on 2024-01-01 (Index)
      """)
  })
}

test "'keep excess' takes the balance past a fixed step" with scenarios {
  with_lease(carrying_into("new rent rent + 500 keep excess"), () => {
    expect amounts() == "10000.00 10400.00 10900.00 11336.00 11562.72"
    expect run_command("a.lease f.csv").stdout
      .contains("Excess      6% brought forward, 0% used, 6% carried forward")
  })
}

test "a second statement about excess is rejected at its place" with scenarios {
  source = carrying_into("{catch_up} keep excess").replace("forward", "forward\n  clear excess")
  with_lease(source, () => {
    expect run_command("a.lease f.csv")
      == rejection("a.lease:9:3: this review already has 'carry excess forward'")
  })
}

test "a change can clear excess too, and uses none of it" with scenarios {
  source = opening_until(2025) + """
    let clear = 10%
    let keep = 1%
    review on 2022-01-01, 2025-01-01
      change if review_number = 1 then clear else keep
      cap 4% carry excess forward round rent to 0.01 half up
    end
    review on 2023-01-01 change keep clear excess cap 4% round rent to 0.01 half up end
    review on 2024-01-01 new rent 12,000 round rent to 0.01 half up end
    """

  with_lease(source, () => {
    expect amounts() == "10000.00 10400.00 10504.00 12000.00 12120.00"
  })
}

test "the working warns when rounding takes a rent past a limit" with scenarios {
  source = opening_until(2024, "10,040") + """
    review on 2022-01-01, 2023-01-01
      change if review_number = 1 then 0.05% else 10%
      floor 0% cap 3.5% round rent to 100 half up
    end
    review on 2024-01-01 change 10% cap 3.3333% round rent to 0.01 up end
    """

  with_lease(source, () => {
    expect amounts() == "10040.00 10000.00 10400.00 10746.67"

    ended = run_command("a.lease")
    expect ended.exit_code == 0 and ended.stderr == ""
    expect ended.stdout.contains("""
        Applied    0.05%, so 10,040.00 x 100.05% = 10,045.02
        New rent   10,000.00 per year, rounded to 100 half up
        Warning    rounding takes the rent 40.00 below its floor

      Review 2 on 2023-01-01
        Condition  review_number = 1: no
        Change     if review_number = 1 then 0.05% else 10% = 10%
        Floor      0%, not needed
        Cap        3.5%, exceeded by 6.5%
        Applied    3.5%, so 10,000.00 x 103.5% = 10,350.00
        New rent   10,400.00 per year, rounded to 100 half up
        Warning    rounding takes the rent 50.00 above its cap

      Review 3 on 2024-01-01
        Change    10%
        Cap       3.3333%, exceeded by 6.6667%
        Applied   3.3333%, so 10,400.00 x 103.3333% = 10,746.6632
        New rent  10,746.67 per year, rounded to 0.01 up

      Payments, each rounded to 0.01 half up
      """)
  })
}

test "a clause that keeps squaring the rent is rejected" with scenarios {
  source = opening_until(2060) + """
    review every year from 2022-01-01
      change growth(from start_rent to rent) + 3%
      round rent to 0.01 half up
    end
    """

  with_lease(source, () => {
    expect run_command("a.lease --until 2033-12-31").exit_code == 0
    expect run_command("a.lease {each("--until 2034-01-01", "")}") == rejection(
      "a.lease:5:1: the review on 2034-01-01 gives a rent with more than 100 digits before the point"
    )
  })
}

test "a wrong command line or an unreadable file" with scenarios {
  with_examples(() => {
    expect run_command("shop.lease x")
      == CommandResult { exit_code: 2, stderr: "rent-review: \"x\": no such file or folder\n" }
    expect run_command("").exit_code == 2
    expect run_command("--help").stdout.contains("usage")
  })
}

test "a reader that goes away ends the tool with 141" with scenarios {
  with_examples(() => {
    process = start_command("shop.lease figures.csv")
    process.close_output()
    expect process.wait_for_exit(1m) == 141
  })
}
