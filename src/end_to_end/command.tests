// The example, the options, and how the command reports what goes wrong.
import server/scenarios { CommandResult, run_command, start_command, write_file }
import /src/main { rejection, run_lease, with_files }
import ./samples {
  no_figures, opening_lines, rpi_clause, no_figures, opening_lines, example_figures, shop_lease,
  shop_schedule,
}

test "the example's schedule" with scenarios {
  with_files(shop_lease, example_figures, () => {
    expect run_command("a.lease f.csv") == CommandResult { stdout: shop_schedule }

    write_file("windows.lease", "\u{feff}{shop_lease.replace("\n", "\r\n")}")
    expect run_command("windows.lease f.csv") == CommandResult { stdout: shop_schedule }
  })
}

test "--until stops before the reviews whose figures don't exist yet" with scenarios {
  with_files(shop_lease, example_figures, () => {
    write_file("early.csv", example_figures.cut_text("RPI,2023").0)
    expect run_command("a.lease early.csv --until 2023-05-01").stderr
      .contains("needs RPI for 2023-03")

    shown = run_command("a.lease early.csv --until 2023-03-25").stdout
    expect shown.contains("\nShown only until 2023-04-30\n") and not shown.contains("Review 2")
    expect shown.ends_with(
      "12,600.00 x 37/91 days\n  Total                                          98,400.00\n"
    )
    expect run_command("a.lease --until 2021-05-01").stdout.contains("Shown only until 2021-06-23")

    expect run_command("a.lease f.csv --until {each("2025-04-30", "9999-12-31")}")
      == CommandResult { stdout: shop_schedule }
    expect run_command("a.lease --until 2021-04-30") == CommandResult {
      exit_code: 2,
      stderr: "rent-review: --until 2021-04-30 is before the term starts on 2021-05-01\n",
    }
  })
}

test "--csv prints just the payments" with scenarios {
  stdout = """
    due,from,to,days,days_in_period,rent,amount
    2021-05-01,2021-05-01,2021-06-23,54,91,48000.00,7120.88
    2021-06-24,2021-06-24,2021-09-28,97,97,48000.00,12000.00

    """

  with_files(shop_lease, example_figures, () => {
    expect run_command("a.lease --csv --until 2021-07-01") == CommandResult { stdout }
  })
}

test "a spreadsheet's figures are read, and part periods in arrears fall due together"
    with scenarios {
  source = opening_lines(
    "2023-02-10 to 2023-11-15",
    rent: "1,000 per month",
    payable: "quarterly in arrears on 25 March, 24 June, 29 September, 25 December",
    rounding: "0.05 down",
  ) + rpi_clause("on 2023-08-01")

  figures_csv = """
    \u{feff}Published, Index ,Note,Month,Value\r
    2023-01-18, RPI ,"base, agreed",2022-12,200\r
    ,,,,\r
    2023-07-19,RPI,,2023-06,209\r

    """

  stdout = """
    due,from,to,days,days_in_period,rent,amount
    2023-03-24,2023-02-10,2023-03-24,43,90,1000.00,1433.30
    2023-06-23,2023-03-25,2023-06-23,91,91,1000.00,3000.00
    2023-09-28,2023-06-24,2023-07-31,38,97,1000.00,1175.25
    2023-09-28,2023-08-01,2023-09-28,59,97,1045.00,1906.85
    2023-11-15,2023-09-29,2023-11-15,48,87,1045.00,1729.65

    """

  expect run_lease(source, figures_csv, "--csv") == CommandResult { stdout }
}

test "payments and reviews keep to the month's end" with scenarios {
  source = opening_lines(
    "2023-12-31 to 2024-12-30",
    rent: "1,000.50 per month",
    payable: "monthly in advance",
    rounding: "1 half even",
  ) + """
    review every month from 2024-01-31 to 2024-03-31
      new rent rent + 1
      round rent to 0.01 half up
    end
    """

  stdout = """
    due,from,to,days,days_in_period,rent,amount
    2023-12-31,2023-12-31,2024-01-30,31,31,1000.50,1000.00
    2024-01-31,2024-01-31,2024-02-28,29,29,1001.50,1002.00
    2024-02-29,2024-02-29,2024-03-30,31,31,1002.50,1002.00
    2024-03-31,2024-03-31,2024-04-29,30,30,1003.50,1004.00
    2024-04-30,2024-04-30,2024-05-30,31,31,1003.50,1004.00

    """

  with_files(source, no_figures, () => {
    expect run_command("a.lease --until 2024-04-30 --csv") == CommandResult { stdout }
  })
}

test "a late figure is named with both dates, and nothing is printed" with scenarios {
  with_files(shop_lease, example_figures, () => {
    write_file("late.lease", shop_lease.replace("review_month - lag", "review_month - 1 month"))
    expect run_command("late.lease f.csv") == rejection(
      "late.lease:10:60: the review on 2022-05-01 needs RPI for 2022-04, which wasn't published until 2022-05-18"
    )
  })
}

test "a mistake is reported with its file and line" with scenarios {
  with_files(shop_lease, example_figures, () => {
    write_file("bad.lease", shop_lease.replace("cap 5%", "cap 5"))
    expect run_command("bad.lease f.csv")
      == rejection("bad.lease:13:7: 'cap' needs a percentage, but this is a number")

    write_file("bad.csv", example_figures.replace("321.0", ""))
    expect run_command("a.lease bad.csv") == rejection(
      "bad.csv:3: in the value column, expected a number above zero such as 290.6, but found ''"
    )
    expect run_command("a.lease") == rejection(
      "a.lease:10:31: the review on 2022-05-01 needs RPI for 2021-03, but there are no figures for RPI"
    )
  })
}

test "a clause that keeps squaring the rent is rejected" with scenarios {
  source = opening_lines("2021-01-01 to 2060-12-31") + """
    review every year from 2022-01-01
      change growth(from start_rent to rent) + 3%
      round rent to 0.01 half up
    end
    """

  with_files(source, no_figures, () => {
    expect run_command("a.lease --until 2033-12-31").exit_code == 0
    expect run_command("a.lease {each("--until 2034-01-01", "")}") == rejection(
      "a.lease:5:1: the review on 2034-01-01 gives a rent with more than 100 digits before the point"
    )
  })
}

test "a wrong command line or an unreadable file" with scenarios {
  with_files(shop_lease, example_figures, () => {
    expect run_command("a.lease x")
      == CommandResult { exit_code: 2, stderr: "rent-review: \"x\": no such file or folder\n" }
    expect run_command("").exit_code == 2
    expect run_command("--help").stdout.contains("usage")
  })
}

test "a reader that goes away ends the tool with 141" with scenarios {
  with_files(shop_lease, example_figures, () => {
    process = start_command("a.lease f.csv")
    process.close_output()
    expect process.wait_for_exit(1m) == 141
  })
}
