// The example, the options, and how the command reports what goes wrong.
import server/scenarios { CommandResult, run_command, start_command, write_file }
import /src/main { rejection, with_files }
import ./samples { no_figures, opening_lines, shop_figures, shop_lease, shop_schedule }

test "the example's schedule" with scenarios {
  with_files(shop_lease, shop_figures, () => {
    expect run_command("a.lease f.csv") == CommandResult { stdout: shop_schedule }

    write_file("windows.lease", "\u{feff}{shop_lease.replace("\n", "\r\n")}")
    expect run_command("windows.lease f.csv") == CommandResult { stdout: shop_schedule }
  })
}

test "--until stops before the reviews whose figures don't exist yet" with scenarios {
  with_files(shop_lease, shop_figures, () => {
    write_file("early.csv", shop_figures.cut_text("RPI,2023").0)
    expect run_command("a.lease early.csv --until 2023-05-01").stderr
      .contains("needs RPI for 2023-03")

    shown = run_command("a.lease early.csv --until 2023-03-25").stdout
    expect shown.contains("\nShown only until 2023-04-30\n") and not shown.contains("Review 2")
    expect shown.ends_with(
      "12,600.00 x 37/91 days\n  Total                                          98,400.00\n"
    )
    expect run_command("a.lease --until 2021-05-01").stdout.contains("Shown only until 2021-06-23")

    expect run_command("a.lease f.csv --until {each("2025-04-30", "9999-12-31")}")
      == CommandResult { stdout: shop_schedule }
    expect run_command("a.lease --until 2021-04-30") == CommandResult {
      exit_code: 2,
      stderr: "rent-review: --until 2021-04-30 is before the term starts on 2021-05-01\n",
    }
  })
}

test "--csv prints just the payments" with scenarios {
  stdout = """
    due,from,to,days,days_in_period,rent,amount
    2021-05-01,2021-05-01,2021-06-23,54,91,48000.00,7120.88
    2021-06-24,2021-06-24,2021-09-28,97,97,48000.00,12000.00

    """

  with_files(shop_lease, shop_figures, () => {
    expect run_command("a.lease --csv --until 2021-07-01") == CommandResult { stdout }
  })
}

test "a late figure is named with both dates, and nothing is printed" with scenarios {
  with_files(shop_lease, shop_figures, () => {
    write_file("late.lease", shop_lease.replace("review_month - lag", "review_month - 1 month"))
    expect run_command("late.lease f.csv") == rejection(
      "late.lease:10:60: the review on 2022-05-01 needs RPI for 2022-04, which wasn't published until 2022-05-18"
    )
  })
}

test "a mistake is reported with its file and line" with scenarios {
  with_files(shop_lease, shop_figures, () => {
    write_file("bad.lease", shop_lease.replace("cap 5%", "cap 5"))
    expect run_command("bad.lease f.csv")
      == rejection("bad.lease:13:7: 'cap' needs a percentage, but this is a number")

    write_file("bad.csv", shop_figures.replace("321.0", ""))
    expect run_command("a.lease bad.csv") == rejection(
      "bad.csv:3: in the value column, expected a number above zero such as 290.6, but found ''"
    )
    expect run_command("a.lease") == rejection(
      "a.lease:10:31: the review on 2022-05-01 needs RPI for 2021-03, but there are no figures for RPI"
    )
  })
}

test "a clause that keeps squaring the rent is rejected" with scenarios {
  source = opening_lines("2021-01-01 to 2060-12-31") + """
    review every year from 2022-01-01
      change growth(from start_rent to rent) + 3%
      round rent to 0.01 half up
    end
    """

  with_files(source, no_figures, () => {
    expect run_command("a.lease --until 2033-12-31").exit_code == 0
    expect run_command("a.lease {each("--until 2034-01-01", "")}") == rejection(
      "a.lease:5:1: the review on 2034-01-01 gives a rent with more than 100 digits before the point"
    )
  })
}

test "a wrong command line or an unreadable file" with scenarios {
  with_files(shop_lease, shop_figures, () => {
    expect run_command("a.lease x")
      == CommandResult { exit_code: 2, stderr: "rent-review: \"x\": no such file or folder\n" }
    expect run_command("").exit_code == 2
    expect run_command("--help").stdout.contains("usage")
  })
}

test "a reader that goes away ends the tool with 141" with scenarios {
  with_files(shop_lease, shop_figures, () => {
    process = start_command("a.lease f.csv")
    process.close_output()
    expect process.wait_for_exit(1m) == 141
  })
}
