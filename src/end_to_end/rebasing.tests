// Reviews on an index that has been rebased.
import server/scenarios { CommandResult }
import /src/main { rejection, run_lease }
import ./samples { opening_lines, rpi_lease_until }

const half_rebased = """
  index,month,value,published
  RPI,2021-03,100,2021-04-15
  RPI,2022-03,110,2022-04-15
  RPI,2022-03,55,2022-04-25

  """

test "a review that mixes figures from before and after a rebasing is rejected" with scenarios {
  expect run_lease(rpi_lease_until(2023), half_rebased, each("", "--csv")) == rejection(
    "a.lease:5:1: the review on 2022-05-01 uses figures from before and after RPI was rebased on 2022-04-25, when its value for 2022-03 was revised from 110 to 55; add the older figures on the new base, with that publication date"
  )
}

test "a rebasing is accepted if each review keeps to one side of it" with scenarios {
  figures_csv = """
    index,month,value,published
    RPI,2021-03,100,2021-04-15
    RPI,2022-03,110,2022-04-15
    RPI,2023-03,57.75,2023-04-15
    RPI,2021-03,50,2022-09-15
    RPI,2022-03,55,2022-09-15
    """

  stdout = """
    Term: 2021-05-01 to 2024-04-30
    Starting rent: 10,000.00 per year, payable yearly in advance

    Review 1 on 2022-05-01
      Figure    RPI for 2021-03 = 100, published 2021-04-15
      Figure    RPI for 2022-03 = 110, published 2022-04-15
      Change    growth(from RPI[previous_month - 2 months] to RPI[review_month - 2 months]) = 10%
      Applied   10%, so 10,000.00 x 110% = 11,000.00
      New rent  11,000.00 per year, rounded to 0.01 half up

    Review 2 on 2023-05-01
      Figure    RPI for 2022-03 = 55, published 2022-09-15, revised from 110
      Figure    RPI for 2023-03 = 57.75, published 2023-04-15
      Change    growth(from RPI[previous_month - 2 months] to RPI[review_month - 2 months]) = 5%
      Applied   5%, so 11,000.00 x 105% = 11,550.00
      New rent  11,550.00 per year, rounded to 0.01 half up
      Warning   RPI for 2022-03 is now 55, but the review on 2022-05-01 used 110

    Payments, each rounded to 0.01 half up
      Due         From        To               Rent     Amount  Part period
      2021-05-01  2021-05-01  2022-04-30  10,000.00  10,000.00
      2022-05-01  2022-05-01  2023-04-30  11,000.00  11,000.00
      2023-05-01  2023-05-01  2024-04-30  11,550.00  11,550.00
      Total                                          32,550.00

    """

  expect run_lease(rpi_lease_until(2024), figures_csv) == CommandResult { stdout }
}

test "mixed bases are reported first, then unsettled excess, before crossed limits" with scenarios {
  source = opening_lines("2021-05-01 to 2024-04-30") + """
    review on 2022-05-01
      change growth(from RPI[previous_month - 2 months] to RPI[review_month - 2 months])
      cap 4%
      carry excess forward
      round rent to 0.01 half up
    end
    review on 2023-05-01
      new rent start_rent * RPI[2023-03] / RPI[2021-03]
      floor 3%
      cap 2%
      round rent to 0.01 half up
    end
    """

  figures_csv = """
    index,month,value,published
    RPI,2021-03,100,2021-04-15
    RPI,2022-03,110,2022-04-15
    RPI,2023-03,112,2023-04-15

    """

  (last_row, reason) = each(
    (
      "RPI,2023-03,56,2023-04-25\n",
      "uses figures from before and after RPI was rebased on 2023-04-25, when its value for 2023-03 was revised from 112 to 56; add the older figures on the new base, with that publication date",
    ),
    (
      "",
      "sets a new rent while 6% of excess is carried; add 'clear excess' to drop it, or 'keep excess' to leave it for later reviews",
    ),
  )

  expect run_lease(source, figures_csv + last_row)
    == rejection("a.lease:11:1: the review on 2023-05-01 {reason}")
}
