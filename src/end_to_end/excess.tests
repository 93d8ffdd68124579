// How excess is carried, and what becomes of it when it meets another clause.
import server/scenarios { CommandResult, run_command }
import /src/main { amounts, rejection, run_lease, with_files }
import ./samples { no_figures, opening_lines }

test "carried excess is used on top of the floor" with scenarios {
  source = opening_lines("2021-05-01 to 2024-04-30") + """
    let lag = 2 months
    review every year from 2022-05-01
      let rise = round(growth(from RPI[previous_month - lag] to RPI[review_month - lag]) to 0.5% half even)
      change if rise > -5% then rise else growth(from 100 to RPI[review_month])
      floor 1%
      cap min(4%, 5%)
      carry excess forward
      round rent to 0.01 half up
    end
    """

  figures_csv = """
    index,month,value,published
    RPI,2021-03,100,2021-04-15
    RPI,2022-03,106.25,2022-04-15
    RPI,2022-05,107,2022-06-15
    RPI,2023-03,104.125,2023-04-15
    """

  stdout = """
    Term: 2021-05-01 to 2024-04-30
    Starting rent: 10,000.00 per year, payable yearly in advance

    Review 1 on 2022-05-01
      Value      lag = 2 months
      Figure     RPI for 2021-03 = 100, published 2021-04-15
      Figure     RPI for 2022-03 = 106.25, published 2022-04-15
      Value      rise = round(growth(from RPI[previous_month - lag] to RPI[review_month - lag]) to 0.5% half even) = 6%
      Condition  rise > -5%: yes
      Change     if rise > -5% then rise else growth(from 100 to RPI[review_month]) = 6%
      Floor      1%, not needed
      Cap        min(4%, 5%) = 4%, exceeded by 2%
      Excess     0% brought forward, 2% added, 2% carried forward
      Applied    4%, so 10,000.00 x 104% = 10,400.00
      New rent   10,400.00 per year, rounded to 0.01 half up

    Review 2 on 2023-05-01
      Value      lag = 2 months
      Figure     RPI for 2022-03 = 106.25, published 2022-04-15
      Figure     RPI for 2023-03 = 104.125, published 2023-04-15
      Value      rise = round(growth(from RPI[previous_month - lag] to RPI[review_month - lag]) to 0.5% half even) = -2%
      Condition  rise > -5%: yes
      Change     if rise > -5% then rise else growth(from 100 to RPI[review_month]) = -2%
      Floor      1%, so the change is raised to it
      Cap        min(4%, 5%) = 4%, with 3% of room under it
      Excess     2% brought forward, 2% used, 0% carried forward
      Applied    1% + 2% = 3%, so 10,400.00 x 103% = 10,712.00
      New rent   10,712.00 per year, rounded to 0.01 half up

    Payments, each rounded to 0.01 half up
      Due         From        To               Rent     Amount  Part period
      2021-05-01  2021-05-01  2022-04-30  10,000.00  10,000.00
      2022-05-01  2022-05-01  2023-04-30  10,400.00  10,400.00
      2023-05-01  2023-05-01  2024-04-30  10,712.00  10,712.00
      Total                                          31,112.00

    """

  expect run_lease(source, figures_csv) == CommandResult { stdout }
}

// Prices rise by 10% and then stay flat.
const one_rise = """
  index,month,value,published
  RPI,2020-11,100,2020-12-16
  RPI,2021-11,110,2021-12-15
  RPI,2022-11,110,2022-12-14
  RPI,2023-11,110,2023-12-20
  RPI,2024-11,110,2024-12-18
  """

// The first clause carries 6 points into the second, which has these statements.
fn carrying_into(statements: Str) -> Text {
  opening_lines("2021-01-01 to 2025-12-31") + """
    review "Index" on 2022-01-01, 2024-01-01, 2025-01-01
      change growth(from RPI[previous_month - 2 months] to RPI[review_month - 2 months])
      cap 4%
      carry excess forward
      round rent to 0.01 half up
    end
    review "Catch up" on 2023-01-01
      {statements}
      round rent to 0.01 half up
    end
    """
}

const catch_up = "new rent start_rent * RPI[review_month - 2 months] / RPI[2020-11]"

test "a new rent that meets a balance must say what becomes of it" with scenarios {
  with_files(carrying_into(catch_up), one_rise, () => {
    expect run_command("a.lease f.csv --csv") == rejection(
      "a.lease:11:1: the review on 2023-01-01 sets a new rent while 6% of excess is carried; add 'clear excess' to drop it, or 'keep excess' to leave it for later reviews"
    )
    expect amounts("--until 2022-12-31") == "10000.00 10400.00"
  })
}

test "'clear excess' lets a rent catch up, and then stay flat" with scenarios {
  with_files(carrying_into("{catch_up} clear excess"), one_rise, () => {
    expect amounts() == "10000.00 10400.00 11000.00 11000.00 11000.00"
    expect run_command("a.lease f.csv").stdout.contains("""
        Change      5.769230…% on 10,400.00
        Excess      6% brought forward, 6% cleared, 0% carried forward
        Applied     5.769230…%, so 10,400.00 x 105.769230…% = 11,000.00
        New rent    11,000.00 per year, rounded to 0.01 half up

      Review 3 on 2024-01-01 (Index)
      """)
  })
}

test "'keep excess' takes the balance past a fixed step" with scenarios {
  with_files(carrying_into("new rent rent + 500 keep excess"), one_rise, () => {
    expect amounts() == "10000.00 10400.00 10900.00 11336.00 11562.72"
    expect run_command("a.lease f.csv").stdout
      .contains("Excess      6% brought forward, 0% used, 6% carried forward")
  })
}

test "a change can clear excess too, and uses none of it" with scenarios {
  source = opening_lines("2021-01-01 to 2025-12-31") + """
    let clear = 10%
    let keep = 1%
    review on 2022-01-01, 2025-01-01
      change if review_number = 1 then clear else keep
      cap 4% carry excess forward round rent to 0.01 half up
    end
    review on 2023-01-01 change keep clear excess cap 4% round rent to 0.01 half up end
    review on 2024-01-01 new rent 12,000 round rent to 0.01 half up end
    """

  with_files(source, no_figures, () => {
    expect amounts() == "10000.00 10400.00 10504.00 12000.00 12120.00"
  })
}

test "a second statement about excess is rejected at its place" with scenarios {
  source = carrying_into("{catch_up} keep excess").replace("forward", "forward\n  clear excess")
  expect run_lease(source, one_rise)
    == rejection("a.lease:9:3: this review already has 'carry excess forward'")
}
