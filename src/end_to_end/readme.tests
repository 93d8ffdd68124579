// README.md's example runs as shown, and its limits give the rents that it says.
import server/scenarios { CommandResult }
import /src/main { amounts, run_lease, with_files }
import ./samples { example_figures, opening_lines, rpi_clause, rpi_lease_until }

const readme: Str = embed "../../README.md"
const office_lease: Str = embed "../../examples/office.lease"
const office_schedule: Str = embed "../../examples/office.txt"

fn indented(text: Str) -> Text {
  text.lines().map(line => if line.is_empty() { "\n" } else { "    {line}\n" }).join("")
}

test "the README shows its example's whole lease, figures and schedule" with scenarios {
  expect run_lease(office_lease, example_figures) == CommandResult { stdout: office_schedule }
  for shown in [office_lease, example_figures, office_schedule] {
    expect readme.contains("\n\n{indented(shown)}\n")
  }
}

// RPI for each March from 2021.
fn each_march(values: [Int]) -> Text {
  var figures_csv = "index,month,value,published\n"
  for at, value in values {
    figures_csv.add("RPI,{2021 + at}-03,{value},{2021 + at}-04-15\n")
  }

  figures_csv
}

test "a change from a fixed base charges one rise at every review" with scenarios {
  source = opening_lines("2021-05-01 to 2025-04-30") + """
    review every year from 2022-05-01
      change growth(from RPI[2021-03] to RPI[review_month - 2 months])
      round rent to 0.01 half up
    end
    """

  with_files(source, each_march([100, 110, 110, 110]), () => {
    expect amounts() == "10000.00 11000.00 12100.00 13310.00"
  })
}

test "a catch-up that's written with 'change' isn't asked about its excess" with scenarios {
  (statement, last_rent) = each(("", "11440.00"), ("clear excess", "11000.00"))
  carrying = rpi_clause("on 2022-05-01, 2024-05-01", "cap 4% carry excess forward")
  source = opening_lines("2021-05-01 to 2025-04-30") + carrying + """
    review on 2023-05-01
      change growth(from rent to start_rent * RPI[review_month - 2 months] / RPI[2021-03])
      {statement}
      round rent to 0.01 half up
    end
    """

  with_files(source, each_march([100, 110, 110, 110]), () => {
    expect amounts() == "10000.00 10400.00 11000.00 {last_rent}"
  })
}

test "a floor charges a rise again after a fall" with scenarios {
  with_files(rpi_lease_until(2025, "floor 0%"), each_march([100, 110, 100, 110]), () => {
    expect amounts() == "10000.00 11000.00 11000.00 12100.00"
  })
}
