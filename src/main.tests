// These tests run the real main on a simulated machine.
import server/scenarios { CommandResult, run_command, start_command, write_file }

const shop_lease: [u8] = embed "../examples/shop.lease"
const shop_figures: [u8] = embed "../examples/figures.csv"
const shop_schedule: [u8] = embed "../examples/shop.txt"

fn as_text(bytes: [u8]) -> Text { bytes.utf8() else panic("the examples are text") }

fn with_examples(scene: fn()) {
  files: [(Str, [u8])] = [("shop.lease", shop_lease), ("figures.csv", shop_figures)]
  scenarios.run(main, autostart: false, files: files, scene)
}

fn rejection(message: Str) -> CommandResult {
  CommandResult { exit_code: 1, stderr: "rent-review: {message}\n" }
}

test "the example's schedule" with scenarios {
  with_examples(() => {
    expect run_command("shop.lease figures.csv") == CommandResult { stdout: as_text(shop_schedule) }

    write_file("windows.lease", "\u{feff}{as_text(shop_lease).replace("\n", "\r\n")}")
    expect run_command("windows.lease figures.csv")
      == CommandResult { stdout: as_text(shop_schedule) }
  })
}

test "a late figure is named with both dates, and nothing is printed" with scenarios {
  with_examples(() => {
    write_file(
      "late.lease",
      as_text(shop_lease).replace("review_month - lag", "review_month - 1 month"),
    )
    expect run_command("late.lease figures.csv") == rejection(
      "late.lease:10:60: the review on 2022-05-01 needs RPI for 2022-04, which wasn't published until 2022-05-18"
    )
  })
}

test "a mistake is reported with its file and line" with scenarios {
  with_examples(() => {
    write_file("bad.lease", as_text(shop_lease).replace("cap 5%", "cap 5"))
    expect run_command("bad.lease figures.csv")
      == rejection("bad.lease:13:7: 'cap' needs a percentage, but this is a number")

    write_file("bad.csv", as_text(shop_figures).replace("321.0", ""))
    expect run_command("shop.lease bad.csv") == rejection(
      "bad.csv:3: in the value column, expected a number above zero such as 290.6, but found ''"
    )
    expect run_command("shop.lease") == rejection(
      "shop.lease:10:31: the review on 2022-05-01 needs RPI for 2021-03, but there are no figures for RPI"
    )
  })
}

test "a wrong command line or an unreadable file" with scenarios {
  with_examples(() => {
    expect run_command("shop.lease x")
      == CommandResult { exit_code: 2, stderr: "rent-review: \"x\": no such file or folder\n" }
    expect run_command("").exit_code == 2
    expect run_command("--help").stdout.contains("usage")
  })
}

test "a reader that goes away ends the tool with 141" with scenarios {
  with_examples(() => {
    process = start_command("shop.lease figures.csv")
    process.close_output()
    expect process.wait_for_exit(1m) == 141
  })
}
