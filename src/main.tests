// Runs the real main on a simulated machine, for the tests in end_to_end/.
import server/scenarios { CommandResult, run_command }

// Runs the scene on a machine that has this lease in a.lease, and these figures in f.csv.
pub fn with_files(source: Str, figures_csv: Str, scene: fn()) {
  files: [(Str, [u8])] = [("a.lease", source.bytes), ("f.csv", figures_csv.bytes)]
  scenarios.run(main, autostart: false, files: files, scene)
}

// Runs one command on this lease and these figures.
pub fn run_lease(source: Str, figures_csv: Str, options: Str = "") -> CommandResult {
  var ended: CommandResult? = none
  with_files(source, figures_csv, () => { ended = run_command("a.lease f.csv {options}") })
  ended else panic("the scene has run")
}

// Inside `with_files`, runs the lease with `--csv`, and gives the last column.
pub fn amounts(options: Str = "") -> Text {
  ended = run_command("a.lease f.csv --csv {options}")
  expect ended.exit_code == 0 and ended.stderr == ""
  ended.stdout.lines()[1..].filter_map(row => row.cut_last(',').1).join(" ")
}

pub fn rejection(message: Str) -> CommandResult {
  CommandResult { exit_code: 1, stderr: "rent-review: {message}\n" }
}
