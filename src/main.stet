// The command. This is the only module that reads files or prints.
import cli
import io
import system
import time { Date }
import ./assumption
import ./figures { Figures }
import ./figures_file
import ./lease
import ./problem { Problem }
import ./report
import ./schedule

// Prints a lease's payment schedule, with the working behind each new rent.
data Options {
  lease: cli.File,     // the lease and its review clauses
  figures: cli.File?,  // a CSV file with the columns index, month, value and published
  until: Date?,        // leave out the reviews and payments that begin after this day
  assume: List<Text>,  // forecast with an index's yearly change, as in RPI=3% or RPI=4%,3%,2.5%
  csv: Bool,           // print just the payments, as CSV
}

Options is cli.Cli {
  lease as "LEASE", figures as "FIGURES", until as "--until DATE", assume as "--assume INDEX=RATES"
}

// Each case holds the message for the user.
type Failure = rejected(Text) | bad_option(Text) | read_failed(Text) | write_failed(Text)

fn read_text(file: cli.File) -> Text {
  text = io.read_text(file.path()) catch e { fail Failure.read_failed("{e}") }
  text.trim_prefix("\u{feff}")
}

fn read_figures(file: cli.File) -> Figures {
  figures_file.read(read_text(file)) catch figures_file.BadRow(row) {
    fail Failure.rejected("{file.text()}:{row.line}: {row.message}")
  }
}

fn interpret(source: Str, supplied: Figures, options: Options) -> Text {
  parsed = lease.parse(source)
  start = parsed.particulars.term.start
  if options.until is some(day) and day < start {
    fail Failure.bad_option("--until {day} is before the term starts on {start}")
  }

  built = schedule.build(parsed, supplied, options.until)
  if options.csv {
    for warning in report.changed_figure_warnings(parsed, built) { Log.line(message_line(warning)) }
    report.payments_csv(built, has_status: not supplied.assumptions.is_empty())
  } else {
    report.text(parsed, supplied, built)
  }
}

fn run(options: Options) {
  // Nothing is printed until the whole schedule has been built, so a rejected lease prints none of
  // it.
  claim before io.with_stdout(_) { schedule.build returned _ }
  claim never uses Console except [io.with_stdout]

  assumptions = assumption.read_all(options.assume) catch e { fail Failure.bad_option(e.message) }
  source = read_text(options.lease)
  var supplied = if options.figures is some(file) { read_figures(file) } else { Figures.empty() }
  for assumed in assumptions {
    supplied.assume(assumed) catch e {
      fail Failure.bad_option(
        "--assume needs a figure to start from, but there are none for '{e.index}'"
      )
    }
  }

  output = interpret(source, supplied, options) catch Problem(problem) {
    fail Failure.rejected("{options.lease.text()}:{problem.located(source)}")
  }

  io.with_stdout(add => add(output)) catch e {
    fail Failure.write_failed("the output is incomplete: {e.text()}")
  }
}

fn message_line(message: Str) -> LogLine { "rent-review: {system.unquoted_line(message)}" }

fn report_error(exit_code: u8, message: Str) -> u8 { io.report(exit_code, message_line(message)) }

fn main() -> u8 {
  // Apart from the help, all that goes to standard output comes from `run`.
  claim never uses Console except [run, cli.read, cli.report]

  options = cli.read<Options>("rent-review") catch e { return cli.report(e) }
  run(options) catch failure {
    return match failure {
      :rejected(message) => report_error(1, message)
      :bad_option(message) | :read_failed(message) => report_error(2, message)
      :write_failed(message) => report_error(3, message)
    }
  }

  0
}
