// stagings FILE [--today DATE]
//
// Reads a case, settles it and prints the report.
import cli
import io
import stagings
import system
import time
import zone

// Settles theaters' competing requests to stage a play.
data Options {
  file: cli.FileOrDash,  // the case as JSON, or - for standard input
  today: time.Date?,     // settle as of this date, and not the local date
}

Options is cli.Cli { file as "FILE", today as "--today DATE" }

// West of Greenwich, the date in UTC would end a right before its last day was over.
fn local_date() -> time.Date { zone.local(system.time_zone()).to_local(Clock.now()).date }

fn report_error(exit_code: u8, message: Str) -> u8 {
  io.report(exit_code, "stagings: {system.unquoted_line(message)}")
}

fn main() -> u8 {
  options = cli.read<Options>("stagings") catch e { return cli.report(e) }
  date = (options.today else local_date()) catch e { return report_error(2, "{e}") }
  source = io.reader_or_stdin(options.file.path()).read_all() catch e {
    return report_error(2, "{e}")
  }

  case = stagings.parse_case(source, date.day_number()) catch e {
    return report_error(1, e.message)
  }

  settled = stagings.settle(case) catch e { return report_error(1, e.message()) }
  output = stagings.report_text(settled, case.today)
  io.with_stdout(print => print(output)) catch e {
    return report_error(3, "the output is incomplete: {e}")
  }

  0
}
