// The `turns` command. Only this module reads files, prints or looks at the time.
import cli
import io
import system
import time
import ./clocks { Instant }
import ./family_file
import ./households { Household }
import ./reports

// Chooses the next family call across time zones, and remembers who came.
data Options {
  family: cli.File?,  // the households' hours and clock changes (default: family.txt)
  command: Command,
}

type Command =
  | hours(date: time.Date)  // show what each hour of a UTC day would cost each household

Options is cli.Cli { command as "COMMAND" }

type Failure = bad_input(Text) | not_written(Text)

fn read_family(options: Options) -> List<Household> {
  path: Path = if options.family is some(file) { file.path() } else { "family.txt" }
  text = io.read_text(path) catch e { fail Failure.bad_input(e.unquoted()) }
  family_file.parse(text) catch mistake {
    place = if mistake.line is some(line) { "{path}:{line}" } else { "{path}" }
    fail Failure.bad_input("{place}: {mistake.message}")
  }
}

fn start_of(date: time.Date) -> Instant {
  clocks.midnight(date) else fail Failure.bad_input("the year has to be from 1970 to 9997")
}

// Returns what to print.
fn run(options: Options) -> Text {
  family = read_family(options)
  match options.command {
    :hours(date) => reports.hours(family, start_of(date))
  }
}

fn report_error(exit_code: u8, message: Str) -> u8 {
  io.report(exit_code, "turns: {system.unquoted_line(message)}")
}

fn main() -> u8 {
  options = cli.read<Options>("turns") catch e { return cli.report(e) }
  output = run(options) catch failure {
    return match failure {
      :bad_input(message) => report_error(2, message)
      :not_written(message) => report_error(3, message)
    }
  }

  io.write_stdout(output) catch e {
    return report_error(3, "the output was lost: {e.unquoted()}")
  }

  0
}
