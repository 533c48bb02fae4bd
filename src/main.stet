// The `turns` command. Only this module reads files, prints or looks at the time.
import cli
import io
import json
import system
import time
import ./clocks { Instant }
import ./commands { Answer }
import ./family_file
import ./households { Household }
import ./planner
import ./records { Names, Record }
import ./reports
import ./searches

// Chooses the next family call across time zones, and remembers who came.
data Options {
  family: cli.File?,  // the households' hours and clock changes (default: family.txt)
  calls: cli.File?,   // the saved record of calls (default: calls.json)
  now: Text?,         // act as if it were this time, such as 2027-01-09T21:00:00Z
  command: Command,
}

type Command =
  | plan(PlanOptions)  // choose the next call, and print its invitation
  | invite  // print the invitation again
  | record(call: Int, households: Names, SettleOptions)  // record who came to a call
  | cancel(call: Int, SettleOptions)  // record that a call is off, or that nobody came
  | status  // show who has borne the most, and who hasn't spoken with whom
  | hours(date: time.Date)  // show what each hour of a UTC day would cost each household

data PlanOptions {
  from: time.Date?,          // the first UTC day to look at (default: 24 hours from now)
  days: searches.Days = 7,   // how many days to look at
  extra: planner.Extra = 0,  // pay up to N more points, to spare those who have borne the most
}

data SettleOptions {
  correct: Bool,  // replace what was recorded for this call
}

Options is cli.Cli { now as "--now TIME", command as "COMMAND" }
PlanOptions is cli.Cli { from as "--from DATE" }

type Failure = bad_input(Text) | not_saved(Text)

// A file is only ever written by `io.update`, which is all or nothing, and which runs take in turn.
claim never uses files except [files.read, io.update]

// What's printed is the answer of a command that has finished, so its change has been saved.
claim before io.write_stdout(text) { last run returned answer and text == answer.output.bytes }

fn read_family(options: Options) -> List<Household> {
  path: Path = if options.family is some(file) { file.path() } else { "family.txt" }
  text = io.read_text(path) catch e { fail Failure.bad_input(e.unquoted()) }
  family_file.parse(text) catch mistake {
    place = if mistake.line is some(line) { "{path}:{line}" } else { "{path}" }
    fail Failure.bad_input("{place}: {mistake.message}")
  }
}

fn record_path(options: Options) -> Path {
  if options.calls is some(file) { file.path() } else { "calls.json" }
}

fn encode_record(record: Record) -> List<u8> {
  // What's saved reads back as the same record.
  claim every path: Path { decode_record(path, result) == record }

  concat([json.pretty(json.encode(record)), "\n"])
}

// A missing record is an empty one. A damaged record isn't, since saving would then erase it.
fn decode_record(path: Path, contents: [u8]?) -> Record {
  saved = contents else return Record()
  json.decode_saved<Record>(saved) catch e {
    fail Failure.bad_input("{path} isn't a valid record: {e}")
  }
}

fn read_record(path: Path) -> Record {
  contents = io.read(path) catch e {
    if e.reason is :missing { return Record() }
    fail Failure.bad_input(e.unquoted())
  }

  decode_record(path, contents)
}

// Every change to the record goes through here. Other runs wait their turn, and nothing is printed
// until the change has been saved.
fn change_record(
  path: Path,
  change: pure fn(edit Record) -> Answer fails commands.Refused,
) -> Answer {
  var answer = Answer { output: "" }
  io.update(path, contents => {
    var record = decode_record(path, contents)
    answer = change(edit record)
    encode_record(record)
  }) catch io.Error(e) {
    fail Failure.not_saved("couldn't update the record: {e.unquoted()}")
  }

  answer
}

fn start_of(date: time.Date) -> Instant {
  clocks.midnight(date) else fail Failure.bad_input(clocks.year_out_of_range)
}

fn current_moment(options: Options) -> Moment {
  text = options.now else return Clock.now()
  time.parse(text) else fail Failure.bad_input("--now needs a time like 2027-01-09T21:00:00Z")
}

fn minute_of(moment: Moment) -> Instant {
  Instant.of(moment.ms().floor_div(60_000)) else fail Failure.bad_input(clocks.year_out_of_range)
}

fn run(options: Options) -> Answer {
  // Only these commands write, and each only succeeds once its one update has been saved.
  spec writes = options.command is :plan(_) | :record(_, _, _) | :cancel(_, _)
  claim io.update.calls.size <= if writes { 1 } else { 0 }
  claim if succeeds and writes { io.update returned _ }

  family = read_family(options)
  path = record_path(options)
  moment = current_moment(options)
  now = minute_of(moment)
  match options.command {
    :plan(how) => {
      first_day: Instant? = if how.from is some(date) { start_of(date) } else { none }
      change_record(path, (edit record) => {
        commands.plan(edit record, family, moment, first_day, how.days, how.extra)
      })
    }
    :invite => Answer { output: commands.invite(read_record(path), family) }
    :record(call, names, how) => change_record(path, (edit record) => {
      Answer { output: commands.settle(edit record, family, now, call, names, how.correct) }
    })
    :cancel(call, how) => change_record(path, (edit record) => {
      Answer { output: commands.settle(edit record, family, now, call, [], how.correct) }
    })
    :status => Answer { output: reports.status(family, read_record(path)) }
    :hours(date) => Answer { output: commands.hours(family, start_of(date)) }
  }
}

fn report_error(exit_code: u8, message: Str) -> u8 {
  io.report(exit_code, "turns: {system.unquoted_line(message)}")
}

fn main() -> u8 {
  options = cli.read<Options>("turns") catch e { return cli.report(e) }
  answer = run(options) catch failure {
    return match failure {
      commands.Refused(refused) => report_error(1, refused.message)
      Failure(:bad_input(message)) => report_error(2, message)
      Failure(:not_saved(message)) => report_error(3, message)
    }
  }

  for warning in answer.warnings { Log.line("turns: {system.unquoted_line(warning)}") }
  io.write_stdout(answer.output) catch e {
    return report_error(3, "the output was lost: {e.unquoted()}")
  }

  0
}
