// The options and the family file that every command reads.
import server/scenarios { CommandResult, read_file, run_command, write_file }
import /src/main { beirut_and_delhi, failure, plan_next_week, with_example, with_family }
import /src/samples { example_file }

with scenarios

fn hidden_line_failure(line: Int, code: Str) -> CommandResult {
  failure(2, "family.txt:{line}: text follows the line break {code}, so put a newline there")
}

test "without --now, the time is the machine's" {
  with_example(() => {
    // The simulated clock starts on Monday 1 March 2027.
    expect run_command("plan").stdout.contains("from 2027-03-06 12:00 UTC")
    expect run_command("record 1 Beirut") == failure(1, "call 1 hasn't started yet")
  })
}

test "bad input is explained" {
  with_example(() => {
    write_file("other.txt", "household A\nclock +2\n")
    expect run_command("--family other.txt hours 2027-01-09")
      == failure(2, "other.txt:2: expected an offset like UTC+02:00 or UTC-03:30, not +2")
    expect run_command("hours 2027-01-09 --family gone.txt")
      == failure(2, "gone.txt: no such file or folder")
    expect run_command("hours 1969-01-09") == failure(2, "the year has to be from 1970 to 9997")
    write_file("other.txt", "")
    expect run_command("--family other.txt status")
      == failure(2, "other.txt: a call needs at least two households")
    expect run_command("plan --now tomorrow")
      == failure(2, "--now needs a time like 2027-01-09T21:00:00Z")
    expect run_command("plan --now {each("1969-12-31T23:59:59Z", "9998-01-01T00:00:00Z")}")
      == failure(2, "the year has to be from 1970 to 9997")
    expect run_command("plan --now 9997-12-31T00:00:00Z") == failure(1, "it's too late in 9997")
  })
}

test "dates that can't be right are explained" {
  (dates, message) = each(
    ("2027-01-20..2027-01-19", "the range 2027-01-20..2027-01-19 ends before it begins"),
    ("2027-02-29", "expected dates like 2027-01-09 or 2027-07-01..2027-08-31, not 2027-02-29"),
  )
  with_family("household Beirut\nclock UTC+02:00\nhours daily 07-23 0\naway {dates}", () => {
    expect run_command(plan_next_week) == failure(2, "family.txt:4: {message}")
  })
}

test "a trip isn't hidden by the comment before it" {
  (line_break, code) = each(("\u{2028}", "U+2028"), ("\r", "U+000D"))
  with_family(example_file() + "# trip{line_break}away 2027-01-01..2027-01-31\n", () => {
    expect run_command(plan_next_week) == hidden_line_failure(56, code)
    expect read_file("calls.json") is none
  })
}

test "a lone carriage return is found among Windows line endings" {
  text = beirut_and_delhi + "# a wedding\ron 2027-01-08 17-19 impossible\n"
  with_family(text.replace("\n", "\r\n"), () => {
    expect run_command(plan_next_week) == hidden_line_failure(7, "U+000D")
  })
}
