// Why `plan` may find nothing, and what it says then.
import time
import server/scenarios { CommandResult, read_file, run_command }
import /src/clocks
import /src/main {
  add_lines, example_with, failure, plan_next_week, plan_saturday, with_example, with_family,
}
import /src/samples { example_file }

with scenarios

const next_week = "7 days from 2027-01-08 08:00 UTC"

fn no_plan(period: Str, reasons: Str) -> CommandResult {
  failure(1, "no call can reach everyone in the {period}; {reasons}; see `turns hours DATE`")
}

test "no call is planned past the end of a clock table" {
  with_example(() => {
    plan_in_march = "plan --from 2028-03-05 --now 2028-03-01T00:00:00Z"
    expect run_command("{plan_in_march} --days 8")
      == failure(1, "Montreal's table of clock changes has to reach Sunday 12 March 2028")
    expect run_command("{plan_in_march} --days 7").exit_code == 0
  })
}

test "a search can't pass a table's end, though the clocks then go back over it" {
  text = """
    household A
    clock UTC+01:00
    change 2027-01-10 00:30 UTC-01:00
    through 2027-01-09
    hours sat 22-01 0
    household B
    clock UTC+00:00
    hours sat 23-24 0
    """
  with_family(text, () => {
    expect run_command("{plan_saturday} --days 1")
      == failure(1, "A's table of clock changes has to reach Sunday 10 January 2027")
  })
}

test "a household's clock table is checked though it would be excused" {
  with_family(example_with("Montreal", "away 2028-01-01..2028-12-31"), () => {
    expect run_command("plan --from 2028-03-05 --days 8 --now 2028-03-01T00:00:00Z")
      == failure(1, "Montreal's table of clock changes has to reach Sunday 12 March 2028")
  })
}

test "nothing is saved if too many households are away" {
  var text = example_file()
  for name in ["Beirut", "Montreal", "Sydney"] {
    text = add_lines(text, name, "away 2027-01-01..2027-01-31")
  }

  with_family(text, () => {
    expect run_command(plan_next_week)
      == failure(1, "too many households are away in the {next_week}: Beirut, Montreal, Sydney")
    expect read_file("calls.json") is none
  })
}

test "nothing is saved if no call can reach everyone" {
  with_family(example_file() + "household Paris\nclock UTC+01:00\nhours tue 9-10 0", () => {
    expect run_command("{plan_saturday} --days 1")
      == no_plan("1 day from 2027-01-09 00:00 UTC", "no possible hour: Paris")
    expect read_file("calls.json") is none
  })
}

test "a refusal names those who are partly away" {
  text = example_with("Beirut", "away 2027-01-01..2027-01-14")
  with_family(add_lines(text, "Sydney", "away 2027-01-09..2027-01-31"), () => {
    expect run_command(plan_next_week) == no_plan(next_week, "partly away: Beirut, Sydney")
  })
}

test "a refusal names those with no possible hour, and not the excused" {
  var text = example_with("Beirut", "away 2027-01-01..2027-01-31")
  text = add_lines(text, "Montreal", "on 2027-01-01..2027-01-31 00-24 impossible")
  text = add_lines(text, "Sydney", "away 2027-01-12")
  with_family(text, () => {
    expect run_command(plan_next_week)
      == no_plan(next_week, "partly away: Sydney; no possible hour: Montreal")
  })
}

test "a refusal goes by the search's first and last minutes" {
  text = """
    household A
    clock UTC+00:00
    hours daily 09-10 0
    away 2027-01-10
    household B
    clock UTC+00:00
    hours sun 00-01 0
    household C
    clock UTC+00:00
    hours daily 15-16 0
    away 2027-01-08
    """
  with_family(text, () => {
    (from, reasons) = each(
      ("08 23:59", "partly away: C; no possible hour: B"),
      ("09 00:00", "no possible hour: B"),
      ("09 00:01", "partly away: A"),
    )
    now = time.parse("2027-01-{from.replace(" ", "T")}:00Z") else panic("it's a time")
    expect run_command("plan --days 1 --now {now - 24h}")
      == no_plan("1 day from 2027-01-{from} UTC", reasons)
  })
}
