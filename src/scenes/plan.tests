// The calls that `plan` chooses, and when its search begins.
import time
import server/scenarios { CommandResult, run_command }
import /src/clocks
import /src/main {
  always_free, example_with, failure, first_invitation, plan_next_week, plan_saturday,
  plan_weekdays, with_example, with_family,
}

with scenarios

test "a plan is saved, and its invitation can be printed again" {
  with_example(() => {
    expect run_command("invite") == failure(1, "no call is open, so plan one first")
    expect run_command(plan_saturday) == CommandResult { stdout: first_invitation }
    expect run_command("invite") == CommandResult { stdout: first_invitation }
    expect run_command(plan_saturday)
      == failure(1, "call 1 is still open, so record who came or cancel it first")
  })
}

test "on weekdays there are two linked calls, which are settled one at a time" {
  with_example(() => {
    expect run_command(plan_weekdays).stdout == """
      No single hour works for everyone, so there are two linked calls.
      On both, to carry the news: São Paulo, Sydney.

      You're invited to family call 1, for an hour from 2027-01-11 00:00 UTC.
        Montreal   Sunday 10 January 2027  19:00 (UTC-05:00)  0 points
        São Paulo  Sunday 10 January 2027  21:00 (UTC-03:00)  0 points
        Sydney     Monday 11 January 2027  11:00 (UTC+11:00)  0 points

      You're invited to family call 2, for an hour from 2027-01-11 10:00 UTC.
        Beirut     Monday 11 January 2027  12:00 (UTC+02:00)  0 points
        São Paulo  Monday 11 January 2027  07:00 (UTC-03:00)  1 point
        Sydney     Monday 11 January 2027  21:00 (UTC+11:00)  0 points

      """
    expect run_command("cancel 1").exit_code == 0
    expect run_command("invite").stdout.starts_with("You're invited to family call 2,")
    expect run_command(plan_weekdays)
      == failure(1, "call 2 is still open, so record who came or cancel it first")
  })
}

test "a plan goes by the ratings of particular dates" {
  lines = """
    on 2027-01-09..2027-01-10 06-17 impossible
    on 2027-01-11 07-08 impossible
    on 2027-01-12 07-08 1
    on 2027-01-11..2027-01-13 07-09 0
    on 2027-01-13 06-10 3
    """
  with_family(example_with("Montreal", lines), () => {
    expect run_command(plan_next_week).stdout == """
      You're invited to family call 1, for an hour from 2027-01-12 12:00 UTC.
        Beirut     Tuesday 12 January 2027  14:00 (UTC+02:00)  0 points
        Montreal   Tuesday 12 January 2027  07:00 (UTC-05:00)  1 point
        São Paulo  Tuesday 12 January 2027  09:00 (UTC-03:00)  1 point
        Sydney     Tuesday 12 January 2027  23:00 (UTC+11:00)  2 points

      """
  })
}

test "an on line for a whole day frees its night too" {
  with_family(example_with("Sydney", "on 2027-01-10 00-24 1"), () => {
    expect run_command(plan_next_week).stdout == """
      You're invited to family call 1, for an hour from 2027-01-09 13:00 UTC.
        Beirut     Saturday 9 January 2027  15:00 (UTC+02:00)  0 points
        Montreal   Saturday 9 January 2027  08:00 (UTC-05:00)  0 points
        São Paulo  Saturday 9 January 2027  10:00 (UTC-03:00)  0 points
        Sydney     Sunday 10 January 2027   00:00 (UTC+11:00)  1 point

      """
  })
}

test "a plan gives a day's notice, unless it's asked for today" {
  with_example(() => {
    now = "--now 2027-01-09T12:30:00Z"
    expect run_command("plan --calls a {now}").stdout.contains("2027-01-10 19:00 UTC")
    expect run_command("plan --calls b {now} --from 2027-01-09").stdout
      .contains("2027-01-09 19:00 UTC")
    expect run_command("plan {now} --from 2027-01-08")
      == failure(1, "Friday 8 January 2027 has already passed")
  })
}

test "a call isn't planned for a minute that has already begun" {
  with_example(() => {
    (now, start) = each(("12:00:00", "12:00"), ("12:00:00.5", "19:00"), ("12:00:45", "19:00"))
    expect run_command("plan --from 2027-01-09 --days 1 --now 2027-01-09T{now}Z").stdout
      .contains("from 2027-01-09 {start} UTC")
  })
}

test "a day hasn't passed until its last minute is over" {
  with_example(() => {
    expect run_command("plan --from 2027-01-08 --now 2027-01-08T23:59:30Z").stdout
      == first_invitation
  })
}

test "a search begins when it should, to the microsecond" {
  with_family(always_free, () => {
    midnight = time.parse("2027-01-09T00:00:00Z") else panic("it's a time")
    now = midnight + each(0h, 12h, 24h) + each(-60s, -30s, -1us, 0s, 1us, 1ms, 30s, 60s)
    has_day = each(false, true)
    result = run_command("plan --now {now} {if has_day { "--from 2027-01-09" } else { "" }}")
    if has_day and now >= midnight + 24h {
      expect result == failure(1, "Saturday 9 January 2027 has already passed")
    } else {
      earliest = if has_day { max(now, midnight) } else { now + 24h }
      expect result.stdout.contains(clocks.utc_text(earliest.round_up(1h).seconds() / 60))
    }
  })
}
