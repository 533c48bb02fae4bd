// What `plan` does about households that are away.
import server/scenarios { CommandResult, run_command, write_file }
import /src/main {
  after_the_call, always_free, example_with, kathmandu, plan_next_week, plan_weekdays, with_example,
  with_family,
}
import /src/samples { example_file }

with scenarios

test "a household that's home for part of the search is still reached" {
  with_family(example_with("Montreal", "away 2027-01-09..2027-01-10"), () => {
    expect run_command(plan_next_week).stdout == """
      No single hour works for everyone, so there are two linked calls.
      On both, to carry the news: São Paulo, Sydney.

      You're invited to family call 1, for an hour from 2027-01-08 10:00 UTC.
        Beirut     Friday 8 January 2027  12:00 (UTC+02:00)  0 points
        São Paulo  Friday 8 January 2027  07:00 (UTC-03:00)  1 point
        Sydney     Friday 8 January 2027  21:00 (UTC+11:00)  0 points

      You're invited to family call 2, for an hour from 2027-01-08 22:00 UTC.
        Montreal   Friday 8 January 2027    17:00 (UTC-05:00)  0 points
        São Paulo  Friday 8 January 2027    19:00 (UTC-03:00)  0 points
        Sydney     Saturday 9 January 2027  09:00 (UTC+11:00)  0 points

      """
  })
}

test "a plan goes ahead without those who are away, and goes on naming them" {
  sydney_away =
    example_with("Sydney", "away 2027-01-01..2027-01-14\non 2027-01-15 06-24 impossible")
  with_family(sydney_away + kathmandu + "away 2027-01-08..2027-01-20", () => {
    invitation = """
      You're invited to family call 1, for an hour from 2027-01-09 13:00 UTC.
        Beirut     Saturday 9 January 2027  15:00 (UTC+02:00)  0 points
        Montreal   Saturday 9 January 2027  08:00 (UTC-05:00)  0 points
        São Paulo  Saturday 9 January 2027  10:00 (UTC-03:00)  0 points

      Away, so not invited: Sydney, Kathmandu.

      """
    expect run_command(plan_next_week) == CommandResult { stdout: invitation }

    // They have come home, or been renamed or removed.
    write_file(
      "home.txt",
      each(example_file() + kathmandu, example_file().replace("Sydney", "Perth")),
    )
    expect run_command("invite --family home.txt") == CommandResult { stdout: invitation }
    expect run_command("record 1 Beirut Montreal Kathmandu {after_the_call}").stdout == """
      Call 1, at 2027-01-09 13:00 UTC, is recorded.
        Beirut     came            0 points
        Montreal   came            0 points
        Kathmandu  came uninvited  3 points
        São Paulo  didn't come     not charged

      """
  })
}

test "the excused are named once, while either of two linked calls is open" {
  with_example(() => {
    without_them = run_command("{plan_weekdays} --calls other.json").stdout
    ending = "\nAway, so not invited: Kathmandu.\n"
    write_file("family.txt", example_file() + kathmandu + "away 2027-01-01..2027-01-31")
    expect run_command(plan_weekdays).stdout == without_them + ending

    canceled = each(1, 2)
    expect run_command("cancel {canceled}").exit_code == 0
    expect run_command("cancel {canceled} --calls other.json").exit_code == 0
    expect run_command("invite").stdout == run_command("invite --calls other.json").stdout + ending

    // The next plan has its own names.
    expect run_command("cancel {3 - canceled}").exit_code == 0
    expect not run_command("plan --now 2027-02-01T00:00:00Z").stdout.contains("Away")
  })
}

test "an excused household's clock offers no starting times" {
  with_family(always_free + kathmandu + "away 2027-01-08..2027-01-20", () => {
    expect run_command("plan --now 2027-01-07T08:01:00Z").stdout.contains("2027-01-08 09:00 UTC")
  })
}
