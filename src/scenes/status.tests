// What `status` shows.
import server/scenarios { run_command, write_file }
import /src/main { after_the_call, failure, past_call, plan_saturday, with_example, write_calls }
import /src/samples { example_file }

with scenarios

test "status shows points, silences and open calls" {
  with_example(() => {
    expect run_command("status").stdout.ends_with("never\n\nNo call is open.\n")
    expect run_command(plan_saturday).exit_code == 0
    expect run_command("record 1 Beirut Sydney {after_the_call}").exit_code == 0
    expect run_command("plan {after_the_call}").exit_code == 0
    expect run_command("status").stdout == """
      Borne so far, most first:
        Sydney     2 points  1 call
        Beirut     0 points  1 call
        Montreal   0 points  0 calls
        São Paulo  0 points  0 calls

      Last spoke, longest ago first:
        Beirut and Montreal     never
        Beirut and São Paulo    never
        Montreal and São Paulo  never
        Montreal and Sydney     never
        São Paulo and Sydney    never
        Beirut and Sydney       2027-01-09 12:00 UTC

      Call 2, at 2027-01-16 12:00 UTC, is open.

      """

    write_file("family.txt", example_file().replace("Sydney", "Canberra"))
    expect run_command("status").stdout.contains("sydney     2 points  1 call   not in the family")
  })
}

test "status follows a family with a past through two linked calls" {
  with_example(() => {
    write_calls([
      past_call(29961360, [("beirut", 0), ("montreal", 2), ("sydney", 2), ("paris", 1)]),
      past_call(29980920, [("montreal", 0), ("são paulo", 3), ("sydney", 0)]),
    ])
    now = "--now 2027-01-14T08:00:00Z"
    planned = run_command("plan --from 2027-01-19 --days 3 --extra 1000000 {now}")
    expect planned.stderr == "turns: paris is in the record, but not in the family file\n"
    expect planned.stdout == """
      No single hour works for everyone, so there are two linked calls.
      On both, to carry the news: São Paulo, Sydney.

      You're invited to family call 3, for an hour from 2027-01-19 00:00 UTC.
        Montreal   Monday 18 January 2027   19:00 (UTC-05:00)  0 points
        São Paulo  Monday 18 January 2027   21:00 (UTC-03:00)  0 points
        Sydney     Tuesday 19 January 2027  11:00 (UTC+11:00)  0 points

      You're invited to family call 4, for an hour from 2027-01-19 10:00 UTC.
        Beirut     Tuesday 19 January 2027  12:00 (UTC+02:00)  0 points
        São Paulo  Tuesday 19 January 2027  07:00 (UTC-03:00)  1 point
        Sydney     Tuesday 19 January 2027  21:00 (UTC+11:00)  0 points

      """
    expect run_command("status {now}").stdout == """
      Borne so far, most first:
        São Paulo  3 points  1 call
        Montreal   2 points  2 calls
        Sydney     2 points  2 calls
        paris      1 point   1 call   not in the family file
        Beirut     0 points  1 call

      Last spoke, longest ago first:
        Beirut and São Paulo    never
        Beirut and Montreal     2026-12-19 12:00 UTC
        Beirut and Sydney       2026-12-19 12:00 UTC
        Montreal and São Paulo  2027-01-02 02:00 UTC
        Montreal and Sydney     2027-01-02 02:00 UTC
        São Paulo and Sydney    2027-01-02 02:00 UTC

      Call 3, at 2027-01-19 00:00 UTC, is open.
      Call 4, at 2027-01-19 10:00 UTC, is open.

      """
    expect run_command("record 4 Beirut --now 2027-01-19T09:59:59Z")
      == failure(1, "call 4 hasn't started yet")
    expect run_command("cancel 4 {now}").stdout == """
      Call 4 is canceled, and nobody is charged.
      Call 3 is still open, but it leaves out: Beirut.

      """
  })
}
