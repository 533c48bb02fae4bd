// What `plan` does with `--extra`.
import server/scenarios { CommandResult, read_file, run_command }
import /src/main {
  after_the_call, past_call, plan_saturday, with_example, with_family, write_calls,
}

with scenarios

const plan_in_june = "plan --now 2027-06-10T08:00:00Z"

fn write_three_late_nights_for_sydney() {
  guests: List<(Text, Int)> = [("beirut", 0), ("montreal", 0), ("são paulo", 0), ("sydney", 1)]
  write_calls([30183120, 30193200, 30203280].map(start => past_call(start, guests)))
}

fn usual_june_invitation(number: Int, day: Int) -> Text {
  """
    You're invited to family call {number}, for an hour from 2027-06-{day} 12:00 UTC.
      Beirut     Saturday {day} June 2027  15:00 (UTC+03:00)  0 points
      Montreal   Saturday {day} June 2027  08:00 (UTC-04:00)  0 points
      São Paulo  Saturday {day} June 2027  09:00 (UTC-03:00)  0 points
      Sydney     Saturday {day} June 2027  22:00 (UTC+10:00)  1 point

    """
}

test "two extra points give Sydney a week off, and aren't remembered" {
  with_example(() => {
    write_three_late_nights_for_sydney()
    expect run_command("{plan_in_june} --extra 2").stdout == """
      You're invited to family call 4, for an hour from 2027-06-12 11:00 UTC.
        Beirut     Saturday 12 June 2027  14:00 (UTC+03:00)  0 points
        Montreal   Saturday 12 June 2027  07:00 (UTC-04:00)  2 points
        São Paulo  Saturday 12 June 2027  08:00 (UTC-03:00)  1 point
        Sydney     Saturday 12 June 2027  21:00 (UTC+10:00)  0 points

      """
    expect run_command("record 4 Beirut Montreal Sydney --now 2027-06-12T13:00:00Z").stdout == """
      Call 4, at 2027-06-12 11:00 UTC, is recorded.
        Beirut     came         0 points
        Montreal   came         2 points
        Sydney     came         0 points
        São Paulo  didn't come  not charged

      """
    expect run_command("plan --now 2027-06-17T08:00:00Z")
      == CommandResult { stdout: usual_june_invitation(5, 19) }
  })
}

test "an allowance that's too small changes nothing" {
  with_example(() => {
    write_three_late_nights_for_sydney()
    expect run_command("{plan_in_june} {each("", "--extra 0", "--extra 1")}")
      == CommandResult { stdout: usual_june_invitation(4, 12) }
  })
}

test "the largest allowance changes nothing while all have borne the same" {
  with_example(() => {
    expect run_command("{plan_in_june} --extra 1000000")
      == CommandResult { stdout: usual_june_invitation(1, 12) }
  })
}

test "an allowance spares equals together, and the excused don't count" {
  text = """
    household Beirut
    clock UTC+02:00
    hours daily 11-12 2
    hours daily 12-13 0
    hours daily 13-14 1
    hours daily 14-15 2
    hours daily 15-16 0
    household Montreal
    clock UTC-05:00
    hours daily 04-05 2
    hours daily 05-06 3
    hours daily 06-07 1
    hours daily 07-08 0
    hours daily 08-09 0
    household São Paulo
    clock UTC-03:00
    hours daily 06-07 0
    hours daily 07-08 2
    hours daily 08-09 3
    hours daily 09-10 2
    hours daily 10-11 0
    household Sydney
    clock UTC+11:00
    hours daily 20-21 0
    hours daily 21-22 0
    hours daily 22-23 1
    hours daily 23-24 3
    hours daily 00-01 8
    household Kathmandu
    clock UTC+05:45
    hours daily 08-22 0
    away 2027-01-05..2027-01-31
    """
  with_family(text, () => {
    borne: List<(Text, Int)> = [
      ("beirut", 4),
      ("montreal", 4),
      ("são paulo", 1),
      ("sydney", 0),
      ("kathmandu", 9),
    ]
    write_calls([past_call(29981520, borne)])
    expect run_command("{plan_saturday} --days 1 --extra 3").stdout == """
      You're invited to family call 2, for an hour from 2027-01-09 12:00 UTC.
        Beirut     Saturday 9 January 2027  14:00 (UTC+02:00)  2 points
        Montreal   Saturday 9 January 2027  07:00 (UTC-05:00)  0 points
        São Paulo  Saturday 9 January 2027  09:00 (UTC-03:00)  2 points
        Sydney     Saturday 9 January 2027  23:00 (UTC+11:00)  3 points

      Away, so not invited: Kathmandu.

      """
  })
}

test "there's one allowance for two linked calls" {
  text = """
    household Beirut
    clock UTC+02:00
    hours daily 07-08 2
    hours daily 08-09 1
    hours daily 20-21 2
    hours daily 21-22 0
    household Montreal
    clock UTC-05:00
    hours daily 13-14 0
    hours daily 14-15 4
    household Sydney
    clock UTC+11:00
    hours daily 16-17 0
    hours daily 17-18 2
    """
  with_family(text, () => {
    write_calls([
      past_call(29981100, [("beirut", 2), ("sydney", 0)]),
      past_call(29981880, [("beirut", 2), ("montreal", 0)]),
    ])
    expect run_command("{plan_saturday} --days 1 --extra 2").stdout == """
      No single hour works for everyone, so there are two linked calls.
      On both, to carry the news: Beirut.

      You're invited to family call 3, for an hour from 2027-01-09 05:00 UTC.
        Beirut  Saturday 9 January 2027  07:00 (UTC+02:00)  2 points
        Sydney  Saturday 9 January 2027  16:00 (UTC+11:00)  0 points

      You're invited to family call 4, for an hour from 2027-01-09 19:00 UTC.
        Beirut    Saturday 9 January 2027  21:00 (UTC+02:00)  0 points
        Montreal  Saturday 9 January 2027  14:00 (UTC-05:00)  4 points

      """
  })
}

test "an allowance that isn't a whole number up to a million is refused" {
  with_example(() => {
    value = each("1000001", "-1", "1.5", "1e3", "two", "''", "", "99999999999999999999")
    result = run_command("{plan_in_june} --extra {value}")
    expect result.exit_code == 2 and result.stdout == "" and result.stderr.contains("--extra")
    expect read_file("calls.json") is none
  })
}

test "only plan takes an allowance" {
  with_example(() => {
    expect run_command(plan_saturday).exit_code == 0
    saved = read_file("calls.json")
    command = each("invite", "status", "hours 2027-01-09", "record 1 Beirut", "cancel 1")
    result = run_command("{command} --extra 1 {after_the_call}")
    expect result.exit_code == 2 and result.stdout == "" and result.stderr.contains("--extra")
    expect read_file("calls.json") == saved
  })
}
