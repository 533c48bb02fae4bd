// These tests run the real main on a simulated machine.
import json { Json }
import server/scenarios { CommandResult, read_file, run_command, write_file }
import ./samples { example_file }

pub fn with_no_files(scene: fn()) { scenarios.run(main, autostart: false, scene) }

// Runs a scene on a machine that has this family file, and no record yet.
fn with_family(text: Str, scene: fn()) {
  scenarios.run(main, autostart: false, files: [("family.txt", text.bytes)], scene)
}

fn with_example(scene: fn()) { with_family(example_file(), scene) }

fn failure(exit_code: Int, message: Str) -> CommandResult {
  CommandResult { exit_code, stderr: "turns: {message}\n" }
}

// Returns a family file with these lines added to one household's part.
fn add_lines(text: Str, name: Str, lines: Str) -> Text {
  text.replace("household {name}\n", "household {name}\n{lines}\n")
}

fn example_with(name: Str, lines: Str) -> Text { add_lines(example_file(), name, lines) }

// Two households that keep UTC, and are free at any hour.
const always_free = """
  household A
  clock UTC+00:00
  hours daily 00-24 0
  household B
  clock UTC+00:00
  hours daily 00-24 0

  """

const beirut_and_delhi = """
  household Beirut
  clock UTC+02:00
  hours daily 13-16 2
  household Delhi
  clock UTC+05:30
  hours daily 17-19 0

  """

const paris = """
  household Paris
  clock UTC+01:00
  hours daily 06-09 3
  hours daily 09-22 0

  """

const kathmandu = """
  household Kathmandu
  clock UTC+05:45
  hours daily 07-21 0
  hours daily 21-23 3
  on 2027-02-01 09-12 50

  """

// For the example, the first two give one call, and the others give two linked calls.
const plan_saturday = "plan --from 2027-01-09 --now 2027-01-07T08:00:00Z"
const plan_next_week = "plan --now 2027-01-07T08:00:00Z"
const plan_weekdays = "plan --from 2027-01-11 --days 4 --now 2027-01-07T08:00:00Z"
const plan_two_calls = "plan --from 2027-01-19 --days 3 --now 2027-01-07T08:00:00Z"

const first_invitation = """
  You're invited to family call 1, for an hour from 2027-01-09 12:00 UTC.
    Beirut     Saturday 9 January 2027  14:00 (UTC+02:00)  0 points
    Montreal   Saturday 9 January 2027  07:00 (UTC-05:00)  2 points
    São Paulo  Saturday 9 January 2027  09:00 (UTC-03:00)  0 points
    Sydney     Saturday 9 January 2027  23:00 (UTC+11:00)  2 points

  """

const after_the_call = "--now 2027-01-09T22:00:00Z"

// These have the form of calls.json.
data SavedCall { start: Int, invited: Map<Text, Int>, came: Map<Text, Int>? = none }
data Saved is Json { calls: List<SavedCall> }

// Each guest is given as its name in the record, and its points.
fn open_call(start: Int, invited: [(Text, Int)]) -> SavedCall {
  SavedCall { start, invited: Map.of_pairs(invited) }
}

fn settled_call(start: Int, invited: [(Text, Int)], came: [(Text, Int)]) -> SavedCall {
  SavedCall { ..open_call(start, invited), came: Map.of_pairs(came) }
}

// All the guests came to this one.
fn past_call(start: Int, guests: [(Text, Int)]) -> SavedCall { settled_call(start, guests, guests) }

fn write_calls(calls: [SavedCall]) { write_file("calls.json", json.encode(Saved { calls })) }

test "hours shows local times and points across a clock change" with scenarios {
  with_example(() => {
    lines = run_command("hours 2027-03-27").stdout.lines().map(line => "{line}")
    expect lines.size == 27
    expect lines[2] == "UTC    Beirut       Montreal     São Paulo    Sydney"
    expect lines[24] == "21:00  Sat 23:00 -  Sat 17:00 0  Sat 18:00 0  Sun 08:00 0"
    expect lines[25] == "22:00  Sun 01:00 -  Sat 18:00 0  Sat 19:00 0  Sun 09:00 0"
  })
}

test "bad input is explained" with scenarios {
  with_example(() => {
    write_file("other.txt", "household A\nclock +2\n")
    expect run_command("--family other.txt hours 2027-01-09")
      == failure(2, "other.txt:2: expected an offset like UTC+02:00 or UTC-03:30, not +2")
    expect run_command("hours 2027-01-09 --family gone.txt")
      == failure(2, "gone.txt: no such file or folder")
    expect run_command("hours 1969-01-09") == failure(2, "the year has to be from 1970 to 9997")
    write_file("other.txt", "")
    expect run_command("--family other.txt status")
      == failure(2, "other.txt: a call needs at least two households")
    expect run_command("plan --now tomorrow")
      == failure(2, "--now needs a time like 2027-01-09T21:00:00Z")
    expect run_command("plan --now {each("1969-12-31T23:59:59Z", "9998-01-01T00:00:00Z")}")
      == failure(2, "the year has to be from 1970 to 9997")
    expect run_command("plan --now 9997-12-31T00:00:00Z") == failure(1, "it's too late in 9997")
  })
}

test "a plan is saved, and its invitation can be printed again" with scenarios {
  with_example(() => {
    expect run_command("invite") == failure(1, "no call is open, so plan one first")
    expect run_command(plan_saturday) == CommandResult { stdout: first_invitation }
    expect run_command("invite") == CommandResult { stdout: first_invitation }
    expect run_command(plan_saturday)
      == failure(1, "call 1 is still open, so record who came or cancel it first")
  })
}

test "a plan gives a day's notice, unless it's asked for today" with scenarios {
  with_example(() => {
    now = "--now 2027-01-09T12:30:00Z"
    expect run_command("plan --calls a {now}").stdout.contains("2027-01-10 19:00 UTC")
    expect run_command("plan --calls b {now} --from 2027-01-09").stdout
      .contains("2027-01-09 19:00 UTC")
    expect run_command("plan {now} --from 2027-01-08")
      == failure(1, "Friday 8 January 2027 has already passed")
  })
}

test "a call isn't planned for a minute that has already begun" with scenarios {
  with_example(() => {
    (now, start) = each(("12:00:00", "12:00"), ("12:00:00.5", "19:00"), ("12:00:45", "19:00"))
    expect run_command("plan --from 2027-01-09 --days 1 --now 2027-01-09T{now}Z").stdout
      .contains("from 2027-01-09 {start} UTC")
  })
}

test "a day hasn't passed until its last minute is over" with scenarios {
  with_example(() => {
    expect run_command("plan --from 2027-01-08 --now 2027-01-08T23:59:30Z").stdout
      == first_invitation
  })
}

test "a search begins when it should, to the microsecond" with scenarios {
  with_family(always_free, () => {
    midnight = time.parse("2027-01-09T00:00:00Z") else panic("it's a time")
    now = midnight + each(0h, 12h, 24h) + each(-60s, -30s, -1us, 0s, 1us, 1ms, 30s, 60s)
    has_day = each(false, true)
    result = run_command("plan --now {now} {if has_day { "--from 2027-01-09" } else { "" }}")
    if has_day and now >= midnight + 24h {
      expect result == failure(1, "Saturday 9 January 2027 has already passed")
    } else {
      earliest = if has_day { max(now, midnight) } else { now + 24h }
      expect result.stdout.contains(clocks.utc_text(earliest.round_up(1h).seconds() / 60))
    }
  })
}

test "an invitation isn't repeated once its hour has become impossible" with scenarios {
  with_example(() => {
    expect run_command(plan_saturday).exit_code == 0
    (before, after) = each(("23-24 2", "23-24 impossible"), ("UTC+11:00", "UTC+12:00"))
    write_file("family.txt", example_file().replace(before, after))
    expect run_command("invite")
      == failure(1, "the family file no longer lets Sydney make call 1, so cancel it")
  })
}

fn no_plan(period: Str, reasons: Str) -> CommandResult {
  failure(1, "no call can reach everyone in the {period}; {reasons}; see `turns hours DATE`")
}

const next_week = "7 days from 2027-01-08 08:00 UTC"

test "nothing is saved if no call can reach everyone" with scenarios {
  with_family(example_file() + "household Paris\nclock UTC+01:00\nhours tue 9-10 0", () => {
    expect run_command("{plan_saturday} --days 1")
      == no_plan("1 day from 2027-01-09 00:00 UTC", "no possible hour: Paris")
    expect read_file("calls.json") is none
  })
}

test "no call is planned past the end of a clock table" with scenarios {
  with_example(() => {
    plan_in_march = "plan --from 2028-03-05 --now 2028-03-01T00:00:00Z"
    expect run_command("{plan_in_march} --days 8")
      == failure(1, "Montreal's table of clock changes has to reach Sunday 12 March 2028")
    expect run_command("{plan_in_march} --days 7").exit_code == 0
  })
}

test "hours doesn't guess at local times past the end of a clock table" with scenarios {
  with_example(() => {
    expect run_command("hours 2028-07-01")
      == failure(1, "Beirut's table of clock changes has to reach Sunday 2 July 2028")
    expect run_command("hours 2028-03-11").exit_code == 0
  })
}

test "an invitation isn't repeated once a guest's clock table ends before it" with scenarios {
  with_example(() => {
    expect run_command(plan_saturday).exit_code == 0
    write_file("family.txt", example_file().replace("through 2028-04-01", "through 2027-01-08"))
    expect run_command("invite")
      == failure(1, "Sydney's table of clock changes has to reach Saturday 9 January 2027")
    write_file("family.txt", example_file().replace("through 2028-04-01", "through 2027-01-09"))
    expect run_command("invite").stdout == first_invitation
  })
}

test "a search can't pass a table's end, though the clocks then go back over it" with scenarios {
  text = """
    household A
    clock UTC+01:00
    change 2027-01-10 00:30 UTC-01:00
    through 2027-01-09
    hours sat 22-01 0
    household B
    clock UTC+00:00
    hours sat 23-24 0
    """
  with_family(text, () => {
    expect run_command("{plan_saturday} --days 1")
      == failure(1, "A's table of clock changes has to reach Sunday 10 January 2027")
  })
}

test "a damaged record is reported, and left alone" with scenarios {
  with_example(() => {
    damaged = each(
      "",
      "\{}",
      `{"calls":[{"start":0,"invited":{"a":1.5}}]}`,
      `{"calls":[],"x":1}`,
      `{"calls":[{"start":0,"invited":{"a":1},"came":{"a":1,"a":1}}]}`,
      `{"calls":[{"start":0,"invited":{"a":1},"came":{"a":-1}}]}`,
      `{"calls":[{"start":0,"invited":{"a":1}}`,
      `{"calls":[{"start":0,"invited":{"a":1},"excused":[]}]}`,
    )
    write_file("calls.json", damaged)
    result = run_command(each(plan_saturday, "invite", "status", "record 1 Beirut", "cancel 1"))
    expect result.exit_code == 2 and result.stderr.contains("calls.json isn't a valid record")
    expect read_file("calls.json") == damaged
  })
}

test "a record that can't be read isn't taken for an empty one" with scenarios {
  with_example(() => {
    write_file("folder/file", "")
    expect run_command("--calls folder {each("status", "invite")}")
      == failure(2, "folder: it's a folder")
    expect run_command("--calls folder {plan_saturday}")
      == failure(3, "couldn't update the record: folder: it's a folder")
  })
}

test "who came is recorded once, and can be corrected" with scenarios {
  with_example(() => {
    expect run_command(plan_saturday).exit_code == 0
    expect run_command("record 1 beirut 'São Paulo' SYDNEY {after_the_call}").stdout == """
      Call 1, at 2027-01-09 12:00 UTC, is recorded.
        Beirut     came         0 points
        São Paulo  came         0 points
        Sydney     came         2 points
        Montreal   didn't come  not charged

      """

    saved = read_file("calls.json")
    expect run_command("record 1 Sydney Beirut 'São Paulo' {after_the_call}") == CommandResult {
      stdout: "The record already says that about call 1, so nothing changes.\n",
    }

    expect run_command(each("cancel 1", "record 1 Beirut {after_the_call}"))
      == failure(1, "call 1 was recorded differently; add --correct to replace that")
    expect read_file("calls.json") == saved
    expect run_command("cancel 1 --correct").stdout
      == "Call 1 is canceled, and nobody is charged.\n"
  })
}

test "a call that was canceled and planned again is charged under only one number" with scenarios {
  with_example(() => {
    for command in [plan_saturday, "cancel 1", plan_saturday] {
      expect run_command(command).exit_code == 0
    }

    (first, second) = each((1, 2), (2, 1))
    expect run_command("record {first} Sydney --correct {after_the_call}").exit_code == 0
    expect run_command("record {second} Beirut Sydney --correct {after_the_call}") == failure(
      1,
      "Sydney is already recorded on call {first}, which is at the same time as call {second}",
    )
    expect run_command("cancel {second}").exit_code == 0
    expect run_command("status").stdout.contains("Sydney     2 points  1 call")
  })
}

test "a call that was planned again for half an hour later is charged only once" with scenarios {
  with_family(beirut_and_delhi, () => {
    guests: List<(Text, Int)> = [("beirut", 2), ("delhi", 0)]
    write_calls([
      settled_call(29990130, guests, came: []),
      settled_call(29990160, guests, came: []),
      settled_call(29990190, guests, came: [("beirut", 2)]),
    ])
    saved = read_file("calls.json")
    expect run_command("record 2 Delhi Beirut --correct {after_the_call}")
      == failure(1, "Beirut is already recorded on call 3, which is at the same time as call 2")
    expect read_file("calls.json") == saved

    // Call 1 ends just as call 3 begins.
    expect run_command("record 1 Beirut Delhi --correct {after_the_call}").stdout == """
      Call 1, at 2027-01-08 11:30 UTC, is recorded.
        Beirut  came  2 points
        Delhi   came  0 points

      """
  })
}

test "a record that has charged an hour twice is corrected a household at a time" with scenarios {
  with_example(() => {
    starts = [29990160, 29990160 + each(0, 30)]
    write_calls(starts.map(start => past_call(start, [("beirut", 2), ("sydney", 3)])))
    expect run_command("status").stdout
      .contains("Sydney     6 points  2 calls\n  Beirut     4 points  2 calls\n")
    expect run_command("record 1 Sydney --correct {after_the_call}").exit_code == 0
    expect run_command("status").stdout
      .contains("Sydney     6 points  2 calls\n  Beirut     2 points  1 call\n")
    expect run_command("record 1 Sydney Beirut --correct {after_the_call}").exit_code == 1
    expect run_command("record 2 Beirut --correct {after_the_call}").exit_code == 0
    expect run_command("status").stdout
      .contains("Sydney     3 points  1 call\n  Beirut     2 points  1 call\n")
  })
}

test "an invitation keeps its guests and points when the family file changes" with scenarios {
  with_example(() => {
    expect run_command(plan_saturday).exit_code == 0
    write_file("family.txt", example_file().replace("23-24 2", "23-24 9") + paris)
    expect run_command("invite") == CommandResult { stdout: first_invitation }
  })
}

test "a call costs what its invitation said, though a rating has changed" with scenarios {
  with_example(() => {
    expect run_command(plan_saturday).exit_code == 0
    write_file("family.txt", example_file().replace("23-24 2", each("23-24 9", "23-24 impossible")))
    expect run_command("record 1 Sydney {after_the_call}").exit_code == 0
    expect run_command("status").stdout.contains("Sydney     2 points  1 call")
  })
}

test "a household that joined after planning pays what it gives the call's hour" with scenarios {
  with_example(() => {
    expect run_command(plan_saturday).exit_code == 0
    write_file("family.txt", example_file() + paris)
    expect run_command("record 1 Paris {after_the_call}").stdout
      .contains("Paris      came uninvited  0 points")
  })
}

test "without --now, the time is the machine's" with scenarios {
  with_example(() => {
    // The simulated clock starts on Monday 1 March 2027.
    expect run_command("plan").stdout.contains("from 2027-03-06 12:00 UTC")
    expect run_command("record 1 Beirut") == failure(1, "call 1 hasn't started yet")
  })
}

test "attendance that can't be right is refused" with scenarios {
  with_example(() => {
    expect run_command(plan_saturday).exit_code == 0
    expect run_command("record 1 Beirut --now 2027-01-09T11:59:59Z")
      == failure(1, "call 1 hasn't started yet")
    expect run_command("record 2 Beirut {after_the_call}") == failure(1, "there's no call 2")
    expect run_command("record 1 Beirut Sidney {after_the_call}") == failure(
      1,
      `there's no household called "sidney"; the family has Beirut, Montreal, São Paulo, Sydney`,
    )
    expect run_command("record 1 {after_the_call}").exit_code == 2
    expect run_command("invite").stdout == first_invitation
  })
}

test "status shows points, silences and open calls" with scenarios {
  with_example(() => {
    expect run_command("status").stdout.ends_with("never\n\nNo call is open.\n")
    expect run_command(plan_saturday).exit_code == 0
    expect run_command("record 1 Beirut Sydney {after_the_call}").exit_code == 0
    expect run_command("plan {after_the_call}").exit_code == 0
    expect run_command("status").stdout == """
      Borne so far, most first:
        Sydney     2 points  1 call
        Beirut     0 points  1 call
        Montreal   0 points  0 calls
        São Paulo  0 points  0 calls

      Last spoke, longest ago first:
        Beirut and Montreal     never
        Beirut and São Paulo    never
        Montreal and São Paulo  never
        Montreal and Sydney     never
        São Paulo and Sydney    never
        Beirut and Sydney       2027-01-09 12:00 UTC

      Call 2, at 2027-01-16 12:00 UTC, is open.

      """

    write_file("family.txt", example_file().replace("Sydney", "Canberra"))
    expect run_command("status").stdout.contains("sydney     2 points  1 call   not in the family")
  })
}

test "on weekdays there are two linked calls, which are settled one at a time" with scenarios {
  with_example(() => {
    expect run_command(plan_weekdays).stdout == """
      No single hour works for everyone, so there are two linked calls.
      On both, to carry the news: São Paulo, Sydney.

      You're invited to family call 1, for an hour from 2027-01-11 00:00 UTC.
        Montreal   Sunday 10 January 2027  19:00 (UTC-05:00)  0 points
        São Paulo  Sunday 10 January 2027  21:00 (UTC-03:00)  0 points
        Sydney     Monday 11 January 2027  11:00 (UTC+11:00)  0 points

      You're invited to family call 2, for an hour from 2027-01-11 10:00 UTC.
        Beirut     Monday 11 January 2027  12:00 (UTC+02:00)  0 points
        São Paulo  Monday 11 January 2027  07:00 (UTC-03:00)  1 point
        Sydney     Monday 11 January 2027  21:00 (UTC+11:00)  0 points

      """
    expect run_command("cancel 1").exit_code == 0
    expect run_command("invite").stdout.starts_with("You're invited to family call 2,")
    expect run_command(plan_weekdays)
      == failure(1, "call 2 is still open, so record who came or cancel it first")
  })
}

fn cancellation(number: Int) -> Text { "Call {number} is canceled, and nobody is charged.\n" }

test "canceling one of two linked calls says who is left out" with scenarios {
  with_example(() => {
    expect run_command(plan_two_calls).exit_code == 0
    (first, second, name) = each((1, 2, "Montreal"), (2, 1, "Beirut"))
    expect run_command("cancel {first} {each("", "--correct")}") == CommandResult {
      stdout: cancellation(first) + "Call {second} is still open, but it leaves out: {name}.\n",
    }

    expect run_command("cancel {first}").stdout
      == "The record already says that about call {first}, so nothing changes.\n"
    expect run_command("cancel {second}").stdout == cancellation(second)
  })
}

test "those left out are in the invitation's order, though the family has changed" with scenarios {
  with_example(() => {
    write_calls([
      open_call(0, [("sydney", 0), ("paris", 0), ("beirut", 0), ("montreal", 0)]),
      open_call(60, [("beirut", 0), ("são paulo", 0)]),
    ])
    expect run_command("cancel 1").stdout
      == cancellation(1) + "Call 2 is still open, but it leaves out: Sydney, paris, Montreal.\n"
  })
}

test "nobody is said to be left out when a call is recorded, or corrected" with scenarios {
  with_example(() => {
    expect run_command(plan_two_calls).exit_code == 0
    expect run_command("record 1 Sydney --now 2027-01-22T00:00:00Z").stdout.ends_with("charged\n")
    number = each(1, 2)
    expect run_command("cancel {number} --correct").stdout == cancellation(number)
  })
}

test "a plan goes by the ratings of particular dates" with scenarios {
  lines = """
    on 2027-01-09..2027-01-10 06-17 impossible
    on 2027-01-11 07-08 impossible
    on 2027-01-12 07-08 1
    on 2027-01-11..2027-01-13 07-09 0
    on 2027-01-13 06-10 3
    """
  with_family(example_with("Montreal", lines), () => {
    expect run_command(plan_next_week).stdout == """
      You're invited to family call 1, for an hour from 2027-01-12 12:00 UTC.
        Beirut     Tuesday 12 January 2027  14:00 (UTC+02:00)  0 points
        Montreal   Tuesday 12 January 2027  07:00 (UTC-05:00)  1 point
        São Paulo  Tuesday 12 January 2027  09:00 (UTC-03:00)  1 point
        Sydney     Tuesday 12 January 2027  23:00 (UTC+11:00)  2 points

      """
  })
}

test "an invitation isn't repeated once a guest has ruled out its date" with scenarios {
  with_example(() => {
    expect run_command(plan_saturday).exit_code == 0
    write_file("family.txt", example_with("Montreal", "on 2027-01-09 07-12 9"))
    expect run_command("invite").stdout == first_invitation
    write_file(
      "family.txt",
      example_with("Montreal", each("on 2027-01-09 07-12 impossible", "away 2027-01-09")),
    )
    expect run_command("invite")
      == failure(1, "the family file no longer lets Montreal make call 1, so cancel it")
  })
}

test "an uninvited guest pays the date's rating, or else its worst weekly one" with scenarios {
  with_example(() => {
    expect run_command(plan_saturday).exit_code == 0
    (rating, points) = each(("7", 7), ("impossible", 3))
    dates = "on 2027-01-09 13-14 {rating}\non 2027-01-09 15-16 50"
    write_file("family.txt", example_file() + paris + dates)
    expect run_command("record 1 Paris {after_the_call}").stdout
      .contains("Paris      came uninvited  {points} points")
  })
}

test "hours shows dated ratings and trips, on a night when the clocks go back" with scenarios {
  text = """
    household Beirut
    clock UTC+03:00
    change 2027-10-31 00:00 UTC+02:00
    hours daily 07-23 0
    on 2027-10-28..2027-10-29 22-05 4
    on 2027-10-30 23-01 2
    on 2027-10-30 12-14 impossible
    household Adelaide
    clock UTC+10:30
    away 2027-10-31..9000-01-01
    hours daily 00-24 1
    on 2027-10-30 18-03 0
    """
  with_family(text, () => {
    expect run_command("hours 2027-10-30").stdout == """
      Local times and points on Saturday 30 October 2027 (UTC). A dash means impossible.

      UTC    Beirut       Adelaide
      00:00  Sat 03:00 4  Sat 10:30 1
      01:00  Sat 04:00 4  Sat 11:30 1
      02:00  Sat 05:00 -  Sat 12:30 1
      03:00  Sat 06:00 -  Sat 13:30 1
      04:00  Sat 07:00 0  Sat 14:30 1
      05:00  Sat 08:00 0  Sat 15:30 1
      06:00  Sat 09:00 0  Sat 16:30 1
      07:00  Sat 10:00 0  Sat 17:30 1
      08:00  Sat 11:00 0  Sat 18:30 0
      09:00  Sat 12:00 -  Sat 19:30 0
      10:00  Sat 13:00 -  Sat 20:30 0
      11:00  Sat 14:00 0  Sat 21:30 0
      12:00  Sat 15:00 0  Sat 22:30 0
      13:00  Sat 16:00 0  Sat 23:30 -
      14:00  Sat 17:00 0  Sun 00:30 -
      15:00  Sat 18:00 0  Sun 01:30 -
      16:00  Sat 19:00 0  Sun 02:30 -
      17:00  Sat 20:00 0  Sun 03:30 -
      18:00  Sat 21:00 0  Sun 04:30 -
      19:00  Sat 22:00 0  Sun 05:30 -
      20:00  Sat 23:00 2  Sun 06:30 -
      21:00  Sat 23:00 2  Sun 07:30 -
      22:00  Sun 00:00 2  Sun 08:30 -
      23:00  Sun 01:00 -  Sun 09:30 -

      """
  })
}

test "a household that's home for part of the search is still reached" with scenarios {
  with_family(example_with("Montreal", "away 2027-01-09..2027-01-10"), () => {
    expect run_command(plan_next_week).stdout == """
      No single hour works for everyone, so there are two linked calls.
      On both, to carry the news: São Paulo, Sydney.

      You're invited to family call 1, for an hour from 2027-01-08 10:00 UTC.
        Beirut     Friday 8 January 2027  12:00 (UTC+02:00)  0 points
        São Paulo  Friday 8 January 2027  07:00 (UTC-03:00)  1 point
        Sydney     Friday 8 January 2027  21:00 (UTC+11:00)  0 points

      You're invited to family call 2, for an hour from 2027-01-08 22:00 UTC.
        Montreal   Friday 8 January 2027    17:00 (UTC-05:00)  0 points
        São Paulo  Friday 8 January 2027    19:00 (UTC-03:00)  0 points
        Sydney     Saturday 9 January 2027  09:00 (UTC+11:00)  0 points

      """
  })
}

test "dates that can't be right are explained" with scenarios {
  (dates, message) = each(
    ("2027-01-20..2027-01-19", "the range 2027-01-20..2027-01-19 ends before it begins"),
    ("2027-02-29", "expected dates like 2027-01-09 or 2027-07-01..2027-08-31, not 2027-02-29"),
  )
  with_family("household Beirut\nclock UTC+02:00\nhours daily 07-23 0\naway {dates}", () => {
    expect run_command(plan_next_week) == failure(2, "family.txt:4: {message}")
  })
}

fn hidden_line_failure(line: Int, code: Str) -> CommandResult {
  failure(2, "family.txt:{line}: text follows the line break {code}, so put a newline there")
}

test "a trip isn't hidden by the comment before it" with scenarios {
  (line_break, code) = each(("\u{2028}", "U+2028"), ("\r", "U+000D"))
  with_family(example_file() + "# trip{line_break}away 2027-01-01..2027-01-31\n", () => {
    expect run_command(plan_next_week) == hidden_line_failure(56, code)
    expect read_file("calls.json") is none
  })
}

test "a lone carriage return is found among Windows line endings" with scenarios {
  text = beirut_and_delhi + "# a wedding\ron 2027-01-08 17-19 impossible\n"
  with_family(text.replace("\n", "\r\n"), () => {
    expect run_command(plan_next_week) == hidden_line_failure(7, "U+000D")
  })
}

test "a plan goes ahead without those who are away, and goes on naming them" with scenarios {
  sydney_away =
    example_with("Sydney", "away 2027-01-01..2027-01-14\non 2027-01-15 06-24 impossible")
  with_family(sydney_away + kathmandu + "away 2027-01-08..2027-01-20", () => {
    invitation = """
      You're invited to family call 1, for an hour from 2027-01-09 13:00 UTC.
        Beirut     Saturday 9 January 2027  15:00 (UTC+02:00)  0 points
        Montreal   Saturday 9 January 2027  08:00 (UTC-05:00)  0 points
        São Paulo  Saturday 9 January 2027  10:00 (UTC-03:00)  0 points

      Away, so not invited: Sydney, Kathmandu.

      """
    expect run_command(plan_next_week) == CommandResult { stdout: invitation }

    // They have come home, or been renamed or removed.
    write_file(
      "home.txt",
      each(example_file() + kathmandu, example_file().replace("Sydney", "Perth")),
    )
    expect run_command("invite --family home.txt") == CommandResult { stdout: invitation }
    expect run_command("record 1 Beirut Montreal Kathmandu {after_the_call}").stdout == """
      Call 1, at 2027-01-09 13:00 UTC, is recorded.
        Beirut     came            0 points
        Montreal   came            0 points
        Kathmandu  came uninvited  3 points
        São Paulo  didn't come     not charged

      """
  })
}

test "the excused are named once, while either of two linked calls is open" with scenarios {
  with_example(() => {
    without_them = run_command("{plan_weekdays} --calls other.json").stdout
    ending = "\nAway, so not invited: Kathmandu.\n"
    write_file("family.txt", example_file() + kathmandu + "away 2027-01-01..2027-01-31")
    expect run_command(plan_weekdays).stdout == without_them + ending

    canceled = each(1, 2)
    expect run_command("cancel {canceled}").exit_code == 0
    expect run_command("cancel {canceled} --calls other.json").exit_code == 0
    expect run_command("invite").stdout == run_command("invite --calls other.json").stdout + ending

    // The next plan has its own names.
    expect run_command("cancel {3 - canceled}").exit_code == 0
    expect not run_command("plan --now 2027-02-01T00:00:00Z").stdout.contains("Away")
  })
}

test "an excused household's clock offers no starting times" with scenarios {
  with_family(always_free + kathmandu + "away 2027-01-08..2027-01-20", () => {
    expect run_command("plan --now 2027-01-07T08:01:00Z").stdout.contains("2027-01-08 09:00 UTC")
  })
}

test "nothing is saved if too many households are away" with scenarios {
  var text = example_file()
  for name in ["Beirut", "Montreal", "Sydney"] {
    text = add_lines(text, name, "away 2027-01-01..2027-01-31")
  }

  with_family(text, () => {
    expect run_command(plan_next_week)
      == failure(1, "too many households are away in the {next_week}: Beirut, Montreal, Sydney")
    expect read_file("calls.json") is none
  })
}

test "a refusal names those who are partly away" with scenarios {
  text = example_with("Beirut", "away 2027-01-01..2027-01-14")
  with_family(add_lines(text, "Sydney", "away 2027-01-09..2027-01-31"), () => {
    expect run_command(plan_next_week) == no_plan(next_week, "partly away: Beirut, Sydney")
  })
}

test "a refusal names those with no possible hour, and not the excused" with scenarios {
  var text = example_with("Beirut", "away 2027-01-01..2027-01-31")
  text = add_lines(text, "Montreal", "on 2027-01-01..2027-01-31 00-24 impossible")
  text = add_lines(text, "Sydney", "away 2027-01-12")
  with_family(text, () => {
    expect run_command(plan_next_week)
      == no_plan(next_week, "partly away: Sydney; no possible hour: Montreal")
  })
}

test "a refusal goes by the search's first and last minutes" with scenarios {
  text = """
    household A
    clock UTC+00:00
    hours daily 09-10 0
    away 2027-01-10
    household B
    clock UTC+00:00
    hours sun 00-01 0
    household C
    clock UTC+00:00
    hours daily 15-16 0
    away 2027-01-08
    """
  with_family(text, () => {
    (from, reasons) = each(
      ("08 23:59", "partly away: C; no possible hour: B"),
      ("09 00:00", "no possible hour: B"),
      ("09 00:01", "partly away: A"),
    )
    now = time.parse("2027-01-{from.replace(" ", "T")}:00Z") else panic("it's a time")
    expect run_command("plan --days 1 --now {now - 24h}")
      == no_plan("1 day from 2027-01-{from} UTC", reasons)
  })
}

test "a household's clock table is checked though it would be excused" with scenarios {
  with_family(example_with("Montreal", "away 2028-01-01..2028-12-31"), () => {
    expect run_command("plan --from 2028-03-05 --days 8 --now 2028-03-01T00:00:00Z")
      == failure(1, "Montreal's table of clock changes has to reach Sunday 12 March 2028")
  })
}

test "a record in which nobody was excused keeps its old form" with scenarios {
  with_example(() => {
    old_form =
      `{"calls":[{"start":29991600,"invited":{"beirut":0,"montreal":2,"são paulo":0,"sydney":2}}]}`
    saved = json.pretty(old_form) + "\n"
    expect run_command(plan_saturday).exit_code == 0
    expect read_file("calls.json") == saved
    write_file("old.json", saved)
    expect run_command("invite --calls old.json") == CommandResult { stdout: first_invitation }
  })
}

fn missing_warning(id: Str) -> Text { "turns: {id} is in the record, but not in the family file\n" }

const plan_second_week = "plan --now 2027-01-14T08:00:00Z"

test "a plan warns of a household that has been respelled" with scenarios {
  with_example(() => {
    expect run_command(plan_next_week).exit_code == 0
    expect run_command("record 1 Beirut Montreal Sydney {after_the_call}").exit_code == 0
    write_file("family.txt", example_file().replace("Montreal", "Montréal"))
    invitation = """
      You're invited to family call 2, for an hour from 2027-01-16 12:00 UTC.
        Beirut     Saturday 16 January 2027  14:00 (UTC+02:00)  0 points
        Montréal   Saturday 16 January 2027  07:00 (UTC-05:00)  2 points
        São Paulo  Saturday 16 January 2027  09:00 (UTC-03:00)  0 points
        Sydney     Saturday 16 January 2027  23:00 (UTC+11:00)  2 points

      """
    expect run_command(plan_second_week)
      == CommandResult { stdout: invitation, stderr: missing_warning("montreal") }

    // Only a plan that succeeds warns.
    expect run_command("invite") == CommandResult { stdout: invitation }
    expect run_command(plan_second_week)
      == failure(1, "call 2 is still open, so record who came or cancel it first")
  })
}

test "a respelled household gets its points back as README.md says" with scenarios {
  with_example(() => {
    expect run_command(plan_next_week).exit_code == 0
    expect run_command("record 1 Beirut Montreal Sydney {after_the_call}").exit_code == 0
    write_file("family.txt", example_file().replace("Montreal", "Montréal"))
    expect run_command(plan_second_week).stderr == missing_warning("montreal")
    expect run_command("cancel 2").exit_code == 0
    keeps_old_name = each(true, false)
    if keeps_old_name {
      write_file("family.txt", example_file())
    } else {
      saved = read_file("calls.json") else panic("it has been saved")
      write_file("calls.json", saved.replace(`"montreal"`, `"montréal"`))
    }

    result = run_command(plan_second_week)
    expect result.stderr == "" and result.stdout.contains("15:00 (UTC-05:00)  0 points")
  })
}

test "a plan warns of those who came to the last ten calls, counting canceled ones" with scenarios {
  with_example(() => {
    // The numbers count, and not the times.
    var calls: List<SavedCall> = [
      past_call(9000, [("paris", 1), ("rio", 0)]),
      past_call(8000, [("rio", 0), ("beirut", 0)]),
    ]
    (canceled, ids): (Int, List<Text>) = each((8, ["paris", "rio"]), (9, ["rio"]), (10, []))
    calls.grow_by(canceled, past_call(7000, []))
    write_calls(calls)
    expect run_command(plan_next_week) == CommandResult {
      stdout: first_invitation.replace("call 1,", "call {canceled + 3},"),
      stderr: ids.map(id => missing_warning(id)).join(""),
    }
  })
}

test "a plan doesn't warn of one that's excused, or that was invited and didn't come"
    with scenarios {
  with_example(() => {
    expect run_command(plan_next_week).exit_code == 0
    expect run_command("record 1 Beirut Sydney {after_the_call}").exit_code == 0
    sydney_away = example_with("Sydney", "away 2027-01-10..2027-01-31")
    write_file("family.txt", sydney_away.replace("Montreal", "Montréal"))
    result = run_command(plan_second_week)
    expect result.stderr == "" and result.stdout.ends_with("Away, so not invited: Sydney.\n")
  })
}

fn write_three_late_nights_for_sydney() {
  guests: List<(Text, Int)> = [("beirut", 0), ("montreal", 0), ("são paulo", 0), ("sydney", 1)]
  write_calls([30183120, 30193200, 30203280].map(start => past_call(start, guests)))
}

const plan_in_june = "plan --now 2027-06-10T08:00:00Z"

fn usual_june_invitation(number: Int, day: Int) -> Text {
  """
    You're invited to family call {number}, for an hour from 2027-06-{day} 12:00 UTC.
      Beirut     Saturday {day} June 2027  15:00 (UTC+03:00)  0 points
      Montreal   Saturday {day} June 2027  08:00 (UTC-04:00)  0 points
      São Paulo  Saturday {day} June 2027  09:00 (UTC-03:00)  0 points
      Sydney     Saturday {day} June 2027  22:00 (UTC+10:00)  1 point

    """
}

test "two extra points give Sydney a week off, and aren't remembered" with scenarios {
  with_example(() => {
    write_three_late_nights_for_sydney()
    expect run_command("{plan_in_june} --extra 2").stdout == """
      You're invited to family call 4, for an hour from 2027-06-12 11:00 UTC.
        Beirut     Saturday 12 June 2027  14:00 (UTC+03:00)  0 points
        Montreal   Saturday 12 June 2027  07:00 (UTC-04:00)  2 points
        São Paulo  Saturday 12 June 2027  08:00 (UTC-03:00)  1 point
        Sydney     Saturday 12 June 2027  21:00 (UTC+10:00)  0 points

      """
    expect run_command("record 4 Beirut Montreal Sydney --now 2027-06-12T13:00:00Z").stdout == """
      Call 4, at 2027-06-12 11:00 UTC, is recorded.
        Beirut     came         0 points
        Montreal   came         2 points
        Sydney     came         0 points
        São Paulo  didn't come  not charged

      """
    expect run_command("plan --now 2027-06-17T08:00:00Z")
      == CommandResult { stdout: usual_june_invitation(5, 19) }
  })
}

test "an allowance that's too small changes nothing" with scenarios {
  with_example(() => {
    write_three_late_nights_for_sydney()
    expect run_command("{plan_in_june} {each("", "--extra 0", "--extra 1")}")
      == CommandResult { stdout: usual_june_invitation(4, 12) }
  })
}

test "the largest allowance changes nothing while all have borne the same" with scenarios {
  with_example(() => {
    expect run_command("{plan_in_june} --extra 1000000")
      == CommandResult { stdout: usual_june_invitation(1, 12) }
  })
}

test "an allowance spares equals together, and the excused don't count" with scenarios {
  text = """
    household Beirut
    clock UTC+02:00
    hours daily 11-12 2
    hours daily 12-13 0
    hours daily 13-14 1
    hours daily 14-15 2
    hours daily 15-16 0
    household Montreal
    clock UTC-05:00
    hours daily 04-05 2
    hours daily 05-06 3
    hours daily 06-07 1
    hours daily 07-08 0
    hours daily 08-09 0
    household São Paulo
    clock UTC-03:00
    hours daily 06-07 0
    hours daily 07-08 2
    hours daily 08-09 3
    hours daily 09-10 2
    hours daily 10-11 0
    household Sydney
    clock UTC+11:00
    hours daily 20-21 0
    hours daily 21-22 0
    hours daily 22-23 1
    hours daily 23-24 3
    hours daily 00-01 8
    household Kathmandu
    clock UTC+05:45
    hours daily 08-22 0
    away 2027-01-05..2027-01-31
    """
  with_family(text, () => {
    borne: List<(Text, Int)> = [
      ("beirut", 4),
      ("montreal", 4),
      ("são paulo", 1),
      ("sydney", 0),
      ("kathmandu", 9),
    ]
    write_calls([past_call(29981520, borne)])
    expect run_command("{plan_saturday} --days 1 --extra 3").stdout == """
      You're invited to family call 2, for an hour from 2027-01-09 12:00 UTC.
        Beirut     Saturday 9 January 2027  14:00 (UTC+02:00)  2 points
        Montreal   Saturday 9 January 2027  07:00 (UTC-05:00)  0 points
        São Paulo  Saturday 9 January 2027  09:00 (UTC-03:00)  2 points
        Sydney     Saturday 9 January 2027  23:00 (UTC+11:00)  3 points

      Away, so not invited: Kathmandu.

      """
  })
}

test "there's one allowance for two linked calls" with scenarios {
  text = """
    household Beirut
    clock UTC+02:00
    hours daily 07-08 2
    hours daily 08-09 1
    hours daily 20-21 2
    hours daily 21-22 0
    household Montreal
    clock UTC-05:00
    hours daily 13-14 0
    hours daily 14-15 4
    household Sydney
    clock UTC+11:00
    hours daily 16-17 0
    hours daily 17-18 2
    """
  with_family(text, () => {
    write_calls([
      past_call(29981100, [("beirut", 2), ("sydney", 0)]),
      past_call(29981880, [("beirut", 2), ("montreal", 0)]),
    ])
    expect run_command("{plan_saturday} --days 1 --extra 2").stdout == """
      No single hour works for everyone, so there are two linked calls.
      On both, to carry the news: Beirut.

      You're invited to family call 3, for an hour from 2027-01-09 05:00 UTC.
        Beirut  Saturday 9 January 2027  07:00 (UTC+02:00)  2 points
        Sydney  Saturday 9 January 2027  16:00 (UTC+11:00)  0 points

      You're invited to family call 4, for an hour from 2027-01-09 19:00 UTC.
        Beirut    Saturday 9 January 2027  21:00 (UTC+02:00)  0 points
        Montreal  Saturday 9 January 2027  14:00 (UTC-05:00)  4 points

      """
  })
}

test "an allowance that isn't a whole number up to a million is refused" with scenarios {
  with_example(() => {
    value = each("1000001", "-1", "1.5", "1e3", "two", "''", "", "99999999999999999999")
    result = run_command("{plan_in_june} --extra {value}")
    expect result.exit_code == 2 and result.stdout == "" and result.stderr.contains("--extra")
    expect read_file("calls.json") is none
  })
}

test "only plan takes an allowance" with scenarios {
  with_example(() => {
    expect run_command(plan_saturday).exit_code == 0
    saved = read_file("calls.json")
    command = each("invite", "status", "hours 2027-01-09", "record 1 Beirut", "cancel 1")
    result = run_command("{command} --extra 1 {after_the_call}")
    expect result.exit_code == 2 and result.stdout == "" and result.stderr.contains("--extra")
    expect read_file("calls.json") == saved
  })
}

table Writer | arguments: Str {
  plan       | "plan --from 2027-01-16 --days 1 --now 2027-01-09T22:00:00Z"
  record     | "record 1 Beirut Sydney --now 2027-01-09T22:00:00Z"
  cancel     | "cancel 1"
}

test "two commands at once act as if one ran after the other" with scenarios {
  set_time_limit(120s)
  with_example(() => {
    expect run_command("{plan_saturday} --days 1").exit_code == 0
    second = each(Writer.plan.arguments, Writer.record.arguments, Writer.cancel.arguments, "invite")
    scenarios.check_concurrent(each(Writer.all).arguments, second)
  })
}

test "whatever fails, the record is the old one or the new one" with scenarios {
  set_time_limit(120s)
  with_example(() => {
    writer = each(Writer.all)
    if writer is not :plan {
      expect run_command("{plan_saturday} --days 1").exit_code == 0
    }

    scenarios.check_all_or_nothing(writer.arguments)
  })
}
