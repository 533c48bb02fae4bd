// Runs the real main on a simulated machine, and has what the tests in scenes/ share.
import json { Json }
import server/scenarios { CommandResult, write_file }
import ./samples { example_file }

pub fn with_no_files(scene: fn()) { scenarios.run(main, autostart: false, scene) }

// Runs a scene on a machine that has this family file, and no record yet.
pub fn with_family(text: Str, scene: fn()) {
  scenarios.run(main, autostart: false, files: [("family.txt", text.bytes)], scene)
}

pub fn with_example(scene: fn()) { with_family(example_file(), scene) }

pub fn failure(exit_code: Int, message: Str) -> CommandResult {
  CommandResult { exit_code, stderr: "turns: {message}\n" }
}

// Returns a family file with these lines added to one household's part.
pub fn add_lines(text: Str, name: Str, lines: Str) -> Text {
  text.replace("household {name}\n", "household {name}\n{lines}\n")
}

pub fn example_with(name: Str, lines: Str) -> Text { add_lines(example_file(), name, lines) }

// Two households that keep UTC, and are free at any hour.
pub const always_free = """
  household A
  clock UTC+00:00
  hours daily 00-24 0
  household B
  clock UTC+00:00
  hours daily 00-24 0

  """

pub const beirut_and_delhi = """
  household Beirut
  clock UTC+02:00
  hours daily 13-16 2
  household Delhi
  clock UTC+05:30
  hours daily 17-19 0

  """

pub const paris = """
  household Paris
  clock UTC+01:00
  hours daily 06-09 3
  hours daily 09-22 0

  """

pub const kathmandu = """
  household Kathmandu
  clock UTC+05:45
  hours daily 07-21 0
  hours daily 21-23 3
  on 2027-02-01 09-12 50

  """

// For the example, the first two give one call, and the others give two linked calls.
pub const plan_saturday = "plan --from 2027-01-09 --now 2027-01-07T08:00:00Z"
pub const plan_next_week = "plan --now 2027-01-07T08:00:00Z"
pub const plan_weekdays = "plan --from 2027-01-11 --days 4 --now 2027-01-07T08:00:00Z"
pub const plan_two_calls = "plan --from 2027-01-19 --days 3 --now 2027-01-07T08:00:00Z"

pub const first_invitation = """
  You're invited to family call 1, for an hour from 2027-01-09 12:00 UTC.
    Beirut     Saturday 9 January 2027  14:00 (UTC+02:00)  0 points
    Montreal   Saturday 9 January 2027  07:00 (UTC-05:00)  2 points
    São Paulo  Saturday 9 January 2027  09:00 (UTC-03:00)  0 points
    Sydney     Saturday 9 January 2027  23:00 (UTC+11:00)  2 points

  """

pub const after_the_call = "--now 2027-01-09T22:00:00Z"

// These have the form of calls.json.
pub data SavedCall { start: Int, invited: Map<Text, Int>, came: Map<Text, Int>? = none }
data Saved is Json { calls: List<SavedCall> }

// Each guest is given as its name in the record, and its points.
pub fn open_call(start: Int, invited: [(Text, Int)]) -> SavedCall {
  SavedCall { start, invited: Map.of_pairs(invited) }
}

pub fn settled_call(start: Int, invited: [(Text, Int)], came: [(Text, Int)]) -> SavedCall {
  SavedCall { ..open_call(start, invited), came: Map.of_pairs(came) }
}

// All the guests came to this one.
pub fn past_call(start: Int, guests: [(Text, Int)]) -> SavedCall {
  settled_call(start, guests, guests)
}

pub fn write_calls(calls: [SavedCall]) { write_file("calls.json", json.encode(Saved { calls })) }
