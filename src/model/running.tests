// Runs each command on both the model and the program, and expects the program to print and save
// what the model does.
import json
import server/scenarios { read_file, run_command, write_file }
import ./model { Call, Family, Home, Request, Saved, face, minutes_before_origin, short_date }

pub fn write_family(family: Family) {
  write_file("family.txt", family.homes.map(home => home.text()).join(""))
}

pub fn clear_record() { write_file("calls.json", `{"calls":[]}`) }

// Returns how many calls were added.
pub fn plan(edit family: Family, request: Request) -> Int {
  var command = "plan --days {request.days}"
  if request.first_day is some(midnight) { command += " --from {short_date(midnight)}" }
  if request.extra is some(allowance) { command += " --extra {allowance}" }

  warnings = family.warnings().join("")
  count = family.plan(request.from(), request.days, request.extra)
  if count == 0 {
    refusal = family.refusal(request.from(), request.days)
    expect_command(family, command, request.now, 1, "", refusal)
  } else {
    expect_command(family, command, request.now, 0, family.invitation(), warnings)
  }

  count
}

pub fn invite(family: Family, now: Int) {
  if family.can_invite() {
    expect_command(family, "invite", now, 0, family.invitation())
  } else {
    expect_command(family, "invite", now, 1, "")
  }
}

// Records who came to a call, or cancels it if nobody did. One that's already settled is corrected.
pub fn settle(edit family: Family, index: Int, guests: [Home], now: Int) {
  verb = if guests.is_empty() { "cancel" } else { "record" }
  flag = if family.calls[index].came is none { "" } else { "--correct" }
  command = "{verb} {index + 1} {guests.map(home => home.name).join(" ")} {flag}"
  if guests.any(home => family.is_elsewhere(home, index)) {
    expect_command(family, command, now, 1, "")
  } else {
    output = family.settle(index, guests)
    expect_command(family, command, now, 0, output)
  }
}

pub fn status(family: Family, now: Int) {
  expect_command(family, "status", now, 0, family.status())
}

pub fn hours(family: Family, midnight: Int, now: Int) {
  expect_command(family, "hours {short_date(midnight)}", now, 0, family.hours(midnight))
}

fn expect_command(
  family: Family,
  command: Str,
  now: Int,
  exit_code: Int,
  output: Str,
  errors: Str = "",
) {
  result = run_command("{command} --now {short_date(now)}T{face(now)}:00Z")
  expect (result.exit_code, words_by_line(result.stdout)) == (exit_code, words_by_line(output))
  if exit_code == 0 or not errors.is_empty() { expect result.stderr == errors }
  saved = json.decode<Saved>(read_file("calls.json") else `{"calls":[]}`)
  expect saved.calls.map(call => Call { ..call, start: call.start - minutes_before_origin })
    == family.calls
}

// The model doesn't line up its columns, or leave blank lines.
fn words_by_line(text: Str) -> List<Text> {
  text.lines().filter(line => not line.is_blank()).map(line => line.words().list().join(" "))
}
