// The saved record: its form, and that it's never lost.
import json
import server/scenarios { CommandResult, read_file, run_command, write_file }
import /src/main { failure, first_invitation, plan_saturday, with_example }

with scenarios

table Writer | arguments: Str {
  plan       | "plan --from 2027-01-16 --days 1 --now 2027-01-09T22:00:00Z"
  record     | "record 1 Beirut Sydney --now 2027-01-09T22:00:00Z"
  cancel     | "cancel 1"
}

test "a record in which nobody was excused keeps its old form" {
  with_example(() => {
    old_form =
      `{"calls":[{"start":29991600,"invited":{"beirut":0,"montreal":2,"são paulo":0,"sydney":2}}]}`
    saved = json.pretty(old_form) + "\n"
    expect run_command(plan_saturday).exit_code == 0
    expect read_file("calls.json") == saved
    write_file("old.json", saved)
    expect run_command("invite --calls old.json") == CommandResult { stdout: first_invitation }
  })
}

test "a damaged record is reported, and left alone" {
  with_example(() => {
    damaged = each(
      "",
      "\{}",
      `{"calls":[{"start":0,"invited":{"a":1.5}}]}`,
      `{"calls":[],"x":1}`,
      `{"calls":[{"start":0,"invited":{"a":1},"came":{"a":1,"a":1}}]}`,
      `{"calls":[{"start":0,"invited":{"a":1},"came":{"a":-1}}]}`,
      `{"calls":[{"start":0,"invited":{"a":1}}`,
      `{"calls":[{"start":0,"invited":{"a":1},"excused":[]}]}`,
    )
    write_file("calls.json", damaged)
    result = run_command(each(plan_saturday, "invite", "status", "record 1 Beirut", "cancel 1"))
    expect result.exit_code == 2 and result.stderr.contains("calls.json isn't a valid record")
    expect read_file("calls.json") == damaged
  })
}

test "a record that can't be read isn't taken for an empty one" {
  with_example(() => {
    write_file("folder/file", "")
    expect run_command("--calls folder {each("status", "invite")}")
      == failure(2, "folder: it's a folder")
    expect run_command("--calls folder {plan_saturday}")
      == failure(3, "couldn't update the record: folder: it's a folder")
  })
}

test "two commands at once act as if one ran after the other" {
  set_time_limit(120s)
  with_example(() => {
    expect run_command("{plan_saturday} --days 1").exit_code == 0
    second = each(Writer.plan.arguments, Writer.record.arguments, Writer.cancel.arguments, "invite")
    scenarios.check_concurrent(each(Writer.all).arguments, second)
  })
}

test "whatever fails, the record is the old one or the new one" {
  set_time_limit(120s)
  with_example(() => {
    writer = each(Writer.all)
    if writer is not :plan {
      expect run_command("{plan_saturday} --days 1").exit_code == 0
    }

    scenarios.check_all_or_nothing(writer.arguments)
  })
}
