// What `plan` says of a household that the record has, and the family file doesn't.
import server/scenarios { CommandResult, read_file, run_command, write_file }
import /src/main {
  SavedCall, after_the_call, example_with, failure, first_invitation, past_call, plan_next_week,
  with_example, write_calls,
}
import /src/samples { example_file }

with scenarios

const plan_second_week = "plan --now 2027-01-14T08:00:00Z"

fn missing_warning(id: Str) -> Text { "turns: {id} is in the record, but not in the family file\n" }

test "a plan warns of a household that has been respelled" {
  with_example(() => {
    expect run_command(plan_next_week).exit_code == 0
    expect run_command("record 1 Beirut Montreal Sydney {after_the_call}").exit_code == 0
    write_file("family.txt", example_file().replace("Montreal", "Montréal"))
    invitation = """
      You're invited to family call 2, for an hour from 2027-01-16 12:00 UTC.
        Beirut     Saturday 16 January 2027  14:00 (UTC+02:00)  0 points
        Montréal   Saturday 16 January 2027  07:00 (UTC-05:00)  2 points
        São Paulo  Saturday 16 January 2027  09:00 (UTC-03:00)  0 points
        Sydney     Saturday 16 January 2027  23:00 (UTC+11:00)  2 points

      """
    expect run_command(plan_second_week)
      == CommandResult { stdout: invitation, stderr: missing_warning("montreal") }

    // Only a plan that succeeds warns.
    expect run_command("invite") == CommandResult { stdout: invitation }
    expect run_command(plan_second_week)
      == failure(1, "call 2 is still open, so record who came or cancel it first")
  })
}

test "a respelled household gets its points back as README.md says" {
  with_example(() => {
    expect run_command(plan_next_week).exit_code == 0
    expect run_command("record 1 Beirut Montreal Sydney {after_the_call}").exit_code == 0
    write_file("family.txt", example_file().replace("Montreal", "Montréal"))
    expect run_command(plan_second_week).stderr == missing_warning("montreal")
    expect run_command("cancel 2").exit_code == 0
    keeps_old_name = each(true, false)
    if keeps_old_name {
      write_file("family.txt", example_file())
    } else {
      saved = read_file("calls.json") else panic("it has been saved")
      write_file("calls.json", saved.replace(`"montreal"`, `"montréal"`))
    }

    result = run_command(plan_second_week)
    expect result.stderr == "" and result.stdout.contains("15:00 (UTC-05:00)  0 points")
  })
}

test "a plan warns of those who came to the last ten calls, counting canceled ones" {
  with_example(() => {
    // The numbers count, and not the times.
    var calls: List<SavedCall> = [
      past_call(9000, [("paris", 1), ("rio", 0)]),
      past_call(8000, [("rio", 0), ("beirut", 0)]),
    ]
    (canceled, ids): (Int, List<Text>) = each((8, ["paris", "rio"]), (9, ["rio"]), (10, []))
    calls.grow_by(canceled, past_call(7000, []))
    write_calls(calls)
    expect run_command(plan_next_week) == CommandResult {
      stdout: first_invitation.replace("call 1,", "call {canceled + 3},"),
      stderr: ids.map(id => missing_warning(id)).join(""),
    }
  })
}

test "a plan doesn't warn of one that's excused, or that was invited and didn't come" {
  with_example(() => {
    expect run_command(plan_next_week).exit_code == 0
    expect run_command("record 1 Beirut Sydney {after_the_call}").exit_code == 0
    sydney_away = example_with("Sydney", "away 2027-01-10..2027-01-31")
    write_file("family.txt", sydney_away.replace("Montreal", "Montréal"))
    result = run_command(plan_second_week)
    expect result.stderr == "" and result.stdout.ends_with("Away, so not invited: Sydney.\n")
  })
}
