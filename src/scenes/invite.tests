// What `invite` does once the family file has changed.
import server/scenarios { CommandResult, run_command, write_file }
import /src/main {
  example_with, failure, first_invitation, open_call, paris, plan_saturday, with_example,
  with_family, write_calls,
}
import /src/samples { example_file }

with scenarios

test "an invitation keeps its guests and points when the family file changes" {
  with_example(() => {
    expect run_command(plan_saturday).exit_code == 0
    write_file("family.txt", example_file().replace("23-24 2", "23-24 9") + paris)
    expect run_command("invite") == CommandResult { stdout: first_invitation }
  })
}

test "an invitation isn't repeated once its hour has become impossible" {
  with_example(() => {
    expect run_command(plan_saturday).exit_code == 0
    (before, after) = each(("23-24 2", "23-24 impossible"), ("UTC+11:00", "UTC+12:00"))
    write_file("family.txt", example_file().replace(before, after))
    expect run_command("invite")
      == failure(1, "the family file no longer lets Sydney make call 1, so cancel it")
  })
}

test "an invitation isn't repeated once a guest has ruled out its date" {
  with_example(() => {
    expect run_command(plan_saturday).exit_code == 0
    write_file("family.txt", example_with("Montreal", "on 2027-01-09 07-12 9"))
    expect run_command("invite").stdout == first_invitation
    write_file(
      "family.txt",
      example_with("Montreal", each("on 2027-01-09 07-12 impossible", "away 2027-01-09")),
    )
    expect run_command("invite")
      == failure(1, "the family file no longer lets Montreal make call 1, so cancel it")
  })
}

test "an invitation from an earlier run isn't repeated once its one hour is ruled out" {
  with_family(example_with("Sydney", "on 2027-01-09 23-24 impossible"), () => {
    write_calls([
      open_call(29991600, [("beirut", 0), ("montreal", 2), ("são paulo", 0), ("sydney", 2)]),
    ])
    expect run_command("invite --now 2027-01-08T08:00:00Z")
      == failure(1, "the family file no longer lets Sydney make call 1, so cancel it")
  })
}

test "an invitation isn't repeated once a guest's clock table ends before it" {
  with_example(() => {
    expect run_command(plan_saturday).exit_code == 0
    write_file("family.txt", example_file().replace("through 2028-04-01", "through 2027-01-08"))
    expect run_command("invite")
      == failure(1, "Sydney's table of clock changes has to reach Saturday 9 January 2027")
    write_file("family.txt", example_file().replace("through 2028-04-01", "through 2027-01-09"))
    expect run_command("invite").stdout == first_invitation
  })
}
