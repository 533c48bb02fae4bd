// Recording who came to a call, and what they're charged.
import server/scenarios { CommandResult, read_file, run_command, write_file }
import /src/main {
  after_the_call, beirut_and_delhi, failure, first_invitation, paris, past_call, plan_saturday,
  settled_call, with_example, with_family, write_calls,
}
import /src/samples { example_file }

with scenarios

test "who came is recorded once, and can be corrected" {
  with_example(() => {
    expect run_command(plan_saturday).exit_code == 0
    expect run_command("record 1 beirut 'São Paulo' SYDNEY {after_the_call}").stdout == """
      Call 1, at 2027-01-09 12:00 UTC, is recorded.
        Beirut     came         0 points
        São Paulo  came         0 points
        Sydney     came         2 points
        Montreal   didn't come  not charged

      """

    saved = read_file("calls.json")
    expect run_command("record 1 Sydney Beirut 'São Paulo' {after_the_call}") == CommandResult {
      stdout: "The record already says that about call 1, so nothing changes.\n",
    }

    expect run_command(each("cancel 1", "record 1 Beirut {after_the_call}"))
      == failure(1, "call 1 was recorded differently; add --correct to replace that")
    expect read_file("calls.json") == saved
    expect run_command("cancel 1 --correct").stdout
      == "Call 1 is canceled, and nobody is charged.\n"
  })
}

test "attendance that can't be right is refused" {
  with_example(() => {
    expect run_command(plan_saturday).exit_code == 0
    expect run_command("record 1 Beirut --now 2027-01-09T11:59:59Z")
      == failure(1, "call 1 hasn't started yet")
    expect run_command("record 2 Beirut {after_the_call}") == failure(1, "there's no call 2")
    expect run_command("record 1 Beirut Sidney {after_the_call}") == failure(
      1,
      `there's no household called "sidney"; the family has Beirut, Montreal, São Paulo, Sydney`,
    )
    expect run_command("record 1 {after_the_call}").exit_code == 2
    expect run_command("invite").stdout == first_invitation
  })
}

test "a call costs what its invitation said, though a rating has changed" {
  with_example(() => {
    expect run_command(plan_saturday).exit_code == 0
    write_file("family.txt", example_file().replace("23-24 2", each("23-24 9", "23-24 impossible")))
    expect run_command("record 1 Sydney {after_the_call}").exit_code == 0
    expect run_command("status").stdout.contains("Sydney     2 points  1 call")
  })
}

test "a household that joined after planning pays what it gives the call's hour" {
  with_example(() => {
    expect run_command(plan_saturday).exit_code == 0
    write_file("family.txt", example_file() + paris)
    expect run_command("record 1 Paris {after_the_call}").stdout
      .contains("Paris      came uninvited  0 points")
  })
}

test "an uninvited guest pays the date's rating, or else its worst weekly one" {
  with_example(() => {
    expect run_command(plan_saturday).exit_code == 0
    (rating, points) = each(("7", 7), ("impossible", 3))
    dates = "on 2027-01-09 13-14 {rating}\non 2027-01-09 15-16 50"
    write_file("family.txt", example_file() + paris + dates)
    expect run_command("record 1 Paris {after_the_call}").stdout
      .contains("Paris      came uninvited  {points} points")
  })
}

test "a call that was canceled and planned again is charged under only one number" {
  with_example(() => {
    for command in [plan_saturday, "cancel 1", plan_saturday] {
      expect run_command(command).exit_code == 0
    }

    (first, second) = each((1, 2), (2, 1))
    expect run_command("record {first} Sydney --correct {after_the_call}").exit_code == 0
    expect run_command("record {second} Beirut Sydney --correct {after_the_call}") == failure(
      1,
      "Sydney is already recorded on call {first}, which is at the same time as call {second}",
    )
    expect run_command("cancel {second}").exit_code == 0
    expect run_command("status").stdout.contains("Sydney     2 points  1 call")
  })
}

test "a call that was planned again for half an hour later is charged only once" {
  with_family(beirut_and_delhi, () => {
    guests: List<(Text, Int)> = [("beirut", 2), ("delhi", 0)]
    write_calls([
      settled_call(29990130, guests, came: []),
      settled_call(29990160, guests, came: []),
      settled_call(29990190, guests, came: [("beirut", 2)]),
    ])
    saved = read_file("calls.json")
    expect run_command("record 2 Delhi Beirut --correct {after_the_call}")
      == failure(1, "Beirut is already recorded on call 3, which is at the same time as call 2")
    expect read_file("calls.json") == saved

    // Call 1 ends just as call 3 begins.
    expect run_command("record 1 Beirut Delhi --correct {after_the_call}").stdout == """
      Call 1, at 2027-01-08 11:30 UTC, is recorded.
        Beirut  came  2 points
        Delhi   came  0 points

      """
  })
}

test "a record that has charged an hour twice is corrected a household at a time" {
  with_example(() => {
    starts = [29990160, 29990160 + each(0, 30)]
    write_calls(starts.map(start => past_call(start, [("beirut", 2), ("sydney", 3)])))
    expect run_command("status").stdout
      .contains("Sydney     6 points  2 calls\n  Beirut     4 points  2 calls\n")
    expect run_command("record 1 Sydney --correct {after_the_call}").exit_code == 0
    expect run_command("status").stdout
      .contains("Sydney     6 points  2 calls\n  Beirut     2 points  1 call\n")
    expect run_command("record 1 Sydney Beirut --correct {after_the_call}").exit_code == 1
    expect run_command("record 2 Beirut --correct {after_the_call}").exit_code == 0
    expect run_command("status").stdout
      .contains("Sydney     3 points  1 call\n  Beirut     2 points  1 call\n")
  })
}
