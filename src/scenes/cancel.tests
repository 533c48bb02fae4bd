// What `cancel` says of those that a linked call leaves out.
import server/scenarios { CommandResult, run_command }
import /src/main { open_call, plan_two_calls, with_example, write_calls }

with scenarios

fn cancellation(number: Int) -> Text { "Call {number} is canceled, and nobody is charged.\n" }

test "canceling one of two linked calls says who is left out" {
  with_example(() => {
    expect run_command(plan_two_calls).exit_code == 0
    (first, second, name) = each((1, 2, "Montreal"), (2, 1, "Beirut"))
    expect run_command("cancel {first} {each("", "--correct")}") == CommandResult {
      stdout: cancellation(first) + "Call {second} is still open, but it leaves out: {name}.\n",
    }

    expect run_command("cancel {first}").stdout
      == "The record already says that about call {first}, so nothing changes.\n"
    expect run_command("cancel {second}").stdout == cancellation(second)
  })
}

test "those left out are in the invitation's order, though the family has changed" {
  with_example(() => {
    write_calls([
      open_call(0, [("sydney", 0), ("paris", 0), ("beirut", 0), ("montreal", 0)]),
      open_call(60, [("beirut", 0), ("são paulo", 0)]),
    ])
    expect run_command("cancel 1").stdout
      == cancellation(1) + "Call 2 is still open, but it leaves out: Sydney, paris, Montreal.\n"
  })
}

test "nobody is said to be left out when a call is recorded, or corrected" {
  with_example(() => {
    expect run_command(plan_two_calls).exit_code == 0
    expect run_command("record 1 Sydney --now 2027-01-22T00:00:00Z").stdout.ends_with("charged\n")
    number = each(1, 2)
    expect run_command("cancel {number} --correct").stdout == cancellation(number)
  })
}
