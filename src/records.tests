import ./family_file
import ./samples { example_family, example_file }

// São Paulo is invited to neither call.
fn two_open_calls() -> Record {
  var record = Record()
  record.add_call(100, Map.of_pairs([("beirut", 2), ("montreal", 0), ("sydney", 3)]))
  record.add_call(200, Map.of_pairs([("beirut", 1), ("sydney", 1)]))
  record
}

fn Record.attend(edit self, number: Int, attendees: [Id], is_correction: Bool = false) -> Bool {
  @settle(number, attendees, example_family(), 1000, is_correction)
}

fn Record.totals(self) -> List<Int> { example_family().map(household => @borne(household.id())) }

test "only those who came are charged" {
  var record = two_open_calls()
  expect record.totals() == [0, 0, 0, 0]
  expect record.attend(1, ["beirut", "montreal"])
  expect record.totals() == [2, 0, 0, 0]
  expect record.attend(2, ["beirut", "sydney"])
  expect record.totals() == [3, 0, 0, 1]
}

test "nobody is charged twice" {
  var record = two_open_calls()
  expect record.attend(1, ["sydney", "beirut", "sydney"])
  expect not record.attend(1, ["beirut", "sydney"], each(false, true))
  expect record.totals() == [2, 0, 0, 3]
}

test "a correction has to be asked for, and replaces the old charges" {
  var record = two_open_calls()
  expect record.attend(1, ["beirut", "sydney"])
  expect record.attend(1, ["beirut", "beirut"]) fails :already_recorded
  expect record.attend(1, []) fails :already_recorded
  expect record.attend(1, ["beirut", "montreal"], is_correction: true)
  expect record.totals() == [2, 0, 0, 0]
  expect record.last_spoke("beirut", "sydney") is none
}

test "a record that has charged one call twice can be corrected" {
  points: Map<Id, Points> = Map.of_pairs([("sydney", 3)])
  var record = Record { calls: List.filled(2, Call { start: 100, invited: points, came: points }) }
  expect not record.attend(2, ["sydney"])
  expect record.attend(2, [], is_correction: true)
  expect record.totals() == [0, 0, 0, 3]
}

test "a household can be on two calls just if they start an hour apart or more" {
  gap = each(-61, -60, -59, -30, -1, 0, 1, 30, 59, 60, 61)
  var record = Record()
  for start in [100, 100 + gap] { record.add_call(start, Map.of_pairs([("beirut", 2)])) }
  (first, second) = each((1, 2), (2, 1))
  expect record.attend(first, ["beirut"])
  if gap.abs() >= 60 {
    expect record.attend(second, ["beirut"])
    expect record.borne("beirut") == 4
  } else {
    expect record.attend(second, ["beirut"]) fails :on_another_call("beirut", _)
    expect record.borne("beirut") == 2
  }
}

test "a call can be canceled before it starts, but not attended" {
  var record = two_open_calls()
  expect record.settle(1, ["beirut"], example_family(), 99, false) fails :not_started
  expect record.settle(1, ["beirut"], example_family(), 100, false)
  expect record.settle(2, [], example_family(), 100, false)
  expect record.totals() == [2, 0, 0, 0] and not record.calls.any(call => call.is_open())
}

test "coming uninvited costs the hour's rating, or the household's worst if it's impossible" {
  var record = two_open_calls()
  expect record.attend(1, ["são paulo", "montreal"])
  expect record.totals() == [0, 0, 2, 0]
  expect record.attend(2, ["montreal"])
  expect record.totals() == [0, 3, 2, 0]
}

test "an uninvited household's charge stands, whatever becomes of the family file" {
  var record = two_open_calls()
  expect record.attend(1, ["são paulo"])
  (before, after) = each(("São Paulo", "Rio"), ("23-24 2", "23-24 9"))
  family = family_file.parse(example_file().replace(before, after))
  expect not record.settle(1, ["são paulo"], family, 1000, false)
  expect record.settle(1, ["são paulo", "beirut"], family, 1000, true)
  expect record.totals() == [2, 0, 2, 0]
}

test "an unknown call or household changes nothing" {
  var record = two_open_calls()
  expect record.attend(each(Int.min_value(), 0, 3), ["beirut"]) fails :no_such_call
  expect record.attend(1, ["beirut", "paris"]) fails :unknown_household("paris")
  expect record.calls == two_open_calls().calls
}

test "households have spoken if they were on the same call, whenever it was recorded" {
  var record = two_open_calls()
  expect record.attend(2, ["beirut", "sydney"])
    and record.attend(1, ["beirut", "montreal", "sydney"])
  expect record.last_spoke("sydney", "beirut") == 200
  expect record.last_spoke("montreal", "beirut") == 100
  expect record.last_spoke("são paulo", "beirut") is none
}
