import ./family_file
import ./samples { at, example_family }

// Makes households called a, b, c and so on, which keep UTC. Each is given as its daily hours.
fn family_of(ratings: [Str]) -> List<Household> {
  var text = ""
  for index, rating in ratings {
    text += "household {"abcdef"[index..index + 1]}\nclock UTC+00:00\n"
    for hours in rating.split(',') { text += "hours daily {hours}\n" }
  }

  family_file.parse(text)
}

// Adds a past call, which these households attended for these points.
fn Record.add_past(edit self, start: Start, came: [(Text, Points)]) {
  @add_call(start, Map.of_pairs(came))
  _ = @settle(@calls.size, came.map(((id, _)) => id), [], at("2027-01-01 00:00"), false)
}

fn having_borne(totals: [(Text, Points)]) -> Record {
  var record = Record()
  record.add_past(0, totals)
  record
}

// Plans for one day, and returns the time of each call in UTC.
fn chosen_times(family: [Household], record: Record) -> List<Text> {
  plan = choose(family, record, at("2027-01-09 00:00"), 1) else return []
  plan.calls().map(call => clocks.time_text(call.start))
}

test "the cheapest hour wins, and then the earliest" {
  family = family_of(["6-7 3,7-9 1", "6-7 0,7-9 1"])
  expect chosen_times(family, having_borne([("b", 50)])) == ["07:00"]
}

test "among equal times, the household that has borne the most is spared" {
  family = family_of(["6-7 2,7-8 0", "6-7 0,7-8 2"])
  expect chosen_times(family, having_borne([("a", 5), ("b", 4)])) == ["07:00"]
  expect chosen_times(family, having_borne([("a", 4), ("b", 5)])) == ["06:00"]
}

test "if that household doesn't mind which, the next is spared" {
  family = family_of(["6-8 1", "6-7 2,7-8 0", "6-7 0,7-8 2"])
  expect chosen_times(family, having_borne([("a", 9), ("b", 2), ("c", 1)])) == ["07:00"]
}

test "households that have borne the same are spared together" {
  family = family_of(["6-7 0,7-8 1", "6-7 3,7-8 0", "6-7 0,7-8 2"])
  expect chosen_times(family, having_borne([("a", 9), ("b", 9)])) == ["07:00"]
}

test "a call starts on the half hour if only that fits" {
  family = family_file.parse(
    "household Beirut\nclock UTC+02:00\nhours daily 09-11 0\n"
      + "household Delhi\nclock UTC+05:30\nhours daily 13-14 0"
  )
  expect chosen_times(family, Record()) == ["07:30"]
}

test "there's no plan if someone can never come" {
  expect chosen_times(family_of(["0-24 0", "0-24 0", "0-24 impossible"]), Record()) == []
}

test "the example family takes turns" {
  family = example_family()
  var record = Record(), times = List<Text>()
  for week in 0..4 {
    from = at("2027-01-09 00:00") + week * 7 * clocks.minutes_per_day
    some(:single(call)) = choose(family, record, from, 7) else panic("weekends suit everyone")
    times.push(clocks.time_text(call.start))
    record.add_past(0, List.filled_by(4, index => (family[index].id(), call.charge(index))))
  }

  // Sydney pays 2 either way, so Montreal's early morning alternates with Beirut's late evening.
  expect times == ["12:00", "20:00", "12:00", "20:00"]
}
