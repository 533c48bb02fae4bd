import ./clocks
import ./family_file
import ./households { Points, Start }
import ./samples { at, example_family }

// Makes households called a, b, c and so on, which keep UTC. Each is given as its daily hours.
fn family_of(ratings: [Str]) -> List<Household> {
  var text = ""
  for index, rating in ratings {
    text += "household {"abcdef"[index..index + 1]}\nclock UTC+00:00\n"
    for hours in rating.split(',') { text += "hours daily {hours}\n" }
  }

  family_file.parse(text)
}

// Adds a past call, which these households attended for these points.
fn Record.add_past(edit self, start: Start, came: [(Text, Points)]) {
  @add_call(start, Map.of_pairs(came))
  _ = @settle(@calls.size, came.map(((id, _)) => id), [], start, false)
}

fn having_borne(totals: [(Text, Points)]) -> Record {
  var record = Record()
  record.add_past(0, totals)
  record
}

// Plans for one day, and returns the time of each call in UTC.
fn chosen_times(family: [Household], record: Record, extra: Extra = 0) -> List<Text> {
  plan =
    choose(family, record, Search { from: at("2027-01-09 00:00"), days: 1 }, extra) else return []
  plan.calls().map(call => clocks.time_text(call.start))
}

test "the cheapest hour wins, and then the earliest" {
  family = family_of(["6-7 3,7-9 1", "6-7 0,7-9 1"])
  expect chosen_times(family, having_borne([("b", 50)])) == ["07:00"]
}

test "among equal times, the household that has borne the most is spared" {
  family = family_of(["6-7 2,7-8 0", "6-7 0,7-8 2"])
  expect chosen_times(family, having_borne([("a", 5), ("b", 4)])) == ["07:00"]
  expect chosen_times(family, having_borne([("a", 4), ("b", 5)])) == ["06:00"]
}

test "if that household doesn't mind which, the next is spared" {
  family = family_of(["6-8 1", "6-7 2,7-8 0", "6-7 0,7-8 2"])
  expect chosen_times(family, having_borne([("a", 9), ("b", 2), ("c", 1)])) == ["07:00"]
}

test "households that have borne the same are spared together" {
  family = family_of(["6-7 0,7-8 1", "6-7 3,7-8 0", "6-7 0,7-8 2"])
  expect chosen_times(family, having_borne([("a", 9), ("b", 9)])) == ["07:00"]
}

test "a call starts on the half hour if only that fits" {
  family = family_file.parse(
    "household Beirut\nclock UTC+02:00\nhours daily 09-11 0\n"
      + "household Delhi\nclock UTC+05:30\nhours daily 13-14 0"
  )
  expect chosen_times(family, Record()) == ["07:30"]
}

test "there's no plan if someone can never come" {
  expect chosen_times(family_of(["0-24 0", "0-24 0", "0-24 impossible"]), Record()) == []
}

test "the example family takes turns" {
  family = example_family()
  var record = Record(), times = List<Text>()
  for week in 0..4 {
    from = at("2027-01-09 00:00") + week * 7 * clocks.minutes_per_day
    some(:single(call)) =
      choose(family, record, Search { from, days: 7 }) else panic("weekends suit everyone")
    times.push(clocks.time_text(call.start))
    came = List.filled_by(4, index => (family[index].id(), call.charge(index)))
    record.add_past(call.start, came)
  }

  // Sydney pays 2 either way, so Montreal's early morning alternates with Beirut's late evening.
  expect times == ["12:00", "20:00", "12:00", "20:00"]
}

test "one painful call is better than two easy ones" {
  family = family_of(["3-4 9,8-9 0,12-13 0", "3-4 9,8-9 0", "3-4 9,12-13 0"])
  expect chosen_times(family, Record()) == ["03:00"]
}

test "two calls need a household in common" {
  expect chosen_times(family_of(["8-9 0", "8-9 0", "12-13 0", "12-13 0"]), Record()) == []
  expect chosen_times(family_of(["8-9 0", "8-9 0,12-13 0", "12-13 0", "12-13 0"]), Record())
    == ["08:00", "12:00"]
}

test "linked calls start at most 24 hours apart" {
  hours = each("08-09", "09-10")
  family = family_file.parse(
    "household a\nclock UTC+00:00\nhours daily 00-24 0\n"
      + "household b\nclock UTC+00:00\nhours sat 08-09 0\n"
      + "household c\nclock UTC+00:00\nhours sun {hours} 0"
  )
  weekend = Search { from: at("2027-01-09 00:00"), days: 2 }
  expect (choose(family, Record(), weekend) is none) == (hours == "09-10")
}

test "the pair that has waited longest is brought together, even if it costs more" {
  // Each hour suits two of the three, so one pair is always left apart.
  family = family_of(["1-3 0", "1-2 0,3-4 5", "2-3 0,3-4 5"])
  var record = Record()
  expect chosen_times(family, record) == ["01:00", "02:00"]
  record.add_past(100, [("a", 0), ("b", 0)])
  record.add_past(200, [("a", 0), ("c", 0)])
  expect chosen_times(family, record) == ["01:00", "03:00"]
  record.add_past(300, [("a", 0), ("b", 0)])
  record.add_past(400, [("b", 5), ("c", 5)])
  expect chosen_times(family, record) == ["01:00", "02:00"]
}

test "linked calls spare the household that has borne the most" {
  family = family_of(["1-2 0,5-6 2,6-7 0", "1-2 0", "5-6 0,6-7 2"])
  expect chosen_times(family, having_borne([("a", 1)])) == ["01:00", "06:00"]
  expect chosen_times(family, having_borne([("c", 1)])) == ["01:00", "05:00"]
}

test "an allowance spares the household that has borne the most, and may be spent exactly" {
  family = family_of(["6-7 2,7-8 1,8-9 0", "6-7 1,7-8 4,8-9 7"])
  (extra, time) = each((0, "06:00"), (1, "06:00"), (2, "07:00"), (3, "07:00"), (4, "08:00"))
  expect chosen_times(family, having_borne([("a", 1)]), extra) == [time]
}

test "an allowance spares the next household, and then takes the earliest time" {
  family = family_of(["6-9 1", "6-7 1,7-9 0", "6-7 0,7-9 3"])
  expect chosen_times(family, having_borne([("a", 9), ("b", 2)]), extra: 2) == ["07:00"]
}

test "an allowance isn't spent if that spares nobody who has borne more" {
  family = family_of(["6-8 1", "6-7 3,7-8 0", "6-7 0,7-8 2"])
  record = each(Record(), having_borne([("a", 9)]), having_borne([("b", 4), ("c", 4)]))
  expect chosen_times(family, record, extra: 1_000_000) == ["07:00"]
}

test "an allowance doesn't split a family that one call can reach" {
  family = family_of(["3-4 9,8-9 0,12-13 0", "3-4 9,8-9 0", "3-4 9,12-13 0"])
  expect chosen_times(family, having_borne([("a", 9)]), extra: 1_000_000) == ["03:00"]
}

test "linked calls share one allowance" {
  // Sparing a costs the family 1 more on the first call, and 2 more on the second.
  family = family_of(["1-2 1,2-3 0,5-6 2,6-7 0", "1-2 0,2-3 2", "5-6 0,6-7 4"])
  record = having_borne([("a", 1)])
  expect chosen_times(family, record, extra: 0) == ["01:00", "05:00"]
  expect chosen_times(family, record, extra: 1) == ["02:00", "05:00"]
  expect chosen_times(family, record, extra: 2) == ["01:00", "06:00"]
  expect chosen_times(family, record, extra: 3) == ["02:00", "06:00"]
}

test "an allowance doesn't part the pair that has waited longest" {
  // Only b and c have never spoken. Calls at 01:00 and 02:00 would be free, but leave them apart.
  family = family_of(["1-3 0", "1-2 0,3-4 5,4-5 4", "2-3 0,3-4 5,4-5 8"])
  var record = Record()
  record.add_past(100, [("a", 0), ("b", 9)])
  record.add_past(200, [("a", 0), ("c", 0)])

  // The allowance is on top of the 10 points that it takes to bring them together.
  expect chosen_times(family, record, extra: each(0, 1)) == ["01:00", "03:00"]
  expect chosen_times(family, record, extra: each(2, 1_000_000)) == ["01:00", "04:00"]
}
