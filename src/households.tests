import ./samples { at }

// Only Sunday's hours from 01:00 to 04:00 are possible, and they cost 3, 2 and 1.
fn early_riser(clock: ClockTable) -> Household {
  var ratings: [Points?; hours_per_week] = [none; hours_per_week]
  for hour in 1..4 { ratings[6 * 24 + hour] = 4 - hour }
  Household { name: "Early", clock, ratings }
}

test "a call costs what its local hour is rated" {
  household = early_riser(ClockTable(-300))
  expect household.cost(at("2027-01-10 05:00")) is none
  expect household.cost(at("2027-01-10 06:00")) == 3
  expect household.cost(at("2027-01-10 08:00")) == 1
  expect household.cost(at("2027-01-11 08:00")) is none
}

test "a call across two hours costs the worse one, and needs both" {
  household = early_riser(ClockTable(330))
  expect household.cost(at("2027-01-09 19:29")) is none
  expect household.cost(at("2027-01-09 20:00")) == 3
  expect household.cost(at("2027-01-09 21:30")) == 1
  expect household.cost(at("2027-01-09 21:31")) is none
}

test "a clock change in the middle of a call can make it impossible" {
  var clock = ClockTable(0)
  clock.add_change(at("2027-01-10 02:30"), 120)
  expect early_riser(clock).cost(at("2027-01-10 01:30")) == 3
  expect early_riser(clock).cost(at("2027-01-10 02:00")) is none
}

test "the hour of the week agrees with the calendar" (minute: Minute) {
  moment = Moment.from_seconds(minute * 60)
  expect hour_of_week(minute)
    == (time.date(moment).weekday() - 1) * 24 + time.time_of_day(moment).hour
}

expect id_of("SÃO PAULO") == id_of("Sa\u{303}o Paulo")

// Turkish pairs its dotted and dotless i differently from other languages.
expect id_of("AYDIN") != id_of("Aydın")
expect id_of("İzmir") != id_of("izmir")
