import ./samples { at }

fn beirut() -> ClockTable {
  var clock = ClockTable(120)
  clock.add_change(at("2027-03-28 00:00"), 180)
  clock.add_change(at("2027-10-31 00:00"), 120)
  clock
}

fn shown_in_beirut(utc: Str) -> Text {
  wall = beirut().wall_time(at(utc))
  "{date_text(wall)} {time_text(wall)}"
}

test "an hour is skipped when the clocks go forward" {
  expect shown_in_beirut("2027-03-27 21:59") == "Saturday 27 March 2027 23:59"
  expect shown_in_beirut("2027-03-27 22:00") == "Sunday 28 March 2027 01:00"
}

test "an hour is repeated when the clocks go back" {
  expect shown_in_beirut("2027-10-30 20:59") == "Saturday 30 October 2027 23:59"
  expect shown_in_beirut("2027-10-30 21:00") == "Saturday 30 October 2027 23:00"
}

test "changes have to be in order and in range" {
  var clock = beirut()
  expect clock.add_change(at("2027-10-30 23:00"), 180) fails :out_of_order
  expect clock.add_change(0, 180) fails :out_of_range
  expect clock.changes == beirut().changes
}

test "the first and last wall times have dates" {
  expect date_text(-1439) == "Wednesday 31 December 1969"
  expect time_text(-1439) == "00:01"
  expect date_text((minutes_end_day + 1) * minutes_per_day - 1) == "Saturday 25 December 9999"
}

test "an Instant covers the years 1970 to 9997" {
  expect midnight(time.Date { year: 1969, month: 12, day: 31 }) is none
  expect midnight(time.Date { year: 1970, month: 1, day: 1 }) == 0
  expect midnight(time.Date { year: 9997, month: 12, day: 31 }) is not none
  expect midnight(time.Date { year: 9998, month: 1, day: 1 }) is none
}

expect offset_text(-210) == "UTC-03:30"
expect offset_text(345) == "UTC+05:45"
expect utc_text(at("2027-01-09 20:00")) == "2027-01-09 20:00 UTC"
