import ./family_file
import ./households { Household }
import ./samples { at }

// A household that keeps UTC. It usually gives 5 points to 08-20, and can't make 20-22.
fn household_with(lines: Str) -> Household {
  usual = "clock UTC+00:00\nhours daily 08-20 5\nhours daily 20-22 impossible\n"
  family_file.parse("household A\n{usual}household B\n{usual}{lines}")[1]
}

// Returns what a call would cost at each of these hours of a UTC day.
fn Household.costs_on(self, date: Str, hours: [Int]) -> List<Points?> {
  hours.map(hour => @cost(at("{date} 00:00") + hour * 60))
}

test "an on line replaces the weekly rating, for just its hours and dates" {
  household = household_with("on 2027-01-09..2027-01-10 09-11 1\non 2027-01-09 12-13 impossible")
  expect household.costs_on("2027-01-08", [8, 9, 10, 11, 12]) == [5, 5, 5, 5, 5]
  expect household.costs_on("2027-01-09", [8, 9, 10, 11, 12]) == [5, 1, 1, 5, none]
  expect household.costs_on("2027-01-10", [8, 9, 10, 11, 12]) == [5, 1, 1, 5, 5]
  expect household.costs_on("2027-01-11", [8, 9, 10, 11, 12]) == [5, 5, 5, 5, 5]
}

test "an on line can free an hour that's impossible or unrated, with any rating" {
  points = each(0, 1, households.max_points)
  household = household_with("on 2027-01-09 21-23 {points}")
  expect household.costs_on("2027-01-09", [20, 21, 22, 23]) == [none, points, points, none]
}

test "hours that pass midnight run into the next day, even after the last date" {
  household = household_with("on 2027-01-09..2027-01-10 22-02 1")
  expect household.costs_on("2027-01-09", [1, 2, 21, 22]) == [none, none, none, 1]
  expect household.costs_on("2027-01-10", [1, 2, 21, 22]) == [1, none, none, 1]
  expect household.costs_on("2027-01-11", [1, 2, 21, 22]) == [1, none, none, none]
}

test "where on lines overlap the worst counts, whatever their order" {
  lines = [
    "on 2027-01-09 09-13 0",
    "on 2027-01-01..2027-01-31 10-12 3",
    "on 2027-01-09 11-12 impossible",
  ]
  (a, b, c) = each((0, 1, 2), (0, 2, 1), (1, 0, 2), (1, 2, 0), (2, 0, 1), (2, 1, 0))
  household = household_with("{lines[a]}\n{lines[b]}\n{lines[c]}")
  expect household.costs_on("2027-01-09", [9, 10, 11, 12]) == [0, 3, none, 0]
}

test "an hour that the clocks show twice is covered both times" {
  household = household_with("change 2027-01-10 00:00 UTC-01:00\non 2027-01-09 23-24 2")
  expect household.costs_on("2027-01-09", [22, 23, 24, 25]) == [none, 2, 2, none]
}

test "an on line may name any date, whatever the through day" {
  household = household_with("through 2027-06-01\non 0000-01-01..9999-12-31 23-01 2")
  expect household.costs_on(each("1970-01-01", "2027-01-09", "9997-12-31"), [0, 1, 23])
    == [2, none, 2]
}

test "being away rules out every hour of those dates, whatever any other line says" {
  (trip, free) = ("away 2027-01-09..2027-01-10", "on 2027-01-08..2027-01-10 22-21 0")
  household = household_with(each("{trip}\n{free}", "{free}\n{trip}\naway 2027-01-10"))
  expect household.costs_on("2027-01-08", [23, 24, 36, 71, 72]) == [0, none, none, none, 0]
}

test "a trip's dates are by the household's own clock" {
  household = household_with(
    "change 2027-01-01 00:00 UTC+05:45\non 2027-01-01..2027-01-31 00-24 0\naway 2027-01-09"
  )
  expect household.cost(at("2027-01-08 17:15")) == 0
  expect household.cost(at("2027-01-08 17:16")) is none
  expect household.cost(at("2027-01-09 18:14")) is none
  expect household.cost(at("2027-01-09 18:15")) == 0
}
