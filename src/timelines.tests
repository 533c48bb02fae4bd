test "a day has the highest level of the ranges that it's in" (ranges: List<(u8, u8, u8)>) {
  var timeline = Timeline(), expected = List.filled(30, 0)
  for (start, length, level) in ranges {
    from = Int(start % 20) + 1
    until = from + length % 8 + 1
    timeline.raise(from, until, level)
    for day in from..until { expected[day] = max(expected[day], level) }
  }

  for day, level in expected { expect timeline.level_on(day) == level }
}

test "a range of centuries takes two steps, however many lower ranges it covers" {
  var timeline = Timeline()
  timeline.raise(10, 20, 1)
  timeline.raise(-700_000, 2_000_000, 3)
  timeline.raise(-700_000, 2_000_000, 2)
  timeline.raise(15, 25, 3)
  expect timeline.steps.size == 2
  expect [-700_001, -700_000, 1_999_999, 2_000_000].map(day => timeline.level_on(day))
    == [0, 3, 3, 0]
}
