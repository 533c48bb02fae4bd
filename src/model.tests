// Compares the planner with a slow model that follows README.md's words, over several days of
// calls in small generated families. The model calls none of the planner's or the record's code.
import random
import ./family_file
import ./households
import ./planner
import ./records { Record }
import ./samples { at }

type Rating = Int where 0 <= it <= 2
type Zone = Int where 0 <= it <= 3

// A household rates each three hours of its day, and its clocks may go forward at noon UTC.
data Home { zone: Zone, ratings: List<Rating?>, changes_clocks: Bool }

data Past { borne: List<Int>, last_spoke: Map<(Int, Int), Int> = Map() }

// The offsets are whole hours apart, but don't line up with the ratings' three hours.
fn Home.offset(self) -> Int { @zone * 5 }

fn Home.text(self, name: Int) -> Text {
  var text = "household {name}\nclock UTC+{@offset().zero_pad(2)}:00\n"
  if @changes_clocks {
    wall = "2027-01-{(9 + (12 + @offset()) / 24).zero_pad(2)} {((12 + @offset()) % 24).zero_pad(2)}"
    text += "change {wall}:00 UTC+{(@offset() + 1).zero_pad(2)}:00\n"
  }

  for part, rating in @ratings {
    word = if rating is some(points) { "{points}" } else { "impossible" }
    text += "hours daily {part * 3}-{part * 3 + 3} {word}\n"
  }

  text
}

// `hour` counts from the start of 9 January 2027 in UTC.
fn Home.points(self, hour: Int) -> Rating? {
  shift = if @changes_clocks and hour >= 12 { 1 } else { 0 }
  @ratings[(hour + @offset() + shift) % 24 / 3]
}

// Lists every allowed plan, as the hours of its calls, earliest first.
fn allowed_plans(homes: [Home], from: Int) -> List<List<Int>> {
  var singles = List<List<Int>>(), doubles = List<List<Int>>()
  for first in from..from + 24 {
    if homes.all(home => home.points(first) is not none) { singles.push([first]) }
    for second in first + 1..from + 24 {
      calls = homes.map(home => [first, second].count(hour => home.points(hour) is not none))
      if not calls.has(0) and calls.has(2) { doubles.push([first, second]) }
    }
  }

  if singles.is_empty() { doubles } else { singles }
}

// Lists what matters about a plan, most important first. Less is better.
fn demerits(homes: [Home], past: Past, plan: [Int]) -> List<Int> {
  // The pairs left apart are counted for each time at which some pair last spoke, never first.
  var apart = List<Int>()
  for a in 0..homes.size {
    for b in 0..a {
      meet = plan.any(hour => [a, b].all(each => homes[each].points(hour) is not none))
      if not meet { apart.push(past.last_spoke.get((a, b)) else -1) }
    }
  }

  var found: List<Int> = [apart.count(hour => hour == -1)]
  for spoke in past.last_spoke.values().sorted() { found.push(apart.count(hour => hour == spoke)) }

  // Then comes the total, and then what falls on those who have borne at least each amount.
  charges = homes.map(home => plan.sum(hour => Int(home.points(hour) else 0)))
  found.push(charges.sum())
  for amount in reverse 0..=(past.borne.max() else 0) {
    shares = List.filled_by(homes.size, i => if past.borne[i] >= amount { charges[i] } else { 0 })
    found.push(shares.sum())
  }

  found
}

fn expected_plan(homes: [Home], past: Past, from: Int) -> List<Int> {
  var best = List<Int>()
  for plan in allowed_plans(homes, from) {
    if best.is_empty() or demerits(homes, past, plan) < demerits(homes, past, best) { best = plan }
  }

  best
}

fn Past.attend(edit self, homes: [Home], hour: Int, came: [Int]) {
  for a in came {
    @borne[a] += homes[a].points(hour) else panic("only the invited come")
    for b in came {
      if b < a { @last_spoke[(a, b)] = hour }
    }
  }
}

fn random_home(edit rng: random.Rng) -> Home {
  var ratings = List<Rating?>()
  for _ in 0..8 {
    ratings.push(if rng.chance(0.5) { none } else { rng.below(3) })
  }

  Home { zone: rng.below(4), ratings, changes_clocks: rng.chance(0.3) }
}

// Plans six days for a family of three to five, and returns how many calls each day had.
fn compare_with_model(seed: Int) -> List<Int> {
  var rng = random.new(seed), homes = List<Home>(), call_counts = List<Int>()
  for _ in 0..3 + rng.below(3) { homes.push(random_home(edit rng)) }
  family = family_file.parse(List.filled_by(homes.size, i => homes[i].text(i)).join(""))
  origin = at("2027-01-09 00:00")
  var record = Record(), past = Past { borne: List.filled(homes.size, 0) }
  for day in 0..6 {
    expected = expected_plan(homes, past, day * 24)
    chosen = planner.choose(family, record, origin + day * 1440, 1)
    calls = if chosen is some(plan) { plan.calls() } else { [] }
    expect calls.map(call => call.start - origin) == expected.map(hour => hour * 60)

    for index, hour in expected {
      var invited = Map<Text, households.Points>(), came = List<Int>()
      for i, home in homes {
        expect calls[index].costs[i] == home.points(hour)
        invited["{i}"] = home.points(hour) else continue
        if rng.chance(0.8) { came.push(i) }
      }

      record.add_call(calls[index].start, invited)
      _ = record.settle(record.calls.size, came.map(i => "{i}"), family, origin + 9999, false)
      past.attend(homes, hour, came)
    }

    expect family.map(household => record.borne(household.id())) == past.borne
    call_counts.push(calls.size)
  }

  call_counts
}

test "the planner agrees with the model" {
  set_time_limit(120s)
  var call_counts = List<Int>()
  for seed in 0..400 { call_counts.append(compare_with_model(seed)) }

  // The families have to be varied enough to need no plan, one call and two.
  for calls in 0..=2 { expect call_counts.count(each => each == calls) >= 30 }
}
