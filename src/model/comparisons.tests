// Compares the program with the slow model, on families that are drawn at random.
import server/scenarios
import /src/main { with_no_files }
import ./coverage { Coverage }
import ./drawing { Dice, Habits }
import ./model { Family, Request }
import ./running

with scenarios

// One family's weeks of calls.
type Story { dice: Dice, family: Family, now: Int }

// Has a family plan and hold its calls six times, and then looks at its totals.
fn compare_with_model(seed: Int, habits: Habits, edit seen: Coverage) {
  var dice = Dice(seed, habits)
  now = dice.first_time()
  family = dice.family(now)
  running.write_family(family)
  running.clear_record()
  running.hours(family, now.round_up(1440) + dice.below(3) * 1440, now)

  var story = Story { dice, family, now }
  for _ in 0..6 {
    request = story.dice.request(story.now)
    count = story.plan(request, edit seen)
    story.change_file_and_invite()
    story.hold_calls(count, request, edit seen)
  }

  running.status(story.family, story.now)
}

// Returns how many calls are then open.
fn Story.plan(edit self, request: Request, edit seen: Coverage) -> Int {
  @dice.change_names(edit @family)
  running.write_family(@family)
  before = @family
  count = running.plan(edit @family, request)
  seen.note_plan(before, request, count)

  // Canceling the calls and asking again gives the same times, under new numbers.
  if @dice.chance(0.35) {
    for index in before.calls.size..@family.calls.size { @cancel(index) }
    _ = running.plan(edit @family, request)
  }

  count
}

// Some households rate their hours afresh before the calls take place.
fn Story.change_file_and_invite(edit self) {
  @dice.change_ratings(edit @family)
  @dice.change_dates(edit @family, @now + 1440)
  running.write_family(@family)
  running.invite(@family, @now)
}

// Settles the open calls, and sometimes corrects one of any week.
fn Story.hold_calls(edit self, count: Int, request: Request, edit seen: Coverage) {
  for index in @family.calls.size - count..@family.calls.size {
    call = @family.calls[index]
    seen.note_time(@family, call, request.from())
    @now = call.start + @dice.below(300)
    @settle(index, edit seen)
  }

  if count == 0 { @now += 1440 }
  if not @family.calls.is_empty() and @dice.chance(0.4) {
    index = @dice.below(@family.calls.size)
    @settle(index, edit seen)
  }
}

fn Story.settle(edit self, index: Int, edit seen: Coverage) {
  guests = @dice.guests(@family, @family.calls[index])
  seen.note_guests(@family, index, guests)
  running.settle(edit @family, index, guests, @now)

  // If that was refused, the call still has to be closed before the next plan.
  if @family.calls[index].came is none { @cancel(index) }
}

fn Story.cancel(edit self, index: Int) { running.settle(edit @family, index, [], @now) }

// Compares a family for each seed below this number, and returns what happened to them.
fn compare_families(families: Int, habits_for: fn(Int) -> Habits) -> Coverage {
  var seen = Coverage()
  with_no_files(() => {
    for seed in 0..families { compare_with_model(seed, habits_for(seed), edit seen) }
  })

  seen
}

test "the command agrees with a slow model" {
  set_time_limit(480s)
  seen = compare_families(400, _ => Habits {})

  // The families have to be varied enough to try all of these.
  kinds = [
    "0 calls",
    "1 calls",
    "2 calls",
    "uninvited",
    "uninvited, at a possible hour",
    "on two calls at once",
    "after the first day",
    "off the UTC hour",
    "after the clocks go back",
    "at a clock change",
  ]

  expect seen.rarer_than(100, kinds) == []
}

test "the command agrees with the model when households mark dates and go away" {
  set_time_limit(480s)
  seen = compare_families(500, _ => Habits { has_dates: true })
  kinds = [
    "0 calls, without someone",
    "1 calls, without someone",
    "2 calls, without someone",
    "too many away",
    "away at one end",
    "away at one end, excused",
    "came while away",
    "refused, naming partly away",
    "refused, naming no possible hour",
    "refused, naming partly away and no possible hour",
  ]

  expect seen.rarer_than(20, kinds) == []
}

test "the command agrees with the model when the family pays more" {
  set_time_limit(480s)
  seen = compare_families(300, seed => Habits { has_dates: seed % 2 == 0, has_extra: true })
  kinds = [
    "1 calls, for all of the allowance",
    "1 calls, for some of the allowance",
    "2 calls, for all of the allowance",
    "2 calls, for some of the allowance",
    "paid more, without someone",
  ]

  expect seen.rarer_than(10, kinds) == []
}

test "the command agrees with the model when households are renamed" {
  set_time_limit(480s)
  seen = compare_families(200, seed => Habits { has_dates: seed % 2 == 0, has_renames: true })
  kinds = ["0 missing", "1 missing", "2 missing", "missing for nine calls", "missing for ten calls"]

  expect seen.rarer_than(5, kinds) == []
}

// `stet test --for` keeps trying new families here.
test "the command agrees with the model on any seed" (seed: u32, habits: Habits) {
  set_time_limit(120s)
  var seen = Coverage()
  with_no_files(() => compare_with_model(seed, habits, edit seen))
}
