// Draws families, and what they do, at random.
import random
import ./model { Call, Dated, Family, Home, Request, Shift }

// What a family does, besides rating its week and holding calls.
pub data Habits {
  has_dates: Bool = false,    // It has `on` and `away` lines.
  has_extra: Bool = false,    // It plans with `--extra`.
  has_renames: Bool = false,  // Its households change their names.
}

pub type Dice { rng: random.Rng, habits: Habits }

pub fn Dice.new(seed: Int, habits: Habits) -> Dice { Dice { rng: random.new(seed), habits } }

pub fn Dice.below(edit self, limit: Int) -> Int { @rng.below(limit) }

pub fn Dice.chance(edit self, probability: F64) -> Bool { @rng.chance(probability) }

fn Dice.pick(edit self, choices: [Int]) -> Int { choices[@below(choices.size)] }

// Returns a time that leaves room in the model's calendar, both before and after.
pub fn Dice.first_time(edit self) -> Int { (20 + @below(75)) * 1440 + @below(1440) }

// Returns a family of three to five, whose clocks change in the days after this time.
pub fn Dice.family(edit self, now: Int) -> Family {
  var family = Family { homes: [] }
  for name in ["Ada", "Bo", "Cy", "Di", "Ed"][..3 + @below(3)] {
    family.homes.push(@home(name, now.round_up(1440)))
  }

  @change_dates(edit family, now)
  family
}

fn Dice.home(edit self, name: Str, first_day: Int) -> Home {
  var shifts = List<Shift>(), at = first_day
  for _ in 0..@below(4) {
    at += 180 + 30 * @below(200)
    shifts.push(Shift { at, by: @pick([-60, -60, -30, 30, 60, 60]) })
  }

  first_offset = @pick([-720, -480, -300, -210, -180, 0, 120, 345, 600, 660, 840])
  Home { name, first_offset, shifts, ratings: @ratings() }
}

// Most of a household's days are alike, which gives the ties that the preferences have to break.
fn Dice.ratings(edit self) -> List<Int?> {
  var ratings = List<Int?>()
  for part in 0..56 {
    ratings.push(if part < 8 or @chance(0.1) { @rating() } else { ratings[part % 8] })
  }

  ratings
}

// With `--extra`, more hours are possible, so that an allowance has more to choose from.
fn Dice.rating(edit self) -> Int? {
  if @chance(if @habits.has_extra { 0.35 } else { 0.55 }) { none } else { @below(3) }
}

// Returns a few lines about the days around this time. They often overlap.
fn Dice.dated(edit self, now: Int) -> List<Dated> {
  var lines = List<Dated>()
  for _ in 0..@below(6) {
    first = (now / 1440 - 2 + @below(6)) * 1440
    last = first + @pick([0, 0, 1, 2, 5]) * 1440
    from = @below(24)
    until = if @chance(0.1) { 24 } else { (from + 1 + @below(23)) % 24 }
    hours: (Int, Int)? = if @chance(0.2) { none } else { (from, until) }
    rating: Int? = if @chance(0.25) { none } else { @below(5) }
    lines.push(Dated { first, last, hours, rating })
  }

  lines
}

pub fn Dice.change_ratings(edit self, edit family: Family) {
  for edit home in family.homes {
    if @chance(0.25) { home.ratings = @ratings() }
  }
}

pub fn Dice.change_dates(edit self, edit family: Family, now: Int) {
  if not @habits.has_dates { return }
  for edit home in family.homes {
    if @chance(0.6) { home.dated = @dated(now) }
  }
}

// Some households gain or lose an accent, and some only change their case.
pub fn Dice.change_names(edit self, edit family: Family) {
  if not @habits.has_renames { return }
  for edit home in family.homes {
    if @chance(0.1) {
      home.name = if home.name.ends_with("é") { home.name.replace("é", "") } else { "{home.name}é" }
    } else if @chance(0.1) {
      home.name = home.name.upper_ascii()
    }
  }
}

pub fn Dice.request(edit self, now: Int) -> Request {
  days = @pick([1, 1, 2, 3])
  first_day: Int? = if @chance(0.5) { (now / 1440 + @below(2)) * 1440 } else { none }
  extra: Int? = if @habits.has_extra { @pick([0, 1, 1, 2, 2, 3, 1_000_000]) } else { none }
  Request { now, first_day, days, extra }
}

// Returns those who come to a call, who are most of the invited and some of the others.
pub fn Dice.guests(edit self, family: Family, call: Call) -> List<Home> {
  var guests = List<Home>()
  for home in family.homes {
    if @chance(if call.invited.has(home.id()) { 0.75 } else { 0.3 }) { guests.push(home) }
  }

  guests
}
