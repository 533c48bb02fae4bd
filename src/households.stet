// A household's ratings of its hours, and what a call at a given time would cost it.
import time
import unicode
import ./calendars { Calendar }
import ./clocks { ClockTable, Minute, WallTime }

pub const call_minutes = 60
pub const hours_per_week = 7 * 24
pub const max_points = 1_000_000

pub type Points = Int where 0 <= it <= max_points

// When a call starts. Its range ends a day before a Minute's, so that the whole call fits in that.
pub type Start = Minute where it < (clocks.minutes_end_day - 1) * clocks.minutes_per_day

// How the record names a household, so that retyping its name in another case loses nothing.
pub type Id = Text

pub data Household {
  name: Text,
  clock: ClockTable,
  // The last local day for which the clock table is complete, if it doesn't hold forever.
  known_through: time.Date? = none,
  // The points for each local hour from the start of Monday. An impossible hour has none.
  ratings: [Points?; hours_per_week],
  calendar: Calendar = Calendar(),
}

pub fn id_of(name: Str) -> Id { unicode.name_key(name) }

pub fn Household.id(self) -> Id { id_of(@name) }

// The record could take two households with the same id for one.
pub spec fn have_distinct_ids(family: [Household]) -> Bool {
  every later in 0..family.size {
    every earlier in 0..later { family[earlier].id() != family[later].id() }
  }
}

// In these minutes, the household's clocks never pass the last day that its table covers.
pub spec fn Household.knows_times(self, from: Minute, until: Minute) -> Bool {
  last_day = @known_through else return true
  every minute in from..until {
    minute + @clock.offset_at(minute) < (last_day.day_number() + 1) * 24 * 60
  }
}

// Returns the last of these minutes that's past the end of the household's table, if any is. Clocks
// can go back over midnight, so that one minute is covered doesn't mean that the earlier ones are.
pub fn Household.last_unknown_minute(self, from: Minute, until: Minute) -> Minute? {
  claim (result is none) == @knows_times(from, until)

  last_day = @known_through else return none
  for minute in reverse from..until {
    day = @clock.wall_time(minute).floor_div(clocks.minutes_per_day)
    if day > last_day.day_number() { return minute }
  }

  none
}

fn hour_of_week(wall: WallTime) -> Int {
  claim 0 <= result < hours_per_week

  // The calendar and the clock's face agree with it.
  claim result / 24 + 1 == time.Date.from_day_number(wall.floor_div(24 * 60)).weekday()
  claim result % 24 == wall.floor_mod(24 * 60) / 60

  // 1970 began on a Thursday, three days into its week.
  (wall.floor_div(60) + 3 * 24).floor_mod(hours_per_week)
}

// Returns the points for the local hour that this minute is in, or none if that's impossible.
pub fn Household.rating_at(self, minute: Minute) -> Points? {
  // It's the rating for the weekday and the hour that the household's own clocks show, unless its
  // calendar gives that date another.
  spec wall = minute + @clock.offset_at(minute)
  spec weekday = time.Date.from_day_number(wall.floor_div(24 * 60)).weekday()
  spec weekly = @ratings[(weekday - 1) * 24 + wall.floor_mod(24 * 60) / 60]
  claim result == @calendar.rating_at(wall, weekly)
  claim if result is not none { @calendar.allows(wall) }

  // A household with no `on` or `away` lines always has its weekly rating.
  claim if @calendar.marks.is_empty() and @calendar.trips.is_empty() { result == weekly }

  shown = @clock.wall_time(minute)
  @calendar.rating_at(shown, @ratings[hour_of_week(shown)])
}

// The hour that the household's clocks show, counting from the start of 1970.
fn Household.hour_at(self, minute: Minute) -> Int { @clock.wall_time(minute).floor_div(60) }

proof fn an_hour_has_one_rating(household: Household, one: Minute, other: Minute) {
  require household.hour_at(one) == household.hour_at(other)

  claim household.rating_at(one) == household.rating_at(other)
}

// Returns what a call costs this household, or none if it can't be invited. A call can touch
// several local hours, where a zone is half an hour off or the clocks change, and the worst counts.
pub fn Household.cost(self, start: Start) -> Points? {
  claim (result is none) == any minute in start..start + call_minutes { @rating_at(minute) is none }
  claim if result is some(cost) {
    every minute in start..start + call_minutes {
      @rating_at(minute) is some(points) and points <= cost
    }
  }

  claim if result is some(cost) {
    any minute in start..start + call_minutes { @rating_at(minute) == cost }
  }

  // Looking a rating up is the slow part of a search, so it's only done when the hour changes.
  var worst = try @rating_at(start), hour = @hour_at(start)
  for minute in start + 1..start + call_minutes {
    // A minute that's skipped is in the same hour as the one before it, which has been counted.
    invariant hour == @hour_at(minute - 1)
    invariant every each in start..minute { @rating_at(each) is some(points) and points <= worst }
    invariant any each in start..minute { @rating_at(each) == worst }

    if @hour_at(minute) == hour {
      proof an_hour_has_one_rating(self, minute - 1, minute)
      continue
    }

    hour = @hour_at(minute)
    worst = max(worst, try @rating_at(minute))
  }

  worst
}

pub fn Household.is_away_at(self, minute: Minute) -> Bool {
  claim result == any trip in @calendar.trips { trip.covers(minute + @clock.offset_at(minute)) }

  @calendar.is_away(@clock.wall_time(minute))
}

// Returns the most points that this household gives any hour of its usual week, or 0 if none of
// those is possible.
pub fn Household.worst_rating(self) -> Points {
  claim every rating in @ratings { (rating else 0) <= result }
  claim result == 0 or any rating in @ratings { rating == result }

  var worst: Points = 0
  for rating in @ratings {
    if rating is some(points) { worst = max(worst, points) }
  }

  worst
}
