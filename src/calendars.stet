// What a household says about particular dates, which comes before its usual week.
import time
import ./clocks { WallTime }
import ./households { Points }
import ./timelines { Timeline }

// Days by a household's own clock, including both ends.
pub data Dates { first: time.DayNumber, last: time.DayNumber } where first <= last

// An `on` line. If its hours pass midnight, `until` is above 24. An impossible one has no rating.
pub data Mark { dates: Dates, from: Int, until: Int, rating: Points? }
  where 0 <= from < 24 and from < until <= from + 24

pub spec fn Dates.covers(self, wall: Int) -> Bool {
  @first * 24 * 60 <= wall < (@last + 1) * 24 * 60
}

// The line's hours, counted from the start of this day, include this time.
spec fn Mark.covers_from(self, day: Int, wall: Int) -> Bool {
  (day * 24 + @from) * 60 <= wall < (day * 24 + @until) * 60
}

pub spec fn Mark.covers(self, wall: Int) -> Bool {
  opaque
  any day in @dates.first..@dates.last + 1 { @covers_from(day, wall) }
}

// The same, for an hour of a day. The line's hours begin on that day or the one before.
spec fn Mark.covers_hour(self, day: Int, hour: Int) -> Bool {
  (@from <= hour < @until and @dates.first <= day <= @dates.last)
    or (hour + 24 < @until and @dates.first <= day - 1 <= @dates.last)
}

proof fn covers_its_hour(mark: Mark, wall: Int, day: Int, hour: Int) {
  require 0 <= hour < 24, (day * 24 + hour) * 60 <= wall < (day * 24 + hour + 1) * 60

  claim mark.covers(wall) == mark.covers_hour(day, hour)

  // This is the date that the hours are counted from.
  began = if hour < mark.from { day - 1 } else { day }
  prove if mark.covers_hour(day, hour) { mark.covers_from(began, wall) }
}

pub type Calendar {
  // The `on` and `away` lines. They're kept for the claims, and lookups use the timelines below.
  pub readonly marks: List<Mark> = [],
  pub readonly trips: List<Dates> = [],
  // For each hour of the day, the worst rating that each date has been given, as a level.
  by_hour: List<Timeline> = List.filled(24, Timeline()),
  // The dates when the household is away are at level 1.
  away: Timeline = Timeline(),
}
  claim @by_hour.size == 24
  claim every hour in 0..24 {
    every day: Int {
      is_worst_level(@by_hour[hour].level_on(day), @marks, day, hour)
    }
  }

  claim every day: Int {
    (@away.level_on(day) > 0) == any trip in @trips { trip.first <= day <= trip.last }
  }

spec fn is_worst_level(level: Int, marks: [Mark], day: Int, hour: Int) -> Bool {
  (every mark in marks {
    if mark.covers_hour(day, hour) { level_of(mark.rating) <= level }
  })
    and (level == 0 or any mark in marks {
      mark.covers_hour(day, hour) and level_of(mark.rating) == level
    })
}

// A worse rating has a higher level, and level 0 means that no line covers the hour.
const impossible_level = households.max_points + 2

fn level_of(rating: Points?) -> Size {
  if rating is some(points) { points + 1 } else { impossible_level }
}

pub fn Calendar.new() -> Calendar {
  claim result.marks.size == 0 and result.trips.size == 0

  Calendar {}
}

pub fn Calendar.add_mark(edit self, mark: Mark) {
  claim @marks == old @marks + [mark] and @trips == old @trips

  for hour in mark.from..mark.until {
    invariant every each in 0..24 {
      every day: Int {
        spec was = (old @by_hour)[each].level_on(day)
        spec is_done =
          mark.covers_hour(day, each) and (if each < mark.from { each + 24 } else { each }) < hour
        @by_hour[each].level_on(day) == if is_done { max(was, level_of(mark.rating)) } else { was }
      }
    }

    // The hours after midnight fall on the next day.
    (first, last) = (mark.dates.first + hour / 24, mark.dates.last + hour / 24)
    @by_hour[hour % 24].raise(first, last + 1, level_of(mark.rating))
  }

  @marks.push(mark)
}

pub fn Calendar.add_trip(edit self, dates: Dates) {
  claim @trips == old @trips + [dates] and @marks == old @marks

  @away.raise(dates.first, dates.last + 1, 1)
  @trips.push(dates)
}

pub fn Calendar.is_away(self, wall: WallTime) -> Bool {
  claim result == any trip in @trips { trip.covers(wall) }

  @away.level_on(wall.floor_div(clocks.minutes_per_day)) > 0
}

// No `away` line and no impossible `on` line covers this time.
pub spec fn Calendar.allows(self, wall: Int) -> Bool {
  (every trip in @trips { not trip.covers(wall) })
    and every mark in @marks { mark.rating is not none or not mark.covers(wall) }
}

// Returns the rating of the hour that the clocks show, given the one that it has in a usual week.
pub fn Calendar.rating_at(self, wall: WallTime, weekly: Points?) -> Points? {
  // A trip, or any line that says impossible, rules the hour out.
  claim if not @allows(wall) { result is none }

  // Otherwise it has the worst rating of the lines that cover it, or else its weekly one.
  claim if @allows(wall) {
    every mark in @marks {
      if mark.covers(wall) {
        result is some(worst) and mark.rating is some(points) and points <= worst
      }
    }
  }

  claim if @allows(wall) {
    if any mark in @marks { mark.covers(wall) } {
      any mark in @marks { mark.covers(wall) and mark.rating == result }
    } else {
      result == weekly
    }
  }

  if @is_away(wall) { return none }
  (day, hour) = (wall.floor_div(clocks.minutes_per_day), wall.floor_div(60).floor_mod(24))
  prove every mark in @marks { mark.covers(wall) == mark.covers_hour(day, hour) } by {
    covers_its_hour(mark, wall, day, hour)
  }

  level = @by_hour[hour].level_on(day)
  if level == 0 { weekly } else if level == impossible_level { none } else { level - 1 }
}
