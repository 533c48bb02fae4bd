// What a household says about particular dates, which comes before its usual week.
import time
import ./clocks { WallTime }
import ./households { Points }
import ./timelines { Timeline }

// Days by a household's own clock, including both ends.
pub data Dates { first: time.DayNumber, last: time.DayNumber } where first <= last

// An `on` line. If its hours pass midnight, `until` is above 24. An impossible one has no rating.
pub data Mark { dates: Dates, from: Int, until: Int, rating: Points? }
  where 0 <= from < 24 and from < until <= from + 24

pub type Calendar {
  // For each hour of the day, the worst rating that each date has been given, as a level.
  by_hour: List<Timeline> = List.filled(24, Timeline()),
  // The dates when the household is away are at level 1.
  away: Timeline = Timeline(),
}

// A worse rating has a higher level, and level 0 means that no line covers the hour.
const impossible_level = households.max_points + 2

fn level_of(rating: Points?) -> Size {
  if rating is some(points) { points + 1 } else { impossible_level }
}

pub fn Calendar.new() -> Calendar { Calendar {} }

pub fn Calendar.add_mark(edit self, mark: Mark) {
  for hour in mark.from..mark.until {
    // The hours after midnight fall on the next day.
    (first, last) = (mark.dates.first + hour / 24, mark.dates.last + hour / 24)
    @by_hour[hour % 24].raise(first, last + 1, level_of(mark.rating))
  }
}

pub fn Calendar.add_trip(edit self, dates: Dates) { @away.raise(dates.first, dates.last + 1, 1) }

pub fn Calendar.is_away(self, wall: WallTime) -> Bool {
  @away.level_on(wall.floor_div(clocks.minutes_per_day)) > 0
}

// Returns the rating of the hour that the clocks show, given the one that it has in a usual week.
pub fn Calendar.rating_at(self, wall: WallTime, weekly: Points?) -> Points? {
  if @is_away(wall) { return none }
  hour = wall.floor_div(60)
  level = @by_hour[hour.floor_mod(24)].level_on(hour.floor_div(24))
  if level == 0 { weekly } else if level == impossible_level { none } else { level - 1 }
}
