// Times, and the table of clock changes that turns them into a household's local time.
import time

pub const minutes_per_day = 24 * 60

// Days since 1970 began: 1 January 9998, and 25 December 9999.
const instants_end_day = 2_932_167
pub const minutes_end_day = 2_932_890

// A time that may come from outside, in minutes since 1970 began in UTC. It ends with the year
// 9997, which leaves room to search a year ahead and still have a date to print.
pub type Instant = Int where 0 <= it < instants_end_day * minutes_per_day

pub const year_out_of_range = "the year has to be from 1970 to 9997"

// A time that's worked out from an Instant, in the same units. Its end is well after that of the
// latest search, and a few days before that of the year 9999, so every clock still shows a date.
pub type Minute = Int where 0 <= it < minutes_end_day * minutes_per_day

// A time of day, in minutes since midnight.
pub type MinuteOfDay = Int where 0 <= it < minutes_per_day

// How many minutes a clock is ahead of UTC.
pub type Offset = Int where -minutes_per_day < it < minutes_per_day

// What a clock on the wall shows, in minutes since it showed the start of 1970. That's a Minute
// plus an Offset, so its range is a day wider at each end.
pub type WallTime = Int where -minutes_per_day < it < (minutes_end_day + 1) * minutes_per_day

// From the minute `at` onward, the clocks keep this offset.
pub data Change { at: Instant, offset: Offset }

pub type ClockTable { pub readonly first_offset: Offset, pub readonly changes: List<Change> = [] }
  claim every later in 0..@changes.size {
    every earlier in 0..later { @changes[earlier].at < @changes[later].at }
  }

pub table ChangeError | message: Str {
  out_of_range        | year_out_of_range
  out_of_order        | "this change isn't later than the one before it"
}

pub fn ClockTable.new(first_offset: Offset) -> ClockTable { ClockTable { first_offset } }

// Adds a change the way that it's announced: when the clocks reach `wall`, they move to `offset`.
pub fn ClockTable.add_change(edit self, wall: WallTime, offset: Offset) {
  // The change takes effect at the very minute when the old clocks would have shown `wall`.
  claim if succeeds {
    @changes.last() is some(added)
      and @changes == old @changes + [added]
      and (old self).wall_time(added.at) == wall
      and every minute: Minute {
        @offset_at(minute) == if minute < added.at { (old self).offset_at(minute) } else { offset }
      }
  }

  // It's refused only if the clocks never show that time after their last change.
  claim every at: Instant {
    if (old self).wall_time(at) == wall and (old @changes).all(change => change.at < at) {
      succeeds
    }
  }

  claim if fails { identical(self, old self) }

  previous = @changes.last()
  at = Instant.of(wall - (previous?.offset else @first_offset)) else fail ChangeError.out_of_range
  if previous is some(change) and at <= change.at { fail ChangeError.out_of_order }
  @changes.push(Change { at, offset })
}

pub fn ClockTable.offset_at(self, minute: Minute) -> Offset {
  // The offset is that of the latest change that has happened, if any has.
  claim if @changes.all(change => minute < change.at) { result == @first_offset }
  claim every change in @changes {
    if change.at <= minute and not @changes.any(other => change.at < other.at <= minute) {
      result == change.offset
    }
  }

  latest = @changes.find_last_where(change => change.at <= minute) else return @first_offset
  @changes[latest].offset
}

pub fn ClockTable.wall_time(self, minute: Minute) -> WallTime { minute + @offset_at(minute) }

// Returns none if the date is outside the years that an Instant covers.
pub fn midnight(date: time.Date) -> Instant? { Instant.of(date.day_number() * minutes_per_day) }

// Reads a time from "00:00" to "23:59".
pub fn parse_time(text: Str) -> MinuteOfDay? {
  if text.size != 5 { return none }
  parsed = try time.TimeOfDay.parse(text)
  parsed.hour * 60 + parsed.minute
}

// Reads "2027-03-28" and "07:30".
pub fn parse_date_and_time(date: Str, hour: Str) -> Instant? {
  day_start = try midnight(try time.Date.parse(date))
  minutes = try parse_time(hour)
  Instant.of(day_start + minutes)
}

fn date_of(wall: WallTime) -> time.Date {
  time.Date.from_day_number(wall.floor_div(minutes_per_day))
}

pub const weekday_names: [Str; 7] = [
  "Monday", "Tuesday", "Wednesday", "Thursday", "Friday", "Saturday", "Sunday",
]

// Such as "Sunday 28 March 2027".
pub fn date_text(wall: WallTime) -> Text {
  date = date_of(wall)
  "{weekday_names[date.weekday() - 1]} {date.day} {time.month_names[date.month - 1]} {date.year}"
}

// Such as "07:30".
pub fn time_text(wall: WallTime) -> Text { hours_and_minutes(wall.floor_mod(minutes_per_day)) }

// Such as "2027-03-28 07:30 UTC".
pub fn utc_text(minute: Minute) -> Text { "{date_of(minute)} {time_text(minute)} UTC" }

// Such as "UTC-03:00".
pub fn offset_text(offset: Offset) -> Text {
  sign = if offset < 0 { "-" } else { "+" }
  "UTC{sign}{hours_and_minutes(offset.abs())}"
}

fn hours_and_minutes(minutes: Int) -> Text {
  "{(minutes / 60).zero_pad(2)}:{(minutes % 60).zero_pad(2)}"
}
