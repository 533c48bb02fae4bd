// The stretch of time in which `plan` looks for a call.
import ./clocks { Instant }
import ./households { Start }

pub type Days = Int where 1 <= it <= 366

// A call could start at any minute in `from..until()`.
pub data Search { from: Instant, days: Days }

pub fn Search.until(self) -> Start {
  // The claims about a search are stated with this function, so it needs one of its own.
  claim result == @from + @days * 24 * 60

  @from + @days * clocks.minutes_per_day
}

// Such as "7 days from 2027-01-08 08:00 UTC".
pub fn Search.period(self) -> Text {
  "{@days.with_noun("day", "days")} from {clocks.utc_text(@from)}"
}
