// The text that the commands print.
import unicode
import ./clocks { Instant }
import ./households { Household, Points }

fn points_text(points: Points?) -> Text {
  if points is some(amount) { "{amount}" } else { "-" }
}

// Shows each hour of a UTC day in every household's local time, with what a call would cost it.
pub fn hours(family: [Household], day_start: Instant) -> Text {
  var rows: List<List<Text>> = [["UTC"]]
  for household in family { rows[0].push(household.name) }
  for hour in 0..24 {
    start = day_start + hour * 60
    var row: List<Text> = [clocks.time_text(start)]
    for household in family {
      wall = household.clock.wall_time(start)
      weekday = clocks.date_text(wall).first_bytes(3)
      row.push("{weekday} {clocks.time_text(wall)} {points_text(household.cost(start))}")
    }

    rows.push(row)
  }

  "Local times and points on {clocks.date_text(day_start)} (UTC). A dash means impossible.\n\n"
    + unicode.format_table(rows, [])
}
