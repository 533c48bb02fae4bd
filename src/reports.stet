// The text that the commands print.
import unicode
import ./clocks { Instant }
import ./excuses
import ./households { Household, Points }
import ./pairs
import ./records { Call, Record }
import ./searches { Search }

fn points_text(points: Points?) -> Text {
  if points is some(amount) { "{amount}" } else { "-" }
}

// Shows each hour of a UTC day in every household's local time, with what a call would cost it.
pub fn hours(family: [Household], day_start: Instant) -> Text {
  proved require every household in family { household.knows_times(day_start, day_start + 24 * 60) }

  var rows: List<List<Text>> = [["UTC"]]
  for household in family { rows[0].push(household.name) }
  for hour in 0..24 {
    start = day_start + hour * 60
    var row: List<Text> = [clocks.time_text(start)]
    for household in family {
      wall = household.clock.wall_time(start)
      weekday = clocks.date_text(wall).first_bytes(3)
      row.push("{weekday} {clocks.time_text(wall)} {points_text(household.cost(start))}")
    }

    rows.push(row)
  }

  "Local times and points on {clocks.date_text(day_start)} (UTC). A dash means impossible.\n\n"
    + unicode.format_table(rows, [])
}

// The record can name a household that has since left the family file.
pub fn name_of(family: [Household], id: Str) -> Text {
  household = family.first_where(each => each.id() == id) else return id
  household.name
}

pub fn list_names(family: [Household]) -> Text { family.map(each => each.name).join(", ") }

pub spec fn guests_know_times(call: Call, family: [Household]) -> Bool {
  every household in family {
    if call.invited.has(household.id()) { household.knows_times(call.start, call.start + 60) }
  }
}

pub fn invitation(family: [Household], number: Int, call: Call) -> Text {
  proved require guests_know_times(call, family)

  var rows = List<List<Text>>()
  for household in family {
    points = call.invited.get(household.id()) else continue
    wall = household.clock.wall_time(call.start)

    // The offset says which is meant, on a night when the clocks show the same time twice.
    offset = clocks.offset_text(household.clock.offset_at(call.start))
    local_time = "{clocks.time_text(wall)} ({offset})"
    rows.push(["  {household.name}", clocks.date_text(wall), local_time, in_points(points)])
  }

  "You're invited to family call {number}, for an hour from {clocks.utc_text(call.start)}.\n"
    + unicode.format_table(rows, [])
}

// Introduces the invitations to two linked calls.
pub fn link(family: [Household], first: Call, second: Call) -> Text {
  on_both = family.filter(each => first.invited.has(each.id()) and second.invited.has(each.id()))
  "No single hour works for everyone, so there are two linked calls.\n"
    + "On both, to carry the news: {list_names(on_both)}.\n"
}

// Ends the invitations of a plan that went ahead without these households.
pub fn excused(names: [Text]) -> Text { "Away, so not invited: {names.join(", ")}.\n" }

// Says that the search found no plan, and names the households that may be why.
pub fn no_plan(family: [Household], search: Search) -> Text {
  away = family.filter(each => excuses.is_partly_away(each, search))
  unable = family.filter(each => excuses.has_no_possible_hour(each, search))

  var parts: List<Text> = ["no call can reach everyone in the {search.period()}"]
  if not away.is_empty() { parts.push("partly away: {list_names(away)}") }
  if not unable.is_empty() { parts.push("no possible hour: {list_names(unable)}") }
  parts.push("see `turns hours DATE`")
  parts.join("; ")
}

// Warns of each household that may have been respelled, or deleted by accident.
pub fn missing(family: [Household], record: Record) -> List<Text> {
  record.missing_from(family).keys().map(id => "{id} is in the record, but not in the family file")
}

fn in_points(points: Int) -> Text { points.with_noun("point", "points") }

// Says who came to a settled call, and what each was charged.
pub fn attendance(family: [Household], number: Int, call: Call) -> Text {
  came = call.came else panic("the call has been settled")
  if came.is_empty() { return "Call {number} is canceled, and nobody is charged.\n" }

  var rows = List<List<Text>>()
  for id, points in came {
    how = if call.invited.has(id) { "came" } else { "came uninvited" }
    rows.push(["  {name_of(family, id)}", how, in_points(points)])
  }

  for id, _ in call.invited {
    if not came.has(id) {
      rows.push(["  {name_of(family, id)}", "didn't come", "not charged"])
    }
  }

  "Call {number}, at {clocks.utc_text(call.start)}, is recorded.\n" + unicode.format_table(rows, [])
}

// Names the guests of a canceled call that aren't invited to the open one that was linked to it.
pub fn left_out(family: [Household], canceled: Call, number: Int, open: Call) -> Text {
  ids = canceled.invited.keys().filter(id => not open.invited.has(id))
  if ids.is_empty() { return "" }
  names = ids.map(id => name_of(family, id))
  "Call {number} is still open, but it leaves out: {names.join(", ")}.\n"
}

pub fn status(family: [Household], record: Record) -> Text {
  "Borne so far, most first:\n{points_borne(family, record)}\n"
    + "Last spoke, longest ago first:\n{silences(family, record)}\n"
    + open_calls(record)
}

fn points_borne(family: [Household], record: Record) -> Text {
  // Listing the households that only the record knows shows when a rename has stranded points.
  var ids = Set.of(family.map(household => household.id()))
  for call in record.calls {
    if call.came is some(came) { ids.extend(came.keys()) }
  }

  var rows = List<List<Text>>()
  for id in ids.keys().sorted_by(each => -record.borne(each)) {
    calls = record.calls.count(call => call.was_attended_by(id)).with_noun("call", "calls")
    var row: List<Text> = ["  {name_of(family, id)}", in_points(record.borne(id)), calls]
    if not family.any(household => household.id() == id) { row.push("not in the family file") }
    rows.push(row)
  }

  unicode.format_table(rows, [])
}

fn silences(family: [Household], record: Record) -> Text {
  var rows = List<List<Text>>()
  for pair in pairs.longest_silent_first(family, record) {
    when = if pair.last_spoke is some(start) { clocks.utc_text(start) } else { "never" }
    rows.push(["  {family[pair.a].name} and {family[pair.b].name}", when])
  }

  unicode.format_table(rows, [])
}

fn open_calls(record: Record) -> Text {
  var text = ""
  for number in record.open_numbers() {
    text += "Call {number}, at {clocks.utc_text(record.calls[number - 1].start)}, is open.\n"
  }

  if text.is_empty() { "No call is open.\n" } else { text }
}
