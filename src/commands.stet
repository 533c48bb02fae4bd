// What each command does to the record, and what it tells the user.
import ./clocks { Instant, Minute }
import ./excuses
import ./households { Household, Id, Points, Start }
import ./planner { Extra }
import ./records { Call, Names, Record }
import ./reports
import ./searches { Days, Search }
import ./timetable { Slot }

// What a command that has succeeded prints. Each warning is a line for standard error.
pub data Answer { output: Text, warnings: List<Text> = [] }

// The request made sense, but can't be carried out as things stand.
pub data Refused { message: Text }

// The guests are just the households that can come at this time, each with what that costs it.
spec fn are_right_guests(invited: Map<Id, Points>, family: [Household], start: Start) -> Bool {
  (every household in family { invited.get(household.id()) == household.cost(start) })
    and every id, _ in invited {
      any household in family { household.id() == id }
    }
}

fn guest_list(family: [Household], call: Slot) -> Map<Id, Points> {
  proved require households.have_distinct_ids(family) and timetable.is_priced_right(family, call)

  claim are_right_guests(result, family, call.start)

  var invited = Map<Id, Points>()
  for index, household in family {
    if call.costs[index] is some(points) { invited[household.id()] = points }
  }

  invited
}

// There's one call for everyone, or two linked calls that reach everyone between them.
spec fn reach_everyone(calls: [Call], family: [Household]) -> Bool {
  opaque
  match calls {
    [only] => every each in family { only.invited.has(each.id()) }
    [first, second] => first.start + 60 <= second.start <= first.start + 24 * 60
      and (every each in family {
        first.invited.has(each.id()) or second.invited.has(each.id())
      })
      and (any each in family {
        first.invited.has(each.id()) and second.invited.has(each.id())
      })
    else => false
  }
}

spec fn is_invited(calls: [Call], household: Household) -> Bool {
  any call in calls { call.invited.has(household.id()) }
}

spec fn is_named(calls: [Call], household: Household) -> Bool {
  every call in calls { call.excused is some(names) and names.has(household.name) }
}

fn add_calls(edit record: Record, family: [Household], chosen: planner.Plan, excused: Names?) {
  proved require households.have_distinct_ids(family)
  proved require planner.is_valid(chosen, family)

  spec before = (old record).calls
  claim record.calls.size == before.size + chosen.calls().size
  claim identical(record.calls[..before.size], before)
  claim every index, call in chosen.calls() {
    spec added = record.calls[before.size + index]
    added.start == call.start
      and added.came is none
      and added.excused == excused
      and are_right_guests(added.invited, family, call.start)
  }

  claim reach_everyone(record.calls[before.size..], family)
  claim every household in family { is_invited(record.calls[before.size..], household) }
  claim every call in record.calls[before.size..] { can_all_come(call, family) }

  for call in chosen.calls() {
    record.add_call(call.start, guest_list(family, call), excused)
  }
}

const micros_per_minute = 60_000_000

// Without a first day, the search starts a day from now, so that everyone has some notice.
fn search_start(first_day: Instant?, now: Moment) -> Instant {
  spec earliest = if first_day is some(midnight) {
    max(midnight * 60_000_000, now.micros())
  } else {
    now.micros() + 24 * 60 * 60_000_000
  }

  // It's the first minute that begins no sooner than that.
  claim if succeeds { (result - 1) * 60_000_000 < earliest <= result * 60_000_000 }

  // It's refused just when the whole day is over, or that minute is out of range.
  claim fails
    == ((first_day is some(midnight) and (midnight + 24 * 60) * 60_000_000 <= now.micros())
      or Instant.of(earliest.ceil_div(60_000_000)) is none)

  // A minute that has begun is in the past.
  next_minute = now.micros().ceil_div(micros_per_minute)
  start = if first_day is some(midnight) {
    if (midnight + clocks.minutes_per_day) * micros_per_minute <= now.micros() {
      fail Refused { message: "{clocks.date_text(midnight)} has already passed" }
    }

    max(midnight, next_minute)
  } else {
    next_minute + clocks.minutes_per_day
  }

  Instant.of(start) else fail Refused { message: "it's too late in 9997" }
}

// A table that has run out would put a local time an hour off, perhaps in an impossible hour.
fn check_clock_table(household: Household, from: Minute, until: Minute) {
  claim succeeds == household.knows_times(from, until)

  if household.last_unknown_minute(from, until) is some(minute) {
    day = clocks.date_text(household.clock.wall_time(minute))
    fail Refused { message: "{household.name}'s table of clock changes has to reach {day}" }
  }
}

// Returns what each hour of a UTC day would cost each household.
pub fn hours(family: [Household], day_start: Instant) -> Text {
  claim succeeds == every each in family { each.knows_times(day_start, day_start + 24 * 60) }

  for household in family {
    check_clock_table(household, day_start, day_start + clocks.minutes_per_day)
  }

  reports.hours(family, day_start)
}

pub fn plan(
  edit record: Record,
  family: [Household],
  now: Moment,
  first_day: Instant?,
  days: Days,
  extra: Extra,
) -> Answer {
  proved require households.have_distinct_ids(family)

  spec before = (old record).calls
  spec search = Search { from: search_start(first_day, now), days }

  // The calls that the planner chose are added as open calls, and no other call changes.
  claim if succeeds {
    before.size < record.calls.size and identical(record.calls[..before.size], before)
  }

  claim if succeeds {
    planner.choose(excuses.roll_call(family, search).0, old record, search, extra) is some(chosen)
      and record.calls[before.size..].size == chosen.calls().size
      and every index, call in record.calls[before.size..] {
        call.start == chosen.calls()[index].start
      }
  }

  claim if succeeds {
    every call in record.calls[before.size..] {
      call.came is none and are_right_guests(call.invited, family, call.start)
    }
  }

  // Nobody is invited to a call in the past, or for even a minute of an impossible hour.
  claim if succeeds {
    every call in record.calls[before.size..] { now.micros() <= call.start * 60_000_000 }
  }

  claim if succeeds {
    every call in record.calls[before.size..] {
      every household in family {
        if call.invited.has(household.id()) {
          every minute in call.start..call.start + 60 { household.rating_at(minute) is not none }
        }
      }
    }
  }

  // Nor for a minute that one of their `away` lines or impossible `on` lines covers.
  claim if succeeds {
    every call in record.calls[before.size..] {
      every household in family {
        if call.invited.has(household.id()) {
          every minute in call.start..call.start + 60 {
            household.calendar.allows(minute + household.clock.offset_at(minute))
          }
        }
      }
    }
  }

  // Nor is anybody invited for a time that their clock table doesn't cover.
  claim if succeeds {
    every call in record.calls[before.size..] { reports.guests_know_times(call, family) }
  }

  // Nobody is left out, unless they're excused.
  claim if succeeds {
    spec (present, _) = excuses.roll_call(family, search)
    reach_everyone(record.calls[before.size..], present)
  }

  // A household that's on no call is away and couldn't have come, and every call names it.
  claim if succeeds {
    spec added = record.calls[before.size..]
    every household in family {
      is_invited(added, household)
        or (excuses.should_be_excused(household, search) and is_named(added, household))
    }
  }

  // Each call names just the excused, in the family's order.
  claim if succeeds {
    spec (_, names) = excuses.roll_call(family, search)
    every call in record.calls[before.size..] { (call.excused else []) == names }
  }

  // It answers with the invitation to what it saved, and warns of what the record held before.
  claim if succeeds { result.output == invite(record, family) }
  claim if succeeds { result.warnings == reports.missing(family, old record) }

  // It's refused just when a call is open, the day has passed, a clock table ends too soon, too
  // many are away or there's no plan. A refusal changes nothing.
  claim succeeds
    == (before.all(call => call.came is not none)
      and search_start(first_day, now) returns _
      and (every each in family { each.knows_times(search.from, search.until() + 59) })
      and excuses.roll_call(family, search).0.size >= 2
      and planner.choose(excuses.roll_call(family, search).0, old record, search, extra)
        is not none)
  claim if fails { identical(record, old record) }

  // Until an open call is settled, we don't know who has borne the most.
  if record.open_numbers().first() is some(number) {
    fail Refused { message: "call {number} is still open, so record who came or cancel it first" }
  }

  search = Search { from: search_start(first_day, now), days }
  last_start = search.until() - 1
  for household in family {
    check_clock_table(household, search.from, last_start + households.call_minutes)
  }

  (present, excused) = excuses.roll_call(family, search)
  if present.size < 2 {
    fail Refused {
      message: "too many households are away in the {search.period()}: {excused.join(", ")}",
    }
  }

  chosen = planner.choose(present, record, search, extra)
    else fail Refused { message: reports.no_plan(present, search) }

  // The warnings look back over the latest calls, so they have to be made before the new ones are
  // added, which would push the oldest out.
  warnings = reports.missing(family, record)
  add_calls(edit record, present, chosen, Names.of(excused))

  // So `invite` has an open call, and can't refuse.
  prove record.calls[before.size].came is none
  prove every call in record.calls[before.size..] { can_all_come(call, family) }
  prove every call in record.calls[before.size..] { reports.guests_know_times(call, family) }
  Answer { output: invite(record, family), warnings }
}

spec fn can_all_come(call: Call, family: [Household]) -> Bool {
  every id, _ in call.invited {
    any guest in family { guest.id() == id and guest.cost(call.start) is not none }
  }
}

// The family file may have changed since a call was planned, so this looks again at whether each
// guest can be told the time, and can come.
fn check_guests(family: [Household], number: Int, call: Call) {
  spec is_fine = reports.guests_know_times(call, family) and can_all_come(call, family)
  claim if succeeds { is_fine }
  claim if households.have_distinct_ids(family) and is_fine { succeeds }

  for household in family {
    if call.invited.has(household.id()) {
      check_clock_table(household, call.start, call.start + households.call_minutes)
    }
  }

  for id, _ in call.invited {
    household = family.first_where(each => each.id() == id)
    if household is some(guest) and guest.cost(call.start) is not none { continue }
    name = reports.name_of(family, id)
    fail Refused {
      message: "the family file no longer lets {name} make call {number}, so cancel it",
    }
  }
}

// Returns the invitations to the open calls.
pub fn invite(record: Record, family: [Household]) -> Text {
  proved require households.have_distinct_ids(family)

  // Whatever the record holds, nobody is sent an invitation for an hour that's now impossible, or
  // that their clock table no longer covers.
  claim succeeds
    == (record.calls.any(call => call.came is none) and every call in record.calls {
      if call.came is none {
        can_all_come(call, family) and reports.guests_know_times(call, family)
      }
    })

  open = record.open_numbers()
  if open.is_empty() {
    fail Refused { message: "no call is open, so plan one first" }
  }

  var invitations = List<Text>()
  if open is [first, second] {
    invitations.push(reports.link(family, record.calls[first - 1], record.calls[second - 1]))
  }

  for number in open {
    check_guests(family, number, record.calls[number - 1])
    invitations.push(reports.invitation(family, number, record.calls[number - 1]))
  }

  // Each of a plan's calls has the same names.
  if record.calls[open[0] - 1].excused is some(names) { invitations.push(reports.excused(names)) }
  invitations.join("\n")
}

// Records that the named households came to a call, or cancels it if there are none.
pub fn settle(
  edit record: Record,
  family: [Household],
  now: Instant,
  number: Int,
  names: [Text],
  is_correction: Bool,
) -> Text {
  // The record is asked once, about just these names, and its refusal isn't hidden.
  claim Record.settle.calls.size == 1
  claim before Record.settle(_, asked, attendees, known, time, corrects) {
    asked == number
      and time == now
      and corrects == is_correction
      and identical(known, family)
      and attendees == names.map(name => households.id_of(name))
  }

  claim succeeds == (Record.settle returned _)
  claim if fails { identical(record, old record) }
  claim if succeeds {
    1 <= number <= record.calls.size
      and record.calls[number - 1].came_just(names.map(name => households.id_of(name)))
  }

  // No call is added, and no other call changes.
  claim record.calls.size == (old record).calls.size
  claim every index, was in (old record).calls {
    if index != number - 1 { identical(record.calls[index], was) }
  }

  attendees = names.map(name => households.id_of(name))

  // This has to be read first. Once the call is settled, nothing shows whether it was open, and
  // correcting an older call to canceled leaves nobody out.
  link = record.open_link(number)
  is_new = record.settle(number, attendees, family, now, is_correction) catch refusal {
    fail Refused { message: explain(refusal, family, number) }
  }

  if not is_new {
    return "The record already says that about call {number}, so nothing changes.\n"
  }

  call = record.calls[number - 1]
  var text = reports.attendance(family, number, call)
  if names.is_empty() and link is some(other) {
    text += reports.left_out(family, call, other, record.calls[other - 1])
  }

  text
}

fn explain(refusal: records.Refusal, family: [Household], number: Int) -> Text {
  match refusal {
    :no_such_call => "there's no call {number}"
    :not_started => "call {number} hasn't started yet"
    :already_recorded => "call {number} was recorded differently; add --correct to replace that"
    :on_another_call(id, other) => {
      name = reports.name_of(family, id)
      "{name} is already recorded on call {other}, which is at the same time as call {number}"
    }
    :unknown_household(id) => {
      "there's no household called \"{id}\"; the family has {reports.list_names(family)}"
    }
  }
}
