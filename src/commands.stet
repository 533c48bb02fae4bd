// What each command does to the record, and what it tells the user.
import ./clocks { Instant, Minute }
import ./households { Household, Id, Points }
import ./planner { Days, Slot }
import ./records { Call, Record }
import ./reports

// The request made sense, but can't be carried out as things stand.
pub data Refused { message: Text }

fn guest_list(family: [Household], call: Slot) -> Map<Id, Points> {
  var invited = Map<Id, Points>()
  for index, household in family {
    if call.costs[index] is some(points) { invited[household.id()] = points }
  }

  invited
}

// Without a first day, the search starts a day from now, so that everyone has some notice.
fn search_start(first_day: Instant?, now: Instant) -> Instant {
  if first_day is some(midnight) {
    if midnight + clocks.minutes_per_day <= now {
      fail Refused { message: "{clocks.date_text(midnight)} has already passed" }
    }

    return max(midnight, now)
  }

  Instant.of(now + clocks.minutes_per_day) else fail Refused { message: "it's too late in 9997" }
}

// A table that has run out would put an invitation an hour off, perhaps in an impossible hour.
fn check_clock_tables(family: [Household], last_minute: Minute) {
  if family.first_where(each => not each.knows_time_at(last_minute)) is some(household) {
    until = clocks.date_text(household.clock.wall_time(last_minute))
    fail Refused { message: "{household.name}'s table of clock changes has to reach {until}" }
  }
}

pub fn plan(
  edit record: Record,
  family: [Household],
  now: Instant,
  first_day: Instant?,
  days: Days,
) -> Text {
  // Until an open call is settled, we don't know who has borne the most.
  if record.calls.find_where(call => call.is_open()) is some(index) {
    fail Refused {
      message: "call {index + 1} is still open, so record who came or cancel it first",
    }
  }

  from = search_start(first_day, now)
  last_start = from + days * clocks.minutes_per_day - 1
  check_clock_tables(family, last_start + households.call_minutes - 1)
  chosen = planner.choose(family, record, from, days) else {
    period = "{days.with_noun("day", "days")} from {clocks.utc_text(from)}"
    fail Refused { message: "no call can reach everyone in the {period}; see `turns hours DATE`" }
  }

  for call in chosen.calls() { record.add_call(call.start, guest_list(family, call)) }
  invite(record, family)
}

// The family file may have changed since a call was planned, so this looks again at whether each
// household can come.
fn check_guests(family: [Household], number: Int, call: Call) {
  for id, _ in call.invited {
    household = family.first_where(each => each.id() == id)
    if household is some(guest) and guest.cost(call.start) is not none { continue }
    name = reports.name_of(family, id)
    fail Refused {
      message: "the family file no longer lets {name} make call {number}, so cancel it",
    }
  }
}

// Returns the invitations to the open calls.
pub fn invite(record: Record, family: [Household]) -> Text {
  var invitations = List<Text>()
  for index, call in record.calls {
    if not call.is_open() { continue }
    check_guests(family, index + 1, call)
    invitations.push(reports.invitation(family, index + 1, call))
  }

  // Only one plan is open at a time, so two open calls are a linked pair.
  match record.calls.filter(call => call.is_open()) {
    [] => fail Refused { message: "no call is open, so plan one first" }
    [first, second] => invitations.insert(0, reports.link(family, first, second))
    else => {}
  }

  invitations.join("\n")
}

// Records that the named households came to a call, or cancels it if there are none.
pub fn settle(
  edit record: Record,
  family: [Household],
  now: Instant,
  number: Int,
  names: [Text],
  is_correction: Bool,
) -> Text {
  attendees = names.map(name => households.id_of(name))
  is_new = record.settle(number, attendees, family, now, is_correction) catch refusal {
    fail Refused { message: explain(refusal, family, number) }
  }

  if not is_new {
    return "The record already says that about call {number}, so nothing changes.\n"
  }

  reports.attendance(family, number, record.calls[number - 1])
}

fn explain(refusal: records.Refusal, family: [Household], number: Int) -> Text {
  match refusal {
    :no_such_call => "there's no call {number}"
    :not_started => "call {number} hasn't started yet"
    :already_recorded => "call {number} was recorded differently; add --correct to replace that"
    :unknown_household(id) => {
      names = family.map(household => household.name).join(", ")
      "there's no household called \"{id}\"; the family has {names}"
    }
  }
}
