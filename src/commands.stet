// What each command does to the record, and what it tells the user.
import ./clocks { Instant }
import ./households { Household, Id, Points }
import ./planner { Days, Slot }
import ./records { Record }
import ./reports

// The request made sense, but can't be carried out as things stand.
pub data Refused { message: Text }

fn guest_list(family: [Household], call: Slot) -> Map<Id, Points> {
  var invited = Map<Id, Points>()
  for index, household in family {
    if call.costs[index] is some(points) { invited[household.id()] = points }
  }

  invited
}

// Without a first day, the search starts a day from now, so that everyone has some notice.
fn search_start(first_day: Instant?, now: Instant) -> Instant {
  if first_day is some(midnight) {
    if midnight + clocks.minutes_per_day <= now {
      fail Refused { message: "{clocks.date_text(midnight)} has already passed" }
    }

    return max(midnight, now)
  }

  Instant.of(now + clocks.minutes_per_day) else fail Refused { message: "it's too late in 9997" }
}

pub fn plan(
  edit record: Record,
  family: [Household],
  now: Instant,
  first_day: Instant?,
  days: Days,
) -> Text {
  // Until an open call is settled, we don't know who has borne the most.
  if record.calls.find_where(call => call.is_open()) is some(index) {
    fail Refused {
      message: "call {index + 1} is still open, so record who came or cancel it first",
    }
  }

  from = search_start(first_day, now)
  chosen = planner.choose(family, record, from, days) else {
    period = "{days.with_noun("day", "days")} from {clocks.utc_text(from)}"
    fail Refused { message: "no call can reach everyone in the {period}; see `turns hours DATE`" }
  }

  for call in chosen.calls() { record.add_call(call.start, guest_list(family, call)) }
  invite(record, family)
}

// Returns the invitations to the open calls. The family file may have changed since they were
// planned, so this looks again at whether each household can come.
pub fn invite(record: Record, family: [Household]) -> Text {
  var invitations = List<Text>()
  for index, call in record.calls {
    if not call.is_open() { continue }
    for id, _ in call.invited {
      if not family.any(
        household => household.id() == id and household.cost(call.start) is not none
      ) {
        name = reports.name_of(family, id)
        fail Refused {
          message: "the family file no longer lets {name} make call {index + 1}, so cancel it",
        }
      }
    }

    invitations.push(reports.invitation(family, index + 1, call))
  }

  if invitations.is_empty() {
    fail Refused { message: "no call is open, so plan one first" }
  }

  invitations.join("\n")
}
