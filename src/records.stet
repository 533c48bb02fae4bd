// The record of calls: who was invited, who came, and what it cost them. It keeps no running
// totals. They're added up from the calls, so there's no balance to charge a second time.
import json { Json }
import ./clocks { Instant }
import ./households { Household, Id, Points, Start }

pub data Call {
  start: Start,
  invited: Map<Id, Points>,
  // This is none while the call is open, and empty if the call didn't happen.
  came: Map<Id, Points>? = none,
}

// A call's number is its position here, counting from 1.
pub type Record { pub readonly calls: List<Call> }

pub Record is Json { is_saved = true }

pub type Refusal = no_such_call | not_started | already_recorded | unknown_household(Id)

pub fn Record.new() -> Record { Record { calls: [] } }

pub fn Call.is_open(self) -> Bool { @came is none }

pub fn Call.was_attended_by(self, id: Str) -> Bool { @came is some(came) and came.has(id) }

pub fn Call.charge(self, id: Str) -> Points {
  if @came is some(came) and came.get(id) is some(points) { points } else { 0 }
}

// Returns the total of the points that a household has been charged.
pub fn Record.borne(self, id: Str) -> Int { @calls.sum(call => Int(call.charge(id))) }

// Returns the start of the latest call that both households attended.
pub fn Record.last_spoke(self, a: Str, b: Str) -> Start? {
  @calls
    .filter(call => call.was_attended_by(a) and call.was_attended_by(b))
    .map(call => call.start)
    .max()
}

pub fn Record.add_call(edit self, start: Start, take invited: Map<Id, Points>) {
  @calls.push(Call { start, invited })
}

// Returns what attending costs a household, or none if there's no such household. One that wasn't
// invited came in an hour that it marked impossible, which is at least as bad as any other.
fn Call.price(self, family: [Household], id: Str) -> Points? {
  if @invited.get(id) is some(promised) { return promised }
  household = try family.first_where(each => each.id() == id)
  household.worst_rating()
}

// Records who came to a call. With nobody, that cancels it. Returns false, and changes nothing, if
// the record already says the same.
pub fn Record.settle(
  edit self,
  number: Int,
  attendees: [Id],
  family: [Household],
  now: Instant,
  is_correction: Bool,
) -> Bool {
  if not (1 <= number <= @calls.size) { fail Refusal.no_such_call }
  edit call = @calls[number - 1]
  var came = Map<Id, Points>()
  for id in attendees {
    came[id] = call.price(family, id) else fail Refusal.unknown_household(id)
  }

  if call.came is some(recorded) {
    if recorded.size == came.size and attendees.all(id => recorded.has(id)) { return false }
    if not is_correction { fail Refusal.already_recorded }
  }

  if not attendees.is_empty() and now < call.start { fail Refusal.not_started }
  call.came = came
  true
}
