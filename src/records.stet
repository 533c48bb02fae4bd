// The record of calls: who was invited, who came, and what it cost them. It keeps no running
// totals. They're added up from the calls, so there's no balance to charge a second time.
import json { Json }
import ./clocks { Instant }
import ./households { Household, Id, Points, Start }

// The names of one or more households.
pub type Names = List<Text> where it.size > 0

pub data Call {
  start: Start,
  invited: Map<Id, Points>,
  // This is none while the call is open, and empty if the call didn't happen.
  came: Map<Id, Points>? = none,
  // The households that its plan went ahead without, as the family file named them then. A call
  // with none is saved as it was before anyone could be away.
  excused: Names? = none,
}

// A call's number is its position here, counting from 1.
pub type Record { pub readonly calls: List<Call> }
  // Nothing newly puts a household on two calls that overlap, which would charge it twice for the
  // same minutes. A saved record may already have some, so that it can be read and corrected.
  claim every method {
    every id: Id {
      every later in 0..@calls.size {
        every earlier in 0..later {
          if is_on_both_at_once(@calls, earlier, later, id) {
            is_on_both_at_once(old @calls, earlier, later, id)
          }
        }
      }
    }
  }

pub Record is Json { is_saved = true }

pub type Refusal =
  | no_such_call
  | not_started
  | already_recorded
  | unknown_household(Id)
  | on_another_call(Id, Int)

pub fn Record.new() -> Record { Record { calls: [] } }

fn Call.is_open(self) -> Bool { @came is none }

pub fn Call.was_attended_by(self, id: Str) -> Bool { @came is some(came) and came.has(id) }

pub fn Call.charge(self, id: Str) -> Points {
  if @came is some(came) and came.get(id) is some(points) { points } else { 0 }
}

// Returns the total of the points that a household has been charged.
pub fn Record.borne(self, id: Str) -> Int {
  claim result == total_charged(@calls, id)

  @calls.sum(call => Int(call.charge(id)))
}

// Each call that the household attended counts once, and no other call counts.
spec fn total_charged(calls: [Call], id: Str) -> Int {
  calls.sum(call => if call.came is some(came) and came.has(id) { Int(came[id]) } else { 0 })
}

// Each call begins before the other's hour is over.
spec fn Call.overlaps(self, other: Call) -> Bool {
  @start < other.start + 60 and other.start < @start + 60
}

spec fn is_on_both_at_once(calls: [Call], earlier: Int, later: Int, id: Str) -> Bool {
  0 <= earlier < later < calls.size
    and calls[earlier].overlaps(calls[later])
    and calls[earlier].was_attended_by(id)
    and calls[later].was_attended_by(id)
}

// Returns the start of the latest call that both households attended.
pub fn Record.last_spoke(self, a: Str, b: Str) -> Start? {
  claim every call in @calls {
    if call.was_attended_by(a) and call.was_attended_by(b) {
      result is some(latest) and call.start <= latest
    }
  }

  claim if result is some(latest) {
    @calls.any(call => call.start == latest and call.was_attended_by(a) and call.was_attended_by(b))
  }

  @calls
    .filter(call => call.was_attended_by(a) and call.was_attended_by(b))
    .map(call => call.start)
    .max()
}

// Returns the numbers of the open calls, lowest first. Only one plan is open at a time, so two of
// them are a linked pair.
pub fn Record.open_numbers(self) -> List<Int> {
  claim every number in result {
    1 <= number <= @calls.size and @calls[number - 1].came is none
  }

  claim every index, call in @calls {
    if call.came is none { result.has(index + 1) }
  }

  var numbers = List<Int>()
  for index, call in @calls {
    if call.is_open() { numbers.push(index + 1) }
  }

  numbers
}

// Returns the number of the call that's linked to this one, if both are open.
pub fn Record.open_link(self, number: Int) -> Int? {
  open = @open_numbers()
  if open.has(number) { open.first_where(other => other != number) } else { none }
}

// A household that has really left stops counting as missing after this many calls.
const recent_calls = 10

// Returns the households that came to a recent call, and that the family doesn't have.
pub fn Record.missing_from(self, family: [Household]) -> Set<Id> {
  claim every id: Id {
    result.has(id)
      == ((any call in @calls[max(@calls.size - 10, 0)..] { call.was_attended_by(id) })
        and every household in family { household.id() != id })
  }

  recent = @calls.last_items(recent_calls)
  var attendees = Set<Id>()
  for at, call in recent {
    invariant every id: Id {
      attendees.has(id) == (any done in recent[..at] { done.was_attended_by(id) })
    }

    if call.came is some(came) { attendees.extend(came.keys()) }
  }

  attendees.difference(Set.of(family.map(household => household.id())))
}

pub fn Record.add_call(
  edit self,
  start: Start,
  take invited: Map<Id, Points>,
  take excused: Names? = none,
) {
  // It's added as an open call, after all the others.
  claim identical(
    @calls,
    old @calls + [Call { start, invited: old invited, came: none, excused: old excused }],
  )

  // An invitation costs nothing.
  claim every id: Id { total_charged(@calls, id) == total_charged(old @calls, id) }

  @calls.push(Call { start, invited, excused })
}

// Returns what attending costs a household, or none if there's no such household.
fn Call.price(self, family: [Household], id: Str) -> Points? {
  if @invited.get(id) is some(promised) { return promised }

  // The family file may have changed since it was charged.
  if @was_attended_by(id) { return @charge(id) }
  household = try family.first_where(each => each.id() == id)

  // It may have joined, or freed the hour, since the call was planned. If not, it came in an hour
  // that it marked impossible, which is at least as bad as any in its usual week.
  household.cost(@start) else household.worst_rating()
}

// The call is settled, and these households came to it, and no others.
pub spec fn Call.came_just(self, attendees: [Id]) -> Bool {
  @came is some(came)
    and (every id in attendees { came.has(id) })
    and (every id, _ in came { attendees.has(id) })
}

spec fn Call.knows(self, family: [Household], id: Id) -> Bool {
  @invited.has(id) or @was_attended_by(id) or any household in family { household.id() == id }
}

// A canceled call can be planned again for a time that overlaps it, and then one call has two
// numbers. For a household that isn't on this call, this returns the other number that it's
// recorded under, if any.
fn Record.other_number(self, call: Call, id: Str) -> Int? {
  claim (result is none)
    == every other in @calls { not (other.overlaps(call) and other.was_attended_by(id)) }

  for index, other in @calls {
    if (other.start - call.start).abs() < households.call_minutes and other.was_attended_by(id) {
      return index + 1
    }
  }

  none
}

// Records who came to a call. With nobody, that cancels it. Returns false, and changes nothing, if
// the record already says the same.
pub fn Record.settle(
  edit self,
  number: Int,
  attendees: [Id],
  family: [Household],
  now: Instant,
  is_correction: Bool,
) -> Bool {
  // Only this call's attendance can change, and it's only replaced as a correction.
  claim if fails or not result { identical(self, old self) }
  claim @calls.size == (old @calls).size
  claim every index, was in old @calls {
    if index == number - 1 and (was.is_open() or is_correction) {
      identical(@calls[index], Call { ..was, came: @calls[index].came })
    } else {
      identical(@calls[index], was)
    }
  }

  // Exactly those who were named have come, and each that was invited pays what it was told.
  claim if succeeds { @calls[number - 1].came_just(attendees) }
  claim if succeeds and result {
    every id: Id { @calls[number - 1].was_attended_by(id) == attendees.has(id) }
  }

  claim if succeeds and result {
    every id in attendees {
      if @calls[number - 1].invited.get(id) is some(promised) {
        @calls[number - 1].charge(id) == promised
      }
    }
  }

  // One that came uninvited pays what the call costs it, or its worst weekly rating if this
  // hour is impossible. A correction keeps to that.
  claim if succeeds {
    every id in attendees {
      spec was = (old @calls)[number - 1]
      spec charge = @calls[number - 1].charge(id)
      was.invited.has(id)
        or if was.was_attended_by(id) {
          charge == was.charge(id)
        } else {
          any household in family {
            household.id() == id
              and charge == (household.cost(was.start) else household.worst_rating())
          }
        }
    }
  }

  // Nobody is newly charged for a call that it finds easy, unless its invitation said so.
  claim if succeeds and households.have_distinct_ids(family) {
    every household in family {
      spec (was, id) = ((old @calls)[number - 1], household.id())
      if every minute in was.start..was.start + 60 { household.rating_at(minute) == 0 } {
        was.invited.has(id) or @calls[number - 1].charge(id) <= was.charge(id)
      }
    }
  }

  // Nobody can have come to a call that hasn't started, or that doesn't exist.
  claim if succeeds { 1 <= number <= @calls.size }
  claim if succeeds and result and not attendees.is_empty() { @calls[number - 1].start <= now }

  // If a call is open or being corrected, it can always be canceled. Once it has started, it can be
  // recorded for any known households that are on it already, or on no call that overlaps it.
  claim every index, was in old @calls {
    if index == number - 1 and (was.is_open() or is_correction) {
      if attendees.all(id => was.start <= now and was.knows(family, id))
          and (every id in attendees {
            was.was_attended_by(id) or every other in old @calls {
              not (other.overlaps(was) and other.was_attended_by(id))
            }
          }) {
        succeeds
      }
    }
  }

  // Saying the same again succeeds, and changes nothing.
  claim every index, was in old @calls {
    if index == number - 1 { (succeeds and not result) == was.came_just(attendees) }
  }

  // A household that didn't come never ends up with more points.
  claim every id: Id {
    if not attendees.has(id) { total_charged(@calls, id) <= total_charged(old @calls, id) }
  }

  if not (1 <= number <= @calls.size) { fail Refusal.no_such_call }
  call = @calls[number - 1]
  var came = Map<Id, Points>()
  for at, id in attendees {
    invariant every each: Id { came.has(each) == attendees[..at].has(each) }

    came[id] = call.price(family, id) else fail Refusal.unknown_household(id)
  }

  if call.came is some(recorded) {
    is_same = attendees.all(id => recorded.has(id)) and recorded.all((id, _) => came.has(id))
    if is_same { return false }
    if not is_correction { fail Refusal.already_recorded }
  }

  if not attendees.is_empty() and now < call.start { fail Refusal.not_started }
  for at, id in attendees {
    invariant every each in attendees[..at] {
      call.was_attended_by(each) or @other_number(call, each) is none
    }

    // One that stays isn't charged anew, and mustn't stop a correction from taking another off.
    if call.was_attended_by(id) { continue }
    if @other_number(call, id) is some(other) { fail Refusal.on_another_call(id, other) }
  }

  @calls[number - 1].came = came
  true
}
