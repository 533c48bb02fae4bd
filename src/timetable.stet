// Lists the times at which a call could start, what each would cost, and which could be linked.
import ./clocks
import ./households { Household, Points, Start }
import ./pairs { Pair }
import ./searches { Search }

// A time for a call. Every household that has a cost for it would be invited. The costs are in the
// order of the family file.
pub data Slot { start: Start, costs: List<Points?> }

// Two calls, the earlier first.
pub type Link = (Slot, Slot)

pub fn Slot.invites(self, household: Int) -> Bool { @costs[household] is not none }

pub fn Slot.invites_everyone(self) -> Bool { @costs.all(cost => cost is not none) }

pub fn Slot.joins(self, pair: Pair) -> Bool { @invites(pair.a) and @invites(pair.b) }

// A household that isn't invited pays nothing.
pub fn Slot.charge(self, household: Int) -> Points { @costs[household] else 0 }

pub fn Slot.charges(self) -> List<Int> {
  // The claims about fairness are stated with this function, so it needs one of its own.
  claim result.size == @costs.size
  claim every household, cost in @costs { result[household] == (cost else 0) }

  List.filled_by(@costs.size, household => @charge(household))
}

pub fn slot_at(family: [Household], start: Start) -> Slot {
  claim result.start == start and is_priced_right(family, result)

  Slot { start, costs: family.map(household => household.cost(start)) }
}

pub fn is_on_the_hour(family: [Household], start: Start) -> Bool {
  claim result == any household in family { (start + household.clock.offset_at(start)) % 60 == 0 }

  family.any(household => household.clock.wall_time(start).floor_mod(60) == 0)
}

// Lists, in order, the times in the search that are on the hour for at least one household.
pub fn slots_in(family: [Household], search: Search) -> List<Slot> {
  claim are_in_order(result)
  claim every slot in result { is_on_the_hour(family, slot.start) }
  claim every slot in result {
    is_priced_right(family, slot) and search.from <= slot.start < search.until()
  }

  claim every start in search.from..search.until() {
    if is_on_the_hour(family, start) { result.has(slot_at(family, start)) }
  }

  var slots = List<Slot>()
  for start in search.from..search.until() {
    if is_on_the_hour(family, start) { slots.push(slot_at(family, start)) }
  }

  slots
}

// The second call starts after the first has ended, and while its news is still fresh.
fn follows(first: Slot, second: Slot) -> Bool {
  households.call_minutes <= second.start - first.start <= clocks.minutes_per_day
}

// Two calls are linked if they reach everyone, and someone is on both to carry the news.
fn are_linked(first: Slot, second: Slot) -> Bool {
  claim result == (follows(first, second) and reach_everyone(first, second))

  var has_link = false
  for household in 0..first.costs.size {
    if not first.invites(household) and not second.invites(household) { return false }
    if first.invites(household) and second.invites(household) { has_link = true }
  }

  has_link and follows(first, second)
}

// Lists, in order, the positions of each two slots that could be linked.
pub fn linkable(slots: [Slot]) -> List<(Size, Size)> {
  proved require are_in_order(slots)

  claim result.sorted((one, other) => one < other)
  claim every (a, b) in result { a < b < slots.size and could_link(slots[a], slots[b]) }
  claim every a in 0..slots.size {
    every b in a + 1..slots.size {
      if could_link(slots[a], slots[b]) { result.has((a, b)) }
    }
  }

  var candidates = List<(Size, Size)>()
  for first in 0..slots.size {
    for second in first + 1..slots.size {
      if slots[second].start - slots[first].start > clocks.minutes_per_day { break }
      if are_linked(slots[first], slots[second]) { candidates.push((first, second)) }
    }
  }

  candidates
}

// The rest of this file defines the terms that claims use.

pub spec fn Slot.cost_to(self, household: Int) -> Points? { @costs.get(household) else none }

// The slot invites just the households that can come, at the cost that each gave.
pub spec fn is_priced_right(family: [Household], slot: Slot) -> Bool {
  slot.costs.size == family.size
    and every index in 0..family.size { slot.costs[index] == family[index].cost(slot.start) }
}

pub spec fn are_in_order(slots: [Slot]) -> Bool {
  every later in 0..slots.size {
    every earlier in 0..later { slots[earlier].start < slots[later].start }
  }
}

spec fn reach_everyone(first: Slot, second: Slot) -> Bool {
  (every index in 0..first.costs.size { first.invites(index) or second.invites(index) })
    and (any index in 0..first.costs.size { first.invites(index) and second.invites(index) })
}

pub spec fn could_link(first: Slot, second: Slot) -> Bool {
  first.start + 60 <= second.start <= first.start + 24 * 60 and reach_everyone(first, second)
}
