// Chooses the next call. Lists here have an item for each household, in the family file's order.
import ./clocks { Instant }
import ./households { Household, Points, Start }
import ./records { Record }

pub type Days = Int where 1 <= it <= 366

// A time for a call. Every household that has a cost for it would be invited.
pub data Slot { start: Start, costs: List<Points?> }

pub type Plan = single(Slot)

// Two households, by their positions in the family.
pub data Pair { a: Size, b: Size, last_spoke: Start? }

// What a plan asks of the family. The lesser of two is the better: first by the total of its
// points, and then by the points that fall on those who have borne the most, the next most and
// so on. Households that have borne the same count together, so their order doesn't matter.
type Burden = (Int, List<Int>)

pub fn Slot.invites(self, household: Int) -> Bool { @costs[household] is not none }

fn Slot.invites_everyone(self) -> Bool { @costs.all(cost => cost is not none) }

// A household that isn't invited pays nothing.
fn Slot.charge(self, household: Int) -> Points { @costs[household] else 0 }

pub fn Plan.calls(self) -> List<Slot> {
  match self {
    :single(call) => [call]
  }
}

// The longer a pair has gone without speaking, the greater this is.
fn Pair.urgency(self) -> Int {
  if @last_spoke is some(start) { -start } else { 1 }
}

// Lists every pair of households, beginning with those that have gone longest without speaking.
pub fn pairs(family: [Household], record: Record) -> List<Pair> {
  var found = List<Pair>()
  for a in 0..family.size {
    for b in a + 1..family.size {
      found.push(Pair { a, b, last_spoke: record.last_spoke(family[a].id(), family[b].id()) })
    }
  }

  found.sorted_by(pair => -pair.urgency())
}

fn slot_at(family: [Household], start: Start) -> Slot {
  Slot { start, costs: family.map(household => household.cost(start)) }
}

fn is_on_the_hour(family: [Household], start: Start) -> Bool {
  family.any(household => household.clock.wall_time(start).floor_mod(60) == 0)
}

// Lists, in order, the times in these days that are on the hour for at least one household.
fn slots_in(family: [Household], from: Instant, days: Days) -> List<Slot> {
  var slots = List<Slot>()
  for start in from..from + days * clocks.minutes_per_day {
    if is_on_the_hour(family, start) { slots.push(slot_at(family, start)) }
  }

  slots
}

fn charged_at_level(charges: [Int], borne: [Int], level: Int) -> Int {
  var total = 0
  for household, charge in charges {
    if borne[household] == level { total += charge }
  }

  total
}

fn burden(charges: [Int], borne: [Int]) -> Burden {
  levels = borne.sorted().reversed()
  (charges.sum(), levels.map(level => charged_at_level(charges, borne, level)))
}

fn Slot.charges(self) -> List<Int> { List.filled_by(@costs.size, household => @charge(household)) }

// Of equally good slots, this returns the first.
fn best_single(slots: [Slot], borne: [Int]) -> Slot? {
  candidates = slots.filter(slot => slot.invites_everyone())
  best = try candidates.find_min_by(slot => burden(slot.charges(), borne))
  candidates[best]
}

// Returns none if no plan that starts in these days can reach everyone.
pub fn choose(family: [Household], record: Record, from: Instant, days: Days) -> Plan? {
  slots = slots_in(family, from, days)
  borne = family.map(household => record.borne(household.id()))
  :single(try best_single(slots, borne))
}
