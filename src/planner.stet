// Chooses the next call, or two linked calls if no hour suits everyone.
part proofs/allowance

import ./households { Household }
import ./preferences { are_no_harder, are_preferred, is_preferred }
import ./priorities { Fairness, Priorities, borne_by }
import ./records { Record }
import ./scores
import ./searches { Search }
import ./timetable { Slot, could_link, is_on_the_hour, slot_at }

// How many more points the family will pay in total, to spare those who have borne the most.
pub type Extra = Int where 0 <= it <= 1_000_000

pub type Plan = single(Slot) | linked(Slot, Slot)

pub fn Plan.calls(self) -> List<Slot> {
  match self {
    :single(call) => [call]
    :linked(first, second) => [first, second]
  }
}

// What the plan costs the whole family, over all its calls.
fn Plan.total(self) -> Int {
  claim every family: [Household] {
    if is_valid(self, family) { result == @charges(family.size).sum() }
  }

  match self {
    :single(call) => call.charges().sum()
    :linked(first, second) => first.charges().sum() + second.charges().sum()
  }
}

// Of equally good plans, this returns the one whose first call is earliest, and then its second.
fn best_linked(slots: [Slot], priorities: Priorities) -> Plan? {
  proved require timetable.are_in_order(slots)

  claim every first in slots {
    every second in slots {
      if could_link(first, second) { result is not none }
    }
  }

  claim if result is some(:linked(early, late)) {
    every first in slots {
      every second in slots {
        if could_link(first, second) { are_preferred((early, late), (first, second), priorities) }
      }
    }
  }

  claim if result is some(plan) {
    plan is :linked(first, second)
      and slots.has(first)
      and slots.has(second)
      and could_link(first, second)
  }

  candidates = timetable.linkable(slots)
  (early, late) = candidates[try scores.best_candidate(slots, candidates, priorities)]
  :linked(slots[early], slots[late])
}

// Returns the best plan, if the family is as happy with any total up to the budget. It's none if no
// plan that starts in the search can reach everyone.
fn best_plan(family: [Household], record: Record, search: Search, budget: Int) -> Plan? {
  claim if result is some(plan) { is_valid(plan, family) }

  // A call starts in the search, and on the hour for somebody.
  claim if result is some(plan) {
    every call in plan.calls() {
      search.from <= call.start < search.until() and is_on_the_hour(family, call.start)
    }
  }

  // The family is only split if it has to be.
  claim every start in search.from..search.until() {
    if is_on_the_hour(family, start) and family.all(each => each.cost(start) is not none) {
      result is some(:single(_))
    }
  }

  // There's a plan whenever two linked calls would reach everyone.
  claim every early in search.from..search.until() {
    every late in early..search.until() {
      if is_on_the_hour(family, early) and is_on_the_hour(family, late) {
        if could_link(slot_at(family, early), slot_at(family, late)) { result is not none }
      }
    }
  }

  // The order of preferences holds among the hours that suit everyone.
  spec fairness = Fairness(family, record, budget)
  claim if result is some(:single(call)) {
    every start in search.from..search.until() {
      if is_on_the_hour(family, start) and slot_at(family, start).invites_everyone() {
        is_preferred(call, slot_at(family, start), fairness)
      }
    }
  }

  // And it holds among all the calls that could be linked.
  claim if result is some(:linked(first, second)) {
    every early in search.from..search.until() {
      every late in early..search.until() {
        spec other = (slot_at(family, early), slot_at(family, late))
        if is_on_the_hour(family, early)
            and is_on_the_hour(family, late)
            and could_link(other.0, other.1) {
          are_preferred((first, second), other, Priorities(family, record, fairness))
        }
      }
    }
  }

  slots = timetable.slots_in(family, search)
  fairness = Fairness(family, record, budget)
  if scores.best_single(slots, fairness) is some(call) { return :single(call) }
  best_linked(slots, Priorities(family, record, fairness))
}

// Returns the plan that best spares those who have borne the most, for at most `extra` points more
// than the usual plan. It's none if no plan that starts in the search can reach everyone.
pub fn choose(family: [Household], record: Record, search: Search, extra: Extra = 0) -> Plan? {
  claim if result is some(plan) { is_valid(plan, family) }
  claim if result is some(plan) {
    every call in plan.calls() { search.from <= call.start < search.until() }
  }

  // With no allowance it's the usual plan, and otherwise it's the best for that much more.
  spec without = best_plan(family, record, search, 0)
  claim if extra == 0 { result == without }
  claim if extra > 0 and without is some(was) {
    result == best_plan(family, record, search, was.charges(family.size).sum() + extra)
  }

  // An allowance doesn't change whether there's a plan, or how many calls it has.
  claim (result is none) == (without is none)
  claim if result is some(plan) and without is some(was) { plan.calls().size == was.calls().size }

  // It's never overspent, and never costs more to the household that has borne the most.
  claim if result is some(plan) and without is some(was) {
    plan.charges(family.size).sum() <= was.charges(family.size).sum() + extra
  }

  claim if result is some(plan) and without is some(was) {
    are_no_harder(plan.charges(family.size), was.charges(family.size), borne_by(family, record))
  }

  usual = try best_plan(family, record, search, budget: 0)
  if extra == 0 { return usual }
  budget = usual.total() + extra
  chosen = best_plan(family, record, search, budget)
  proof budgets_compare(family, record, search, 0, budget)
  chosen
}

// Nor does a larger allowance ever cost that household more than a smaller one.
pub proof fn paying_more_is_no_harder(
  family: [Household],
  record: Record,
  search: Search,
  less: Extra,
  more: Extra,
) {
  require less <= more

  claim if choose(family, record, search, less) returns some(cheap)
      and choose(family, record, search, more) returns some(dear) {
    are_no_harder(dear.charges(family.size), cheap.charges(family.size), borne_by(family, record))
  }

  if less > 0
      and choose(family, record, search, more) returns _
      and best_plan(family, record, search, 0) is some(usual) {
    budgets_compare(family, record, search, usual.total() + less, usual.total() + more)
  }
}

// The rest of this file defines the terms that claims use.

// The plan's calls are priced right, and reach everyone.
pub spec fn is_valid(plan: Plan, family: [Household]) -> Bool {
  match plan {
    :single(call) => timetable.is_priced_right(family, call)
      and every each in family { each.cost(call.start) is not none }
    :linked(first, second) => timetable.is_priced_right(family, first)
      and timetable.is_priced_right(family, second)
      and could_link(first, second)
  }
}

// What the plan costs each household, over all its calls.
spec fn Plan.charges(self, family_size: Int) -> [Int] {
  match self {
    :single(call) => call.charges()
    :linked(first, second) => preferences.charges_of((first, second), family_size)
  }
}
