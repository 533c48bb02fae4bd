// Chooses the next call. Lists here have an item for each household, in the family file's order.
part proofs/allowance, proofs/ranking

import ./households { Household }
import ./pairs { Pair, are_longest_first }
import ./records { Record }
import ./searches { Search }
import ./timetable { Link, Slot, are_in_order, could_link, is_on_the_hour, slot_at }

// How many more points the family will pay in total, to spare those who have borne the most.
pub type Extra = Int where 0 <= it <= 1_000_000

pub type Plan = single(Slot) | linked(Slot, Slot)

// What decides whether one set of charges is fairer than another.
pub type Fairness {
  // The points that each household has been charged so far, in the family file's order.
  pub readonly borne: List<Int>,
  // The same amounts, most first.
  pub readonly levels: List<Int>,
  // The family is as happy with any total up to this. With a budget of 0, every point counts.
  pub readonly budget: Int,
}
  claim are_levels(@levels, @borne)

// What decides between linked calls. Listing the pairs takes a pass over the record for each, so
// it's kept out of Fairness, which is all that a single call needs.
pub type Priorities { pub readonly waiting: List<Pair>, pub readonly fairness: Fairness }
  claim are_longest_first(@waiting)

fn Fairness.new(family: [Household], record: Record, budget: Int) -> Fairness {
  claim result.borne == borne_by(family, record) and result.budget == budget

  borne = borne_by(family, record)
  Fairness { levels: borne.sorted().reversed(), borne, budget }
}

fn Priorities.new(family: [Household], record: Record, fairness: Fairness) -> Priorities {
  claim result.waiting == pairs.longest_silent_first(family, record)
  claim result.fairness == fairness

  Priorities { waiting: pairs.longest_silent_first(family, record), fairness }
}

// What a plan asks of the family. The lesser of two is the better: first by the total of its
// points, and then by the points that fall on those who have borne the most, the next most and
// so on. Households that have borne the same count together, so their order doesn't matter.
// A total that's within the budget counts as the whole budget, so only the sparing decides among
// such plans.
type Burden = (Int, List<Int>)

// How two linked calls rank. The lesser of two scores is the better. It begins with the urgency of
// each pair that would be left apart, greatest first, so no saving of points can keep the same two
// from ever speaking.
type Score = (List<Int>, Burden)

pub fn Plan.calls(self) -> List<Slot> {
  match self {
    :single(call) => [call]
    :linked(first, second) => [first, second]
  }
}

// What the plan costs each household, over all its calls.
spec fn Plan.charges(self, family_size: Int) -> [Int] {
  match self {
    :single(call) => call.charges()
    :linked(first, second) => charges_of((first, second), family_size)
  }
}

// What the plan costs the whole family, over all its calls.
fn Plan.total(self) -> Int {
  claim every family: [Household] {
    if is_valid(self, family) { result == @charges(family.size).sum() }
  }

  match self {
    :single(call) => call.charges().sum()
    :linked(first, second) => first.charges().sum() + second.charges().sum()
  }
}

spec fn has_borne_most(borne: [Int], household: Int) -> Bool {
  0 <= household < borne.size
    and every other in 0..borne.size { other == household or borne[other] < borne[household] }
}

// What falls on the households that have borne just this much.
spec fn share(charges: [Int], borne: [Int], level: Int) -> Int {
  range_list(0, borne.size)
    .sum(each => if borne[each] == level { charges.get(each) else 0 } else { 0 })
}

// The first charges put less than the second on some households that have borne alike, and the
// same on each group that has borne more than those.
spec fn spares_more(these: [Int], those: [Int], borne: [Int]) -> Bool {
  any level in borne {
    share(these, borne, level) < share(those, borne, level) and every higher in borne {
      if higher > level { share(these, borne, higher) == share(those, borne, higher) }
    }
  }
}

// If both are within the budget, or they come to the same, the fairer charges are those that spare
// more. Otherwise they're those that come to less.
spec fn is_fairer(these: [Int], those: [Int], fairness: Fairness) -> Bool {
  opaque
  budget = fairness.budget
  if (these.sum() <= budget and those.sum() <= budget) or these.sum() == those.sum() {
    spares_more(these, those, fairness.borne)
  } else {
    these.sum() < those.sum()
  }
}

fn charged_at_level(charges: [Int], borne: [Int], level: Int) -> Int {
  require charges.size == borne.size

  claim result == share(charges, borne, level)

  var total = 0
  for household, charge in charges {
    if borne[household] == level { total += charge }
  }

  total
}

fn burden(charges: [Int], fairness: Fairness) -> Burden {
  require charges.size == fairness.borne.size

  claim is_burden_of(result, charges, fairness)

  shares = fairness.levels.map(level => charged_at_level(charges, fairness.borne, level))
  (max(charges.sum(), fairness.budget), shares)
}

// The other call isn't fairer than the chosen one, and if it's earlier then it's less fair.
spec fn is_preferred(chosen: Slot, other: Slot, fairness: Fairness) -> Bool {
  not is_fairer(other.charges(), chosen.charges(), fairness)
    and (chosen.start <= other.start or is_fairer(chosen.charges(), other.charges(), fairness))
}

// With no budget, the preferred call costs the family no more than another. If they cost the same,
// it puts no more on a household that has borne more than all the rest.
pub proof fn ties_spare_who_bore_most(chosen: Slot, other: Slot, fairness: Fairness) {
  require chosen.costs.size == fairness.borne.size, other.costs.size == fairness.borne.size
  require fairness.budget == 0, is_preferred(chosen, other, fairness)

  spec (ours, theirs) = (chosen.charges(), other.charges())
  claim ours.sum() <= theirs.sum()
  claim if ours.sum() == theirs.sum() { are_no_harder(ours, theirs, fairness.borne) }
}

// Of equally good slots, this returns the first.
fn best_single(slots: [Slot], fairness: Fairness) -> Slot? {
  require slots.all(slot => slot.costs.size == fairness.borne.size)
  proved require are_in_order(slots)

  claim (result is none) == not slots.any(slot => slot.invites_everyone())
  claim if result is some(chosen) { slots.has(chosen) and chosen.invites_everyone() }
  claim if result is some(chosen) {
    every slot in slots {
      if slot.invites_everyone() { is_preferred(chosen, slot, fairness) }
    }
  }

  // The burdens are listed first, as the prover can't follow `find_min_by` with `burden` as its
  // key.
  candidates = slots.filter(slot => slot.invites_everyone())
  burdens = candidates.map(slot => burden(slot.charges(), fairness))
  best = try burdens.find_min_by(each => each)

  // The least burden belongs to the fairest call.
  prove every other in candidates { is_preferred(candidates[best], other, fairness) } by {
    (ours, theirs) = (candidates[best].charges(), other.charges())
    (least, rival) = (burden(ours, fairness), burden(theirs, fairness))
    lesser_burden_is_fairer(least, rival, ours, theirs, fairness)
  }

  candidates[best]
}

spec fn meet(calls: Link, pair: Pair) -> Bool {
  (calls.0.cost_to(pair.a) is not none and calls.0.cost_to(pair.b) is not none)
    or (calls.1.cost_to(pair.a) is not none and calls.1.cost_to(pair.b) is not none)
}

// For each pair that these calls leave apart, when its silence began.
spec fn silences_left(calls: Link, waiting: [Pair]) -> [Int] {
  waiting.filter(pair => not meet(calls, pair)).map(pair => pair.silent_since())
}

// The first list has fewer silences that began at some time, and as many from each earlier time.
spec fn ends_longer_silences(these: [Int], those: [Int]) -> Bool {
  opaque
  any since in those {
    these.count_of(since) < those.count_of(since) and every earlier: Int {
      if earlier < since { these.count_of(earlier) == those.count_of(earlier) }
    }
  }
}

spec fn charges_of(calls: Link, family_size: Int) -> [Int] {
  range_list(0, family_size)
    .map(each => Int(calls.0.cost_to(each) else 0) + (calls.1.cost_to(each) else 0))
}

// Ending long silences comes first, and fairness decides between calls that do as well at that.
spec fn is_better(these: Link, those: Link, priorities: Priorities) -> Bool {
  opaque
  ours = silences_left(these, priorities.waiting)
  theirs = silences_left(those, priorities.waiting)
  size = priorities.fairness.borne.size
  ends_longer_silences(ours, theirs)
    or (not ends_longer_silences(theirs, ours)
      and is_fairer(charges_of(these, size), charges_of(those, size), priorities.fairness))
}

// The other calls aren't better than the chosen ones, and if they're earlier then they're worse.
spec fn are_preferred(chosen: Link, other: Link, priorities: Priorities) -> Bool {
  not is_better(other, chosen, priorities)
    and ((chosen.0.start, chosen.1.start) <= (other.0.start, other.1.start)
      or is_better(chosen, other, priorities))
}

// Nobody is passed over for a pair that spoke more recently: if other calls would have brought a
// pair together, they'd have parted one that has been silent for at least as long.
pub proof fn no_pair_is_passed_over(chosen: Link, other: Link, priorities: Priorities) {
  require are_preferred(chosen, other, priorities)

  spec waiting = priorities.waiting
  claim every pair in waiting {
    if meet(other, pair) and not meet(chosen, pair) {
      any kept in waiting {
        meet(chosen, kept) and not meet(other, kept) and kept.silent_since() <= pair.silent_since()
      }
    }
  }

  if waiting.first_where(pair => meet(other, pair) and not meet(chosen, pair)) is some(longest) {
    if not waiting.any(
      kept => meet(chosen, kept)
        and not meet(other, kept)
        and kept.silent_since() <= longest.silent_since()
    ) {
      ends_one_more(other, chosen, waiting, longest)
    }
  }
}

fn linked_score(first: Slot, second: Slot, priorities: Priorities) -> Score {
  claim is_score_of(result, (first, second), priorities)

  fairness = priorities.fairness
  apart = priorities.waiting.filter(pair => not first.joins(pair) and not second.joins(pair))
  charges =
    List.filled_by(fairness.borne.size, each => Int(first.charge(each)) + second.charge(each))
  (apart.map(pair => pair.urgency()), burden(charges, fairness))
}

// Returns the first of the candidates with the least score. This is `min_by`, which the prover
// can't follow when its key is a Score.
fn best_candidate(slots: [Slot], candidates: [(Size, Size)], priorities: Priorities) -> Size? {
  proved require every (a, b) in candidates { a < b < slots.size }

  claim (result is none) == candidates.is_empty()
  claim if result is some(best) {
    best < candidates.size and every at, other in candidates {
      spec (ours, theirs) = (calls_at(slots, candidates[best]), calls_at(slots, other))
      not is_better(theirs, ours, priorities)
        and (best <= at or is_better(ours, theirs, priorities))
    }
  }

  (first, second) = try candidates.first()
  var best: Size = 0, least = linked_score(slots[first], slots[second], priorities)
  for at, (a, b) in candidates {
    invariant best < candidates.size and best <= at
    invariant every i in 0..at {
      linked_score(slots[candidates[i].0], slots[candidates[i].1], priorities) returns _
    }

    invariant every i in 0..at {
      spec (ours, theirs) = (calls_at(slots, candidates[best]), calls_at(slots, candidates[i]))
      not is_better(theirs, ours, priorities) and (best <= i or is_better(ours, theirs, priorities))
    }

    score = linked_score(slots[a], slots[b], priorities)
    spec (new, was) = (calls_at(slots, candidates[at]), calls_at(slots, candidates[best]))
    proof lesser_score_is_better(score, least, new, was, priorities)
    prove every i in 0..at {
      if score < least {
        spec other = calls_at(slots, candidates[i])
        is_better(new, other, priorities) and not is_better(other, new, priorities)
      }
    } by {
      other = calls_at(slots, candidates[i])
      theirs = linked_score(other.0, other.1, priorities)
      new_best_beats_all(score, least, theirs, new, was, other, priorities)
    }

    if score < least { (best, least) = (at, score) }
  }

  best
}

// Of equally good plans, this returns the one whose first call is earliest, and then its second.
fn best_linked(slots: [Slot], priorities: Priorities) -> Plan? {
  proved require are_in_order(slots)

  claim every first in slots {
    every second in slots {
      if could_link(first, second) { result is not none }
    }
  }

  claim if result is some(:linked(early, late)) {
    every first in slots {
      every second in slots {
        if could_link(first, second) { are_preferred((early, late), (first, second), priorities) }
      }
    }
  }

  claim if result is some(plan) {
    plan is :linked(first, second)
      and slots.has(first)
      and slots.has(second)
      and could_link(first, second)
  }

  candidates = timetable.linkable(slots)
  (early, late) = candidates[try best_candidate(slots, candidates, priorities)]
  :linked(slots[early], slots[late])
}

fn borne_by(family: [Household], record: Record) -> List<Int> {
  claim result.size == family.size
  claim every index in 0..family.size { result[index] == record.borne(family[index].id()) }

  family.map(household => record.borne(household.id()))
}

// The plan's calls are priced right, and reach everyone.
pub spec fn is_valid(plan: Plan, family: [Household]) -> Bool {
  match plan {
    :single(call) => timetable.is_priced_right(family, call)
      and every each in family { each.cost(call.start) is not none }
    :linked(first, second) => timetable.is_priced_right(family, first)
      and timetable.is_priced_right(family, second)
      and could_link(first, second)
  }
}

// Returns the best plan, if the family is as happy with any total up to the budget. It's none if no
// plan that starts in the search can reach everyone.
fn best_plan(family: [Household], record: Record, search: Search, budget: Int) -> Plan? {
  claim if result is some(plan) { is_valid(plan, family) }

  // A call starts in the search, and on the hour for somebody.
  claim if result is some(plan) {
    every call in plan.calls() {
      search.from <= call.start < search.until() and is_on_the_hour(family, call.start)
    }
  }

  // The family is only split if it has to be.
  claim every start in search.from..search.until() {
    if is_on_the_hour(family, start) and family.all(each => each.cost(start) is not none) {
      result is some(:single(_))
    }
  }

  // There's a plan whenever two linked calls would reach everyone.
  claim every early in search.from..search.until() {
    every late in early..search.until() {
      if is_on_the_hour(family, early) and is_on_the_hour(family, late) {
        if could_link(slot_at(family, early), slot_at(family, late)) { result is not none }
      }
    }
  }

  // The order of preferences holds among the hours that suit everyone.
  spec fairness = Fairness(family, record, budget)
  claim if result is some(:single(call)) {
    every start in search.from..search.until() {
      if is_on_the_hour(family, start) and slot_at(family, start).invites_everyone() {
        is_preferred(call, slot_at(family, start), fairness)
      }
    }
  }

  // And it holds among all the calls that could be linked.
  claim if result is some(:linked(first, second)) {
    every early in search.from..search.until() {
      every late in early..search.until() {
        spec other = (slot_at(family, early), slot_at(family, late))
        if is_on_the_hour(family, early)
            and is_on_the_hour(family, late)
            and could_link(other.0, other.1) {
          are_preferred((first, second), other, Priorities(family, record, fairness))
        }
      }
    }
  }

  slots = timetable.slots_in(family, search)
  fairness = Fairness(family, record, budget)
  if best_single(slots, fairness) is some(call) { return :single(call) }
  best_linked(slots, Priorities(family, record, fairness))
}

// These charges put no more than those on a household that has borne more than all the rest.
spec fn are_no_harder(these: [Int], those: [Int], borne: [Int]) -> Bool {
  these.size == borne.size and those.size == borne.size and every household in 0..borne.size {
    if has_borne_most(borne, household) { these[household] <= those[household] }
  }
}

// Returns the plan that best spares those who have borne the most, for at most `extra` points more
// than the usual plan. It's none if no plan that starts in the search can reach everyone.
pub fn choose(family: [Household], record: Record, search: Search, extra: Extra = 0) -> Plan? {
  claim if result is some(plan) { is_valid(plan, family) }
  claim if result is some(plan) {
    every call in plan.calls() { search.from <= call.start < search.until() }
  }

  // With no allowance it's the usual plan, and otherwise it's the best for that much more.
  spec without = best_plan(family, record, search, 0)
  claim if extra == 0 { result == without }
  claim if extra > 0 and without is some(was) {
    result == best_plan(family, record, search, was.charges(family.size).sum() + extra)
  }

  // An allowance doesn't change whether there's a plan, or how many calls it has.
  claim (result is none) == (without is none)
  claim if result is some(plan) and without is some(was) { plan.calls().size == was.calls().size }

  // It's never overspent, and never costs more to the household that has borne the most.
  claim if result is some(plan) and without is some(was) {
    plan.charges(family.size).sum() <= was.charges(family.size).sum() + extra
  }

  claim if result is some(plan) and without is some(was) {
    are_no_harder(plan.charges(family.size), was.charges(family.size), borne_by(family, record))
  }

  usual = try best_plan(family, record, search, budget: 0)
  if extra == 0 { return usual }
  budget = usual.total() + extra
  chosen = best_plan(family, record, search, budget)
  proof budgets_compare(family, record, search, 0, budget)
  chosen
}

// Nor does a larger allowance ever cost that household more than a smaller one.
pub proof fn paying_more_is_no_harder(
  family: [Household],
  record: Record,
  search: Search,
  less: Extra,
  more: Extra,
) {
  require less <= more

  claim if choose(family, record, search, less) returns some(cheap)
      and choose(family, record, search, more) returns some(dear) {
    are_no_harder(dear.charges(family.size), cheap.charges(family.size), borne_by(family, record))
  }

  if less > 0
      and choose(family, record, search, more) returns _
      and best_plan(family, record, search, 0) is some(usual) {
    budgets_compare(family, record, search, usual.total() + less, usual.total() + more)
  }
}
