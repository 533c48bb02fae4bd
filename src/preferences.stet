// Says what makes one plan better than another, for the claims to use. Nothing here runs, so it can
// be slow and obvious. scores.stet has the code that's proved to follow it.
part proofs/silences

import ./pairs { Pair }
import ./priorities { Fairness, Priorities }
import ./timetable { Link, Slot }

// What falls on the households that have borne just this much.
pub spec fn share(charges: [Int], borne: [Int], level: Int) -> Int {
  range_list(0, borne.size)
    .sum(each => if borne[each] == level { charges.get(each) else 0 } else { 0 })
}

// The first charges put less than the second on some households that have borne alike, and the
// same on each group that has borne more than those.
spec fn spares_more(these: [Int], those: [Int], borne: [Int]) -> Bool {
  any level in borne {
    share(these, borne, level) < share(those, borne, level) and every higher in borne {
      if higher > level { share(these, borne, higher) == share(those, borne, higher) }
    }
  }
}

// If both are within the budget, or they come to the same, the fairer charges are those that spare
// more. Otherwise they're those that come to less.
pub spec fn is_fairer(these: [Int], those: [Int], fairness: Fairness) -> Bool {
  opaque
  budget = fairness.budget
  if (these.sum() <= budget and those.sum() <= budget) or these.sum() == those.sum() {
    spares_more(these, those, fairness.borne)
  } else {
    these.sum() < those.sum()
  }
}

// The other call isn't fairer than the chosen one, and if it's earlier then it's less fair.
pub spec fn is_preferred(chosen: Slot, other: Slot, fairness: Fairness) -> Bool {
  not is_fairer(other.charges(), chosen.charges(), fairness)
    and (chosen.start <= other.start or is_fairer(chosen.charges(), other.charges(), fairness))
}

spec fn meet(calls: Link, pair: Pair) -> Bool {
  (calls.0.cost_to(pair.a) is not none and calls.0.cost_to(pair.b) is not none)
    or (calls.1.cost_to(pair.a) is not none and calls.1.cost_to(pair.b) is not none)
}

// For each pair that these calls leave apart, when its silence began.
pub spec fn silences_left(calls: Link, waiting: [Pair]) -> [Int] {
  waiting.filter(pair => not meet(calls, pair)).map(pair => pair.silent_since())
}

// The first list has fewer silences that began at some time, and as many from each earlier time.
pub spec fn ends_longer_silences(these: [Int], those: [Int]) -> Bool {
  opaque
  any since in those {
    these.count_of(since) < those.count_of(since) and every earlier: Int {
      if earlier < since { these.count_of(earlier) == those.count_of(earlier) }
    }
  }
}

pub spec fn charges_of(calls: Link, family_size: Int) -> [Int] {
  range_list(0, family_size)
    .map(each => Int(calls.0.cost_to(each) else 0) + (calls.1.cost_to(each) else 0))
}

// Ending long silences comes first, and fairness decides between calls that do as well at that.
pub spec fn is_better(these: Link, those: Link, priorities: Priorities) -> Bool {
  opaque
  ours = silences_left(these, priorities.waiting)
  theirs = silences_left(those, priorities.waiting)
  size = priorities.fairness.borne.size
  ends_longer_silences(ours, theirs)
    or (not ends_longer_silences(theirs, ours)
      and is_fairer(charges_of(these, size), charges_of(those, size), priorities.fairness))
}

// The other calls aren't better than the chosen ones, and if they're earlier then they're worse.
pub spec fn are_preferred(chosen: Link, other: Link, priorities: Priorities) -> Bool {
  not is_better(other, chosen, priorities)
    and ((chosen.0.start, chosen.1.start) <= (other.0.start, other.1.start)
      or is_better(chosen, other, priorities))
}

spec fn has_borne_most(borne: [Int], household: Int) -> Bool {
  0 <= household < borne.size
    and every other in 0..borne.size { other == household or borne[other] < borne[household] }
}

// These charges put no more than those on a household that has borne more than all the rest.
pub spec fn are_no_harder(these: [Int], those: [Int], borne: [Int]) -> Bool {
  these.size == borne.size and those.size == borne.size and every household in 0..borne.size {
    if has_borne_most(borne, household) { these[household] <= those[household] }
  }
}

// With no budget, the preferred call costs the family no more than another. If they cost the same,
// it puts no more on a household that has borne more than all the rest.
pub proof fn ties_spare_who_bore_most(chosen: Slot, other: Slot, fairness: Fairness) {
  require chosen.costs.size == fairness.borne.size, other.costs.size == fairness.borne.size
  require fairness.budget == 0, is_preferred(chosen, other, fairness)

  spec (ours, theirs) = (chosen.charges(), other.charges())
  claim ours.sum() <= theirs.sum()
  claim if ours.sum() == theirs.sum() { are_no_harder(ours, theirs, fairness.borne) }
}

// Charges that are no less fair than some within the budget are within it too, and spare as much.
pub proof fn fair_within_budget(chosen: [Int], other: [Int], fairness: Fairness) {
  require chosen.size == fairness.borne.size, other.size == fairness.borne.size
  require other.sum() <= fairness.budget, not is_fairer(other, chosen, fairness)

  claim chosen.sum() <= fairness.budget and are_no_harder(chosen, other, fairness.borne)
}

// Nobody is passed over for a pair that spoke more recently: if other calls would have brought a
// pair together, they'd have parted one that has been silent for at least as long.
pub proof fn no_pair_is_passed_over(chosen: Link, other: Link, priorities: Priorities) {
  require are_preferred(chosen, other, priorities)

  spec waiting = priorities.waiting
  claim every pair in waiting {
    if meet(other, pair) and not meet(chosen, pair) {
      any kept in waiting {
        meet(chosen, kept) and not meet(other, kept) and kept.silent_since() <= pair.silent_since()
      }
    }
  }

  if waiting.first_where(pair => meet(other, pair) and not meet(chosen, pair)) is some(longest) {
    if not waiting.any(
      kept => meet(chosen, kept)
        and not meet(other, kept)
        and kept.silent_since() <= longest.silent_since()
    ) {
      ends_one_more(other, chosen, waiting, longest)
    }
  }
}
