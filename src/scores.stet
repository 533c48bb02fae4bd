// Scores calls, and picks those with the least score, which are the ones that preferences.stet
// prefers.
part proofs/ranking

import ./preferences {
  charges_of, ends_longer_silences, is_better, is_fairer, is_preferred, share, silences_left,
}
import ./priorities { Fairness, Priorities }
import ./timetable { Link, Slot }

// What a plan asks of the family. The lesser of two is the better: first by the total of its
// points, and then by the points that fall on those who have borne the most, the next most and
// so on. Households that have borne the same count together, so their order doesn't matter.
// A total that's within the budget counts as the whole budget, so only the sparing decides among
// such plans.
type Burden = (Int, List<Int>)

// How two linked calls rank. The lesser of two scores is the better. It begins with the urgency of
// each pair that would be left apart, greatest first, so no saving of points can keep the same two
// from ever speaking.
type Score = (List<Int>, Burden)

fn charged_at_level(charges: [Int], borne: [Int], level: Int) -> Int {
  require charges.size == borne.size

  claim result == share(charges, borne, level)

  var total = 0
  for household, charge in charges {
    if borne[household] == level { total += charge }
  }

  total
}

fn burden(charges: [Int], fairness: Fairness) -> Burden {
  require charges.size == fairness.borne.size

  claim is_burden_of(result, charges, fairness)

  shares = fairness.levels.map(level => charged_at_level(charges, fairness.borne, level))
  (max(charges.sum(), fairness.budget), shares)
}

fn linked_score(first: Slot, second: Slot, priorities: Priorities) -> Score {
  claim is_score_of(result, (first, second), priorities)

  fairness = priorities.fairness
  apart = priorities.waiting.filter(pair => not first.joins(pair) and not second.joins(pair))
  charges =
    List.filled_by(fairness.borne.size, each => Int(first.charge(each)) + second.charge(each))
  (apart.map(pair => pair.urgency()), burden(charges, fairness))
}

// Of equally good slots, this returns the first.
pub fn best_single(slots: [Slot], fairness: Fairness) -> Slot? {
  require slots.all(slot => slot.costs.size == fairness.borne.size)
  proved require timetable.are_in_order(slots)

  claim (result is none) == not slots.any(slot => slot.invites_everyone())
  claim if result is some(chosen) { slots.has(chosen) and chosen.invites_everyone() }
  claim if result is some(chosen) {
    every slot in slots {
      if slot.invites_everyone() { is_preferred(chosen, slot, fairness) }
    }
  }

  // The burdens are listed first, as the prover can't follow `find_min_by` with `burden` as its
  // key.
  candidates = slots.filter(slot => slot.invites_everyone())
  burdens = candidates.map(slot => burden(slot.charges(), fairness))
  best = try burdens.find_min_by(each => each)

  // The least burden belongs to the fairest call.
  prove every other in candidates { is_preferred(candidates[best], other, fairness) } by {
    (ours, theirs) = (candidates[best].charges(), other.charges())
    (least, rival) = (burden(ours, fairness), burden(theirs, fairness))

    // Burdens compare as fairness does.
    lesser_burden_is_fairer(least, rival, ours, theirs, fairness)
  }

  candidates[best]
}

// Returns the first of the candidates with the least score. This is `min_by`, which the prover
// can't follow when its key is a Score.
pub fn best_candidate(slots: [Slot], candidates: [(Size, Size)], priorities: Priorities) -> Size? {
  proved require every (a, b) in candidates { a < b < slots.size }

  claim (result is none) == candidates.is_empty()
  claim if result is some(best) {
    best < candidates.size and every at, other in candidates {
      spec (ours, theirs) = (calls_at(slots, candidates[best]), calls_at(slots, other))
      not is_better(theirs, ours, priorities)
        and (best <= at or is_better(ours, theirs, priorities))
    }
  }

  (first, second) = try candidates.first()
  var best: Size = 0, least = linked_score(slots[first], slots[second], priorities)
  for at, (a, b) in candidates {
    invariant best < candidates.size and best <= at
    invariant every i in 0..at {
      linked_score(slots[candidates[i].0], slots[candidates[i].1], priorities) returns _
    }

    invariant every i in 0..at {
      spec (ours, theirs) = (calls_at(slots, candidates[best]), calls_at(slots, candidates[i]))
      not is_better(theirs, ours, priorities) and (best <= i or is_better(ours, theirs, priorities))
    }

    score = linked_score(slots[a], slots[b], priorities)
    spec (new, was) = (calls_at(slots, candidates[at]), calls_at(slots, candidates[best]))
    proof lesser_score_is_better(score, least, new, was, priorities)
    prove every i in 0..at {
      if score < least {
        spec other = calls_at(slots, candidates[i])
        is_better(new, other, priorities) and not is_better(other, new, priorities)
      }
    } by {
      other = calls_at(slots, candidates[i])
      theirs = linked_score(other.0, other.1, priorities)
      new_best_beats_all(score, least, theirs, new, was, other, priorities)
    }

    if score < least { (best, least) = (at, score) }
  }

  best
}

// The two slots at these positions.
spec fn calls_at(slots: [Slot], positions: (Size, Size)) -> Link {
  require positions.0 < slots.size, positions.1 < slots.size

  (slots[positions.0], slots[positions.1])
}
