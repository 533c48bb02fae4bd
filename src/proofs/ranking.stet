// Why comparing the planner's scores puts plans in the order that its claims describe.
part of planner

spec fn are_levels(levels: [Int], borne: [Int]) -> Bool {
  levels.sorted((a, b) => a > b)
    and (every level in levels { borne.has(level) })
    and (every level in borne { levels.has(level) })
}

spec fn is_burden_of(
  burden: Burden,
  charges: [Int],
  borne: [Int],
  budget: Int,
  levels: [Int],
) -> Bool {
  burden.0 == max(charges.sum(), budget)
    and burden.1.size == levels.size
    and every index, level in levels { burden.1[index] == share(charges, borne, level) }
}

proof fn lesser_burden_is_fairer(
  a: Burden,
  b: Burden,
  these: [Int],
  those: [Int],
  borne: [Int],
  budget: Int,
  levels: [Int],
) {
  about is_burden_of(a, these, borne, budget, levels), is_burden_of(b, those, borne, budget, levels)

  require are_levels(levels, borne)
  require is_burden_of(a, these, borne, budget, levels),
    is_burden_of(b, those, borne, budget, levels)

  claim (a < b) == is_fairer(these, those, borne, budget)
}

spec fn are_negated(urgencies: [Int], silences: [Int]) -> Bool {
  urgencies.size == silences.size and every index, since in silences { urgencies[index] == -since }
}

spec fn ascends(silences: [Int]) -> Bool { silences.sorted((a, b) => a < b) }

spec fn is_score_of(
  score: Score,
  calls: Link,
  borne: [Int],
  budget: Int,
  waiting: [Pair],
  levels: [Int],
) -> Bool {
  opaque
  are_negated(score.0, silences_left(calls, waiting))
    and is_burden_of(score.1, charges_of(calls, borne.size), borne, budget, levels)
}

proof fn lesser_urgencies_end_longer_silences(
  a: List<Int>,
  b: List<Int>,
  these: [Int],
  those: [Int],
) {
  require ascends(these), ascends(those), are_negated(a, these), are_negated(b, those), a < b

  claim ends_longer_silences(these, those)

  // If the lists begin differently, the first of `those` is the silence that decides it.
  if these.size > 0 and these[0] == those[0] {
    lesser_urgencies_end_longer_silences(a[1..], b[1..], these[1..], those[1..])
    prove every since: Int {
      these.count_of(since) - these[1..].count_of(since)
        == those.count_of(since) - those[1..].count_of(since)
    }
  }
}

proof fn only_one_ends_longer_silences(these: [Int], those: [Int]) {
  claim not (ends_longer_silences(these, those) and ends_longer_silences(those, these))
}

proof fn lesser_score_is_better(
  a: Score,
  b: Score,
  these: Link,
  those: Link,
  borne: [Int],
  budget: Int,
  waiting: [Pair],
  levels: [Int],
) {
  require are_levels(levels, borne), are_longest_first(waiting)
  require is_score_of(a, these, borne, budget, waiting, levels),
    is_score_of(b, those, borne, budget, waiting, levels)

  claim (a < b) == is_better(these, those, borne, budget, waiting)

  ours = silences_left(these, waiting)
  theirs = silences_left(those, waiting)

  // Both lists are in order, so comparing them item by item compares the longest silences first.
  prove ascends(ours) and ascends(theirs)
  only_one_ends_longer_silences(ours, theirs)
  if a.0 < b.0 {
    lesser_urgencies_end_longer_silences(a.0, b.0, ours, theirs)
  } else if b.0 < a.0 {
    // The same argument, the other way around.
    lesser_urgencies_end_longer_silences(b.0, a.0, theirs, ours)
  } else {
    // The same silences are left, so the burden decides.
    prove ours == theirs
  }
}

proof fn scores_are_ordered(a: Score, b: Score, c: Score) {
  claim if a < b and not (c < b) { a < c and not (c < a) }
}

// A score that's less than the least so far is less than all the others.
proof fn new_best_beats_all(
  a: Score,
  b: Score,
  c: Score,
  new: Link,
  best: Link,
  other: Link,
  borne: [Int],
  budget: Int,
  waiting: [Pair],
  levels: [Int],
) {
  require are_levels(levels, borne), are_longest_first(waiting)
  require is_score_of(a, new, borne, budget, waiting, levels)
  require is_score_of(b, best, borne, budget, waiting, levels)
  require is_score_of(c, other, borne, budget, waiting, levels)
  require a < b, not is_better(other, best, borne, budget, waiting)

  claim is_better(new, other, borne, budget, waiting)
    and not is_better(other, new, borne, budget, waiting)

  scores_are_ordered(a, b, c)
  lesser_score_is_better(c, b, other, best, borne, budget, waiting, levels)
  lesser_score_is_better(a, c, new, other, borne, budget, waiting, levels)
}

spec fn calls_at(slots: [Slot], positions: (Size, Size)) -> Link {
  require positions.0 < slots.size, positions.1 < slots.size

  (slots[positions.0], slots[positions.1])
}

// Calls that join more of the pairs that fell silent at some time leave fewer of those silences.
proof fn silences_compare(these: Link, those: Link, waiting: [Pair], since: Int) {
  require every pair in waiting {
    if pair.silent_since() == since and meet(those, pair) { meet(these, pair) }
  }

  claim silences_left(these, waiting).count_of(since)
    <= silences_left(those, waiting).count_of(since)
  claim if waiting.any(
    pair => pair.silent_since() == since and meet(these, pair) and not meet(those, pair)
  ) {
    silences_left(these, waiting).count_of(since) < silences_left(those, waiting).count_of(since)
  }
}

proof fn ends_one_more(these: Link, those: Link, waiting: [Pair], longest: Pair) {
  require waiting.has(longest), meet(these, longest), not meet(those, longest)
  require every pair in waiting {
    if pair.silent_since() < longest.silent_since() { meet(these, pair) == meet(those, pair) }
  }

  require every pair in waiting {
    if pair.silent_since() == longest.silent_since() and meet(those, pair) { meet(these, pair) }
  }

  claim ends_longer_silences(silences_left(these, waiting), silences_left(those, waiting))

  silences_compare(these, those, waiting, longest.silent_since())
  prove silences_left(those, waiting).has(longest.silent_since())
  prove every earlier: Int {
    if earlier < longest.silent_since() {
      silences_left(these, waiting).count_of(earlier)
        == silences_left(those, waiting).count_of(earlier)
    }
  } by {
    // Neither count is above the other.
    silences_compare(these, those, waiting, earlier)
    silences_compare(those, these, waiting, earlier)
  }
}
