// Why comparing scores puts plans in the order that preferences.stet describes.
part of scores

spec fn is_burden_of(burden: Burden, charges: [Int], fairness: Fairness) -> Bool {
  burden.0 == max(charges.sum(), fairness.budget)
    and burden.1.size == fairness.levels.size
    and every index, level in fairness.levels {
      burden.1[index] == share(charges, fairness.borne, level)
    }
}

proof fn lesser_burden_is_fairer(
  a: Burden,
  b: Burden,
  these: [Int],
  those: [Int],
  fairness: Fairness,
) {
  about is_burden_of(a, these, fairness), is_burden_of(b, those, fairness)

  require is_burden_of(a, these, fairness), is_burden_of(b, those, fairness)

  claim (a < b) == is_fairer(these, those, fairness)
}

spec fn are_negated(urgencies: [Int], silences: [Int]) -> Bool {
  urgencies.size == silences.size and every index, since in silences { urgencies[index] == -since }
}

spec fn ascends(silences: [Int]) -> Bool { silences.sorted((a, b) => a < b) }

spec fn is_score_of(score: Score, calls: Link, priorities: Priorities) -> Bool {
  opaque
  fairness = priorities.fairness
  are_negated(score.0, silences_left(calls, priorities.waiting))
    and is_burden_of(score.1, charges_of(calls, fairness.borne.size), fairness)
}

proof fn lesser_urgencies_end_longer_silences(
  a: List<Int>,
  b: List<Int>,
  these: [Int],
  those: [Int],
) {
  require ascends(these), ascends(those), are_negated(a, these), are_negated(b, those), a < b

  claim ends_longer_silences(these, those)

  // If the lists begin differently, the first of `those` is the silence that decides it.
  if these.size > 0 and these[0] == those[0] {
    lesser_urgencies_end_longer_silences(a[1..], b[1..], these[1..], those[1..])
    prove every since: Int {
      these.count_of(since) - these[1..].count_of(since)
        == those.count_of(since) - those[1..].count_of(since)
    }
  }
}

proof fn only_one_ends_longer_silences(these: [Int], those: [Int]) {
  claim not (ends_longer_silences(these, those) and ends_longer_silences(those, these))
}

proof fn lesser_score_is_better(
  a: Score,
  b: Score,
  these: Link,
  those: Link,
  priorities: Priorities,
) {
  require is_score_of(a, these, priorities), is_score_of(b, those, priorities)

  claim (a < b) == is_better(these, those, priorities)

  ours = silences_left(these, priorities.waiting)
  theirs = silences_left(those, priorities.waiting)

  // Both lists are in order, so comparing them item by item compares the longest silences first.
  prove ascends(ours) and ascends(theirs)
  only_one_ends_longer_silences(ours, theirs)
  if a.0 < b.0 {
    lesser_urgencies_end_longer_silences(a.0, b.0, ours, theirs)
  } else if b.0 < a.0 {
    // The same argument, the other way around.
    lesser_urgencies_end_longer_silences(b.0, a.0, theirs, ours)
  } else {
    // The same silences are left, so the burden decides.
    prove ours == theirs
  }
}

proof fn scores_are_ordered(a: Score, b: Score, c: Score) {
  claim if a < b and not (c < b) { a < c and not (c < a) }
}

// A score that's less than the least so far is less than all the others.
proof fn new_best_beats_all(
  a: Score,
  b: Score,
  c: Score,
  new: Link,
  best: Link,
  other: Link,
  priorities: Priorities,
) {
  require is_score_of(a, new, priorities)
  require is_score_of(b, best, priorities)
  require is_score_of(c, other, priorities)
  require a < b, not is_better(other, best, priorities)

  claim is_better(new, other, priorities) and not is_better(other, new, priorities)

  scores_are_ordered(a, b, c)
  lesser_score_is_better(c, b, other, best, priorities)

  // The new score is below the other's too, so the new calls are the better.
  lesser_score_is_better(a, c, new, other, priorities)
}
