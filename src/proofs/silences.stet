// Why the preferred calls pass over no pair.
part of preferences

// Calls that join more of the pairs that fell silent at some time leave fewer of those silences.
proof fn silences_compare(these: Link, those: Link, waiting: [Pair], since: Int) {
  require every pair in waiting {
    if pair.silent_since() == since and meet(those, pair) { meet(these, pair) }
  }

  claim silences_left(these, waiting).count_of(since)
    <= silences_left(those, waiting).count_of(since)
  claim if waiting.any(
    pair => pair.silent_since() == since and meet(these, pair) and not meet(those, pair)
  ) {
    silences_left(these, waiting).count_of(since) < silences_left(those, waiting).count_of(since)
  }
}

proof fn ends_one_more(these: Link, those: Link, waiting: [Pair], longest: Pair) {
  require waiting.has(longest), meet(these, longest), not meet(those, longest)
  require every pair in waiting {
    if pair.silent_since() < longest.silent_since() { meet(these, pair) == meet(those, pair) }
  }

  require every pair in waiting {
    if pair.silent_since() == longest.silent_since() and meet(those, pair) { meet(these, pair) }
  }

  claim ends_longer_silences(silences_left(these, waiting), silences_left(those, waiting))

  silences_compare(these, those, waiting, longest.silent_since())
  prove silences_left(those, waiting).has(longest.silent_since())
  prove every earlier: Int {
    if earlier < longest.silent_since() {
      silences_left(these, waiting).count_of(earlier)
        == silences_left(those, waiting).count_of(earlier)
    }
  } by {
    // Neither count is above the other.
    silences_compare(these, those, waiting, earlier)

    // The same argument, the other way around.
    silences_compare(those, these, waiting, earlier)
  }
}
