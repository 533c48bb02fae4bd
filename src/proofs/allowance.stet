// Why the best plan for a budget keeps within it, and spares the household that has borne the most.
part of planner

// The best plans for two budgets were each other's rivals, so neither beats the other.
proof fn budgets_compare(family: [Household], record: Record, search: Search, low: Int, high: Int) {
  claim if best_plan(family, record, search, low) returns one
      and best_plan(family, record, search, high) returns other {
    (one is none) == (other is none)
      and if one is some(cheap) and other is some(dear) {
        spec (was, now) = (cheap.charges(family.size), dear.charges(family.size))
        cheap.calls().size == dear.calls().size
          and if was.sum() <= high {
            now.sum() <= high and are_no_harder(now, was, borne_by(family, record))
          }
      }
  }

  if best_plan(family, record, search, low) returns some(cheap)
      and best_plan(family, record, search, high) returns some(dear) {
    (was, now) = (cheap.charges(family.size), dear.charges(family.size))
    (tight, loose) = (Fairness(family, record, low), Fairness(family, record, high))
    if cheap is :single(call) and dear is :single(rival) {
      prove slot_at(family, call.start) == call
      prove is_preferred(rival, call, loose)
    }

    if cheap is :linked(a, b) and dear is :linked(c, d) {
      prove are_preferred((a, b), (c, d), Priorities(family, record, tight))
      prove are_preferred((c, d), (a, b), Priorities(family, record, loose))
    }

    prove cheap.calls().size == dear.calls().size
    if was.sum() <= high { preferences.fair_within_budget(now, was, loose) }
  }
}
