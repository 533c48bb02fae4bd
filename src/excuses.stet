// Decides who a plan goes ahead without, because they're away.
import ./households { Household }
import ./searches { Search }

pub fn is_partly_away(household: Household, search: Search) -> Bool {
  claim result == any minute in search.from..search.until() { household.is_away_at(minute) }

  for minute in search.from..search.until() {
    if household.is_away_at(minute) { return true }
  }

  false
}

pub fn has_no_possible_hour(household: Household, search: Search) -> Bool {
  claim result == every minute in search.from..search.until() { household.cost(minute) is none }

  for minute in search.from..search.until() {
    if household.cost(minute) is not none { return false }
  }

  true
}

// Whether the search goes ahead without this household.
pub fn is_excused(household: Household, search: Search) -> Bool {
  claim result == should_be_excused(household, search)

  has_no_possible_hour(household, search) and is_partly_away(household, search)
}

// Returns the households that a plan has to reach, and the names of the others.
pub fn roll_call(family: [Household], search: Search) -> (List<Household>, List<Text>) {
  proved require households.have_distinct_ids(family)

  claim identical(result.0, family.filter(each => not is_excused(each, search)))
  claim result.1 == family.filter(each => is_excused(each, search)).map(each => each.name)
  claim households.have_distinct_ids(result.0)
  claim every household in family {
    if should_be_excused(household, search) {
      result.1.has(household.name)
    } else {
      result.0.has(household)
    }
  }

  // Without `away` lines nobody is excused, whatever is impossible.
  claim if family.all(each => each.calendar.trips.is_empty()) { identical(result.0, family) }

  var present = List<Household>(), excused = List<Text>()
  for household in family {
    if is_excused(household, search) {
      excused.push(household.name)
    } else {
      present.push(household)
    }
  }

  (present, excused)
}

// It's away for some minute of the search, and couldn't come to a call that starts at any.
pub spec fn should_be_excused(household: Household, search: Search) -> Bool {
  opaque
  (any minute in search.from..search.until() { household.is_away_at(minute) })
    and every minute in search.from..search.until() { household.cost(minute) is none }
}
