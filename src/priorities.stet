// What the record and the allowance bring to the choice between two plans.
import ./households { Household }
import ./pairs { Pair }
import ./records { Record }

// What decides whether one set of charges is fairer than another.
pub type Fairness {
  // The points that each household has been charged so far, in the family file's order.
  pub readonly borne: List<Int>,
  // The same amounts, most first.
  pub readonly levels: List<Int>,
  // The family is as happy with any total up to this. With a budget of 0, every point counts.
  pub readonly budget: Int,
}
  claim are_levels(@levels, @borne)

// What decides between linked calls. Listing the pairs takes a pass over the record for each, so
// it's kept out of Fairness, which is all that a single call needs.
pub type Priorities { pub readonly waiting: List<Pair>, pub readonly fairness: Fairness }
  claim pairs.are_longest_first(@waiting)

pub fn Fairness.new(family: [Household], record: Record, budget: Int) -> Fairness {
  claim result.borne == borne_by(family, record) and result.budget == budget

  borne = borne_by(family, record)
  Fairness { levels: borne.sorted().reversed(), borne, budget }
}

pub fn Priorities.new(family: [Household], record: Record, fairness: Fairness) -> Priorities {
  claim result.waiting == pairs.longest_silent_first(family, record)
  claim result.fairness == fairness

  Priorities { waiting: pairs.longest_silent_first(family, record), fairness }
}

pub fn borne_by(family: [Household], record: Record) -> List<Int> {
  claim result.size == family.size
  claim every index in 0..family.size { result[index] == record.borne(family[index].id()) }

  family.map(household => record.borne(household.id()))
}

spec fn are_levels(levels: [Int], borne: [Int]) -> Bool {
  levels.sorted((a, b) => a > b)
    and (every level in levels { borne.has(level) })
    and (every level in borne { levels.has(level) })
}
