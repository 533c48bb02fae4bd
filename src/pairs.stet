// How long each two households have gone without speaking.
import ./households { Household, Start }
import ./records { Record }

// Two households, by their positions in the family.
pub data Pair { a: Size, b: Size, last_spoke: Start? }

// The longer a pair has gone without speaking, the greater this is.
pub fn Pair.urgency(self) -> Int {
  if @last_spoke is some(start) { -start } else { 1 }
}

// Lists every pair of households, beginning with those that have gone longest without speaking.
pub fn longest_silent_first(family: [Household], record: Record) -> List<Pair> {
  claim are_longest_first(result)
  claim every pair in result {
    pair.a < pair.b < family.size
      and pair.last_spoke == record.last_spoke(family[pair.a].id(), family[pair.b].id())
  }

  // Each pair is there, and only once.
  claim every a in 0..family.size {
    every b in a + 1..family.size { lists(result, a, b) }
  }

  claim result.all_distinct(pair => (pair.a, pair.b))

  var found = List<Pair>()
  for a in 0..family.size {
    for b in a + 1..family.size {
      invariant every pair in found { pair.a < a or (pair.a == a and pair.b < b) }
      invariant found.all_distinct(pair => (pair.a, pair.b))

      found.push(Pair { a, b, last_spoke: record.last_spoke(family[a].id(), family[b].id()) })
    }
  }

  found.sorted_by(pair => -pair.urgency())
}

// The rest of this file defines the terms that claims use.

// When the pair's silence began. Never having spoken counts as earlier than any call.
pub spec fn Pair.silent_since(self) -> Int {
  if @last_spoke is some(start) { start } else { -1 }
}

pub spec fn are_longest_first(waiting: [Pair]) -> Bool {
  waiting.sorted((one, other) => one.silent_since() < other.silent_since())
}

spec fn lists(waiting: [Pair], a: Int, b: Int) -> Bool {
  any pair in waiting { pair.a == a and pair.b == b }
}
