// Why comparing the planner's scores puts plans in the order that its claims describe.
part of planner

spec fn are_levels(levels: [Int], borne: [Int]) -> Bool {
  levels.sorted((a, b) => a > b)
    and (every level in levels { borne.has(level) })
    and (every level in borne { levels.has(level) })
}

spec fn is_burden_of(burden: Burden, charges: [Int], borne: [Int], levels: [Int]) -> Bool {
  burden.0 == charges.sum()
    and burden.1.size == levels.size
    and every index, level in levels { burden.1[index] == share(charges, borne, level) }
}

proof fn lesser_burden_is_fairer(
  a: Burden,
  b: Burden,
  these: [Int],
  those: [Int],
  borne: [Int],
  levels: [Int],
) {
  about is_burden_of(a, these, borne, levels), is_burden_of(b, those, borne, levels)

  require are_levels(levels, borne)
  require is_burden_of(a, these, borne, levels), is_burden_of(b, those, borne, levels)

  claim (a < b) == is_fairer(these, those, borne)
}
