// Counts the notable things that happen to the drawn families, so that a test can tell whether they
// were varied enough.
import ./model { Call, Family, Home, Request }

pub type Coverage { counts: Map<Text, Int> = Map() }

pub fn Coverage.new() -> Coverage { Coverage {} }

// Returns the kinds that have happened fewer than this many times.
pub fn Coverage.rarer_than(self, times: Int, kinds: [Str]) -> List<Text> {
  kinds.filter(kind => (@counts.get(kind) else 0) < times).map(kind => "{kind}")
}

fn Coverage.note(edit self, kind: Str) { @counts.increment(kind) }

// Takes the family as it was before the plan, and how many calls that added.
pub fn Coverage.note_plan(edit self, family: Family, request: Request, count: Int) {
  @note("{count} calls")
  @note_missing(family)
  @note_absences(family, request.from(), request.days, count)
  if request.extra is some(allowance) {
    @note_payment(family, request.from(), request.days, allowance)
  }
}

fn Coverage.note_missing(edit self, family: Family) {
  recent = missing_from_last(family, calls: 10)
  @note("{recent} missing")
  if missing_from_last(family, calls: 9) < recent { @note("missing for nine calls") }
  if missing_from_last(family, calls: 11) > recent { @note("missing for ten calls") }
}

fn missing_from_last(family: Family, calls: Int) -> Int {
  family.strangers(first_number: family.calls.size + 1 - calls).size
}

fn Coverage.note_absences(edit self, family: Family, from: Int, days: Int, count: Int) {
  excused = family.homes.count(home => home.is_excused(from, days))
  if family.homes.size - excused < 2 {
    @note("too many away")
  } else if excused > 0 {
    @note("{count} calls, without someone")
  }

  if count == 0 {
    refusal = family.refusal(from, days)
    named = ["partly away", "no possible hour"].filter(reason => refusal.contains(reason))
    @note("refused, naming {named.join(" and ")}")
  }

  for home in family.homes {
    if home.is_away(from) != home.is_away(from + days * 1440 - 1) {
      @note(
        if home.is_excused(from, days) { "away at one end, excused" } else { "away at one end" }
      )
    }
  }
}

fn Coverage.note_payment(edit self, family: Family, from: Int, days: Int, allowance: Int) {
  (count, usual) = try_plan(family, from, days, none)
  paid = try_plan(family, from, days, allowance).1 - usual
  if paid == 0 { return }
  @note("{count} calls, for {if paid == allowance { "all" } else { "some" }} of the allowance")
  if family.homes.any(home => home.is_excused(from, days)) { @note("paid more, without someone") }
}

// Returns how many calls this allowance would give, and their points in total.
fn try_plan(family: Family, from: Int, days: Int, extra: Int?) -> (Int, Int) {
  var trial = copy family
  count = trial.plan(from, days, extra)
  (count, trial.calls.last_items(count).sum(call => call.invited.values().sum()))
}

// Takes a call, and when the search for it began.
pub fn Coverage.note_time(edit self, family: Family, call: Call, from: Int) {
  if call.start >= from + 1440 { @note("after the first day") }
  if call.start % 60 != 0 { @note("off the UTC hour") }
  for home in family.homes.filter(each => call.invited.has(each.id())) {
    for shift in home.shifts {
      if shift.by < 0 and from < shift.at <= call.start { @note("after the clocks go back") }
      if (shift.at - call.start).abs() <= 60 { @note("at a clock change") }
    }
  }
}

// Takes those who are about to be recorded on a call.
pub fn Coverage.note_guests(edit self, family: Family, index: Int, guests: [Home]) {
  if guests.any(home => family.is_elsewhere(home, index)) {
    @note("on two calls at once")
    return
  }

  call = family.calls[index]
  uninvited = guests.filter(home => not call.invited.has(home.id()))
  points = uninvited.map(home => home.points(call.start))
  if points.has(none) { @note("uninvited") }
  if points.any(each => each is not none) { @note("uninvited, at a possible hour") }
  if uninvited.any(home => home.is_away(call.start)) { @note("came while away") }
}
