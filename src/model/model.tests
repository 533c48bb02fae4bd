// A slow model of the whole command, which follows README.md's words. It calls none of the
// program's code, and has its own calendar. comparisons.tests compares the two.
import json { Json }

// Times are in minutes from the start of Wednesday 1 December 2027, in UTC.
pub const minutes_before_origin = 21_153 * 1440

const weekdays: [Str; 7] = [
  "Wednesday", "Thursday", "Friday", "Saturday", "Sunday", "Monday", "Tuesday",
]

table Month | title: Str | year: Int | number: Int | length: Int {
  december  | "December" | 2027      | 12          | 31
  january   | "January"  | 2028      | 1           | 31
  february  | "February" | 2028      | 2           | 29
  march     | "March"    | 2028      | 3           | 31
  april     | "April"    | 2028      | 4           | 30
}

fn month_and_day(time: Int) -> (Month, Int) {
  var day = time / 1440 + 1
  for month in Month.all {
    if day <= month.length { return (month, day) }
    day -= month.length
  }

  panic("the model's calendar has run out")
}

pub fn short_date(time: Int) -> Text {
  (month, day) = month_and_day(time)
  "{month.year}-{month.number.zero_pad(2)}-{day.zero_pad(2)}"
}

fn long_date(time: Int) -> Text {
  (month, day) = month_and_day(time)
  "{weekdays[time / 1440 % 7]} {day} {month.title} {month.year}"
}

pub fn face(time: Int) -> Text { "{(time / 60 % 24).zero_pad(2)}:{(time % 60).zero_pad(2)}" }

fn utc(time: Int) -> Text { "{short_date(time)} {face(time)} UTC" }

fn zone(offset: Int) -> Text {
  if offset < 0 { "UTC-{face(-offset)}" } else { "UTC+{face(offset)}" }
}

fn in_points(points: Int) -> Text {
  if points == 1 { "1 point" } else { "{points} points" }
}

// The clocks move by this many minutes, forward or back.
pub data Shift { at: Int, by: Int }

// An `on` line, or an `away` line if it has no hours. Its dates are midnights on the wall.
pub data Dated { first: Int, last: Int, hours: (Int, Int)?, rating: Int? }

fn rating_text(rating: Int?) -> Text {
  if rating is some(points) { "{points}" } else { "impossible" }
}

fn Dated.text(self) -> Text {
  dates = short_date(@first) + if @last == @first { "" } else { "..{short_date(@last)}" }
  (from, until) = @hours else return "away {dates}\n"
  "on {dates} {from}-{until} {rating_text(@rating)}\n"
}

fn Dated.covers(self, wall: Int) -> Bool {
  (from, until) = @hours else (0, 24)
  for midnight in @first..=@last by 1440 {
    end = midnight + until * 60 + if until < from { 1440 } else { 0 }
    if midnight + from * 60 <= wall < end { return true }
  }

  false
}

// A household rates each three hours of its week, from the start of Wednesday. Its offset and its
// shifts are all in whole quarters of an hour.
pub data Home {
  name: Text,
  first_offset: Int,
  shifts: List<Shift>,
  ratings: List<Int?>,
  dated: List<Dated> = [],
}

fn Home.offset(self, time: Int) -> Int {
  @first_offset + @shifts.sum(shift => if shift.at <= time { shift.by } else { 0 })
}

pub fn Home.text(self) -> Text {
  var text = "household {@name}\nclock {zone(@first_offset)}\n"
  for shift in @shifts {
    wall = shift.at + @offset(shift.at - 1)
    text += "change {short_date(wall)} {face(wall)} {zone(@offset(shift.at))}\n"
  }

  for part, rating in @ratings {
    word = rating_text(rating)
    text += "hours {weekdays[part / 8][..3]} {part % 8 * 3}-{part % 8 * 3 + 3} {word}\n"
  }

  text + @dated.map(line => line.text()).join("")
}

pub fn Home.is_away(self, time: Int) -> Bool {
  @dated.any(line => line.hours is none and line.covers(time + @offset(time)))
}

fn Home.rating(self, time: Int) -> Int? {
  if @is_away(time) { return none }
  wall = time + @offset(time)
  given = @dated.filter(line => line.covers(wall)).map(line => line.rating)
  if given.is_empty() { return @ratings[wall / 180 % 56] }
  if given.has(none) { none } else { given.filter_map(rating => rating).max() }
}

pub fn Home.points(self, start: Int) -> Int? {
  var worst = 0
  for minute in [0, 15, 30, 45, 59] { worst = max(worst, try @rating(start + minute)) }
  worst
}

fn search(from: Int, days: Int) -> List<Int> {
  List.filled_by(days * 1440, minute => from + minute)
}

fn Home.is_partly_away(self, from: Int, days: Int) -> Bool {
  search(from, days).any(time => @is_away(time))
}

fn Home.has_no_hour(self, from: Int, days: Int) -> Bool {
  search(from, days).all(time => @points(time) is none)
}

pub fn Home.is_excused(self, from: Int, days: Int) -> Bool {
  @is_partly_away(from, days) and @has_no_hour(from, days)
}

// These have the form of calls.json, and a household's id there is its name in lower case.
pub data Call {
  start: Int,
  invited: Map<Text, Int>,
  came: Map<Text, Int>? = none,
  excused: List<Text>? = none,
}

pub data Saved is Json { calls: List<Call> }

pub data Family { homes: List<Home>, calls: List<Call> = [] }

pub fn Home.id(self) -> Text { @name.lower_ascii() }

fn Family.name_of(self, id: Str) -> Text {
  @homes.first_where(home => home.id() == id)?.name else id
}

fn Family.borne(self, id: Str) -> Int {
  @calls.sum(call => if call.came is some(came) { came.get(id) else 0 } else { 0 })
}

// Lists those who came to a call with this number or a later one, and aren't in the family.
pub fn Family.strangers(self, first_number: Int) -> List<Text> {
  var ids = List<Text>()
  for index, call in @calls {
    came = call.came else continue
    for id, _ in came {
      if index + 1 >= first_number and @homes.all(home => home.id() != id) { ids.push_unique(id) }
    }
  }

  ids
}

// Returns -1 for never.
fn Family.last_spoke(self, a: Home, b: Home) -> Int {
  together =
    @calls.filter(call => call.came is some(came) and came.has(a.id()) and came.has(b.id()))
  together.map(call => call.start).max() else -1
}

// Lists what a plan that's made now would warn of.
pub fn Family.warnings(self) -> List<Text> {
  next_number = @calls.size + 1
  @strangers(first_number: next_number - 10)
    .map(id => "turns: {id} is in the record, but not in the family file\n")
}

// The options of a `plan` command. Its first day is a midnight in UTC.
pub data Request { now: Int, first_day: Int?, days: Int, extra: Int? }

pub fn Request.from(self) -> Int {
  if @first_day is some(midnight) { max(midnight, @now) } else { @now + 1440 }
}

// A time for a call, and what it would cost each household.
data Option { start: Int, points: List<Int?> }

fn Family.options(self, from: Int, days: Int) -> List<Option> {
  var found = List<Option>()
  for start in from.round_up(15)..from + days * 1440 by 15 {
    if @homes.any(home => (start + home.offset(start)) % 60 == 0) {
      found.push(Option { start, points: @homes.map(home => home.points(start)) })
    }
  }

  found
}

// Lists every allowed plan, earliest first.
fn allowed_plans(options: [Option]) -> List<List<Option>> {
  var plans = List<List<Option>>()
  for option in options {
    if not option.points.has(none) { plans.push([option]) }
  }

  if not plans.is_empty() { return plans }
  for first in options {
    for second in options {
      if not (60 <= second.start - first.start <= 1440) { continue }
      calls = List.filled_by(
        first.points.size,
        i => Int(first.points[i] is not none) + Int(second.points[i] is not none),
      )
      if not calls.has(0) and calls.has(2) { plans.push([first, second]) }
    }
  }

  plans
}

// Counts the pairs left apart for each time at which some pair last spoke, never first.
fn pairs_apart(plan: [Option], last_spoke: Map<(Int, Int), Int>) -> List<Int> {
  var apart = List<Int>()
  for (a, b), spoke in last_spoke {
    meet = plan.any(call => call.points[a] is not none and call.points[b] is not none)
    if not meet { apart.push(spoke) }
  }

  last_spoke.values().sorted().map(spoke => apart.count(each => each == spoke))
}

fn total(plan: [Option]) -> Int { plan.sum(call => call.points.sum(points => points else 0)) }

// Lists what falls on those who have borne at least each amount, most first.
fn loads(plan: [Option], borne: [Int]) -> List<Int> {
  charges = List.filled_by(borne.size, i => plan.sum(call => call.points[i] else 0))
  borne.sorted().reversed().map(amount => {
    List.filled_by(borne.size, i => if borne[i] >= amount { charges[i] } else { 0 }).sum()
  })
}

// Lists what matters about a plan, most important first. Less is better.
fn demerits(plan: [Option], borne: [Int], last_spoke: Map<(Int, Int), Int>) -> List<Int> {
  pairs_apart(plan, last_spoke) + [total(plan)] + loads(plan, borne)
}

// Adds the best plan's calls, if there is one, and returns how many it has.
pub fn Family.plan(edit self, from: Int, days: Int, extra: Int?) -> Int {
  excused = @homes.filter(home => home.is_excused(from, days)).map(home => home.name)
  var rest = Family { homes: @homes.filter(home => not excused.has(home.name)), calls: @calls }
  if rest.homes.size < 2 { return 0 }
  count = rest.plan_for_all(from, days, extra)
  for call in rest.calls.last_items(count) {
    @calls.push(Call { ..call, excused: if excused.is_empty() { none } else { excused } })
  }

  count
}

fn Family.plan_for_all(edit self, from: Int, days: Int, extra: Int?) -> Int {
  borne = @homes.map(home => @borne(home.id()))
  var last_spoke = Map<(Int, Int), Int>()
  for a in 0..@homes.size {
    for b in 0..a { last_spoke[(a, b)] = @last_spoke(@homes[a], @homes[b]) }
  }

  plans = allowed_plans(@options(from, days))
  usual = plans.min_by(plan => demerits(plan, borne, last_spoke)) else return 0
  best = if extra is some(allowance) {
    within = plans.filter(plan => {
      total(plan) <= total(usual) + allowance
        and pairs_apart(plan, last_spoke) == pairs_apart(usual, last_spoke)
    })

    copy within.min_by(plan => loads(plan, borne)) else panic("the usual plan is one of them")
  } else {
    usual
  }

  for option in best {
    var invited = Map<Text, Int>()
    for i, home in @homes { invited[home.id()] = option.points[i] else continue }
    @calls.push(Call { start: option.start, invited })
  }

  best.size
}

// Says why these days have no plan.
pub fn Family.refusal(self, from: Int, days: Int) -> Text {
  var excused = List<Text>(), away = List<Text>(), busy = List<Text>()
  for home in @homes {
    match (home.is_partly_away(from, days), home.has_no_hour(from, days)) {
      (true, true) => excused.push(home.name)
      (true, false) => away.push(home.name)
      (false, true) => busy.push(home.name)
      (false, false) => {}
    }
  }

  period = "{days.with_noun("day", "days")} from {utc(from)}"
  if @homes.size - excused.size < 2 {
    return "turns: too many households are away in the {period}: {excused.join(", ")}\n"
  }

  var text = "turns: no call can reach everyone in the {period}; "
  if not away.is_empty() { text += "partly away: {away.join(", ")}; " }
  if not busy.is_empty() { text += "no possible hour: {busy.join(", ")}; " }
  text + "see `turns hours DATE`\n"
}

pub fn Family.invitation(self) -> Text {
  open = @calls.filter(call => call.came is none)
  var text = ""
  if open is [first, second] {
    on_both = @homes.filter(home => first.invited.has(home.id()) and second.invited.has(home.id()))
    text += "No single hour works for everyone, so there are two linked calls.\n"
    text += "On both, to carry the news: {on_both.map(home => home.name).join(", ")}.\n"
  }

  for index, call in @calls {
    if call.came is not none { continue }
    text += "You're invited to family call {index + 1}, for an hour from {utc(call.start)}.\n"
    for home in @homes {
      points = call.invited.get(home.id()) else continue
      offset = home.offset(call.start)
      wall = call.start + offset
      text += "{home.name} {long_date(wall)} {face(wall)} ({zone(offset)}) {in_points(points)}\n"
    }
  }

  if open.last() is some(call) and call.excused is some(names) {
    text += "Away, so not invited: {names.join(", ")}.\n"
  }

  text
}

// Whether a call is open, and all the guests of the open calls can still come.
pub fn Family.can_invite(self) -> Bool {
  open = @calls.filter(call => call.came is none)
  not open.is_empty() and open.all(call => {
    @homes.all(home => not call.invited.has(home.id()) or home.points(call.start) is not none)
  })
}

fn Family.is_waiting(self, id: Str) -> Bool {
  @calls.any(call => call.came is none and call.invited.has(id))
}

// Whether the household came to another call that overlaps this one.
pub fn Family.is_elsewhere(self, home: Home, index: Int) -> Bool {
  others = @calls[..index] + @calls[index + 1..]
  others.any(call => {
    (call.start - @calls[index].start).abs() < 60
      and call.came is some(came)
      and came.has(home.id())
  })
}

// Records who came, and returns what should be said about it.
pub fn Family.settle(edit self, index: Int, guests: [Home]) -> Text {
  call = @calls[index]
  var came = Map<Text, Int>(), text = "Call {index + 1}, at {utc(call.start)}, is recorded.\n"
  for home in guests {
    worst = home.ratings.map(rating => rating else 0).max() else 0
    charged = if call.came is some(was) { was.get(home.id()) } else { none }
    came[home.id()] =
      call.invited.get(home.id()) else charged else home.points(call.start) else worst
    how = if call.invited.has(home.id()) { "came" } else { "came uninvited" }
    text += "{home.name} {how} {in_points(came[home.id()])}\n"
  }

  for id, _ in call.invited {
    if not came.has(id) { text += "{@name_of(id)} didn't come not charged\n" }
  }

  if call.came == came {
    return "The record already says that about call {index + 1}, so nothing changes."
  }

  @calls[index].came = came
  if not guests.is_empty() { return text }
  text = "Call {index + 1} is canceled, and nobody is charged.\n"

  // Whoever was waiting for a call, and no longer is while others are, has to be named.
  if call.came is none and @calls.find_where(each => each.came is none) is some(open) {
    dropped = call.invited.keys().filter(id => not @is_waiting(id)).map(id => @name_of(id))
    text += "Call {open + 1} is still open, but it leaves out: {dropped.join(", ")}.\n"
  }

  text
}

// This is only right once every call is settled.
pub fn Family.status(self) -> Text {
  var text = "Borne so far, most first:\n", silences = List<(Int, Text)>()
  strangers = @strangers(first_number: 1)
  for id in (@homes.map(home => home.id()) + strangers).sorted_by(each => -@borne(each)) {
    calls = @calls.count(call => call.came is some(came) and came.has(id))
    text += "{@name_of(id)} {in_points(@borne(id))} {calls.with_noun("call", "calls")}"
    text += if strangers.has(id) { " not in the family file\n" } else { "\n" }
  }

  for i, a in @homes {
    for b in @homes[i + 1..] { silences.push((@last_spoke(a, b), "{a.name} and {b.name}")) }
  }

  text += "Last spoke, longest ago first:\n"
  for (spoke, pair) in silences.sorted_by(silence => silence.0) {
    text += if spoke < 0 { "{pair} never\n" } else { "{pair} {utc(spoke)}\n" }
  }

  text + "No call is open."
}

pub fn Family.hours(self, midnight: Int) -> Text {
  var text = "Local times and points on {long_date(midnight)} (UTC). A dash means impossible.\n"
  text += "UTC {@homes.map(home => home.name).join(" ")}"
  for start in midnight..midnight + 1440 by 60 {
    text += "\n{face(start)}"
    for home in @homes {
      wall = start + home.offset(start)
      points = if home.points(start) is some(amount) { "{amount}" } else { "-" }
      text += " {weekdays[wall / 1440 % 7][..3]} {face(wall)} {points}"
    }
  }

  text
}
