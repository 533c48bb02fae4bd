// A slow model of the whole command, which follows README.md's words. It calls none of the
// program's code, and has its own calendar. main.tests compares the two on generated families.
import json { Json }
import random
import server/scenarios { read_file, run_command, write_file }

// Times are in minutes from the start of Wednesday 1 December 2027, in UTC.
const minutes_before_origin = 21_153 * 1440

const weekdays: [Str; 7] = [
  "Wednesday", "Thursday", "Friday", "Saturday", "Sunday", "Monday", "Tuesday",
]

table Month | title: Str | year: Int | number: Int | length: Int {
  december  | "December" | 2027      | 12          | 31
  january   | "January"  | 2028      | 1           | 31
  february  | "February" | 2028      | 2           | 29
  march     | "March"    | 2028      | 3           | 31
  april     | "April"    | 2028      | 4           | 30
}

fn month_and_day(time: Int) -> (Month, Int) {
  var day = time / 1440 + 1
  for month in Month.all {
    if day <= month.length { return (month, day) }
    day -= month.length
  }

  panic("the model's calendar has run out")
}

fn short_date(time: Int) -> Text {
  (month, day) = month_and_day(time)
  "{month.year}-{month.number.zero_pad(2)}-{day.zero_pad(2)}"
}

fn long_date(time: Int) -> Text {
  (month, day) = month_and_day(time)
  "{weekdays[time / 1440 % 7]} {day} {month.title} {month.year}"
}

fn face(time: Int) -> Text { "{(time / 60 % 24).zero_pad(2)}:{(time % 60).zero_pad(2)}" }

fn utc(time: Int) -> Text { "{short_date(time)} {face(time)} UTC" }

fn zone(offset: Int) -> Text {
  if offset < 0 { "UTC-{face(-offset)}" } else { "UTC+{face(offset)}" }
}

fn in_points(points: Int) -> Text {
  if points == 1 { "1 point" } else { "{points} points" }
}

// The clocks move by this many minutes, forward or back.
data Shift { at: Int, by: Int }

// An `on` line, or an `away` line if it has no hours. Its dates are midnights on the wall.
data Dated { first: Int, last: Int, hours: (Int, Int)?, rating: Int? }

fn rating_text(rating: Int?) -> Text {
  if rating is some(points) { "{points}" } else { "impossible" }
}

fn Dated.text(self) -> Text {
  dates = short_date(@first) + if @last == @first { "" } else { "..{short_date(@last)}" }
  (from, until) = @hours else return "away {dates}\n"
  "on {dates} {from}-{until} {rating_text(@rating)}\n"
}

fn Dated.covers(self, wall: Int) -> Bool {
  (from, until) = @hours else (0, 24)
  for midnight in @first..=@last by 1440 {
    end = midnight + until * 60 + if until < from { 1440 } else { 0 }
    if midnight + from * 60 <= wall < end { return true }
  }

  false
}

// A household rates each three hours of its week, from the start of Wednesday. Its offset and its
// shifts are all in whole quarters of an hour.
data Home {
  name: Text,
  first_offset: Int,
  shifts: List<Shift>,
  ratings: List<Int?>,
  dated: List<Dated> = [],
}

fn Home.offset(self, time: Int) -> Int {
  @first_offset + @shifts.sum(shift => if shift.at <= time { shift.by } else { 0 })
}

fn Home.text(self) -> Text {
  var text = "household {@name}\nclock {zone(@first_offset)}\n"
  for shift in @shifts {
    wall = shift.at + @offset(shift.at - 1)
    text += "change {short_date(wall)} {face(wall)} {zone(@offset(shift.at))}\n"
  }

  for part, rating in @ratings {
    word = rating_text(rating)
    text += "hours {weekdays[part / 8][..3]} {part % 8 * 3}-{part % 8 * 3 + 3} {word}\n"
  }

  text + @dated.map(line => line.text()).join("")
}

fn Home.is_away(self, time: Int) -> Bool {
  @dated.any(line => line.hours is none and line.covers(time + @offset(time)))
}

fn Home.rating(self, time: Int) -> Int? {
  if @is_away(time) { return none }
  wall = time + @offset(time)
  given = @dated.filter(line => line.covers(wall)).map(line => line.rating)
  if given.is_empty() { return @ratings[wall / 180 % 56] }
  if given.has(none) { none } else { given.filter_map(rating => rating).max() }
}

fn Home.points(self, start: Int) -> Int? {
  var worst = 0
  for minute in [0, 15, 30, 45, 59] { worst = max(worst, try @rating(start + minute)) }
  worst
}

fn search(from: Int, days: Int) -> List<Int> {
  List.filled_by(days * 1440, minute => from + minute)
}

fn Home.is_partly_away(self, from: Int, days: Int) -> Bool {
  search(from, days).any(time => @is_away(time))
}

fn Home.has_no_hour(self, from: Int, days: Int) -> Bool {
  search(from, days).all(time => @points(time) is none)
}

fn Home.is_excused(self, from: Int, days: Int) -> Bool {
  @is_partly_away(from, days) and @has_no_hour(from, days)
}

// These have the form of calls.json, and a household's id there is its name in lower case.
data Call {
  start: Int,
  invited: Map<Text, Int>,
  came: Map<Text, Int>? = none,
  excused: List<Text>? = none,
}

data Saved is Json { calls: List<Call> }

data Family { homes: List<Home>, calls: List<Call> = [] }

fn Home.id(self) -> Text { @name.lower_ascii() }

fn Family.name_of(self, id: Str) -> Text {
  @homes.first_where(home => home.id() == id)?.name else id
}

fn Family.borne(self, id: Str) -> Int {
  @calls.sum(call => if call.came is some(came) { came.get(id) else 0 } else { 0 })
}

// Lists those who came to a call with this number or a later one, and aren't in the family.
fn Family.strangers(self, first_number: Int) -> List<Text> {
  var ids = List<Text>()
  for index, call in @calls {
    came = call.came else continue
    for id, _ in came {
      if index + 1 >= first_number and @homes.all(home => home.id() != id) { ids.push_unique(id) }
    }
  }

  ids
}

// Returns -1 for never.
fn Family.last_spoke(self, a: Home, b: Home) -> Int {
  together =
    @calls.filter(call => call.came is some(came) and came.has(a.id()) and came.has(b.id()))
  together.map(call => call.start).max() else -1
}

// A time for a call, and what it would cost each household.
data Option { start: Int, points: List<Int?> }

fn Family.options(self, from: Int, days: Int) -> List<Option> {
  var found = List<Option>()
  for start in from.round_up(15)..from + days * 1440 by 15 {
    if @homes.any(home => (start + home.offset(start)) % 60 == 0) {
      found.push(Option { start, points: @homes.map(home => home.points(start)) })
    }
  }

  found
}

// Lists every allowed plan, earliest first.
fn allowed_plans(options: [Option]) -> List<List<Option>> {
  var plans = List<List<Option>>()
  for option in options {
    if not option.points.has(none) { plans.push([option]) }
  }

  if not plans.is_empty() { return plans }
  for first in options {
    for second in options {
      if not (60 <= second.start - first.start <= 1440) { continue }
      calls = List.filled_by(
        first.points.size,
        i => Int(first.points[i] is not none) + Int(second.points[i] is not none),
      )
      if not calls.has(0) and calls.has(2) { plans.push([first, second]) }
    }
  }

  plans
}

// Counts the pairs left apart for each time at which some pair last spoke, never first.
fn pairs_apart(plan: [Option], last_spoke: Map<(Int, Int), Int>) -> List<Int> {
  var apart = List<Int>()
  for (a, b), spoke in last_spoke {
    meet = plan.any(call => call.points[a] is not none and call.points[b] is not none)
    if not meet { apart.push(spoke) }
  }

  last_spoke.values().sorted().map(spoke => apart.count(each => each == spoke))
}

fn total(plan: [Option]) -> Int { plan.sum(call => call.points.sum(points => points else 0)) }

// Lists what falls on those who have borne at least each amount, most first.
fn loads(plan: [Option], borne: [Int]) -> List<Int> {
  charges = List.filled_by(borne.size, i => plan.sum(call => call.points[i] else 0))
  borne.sorted().reversed().map(amount => {
    List.filled_by(borne.size, i => if borne[i] >= amount { charges[i] } else { 0 }).sum()
  })
}

// Lists what matters about a plan, most important first. Less is better.
fn demerits(plan: [Option], borne: [Int], last_spoke: Map<(Int, Int), Int>) -> List<Int> {
  pairs_apart(plan, last_spoke) + [total(plan)] + loads(plan, borne)
}

// Adds the best plan's calls, if there is one, and returns how many it has.
fn Family.plan(edit self, from: Int, days: Int, extra: Int?) -> Int {
  excused = @homes.filter(home => home.is_excused(from, days)).map(home => home.name)
  var rest = Family { homes: @homes.filter(home => not excused.has(home.name)), calls: @calls }
  if rest.homes.size < 2 { return 0 }
  count = rest.plan_for_all(from, days, extra)
  for call in rest.calls.last_items(count) {
    @calls.push(Call { ..call, excused: if excused.is_empty() { none } else { excused } })
  }

  count
}

fn Family.plan_for_all(edit self, from: Int, days: Int, extra: Int?) -> Int {
  borne = @homes.map(home => @borne(home.id()))
  var last_spoke = Map<(Int, Int), Int>()
  for a in 0..@homes.size {
    for b in 0..a { last_spoke[(a, b)] = @last_spoke(@homes[a], @homes[b]) }
  }

  plans = allowed_plans(@options(from, days))
  usual = plans.min_by(plan => demerits(plan, borne, last_spoke)) else return 0
  best = if extra is some(allowance) {
    within = plans.filter(plan => {
      total(plan) <= total(usual) + allowance
        and pairs_apart(plan, last_spoke) == pairs_apart(usual, last_spoke)
    })

    copy within.min_by(plan => loads(plan, borne)) else panic("the usual plan is one of them")
  } else {
    usual
  }

  for option in best {
    var invited = Map<Text, Int>()
    for i, home in @homes { invited[home.id()] = option.points[i] else continue }
    @calls.push(Call { start: option.start, invited })
  }

  best.size
}

// Says why these days have no plan.
fn Family.refusal(self, from: Int, days: Int) -> Text {
  var excused = List<Text>(), away = List<Text>(), busy = List<Text>()
  for home in @homes {
    match (home.is_partly_away(from, days), home.has_no_hour(from, days)) {
      (true, true) => excused.push(home.name)
      (true, false) => away.push(home.name)
      (false, true) => busy.push(home.name)
      (false, false) => {}
    }
  }

  period = "{days.with_noun("day", "days")} from {utc(from)}"
  if @homes.size - excused.size < 2 {
    return "turns: too many households are away in the {period}: {excused.join(", ")}\n"
  }

  var text = "turns: no call can reach everyone in the {period}; "
  if not away.is_empty() { text += "partly away: {away.join(", ")}; " }
  if not busy.is_empty() { text += "no possible hour: {busy.join(", ")}; " }
  text + "see `turns hours DATE`\n"
}

fn Family.invitation(self) -> Text {
  open = @calls.filter(call => call.came is none)
  var text = ""
  if open is [first, second] {
    on_both = @homes.filter(home => first.invited.has(home.id()) and second.invited.has(home.id()))
    text += "No single hour works for everyone, so there are two linked calls.\n"
    text += "On both, to carry the news: {on_both.map(home => home.name).join(", ")}.\n"
  }

  for index, call in @calls {
    if call.came is not none { continue }
    text += "You're invited to family call {index + 1}, for an hour from {utc(call.start)}.\n"
    for home in @homes {
      points = call.invited.get(home.id()) else continue
      offset = home.offset(call.start)
      wall = call.start + offset
      text += "{home.name} {long_date(wall)} {face(wall)} ({zone(offset)}) {in_points(points)}\n"
    }
  }

  if open.last() is some(call) and call.excused is some(names) {
    text += "Away, so not invited: {names.join(", ")}.\n"
  }

  text
}

// Whether a call is open, and all the guests of the open calls can still come.
fn Family.can_invite(self) -> Bool {
  open = @calls.filter(call => call.came is none)
  not open.is_empty() and open.all(call => {
    @homes.all(home => not call.invited.has(home.id()) or home.points(call.start) is not none)
  })
}

fn Family.is_waiting(self, id: Str) -> Bool {
  @calls.any(call => call.came is none and call.invited.has(id))
}

// Records who came, and returns what should be said about it.
fn Family.settle(edit self, index: Int, guests: [Home]) -> Text {
  call = @calls[index]
  var came = Map<Text, Int>(), text = "Call {index + 1}, at {utc(call.start)}, is recorded.\n"
  for home in guests {
    worst = home.ratings.map(rating => rating else 0).max() else 0
    charged = if call.came is some(was) { was.get(home.id()) } else { none }
    came[home.id()] =
      call.invited.get(home.id()) else charged else home.points(call.start) else worst
    how = if call.invited.has(home.id()) { "came" } else { "came uninvited" }
    text += "{home.name} {how} {in_points(came[home.id()])}\n"
  }

  for id, _ in call.invited {
    if not came.has(id) { text += "{@name_of(id)} didn't come not charged\n" }
  }

  if call.came == came {
    return "The record already says that about call {index + 1}, so nothing changes."
  }

  @calls[index].came = came
  if not guests.is_empty() { return text }
  text = "Call {index + 1} is canceled, and nobody is charged.\n"

  // Whoever was waiting for a call, and no longer is while others are, has to be named.
  if call.came is none and @calls.find_where(each => each.came is none) is some(open) {
    dropped = call.invited.keys().filter(id => not @is_waiting(id)).map(id => @name_of(id))
    text += "Call {open + 1} is still open, but it leaves out: {dropped.join(", ")}.\n"
  }

  text
}

// This is only right once every call is settled.
fn Family.status(self) -> Text {
  var text = "Borne so far, most first:\n", silences = List<(Int, Text)>()
  strangers = @strangers(first_number: 1)
  for id in (@homes.map(home => home.id()) + strangers).sorted_by(each => -@borne(each)) {
    calls = @calls.count(call => call.came is some(came) and came.has(id))
    text += "{@name_of(id)} {in_points(@borne(id))} {calls.with_noun("call", "calls")}"
    text += if strangers.has(id) { " not in the family file\n" } else { "\n" }
  }

  for i, a in @homes {
    for b in @homes[i + 1..] { silences.push((@last_spoke(a, b), "{a.name} and {b.name}")) }
  }

  text += "Last spoke, longest ago first:\n"
  for (spoke, pair) in silences.sorted_by(silence => silence.0) {
    text += if spoke < 0 { "{pair} never\n" } else { "{pair} {utc(spoke)}\n" }
  }

  text + "No call is open."
}

fn Family.hours(self, midnight: Int) -> Text {
  var text = "Local times and points on {long_date(midnight)} (UTC). A dash means impossible.\n"
  text += "UTC {@homes.map(home => home.name).join(" ")}"
  for start in midnight..midnight + 1440 by 60 {
    text += "\n{face(start)}"
    for home in @homes {
      wall = start + home.offset(start)
      points = if home.points(start) is some(amount) { "{amount}" } else { "-" }
      text += " {weekdays[wall / 1440 % 7][..3]} {face(wall)} {points}"
    }
  }

  text
}

fn pick(edit rng: random.Rng, choices: [Int]) -> Int { choices[rng.below(choices.size)] }

// A flexible household has more possible hours, so that an allowance has more to choose from.
fn random_rating(edit rng: random.Rng, is_flexible: Bool) -> Int? {
  if rng.chance(if is_flexible { 0.35 } else { 0.55 }) { none } else { rng.below(3) }
}

// Most of a household's days are alike, which gives the ties that the preferences have to break.
fn random_ratings(edit rng: random.Rng, is_flexible: Bool) -> List<Int?> {
  var ratings = List<Int?>()
  for part in 0..56 {
    ratings.push(
      if part < 8 or rng.chance(0.1) {
        random_rating(edit rng, is_flexible)
      } else {
        ratings[part % 8]
      }
    )
  }

  ratings
}

// Returns a few lines about the days around this time. They often overlap.
fn random_dated(edit rng: random.Rng, now: Int) -> List<Dated> {
  var lines = List<Dated>()
  for _ in 0..rng.below(6) {
    first = (now / 1440 - 2 + rng.below(6)) * 1440
    last = first + pick(edit rng, [0, 0, 1, 2, 5]) * 1440
    from = rng.below(24)
    until = if rng.chance(0.1) { 24 } else { (from + 1 + rng.below(23)) % 24 }
    hours: (Int, Int)? = if rng.chance(0.2) { none } else { (from, until) }
    lines.push(Dated {
      first,
      last,
      hours,
      rating: if rng.chance(0.25) { none } else { rng.below(5) },
    })
  }

  lines
}

fn random_home(edit rng: random.Rng, name: Str, first_day: Int, is_flexible: Bool) -> Home {
  var shifts = List<Shift>(), at = first_day
  for _ in 0..rng.below(4) {
    at += 180 + 30 * rng.below(200)
    shifts.push(Shift { at, by: pick(edit rng, [-60, -60, -30, 30, 60, 60]) })
  }

  first_offset = pick(edit rng, [-720, -480, -300, -210, -180, 0, 120, 345, 600, 660, 840])
  Home { name, first_offset, shifts, ratings: random_ratings(edit rng, is_flexible) }
}

// The model doesn't line up its columns, or leave blank lines.
fn words_by_line(text: Str) -> List<Text> {
  text.lines().filter(line => not line.is_blank()).map(line => line.words().list().join(" "))
}

fn Family.write_file(self) {
  write_file("family.txt", @homes.map(home => home.text()).join(""))
}

fn Family.expect_command(
  self,
  command: Str,
  now: Int,
  exit_code: Int,
  output: Str,
  errors: Str = "",
) {
  result = run_command("{command} --now {short_date(now)}T{face(now)}:00Z")
  expect (result.exit_code, words_by_line(result.stdout)) == (exit_code, words_by_line(output))
  if exit_code == 0 or not errors.is_empty() { expect result.stderr == errors }
  saved = json.decode<Saved>(read_file("calls.json") else `{"calls":[]}`)
  expect saved.calls.map(call => Call { ..call, start: call.start - minutes_before_origin })
    == @calls
}

// Plans, expects the program to do the same, and returns how many calls were added.
fn Family.expect_plan(edit self, command: Str, now: Int, from: Int, days: Int, extra: Int?) -> Int {
  next_number = @calls.size + 1
  warnings = @strangers(first_number: next_number - 10)
    .map(id => "turns: {id} is in the record, but not in the family file\n")
  count = @plan(from, days, extra)
  if count == 0 {
    @expect_command(command, now, 1, "", @refusal(from, days))
  } else {
    @expect_command(command, now, 0, @invitation(), warnings.join(""))
  }

  count
}

// Returns a word for each notable thing that happened.
fn Family.settle_at_random(edit self, edit rng: random.Rng, index: Int, now: Int) -> List<Text> {
  var guests = List<Home>(), seen = List<Text>()
  for home in @homes {
    is_invited = @calls[index].invited.has(home.id())
    if rng.chance(if is_invited { 0.75 } else { 0.3 }) {
      guests.push(home)
      if not is_invited {
        is_possible = home.points(@calls[index].start) is not none
        seen.push_unique(if is_possible { "uninvited, at a possible hour" } else { "uninvited" })
        if home.is_away(@calls[index].start) { seen.push_unique("came while away") }
      }
    }
  }

  verb = if guests.is_empty() { "cancel" } else { "record" }
  flag = if @calls[index].came is none { "" } else { "--correct" }
  command = "{verb} {index + 1} {guests.map(home => home.name).join(" ")} {flag}"
  if guests.any(home => @is_elsewhere(home, index)) {
    @expect_command(command, now, 1, "")
    if @calls[index].came is none { @cancel(index, now) }
    return ["on two calls at once"]
  }

  output = @settle(index, guests)
  @expect_command(command, now, 0, output)
  seen
}

fn Family.is_elsewhere(self, home: Home, index: Int) -> Bool {
  others = @calls[..index] + @calls[index + 1..]
  others.any(call => {
    (call.start - @calls[index].start).abs() < 60
      and call.came is some(came)
      and came.has(home.id())
  })
}

fn Family.cancel(edit self, index: Int, now: Int) {
  output = @settle(index, [])
  @expect_command("cancel {index + 1}", now, 0, output)
}

fn Family.redraw_dates(edit self, edit rng: random.Rng, now: Int) {
  for edit home in @homes {
    if rng.chance(0.6) { home.dated = random_dated(edit rng, now) }
  }
}

// Some households gain or lose an accent, and some only change their case. Returns a word for each
// notable thing that the next plan will find.
fn Family.rename_at_random(edit self, edit rng: random.Rng) -> List<Text> {
  for edit home in @homes {
    if rng.chance(0.1) {
      home.name = if home.name.ends_with("é") { home.name.replace("é", "") } else { "{home.name}é" }
    } else if rng.chance(0.1) {
      home.name = home.name.upper_ascii()
    }
  }

  @write_file()
  recent = @strangers(first_number: @calls.size - 9).size
  var seen: List<Text> = ["{recent} missing"]
  if @strangers(first_number: @calls.size - 8).size < recent { seen.push("missing for nine calls") }
  if @strangers(first_number: @calls.size - 10).size > recent { seen.push("missing for ten calls") }
  seen
}

// Has a family of three to five plan six times, and expects the program to print and save what the
// model does. Only with `has_dates` does it have `on` and `away` lines, only with `has_extra` does
// it use `--extra`, and only with `has_renames` do its names change. Returns a word for each
// notable thing that happened.
pub fn compare_with_model(
  seed: Int,
  has_dates: Bool,
  has_extra: Bool = false,
  has_renames: Bool = false,
) -> List<Text> {
  var rng = random.new(seed), family = Family { homes: [] }, seen = List<Text>()
  var now = (20 + rng.below(75)) * 1440 + rng.below(1440)
  for name in ["Ada", "Bo", "Cy", "Di", "Ed"][..3 + rng.below(3)] {
    family.homes.push(random_home(edit rng, name, now.round_up(1440), is_flexible: has_extra))
  }

  if has_dates { family.redraw_dates(edit rng, now) }
  family.write_file()
  write_file("calls.json", `{"calls":[]}`)
  shown_day = now.round_up(1440) + rng.below(3) * 1440
  family.expect_command("hours {short_date(shown_day)}", now, 0, family.hours(shown_day))
  for _ in 0..6 {
    days = pick(edit rng, [1, 1, 2, 3])
    var command = "plan --days {days}", from = now + 1440
    if rng.chance(0.5) {
      day = (now / 1440 + rng.below(2)) * 1440
      command += " --from {short_date(day)}"
      from = max(day, now)
    }

    var extra: Int? = none
    if has_extra {
      allowance = pick(edit rng, [0, 1, 1, 2, 2, 3, 1_000_000])
      command += " --extra {allowance}"
      extra = allowance
      seen.append(family.notable_payments(from, days, allowance))
    }

    if has_renames { seen.append(family.rename_at_random(edit rng)) }
    count = family.expect_plan(command, now, from, days, extra)
    seen.push("{count} calls")
    if has_dates { seen.append(family.notable_absences(from, days, count)) }

    // Canceling the calls and asking again gives the same times, under new numbers.
    if rng.chance(0.35) {
      for index in family.calls.size - count..family.calls.size { family.cancel(index, now) }
      _ = family.expect_plan(command, now, from, days, extra)
    }

    // Some households rate their hours afresh before the calls take place.
    for edit home in family.homes {
      if rng.chance(0.25) {
        home.ratings = random_ratings(edit rng, is_flexible: has_extra)
      }
    }

    if has_dates { family.redraw_dates(edit rng, now + 1440) }
    family.write_file()
    if family.can_invite() {
      family.expect_command("invite", now, 0, family.invitation())
    } else {
      family.expect_command("invite", now, 1, "")
    }

    for index in family.calls.size - count..family.calls.size {
      call = family.calls[index]
      seen.append(family.notable(call, from))
      now = call.start + rng.below(300)
      seen.append(family.settle_at_random(edit rng, index, now))
    }

    if count == 0 { now += 1440 }
    if not family.calls.is_empty() and rng.chance(0.4) {
      seen.append(family.settle_at_random(edit rng, rng.below(family.calls.size), now))
    }
  }

  family.expect_command("status", now, 0, family.status())
  seen
}

fn Family.notable(self, call: Call, from: Int) -> List<Text> {
  var seen = List<Text>()
  if call.start >= from + 1440 { seen.push("after the first day") }
  if call.start % 60 != 0 { seen.push("off the UTC hour") }
  for home in @homes.filter(each => call.invited.has(each.id())) {
    for shift in home.shifts {
      if shift.by < 0 and from < shift.at <= call.start { seen.push("after the clocks go back") }
      if (shift.at - call.start).abs() <= 60 { seen.push("at a clock change") }
    }
  }

  seen
}

// Returns how many calls this allowance would give, and their points in total.
fn Family.try_plan(self, from: Int, days: Int, extra: Int?) -> (Int, Int) {
  var trial = copy self
  count = trial.plan(from, days, extra)
  (count, trial.calls.last_items(count).sum(call => call.invited.values().sum()))
}

fn Family.notable_payments(self, from: Int, days: Int, allowance: Int) -> List<Text> {
  (count, usual) = @try_plan(from, days, none)
  paid = @try_plan(from, days, allowance).1 - usual
  if paid == 0 { return [] }
  var seen: List<Text> = [
    "{count} calls, for {if paid == allowance { "all" } else { "some" }} of the allowance",
  ]
  if @homes.any(home => home.is_excused(from, days)) { seen.push("paid more, without someone") }
  seen
}

fn Family.notable_absences(self, from: Int, days: Int, count: Int) -> List<Text> {
  var seen = List<Text>()
  excused = @homes.count(home => home.is_excused(from, days))
  if @homes.size - excused < 2 {
    seen.push("too many away")
  } else if excused > 0 {
    seen.push("{count} calls, without someone")
  }

  if count == 0 {
    refusal = @refusal(from, days)
    named = ["partly away", "no possible hour"].filter(reason => refusal.contains(reason))
    seen.push("refused, naming {named.join(" and ")}")
  }

  for home in @homes.filter(each => each.is_away(from) != each.is_away(from + days * 1440 - 1)) {
    seen.push(if home.is_excused(from, days) { "partly away, excused" } else { "partly away" })
  }

  seen
}
