// Reads the file in which each household gives its clock changes and rates its hours. README.md
// describes the format.
import time
import unicode
import ./calendars { Calendar, Dates, Mark }
import ./clocks { ClockTable, Offset, WallTime }
import ./households { Household, Points, hours_per_week }

// `line` is none if the mistake isn't on any one line.
pub data Mistake { line: Int?, message: Text }

type BadLine { message: Text }

// A household whose lines are still being read.
type Draft {
  name: Text,
  line: Int,
  clock: ClockTable? = none,
  known_through: time.Date? = none,
  // By hour of the week. An hour that's rated as impossible is here, and has no points.
  ratings: Map<Int, Points?> = Map(),
  calendar: Calendar = Calendar(),
}

pub fn parse(text: Str) -> List<Household> {
  claim if succeeds { result.size >= 2 and households.have_distinct_ids(result) }

  var drafts = List<Draft>()
  for index, line in text.trim_prefix("\u{feff}").lines() {
    invariant have_distinct_ids(drafts)

    read_line(edit drafts, words_of(line), index + 1) catch e {
      fail Mistake { line: index + 1, message: e.message }
    }
  }

  var family = List<Household>()
  for at, draft in drafts {
    invariant family.size == at
      and every index in 0..at { family[index].name == drafts[index].name }

    family.push(draft.finish())
  }

  if family.size < 2 {
    fail Mistake { line: none, message: "a call needs at least two households" }
  }

  family
}

spec fn have_distinct_ids(drafts: [Draft]) -> Bool {
  every later in 0..drafts.size {
    every earlier in 0..later {
      households.id_of(drafts[earlier].name) != households.id_of(drafts[later].name)
    }
  }
}

fn is_line_break(char: Char) -> Bool {
  char is '\r' | '\u{b}' | '\u{c}' | '\u{85}' | '\u{2028}' | '\u{2029}'
}

// Returns the words before any comment. An editor may show what follows a line break as a line of
// its own, which a comment would then hide, so only white space may follow one.
fn words_of(line: Str) -> List<Str> {
  (_, rest) = unicode.split_prefix_where(line, char => not is_line_break(char))
  if not unicode.trim(rest).is_empty() {
    code = Int(rest.char_list()[0]).hex(4).upper_ascii()
    fail BadLine { message: "text follows the line break U+{code}, so put a newline there" }
  }

  (content, _comment) = line.cut('#')
  content.words().list()
}

fn read_line(edit drafts: List<Draft>, words: [Str], line: Int) {
  claim if succeeds and have_distinct_ids(old drafts) { have_distinct_ids(drafts) }

  keyword = words.first() else return
  if keyword == "household" {
    drafts.push(Draft { name: new_name(drafts, words[1..]), line })
    return
  }

  edit draft = drafts.last() else fail BadLine { message: "expected `household NAME` first" }
  match words {
    ["clock", offset] => draft.set_clock(parse_offset(offset))
    ["change", date, hour, offset] => draft.add_change(parse_wall(date, hour), parse_offset(offset))
    ["through", date] => draft.set_known_through(date)
    ["hours", days, hours, rating] => draft.rate(days, hours, parse_rating(rating))
    ["on", dates, hours, rating] => draft.calendar.add_mark(parse_mark(dates, hours, rating))
    ["away", dates] => draft.calendar.add_trip(parse_dates(dates))
    else => fail BadLine { message: "expected {expected_form(keyword)}" }
  }
}

table expected_form(keyword: Str) -> Str {
  "clock"   => "a line like `clock UTC+02:00`"
  "change"  => "a line like `change 2027-03-28 00:00 UTC+03:00`"
  "through" => "a line like `through 2028-03-25`"
  "hours"   => "a line like `hours mon-fri 07-09 2`"
  "on"      => "a line like `on 2027-01-09 07-12 impossible`"
  "away"    => "a line like `away 2027-02-10..2027-02-24`"
  else      => "a line that starts with household, clock, change, through, hours, on or away"
}

fn new_name(drafts: [Draft], words: [Str]) -> Text {
  name = words.join(" ")
  if unicode.trim(name).is_empty() { fail BadLine { message: "the household needs a name" } }
  if name.chars.any(char => char.is_unsafe_to_print()) {
    fail BadLine { message: "the name has a control character in it" }
  }

  if drafts.any(draft => households.id_of(draft.name) == households.id_of(name)) {
    fail BadLine { message: "there's already a household called {name}" }
  }

  name
}

fn Draft.set_clock(edit self, offset: Offset) {
  if @clock is not none {
    fail BadLine { message: "{@name} already has a clock line, so use a change line" }
  }

  @clock = ClockTable(offset)
}

fn Draft.add_change(edit self, wall: WallTime, offset: Offset) {
  edit clock = @clock else fail BadLine { message: "the clock line has to come before any change" }
  clock.add_change(wall, offset) catch e { fail BadLine { message: e.message } }
}

fn Draft.set_known_through(edit self, word: Str) {
  if @known_through is not none {
    fail BadLine { message: "{@name} already has a through line" }
  }

  date = time.Date.parse(word)
    else fail BadLine { message: "expected a date like 2028-03-25, not {word}" }
  @known_through = date
}

// No `hours` line may override another, or it could quietly undo an hour that was marked
// impossible.
fn Draft.rate(edit self, days: Str, hours: Str, rating: Points?) {
  (from, until) = parse_hours(hours)
  for day in parse_days(days) {
    for hour in from..until {
      index = (day * 24 + hour) % hours_per_week
      if @ratings.has(index) {
        shown = "{clocks.weekday_names[index / 24]} {clocks.time_text(index * 60)}"
        fail BadLine { message: "{@name} has already rated {shown}" }
      }

      @ratings[index] = rating
    }
  }
}

fn Draft.finish(self) -> Household {
  clock = @clock else fail Mistake { line: @line, message: "{@name} has no clock line" }
  if @ratings.is_empty() {
    fail Mistake { line: @line, message: "{@name} has no hours lines" }
  }

  // An hour that isn't rated stays impossible.
  var ratings: [Points?; hours_per_week] = [none; hours_per_week]
  for index, rating in @ratings { ratings[index] = rating }
  Household { name: @name, clock, known_through: @known_through, ratings, calendar: @calendar }
}

// Reads "UTC+02:00" or "UTC-03:30".
fn parse_offset(word: Str) -> Offset {
  if word.strip_prefix("UTC+") is some(rest) and clocks.parse_time(rest) is some(ahead) {
    return ahead
  }

  if word.strip_prefix("UTC-") is some(rest) and clocks.parse_time(rest) is some(behind) {
    return -behind
  }

  fail BadLine { message: "expected an offset like UTC+02:00 or UTC-03:30, not {word}" }
}

fn parse_wall(date: Str, hour: Str) -> WallTime {
  clocks.parse_date_and_time(date, hour)
    else fail BadLine { message: "expected a time like 2027-03-28 02:00, not {date} {hour}" }
}

fn parse_mark(dates: Str, hours: Str, rating: Str) -> Mark {
  (from, until) = parse_hours(hours)
  Mark { dates: parse_dates(dates), from, until, rating: parse_rating(rating) }
}

// Reads "2027-01-09" or "2027-07-01..2027-08-31".
fn parse_dates(word: Str) -> Dates {
  (start, end) = word.cut_text("..")
  (some(first), some(last)) = (time.Date.parse(start), time.Date.parse(end else start))
    else fail BadLine {
      message: "expected dates like 2027-01-09 or 2027-07-01..2027-08-31, not {word}",
    }

  if last < first {
    fail BadLine { message: "the range {word} ends before it begins" }
  }

  Dates { first: first.day_number(), last: last.day_number() }
}

fn parse_rating(word: Str) -> Points? {
  if word == "impossible" { return none }
  if word.to_int() is some(number) and Points.of(number) is some(points) { return points }
  limit = households.max_points.with_commas()
  fail BadLine { message: "expected `impossible` or a whole number from 0 to {limit}, not {word}" }
}

// Reads "07-09". A range that passes midnight, such as "23-07", ends at an hour above 24.
fn parse_hours(word: Str) -> (Int, Int) {
  if word.cut('-') is (first, some(last))
      and first.to_int() is some(from)
      and 0 <= from <= 23
      and last.to_int() is some(until)
      and 0 <= until <= 24
      and from != until {
    return (from, if until < from { until + 24 } else { until })
  }

  fail BadLine { message: "expected hours like 07-09, 23-07 or 00-24, not {word}" }
}

// Reads "daily", or a list such as "mon-wed,sat". Monday is 0, and a range may pass Sunday.
fn parse_days(word: Str) -> List<Int> {
  if word == "daily" { return [0, 1, 2, 3, 4, 5, 6] }
  var days = List<Int>()
  for range in word.split(',') {
    (first, last) = range.cut('-')
    from = parse_day(first)
    extra_days = (parse_day(last else first) - from).floor_mod(7)
    for step in 0..=extra_days { days.push((from + step) % 7) }
  }

  days
}

fn parse_day(word: Str) -> Int {
  clocks.weekday_names.find_where(name => name[..3].equals_no_case_ascii(word))
    else fail BadLine { message: "expected days like daily, sun, mon-fri or sat,sun, not {word}" }
}
