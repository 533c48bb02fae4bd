import ./samples { at, example_file }

// Reads a file in which these lines, from line 6 on, belong to the second household.
fn parse_with(lines: Str) -> List<Household> {
  parse("household A\nclock UTC+00:00\nhours daily 00-24 0\nhousehold B\nclock UTC+00:00\n{lines}")
}

fn possible_hours(lines: Str) -> List<Int> {
  ratings = parse_with(lines)[1].ratings
  List.filled_by(hours_per_week, hour => hour).filter(hour => ratings[hour] is not none)
}

test "the example is read" {
  family = parse(example_file())
  expect family.map(household => household.name) == ["Beirut", "Montreal", "São Paulo", "Sydney"]
  expect family[1].clock.first_offset == -300
  expect family[1].clock.changes.map(change => change.at)
    == [at("2027-03-14 07:00"), at("2027-11-07 06:00")]
  expect family.map(household => household.cost(at("2027-01-09 20:00"))) == [2, 0, 0, 2]
  expect family[1].cost(at("2027-01-08 20:00")) is none
}

test "a file from Windows is read the same way" {
  expect parse("\u{feff}" + example_file().replace("\n", "\r\n")) == parse(example_file())
}

// An editor may start a new line at any of these.
table Ending      | text: Str {
  newline         | "\n"
  windows         | "\r\n"
  carriage_return | "\r"
  vertical_tab    | "\u{b}"
  form_feed       | "\u{c}"
  next_line       | "\u{85}"
  line            | "\u{2028}"
  paragraph       | "\u{2029}"
}

table Content | text: Str {
  nothing     | ""
  spaces      | " \t"
  comment     | "# a trip to São Paulo"
  trip        | "away 2027-01-01..2027-01-31"
  noted       | "on 2027-01-09 07-12 impossible # a wedding"
}

test "a file that's accepted means what an editor shows" (lines: List<(Content, Ending)>) {
  var written = "hours daily 00-24 0\n", shown = "hours daily 00-24 0\n"
  for (content, ending) in lines {
    written += "{content.text}{ending.text}"
    shown += "{content.text}\n"
  }

  family = parse_with(written) catch _ { return }
  expect family == parse_with(shown)
}

fn odd_line_break() -> Str {
  each("\r", "\u{b}", "\u{c}", "\u{85}", "\u{2028}", "\u{2029}")
}

test "nothing but white space may follow a line break that isn't a newline" {
  before = each("", "# é", "away 2027-01-09", "away 2027-01-09 #")
  after = each("away 2027-01-10", " \t# more", "\r\u{2028}x\r", "\u{200b}")
  line = "{before}{odd_line_break()}{after}"
  expect parse_with("hours sun 07-09 1\n{line}{each("", "\r\n")}") fails Mistake { line: 7, .. }
}

test "a comment may end with any line break and white space" {
  after = each("", " \t", "\r\u{b}\u{c}\u{85}\u{2028}\u{2029}", "\u{a0}\u{3000}")
  expect parse_with("hours sun 07-09 1 # early{odd_line_break()}{after}\naway 2027-01-10")
    == parse_with("hours sun 07-09 1\naway 2027-01-10")
}

test "ranges may pass midnight and the end of the week, and unrated hours are impossible" {
  expect possible_hours("hours mon 7-9 1") == [7, 8]
  expect possible_hours("hours sun 23-02 1") == [0, 1, 167]
  expect possible_hours("hours Sun-Mon,wed 23-00 1") == [23, 71, 167]
  expect possible_hours("hours daily 00-24 impossible") == []
}

test "every range of days and hours rates just the hours that it names" {
  days = ["mon", "tue", "wed", "thu", "fri", "sat", "sun"]
  (first_day, last_day) = (each(0..7), each(0..7))
  for from in 0..24 {
    for until in 0..=24 {
      if from == until { continue }

      // Go through the days, and on each follow the clock from one hour until it shows the other.
      var expected: [Points?; hours_per_week] = [none; hours_per_week], day = first_day
      loop {
        var hour = day * 24 + from
        loop {
          expected[hour] = 5
          hour = (hour + 1) % hours_per_week
          if hour % 24 == until % 24 { break }
        }

        if day == last_day { break }
        day = (day + 1) % 7
      }

      line = "hours {days[first_day]}-{days[last_day]} {from.zero_pad(2)}-{until.zero_pad(2)} 5"
      expect parse_with(line)[1].ratings == expected
    }
  }
}

test "a later line can't undo an impossible hour" {
  expect parse_with("hours daily 23-07 impossible\nhours tue 06-08 1") fails Mistake {
    line: 7,
    message: "B has already rated Tuesday 06:00",
  }
}

test "a bad line is refused, with its number" {
  line = each(
    "hours mon 07-09 1.5",
    "hours mon 07-09 -1",
    "hours mon 07-09 1000001",
    "hours mon 07-09",
    "hours mon 07-07 1",
    "hours mon 24-01 1",
    "hours mon 07-25 1",
    "hours mon 7 1",
    "hours monday 07-09 1",
    "hours mon- 07-09 1",
    "hours mon,mon 07-09 1",
    "clock UTC+01:00",
    "change 2027-02-29 02:00 UTC+01:00",
    "change 2027-03-28 24:00 UTC+01:00",
    "change 1969-03-28 02:00 UTC+01:00",
    "change 2027-03-28 02:00 UTC+24:00",
    "change 2027-03-28 02:00 +1",
    "household",
    "household a",
    "household \u{1b}[2J",
    "through 2028-02-30",
    "hello",
    "on",
    "on 2027-01-09 07-09",
    "on 2027-01-09 07-09 1 2",
    "on sat 07-09 1",
    "on 2027-02-29 07-09 1",
    "on 2027-01-09..2027-02-30 07-09 1",
    "on 2027-01-09..2027-01-08 07-09 1",
    "on 2027-01-09.. 07-09 1",
    "on ..2027-01-09 07-09 1",
    "on 2027-01-09...2027-01-10 07-09 1",
    "on 2027-01-09..2027-01-10..2027-01-11 07-09 1",
    "on 2027-01-09 07-07 1",
    "on 2027-01-09 07-09 1000001",
    "away",
    "away 2027-02-29",
    "away 2027-01-20..2027-01-19",
    "away 2027-01-19 2027-01-20",
    "away 2027-01-19 07-09",
  )
  expect parse_with("{line}\nhours sun 07-09 1") fails Mistake { line: 6, .. }
}

test "clock changes have to be in order, and a table has one end" {
  expect parse_with(
    "change 2027-10-31 02:00 UTC-01:00\nchange 2027-03-28 01:00 UTC+00:00"
  ) fails Mistake { line: 7, message: "this change isn't later than the one before it" }
  expect parse_with("through 2028-03-25\nthrough 2029-03-25") fails Mistake {
    line: 7,
    message: "B already has a through line",
  }
}

test "a file has to be complete" {
  expect parse("") fails Mistake { line: none, .. }
  expect parse("household A\nclock UTC+00:00\nhours mon 1-2 0") fails Mistake { line: none, .. }
  expect parse("clock UTC+00:00") fails Mistake { line: 1, .. }
  expect parse("household A\nchange 2027-03-28 02:00 UTC+01:00") fails Mistake { line: 2, .. }
  expect parse("household A") fails Mistake { line: 1, message: "A has no clock line" }
  expect parse_with("") fails Mistake { line: 4, message: "B has no hours lines" }
  expect parse_with(each("on 2027-01-09 07-09 1", "away 2027-01-09")) fails Mistake {
    line: 4,
    message: "B has no hours lines",
  }
}

test "a damaged file is read or refused, without a panic" (position: u16, new_byte: u8?) {
  var damaged = example_file().into_bytes()
  index = Int(position) % damaged.size
  if new_byte is some(byte) { damaged[index] = byte } else { damaged.truncate(index) }
  family = parse(damaged.utf8_lossy()) catch _ { return }
  expect family.size >= 2
}
