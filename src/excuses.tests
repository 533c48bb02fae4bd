import ./family_file
import ./samples { at }

// Whether a household with these lines is excused from a search of 24 hours. It keeps UTC.
fn is_excused_with(lines: Str, from: Str) -> Bool {
  family = family_file.parse(
    "household a\nclock UTC+00:00\n{lines}\nhousehold b\nclock UTC+00:00\nhours daily 00-24 0"
  )
  is_excused(family[0], Search { from: at(from), days: 1 })
}

test "a household is only excused if it's away for a minute of the search" {
  lines = "hours daily 00-24 impossible\naway 2027-01-10"
  expect not is_excused_with(lines, "2027-01-09 00:00")
  expect is_excused_with(lines, "2027-01-09 00:01")
  expect is_excused_with(lines, "2027-01-10 23:59")
  expect not is_excused_with(lines, "2027-01-11 00:00")
}

test "a household isn't excused if it could come at the search's first or last minute" {
  lines = "hours daily 00-24 0\naway 2027-01-10"
  expect not is_excused_with(lines, "2027-01-09 23:00")
  expect is_excused_with(lines, "2027-01-09 23:01")
  expect is_excused_with(lines, "2027-01-10 00:00")
  expect not is_excused_with(lines, "2027-01-10 00:01")
}

test "a household isn't excused if it could come at a time that's on nobody's hour" {
  // Its clocks jump from 08:30 to 09:10, and from 09:40 back to 09:30, so only 08:30 UTC works.
  lines = "change 2027-01-09 08:30 UTC+00:40\nchange 2027-01-09 09:40 UTC+00:30"
  expect not is_excused_with("{lines}\nhours daily 09-10 0\naway 2027-01-10", "2027-01-09 08:00")
}
