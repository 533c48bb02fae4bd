// What `hours` shows.
import server/scenarios { run_command }
import /src/clocks
import /src/main { failure, plan_next_week, with_example, with_family }

with scenarios

test "hours shows local times and points across a clock change" {
  with_example(() => {
    lines = run_command("hours 2027-03-27").stdout.lines().map(line => "{line}")
    expect lines.size == 27
    expect lines[2] == "UTC    Beirut       Montreal     São Paulo    Sydney"
    expect lines[24] == "21:00  Sat 23:00 -  Sat 17:00 0  Sat 18:00 0  Sun 08:00 0"
    expect lines[25] == "22:00  Sun 01:00 -  Sat 18:00 0  Sat 19:00 0  Sun 09:00 0"
  })
}

test "hours shows dated ratings and trips, on a night when the clocks go back" {
  text = """
    household Beirut
    clock UTC+03:00
    change 2027-10-31 00:00 UTC+02:00
    hours daily 07-23 0
    on 2027-10-28..2027-10-29 22-05 4
    on 2027-10-30 23-01 2
    on 2027-10-30 12-14 impossible
    household Adelaide
    clock UTC+10:30
    away 2027-10-31..9000-01-01
    hours daily 00-24 1
    on 2027-10-30 18-03 0
    """
  with_family(text, () => {
    expect run_command("hours 2027-10-30").stdout == """
      Local times and points on Saturday 30 October 2027 (UTC). A dash means impossible.

      UTC    Beirut       Adelaide
      00:00  Sat 03:00 4  Sat 10:30 1
      01:00  Sat 04:00 4  Sat 11:30 1
      02:00  Sat 05:00 -  Sat 12:30 1
      03:00  Sat 06:00 -  Sat 13:30 1
      04:00  Sat 07:00 0  Sat 14:30 1
      05:00  Sat 08:00 0  Sat 15:30 1
      06:00  Sat 09:00 0  Sat 16:30 1
      07:00  Sat 10:00 0  Sat 17:30 1
      08:00  Sat 11:00 0  Sat 18:30 0
      09:00  Sat 12:00 -  Sat 19:30 0
      10:00  Sat 13:00 -  Sat 20:30 0
      11:00  Sat 14:00 0  Sat 21:30 0
      12:00  Sat 15:00 0  Sat 22:30 0
      13:00  Sat 16:00 0  Sat 23:30 -
      14:00  Sat 17:00 0  Sun 00:30 -
      15:00  Sat 18:00 0  Sun 01:30 -
      16:00  Sat 19:00 0  Sun 02:30 -
      17:00  Sat 20:00 0  Sun 03:30 -
      18:00  Sat 21:00 0  Sun 04:30 -
      19:00  Sat 22:00 0  Sun 05:30 -
      20:00  Sat 23:00 2  Sun 06:30 -
      21:00  Sat 23:00 2  Sun 07:30 -
      22:00  Sun 00:00 2  Sun 08:30 -
      23:00  Sun 01:00 -  Sun 09:30 -

      """
  })
}

test "hours doesn't guess at local times past the end of a clock table" {
  with_example(() => {
    expect run_command("hours 2028-07-01")
      == failure(1, "Beirut's table of clock changes has to reach Sunday 2 July 2028")
    expect run_command("hours 2028-03-11").exit_code == 0
  })
}

test "hours misses a lone free hour that's off the UTC hour, and plan finds it" {
  text = """
    household Beirut
    clock UTC+02:00
    hours daily 09-10 2
    hours daily 10-11 0
    household Delhi
    clock UTC+05:30
    hours daily 13-14 0
    """
  with_family(text, () => {
    shown = run_command("hours 2027-01-09").stdout
    expect shown.lines().count(line => line.ends_with(":30 -")) == 24
    expect run_command(plan_next_week).stdout == """
      You're invited to family call 1, for an hour from 2027-01-09 07:30 UTC.
        Beirut  Saturday 9 January 2027  09:30 (UTC+02:00)  2 points
        Delhi   Saturday 9 January 2027  13:00 (UTC+05:30)  0 points

      """
  })
}
