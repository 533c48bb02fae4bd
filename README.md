# Taking Turns Waking Early

When a family is spread over distant time zones, every call is awkward for someone. `turns` is a command that chooses the time of the next call, so that the same people don't always wake early or stay up late. It prints an invitation in each household's local time, and records who came.

Each household rates its hours in *points*, which say how much trouble a call would be for it then. An easy hour might be 0 points, and a painful one 3. An hour can also be impossible, and nobody is ever invited for one of those. A household is charged a call's points only if it comes, and the sum of its charges is what it has *borne*. `turns` looks for the time with the fewest points in all, and among equal times it spares the household that has borne the most.

## Trying it
The example family lives in Beirut, Montreal, São Paulo and Sydney. These commands keep its pretend calls in tmp/demo.json, so they don't touch your own record. `--now` pretends that it's another time, so that you needn't wait for a call.

Build the program, clear any earlier try, and plan a call:

    $ stet build -o tmp/turns
    $ rm -f tmp/demo.json
    $ tmp/turns plan --family family.example.txt --calls tmp/demo.json --now 2027-01-07T08:00:00Z
    You're invited to family call 1, for an hour from 2027-01-09 12:00 UTC.
      Beirut     Saturday 9 January 2027  14:00 (UTC+02:00)  0 points
      Montreal   Saturday 9 January 2027  07:00 (UTC-05:00)  2 points
      São Paulo  Saturday 9 January 2027  09:00 (UTC-03:00)  0 points
      Sydney     Saturday 9 January 2027  23:00 (UTC+11:00)  2 points

After the call, say who came:

    $ tmp/turns record 1 Beirut Montreal Sydney --family family.example.txt --calls tmp/demo.json --now 2027-01-09T13:00:00Z
    Call 1, at 2027-01-09 12:00 UTC, is recorded.
      Beirut     came         0 points
      Montreal   came         2 points
      Sydney     came         2 points
      São Paulo  didn't come  not charged

Montreal woke early, so next week it's Beirut's turn to stay up:

    $ tmp/turns plan --family family.example.txt --calls tmp/demo.json --now 2027-01-14T08:00:00Z
    You're invited to family call 2, for an hour from 2027-01-16 20:00 UTC.
      Beirut     Saturday 16 January 2027  22:00 (UTC+02:00)  2 points
      Montreal   Saturday 16 January 2027  15:00 (UTC-05:00)  0 points
      São Paulo  Saturday 16 January 2027  17:00 (UTC-03:00)  0 points
      Sydney     Sunday 17 January 2027    07:00 (UTC+11:00)  2 points

Suppose that the weekend won't do after all. No weekday hour suits all four, so a search from Tuesday to Thursday gives two *linked* calls, with someone on both:

    $ tmp/turns cancel 2 --family family.example.txt --calls tmp/demo.json
    Call 2 is canceled, and nobody is charged.

    $ tmp/turns plan --from 2027-01-19 --days 3 --family family.example.txt --calls tmp/demo.json --now 2027-01-14T08:00:00Z
    No single hour works for everyone, so there are two linked calls.
    On both, to carry the news: São Paulo, Sydney.

    You're invited to family call 3, for an hour from 2027-01-19 00:00 UTC.
      Montreal   Monday 18 January 2027   19:00 (UTC-05:00)  0 points
      São Paulo  Monday 18 January 2027   21:00 (UTC-03:00)  0 points
      Sydney     Tuesday 19 January 2027  11:00 (UTC+11:00)  0 points

    You're invited to family call 4, for an hour from 2027-01-19 10:00 UTC.
      Beirut     Tuesday 19 January 2027  12:00 (UTC+02:00)  0 points
      São Paulo  Tuesday 19 January 2027  07:00 (UTC-03:00)  1 point
      Sydney     Tuesday 19 January 2027  21:00 (UTC+11:00)  0 points

## Using it for your family
Copy family.example.txt to family.txt, and describe your own households in it. Then run `tmp/turns plan` before each call, and `tmp/turns record` after it, without `--family`, `--calls` or `--now`.

| Command | What it does |
|-|-|
| `plan [--from DATE] [--days N] [--extra N]` | Chooses the next call, saves it and prints its invitation. By default it searches 7 days, beginning 24 hours from now. A date is a day in UTC. It refuses while an earlier call is *open*, which means neither recorded nor canceled. |
| `invite` | Prints the invitation again, with the same guests and points. If the family file no longer lets a guest come, it refuses. Then cancel and plan again, as you would to include a household that has joined or come home. |
| `record CALL HOUSEHOLD...` | Records who came, once the call has started. Quote a name that has a space. Saying the same again changes nothing, and to change what was recorded, add `--correct`. |
| `cancel CALL` | Records that a call is off, or that nobody came. Each of two linked calls is recorded or canceled by itself. If the other is still open, `cancel` names the households that it leaves out. |
| `status` | Shows each household's points, when each pair were last on the same call, and which calls are open. |
| `hours DATE` | Shows what each hour of a day would cost each household. It lists only whole UTC hours, so a lone free hour at UTC+05:30 doesn't show there, though `plan` finds it. |

The family is read from family.txt, or `--family FILE`. The record is kept in calls.json, or `--calls FILE`. A missing record counts as an empty one, and a damaged one is reported and never overwritten. The exit code is 1 if a request is refused, 2 for a bad option or file, and 3 if the record can't be updated or the output is lost.

## The family file
The file has a part like this for each household, and needs at least two:

    household Beirut                    # the lines below are about this household
    clock UTC+02:00                     # its offset before its first change
    change 2027-03-28 00:00 UTC+03:00   # when its clocks reach this time, they move to this offset
    change 2027-10-31 00:00 UTC+02:00
    through 2028-03-25                  # optional: the changes are complete up to this day
    hours daily   23-07 impossible
    hours mon-fri 07-09 2               # the points that a call costs it then
    hours sat,sun 09-23 0
    on 2027-01-09 07-12 impossible      # optional: a date's hours, in place of the weekly rating
    on 2027-07-01..2027-08-31 09-17 0   # a range includes both ends
    away 2027-02-10..2027-02-24         # optional: every hour of these dates is impossible

Hours are local, and `07-09` ends at 09:00. A range such as `23-07` runs into the next day. A rating is a whole number from 0 to 1,000,000, or `impossible`. An hour that isn't rated is impossible, and rating one in two `hours` lines is an error.

`turns` knows only the clock changes that you list. If a household has a `through` line, `plan`, `invite` and `hours` refuse to give it a time past that day. `plan` refuses even if the household is away.

`on` and `away` take one date or a range, by the household's own clock. An `on` line's `22-02` runs into the next day, even after the last date. These lines may come in any order, overlap, and name dates that are past or beyond `through`. Where several `on` lines cover an hour, the worst rating counts, and `away` overrules them all. A household still needs its `hours` lines.

An `on` line replaces the weekly rating of every hour that it names, even an impossible one. So `on DATE 00-24 1` frees that date's night too. To mark a busy day, name only its waking hours.

Names match in either case, except for Turkish dotted and dotless i: AYDIN isn't Aydın. Accents count, so Montréal isn't Montreal.

A line ends with a newline, with or without Windows' carriage return. An editor may also start a new line at a lone carriage return, a vertical tab, a form feed, U+0085, U+2028 or U+2029. So the file is refused, with the line's number, if anything but white space follows one of those before the next newline.

## How the time is chosen
A call lasts an hour, and starts on the hour for at least one household. Every household that can make it is invited.

If any hour suits everyone, there's one call. Otherwise there are two, which reach everyone between them, have a household in common and start within 24 hours of each other. Among those, it prefers, in this order:
1. Bringing together the pairs that have gone longest without speaking, starting with those that never have.
2. The lowest total of points.
3. The fewest points for the household that has borne the most, then for the next, and so on.
4. The earliest time.

Households that have borne the same are spared as a group, by the sum of their points, so the order of the family file doesn't matter.

### Paying more to take turns
Past points only break ties, so the cheapest hour can fall on the same household every week. In June, that's Sydney:

    $ rm -f tmp/demo.json
    $ tmp/turns plan --family family.example.txt --calls tmp/demo.json --now 2027-06-03T08:00:00Z
    You're invited to family call 1, for an hour from 2027-06-05 12:00 UTC.
      Beirut     Saturday 5 June 2027  15:00 (UTC+03:00)  0 points
      Montreal   Saturday 5 June 2027  08:00 (UTC-04:00)  0 points
      São Paulo  Saturday 5 June 2027  09:00 (UTC-03:00)  0 points
      Sydney     Saturday 5 June 2027  22:00 (UTC+10:00)  1 point

The next call would be at 12:00 UTC again. For two more points, it's an hour earlier, and Sydney has a week off:

    $ tmp/turns record 1 Beirut Montreal Sydney --family family.example.txt --calls tmp/demo.json --now 2027-06-05T13:00:00Z > /dev/null
    $ tmp/turns plan --extra 2 --family family.example.txt --calls tmp/demo.json --now 2027-06-10T08:00:00Z
    You're invited to family call 2, for an hour from 2027-06-12 11:00 UTC.
      Beirut     Saturday 12 June 2027  14:00 (UTC+03:00)  0 points
      Montreal   Saturday 12 June 2027  07:00 (UTC-04:00)  2 points
      São Paulo  Saturday 12 June 2027  08:00 (UTC-03:00)  1 point
      Sydney     Saturday 12 June 2027  21:00 (UTC+10:00)  0 points

`--extra N` loosens the second preference: any total will do that's at most N above that of the usual plan, which is the one without the option. The third and fourth then decide. It doesn't change whether there's one call or two. Two linked calls share one allowance, and bringing pairs together still comes first.

N is a whole number from 0 to 1,000,000. It's 0 by default, and isn't remembered for the next plan. Each household is still charged its own rating, and nobody is charged for the allowance.

### When a household is away
`plan` excuses a household if it's away for at least one minute of the search, and couldn't come to a call starting at any minute of it. Impossible hours alone never excuse anyone. The plan is chosen as if the excused weren't in the family, and its invitation ends by naming them:

    Away, so not invited: Sydney, Kathmandu.

They keep their points, and the times when they last spoke. One that comes anyway is recorded as an uninvited guest. If fewer than two households remain, `plan` refuses.

If no call can reach those who remain, the refusal says who may be in the way:

    turns: no call can reach everyone in the 7 days from 2027-01-08 08:00 UTC; partly away: Sydney; no possible hour: Montreal; see `turns hours DATE`

"Partly away" means away for at least one minute of the search, and "no possible hour" means unable to come to a call starting at any minute of it. A part that would name nobody is left out.

### When a household is respelled or removed
The record knows a household by its name. Change Montreal to Montréal, and it starts again with no points and no past calls. Nothing can tell that from a household that has left, so `plan` goes ahead, and warns on standard error:

    turns: montreal is in the record, but not in the family file

It only warns of a household that came to one of the ten calls before the plan, counting canceled ones. After that the warning stops, though `status` still lists the old name and its points.

To get the points back, cancel any call that was planned without them, do one of these, and plan again:
- Put the old spelling back in the family file. Any points that were charged under the new one stay under that.
- Keep the new spelling, and replace the old one everywhere in calls.json, after making a copy. Names there are in lower case, so `"montreal"` becomes `"montréal"`. This adds up the points of both spellings. If one `came` list has both, delete one of the two.

## What a household is charged
An invited household that comes is charged the points on its invitation, even if its ratings have changed since. One that comes uninvited is charged what the call costs it by the family file, or its worst weekly rating if the time is impossible for it or it's away.

Two calls that start less than an hour apart, as when one is canceled and planned again, count as one. A household can be recorded on either, but not on both.

## What's proved, and what's only tested
These rules about what a command decides are proved for every family and every record:

- **Local times are right.** A household's time follows its listed clock changes to the minute. A call costs it the worst rating that the call touches, by its `hours`, `on` and `away` lines.
- **Nobody is invited when they can't come.** `plan` invites just the households that can make the whole call, with the points that it costs them, and never for a time in the past. `invite` refuses just when no call is open, a guest can no longer come, or the call is past a guest's `through` day.
- **Nobody is left out.** A plan reaches everyone but the excused, who are just those [described above](#when-a-household-is-away), and their names are saved with it. It has one call whenever a time that's on the hour for one of them suits them all, and otherwise two linked calls.
- **The plan is the best one.** No other in the search with as many calls is better by the [four preferences](#how-the-time-is-chosen). With `--extra N`, it costs at most N more points than the usual plan, and all totals up to that count as equal. If one household has borne more than all the others, a larger allowance never gives it more points.
- **`plan` refuses only when it has to.** It does so just when a call is open, the first day is over or too far off, the search passes a `through` day, too many are away, or no plan can reach everyone. A refusal changes nothing.
- **Points are charged once, and only for calls attended.** Recording a call marks just those who are named, charges them [as described](#what-a-household-is-charged), and changes no other call. Nobody is added to two calls that overlap. Two households last spoke at the latest call that both attended.
- **What's saved reads back the same.** Only `plan`, `record` and `cancel` write, and each prints its answer only after its one save has succeeded.

The proofs take the family file's word. If a clock change is missing from it, local times will be wrong, and a call may fall in an impossible hour. They know a household only by its name, and they don't rule out a crash or running out of memory. `stet prove --list-claims` prints every claim in full.

These jobs are only tested:

- Reading the family file and the options is tested, as is which names match. The ranges of their numbers, and the form of the record, are checked on every run.
- All printed text is tested, including the guests, local times and points in an invitation. Finding the households for `plan`'s warnings and refusals is proved, but printing their names is only tested, and so is whom `cancel` names.
- Saving is tested. The changed record is the one that's saved, older records still open, and a damaged one is left alone. The record survives a kill, a power cut, a failing disk and two commands at once.

The tests also compare what every command prints and saves with a slow, separate model, for 1,400 generated families. A search of 366 days, for 20 households with 5,000 past calls, takes a few seconds, and twice as long with `--extra`. Hundreds of `on` and `away` lines hardly slow it.

## Changing the program
Run `stet test` as you work, and `stet prove --thorough` and `stet test --thorough --scripts` before you finish. NOTES.md has the rules that must always hold, and the finer ones that this page leaves out.

| Where | What's there |
|-|-|
| src/main.stet | It reads the options and files, saves the record and prints. |
| src/commands.stet, reports.stet | They say what each command does, and word its answer. |
| src/family_file.stet, households.stet, calendars.stet, timelines.stet, clocks.stet | They read the family, and work out what a time costs a household. |
| src/records.stet, pairs.stet | They keep the calls, and tell who has borne what and who hasn't spoken. |
| src/searches.stet, excuses.stet, timetable.stet | They say when to look, who's excused and which times there are. |
| src/planner.stet, scores.stet, priorities.stet | They choose the best of those times. |
| src/preferences.stet, proofs/ | They define "best" for the claims, and help to prove them. |
| src/scenes/, src/model/ | They test the whole command, by example and against the slow model. |
| test/ | Its scripts run the built program, on the largest inputs and on this page's examples. |
