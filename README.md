# Taking Turns Waking Early

`turns` chooses the next family call across distant time zones. It prints an invitation in each household's local time, records who came, and remembers who took the awkward hours and who hasn't spoken with whom.

## Using it
Build it, and start from the example family in Beirut, Montreal, São Paulo and Sydney:

    stet build -o tmp/turns
    cp family.example.txt family.txt

Plan a call, and afterward say who came. `--now` pretends that it's another time, so that you can try this without waiting for the call. Leave it out in real use.

    $ tmp/turns plan --now 2027-01-07T08:00:00Z
    You're invited to family call 1, for an hour from 2027-01-09 12:00 UTC.
      Beirut     Saturday 9 January 2027  14:00 (UTC+02:00)  0 points
      Montreal   Saturday 9 January 2027  07:00 (UTC-05:00)  2 points
      São Paulo  Saturday 9 January 2027  09:00 (UTC-03:00)  0 points
      Sydney     Saturday 9 January 2027  23:00 (UTC+11:00)  2 points

    $ tmp/turns record 1 Beirut Montreal Sydney --now 2027-01-09T13:00:00Z
    Call 1, at 2027-01-09 12:00 UTC, is recorded.
      Beirut     came         0 points
      Montreal   came         2 points
      Sydney     came         2 points
      São Paulo  didn't come  not charged

Montreal woke early, so next week it's Beirut's turn to stay up:

    $ tmp/turns plan --now 2027-01-14T08:00:00Z
    You're invited to family call 2, for an hour from 2027-01-16 20:00 UTC.
      Beirut     Saturday 16 January 2027  22:00 (UTC+02:00)  2 points
      Montreal   Saturday 16 January 2027  15:00 (UTC-05:00)  0 points
      São Paulo  Saturday 16 January 2027  17:00 (UTC-03:00)  0 points
      Sydney     Sunday 17 January 2027    07:00 (UTC+11:00)  2 points

No weekday hour suits all four, so this gives two linked calls:

    tmp/turns cancel 2
    tmp/turns plan --from 2027-01-19 --days 3 --now 2027-01-14T08:00:00Z

| Command | What it does |
|-|-|
| `plan [--from DATE] [--days N] [--extra N]` | Chooses the next call, saves it and prints its invitation. It looks at 7 days, beginning 24 hours from now. A date is a day in UTC. With `--extra`, it may [pay up to N more points](#paying-more-to-take-turns) to spare those who have borne the most. |
| `invite` | Prints the invitation again. It never adds a household that has joined or come home since the plan. To include one, cancel and plan again. |
| `record CALL HOUSEHOLD...` | Records who came. Quote a name that has a space. To change what was recorded, add `--correct`. |
| `cancel CALL` | Records that a call is off, or that nobody came. If that closes one of two linked calls while the other is open, it names the households that the other leaves out. |
| `status` | Shows each household's points, and when each pair last spoke. |
| `hours DATE` | Shows what each hour of a day would cost each household. |

The family is read from family.txt, or `--family FILE`. The record is kept in calls.json, or `--calls FILE`. The exit code is 1 if a request is refused, 2 for a bad option or file, and 3 if the record can't be updated or the output is lost.

## The family file
    household Beirut                    # the lines below are about this household
    clock UTC+02:00                     # its offset before its first change
    change 2027-03-28 00:00 UTC+03:00   # when its clocks reach this time, they move to this offset
    change 2027-10-31 00:00 UTC+02:00
    through 2028-03-25                  # optional: the changes are complete up to this day
    hours daily   23-07 impossible
    hours mon-fri 07-09 2               # the points that a call costs it then
    hours sat,sun 09-23 0
    on 2027-01-09 07-12 impossible      # optional: a date's hours, in place of the weekly rating
    on 2027-07-01..2027-08-31 09-17 0   # a range includes both ends
    away 2027-02-10..2027-02-24         # optional: every hour of these dates is impossible

A line ends with a newline, with or without Windows' carriage return. An editor may also start a new line at a lone carriage return, a vertical tab, a form feed, U+0085, U+2028 or U+2029. So the file is refused, with the line's number, if anything but white space follows one of those before the next newline.

Hours are local, and `07-09` ends at 09:00. A range such as `23-07` runs into the next day. An hour that isn't rated is impossible, and rating one in two `hours` lines is an error.

`on` and `away` take one date or a range, by the household's own clock. An `on` line can also free an hour that's usually impossible, and its `22-02` runs into the next day, even after the last date. These lines may come in any order, overlap, and name dates that are past or beyond `through`. Where several `on` lines cover an hour, the worst rating counts, and `away` overrules them all. A household still needs its `hours` lines.

## How the time is chosen
A call lasts an hour, and starts on the hour for at least one household. Every household that can make it is invited.

If any hour suits everyone, there's one call. Otherwise there are two, which reach everyone between them, have a household in common and start within 24 hours of each other. Among those, it prefers, in this order:
1. Bringing together the pairs that have gone longest without speaking, starting with those that never have.
2. The lowest total of points.
3. The fewest points for the household that has borne the most, then for the next, and so on.
4. The earliest time.

### Paying more to take turns
Past points only break ties, so the cheapest hour can fall on the same household every week. In June, that's Sydney:

    $ tmp/turns plan --calls tmp/june.json --now 2027-06-03T08:00:00Z
    You're invited to family call 1, for an hour from 2027-06-05 12:00 UTC.
      Beirut     Saturday 5 June 2027  15:00 (UTC+03:00)  0 points
      Montreal   Saturday 5 June 2027  08:00 (UTC-04:00)  0 points
      São Paulo  Saturday 5 June 2027  09:00 (UTC-03:00)  0 points
      Sydney     Saturday 5 June 2027  22:00 (UTC+10:00)  1 point

The next call would be at 12:00 UTC again. For two more points, it's an hour earlier, and Sydney has a week off:

    $ tmp/turns record 1 Beirut Montreal Sydney --calls tmp/june.json --now 2027-06-05T13:00:00Z > /dev/null
    $ tmp/turns plan --extra 2 --calls tmp/june.json --now 2027-06-10T08:00:00Z
    You're invited to family call 2, for an hour from 2027-06-12 11:00 UTC.
      Beirut     Saturday 12 June 2027  14:00 (UTC+03:00)  0 points
      Montreal   Saturday 12 June 2027  07:00 (UTC-04:00)  2 points
      São Paulo  Saturday 12 June 2027  08:00 (UTC-03:00)  1 point
      Sydney     Saturday 12 June 2027  21:00 (UTC+10:00)  0 points

`--extra N` loosens the second preference: any total will do that's at most N above that of the usual plan, which is the one without the option. The third and fourth then decide. It doesn't change whether there's one call or two. Two linked calls share one allowance, and bringing pairs together still comes first.

N is a whole number from 0 to 1,000,000. It's 0 by default, and isn't remembered for the next plan. Each household is still charged its own rating, and nobody is charged for the allowance.

### When a household is away
`plan` excuses a household if it's away for at least one minute of the search, and couldn't come to a call starting at any minute of it. Impossible hours alone never excuse anyone. The plan is chosen as if the excused weren't in the family, and its invitation ends by naming them:

    Away, so not invited: Sydney, Kathmandu.

They keep their points, and the times when they last spoke. One that comes anyway is recorded as an uninvited guest. If fewer than two households remain, `plan` refuses.

If no call can reach those who remain, the refusal says who may be in the way:

    turns: no call can reach everyone in the 7 days from 2027-01-08 08:00 UTC; partly away: Sydney; no possible hour: Montreal; see `turns hours DATE`

"Partly away" means away for at least one minute of the search, and "no possible hour" means unable to come to a call starting at any minute of it. A part that would name nobody is left out.

### When a household is respelled or removed
The record knows a household by its name, whatever its case. Change Montreal to Montréal, and it starts again with no points and no past calls. Nothing can tell that from a household that has left, so `plan` goes ahead, and warns on standard error:

    turns: montreal is in the record, but not in the family file

It only warns of a household that came to one of the ten calls before the plan, counting canceled ones. After that the warning stops, though `status` still lists the old name and its points.

To get the points back, cancel any call that was planned without them, do one of these, and plan again:
- Put the old spelling back in the family file. Any points that were charged under the new one stay under that.
- Keep the new spelling, and replace the old one everywhere in calls.json, after making a copy. Names there are in lower case, so `"montreal"` becomes `"montréal"`. This adds up the points of both spellings. If one `came` list has both, delete one of the two.

## What's proved, and what isn't
The proofs cover any family and any record. They have these limits:
- They cover what a command decides. Reading the files and options, saving the result and printing it are only tested, except where this section says otherwise.
- They take the family file's word, as it stands when the command runs. If a clock change is missing from it, local times will be wrong, and a call may fall in an impossible hour.
- They know a household by its name. One that's renamed, even by an accent, starts again with no points and no past calls.
- They don't rule out a crash or running out of memory.

**Proved** of local time:
- A clock change takes effect at the minute when the old clocks would have shown its time, and changes nothing earlier. The offset at any minute is that of the latest change.
- A minute is rated by the date and hour that the household's clocks then show. It's impossible on an `away` date. Otherwise it has the worst rating of the `on` lines that cover it, or the weekly one if none does. A call costs the worst rating that it touches.

**Proved** of the calls that `plan` adds to the record:
- Nobody is invited for even a minute when they're away, or that's impossible for them on that date. Every household that can come is invited, with the points that the call costs it, and nobody else is.
- A household is excused just when it's away for some of the search, and couldn't come to a call at any time in it. Each new call is saved with just those households' names, in the file's order. Without `away` lines, nobody is excused.
- The new calls are open, and the earlier ones are unchanged.

**Proved** of the times that `plan` chooses, for the households that aren't excused:
- There's one call for everyone, or two that reach everyone, have a household in common, don't overlap and start within 24 hours. Each starts in the days that were searched, never in the past, and on the hour for at least one household.
- If a time that's on the hour for someone suits everyone, there's one call. Otherwise there are two, whenever two such times can be linked.
- No plan with the same number of calls is better by the [four preferences](#how-the-time-is-chosen). With `--extra`, all totals within the allowance count as equal. Households that have borne the same are spared as a group, by the sum of their points.
- Linked calls only leave a pair apart if joining it is impossible, or would part a pair that has gone at least as long without speaking. `--extra` doesn't change that.
- With `--extra 0`, it's the usual plan. With `--extra N`, it has as many calls as the usual plan, and costs at most N more points over all of them.
- If one household has borne more than all the others, `--extra` never gives it more points than the usual plan would, or than a smaller allowance would.

**Proved** of `plan`'s refusals: they leave the record unchanged, and happen just when one of these is true:
- A call is still open.
- The `--from` day is over, or the search would begin after the year 9997.
- A call at some minute of the search would run past a household's `through` day, even an excused one's.
- Fewer than two households remain once some are excused.
- Neither one call nor two linked calls can reach them all.

**Proved** of the households that `plan` points out, though that it prints their names is only tested:
- One counts as missing just when it came to one of the last ten calls, and isn't in the family file.
- One counts as partly away, or as having no possible hour, just when it's [as described](#when-a-household-is-away).

**Proved** of `invite`: it refuses just when no call is open, or when the family file no longer lets one of an open call's guests come, or the call runs past a guest's `through` day.

**Proved** of `hours`: it refuses just when some of the day is past a household's `through` day.

**Proved** of attendance and points:
- A household's total counts each call that it attended once, and no other call. Being invited costs nothing.
- Recording a call marks just the named households as having come. An invited one is charged the points that were saved with its invitation. An uninvited one is charged what the call costs it by the family file, or its worst weekly rating if that time is impossible. A correction that still names it keeps that charge.
- A household is never added to a call if it's recorded on another that starts less than 60 minutes before or after it. So a call that's canceled and planned again for a time that overlaps isn't charged under both numbers. A record that already has both keeps them until it's corrected.
- Attendance is never recorded before the call starts. An open call can always be canceled. Once it has started, it can be recorded for any known households that are on it already, or on no call that overlaps it.
- Recording changes no other call, and changes a settled call only as a correction. Saying the same again succeeds and changes nothing. A refusal changes nothing.
- The time at which two households last spoke is that of the latest call that both attended.

**Proved** of the files:
- A family that's accepted has at least two households, and no two have names that match.
- The text that's made from a record reads back as the same record.
- Only `plan`, `record` and `cancel` write, and each saves at most once. They only print their answer after the save has succeeded.

**Checked on every run:** the family file's ranges, and that a saved record has the right form, with points that are whole numbers in range.

**Only tested:**
- Reading the clocks, hours, ratings and dates from the family file, that no comment hides a line of it, and which names match.
- Which values of `--extra` are refused, and that each command gets the right options, saved record and current time.
- All printed text, including an invitation's guests, local times and points, its line that names the excused, and whom `cancel` names as left out.
- That a record from before `away` lines still opens, and that a plan which excuses nobody is saved in the same form.
- That the changed record is the one that's saved, and that a damaged one is left alone.
- That the record survives a kill, a power cut, a failing disk and two commands at once.

A slow model, with its own calendar, checks what the whole command prints and saves for 1,400 generated families. Of those, 750 have `on` and `away` lines, 300 use `--extra`, and 200 rename households. They have zones on both sides of UTC and off the hour, ratings that vary by weekday, clocks that go forward and back, and searches of up to three days. They cancel calls and plan them again, and change their ratings between planning and recording. A search of 366 days, for 20 households with 5,000 past calls, takes about 4 seconds, and twice as long with `--extra`, which searches twice. Giving each household 900 `on` and `away` lines, some of them centuries long, adds less than a tenth of a second.
