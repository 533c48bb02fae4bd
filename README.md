# Taking Turns Waking Early

`turns` chooses the next family call across distant time zones. It prints an invitation in each household's local time, records who came, and remembers who took the awkward hours and who hasn't spoken with whom.

## Using it
Build it, and start from the example family in Beirut, Montreal, São Paulo and Sydney:

    stet build -o tmp/turns
    cp family.example.txt family.txt

Plan a call, and afterward say who came. `--now` pretends that it's another time, so that you can try this without waiting for the call. Leave it out in real use.

    $ tmp/turns plan --now 2027-01-07T08:00:00Z
    You're invited to family call 1, for an hour from 2027-01-09 12:00 UTC.
      Beirut     Saturday 9 January 2027  14:00 (UTC+02:00)  0 points
      Montreal   Saturday 9 January 2027  07:00 (UTC-05:00)  2 points
      São Paulo  Saturday 9 January 2027  09:00 (UTC-03:00)  0 points
      Sydney     Saturday 9 January 2027  23:00 (UTC+11:00)  2 points

    $ tmp/turns record 1 Beirut Montreal Sydney --now 2027-01-09T13:00:00Z
    Call 1, at 2027-01-09 12:00 UTC, is recorded.
      Beirut     came         0 points
      Montreal   came         2 points
      Sydney     came         2 points
      São Paulo  didn't come  not charged

Montreal woke early, so next week it's Beirut's turn to stay up:

    $ tmp/turns plan --now 2027-01-14T08:00:00Z
    You're invited to family call 2, for an hour from 2027-01-16 20:00 UTC.
      Beirut     Saturday 16 January 2027  22:00 (UTC+02:00)  2 points
      Montreal   Saturday 16 January 2027  15:00 (UTC-05:00)  0 points
      São Paulo  Saturday 16 January 2027  17:00 (UTC-03:00)  0 points
      Sydney     Sunday 17 January 2027    07:00 (UTC+11:00)  2 points

No weekday hour suits all four, so this gives two linked calls:

    tmp/turns cancel 2
    tmp/turns plan --from 2027-01-19 --days 3 --now 2027-01-14T08:00:00Z

| Command | What it does |
|-|-|
| `plan [--from DATE] [--days N]` | Chooses the next call, saves it and prints its invitation. It looks at 7 days, beginning 24 hours from now. A date is a day in UTC. |
| `invite` | Prints the invitation again. |
| `record CALL HOUSEHOLD...` | Records who came. Quote a name that has a space. To change what was recorded, add `--correct`. |
| `cancel CALL` | Records that a call is off, or that nobody came. |
| `status` | Shows each household's points, and when each pair last spoke. |
| `hours DATE` | Shows what each hour of a day would cost each household. |

The family is read from family.txt, or `--family FILE`. The record is kept in calls.json, or `--calls FILE`. The exit code is 1 if a request is refused, 2 for a bad option or file, and 3 if the record can't be updated or the output is lost.

## The family file
    household Beirut                    # the lines below are about this household
    clock UTC+02:00                     # its offset before its first change
    change 2027-03-28 00:00 UTC+03:00   # when its clocks reach this time, they move to this offset
    change 2027-10-31 00:00 UTC+02:00
    through 2028-03-25                  # optional: the changes are complete up to this day
    hours daily   23-07 impossible
    hours mon-fri 07-09 2               # the points that a call costs it then
    hours sat,sun 09-23 0

Hours are local, and `07-09` ends at 09:00. A range such as `23-07` runs into the next day. An hour that isn't rated is impossible, and rating one twice is an error.

## How the time is chosen
A call lasts an hour, and starts on the hour for at least one household. Every household that can make it is invited.

If any hour suits everyone, there's one call. Otherwise there are two, which reach everyone between them, have a household in common and start within 24 hours of each other. Among those, it prefers, in this order:
1. Bringing together the pairs that have gone longest without speaking, starting with those that never have.
2. The lowest total of points.
3. The fewest points for the household that has borne the most, then for the next, and so on.
4. The earliest time.

## What's proved, and what isn't
**Proved** of the plan that's chosen, for any family and record:
- Nobody is invited for even a minute that they rated impossible, and a call costs a household the worst rating that it touches. The offset used is that of the household's latest clock change. Reading the family file, and finding the weekday and hour from that offset, are only tested.
- A single call invites everyone, and there is one whenever an hour suits everyone. Two linked calls reach everyone, have a household in common, don't overlap and start within 24 hours. Which times count as on the hour, and that two calls are found whenever they exist, are only tested.
- No other hour that suits everyone has a lower total than the single call. If one household has borne more than all the rest, no hour with the same total costs it less. The other preferences, and all four for linked calls, are only tested.

**Proved** of the record:
- A household's total counts each call that it attended once, and no other call. Being invited costs nothing.
- Recording a call marks just the named households as having come, and charges each invited one the points that were saved with its invitation. It changes no other call, and changes a settled call only as a correction. A refusal changes nothing.
- The time at which two households last spoke is that of the latest call that both attended.

**Checked on every run:** before an invitation is printed, each of its households is checked again against the family file.

**Only tested:** the whole order of preferences, against a slow model on 400 generated families; passing a plan into the record; matching names; the printed dates, times and text; and that the record survives a kill, a power cut, a failing disk and two commands at once. A search of 366 days, for 20 households with 5,000 past calls, takes about 4 seconds.
