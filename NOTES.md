# Notes

## Open questions about the spec
None.

## Rules that must always hold
1. Nobody is invited to a call if any minute of it falls when they're away, or in an hour that's impossible for them on that date, by their own clock.
2. An invitation gives the day and time that the household's own clocks will show. No command gives a household's local time past its `through` day.
3. A household is left out of a plan only if it's away for some of the search and couldn't have come to a call at any minute of it, and the invitation then names it. For all the others, there's one call whenever an hour suits them all, and otherwise two linked calls that reach them between them.
4. Points are whole numbers. Nobody is charged twice for a call, newly charged for two calls that overlap, or charged for a call that they didn't attend.
5. Among otherwise equal times, the household that has borne the most is spared.
6. When the family has to split, the households that have gone longest without speaking are brought together first, whatever `--extra` allows.
7. With `--extra N`, a plan never costs the family more than N points above the usual plan, over all its calls, and never puts more points on a household that has borne more than all the others in it.
8. The record is never lost or half saved, even if the power fails or two people run the command at once. A record that an older version saved still opens.
9. No line of the family file is hidden by the comment before it.
10. Warnings and the names in a refusal only inform. They never change the times or guests that `plan` chooses.

## Other rules
- `on` and `away` lines may name any date from the year 0000 to 9999, and cover an hour that the clocks show twice both times.
- A search is from 1 to 366 days. If `--from` names today, it begins with the first minute that hasn't begun, and still lasts `--days` times 24 hours. The years of searches and clock changes are from 1970 to 9997.
- The minutes of a search are those at which a call could start. A household whose trip begins just after the last of them isn't excused, even if that rules out its only hour.
- `plan` checks every household's `through` day before it excuses anyone, so that refusal comes before the one about too many being away.
- `--extra` may spend its whole allowance to save one point for the household that has borne the most, and all of it may fall on the one that has borne the next most. If all have borne the same, as at the first call, it changes nothing.
- `invite` and `cancel` list the excused and the left out in the order that was saved with the plan, whatever has become of the family file. The excused keep the spelling that they had then, and are named while either linked call is open. One that's left out, and that the file no longer has, is spelled as the record spells it.
- `invite` prints an open call's invitation even after the call's time has passed. A call whose invitation it refuses can still be recorded, if it went ahead.
- An uninvited guest's points are fixed when it's first recorded, and a correction that still names it keeps them. They go by its clock table as it stands, even past its `through` day. `on` lines don't count toward its worst weekly rating.
- A household that came is charged even if nobody else did, and one that's on both linked calls is charged for each. News that it carries between them doesn't count as the others having spoken.
- A record that already has a household on two calls that overlap opens, and keeps its totals. A correction may take it off one, or leave it there while it changes who else came.
- The ten calls that `plan` looks back over for its warning are the ten highest numbers, so two linked calls count as two. The warnings come before the invitation, in the order in which those calls first name the households. A refused `plan` gives none.
