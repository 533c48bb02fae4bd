# Notes

## Open questions about the spec
None.

## Rules that must always hold
1. Nobody is invited to a call if any minute of it falls when they're away, or in an hour that's impossible for them on that date, by their own clock.
2. An invitation gives the day and time that the household's own clocks will show. No command gives a household's local time past its `through` day.
3. A household is left out of a plan only if it's away for some of the search and couldn't have come to a call at any minute of it, and the invitation then names it. For all the others, there's one call whenever an hour suits them all, and otherwise two linked calls that reach them between them.
4. Points are whole numbers. Nobody is charged twice for a call, newly charged for two calls that overlap, or charged for a call that they didn't attend.
5. Among otherwise equal times, the household that has borne the most is spared.
6. When the family has to split, the households that have gone longest without speaking are brought together first, whatever `--extra` allows.
7. The record is never lost or half saved, even if the power fails or two people run the command at once.
8. If a family file with no `on` or `away` lines is accepted, it gets the times, guests and points that it got before those lines existed, and its record still opens.
9. With `--extra N`, a plan never costs the family more than N points above the one that it would have had without the option. Two linked calls share one allowance.
10. Paying more never puts more points on a household that has borne more than all the others in the plan.
11. Without `--extra`, or with `--extra 0`, a plan has the times, guests and points that it had before the option existed.
12. No line of the family file is hidden by the comment before it.
13. Warnings and the names in a refusal only inform. They never change the times or guests that `plan` chooses.

## Other rules
- Without `--extra`, the points that households have borne only break ties. If one hour is always the cheapest, the same household keeps taking it.
- `--extra` may spend its whole allowance to save one point for the household that has borne the most, and all of it may fall on the one that has borne the next most.
- If all the households in a plan have borne the same, as at the first call, `--extra` changes nothing.
- An `on` or `away` line covers an hour that the clocks show twice both times.
- `on` and `away` lines may name any date from the year 0000 to 9999. Hundreds of them, or a range of centuries, hardly slow `plan`.
- The minutes of a search are those at which a call could start. A household whose trip begins just after the last of them isn't excused, even if that rules out its only hour.
- `plan` checks every household's `through` day, then excuses households, and then refuses if fewer than two remain. An excused household's clock offers no starting times.
- The names of the excused are saved with the plan, as the family file spelled and ordered them then. `invite` repeats them while either of its calls is open.
- An uninvited guest in an impossible hour, or that's away, pays its worst weekly rating. `on` lines don't count toward that.
- A new call can't be planned while one is open. Each of two linked calls is recorded or canceled by itself.
- `cancel` names those left out in the order that was saved with the invitation, even if the family file has been reordered since. One that the file no longer has is spelled as the record spells it.
- No call is planned in the past, or for a minute that has already begun, and attendance can't be recorded before a call starts.
- If `--from` names today, the search begins now, and still lasts `--days` times 24 hours.
- A call's points are fixed when it's planned. Changing a rating later doesn't change them. A household that came uninvited has its points fixed when it's first recorded, and a correction that still names it keeps them.
- If the family file has changed so that an invited household can't come, `invite` refuses, and the call has to be canceled and planned again. It can still be recorded if it went ahead.
- `invite` prints an open call's invitation even after the call's time has passed.
- `record` ignores `through` days, and prices an uninvited guest by its clock table as it stands.
- A household that came is charged even if nobody else did, and one that's on both linked calls is charged for each.
- Two households have spoken only if they were on the same call. News that's carried between linked calls doesn't count.
- Two calls that start less than 60 minutes apart, as when one is canceled and planned again, count as one: a household can be recorded on either, but not on both.
- A record that already has a household on both opens, and keeps its totals. A correction may take it off one, or leave it there while it changes who else came.
- Recording the same attendance again succeeds, and changes nothing.
- Households that have borne the same are spared as a group, by the sum of their points, so the file's order doesn't matter.
- Names match whatever their case, but accents count. The record knows a household by its name, so a renamed one starts from 0 points, and `status` lists the old name's points apart.
- The ten calls that `plan` looks back over for its warning are the ten highest numbers, so two linked calls count as two. The warnings come before the invitation, in the order in which those calls first name the households. A refused `plan` gives none.
- A missing record is an empty one. A damaged one is reported, and never overwritten.
- A family has at least two households. A rating is from 0 to 1,000,000, a search is from 1 to 366 days, and the years of searches and clock changes are from 1970 to 9997.
