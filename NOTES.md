# Notes

## Open questions about the spec
- **What makes times "otherwise equal"?** We take it to mean that they bring the same households together, or pairs that have waited equally long, and cost the family the same total of points. So the record of points only breaks ties. If one hour is always the cheapest, the same household keeps taking it, however much it has borne. Over a year of weekly calls, the example's Sydney bears 77 points, Montreal 18, Beirut 16 and São Paulo none. Coarse ratings, such as 0 to 3, make ties common. Should a household that's far ahead be spared even when that costs the family more?
- **What links two calls?** We take it that at least one household is on both, to carry the news, and that the second starts within 24 hours of the first.
- **What does it cost to come in an impossible hour?** That hour has no points of its own, so we charge the most that the household gives any hour. An uninvited household that has since joined, or freed the hour, pays the hour's own rating.
- **What about a household that joins while a call is open?** `invite` repeats the invitation as it was planned, without the newcomer and without a warning. To include it, cancel the call and plan again. Should `invite` refuse, or add the newcomer if it can come?

## Rules that must always hold
1. Nobody is invited to a call if any minute of it falls in an hour that they marked impossible, by their own clock on that day.
2. An invitation gives the day and time that the household's own clocks will show. No command gives a household's local time past its `through` day.
3. Nobody is left out of a plan. There's one call whenever an hour suits everyone, and otherwise two linked calls that reach everyone between them.
4. Points are whole numbers. Nobody is charged twice for a call, or for a call that they didn't attend.
5. Among otherwise equal times, the household that has borne the most is spared.
6. When the family has to split, the households that have gone longest without speaking are brought together first.
7. The record is never lost or half saved, even if the power fails or two people run the command at once.

## Other rules
- A new call can't be planned while one is open. Each of two linked calls is recorded or canceled by itself.
- No call is planned in the past, or for a minute that has already begun, and attendance can't be recorded before a call starts.
- If `--from` names today, the search begins now, and still lasts `--days` times 24 hours.
- A call's points are fixed when it's planned. Changing a rating later doesn't change them. A household that came uninvited has its points fixed when it's first recorded, and a correction that still names it keeps them.
- If the family file has changed so that an invited household can't come, `invite` refuses, and the call has to be canceled and planned again. It can still be recorded if it went ahead.
- `invite` prints an open call's invitation even after the call's time has passed.
- `record` ignores `through` days, and prices an uninvited guest by its clock table as it stands.
- A household that came is charged even if nobody else did, and one that's on both linked calls is charged for each.
- Two households have spoken only if they were on the same call. News that's carried between linked calls doesn't count.
- Two calls with the same start, as when one is canceled and planned again, count as one: a household can be recorded on either, but not on both. Calls with different starts are separate, even if they overlap.
- Recording the same attendance again succeeds, and changes nothing.
- Households that have borne the same are spared as a group, by the sum of their points, so the file's order doesn't matter.
- Names match whatever their case, but accents count. The record knows a household by its name, so a renamed one starts from 0 points, and `status` lists the old name's points apart.
- A missing record is an empty one. A damaged one is reported, and never overwritten.
- A family has at least two households. A rating is from 0 to 1,000,000, a search is from 1 to 366 days, and years are from 1970 to 9997.
