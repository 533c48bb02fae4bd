# Notes

## Open questions about the spec
- **What makes times "otherwise equal"?** We take it to mean that they bring the same households together, or pairs that have waited equally long, and cost the family the same total of points. So the record of points only breaks ties. If one hour is always the cheapest, the same household keeps taking it, however much it has borne. Coarse ratings, such as 0 to 3, make ties common. Should a household that's far ahead be spared even when that costs the family more?
- **What links two calls?** We take it that at least one household is on both, to carry the news, and that the second starts within 24 hours of the first.
- **What does it cost to come uninvited?** That hour was impossible, so it has no points of its own. We charge the most that the household gives any hour.

## Rules that must always hold
1. Nobody is invited to a call if any minute of it falls in an hour that they marked impossible, by their own clock on that day.
2. An invitation gives the day and time that the household's own clocks will show.
3. Nobody is left out. There's one call whenever an hour suits everyone, and otherwise two linked calls that reach everyone between them.
4. Points are whole numbers. Nobody is charged twice for a call, or for a call that they didn't attend.
5. Among otherwise equal times, the household that has borne the most is spared.
6. When the family has to split, the households that have gone longest without speaking are brought together first.
7. The record is never lost or half saved, even if the power fails or two people run the command at once.
