# Reviews

## 2027-01-07, at a96fc03
**No bug found.**

### What was tried
- A separate model, written from README.md, with the real clock changes of 17 zones, such as Lord Howe, Chatham and Kathmandu. It agreed with every invitation, refusal, total and time of last speaking, over 4,800 searches by 800 families. Of those, 1,255 gave linked calls, 1,100 excused someone and 286 paid more with `--extra`.
- Odd values of `--extra`, the first and last years, offsets of 23:59, malformed lines, a doubled family file, and names with accents, Arabic, emoji, quotes or a leading dash.
- A record cut at every byte, with unknown or repeated keys, or reached through a link. Eight plans at once, two calls recorded at once, and 200 kills during `plan`. No record was lost.
- Large searches, with `--extra`. Over 366 days, 20 households take 3 seconds, 50 take 10, and 20 with a century of clock changes each take 16. A week for 100 households takes 8.

### For the owner to decide
README.md or NOTES.md allows each of these, but each could hurt a user. The likeliest come first. "The example" is family.example.txt, with `--now 2027-01-07T08:00:00Z` unless another time is given.

1. **`--extra` can't spare a household if that would keep a pair apart.** This is the open question in NOTES.md, and it isn't rare: the ticket's ranking alone would have chosen other times for 638 of the model's 877 linked plans with an allowance. Take four households in UTC, with daily hours. A has `10-11 0`, B has `14-16 0`, C has `10-11 0` and `14-15 3`, and D has `10-11 0` and `14-16 0`. Plan, and record A, C and D on call 1, and C and D on call 2. Only C has borne anything, yet `plan --extra 1000000` gives C 3 more points at 14:00, to meet B. Calls at 10:00 and 15:00 would cost nobody anything. This goes on for as long as B doesn't turn up.
2. **A household that's home for a few hours of the search can split the family, or block the call.** In the example, give Beirut `away 2027-01-01..2027-01-14`. The other three lose their single call, for two linked ones. Give Sydney `away 2027-01-09..2027-01-31` too, and `plan` refuses, without saying that anyone is away. So does a trip that begins just after the search and covers a household's only hour. Should the refusal name who's away?
3. **Respelling a name loses its turn.** After README.md's first `record`, change Montreal to Montréal. The next `plan` wakes it at 07:00 again, where it would have had 15:00. Only `status` shows the stranded points, and no command moves them.
4. **A missing record is taken for a new family.** A slip such as `--calls call.json` plans "call 1" as if nobody had borne anything, and saves a second record, with no warning.
5. **Without `through`, a clock table runs out silently.** Remove the example's `through` lines, and plan with `--now 2028-06-01T08:00:00Z`. Three of the four local times are an hour off. Should a household with `change` lines need a `through` line?
6. **Canceling one of two linked calls drops a household without a word.** In the example, run `plan --from 2027-01-19 --days 3`, `cancel 1` and `invite`. Montreal is on no call and isn't mentioned, and `plan` refuses while call 2 is open.
7. **An `on` line for a whole day frees the night too.** In the example, Sydney's `on 2027-01-10 00-24 1`, meant as "a busy day", gets it invited at midnight, which its `hours` line marks impossible.
8. **Calls that overlap can both be charged.** A call at 12:00 was canceled, and planned again for 12:30. After `record 2`, a mistaken `record 1 --correct` charged the same household a second time.

Smaller things: `invite` prints a call that's already over without saying so, and `--extra bad --extra 2` is accepted. `hours` only lists UTC hours, so a household at UTC+05:30 with just `19-20` free shows as impossible all day, though `plan` finds that hour.
