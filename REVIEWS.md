# Reviews

## 2027-01-07, at a96fc03
**No bug found.**

### What was tried
- A separate model, written from README.md, with the real clock changes of 17 zones, such as Lord Howe, Chatham and Kathmandu. It agreed with every invitation, refusal, total and time of last speaking, over 4,800 searches by 800 families. Of those, 1,255 gave linked calls, 1,100 excused someone and 286 paid more with `--extra`.
- Odd values of `--extra`, the first and last years, offsets of 23:59, malformed lines, a doubled family file, and names with accents, Arabic, emoji, quotes or a leading dash.
- A record cut at every byte, with unknown or repeated keys, or reached through a link. Eight plans at once, two calls recorded at once, and 200 kills during `plan`. No record was lost.
- Large searches, with `--extra`. Over 366 days, 20 households take 3 seconds, 50 take 10, and 20 with a century of clock changes each take 16. A week for 100 households takes 8.

### For the owner to decide
README.md or NOTES.md allows each of these, but each could hurt a user. The likeliest come first. "The example" is family.example.txt, with `--now 2027-01-07T08:00:00Z` unless another time is given.

1. **`--extra` can't spare a household if that would keep a pair apart.** This is the open question in NOTES.md, and it isn't rare: the ticket's ranking alone would have chosen other times for 638 of the model's 877 linked plans with an allowance. Take four households in UTC, with daily hours. A has `10-11 0`, B has `14-16 0`, C has `10-11 0` and `14-15 3`, and D has `10-11 0` and `14-16 0`. Plan, and record A, C and D on call 1, and C and D on call 2. Only C has borne anything, yet `plan --extra 1000000` gives C 3 more points at 14:00, to meet B. Calls at 10:00 and 15:00 would cost nobody anything. This goes on for as long as B doesn't turn up.
2. **A household that's home for a few hours of the search can split the family, or block the call.** In the example, give Beirut `away 2027-01-01..2027-01-14`. The other three lose their single call, for two linked ones. Give Sydney `away 2027-01-09..2027-01-31` too, and `plan` refuses, without saying that anyone is away. So does a trip that begins just after the search and covers a household's only hour. Should the refusal name who's away?
3. **Respelling a name loses its turn.** After README.md's first `record`, change Montreal to Montréal. The next `plan` wakes it at 07:00 again, where it would have had 15:00. Only `status` shows the stranded points, and no command moves them.
4. **A missing record is taken for a new family.** A slip such as `--calls call.json` plans "call 1" as if nobody had borne anything, and saves a second record, with no warning.
5. **Without `through`, a clock table runs out silently.** Remove the example's `through` lines, and plan with `--now 2028-06-01T08:00:00Z`. Three of the four local times are an hour off. Should a household with `change` lines need a `through` line?
6. **Canceling one of two linked calls drops a household without a word.** In the example, run `plan --from 2027-01-19 --days 3`, `cancel 1` and `invite`. Montreal is on no call and isn't mentioned, and `plan` refuses while call 2 is open.
7. **An `on` line for a whole day frees the night too.** In the example, Sydney's `on 2027-01-10 00-24 1`, meant as "a busy day", gets it invited at midnight, which its `hours` line marks impossible.
8. **Calls that overlap can both be charged.** A call at 12:00 was canceled, and planned again for 12:30. After `record 2`, a mistaken `record 1 --correct` charged the same household a second time.

Smaller things: `invite` prints a call that's already over without saying so, and `--extra bad --extra 2` is accepted. `hours` only lists UTC hours, so a household at UTC+05:30 with just `19-20` free shows as impossible all day, though `plan` finds that hour.

## 2027-01-07, at 8d4e700
**No bug found.** This review looked where the one above didn't.

### What was tried
- Rules 8 and 11, against builds from before `away` lines (ba8bff7) and before `--extra` (e89e8e0). Over 18,000 mixed commands by 300 families, with corrections and edits to the family file between them, every answer and saved record was the same. Refusals changed nothing, and the totals added up.
- A year of weekly calls for the example, with six allowances. With `--extra 2`, Sydney has 12 weeks off and ends with 54 points, not 77. More than 2 changes nothing further.
- A record that's replaced during a search, held by a suspended run, too large to write, a folder, a pipe or a dangling link, or that gets the program's own output. None was lost.
- The family file cut at every byte, piped in, or in other encodings and line endings. Names with combining accents, invisible characters and other alphabets' capitals.
- Long clock tables. For the example over 366 days, tables up to 2100 take 0.4 seconds, and up to 9997 take 34.

### For the owner to decide
These are in addition to the eight above, likeliest first. "The example" means what it does there.

1. **A household that skips awkward calls is offered more of them, and `--extra` makes that much worse.** It's never charged, so it stays among those who have borne the least. Plan 52 weekly calls of the example, and let Montreal skip any that would cost it 2 or more. It misses 17 without the option. With `--extra 2` it misses 36, of which 22 are at 06:00, and 12 are in a row. Should `plan` notice who keeps missing calls?
2. **The open question in NOTES.md affects the example itself.** Plan each week from Tuesday with `--days 3`, and let everyone come. São Paulo pays all 52 of the year's points, even with `--extra 1000000`, since it has to meet Beirut. Calls at 00:00 and 07:00 UTC on 2027-01-19 would reach everyone for nothing.
3. **README.md's walk-through writes pretend calls into the real record.** It uses calls.json, and doesn't say to delete it afterward. The first real `plan` then refuses, as call 3 is open. Once 3 and 4 are canceled, it keeps Beirut up until 22:00 to spare Montreal, for a call that never happened.
4. **A household that drops out of the family file is left out without a word.** Record all four on a call, and cut the example off before `household Sydney`. The next `plan` invites three, and doesn't mention Sydney, which only `status` still shows. Of the example's 1,693 possible cuts, 22 give a plan without Sydney.
5. **Someone who's away, or busy, can still stop everyone's call.** Give Sydney `away 2027-01-01..2027-12-31` and `through 2027-01-10`, and `plan` refuses over a table that it wouldn't use. Or give it `on 2027-01-01..2027-01-31 00-24 impossible` in place of an `away` line. `plan` says that no call can reach everyone, without saying who's in the way.
6. **Coming uninvited at night can earn nothing.** A household with only `hours daily 09-21 0` that joins a call at 03:00 is charged its worst weekly rating, which is 0.
7. **"Names match whatever their case", in NOTES.md, isn't so for Turkish.** Names follow Unicode's default rules, under which AYDIN isn't Aydın, and izmir isn't İzmir. `record` refuses the other spelling, and retyping it in the family file strands the household's points.
8. **A comment can hide the line after it, if an unusual line break ends it.** Add `# trip`, then U+2028 or a lone carriage return, then `away 2027-01-01..2027-01-31` to the example. An editor may show two lines, but Sydney is invited for 9 January.

Smaller things: `cancel` refuses while the family file has a mistake in it. A name with a no-break space, a curly apostrophe or a soft hyphen doesn't match the one that's typed without, and the refusal lists a name that looks the same. An Arabic name that's pasted with a direction mark is refused for "a control character".
