# Reviews

## 2027-01-09, at 73268e7
One small bug, which costs a run but gives no wrong answer. I found no wrong history, count or suggestion, and no panic.

Unless it says otherwise, each record below is a green turtle's nest on Playa Norte with A100 FL, and the night's number is A100.

### What I tried
All of it was with the built program, against local servers.
- 6,000 drawn sets of records, copies and approvals. In each, `--seasons` matched a count of the printed rows, and changed nothing else. Each of their 3,224 "To accept:" lines was followed, and the promised joins and moves happened.
- Replies cut at every byte: plain, gzipped and chunked. Also servers that hang, answer 204, 301, 404, 408 or 503, or send HTML, Latin-1, NaN or a repeated key.
- Odd months and addresses, the years 0 and 9999, accents and control characters in beaches, placeholders on unreadable records, and a full disk. Approvals through a link, through a pipe, in other encodings, and the report itself as approvals.
- 138,000 records. With 8% of readings wrong, 200 numbers took 8 s. A file of 4,261 approvals took 2 s, and one number on 6,933 records took 23 s.

### Bug: a chunked reply whose JSON stops early isn't tried again
- **Input.** North has north/1 (2019-07-01). Its first reply to the search for A100 is a 200 with `Transfer-Encoding: chunked` and no Content-Length. It has one chunk, `{"project": "north", "sightings": [{"id": "1", "ni`, and then the closing empty chunk. Its later replies are whole. A proxy can send this when the server behind it gives no length and drops the connection.
- **Right answer.** A second try, the usual report and exit code 0. NOTES.md says: "With no Content-Length, a 2xx is taken to be cut short if it's empty or its JSON stops before its end." The same body without chunks is tried again.
- **What it did.** One try, no report and exit code 3: `can't search HOME_PROJECT_URL: the response isn't the expected JSON: must be JSON, but ends too soon`. An empty chunked body isn't tried again either.

### For the owner to decide
These look deliberate, or no rule covers them, but each could mislead.

With no warning in the report:
1. **A second death is never questioned.** north/1 is dead on 2010-07-01, and north/2 is dead on 2019-07-21. They're one turtle, with no contradiction. A carcass can be found twice, but hardly nine years apart.
2. **A number that's misread as a similar turtle's joins her history.** north/1 (2016-07-01) has A100 applied, and north/2 (2016-07-03) has A700 applied. north/3 (2019-07-01) is the A700 turtle, read as A100. A100 gets that nest, and nothing is suggested. README.md names this gap.
3. **An unmarked copy that leaves out the species is a second sighting.** north/2 and south/2 are the same crawl, and south/2 has no species. She gets two rows. A nest is counted once and reported, but both projects get it: `1 nest (north 1, south 1)`.
4. **An approvals file whose lines end in a bare carriage return is one line.** If it begins with a comment, no approval is followed or listed, and the exit code is 0.

With a contradiction printed, though the numbers carry no mark of it:

5. **"In all" can count one nest twice.** north/1 is on 2019-07-01, and its unmarked copy is dated the next morning, or spells the beach Limon for Limón. That gives two turtles and `In all: 2 nests (north 1, south 1)`. The total also includes a leatherback who's only printed because she shares a number.
6. **A project's wrong mark hides a nest, even another species'.** south/7 (2020-07-01, a hawksbill with H200) is marked as a copy of north/1 (2019-07-01). `H200` prints only the green turtle, with the row `north/1 = south/7`, and the 2020 nest isn't counted.
7. **A sighting that fits two turtles goes to the older, even if that one is a typo.** north/1 (2016) has a shell of 140 cm. north/2 (2019-07-01) and north/4 (2019-07-25) have 104 cm, and north/3 (2019-07-13) has none. north/3 goes with north/1, so the intervals are 1107 and 24 days, where two of 12 are likely. Its row isn't marked, and the contradiction doesn't name it.
8. **Two tags on one flipper split a history if one is missed once.** 2016 and 2022 have A100 FL and K555 FL, and 2019 has only K555 FL. The 2019 nest becomes another turtle's.

Also, `--approve North/1:B284=B234`, with the project's name mistyped, is unused because "that record lacks the number, or a later approval overrides it". There's no such record, and other kinds of approval say that it wasn't found.

## 2027-01-09, a second look, at 222ad76
One small bug, which splits a history but prints a contradiction. I found no panic. The code hasn't changed since the review above, so its bug is still open.

Records are as above, unless it says otherwise.

### What I tried
All of it was with the built program, against local servers.
- Approvals that stay in the file after a project mends its record, by hand and in 1,006 drawn cases with one suggested number.
- 5,000 drawn sets of records, each run several ways. The order of the replies, of the two servers and of the night's numbers changed no history. Asking for more numbers changed one only by finding a mistyped copy (case 12). Accepting suggestions one after another always came to an end.
- About 60 odd shapes of a reply or a field, a record edited during a run, replies of 15 and 17 MB, and marks that name a third project or a missing record.
- Servers that fail every call up to three times, send Retry-After, or serve one connection at a time.
- A whole season's report on 138,000 records, with 2% of readings wrong. 2,000 numbers took 3 s, and 20,000 took 13 s.

### Bug: an old approval spoils a record that its project has mended
- **Input.** A turtle got A101 and A102, but the sheet was one off. So north/1 (2016-07-01) has A102 FL applied and A103 FR applied, and north/2 (2019-07-01) has A101 FL and A102 FR. `A101 --approve north/1:A102=A101 --approve north/1:A103=A102` rightly gives one turtle. North then mends north/1 to A101 FL applied and A102 FR applied, and the same command is run again.
- **Right answer.** The same one turtle, with an interval of 1095 days and no contradiction. README.md says that a correction is "harmless once the project mends its record".
- **What it did.** It read north/1 as `A101 FL applied, A101 FR applied`, printed two turtles with one nest each, and gave the project two contradictions to review in records that are now right.
- Two numbers that were put right by exchanging them (`north/2:A102=A101` and `north/2:A101=A102`) go the same way. After the mend they're exchanged again, the history splits, and the report suggests that the mended record's flippers are swapped.
- The same sentence of README.md says that a correction changes every record that says WRITTEN, and the program does that. Here its two halves can't both hold.

### For the owner to decide
These follow the rules as written, or no rule covers them. They're numbered on from those above.

With no contradiction printed:

9. **Mending a record makes its unmarked copy a second nest.** north/1 and its unmarked copy south/1 both say 2019-08-01, and `north/1:night:2019-08-01=2019-07-01` gives one nest. Once north mends its record, there are two, 31 days apart: `In all: 2 nests (north 1, south 1)`. The only sign is that the approval is unused, as any is after a mend. Adding `south/1:copy-of:north/1` puts it right.
10. **An approval that takes a record out of the report isn't listed.** north/1 and north/2 have A100, and there's an approval `north/2:A100=Q555`. `A100` prints only north/1, with no Approvals section. If north/2 is the only record, it says `no sightings`. So a wrong line in the file hides a nest without a trace.
11. **A worn tag that's misread the same way twice is never suggested.** Two nests in 2016 have A100, which was applied then. Two in 2019 have A700, which nobody applied. Either number prints half of her history, and no hint of the other half.
12. **A mistyped copy's species is missed, so a hawksbill can join a green turtle.** north/1 (2016-07-01) has no species. Its marked copy south/1 says hawksbill, but has K555 for A100. north/2 (2019-07-01) is green. `A100` prints one green turtle with both nests, and `A100 K555` prints two turtles. NOTES.md names this gap.
13. **Two different tags on one flipper in one night aren't questioned.** On 2019-07-01, north/1 has A100 FL and B200 FR, and south/1 is a crawl on Playa Sur with A100 FL and C300 FR. Neither tag is applied or removed. They're one turtle, though they're likely two.
14. **A year that's far in the past isn't questioned.** north/1 is dated 1919-07-01, or 1019-07-01, and north/2 2019-07-13. They're one turtle, with an interval of 100 or 1000 years.

With a contradiction printed, but in words that mislead:

15. **A misdated copy of a third project's record swallows a nest.** north/5 (2019-07-01) and south/5 (2019-07-13, a typo) are both marked as copies of east/1. south/6 is south's own nest of 2019-07-13. All three become one nest on the 13th, and the report says "north/5 is a copy of south/6", which no record says. README.md's "unless that would merge two originals" doesn't count east/1 as an original.
16. **A tag that was read on her latest night is called replaced.** north/1 (2016-07-01) and north/2 (2019-07-01) have A100 FL and B200 FR. south/2 is an unmarked copy of north/2, with A700 for A100. The answer is `A100  Turtle 1 (but another tag has taken its place)`. The report then suggests both that tonight's A100 is A700, and that south/2's A700 is A100.

Also, `"tags": null` or `"sightings": null` is refused with advice that's meant for a programmer: "to read that as empty, give the field an empty default, such as `= []`".
