# Reviews

## 2027-01-09, at 73268e7
One small bug, which costs a run but gives no wrong answer. I found no wrong history, count or suggestion, and no panic.

Unless it says otherwise, each record below is a green turtle's nest on Playa Norte with A100 FL, and the night's number is A100.

### What I tried
All of it was with the built program, against local servers.
- 6,000 drawn sets of records, copies and approvals. In each, `--seasons` matched a count of the printed rows, and changed nothing else. Each of their 3,224 "To accept:" lines was followed, and the promised joins and moves happened.
- Replies cut at every byte: plain, gzipped and chunked. Also servers that hang, answer 204, 301, 404, 408 or 503, or send HTML, Latin-1, NaN or a repeated key.
- Odd months and addresses, the years 0 and 9999, accents and control characters in beaches, placeholders on unreadable records, and a full disk. Approvals through a link, through a pipe, in other encodings, and the report itself as approvals.
- 138,000 records. With 8% of readings wrong, 200 numbers took 8 s. A file of 4,261 approvals took 2 s, and one number on 6,933 records took 23 s.

### Bug: a chunked reply whose JSON stops early isn't tried again
- **Input.** North has north/1 (2019-07-01). Its first reply to the search for A100 is a 200 with `Transfer-Encoding: chunked` and no Content-Length. It has one chunk, `{"project": "north", "sightings": [{"id": "1", "ni`, and then the closing empty chunk. Its later replies are whole. A proxy can send this when the server behind it gives no length and drops the connection.
- **Right answer.** A second try, the usual report and exit code 0. NOTES.md says: "With no Content-Length, a 2xx is taken to be cut short if it's empty or its JSON stops before its end." The same body without chunks is tried again.
- **What it did.** One try, no report and exit code 3: `can't search HOME_PROJECT_URL: the response isn't the expected JSON: must be JSON, but ends too soon`. An empty chunked body isn't tried again either.

### For the owner to decide
These look deliberate, or no rule covers them, but each could mislead.

With no warning in the report:
1. **A second death is never questioned.** north/1 is dead on 2010-07-01, and north/2 is dead on 2019-07-21. They're one turtle, with no contradiction. A carcass can be found twice, but hardly nine years apart.
2. **A number that's misread as a similar turtle's joins her history.** north/1 (2016-07-01) has A100 applied, and north/2 (2016-07-03) has A700 applied. north/3 (2019-07-01) is the A700 turtle, read as A100. A100 gets that nest, and nothing is suggested. README.md names this gap.
3. **An unmarked copy that leaves out the species is a second sighting.** north/2 and south/2 are the same crawl, and south/2 has no species. She gets two rows. A nest is counted once and reported, but both projects get it: `1 nest (north 1, south 1)`.
4. **An approvals file whose lines end in a bare carriage return is one line.** If it begins with a comment, no approval is followed or listed, and the exit code is 0.

With a contradiction printed, though the numbers carry no mark of it:

5. **"In all" can count one nest twice.** north/1 is on 2019-07-01, and its unmarked copy is dated the next morning, or spells the beach Limon for Limón. That gives two turtles and `In all: 2 nests (north 1, south 1)`. The total also includes a leatherback who's only printed because she shares a number.
6. **A project's wrong mark hides a nest, even another species'.** south/7 (2020-07-01, a hawksbill with H200) is marked as a copy of north/1 (2019-07-01). `H200` prints only the green turtle, with the row `north/1 = south/7`, and the 2020 nest isn't counted.
7. **A sighting that fits two turtles goes to the older, even if that one is a typo.** north/1 (2016) has a shell of 140 cm. north/2 (2019-07-01) and north/4 (2019-07-25) have 104 cm, and north/3 (2019-07-13) has none. north/3 goes with north/1, so the intervals are 1107 and 24 days, where two of 12 are likely. Its row isn't marked, and the contradiction doesn't name it.
8. **Two tags on one flipper split a history if one is missed once.** 2016 and 2022 have A100 FL and K555 FL, and 2019 has only K555 FL. The 2019 nest becomes another turtle's.

Also, `--approve North/1:B284=B234`, with the project's name mistyped, is unused because "that record lacks the number, or a later approval overrides it". There's no such record, and other kinds of approval say that it wasn't found.
