# One Turtle, Many Tags

`turtles` tells a beach patrol which turtles it met tonight, and where they have nested before. You give it the flipper tag numbers that you read. It looks them up at two beach projects, and then looks up every other tag that was seen on the same animals, until nothing new turns up. It prints each turtle's history, the contradictions in her records, and the likely slips on the data sheets. It changes nothing on either server.

## Try it
Build the program with `stet build`, which writes tmp/main. Then start two made-up projects, and tell the program where they are. For real work, set these two variables to your own projects' addresses.

    python3 demo/serve.py & sleep 1
    export HOME_PROJECT_URL=http://127.0.0.1:8471/north
    export PARTNER_PROJECT_URL=http://127.0.0.1:8471/south

Now give it the night's numbers. Case, spaces and hyphens in a number don't matter.

    $ tmp/main NT4915 PS7179
    Tonight's tags
      NT4915  Turtle 1
      PS7179  no sightings

    Turtle 1: green turtle, 2 nests, tagged NT3340, CR1284, NT4915
      Night       Activity  Interval               Beach        Shell     Tags                          Record
      2021-08-14  nest                             Playa Norte  99.5 cm   NT3340 FL applied, CR1284 FR  north/610
      2024-08-03  nest      1085 days (3.0 years)  Playa Norte  100.2 cm  NT3340 FL, NT4915 FR applied  north/902

    Likely misreadings (not applied)
      - Tonight's PS7179 may be PS7719, on the green turtle tagged CR4102, CR4103, NT2207, PS7719, NT5561 (last seen 2025-07-30).
      - CR1284 on north/610 may be CR1234, which would join Turtle 1 to the green turtle tagged CR1233, CR1234 (last seen 2018-07-28).
          To accept: --approve north/610:CR1284=CR1234

## Reading the report
A *record* is one entry on a project's server, such as north/610. A *sighting* is one visit by a turtle, which is a record and any copies of it. A project may *mark* a record as a copy of another. The report has these sections, and leaves out any that's empty.

- **Tonight's tags** says which turtle has each of your numbers.
- **Each turtle** has a row for each sighting. The interval is the time since her last nest. FL and FR are the front flippers, and RL and RR are the rear ones. `north/433 = south/301` means that north/433 was used, and south/301 is a copy of it.
- **Approvals** says what became of your corrections, which are explained below.
- **Contradictions** are for the projects to review. They include links that were refused and copies that differ, each with the records that clash.
- **Likely misreadings** suggests misread numbers, swapped flippers, and copies that were dated the next morning. They change no history until you approve them. Settle the flippers and copies first, and run again. To follow a guess at one of tonight's numbers, run again with that number.

Sightings that share a number are one turtle. That link is refused, and both turtles are printed, if her history would then have:
- two species;
- a shell that shrank by over 5 cm, or grew by over 5 cm plus 2 cm a year;
- a tag that changed flippers, or was read before it was applied or after it was removed;
- a tag that came back after its flipper was seen with another tag and without it;
- nests 1 to 6 days apart, or on two beaches in one night;
- a nest or a crawl on a night after she was found dead.

| Exit code | Meaning |
|-|-|
| 0 | The report was printed, with or without contradictions. |
| 1 | It was printed without some records that couldn't be read, and a warning names them. |
| 2 | There's a mistake in the command line, the approvals or a server's address. |
| 3 | A server couldn't be searched, so there's no report. |
| 4 | The report couldn't be written. |

## Correcting a record
When you've checked a suggestion against the data sheet, approve it. Use `--approve` for one run, or keep a file with one approval on each line. Both of these runs print the same report, and `...` stands for the lines that aren't shown here.

    $ tmp/main NT4915 --approve north/610:CR1284=CR1234
    ...
    Turtle 1: green turtle, 3 nests, tagged CR1233, CR1234, NT3340, NT4915
    ...
    $ echo 'north/610:CR1284=CR1234  # checked against the data sheet' >> approved.txt
    $ tmp/main NT4915 --approvals approved.txt
    ...
    Approvals
      - CR1284 on north/610 was taken as CR1234 (Turtle 1).

| Approval | What it says |
|-|-|
| `north/1:B284=B234` | A number was misread. |
| `north/1:night:2019-07-02=2019-07-01` | The night was another. |
| `north/1:activity:nest=crawl` | The activity was another: nest, crawl or dead. |
| `north/1:shell:140.5=104.5` | The length in cm was another, or `none`. |
| `north/1:flipper:A100:FL=FR` | A100 was on another flipper: FL, FR, RL, RR or `none`. |
| `north/1:event:A100:applied=seen` | A100's event was another: seen, applied or removed. |
| `south/7:copy-of:north/1` | south/7 is a copy of north/1, whatever its own mark says. |
| `north/4:not-a-copy` | north/4 is no copy, whatever its mark says and whatever it matches. |

The first six are *corrections*, and end in WRITTEN=MEANT. A correction changes every record of that sighting that says WRITTEN. Always give a tag's number as the project wrote it. A value that you correct to `none` is missing, so a copy may supply it. A species can't be corrected, and no approval overrides a check.

The report lists the approvals that it followed for the printed turtles, any that kept a sighting out of the report, and each one that it didn't use, with the reason.

A record is *mended* when its project fixes it on the server. You can usually leave your approvals in the file after that, because a number isn't corrected on a record that already has MEANT, unless another approval that's followed there changes that number too. For the same reason, two numbers on a record can't be exchanged. Correct their flippers, and any events, instead.

## Counting nests by season
`--seasons MONTH` adds a last section that counts the printed turtles' nests. MONTH is from 1 to 12, and a season lasts a year from its first day. With any month but 1, a season is named by both of its years, as in 2019/2020.

    $ tmp/main NT5561 --seasons 1
    ...
    Nests by season
      Turtle 1, 2016: 1 nest (south 1)
      Turtle 1, 2019: 2 nests (north 2)
      Turtle 1, 2022: 1 nest (south 1)
      Turtle 1, 2025: 1 nest (north 1)
      Turtle 2, 2023: 1 nest (south 1)
      In all: 6 nests (north 3, south 3)

The brackets say how many of the nests each project recorded. A copied record counts once, for the project that's first in its row. If both projects have their own record of one nest, both get it, so the brackets can add up to more than the nests.

## Limits
**A history can be wrong without a warning.**
- A number that's misread as a similar turtle's joins her history, and can't be told from a true one.
- A tag that's misread the same way twice isn't suggested, so each number prints half of her history.
- A second death, a year that's far in the past, and two different tags on one flipper in one night aren't questioned.
- If a copy's numbers are mistyped, the species that only it gives can be missed, so a hawksbill can join a green turtle. If they're wrong by more than one slip, that copy may not be found at all.

**A history or a count can be wrong, though a contradiction is printed.**
- A sighting that fits two turtles goes to one of them, even if that one is a typo, and its row isn't marked.
- Two tags on one flipper split a history if one of them is missed once.
- An unmarked copy that leaves out the species is a second sighting, and both projects get its nest.
- An unmarked copy that's dated the next morning, or that spells the beach another way, makes a second turtle. "In all" then counts that nest twice.
- A record that's wrongly marked as a copy loses its nest to the other record's row, even if it's another species.
- A misdated copy of a third project's record can swallow a nest. If it matches another night's record, both nights become one sighting.

**The report can mislead.**
- The rows under a refused link can show a value that a copy supplied, under the name of the record that was used.
- A misread number can look like swapped flippers.
- If a slip has split a sighting off, and its numbers were never read together on another, one of them may be called a stranger's.
- A misreading that a late copy repeats isn't suggested until that copy is approved.
- If an unmarked copy mistypes a tag, the real tag can be called replaced on the very night that it was read.
- If you mistype the record's name in a number's approval, the report says that the record lacks the number.

**After a mend, an old approval can still need your attention.**
- An unmarked copy that wasn't mended too may become a second sighting. It then needs `copy-of`.
- A mended record is changed again if it gained the WRITTEN of another approval. With `B8=B3` and `B3=B5`, B8 is read as B3, but as B5 once it's mended to B3. Remove the second approval.
- A correction of a flipper or an event still names the old number, which may now be another tag's. Remove it, or give it the new number.
- A copy that wasn't mended supplies a missing flipper by its old numbers, so it can supply the wrong one. It's then reported as a copy that differs.
- A record that's half mended, so that it has one number twice, has both of them changed.

**Some replies are too much for it.**
- A reply of over 16 MiB stops the search, and one number on thousands of records can take minutes.
- A null in place of `tags` or `sightings` is refused with advice that's meant for a programmer.

On 138,000 made-up records of 20,000 turtles, a run for 200 of them takes two or three seconds against local servers, and their histories are exact when the records are. With 2% of the readings wrong, 7 of the 333 printed histories mixed two animals. Four in five suggestions were then right, and they found five in six of the slips. With swapped flippers and late copies instead, 33 of the 200 histories were broken, and none was once those suggestions were accepted. That run also had 6 false suggestions of a misread number, and accepting those broke 3 histories.

## What's proved, and what's only tested
These rules are proved for any records, in any run that finishes. Each is proved of one step of the program. That the steps get the right input, including your approvals, is only tested.

- **A copy counts once.** Each record is in exactly one sighting, and a marked copy is with its original and the other copies of it. Unmarked records are one sighting if they were written with the same night, beach, activity, species and numbers, unless they have no numbers or you've said `not-a-copy`. A copy whose original wasn't found is matched in that way too, unless that would merge two unmarked records that differ. Nothing else joins records.
- **An original overrules its copies.** It takes from them only a missing species, length or flipper. Which record is used when there's no single original is only tested.
- **No turtle is impossible.** Her sightings are never of two species, even after an approval, and they break no other rule for refusing a link. That doesn't cover what a copy says against its original.
- **Only exact numbers link.** Sightings that share a number are one turtle, unless that would break one of those rules. Two sightings are only one turtle if a chain of matching numbers connects them. That the chain stays within her own sightings is only tested, and so is which turtle gets a sighting that fits two.
- **Each sighting is in exactly one turtle.** No record is in the histories twice. Each history is in date order, and each interval runs from her latest earlier nest.
- **Nothing that was found is left out.** If the main search found a sighting with one of the night's numbers, or with a printed turtle's, as you've approved them, then it's in a history. That there are no strangers is only tested.
- **A lookalike number changes no history,** since the printed turtles are built before any is worked out. A number isn't called misread if it was read with the same other tag on a second sighting that could be of her species.
- **Nothing is changed without your approval.** A value or a mark changes only as an approval for that sighting asks. Which approvals about copies are followed is only tested, and so is that none mixes two species.
- **No correction is ignored,** unless another for the same value is followed, or one for that number asks for a number that the record keeps. No number is changed into one that its record keeps, and each approval that changed a number counts as followed.
- **A mend is final.** Once a record has the numbers that its approvals gave it, they don't change them again, unless it gained a number that has an approval of its own.
- **Each nest is counted once,** in the season that its night falls in, and for each project that has its own sighting of it. The month never changes the "In all" line. That each line adds up the right nests is only tested.

The proofs rely on a few small helpers that are only tested, such as whether two beaches' names match, and which approval for a value is the last.

Everything else is only tested. That includes the search, the reading of replies, the contradictions, the other rules for suggestions and approvals, and the report's text. That a refused link has a reason to print is checked on every run. The main tests run the whole command on random records and approvals, and compare its report with a plain model that has its own code for every rule.

## What a project's server has to answer
`GET /sightings?tags=A,B` returns every record with any of those numbers, ignoring case, spaces and hyphens in the stored ones. `GET /sightings?ids=1,2` returns the records with those ids. There's no sign-in. A request has up to 50 numbers or ids, and its commas are percent-encoded. No match is an empty list, and not a 404.

    {"project": "south", "sightings": [
      {"id": "301", "copy_of": {"project": "north", "id": "433"},
       "night": "2019-08-02", "beach": "Playa Norte", "activity": "nest",
       "species": "green", "shell_cm": 104.4,
       "tags": [{"number": "CR4102", "flipper": "front_left", "event": "seen"}]}]}

- `project` and `id` are strings of letters, digits, `.`, `_` and `-`. `copy_of` marks a copy. `night` is the date on which the patrol began.
- `activity` is nest, crawl or dead. `species` is green, leatherback, hawksbill, loggerhead, olive_ridley, kemps_ridley or flatback. `shell_cm` is the curved length, up to 300.
- `flipper` is front_left, front_right, rear_left or rear_right. `event` is seen, applied or removed.
- `copy_of`, `species`, `shell_cm`, `flipper` and `event` may be left out, or null.
- A flipper with no tag has no entry in `tags`, or one whose `number` is a *placeholder*. That's a string that is empty, all zeros, NONE, NA, N/A, NOTAG or UNKNOWN, ignoring case, spaces and hyphens. A server must leave out any other, such as 9999, or it's followed like a real number.

## Working on the program
Start at `investigate` in src/main.stet, which searches, settles the copies, applies the corrections, links the turtles and then looks for lookalikes. A module's tests are beside it, and the plain model is src/model.tests. The tests of the whole command are in src/command/, by subject, and the scripts in test/ run the built program. NOTES.md has the rules that must always hold, and the finer ones that this page leaves out.

A change has to pass `stet prove --thorough`, and then `stet test --thorough --scripts`.
