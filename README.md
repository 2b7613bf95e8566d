# One Turtle, Many Tags

`turtles` takes the flipper tag numbers that a patrol read tonight and looks them up at two beach projects. It then looks up every other tag seen on the same animals, until nothing new turns up. It prints each turtle's history with the intervals between her nests, the contradictions for the projects to review, and the likely slips: misread numbers, swapped flippers, and copies dated the next morning. It changes nothing on either server.

## Try it
Build it with `stet build`, which writes tmp/main. Then, with two made-up projects:

    python3 demo/serve.py & sleep 1
    export HOME_PROJECT_URL=http://127.0.0.1:8471/north
    export PARTNER_PROJECT_URL=http://127.0.0.1:8471/south
    tmp/main NT5561 NT4915 PS7179

Each turtle gets a table like this one, where FL and FR are the front flippers, and RL and RR the rear:

    Turtle 2: green turtle, 2 nests, tagged NT3340, CR1284, NT4915
      Night       Activity  Interval               Beach        Shell     Tags                          Record
      2021-08-14  nest                             Playa Norte  99.5 cm   NT3340 FL applied, CR1284 FR  north/610
      2024-08-03  nest      1085 days (3.0 years)  Playa Norte  100.2 cm  NT3340 FL, NT4915 FR applied  north/902

The report also suggests that CR1284 on north/610 was really CR1234. Nothing is joined until you approve that, for one run or in a file that you keep:

    tmp/main NT4915 --approve north/610:CR1284=CR1234
    echo 'north/610:CR1284=CR1234  # checked against the data sheet' >> approved.txt
    tmp/main NT4915 --approvals approved.txt

| Exit code | Meaning |
|-|-|
| 0 | The report was printed, with or without contradictions |
| 1 | It was printed, but without some records that couldn't be read, which it names |
| 2 | A mistake in the command line, the approvals or a server's address |
| 3 | A server couldn't be searched, so there's no report |
| 4 | The report couldn't be written |

## Nests by season
`--seasons MONTH` adds a last section, and changes nothing else. MONTH is a number from 1 to 12, and a season lasts a year from its first day. For `tmp/main NT5561 --seasons 1`, the section is:

    Nests by season
      Turtle 1, 2016: 1 nest (south 1)
      Turtle 1, 2019: 2 nests (north 2)
      Turtle 1, 2022: 1 nest (south 1)
      Turtle 1, 2025: 1 nest (north 1)
      Turtle 2, 2023: 1 nest (south 1)
      In all: 6 nests (north 3, south 3)

With any other month, a season is named by both of its years, as in 2019/2020. There's a line for each printed turtle and each season in which she nested, going by the nights and activities as you've approved them. Crawls and deaths aren't nests. The last line is the same for every month, and with no nests it's `In all: 0 nests`.

The brackets say how many of those nests each project recorded:
- A copied record counts once, for the project that's first in its row's Record column. If neither record is marked as the copy, that's the first by name, and `copy-of` can change it.
- If both projects have their own record of one nest, and neither is a copy, it's one nest that both recorded: `1 nest (north 1, south 1)`. So the brackets can add up to more than the nests. The report lists each such nest among its contradictions.

## Approvals
Each of these can follow `--approve`, or be a line of the file, where a line ends in a carriage return, a line feed or that pair. A correction ends in WRITTEN=MEANT.

| Approval | What it says |
|-|-|
| `north/1:B284=B234` | A number was misread |
| `north/1:night:2019-07-02=2019-07-01` | The night was another |
| `north/1:activity:nest=crawl` | The activity was another: nest, crawl or dead |
| `north/1:shell:140.5=104.5` | The length in cm was another, or `none` |
| `north/1:flipper:A100:FL=FR` | A100 was on another flipper: FL, FR, RL, RR or `none` |
| `north/1:event:A100:applied=seen` | A100's event was another: seen, applied or removed |
| `south/7:copy-of:north/1` | south/7 is a copy of north/1, whatever its own mark says |
| `north/4:not-a-copy` | north/4 is no copy, whatever its mark says and whatever it matches |

A correction changes every record of that sighting that says WRITTEN, with the exception for numbers under "When a project mends its record". Give a tag's number as the project wrote it, even if you've approved another. What's corrected to `none` is missing, so a copy may supply it. A species can't be corrected, and no approval overrides a check or brings two species together.

The report lists the approvals that were followed for the turtles it prints, and every one that wasn't followed, with the reason. Between those, in the order given, are the approved numbers that kept a sighting out of the report, because WRITTEN is one of the night's numbers or is on a printed turtle's record, as approved:

    - A100 on north/2 was taken as Q555 (not printed).

## When a project mends its record
An approval of a number isn't followed on a record that already has MEANT, unless another approval that's followed there changes that number. Each record of a sighting is judged by itself. So `north/1:A102=A101` and `north/1:A103=A102` correct a record that has A102 and A103, and leave it alone once it has A101 and A102. The first is then unused, since "that record already has A101".

Approvals that run in a circle on a record, such as an exchange of two of its numbers, are never followed there, since nothing shows whether it was mended. In place of an exchange, correct the flippers, and any events: `north/2:flipper:A102:FL=FR` and `north/2:flipper:A101:FR=FL`.

You can leave approvals in after a mend, with these limits:
- An unmarked copy that wasn't mended too may no longer match its original, and is then a second sighting. It needs `copy-of`.
- A mended record is changed again if it gained a number or a value that's the WRITTEN of another approval for that sighting. With `B8=B3` and `B3=B5`, B8 is read as B3, but as B5 once it's mended to B3. Remove the second approval.
- A correction of a flipper or an event names its tag as written. Once that number is mended, it applies to no tag, or to the tag that has the number now. Remove it, or give it the new number.
- A copy that wasn't mended supplies a missing flipper by the numbers that it wrote. So its A102 can give the wrong flipper to the mended record's A102. It's then reported as a copy that differs.
- A record that's half mended, so that it has A102 twice, has both changed.

## When a link is refused
Sightings that share a number are one turtle, unless her history would then have:
- two species;
- a shell that shrank by over 5 cm, or grew by over 5 cm plus 2 cm a year;
- a tag that changed flippers, or was read before it was applied or after it was removed;
- a tag that came back after its flipper was seen with another tag and without it;
- nests 1 to 6 days apart, or on two beaches in one night;
- a nest or crawl on a night after she was found dead. She may be found dead again, however much later.

Both turtles are then printed, with the records that clash. A copy that differs from the record that was used is shown under it in the same way. If it disagrees with a species, shell or flipper that the used record doesn't give itself, its line names the record that supplied each, as in `The shell is from south/1.` For a species that's known only from her other sightings, that's the record that gave it to the earliest.

## Numbers that were read together
A number on a sighting isn't called misread if another sighting has both that number and another of this sighting's numbers. The other sighting may be any turtle's, printed or not, with any flippers and events, but it doesn't count if both have a species and they differ. Each sighting goes by its own numbers, as you've approved them, and its copies aren't other sightings. This holds whether or not the suspected sighting is printed.

The rule has limits:
- It can't help a sighting with one number, or with numbers that were never read together on another. If swapped flippers or another slip has split that sighting off, its number may still be called a stranger's.
- A misreading that a late copy repeats looks like two sightings that agree, so it isn't suggested until that copy is approved.

So settle swapped flippers and late copies first, and run again.

## What a server has to answer
`GET /sightings?tags=A,B` returns every record with any of those numbers, ignoring case, spaces and hyphens in the stored ones. `GET /sightings?ids=1,2` returns the records with those ids. A request has up to 50, and the commas are percent-encoded. No match is an empty list, not a 404. A reply that's cut short is tried again, with or without a Content-Length, up to four tries in all.

    {"project": "south", "sightings": [
      {"id": "301", "copy_of": {"project": "north", "id": "433"},
       "night": "2019-08-02", "beach": "Playa Norte", "activity": "nest",
       "species": "green", "shell_cm": 104.4,
       "tags": [{"number": "CR4102", "flipper": "front_left", "event": "seen"}]}]}

- `project` and `id` are strings of letters, digits, `.`, `_` and `-`. `night` is the date on which the patrol began.
- `activity` is nest, crawl or dead. `species` is green, leatherback, hawksbill, loggerhead, olive_ridley, kemps_ridley or flatback. `shell_cm` is the curved length, up to 300.
- `flipper` is front_left, front_right, rear_left or rear_right. `event` is seen, applied or removed.
- `copy_of`, `species`, `shell_cm`, `flipper` and `event` may be left out, or null.
- A flipper with no tag has no entry in `tags`, or one whose `number` is a placeholder. A server must leave out any placeholder that isn't listed below, such as 9999, or it's followed like a real number.

## Placeholders
A number is a placeholder if, ignoring case, spaces and hyphens, it's empty, is all zeros, or is NONE, NA, N/A, NOTAG or UNKNOWN. A record is read as if its entries with a placeholder weren't there, whatever their flipper or event. A placeholder is never searched for, suggested or guessed. As one of the night's numbers, or in an approval, it's a mistake.

## What's proved, and what isn't
A record is one entry on a project's server. A sighting is one visit by a turtle: a record and its copies.

The rules below are proved for any records, in any run that finishes. Each is proved of one step, between the search and the printed text. That the command gives each step the right input, including your approvals and no others, is only tested.

Copies, judged by their marks as you've approved them, and by their values as they were written:
- A record's mark changes only as an approval for that record asks, and that changes nothing else on it. Which of those approvals are followed is only tested, and so is that none brings two species into one sighting.
- Each record is in exactly one sighting.
- A marked copy is in one sighting with its original and the other copies of it.
- Two unmarked records are one sighting if they have the same night, beach, activity, species and numbers, unless they have no numbers or you've said that either is not a copy. A marked copy whose original wasn't found is matched in that way too, unless that would merge two originals.
- Nothing else makes two records one sighting. Two unmarked records that differ in any of those five are never one.
- A sighting says what its original says, and takes from its copies only a missing species, length or flipper. Which record is used when there's no single original is only tested.

Links, judged by what each sighting says. What a copy says against its original isn't checked here, so a project's wrong mark can put a hawksbill's record in a green turtle's row. That it's then reported as a copy that differs is only tested.
- Each sighting is in exactly one turtle.
- No turtle has sightings of two species, even through one of unknown species, and even after an approval.
- No two of a turtle's sightings break the rules under "When a link is refused", and no tag of hers comes back.
- Sightings that share a number are one turtle, unless their two turtles together would break one of those rules. Which turtle gets a sighting that fits two is only tested.
- Two sightings are one turtle only if a chain of exactly matching numbers leads from one to the other. That the chain stays within her own sightings, and doesn't pass through another turtle's, is only tested.

Misreadings:
- The printed turtles are built before any lookalike is worked out or searched for, so a lookalike changes no history.
- A number on a sighting isn't called misread if it was read together with another of its numbers on a second sighting that could be of the same species. That the other misreadings are still suggested is only tested.

Corrections:
- A number, night, activity, length, flipper or event changes only as an approval asks. The approval has to name that value and one of the sighting's records.
- Such an approval is followed on each of the sighting's records that has the value, unless another approval for the same value is followed instead, or the value is a number and an approval for it asks for one that the record already has and keeps. That the last one wins is only tested.
- No number is changed into one that its record already has and keeps. That approvals in a circle are never followed is only tested.
- Once a record has the numbers that its approvals gave it, they don't change its numbers again, unless it gained a number that has an approval of its own.
- A length or flipper that's corrected to `none` is taken from a copy, if one has it. Nothing else changes.
- Each approval that changed a number counts as followed. For other corrections, that's only tested, and so is which of them the report lists.

Histories:
- No record is in two of the histories, or twice in one. Each history is in date order.
- If the search found a sighting with one of the night's numbers, or with a number from a printed history, then it's in a history. This goes by the numbers as you've approved them, and leaves out what only a lookalike found. That the histories include no strangers is only tested.
- An interval is the number of days since the latest earlier nest in the history.

Nests by season:
- A turtle has one nest for each night on which one of her sightings is a nest. It's credited to the project of each such sighting, and a copy adds no project.
- Each nest is put in the season that its night falls in, and in no other. No season is listed without a nest.
- The counts by project are exact and in order of name, and leave out just the projects with no nest.
- For the same histories, the "In all" line is the same for every month.
- That each line adds up the right nests, even the "In all" line, is only tested. So are the lines' order, the seasons' names, and that the rest of the report and the exit code stay the same.

The proofs rely on three small helpers that are only tested: whether two beaches' names match, whether a record has a number, and whether a sighting has a record.

These are also only tested:
- The search finds everything, or says that it failed.
- Replies are read correctly, and placeholders change nothing. A reply that's cut short is tried again and never used.
- The answers to the night's numbers, the contradictions, and the reasons why an approval wasn't used. That a refused link has a reason to print is checked on every run.
- If an approved number takes a sighting out of the report, the report says so.
- All else about the suggestions, including that each is followed as printed.
- The report's text.

The main test of those runs the whole command on drawn records, copies and approvals. It compares the turtles named for the night's numbers, the printed rows, their intervals, the refused links, the copies that differ, the records that supplied what they contradict, and what became of each approval with a plain model, src/model.tests, which has its own code for every rule and never looks for lookalikes. Another runs the command in the same way, and checks that no number is called misread that the model finds with another on a second sighting. A third compares the nests by season with the model's, for several months, and the rest of the report with a run without `--seasons`.

A misread number that fits a similar turtle in every way can't be told from a true one. On 138,000 made-up records of 20,000 turtles, the histories of 200 were exact when the records were. With 2% of readings wrong, 7 of the 333 printed histories mixed two animals, four in five suggestions were right, and they found five in six of the slips. A misread number can also look like swapped flippers. With flippers swapped on 2% of sightings and 30% of unmarked copies dated next morning, 33 of the 200 histories were broken, and none was once those two kinds of suggestion were accepted. Those records had no misread number, but there were 6 suggestions of one, on 3 sightings, and accepting those too left 3 histories broken. Such a run takes two or three seconds against local servers, even with a file of 7,000 approvals.
