# Notes

## Rules that must always hold
1. Each sighting belongs to at most one turtle.
2. A record that was copied between projects counts once.
3. Animals of different species are never merged, however many numbers they share. No approval brings different species together, in a sighting or in a turtle.
4. A suggestion changes no history until I approve it, and its "To accept:" line is followed as printed. The search for lookalikes changes no history.
5. A link that can't be right is never made, and I'm told why.
6. A history has every sighting that its tags lead to, or I'm told that it may not.
7. Adding placeholders to any records changes nothing in the report or the exit code.
8. No history is ever built from part of a reply.
9. A correction changes only the value that it names, on that one sighting, and only where a record says WRITTEN.
10. A number is never called misread on a sighting when another sighting that could be of her species has it together with another of that sighting's numbers.
11. `--seasons` adds a last section, and changes nothing else in the report, nor the exit code.
12. The month that's given to `--seasons` never changes the last line.
13. If an approved number takes a sighting out of my report, the report says so.
14. Once a project mends a record as my approvals of numbers had it, the approvals that were followed on that record don't change it again.

## Other rules

### Numbers and replies
- The patrol gives only the night's numbers. Tonight's species and lengths are only checked once they're in a project's records, and two numbers typed together aren't assumed to be on one animal.
- Leading zeros count in a number. Beaches' names ignore case and surrounding spaces. Lengths are compared to the millimeter. A tag with no event says `seen`.
- A record is read as if its entries with a placeholder weren't there, whatever their flipper or event. A placeholder is never searched for, suggested or guessed. As one of the night's numbers, or in an approval, it's a mistake.
- A `number` that's missing, null or a bare 0 makes its record unreadable. An unreadable record gives the warning and exit code 1 even if it was only fetched as a lookalike, since it may be the misread one.
- A call to a server is tried up to four times, for 30 seconds each. Any reply that's cut short uses one of those tries, and is tried again. With no Content-Length, a 2xx is taken to be cut short if it's empty or its JSON stops before its end, even if its chunks end properly. A whole reply that isn't the expected JSON, such as a 204, gets no second try.

### Copies
- Copies are settled first, from `copy-of`, `not-a-copy` and the records as written. Corrections follow, so they never make or part a copy.
- Unmarked records that match are one sighting even within one project, and even if their shells or flippers clash. Only `not-a-copy` or `copy-of` can part them.
- If the original wasn't found, a copy of it overrules the copies made from that copy. Among equals, or where the marks run in a circle, the first by project and id stands. A copy only supplies a flipper if it wrote the same number.
- A copy that only a lookalike finds is no evidence, until the night's numbers or an approval, even an unused one, lead to it. It's reported as a copy that differs, with its sighting's corrections, but it supplies no species, length or flipper and can't stand for the sighting.
- A copy also differs if it alone says that a tag was applied or removed. Under each copy that differs are two rows: the record that was used, with whatever its copies supplied, and then the copy, with only what it says itself.
- If a copy disagrees with a species, shell or flipper that the used record doesn't give itself, its line names the record that supplied each, as in `The shell is from south/1.` A value that's corrected to `none` isn't given by its record. Flippers are named in the order of the used record's tags. A species that's known only from her other sightings is from the record that gave it to the earliest.

### Links and the report
- A clash refuses a link even if it's only left and right swapped on a data sheet, until it's corrected.
- A tag's flipper need only be written down once for the rule on a tag that came back to apply to all of its readings. So does that of the tag that took its place.
- Two sightings of one turtle's nest on one night and beach count as one nest, and are reported as a contradiction. So are a date after today in UTC, and a number that's twice on one record.
- Where a sighting fits either of two turtles that can't be one, it goes with a sighting that has two of its numbers, or else by the number that was seen first.
- The report has the night's turtles, and those that they lead to through refused links or overruled copies, apart from a copy that only a lookalike found. Where several share a number, each is set against the first seen with it.
- One of the night's numbers names each turtle that has it on any record, and says so if it's only on an overruled copy.
- Checks, intervals, suggestions, counts of nests and all printed rows use the corrected values. Only a "To accept:" line has the number and the flipper as the project wrote them.
- The nests by season are those in the printed turtles' headings, which leave out crawls and deaths. So a nest that's dated in the future counts, and so do the nests of a turtle who's only printed for a refused link. A copy of a third project's record counts for the project that has the copy. Projects' names are put in order with capitals first, and a count has no commas, as in `1200 nests`. With no nests, the one line is `In all: 0 nests`.

### Suggestions
- A lookalike is one slip away: a confusable character (src/tag.stet lists them), or two neighbors swapped.
- A record is suspected of a misreading only if one of its numbers was read on that turtle no other time, and only if the corrected history passes every check. If its other tag agrees with a suggestion, those without such support are dropped.
- A newly applied tag is only suspected of being a number that was read at least twice, and never applied.
- Under rule 10, either sighting may be any turtle's, printed or not, with any flippers and events. Each goes by its own numbers, and its copies aren't other sightings. A suggestion that's ruled out in this way hides no other.
- An approval's MEANT isn't called misread on its sighting while one of that sighting's records has WRITTEN, even if the approval isn't followed because MEANT is already there.
- An approval corrects a number, and doesn't choose a turtle. So a suggestion says that it may turn out otherwise if the history that it would make shares a number with another.
- One of the night's numbers gets guesses only if no living turtle still wears it: a tag is gone once it's removed, or another takes its place.
- Swapped flippers are suggested for a printed sighting with exactly two numbers, on different flippers, if more readings have those numbers on each other's flippers than on these. Each printed sighting's readings count once, including its own, unless both sightings have a species and they differ. One with both numbers has two readings, so a sighting is outvoted by three others that have just one of its numbers, and not by two.
- A copy dated next morning is suggested for two printed nests that are one night apart, with the same beach, species and numbers, if each is a lone unmarked record and their projects differ. It isn't if I've said that the later is not a copy. Neither this nor a swap promises a join.

### Approvals
- There can be only one file, and a line of it ends in a carriage return, a line feed or that pair. A mistake in an approval is quoted, unless it's a placeholder, and has its line if it's in the file.
- The command line comes after the file. The last correction of a written value wins, and so does the last `copy-of` or `not-a-copy` for a record. If that one isn't followed, no earlier one takes its place.
- Corrections don't chain, and a missing length or flipper can't be corrected.
- Whether a record already has MEANT is judged for each record of a sighting by itself. Approvals of numbers that run in a circle are never followed on a record that has all of their numbers. One whose MEANT is its WRITTEN is such a circle, so it cancels the earlier ones and is itself unused.
- `copy-of` takes the place of a record's mark. It isn't followed if its sighting would then have a species other than the record's own, or if any two records of different species would come together. To turn a project's mark around, add `not-a-copy` for the other record, or the marks run in a circle.
- Records that are marked as copies of a `not-a-copy` record stay with it. That approval isn't followed if the copies that it lets go would be matched with another species. A record whose approval isn't followed keeps its project's mark.
- Approvals about copies whose records are connected by marks, by approvals or by saying the same are followed together if they can be, and otherwise one at a time, earlier ones first. So a later approval may clear the way for an earlier `copy-of`, by taking a record of another species out of the sighting.
- The records that an approval names are fetched by id and searched from, except for a number's approval, whose two numbers are searched for. If one isn't found, as a third project's never is, the approval is unused.
- An approval of a number is listed as followed if it changed any record of its sighting. Its reason is only that the record already has MEANT if it's the last for its WRITTEN, and one of those records has WRITTEN.
- Between the followed approvals and the unused ones, in the order given, are the numbers that kept a sighting out of the report, as in `A100 on north/2 was taken as Q555 (not printed).` One is listed there if its WRITTEN is one of the night's numbers, or is on a printed turtle's record as approved.
