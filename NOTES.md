# Notes

## Open questions
- **Does either project write a placeholder, such as 0 or NONE, for "no tag"?** It's taken for a real number, and so joins strangers into false histories. With 0 on the right flipper of 2,000 different turtles, they were printed as 15, with only the clashes between those as a warning. That took 5 seconds, and 8,000 took 85, since the time grows with the square. If there are such numbers, name them, and they can be dropped as records are read. Until then, a server has to leave them out.
- **Are two unmarked records a copy if their shells or flippers clash?** They are, even within one project, if the night, beach, activity, species and numbers match, so that a mistyped copy never counts twice. The difference is reported. But if a misreading gave two turtles one number on one night, one nest is hidden, and an approval can't part them, since it changes both. The alternative is to print them as two turtles.
- **What do the projects' servers speak?** SPEC.md doesn't say, so the program defines a small read-only API, with no sign-in. A real project would need an adapter in front of its database.
- **Where does "can't be right" begin?** The limits are a programmer's guesses for nesting females, and a biologist should confirm them: two measurements of a shell may differ by 5 cm, a shell grows at most 2 cm a year, and nests are at least 7 days apart.
- **Should a small contradiction break a link?** Every one does, even left and right swapped on a data sheet, because a false history misleads more than a history in two pieces. Both pieces are printed, and they join once the project corrects its record.
- **Is "the night's tag numbers" all that the patrol gives?** It's taken to be. Tonight's species and lengths are only checked once they're in a project's records, and two numbers typed together aren't assumed to be on one animal.
- **Should a copy that only a lookalike finds count as evidence?** It doesn't. A copy whose numbers were all mistyped can turn up in the search for lookalikes. It's then reported as a copy that differs, but it supplies no species, length or flipper and can't stand for the sighting, since a guess at a number would otherwise change a history. So if it alone says "hawksbill", her history stays joined to a green turtle's, and you're told that the copy differs. It counts once the night's numbers or any approval, even an unused one, lead to its number, which the report doesn't print. A copy that's mistyped by more than one slip isn't found at all, since a server can't be asked for a record's copies.

## Rules that must always hold
1. Each sighting belongs to at most one turtle.
2. A record that was copied between projects counts once.
3. Animals of different species are never merged, however many numbers they share.
4. A suggested misreading never joins two histories until I approve it. The search for lookalikes changes no history.
5. A link that can't be right is never made, and I'm told why.
6. A history has every sighting that its tags lead to, or I'm told that it may not.

## Other rules
- A tag number ignores case, spaces and hyphens. Leading zeros count.
- A copy is a record with `copy_of`, or one with the same night, beach, activity, species and numbers as another. Beaches' names ignore case and surrounding spaces. Numbers are compared as the projects wrote them, before any approval.
- A marked copy is matched by what it says only if its original wasn't found, and never so as to merge two unmarked records that differ.
- An original overrules its copies, which only supply a missing species, length or flipper. If the original wasn't found, a copy of it overrules the copies made from that copy. Among equals, or where the marks run in a circle, the first by project and id stands. A copy that differs is reported, as is one that alone says that a tag was applied or removed.
- A tag's flipper need only be written down once for the rule on a tag that came back to apply to all of its readings. So does that of the tag that took its place.
- Two other records of one turtle's nest on one night and beach count as one nest, and are reported. So are a date after today in UTC, and a number that's twice on one record.
- Where a sighting fits either of two turtles that can't be one, it goes with a sighting that has two of its numbers, or else by the number that was seen first. Its row isn't marked as a toss-up.
- The report has the night's turtles, and those that they lead to through refused links or overruled copies, apart from a copy that only a lookalike found. Where several share a number, each is set against the first seen with it.
- One of the night's numbers names each turtle that has it on any record, and says so if it's only on an overruled copy.
- A lookalike is one slip away: a confusable character (src/tag.stet lists them), or two neighbors swapped.
- A record is suspected of a misreading only if one of its numbers was read on that turtle no other time, and only if the corrected history passes every check. If its other tag agrees with a suggestion, those without such support are dropped.
- An approval corrects a number, and doesn't choose a turtle. So a suggestion says that it may turn out otherwise if the history that it would make shares a number with another.
- A newly applied tag is only suspected of being a number that was read at least twice, and never applied.
- One of the night's numbers gets guesses only if no living turtle still wears it: a tag is gone once it's removed, or another takes its place. To follow a guess, run again with that number.
- An approval changes one sighting and its copies, and can't override a check. The last one for a reading wins, and the command line comes after the file. One that isn't followed on any of its records is pointed out. There can be only one file.
- An unreadable record gives the warning and exit code 1 even if it was only fetched as a lookalike, since it may be the misread one.
- A call to a server is tried up to four times, for 30 seconds each.
