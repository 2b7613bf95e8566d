# Notes

## Open questions
None.

## Rules that must always hold
1. Each sighting belongs to at most one turtle.
2. A record that was copied between projects counts once.
3. Animals of different species are never merged, however many numbers they share.
4. A suggested misreading never joins two histories until I approve it. The search for lookalikes changes no history.
5. A link that can't be right is never made, and I'm told why.
6. A history has every sighting that its tags lead to, or I'm told that it may not.
7. Adding placeholders to any records changes nothing in the report or the exit code.
8. No history is ever built from part of a reply.

## Other rules
- The servers speak the read-only API in README.md, with no sign-in.
- The patrol gives only the night's numbers. Tonight's species and lengths are only checked once they're in a project's records, and two numbers typed together aren't assumed to be on one animal.
- A tag number ignores case, spaces and hyphens. Leading zeros count.
- A placeholder is a string, like any other number. A `number` that's missing, null or a bare 0 makes its record unreadable.
- A copy is a record with `copy_of`, or one with the same night, beach, activity, species and numbers as another. Beaches' names ignore case and surrounding spaces. Numbers are compared as the projects wrote them, before any approval.
- Unmarked records that match are one sighting, even within one project, and even if their shells or flippers clash. The difference is reported, and an approval can't part them.
- A marked copy is matched by what it says only if its original wasn't found, and never so as to merge two unmarked records that differ.
- An original overrules its copies, which only supply a missing species, length or flipper. If the original wasn't found, a copy of it overrules the copies made from that copy. Among equals, or where the marks run in a circle, the first by project and id stands. A copy that differs is reported, as is one that alone says that a tag was applied or removed.
- Under each copy that differs are two rows. The first is the record that was used, with whatever its copies supplied. The second is the copy, with only what it says itself. Both have their numbers as approved.
- A copy that only a lookalike finds is no evidence, until the night's numbers or an approval, even an unused one, lead to it. It's reported as a copy that differs, but it supplies no species, length or flipper and can't stand for the sighting. One that's mistyped by more than one slip isn't found at all.
- Every contradiction breaks a link, even left and right swapped on a data sheet. The limits are those in README.md: 5 cm, 2 cm a year and 7 days.
- A tag's flipper need only be written down once for the rule on a tag that came back to apply to all of its readings. So does that of the tag that took its place.
- Two other records of one turtle's nest on one night and beach count as one nest, and are reported. So are a date after today in UTC, and a number that's twice on one record.
- Where a sighting fits either of two turtles that can't be one, it goes with a sighting that has two of its numbers, or else by the number that was seen first. Its row isn't marked as a toss-up.
- The report has the night's turtles, and those that they lead to through refused links or overruled copies, apart from a copy that only a lookalike found. Where several share a number, each is set against the first seen with it.
- One of the night's numbers names each turtle that has it on any record, and says so if it's only on an overruled copy.
- A lookalike is one slip away: a confusable character (src/tag.stet lists them), or two neighbors swapped.
- A record is suspected of a misreading only if one of its numbers was read on that turtle no other time, and only if the corrected history passes every check. If its other tag agrees with a suggestion, those without such support are dropped.
- An approval corrects a number, and doesn't choose a turtle. So a suggestion says that it may turn out otherwise if the history that it would make shares a number with another.
- A newly applied tag is only suspected of being a number that was read at least twice, and never applied.
- One of the night's numbers gets guesses only if no living turtle still wears it: a tag is gone once it's removed, or another takes its place. To follow a guess, run again with that number.
- An approval changes one sighting and its copies, and can't override a check. The last one for a reading wins, and the command line comes after the file. One that isn't followed on any of its records is pointed out. There can be only one file.
- An unreadable record gives the warning and exit code 1 even if it was only fetched as a lookalike, since it may be the misread one.
- A call to a server is tried up to four times, for 30 seconds each. Any reply that's cut short uses one of those tries, and is tried again. With no Content-Length, a 2xx is taken to be cut short if it's empty or its JSON stops before its end. A whole reply that isn't the expected JSON gets no second try.
