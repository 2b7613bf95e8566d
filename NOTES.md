# Notes

## Open questions
- **What do the projects' servers speak?** SPEC.md doesn't say, so the program defines a small read-only API, with no sign-in. A real project would need an adapter in front of its database.
- **Where does "can't be right" begin?** The limits are a programmer's guesses for nesting females, and a biologist should confirm them: two measurements of a shell may differ by 5 cm, a shell grows at most 2 cm a year, and nests are at least 7 days apart.
- **Should a small contradiction break a link?** Every one does, even left and right swapped on a data sheet, because a false history misleads more than a history in two pieces. Both pieces are printed, and they join once the project corrects its record.

## Rules that must always hold
1. Each sighting belongs to at most one turtle.
2. A record that was copied between projects counts once.
3. Animals of different species are never merged, however many numbers they share.
4. A suggested misreading never joins two histories until I approve it.
5. A link that can't be right is never made, and I'm told why.
6. A history has every sighting that its tags lead to, or I'm told that it may not.
