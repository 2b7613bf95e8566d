#!/usr/bin/env python3
# Runs the built program on decades of made-up records, with misread numbers and placeholders.
import itertools
import re
import sys

sys.dont_write_bytecode = True
from made_up import histories, met, population, report

# With misread digits, no record is in two histories, and most slips are found.
projects, turtle_of, latest, misreadings = population(misread_rate=0.02)
text = report(projects, [latest[turtle] for turtle in met])
printed = histories(text)
names = [name for history in printed for name in history]
assert len(names) == len(set(names))

# A misread number that fits a similar turtle in every way can't be told from a true one.
mixed = [history for history in printed if len({turtle_of[name] for name in history}) > 1]
assert len(mixed) <= 0.025 * len(printed), (len(mixed), len(printed))

offered = set(re.findall(r"--approve (\S+)", text))
swaps = {each for each in offered if ":flipper:" in each}
suggested = offered - swaps
shown = set(names)
planted = {each for each in misreadings if each.split(":")[0] in shown}
assert len(suggested & misreadings) >= 0.8 * len(suggested)
assert len(suggested & planted) >= 0.8 * len(planted)

# A number that's misread as a stranger's can look like swapped flippers, but nothing else does.
assert {each.split(":")[0] for each in swaps} <= {each.split(":")[0] for each in misreadings}

# A placeholder on every one of a project's records changes nothing.
for record, number in zip(projects["north"], itertools.cycle(["0", "none", "N/A", ""])):
    record["tags"] = [{"number": number, "flipper": "rear_left"}, *record["tags"]]
assert report(projects, [latest[turtle] for turtle in met]) == text

# A project that writes 9999 for "no tag" gives one number to hundreds of unrelated records.
unrelated = range(0, len(projects["north"]), 100)
for record in projects["north"][::100]:
    record["tags"] = [*record["tags"], {"number": "9999"}]
shown = {name for history in histories(report(projects, ["9999"])) for name in history}
assert all(f"north/{at}" in shown for at in unrelated)
