#!/usr/bin/env python3
# Runs the built program on decades of made-up records, in which no number is misread.
import collections
import datetime
import pathlib
import random
import re
import sys

sys.dont_write_bytecode = True
from made_up import MET_TONIGHT, histories, met, population, report

# With no mistakes in the records, the histories are exactly the real ones.
projects, turtle_of, latest, _ = population(misread_rate=0)
text = report(projects, [latest[turtle] for turtle in met])
real = collections.defaultdict(list)
for name, turtle in turtle_of.items():
    real[turtle].append(name)
assert sorted(map(sorted, histories(text))) == sorted(sorted(real[turtle]) for turtle in met)
assert "Contradictions" not in text and "Likely misreadings" not in text

# Each of their visits was a nest, on the beach of the project that recorded it. Only a mark can show
# which of two matching records is the copy, so without one it's north's.
recorded_by = {}
for project, records in projects.items():
    for record in records:
        turtle = turtle_of[f"{project}/{record['id']}"]
        if turtle in met and not record.get("copy_of"):
            recorded_by.setdefault((turtle, record["night"]), project)
shares = collections.Counter(recorded_by.values())
counted = report(projects, [latest[turtle] for turtle in met] + ["--seasons", "8"])
before, lines = counted.split("\nNests by season\n")
*seasons, in_all = lines.splitlines()
assert before == text
assert in_all == f"  In all: {len(recorded_by)} nests (north {shares['north']}, south {shares['south']})"
assert sum(int(line.split(": ")[1].split()[0]) for line in seasons) == len(recorded_by) > 1000

# Left and right are swapped on 2% of sightings, and 30% of unmarked copies are dated next morning.
projects, turtle_of, latest, _ = population(misread_rate=0)
rng, original_of, approvals = random.Random(3), {}, []
named = [(f"{project}/{record['id']}", record) for project in projects for record in projects[project]]
for name, record in named:
    if "copy_of" in record:
        continue
    # A copy has the very same list of tags as its original, so a swap changes both.
    original_of[id(record["tags"])] = name
    if rng.random() < 0.02:
        left, right = record["tags"]
        left["flipper"], right["flipper"] = right["flipper"], left["flipper"]
        approvals += [f"{name}:flipper:{left['number']}:FR=FL", f"{name}:flipper:{right['number']}:FL=FR"]
for name, record in named:
    if record.get("copy_of", "original") is None and rng.random() < 0.3:
        record["night"] = str(datetime.date.fromisoformat(record["night"]) + datetime.timedelta(1))
        approvals.append(f"{name}:copy-of:{original_of[id(record['tags'])]}")


def broken(text):
    """Returns how many of the turtles that were met have no history with just their records."""
    printed = [sorted(history) for history in histories(text)]
    return sum(sorted(real[turtle]) not in printed for turtle in met)


tonight = [latest[turtle] for turtle in met]
text = report(projects, tonight)
offered = re.findall(r"--approve (\S+:(?:flipper|copy-of):\S+)", text)
accepted = report(projects, tonight + [word for each in offered for word in ["--approve", each]])
assert set(offered) <= set(approvals) and "wasn't used" not in accepted
assert broken(text) > 20 and broken(accepted) == 0, (broken(text), broken(accepted))

# No number was misread, so one is only suspected where its pair was read on no other visit.
visits_with, pair_on = collections.defaultdict(set), {}
for name, record in named:
    pair_on[name] = frozenset(tag["number"] for tag in record["tags"])
    visits_with[pair_on[name]].add(id(record["tags"]))
suspected = re.findall(r"--approve (\w+/\d+):\w+=", text)
confirmed = [name for name in suspected if len(visits_with[pair_on[name]]) > 1]
print(f"{len(suspected)} suggestions of a misread number")
assert not confirmed, f"{len(confirmed)} were read together on another visit"

# A file that settles every slip in every season gives the real histories.
pathlib.Path("approved.txt").write_text("\n".join(approvals))
print(f"{len(approvals)} approvals")
text = report(projects, tonight + ["--approvals", "approved.txt"])
assert broken(text) == 0 and len(histories(text)) == MET_TONIGHT
assert "wasn't used" not in text and "Likely misreadings" not in text
