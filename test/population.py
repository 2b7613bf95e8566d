#!/usr/bin/env python3
# Runs the built program on decades of made-up records, where it's known which turtle is which.
import collections
import datetime
import itertools
import os
import pathlib
import random
import re
import subprocess
import sys
import time

sys.dont_write_bytecode = True
sys.path.insert(0, str(pathlib.Path(__file__).resolve().parent.parent / "demo"))
import serve

TURTLES = 20_000
MET_TONIGHT = 200
SLIPS = {"0": "8", "1": "7", "2": "7", "3": "8", "4": "9", "5": "6", "6": "5", "7": "1", "8": "3", "9": "4"}


def population(misread_rate):
    """Returns the records, each record's turtle, each turtle's latest tag, and the misreadings."""
    rng = random.Random(1)
    projects, turtle_of, latest, misreadings = {"north": [], "south": []}, {}, [], set()
    serial = itertools.count(10_000)

    def file(project, record):
        projects[project].append({**record, "id": str(len(projects[project]))})
        return f"{project}/{len(projects[project]) - 1}"

    for turtle in range(TURTLES):
        species, shell = rng.choices([("green", 105), ("leatherback", 152)], [4, 1])[0]
        shell, year, worn = rng.gauss(shell, 5), rng.randint(1990, 2012), {}
        for _ in range(rng.randint(1, 4)):
            night = datetime.date(year, 6, 1) + datetime.timedelta(rng.randint(0, 90))
            for _ in range(rng.randint(1, 4)):
                if worn and rng.random() < 0.15:
                    del worn[rng.choice(list(worn))]

                tags, slips = [], []
                for flipper in ["front_left", "front_right"]:
                    event = "seen" if flipper in worn else "applied"
                    number = worn[flipper] = worn.get(flipper) or f"T{next(serial)}"
                    if event == "seen" and rng.random() < misread_rate:
                        at = rng.randint(1, 5)
                        number = number[:at] + SLIPS[number[at]] + number[at + 1:]
                        slips.append(f"{number}={worn[flipper]}")
                    tags.append({"number": number, "flipper": flipper, "event": event})

                project, other = rng.sample(list(projects), 2)
                record = {"night": str(night), "beach": project, "activity": "nest", "species": species,
                          "shell_cm": shell + rng.uniform(-1.5, 1.5), "tags": tags}
                name = file(project, record)
                names = [name]
                if rng.random() < 0.1:
                    mark = {"project": project, "id": name.split("/")[1]} if rng.random() < 0.5 else None
                    names.append(file(other, {**record, "copy_of": mark}))

                turtle_of.update((each, turtle) for each in names)
                misreadings.update(f"{each}:{slip}" for each in names for slip in slips)
                night += datetime.timedelta(rng.randint(10, 14))
            year += rng.randint(2, 4)
        latest.append(worn["front_left"])

    return projects, turtle_of, latest, misreadings


def report(projects, arguments):
    server = serve.start(0, projects)
    url = f"http://127.0.0.1:{server.server_port}"
    settings = {"HOME_PROJECT_URL": f"{url}/north", "PARTNER_PROJECT_URL": f"{url}/south"}
    start = time.monotonic()
    run = subprocess.run([os.environ["PROGRAM"], *arguments], env={**os.environ, **settings},
                         stdout=subprocess.PIPE, text=True, check=True, timeout=120)
    print(f"{sum(map(len, projects.values()))} records, {len(arguments)} arguments: {time.monotonic() - start:.1f} s")
    server.shutdown()
    return run.stdout


def histories(text):
    """Returns the names of the records in each printed history."""
    sections = [section for section in text.split("\n\n") if section.startswith("Turtle ")]
    return [re.findall(r"\w+/\d+", section) for section in sections]


# With no mistakes in the records, the histories are exactly the real ones.
projects, turtle_of, latest, _ = population(misread_rate=0)
met = random.Random(2).sample(range(TURTLES), MET_TONIGHT)
text = report(projects, [latest[turtle] for turtle in met])
real = collections.defaultdict(list)
for name, turtle in turtle_of.items():
    real[turtle].append(name)
assert sorted(map(sorted, histories(text))) == sorted(sorted(real[turtle]) for turtle in met)
assert "Contradictions" not in text and "Likely misreadings" not in text

# Each of their visits was a nest, on the beach of the project that recorded it. Only a mark can show
# which of two matching records is the copy, so without one it's north's.
recorded_by = {}
for project, records in projects.items():
    for record in records:
        turtle = turtle_of[f"{project}/{record['id']}"]
        if turtle in met and not record.get("copy_of"):
            recorded_by.setdefault((turtle, record["night"]), project)
shares = collections.Counter(recorded_by.values())
counted = report(projects, [latest[turtle] for turtle in met] + ["--seasons", "8"])
before, lines = counted.split("\nNests by season\n")
*seasons, in_all = lines.splitlines()
assert before == text
assert in_all == f"  In all: {len(recorded_by)} nests (north {shares['north']}, south {shares['south']})"
assert sum(int(line.split(": ")[1].split()[0]) for line in seasons) == len(recorded_by) > 1000

# With misread digits, no record is in two histories, and most slips are found.
projects, turtle_of, latest, misreadings = population(misread_rate=0.02)
text = report(projects, [latest[turtle] for turtle in met])
printed = histories(text)
names = [name for history in printed for name in history]
assert len(names) == len(set(names))

# A misread number that fits a similar turtle in every way can't be told from a true one.
mixed = [history for history in printed if len({turtle_of[name] for name in history}) > 1]
assert len(mixed) <= 0.025 * len(printed), (len(mixed), len(printed))

offered = set(re.findall(r"--approve (\S+)", text))
swaps = {each for each in offered if ":flipper:" in each}
suggested = offered - swaps
shown = set(names)
planted = {each for each in misreadings if each.split(":")[0] in shown}
assert len(suggested & misreadings) >= 0.8 * len(suggested)
assert len(suggested & planted) >= 0.8 * len(planted)

# A number that's misread as a stranger's can look like swapped flippers, but nothing else does.
assert {each.split(":")[0] for each in swaps} <= {each.split(":")[0] for each in misreadings}

# A placeholder on every one of a project's records changes nothing.
for record, number in zip(projects["north"], itertools.cycle(["0", "none", "N/A", ""])):
    record["tags"] = [{"number": number, "flipper": "rear_left"}, *record["tags"]]
assert report(projects, [latest[turtle] for turtle in met]) == text

# A project that writes 9999 for "no tag" gives one number to hundreds of unrelated records.
unrelated = range(0, len(projects["north"]), 100)
for record in projects["north"][::100]:
    record["tags"] = [*record["tags"], {"number": "9999"}]
shown = {name for history in histories(report(projects, ["9999"])) for name in history}
assert all(f"north/{at}" in shown for at in unrelated)

# Left and right are swapped on 2% of sightings, and 30% of unmarked copies are dated next morning.
projects, turtle_of, latest, _ = population(misread_rate=0)
rng, original_of, approvals = random.Random(3), {}, []
named = [(f"{project}/{record['id']}", record) for project in projects for record in projects[project]]
for name, record in named:
    if "copy_of" in record:
        continue
    # A copy has the very same list of tags as its original, so a swap changes both.
    original_of[id(record["tags"])] = name
    if rng.random() < 0.02:
        left, right = record["tags"]
        left["flipper"], right["flipper"] = right["flipper"], left["flipper"]
        approvals += [f"{name}:flipper:{left['number']}:FR=FL", f"{name}:flipper:{right['number']}:FL=FR"]
for name, record in named:
    if record.get("copy_of", "original") is None and rng.random() < 0.3:
        record["night"] = str(datetime.date.fromisoformat(record["night"]) + datetime.timedelta(1))
        approvals.append(f"{name}:copy-of:{original_of[id(record['tags'])]}")


def broken(text):
    """Returns how many of the turtles that were met have no history with just their records."""
    printed = [sorted(history) for history in histories(text)]
    return sum(sorted(real[turtle]) not in printed for turtle in met)


tonight = [latest[turtle] for turtle in met]
text = report(projects, tonight)
offered = re.findall(r"--approve (\S+:(?:flipper|copy-of):\S+)", text)
accepted = report(projects, tonight + [word for each in offered for word in ["--approve", each]])
assert set(offered) <= set(approvals) and "wasn't used" not in accepted
assert broken(text) > 20 and broken(accepted) == 0, (broken(text), broken(accepted))

# No number was misread, so one is only suspected where its pair was read on no other visit.
visits_with, pair_on = collections.defaultdict(set), {}
for name, record in named:
    pair_on[name] = frozenset(tag["number"] for tag in record["tags"])
    visits_with[pair_on[name]].add(id(record["tags"]))
suspected = re.findall(r"--approve (\w+/\d+):\w+=", text)
confirmed = [name for name in suspected if len(visits_with[pair_on[name]]) > 1]
print(f"{len(suspected)} suggestions of a misread number")
assert not confirmed, f"{len(confirmed)} were read together on another visit"

# A file that settles every slip in every season gives the real histories.
pathlib.Path("approved.txt").write_text("\n".join(approvals))
print(f"{len(approvals)} approvals")
text = report(projects, tonight + ["--approvals", "approved.txt"])
assert broken(text) == 0 and len(histories(text)) == MET_TONIGHT
assert "wasn't used" not in text and "Likely misreadings" not in text
