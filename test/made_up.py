# Makes up decades of records, where it's known which turtle is which, and runs the built program on them.
import datetime
import itertools
import random
import re
import time

from program import serve, turtles

TURTLES = 20_000
MET_TONIGHT = 200
met = random.Random(2).sample(range(TURTLES), MET_TONIGHT)
SLIPS = {"0": "8", "1": "7", "2": "7", "3": "8", "4": "9", "5": "6", "6": "5", "7": "1", "8": "3", "9": "4"}


def population(misread_rate):
    """Returns the records, each record's turtle, each turtle's latest tag, and the misreadings."""
    rng = random.Random(1)
    projects, turtle_of, latest, misreadings = {"north": [], "south": []}, {}, [], set()
    serial = itertools.count(10_000)

    def file(project, record):
        projects[project].append({**record, "id": str(len(projects[project]))})
        return f"{project}/{len(projects[project]) - 1}"

    for turtle in range(TURTLES):
        species, shell = rng.choices([("green", 105), ("leatherback", 152)], [4, 1])[0]
        shell, year, worn = rng.gauss(shell, 5), rng.randint(1990, 2012), {}
        for _ in range(rng.randint(1, 4)):
            night = datetime.date(year, 6, 1) + datetime.timedelta(rng.randint(0, 90))
            for _ in range(rng.randint(1, 4)):
                if worn and rng.random() < 0.15:
                    del worn[rng.choice(list(worn))]

                tags, slips = [], []
                for flipper in ["front_left", "front_right"]:
                    event = "seen" if flipper in worn else "applied"
                    number = worn[flipper] = worn.get(flipper) or f"T{next(serial)}"
                    if event == "seen" and rng.random() < misread_rate:
                        at = rng.randint(1, 5)
                        number = number[:at] + SLIPS[number[at]] + number[at + 1:]
                        slips.append(f"{number}={worn[flipper]}")
                    tags.append({"number": number, "flipper": flipper, "event": event})

                project, other = rng.sample(list(projects), 2)
                record = {"night": str(night), "beach": project, "activity": "nest", "species": species,
                          "shell_cm": shell + rng.uniform(-1.5, 1.5), "tags": tags}
                name = file(project, record)
                names = [name]
                if rng.random() < 0.1:
                    mark = {"project": project, "id": name.split("/")[1]} if rng.random() < 0.5 else None
                    names.append(file(other, {**record, "copy_of": mark}))

                turtle_of.update((each, turtle) for each in names)
                misreadings.update(f"{each}:{slip}" for each in names for slip in slips)
                night += datetime.timedelta(rng.randint(10, 14))
            year += rng.randint(2, 4)
        latest.append(worn["front_left"])

    return projects, turtle_of, latest, misreadings


def report(projects, arguments):
    server = serve.start(0, projects)
    start = time.monotonic()
    run = turtles(server, *arguments)
    assert run.returncode == 0, (run.returncode, run.stderr)
    print(f"{sum(map(len, projects.values()))} records, {len(arguments)} arguments: {time.monotonic() - start:.1f} s")
    server.shutdown()
    return run.stdout


def histories(text):
    """Returns the names of the records in each printed history."""
    sections = [section for section in text.split("\n\n") if section.startswith("Turtle ")]
    return [re.findall(r"\w+/\d+", section) for section in sections]
