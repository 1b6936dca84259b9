"""Draws small restores, in which steps and files often take no time."""
from .library import LIBRARY
from .planner import MB, Copy

USUAL = {part: dict(LIBRARY[part]) for part in ["arm", "drive"]}


def draw_library(rng):
    LIBRARY["drives"] = rng.randint(1, 4)
    for part, timings in USUAL.items():
        for name, usual in timings.items():
            if name.endswith("_seconds"):
                LIBRARY[part][name] = rng.choice([0, 0, 0.001, usual, 300])


def draw_restore(rng):
    files = [f"f{i}" for i in range(rng.randint(1, 20))]
    ends, catalog = {f"T{i}": 0 for i in range(rng.randint(1, 8))}, []
    for file in files:
        size = rng.choice([0, 600 * MB, rng.randrange(30_000 * MB)])
        for tape in rng.choices(list(ends), k=rng.randrange(4)):
            offset = ends[tape] + rng.choice([0, 0, rng.randrange(60_000 * MB)])
            health = "healthy" if rng.randrange(10) else "damaged"
            catalog.append(Copy(file, tape, len(catalog), offset, size, health))
            ends[tape] = offset + size
    rng.shuffle(catalog)
    priorities = {f"c{i}": rng.randint(1, 4) for i in range(rng.randint(1, 5))}
    return catalog, priorities, [(rng.choice(list(priorities)), rng.choice(files)) for _ in files * 2]
