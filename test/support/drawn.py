"""Draws small restores, in which steps and files often take no time."""
from .library import example_library
from .planner import MB, Copy, Restore


def draw_timings(rng, part):
    return {
        name: rng.choice([0, 0, 0.001, usual, 300]) if name.endswith("_seconds") else usual
        for name, usual in part.items()
    }


def draw_library(rng):
    usual = example_library(drives=rng.randint(1, 4))
    return usual._replace(arm=draw_timings(rng, usual.arm), drive=draw_timings(rng, usual.drive))


def draw_restore(rng):
    library = draw_library(rng)
    files = [f"f{i}" for i in range(rng.randint(1, 20))]
    ends, catalog = {f"T{i}": 0 for i in range(rng.randint(1, 8))}, []
    for file in files:
        size = rng.choice([0, 600 * MB, rng.randrange(30_000 * MB)])
        for tape in rng.choices(list(ends), k=rng.randrange(4)):
            offset = ends[tape] + rng.choice([0, 0, rng.randrange(60_000 * MB)])
            health = "healthy" if rng.randrange(10) else "damaged"
            catalog.append(Copy(file, tape, len(catalog), offset, size, health))
            ends[tape] = offset + size
    rng.shuffle(catalog)
    priorities = {f"c{i}": rng.randint(1, 4) for i in range(rng.randint(1, 5))}
    requests = [(rng.choice(list(priorities)), rng.choice(files)) for _ in files * 2]
    return Restore(library, catalog, priorities, requests)
