#!/usr/bin/env python3
"""Plans small drawn restores with $PROGRAM, and audits the files that it writes.

Steps and files often take no time, so that many rows tie and only their order keeps the rules.
"""
import contextlib
import io
import random
from pathlib import Path

from full_size import LIBRARY, MB, Copy, audit, ms, read_rows, run_planner, step, time_pass

RESTORES = 500
USUAL = {part: dict(LIBRARY[part]) for part in ["arm", "drive"]}


def draw_library(rng):
    LIBRARY["drives"] = rng.randint(1, 4)
    for part, timings in USUAL.items():
        for name, usual in timings.items():
            if name.endswith("_seconds"):
                LIBRARY[part][name] = rng.choice([0, 0, 0.001, usual, 300])


def draw_restore(rng):
    files = [f"f{i}" for i in range(rng.randint(1, 20))]
    ends, catalog = {f"T{i}": 0 for i in range(rng.randint(1, 8))}, []
    for file in files:
        size = rng.choice([0, 600 * MB, rng.randrange(30_000 * MB)])
        for tape in rng.choices(list(ends), k=rng.randrange(4)):
            offset = ends[tape] + rng.choice([0, 0, rng.randrange(60_000 * MB)])
            health = "healthy" if rng.randrange(10) else "damaged"
            catalog.append(Copy(file, tape, len(catalog), offset, size, health))
            ends[tape] = offset + size
    rng.shuffle(catalog)
    priorities = {f"c{i}": rng.randint(1, 4) for i in range(rng.randint(1, 5))}
    return catalog, priorities, [(rng.choice(list(priorities)), rng.choice(files)) for _ in files * 2]


def audit_waiting(plan, catalog):
    """The arm fills each empty drive at once, and otherwise goes to the first that ejects."""
    copy_at = {(copy.tape, copy.number): copy for copy in catalog}
    reads = [row for path in plan.glob("drive-*.csv") for row in read_rows(path)]
    starts = {(trip["action"], trip["tape"]): ms(trip["start"]) for trip in read_rows(plan / "arm.csv")}
    queue, ejections, now = [tape for action, tape in starts if action == "fetch"], {}, 0
    while queue or ejections:
        if queue and len(ejections) < LIBRARY["drives"]:
            action, tape = "fetch", queue.pop(0)
            copies = [copy_at[tape, int(row["number"])] for row in reads if row["tape"] == tape]
            ejections[tape] = time_pass(copies, now + step("fetch") + step("load"))[1] + step("unload")
        else:
            action, tape = "return", min(ejections, key=ejections.get)
            now = max(now, ejections.pop(tape))
        assert starts[action, tape] == now, (action, tape)
        now += step(action)


def main():
    for seed in range(RESTORES):
        rng, name = random.Random(seed), f"seed-{seed}"
        draw_library(rng)
        catalog, priorities, requests = draw_restore(rng)
        try:
            with contextlib.redirect_stdout(io.StringIO()):
                run_planner(name, catalog, priorities, requests)
            audit(Path(name), catalog, priorities, requests)
            audit_waiting(Path(name), catalog)
        except Exception as error:
            raise AssertionError(name) from error


if __name__ == "__main__":
    main()
