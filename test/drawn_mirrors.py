#!/usr/bin/env python3
"""Draws worn mirrors of 40,000 files, with three priorities and any order of rows and labels."""
import random

from support.mirrored import IN_ORDER, THREE_PRIORITIES, every, expect_one_pass, on_one_drive, pool
from support.planner import FILES


def rearranged(rng, rows):
    """Keeps the rows in order, or reverses them, or shuffles runs of them."""
    size = rng.choice([1, 100, 5000, 15_000, len(rows)])
    runs = [rows[at : at + size][:: rng.choice([1, -1])] for at in range(0, len(rows), size)]
    rng.shuffle(runs)
    return [row for run in runs for row in run]


def drawn_restore(rng):
    """The museum's tape is sound, and the clinic's files are near the start, so one pass is best."""
    labels = rng.sample(["A1", "B1", "C1"], rng.randint(2, 3))
    own = dict(zip(labels, [301, 201, 101]))  # for the clinic, the museum and the studio
    catalog = []
    for label in labels:
        worn = rng.choice([(), every(20), every(100), rng.sample(range(400, FILES), 2000)])
        damaged = {*own.values(), *(() if own[label] == 201 else worn)} - {own[label]}
        catalog += pool([label], damaged)

    wanted = {"clinic": rng.choice([[301], [301, 201]]), "museum": [201, *every(rng.randint(2, 4))]}
    requests = [(customer, f"f{n}") for customer, files in wanted.items() for n in files] + IN_ORDER
    requests, catalog = rearranged(rng, requests), rearranged(rng, catalog)
    return on_one_drive(catalog, THREE_PRIORITIES, requests)


def main():
    for seed in range(12):
        restore = drawn_restore(random.Random(seed))
        # A second tape costs the clinic a rewind, a change and a search, which take about 2:07.
        soon = (0, 3, 10) if ("clinic", "f201") in restore.requests else (0, 2, 0)
        expect_one_pass(f"seed-{seed}", restore, soon)


if __name__ == "__main__":
    main()
