#!/usr/bin/env python3
"""Plans drawn restores with --avoid, small and at full size, and compares them with editing the catalog."""
import contextlib
import io
import random
import re
from collections import Counter
from pathlib import Path

from support.audit import audit
from support.drawn import draw_restore
from support.planner import read_rows, run_planner
from support.shapes import shapes

RESTORES = 300


def saved(name):
    return {path.name: path.read_bytes() for path in Path(name).iterdir()}


def healthy_elsewhere(catalog, avoided):
    return {copy.file for copy in catalog if copy.health == "healthy" and copy.tape not in avoided}


def audit_avoiding(name, run, catalog, requests, avoided):
    """No file is lost, none is read from an avoided cartridge needlessly, and each that's loaded is named."""
    reads = [row for path in Path(name).glob("drive-*.csv") for row in read_rows(path)]
    readable = {file for _, file in requests} & healthy_elsewhere(catalog, avoided=())
    assert sorted(row["file"] for row in reads) == sorted(readable)

    forced = [row for row in reads if row["tape"] in avoided]
    assert not {row["file"] for row in forced} & healthy_elsewhere(catalog, avoided)
    counts = Counter(row["tape"] for row in forced)
    assert {trip["tape"] for trip in read_rows(f"{name}/arm.csv")} & avoided == set(counts)

    warned = [re.search(r'"(.*)" is loaded .* for (\S+) file', line).groups() for line in run.warnings.splitlines()]
    assert sorted(warned) == sorted((tape, f"{count:,}") for tape, count in counts.items()), run.warnings


def edited_by_hand(catalog, avoided, has_warnings):
    """Deletes the rows that can be done without. If an avoided cartridge is loaded anyway, they're
    marked as damaged instead, since ties between tapes go by where each is first listed."""
    others = healthy_elsewhere(catalog, avoided)
    needless = {copy for copy in catalog if copy.tape in avoided and copy.file in others}
    if has_warnings:
        return [copy._replace(health="damaged") if copy in needless else copy for copy in catalog]
    return [copy for copy in catalog if copy not in needless]


def plan_avoiding(name, restore, express, labels):
    run, avoided = run_planner(name, restore, express, labels), set(labels)
    audit_avoiding(name, run, restore.catalog, restore.requests, avoided)
    if not express:
        audit(Path(name), restore)

    edited = edited_by_hand(restore.catalog, avoided, run.warnings)
    by_hand = run_planner(f"{name}-by-hand", restore._replace(catalog=edited), express)
    assert (run.summary, saved(name)) == (by_hand.summary, saved(f"{name}-by-hand"))
    return run


def small(rng, name):
    restore = draw_restore(rng)
    tapes, express = sorted({copy.tape for copy in restore.catalog}), rng.choice([None, None, 1, 2, 4])
    labels = rng.sample(tapes, min(len(tapes), rng.choice([1, 1, 2, 3, 8])))
    run = plan_avoiding(name, restore, express, labels)

    again = run_planner(f"{name}-again", restore, express, labels[::-1] + labels[:1])
    assert (run.summary, run.warnings, saved(name)) == (again.summary, again.warnings, saved(f"{name}-again"))


def main():
    rng, restores = random.Random(1), dict(shapes())
    for name, express in [("two-pools", None), ("scattered", 1)]:
        tapes = sorted({copy.tape for copy in restores[name].catalog})
        plan_avoiding(name, restores[name], express, rng.sample(tapes, len(tapes) // 4))

    for seed in range(RESTORES):
        try:
            with contextlib.redirect_stdout(io.StringIO()):
                small(random.Random(seed), f"seed-{seed}")
        except Exception as error:
            raise AssertionError(f"seed-{seed}") from error


if __name__ == "__main__":
    main()
