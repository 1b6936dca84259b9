#!/usr/bin/env python3
"""Plans small drawn restores with $PROGRAM, and audits the files that it writes.

Steps and files often take no time, so that many rows tie and only their order keeps the rules.
"""
import contextlib
import io
import random
from pathlib import Path

from support.audit import audit
from support.drawn import draw_restore
from support.library import ms
from support.planner import read_rows, run_planner

RESTORES = 500


def audit_waiting(plan, library, catalog):
    """The arm fills each empty drive at once, and otherwise goes to the first that ejects."""
    copy_at = {(copy.tape, copy.number): copy for copy in catalog}
    reads = [row for path in plan.glob("drive-*.csv") for row in read_rows(path)]
    starts = {(trip["action"], trip["tape"]): ms(trip["start"]) for trip in read_rows(plan / "arm.csv")}
    queue, ejections, now = [tape for action, tape in starts if action == "fetch"], {}, 0
    while queue or ejections:
        if queue and len(ejections) < library.drives:
            action, tape = "fetch", queue.pop(0)
            copies = [copy_at[tape, int(row["number"])] for row in reads if row["tape"] == tape]
            loaded = now + library.step("fetch") + library.step("load")
            ejections[tape] = library.time_pass(copies, loaded)[1] + library.step("unload")
        else:
            action, tape = "return", min(ejections, key=ejections.get)
            now = max(now, ejections.pop(tape))
        assert starts[action, tape] == now, (action, tape)
        now += library.step(action)


def main():
    for seed in range(RESTORES):
        rng, name = random.Random(seed), f"seed-{seed}"
        restore = draw_restore(rng)
        try:
            with contextlib.redirect_stdout(io.StringIO()):
                run_planner(name, restore)
            audit(Path(name), restore)
            audit_waiting(Path(name), restore.library, restore.catalog)
        except Exception as error:
            raise AssertionError(name) from error


if __name__ == "__main__":
    main()
