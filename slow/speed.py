#!/usr/bin/env python3
"""Holds $PROGRAM to the planning times in README.md, with a little to spare.

They're for four cores with nothing else to do, so the gate doesn't run this.
"""
import os
import sys
import tempfile
from pathlib import Path

sys.path.insert(0, str(Path(__file__).resolve().parent.parent / "test"))
from support.archive import archive, restore_from
from support.planner import run_planner
from support.spare import many_tapes

# For so many mirrored pairs and files of up to so many MB: customers, priorities and seconds.
LIMITS = {
    (9, 1000): [(50, 1, 3), (50, 5, 6), (500, 50, 10)],
    (1, 100): [(50, 1, 3), (50, 5, 8), (500, 50, 15)],
}


def main():
    os.environ["PROGRAM"] = os.path.abspath(os.environ["PROGRAM"])
    with tempfile.TemporaryDirectory() as folder:
        os.chdir(folder)
        for count in [20, 200]:
            assert run_planner(f"{count}-spare", many_tapes(count)).seconds < 8, count

        for (pairs, largest_mb), limits in LIMITS.items():
            catalog = archive(pairs, largest_mb)
            for customers, levels, seconds in limits:
                name = f"{pairs}-pairs-{levels}-priorities"
                restore = restore_from(catalog, customers, levels)
                assert run_planner(name, restore).seconds < seconds, name
                for express in {1, levels}:
                    run = run_planner(f"{name}-express-{express}", restore, express)
                    assert run.seconds < 2 * seconds, (name, express)


if __name__ == "__main__":
    main()
