#!/usr/bin/env python3
"""Plans small drawn restores with --express, and audits what $PROGRAM writes and prints."""
import contextlib
import io
import random

from support.drawn import draw_restore
from support.express_audit import expect_unmoved, plan_both

RESTORES = 400


def main():
    for seed in range(RESTORES):
        rng, name = random.Random(seed), f"seed-{seed}"
        restore, express = draw_restore(rng), rng.randint(1, 4)
        try:
            with contextlib.redirect_stdout(io.StringIO()):
                plan_both(name, restore, express)
                expect_unmoved(name, restore, express, rng.randint(1, express))
        except Exception as error:
            raise AssertionError(name) from error


if __name__ == "__main__":
    main()
