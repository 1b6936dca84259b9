#!/usr/bin/env python3
"""Plans 40,000 files on mirrors that are unevenly damaged.

One long pass over the files will do, whatever the tapes are called.
"""
from itertools import permutations

from support.mirrored import IN_ORDER, THREE_PRIORITIES, every, expect_one_pass, on_one_drive, pool


def worn_pair():
    for worn in ["A1", "C1"]:
        catalog = pool([worn], every(20)) + pool(["B1"], {7})
        requests = [("clinic", "f7"), ("clinic", "f20")] + IN_ORDER
        expect_one_pass(f"{worn}-worn", on_one_drive(catalog, {"clinic": 1, "studio": 2}, requests))
        expect_one_pass(f"{worn}-worn-alone", on_one_drive(catalog, {"studio": 2}, IN_ORDER))


def light_tape_kept():
    """Putting B1 first saves three minutes of drive time, and keeps the clinic waiting 0:19:47."""
    catalog = pool(["A1"], {23_075}) + pool(["B1"], range(1, 17_987))
    requests = [("clinic", "f20928")] + IN_ORDER
    expect_one_pass("light-tape-kept", on_one_drive(catalog, {"clinic": 1, "studio": 2}, requests), (0, 2, 4))


def worn_pool():
    catalog = pool(["A1", "A2", "A3", "A4"], every(20))
    catalog += pool(["B1", "B2", "B3", "B4", "B5"], {7, 10007, 20007, 30007})
    expect_one_pass("worn-pool", on_one_drive(catalog, {"studio": 2}, IN_ORDER))

    # No copy is damaged on the A tapes, but every 20th isn't there.
    healthy = [copy for copy in catalog if copy.tape > "B" or copy.health == "healthy"]
    expect_one_pass("gaps-in-pool", on_one_drive(healthy, {"studio": 2}, IN_ORDER))

    # The worn tape is the only one with more than one file of its own.
    catalog = pool(["A1"], {3, 4, 5, *every(20)})
    for tape, own in [("B1", 3), ("C1", 4), ("D1", 5)]:
        catalog += pool([tape], {1, 2, 3, 4, 5} - {own})
    expect_one_pass("four-mirrors", on_one_drive(catalog, {"studio": 2}, IN_ORDER))


def three_mirrors(labels):
    """Each has one of f100, f200 and f300 to itself."""
    own = [100, 200, 300]
    return [copy for label, n in zip(labels, own) for copy in pool([label], set(own) - {n})]


def three_priorities():
    evens = [("museum", f"f{n}") for n in every(2) if n != 100]
    requests = [("clinic", "f300")] + evens + IN_ORDER
    for labels in permutations(["A1", "B1", "C1"]):
        expect_one_pass("".join(labels), on_one_drive(three_mirrors(labels), THREE_PRIORITIES, requests))


def main():
    worn_pair()
    light_tape_kept()
    worn_pool()
    three_priorities()


if __name__ == "__main__":
    main()
