#!/usr/bin/env python3
"""Plans 40,000 files on mirrored tapes.

Two mirrors mustn't both be read end to end, and an urgent customer mustn't wait out the busy one.
"""
import re

from full_size import FILES, LIBRARY, MB, Copy, plan_and_audit

SIZE = 50 * MB
CATALOG = [
    Copy(f"f{n}", tape, n, (n - 1) * SIZE, SIZE, "damaged" if n % 400 == remainder else "healthy")
    for tape, remainder in [("A1", 100), ("B1", 300)]
    for n in range(1, FILES + 1)
]
EVERYTHING = [("studio", f"f{7919 * k % FILES + 1}") for k in range(FILES)]
IN_ORDER = [("studio", f"f{n}") for n in range(1, FILES + 1)]


def plan_times(name, priorities, requests):
    """Returns the drive time and each customer's finish, as hours, minutes and seconds."""
    summary = plan_and_audit(name, CATALOG, priorities, requests)
    assert summary.startswith("Reads 40,000 files from 2 tapes"), summary
    found = re.findall(r"^(\w+) .*?(\d+):(\d+):(\d+)", summary, re.MULTILINE)
    times = {word: tuple(map(int, time)) for word, *time in found}
    return times["Reading"], {customer: times[customer] for customer in priorities}


def drive_time(name, priorities, requests):
    return plan_times(name, priorities, requests)[0]


def main():
    LIBRARY["drives"] = 1
    assert drive_time("one-priority", {"studio": 1}, EVERYTHING) <= (2, 7, 40)

    ranked = {"clinic": 1, "studio": 2}
    on_both = [("clinic", "f100"), ("clinic", "f300")]
    for name, requests in [("urgent-on-both", EVERYTHING), ("urgent-on-both-in-order", IN_ORDER)]:
        driven, finish = plan_times(name, ranked, requests + on_both)
        assert driven < (2, 10, 0) and finish["clinic"] < (0, 20, 0), (driven, finish)

    # The urgent customer needs only one tape, but wants every other file on it.
    for tape, damaged in [("A1", 100), ("B1", 300)]:
        half = [("clinic", f"f{n}") for n in range(2, FILES + 1, 2) if n % 400 != damaged]
        assert drive_time(f"urgent-on-{tape}", ranked, EVERYTHING + half) < (2, 10, 0)


if __name__ == "__main__":
    main()
