#!/usr/bin/env python3
"""Plans 40,000 files that are on two mirrored tapes, which mustn't both be read end to end."""
import re

from full_size import FILES, LIBRARY, MB, Copy, plan_and_audit

SIZE = 50 * MB
CATALOG = [
    Copy(f"f{n}", tape, n, (n - 1) * SIZE, SIZE, "damaged" if n % 400 == remainder else "healthy")
    for tape, remainder in [("A1", 100), ("B1", 300)]
    for n in range(1, FILES + 1)
]
EVERYTHING = [("studio", f"f{7919 * k % FILES + 1}") for k in range(FILES)]


def drive_time(name, priorities, requests):
    """Returns the hours, minutes and seconds."""
    summary = plan_and_audit(name, CATALOG, priorities, requests)
    assert summary.startswith("Reads 40,000 files from 2 tapes"), summary
    return tuple(map(int, re.search(r"take (\d+):(\d+):(\d+) of drive time", summary).groups()))


def main():
    LIBRARY["drives"] = 1
    assert drive_time("one-priority", {"studio": 1}, EVERYTHING) <= (2, 7, 40)

    ranked = {"clinic": 1, "studio": 2}
    on_both = [("clinic", "f100"), ("clinic", "f300")]
    assert drive_time("urgent-on-both", ranked, EVERYTHING + on_both) < (2, 10, 0)

    # The urgent customer needs only one tape, but wants every other file on it.
    for tape, damaged in [("A1", 100), ("B1", 300)]:
        half = [("clinic", f"f{n}") for n in range(2, FILES + 1, 2) if n % 400 != damaged]
        assert drive_time(f"urgent-on-{tape}", ranked, EVERYTHING + half) < (2, 10, 0)


if __name__ == "__main__":
    main()
