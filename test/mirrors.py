#!/usr/bin/env python3
"""Plans 40,000 files on mirrored tapes.

Two mirrors mustn't both be read end to end, and an urgent customer mustn't wait out the busy one.
"""
from support.audit import plan_times
from support.library import example_library
from support.mirrored import IN_ORDER, on_one_drive, pool
from support.planner import FILES, MB, Restore


def pairs(count, size):
    """Mirrors A1 on B1, A2 on B2 and so on. Every 400th copy is damaged, but never both of a file's."""
    a, b = ([f"{side}{n + 1}" for n in range(count)] for side in "AB")
    return pool(a, range(100, FILES + 1, 400), size) + pool(b, range(300, FILES + 1, 400), size)


ONE_PAIR, EIGHT_PAIRS = pairs(1, 50 * MB), pairs(8, 1000 * MB)
EVERYTHING = [("studio", f"f{7919 * k % FILES + 1}") for k in range(FILES)]


def main():
    driven, _ = plan_times("one-priority", on_one_drive(ONE_PAIR, {"studio": 1}, EVERYTHING))
    assert driven <= (2, 7, 40), driven

    ranked = {"clinic": 1, "studio": 2}
    on_both = [("clinic", "f100"), ("clinic", "f300")]
    for name, requests in [("urgent-on-both", EVERYTHING), ("urgent-on-both-in-order", IN_ORDER)]:
        driven, finish = plan_times(name, on_one_drive(ONE_PAIR, ranked, requests + on_both))
        assert driven < (2, 10, 0) and finish["clinic"] < (0, 20, 0), (driven, finish)

    # The urgent customer needs only one tape, but wants every other file on it.
    for tape, damaged in [("A1", 100), ("B1", 300)]:
        half = [("clinic", f"f{n}") for n in range(2, FILES + 1, 2) if n % 400 != damaged]
        driven, _ = plan_times(f"urgent-on-{tape}", on_one_drive(ONE_PAIR, ranked, EVERYTHING + half))
        assert driven < (2, 10, 0), driven

    at_the_end = [("clinic", "f40000")]
    driven, finish = plan_times("urgent-at-the-end", on_one_drive(ONE_PAIR, ranked, IN_ORDER + at_the_end))
    assert driven < (2, 10, 0) and finish["clinic"] == (0, 0, 33), (driven, finish)

    library = example_library(drives=4)
    spread = [("clinic", f"f{n}") for n in range(2000, FILES + 1, 2000)]
    driven, finish = plan_times("eight-pairs", Restore(library, EIGHT_PAIRS, ranked, IN_ORDER + spread))
    assert driven < (37, 30, 0) and finish["clinic"] < (0, 15, 0), (driven, finish)

    # There are far more priorities than can be tried. The first eight each have a pair of their own,
    # so they need two rounds of light tapes, which take under ten minutes each.
    ladder = {f"rank{rank}": rank for rank in range(1, 2001)}
    requests = IN_ORDER + [
        (name, f"f{(5000 * rank - rank // 9 - 1) % FILES + 1}") for name, rank in ladder.items()
    ]
    _, finish = plan_times("in-between", Restore(library, EIGHT_PAIRS, {**ladder, "studio": 2001}, requests))
    first_eight = [finish[f"rank{rank}"] for rank in range(1, 9)]
    assert max(first_eight) < (0, 20, 0), first_eight


if __name__ == "__main__":
    main()
