#!/usr/bin/env python3
"""Plans 40,000 files, where lighter tapes hold copies that an urgent customer has no need of."""
from full_size import LIBRARY, MB, Copy, ms, plan_and_audit, read_rows, read_time, step
from mirrors import plan_times

SIZE = 100 * MB


def bulk(tape, count):
    """Names files of the studio's that are only on this tape."""
    return [f"studio-{tape}-{n}" for n in range(count)]


def restore(tapes):
    """Returns the priorities, the requests and the catalog. Each tape's files lie back to back."""
    catalog = [
        Copy(file, tape, place + 1, place * SIZE, SIZE, "healthy")
        for tape, files in tapes.items()
        for place, file in enumerate(files)
    ]
    files = dict.fromkeys(copy.file for copy in catalog)
    requests = [("studio" if file.startswith("studio") else "clinic", file) for file in files]
    return {"clinic": 1, "studio": 2}, requests, catalog


def three_tapes(place):
    """The clinic's files come after so many of the studio's on the busy tape."""
    busy = bulk("A1", 20_000)
    return restore({
        "A1": busy[:place] + ["u", "v"] + busy[place:],
        "B1": ["u", "v"] + bulk("B1", 12_000),
        "C1": ["v"] + bulk("C1", 8_000),
    })


def many_tapes(count):
    """B1 has all of the clinic's files, and each of so many light tapes has one of them."""
    wanted = [f"v{n}" for n in range(count)]
    return restore({
        "A1": bulk("A1", 30_000) + ["u"] + wanted,
        "B1": ["u"] + wanted + bulk("B1", 9_000),
        **{f"C{n}": [file] + bulk(f"C{n}", 1 + n % 7) for n, file in enumerate(wanted)},
    })


def main():
    LIBRARY["drives"] = 1
    driven, finish = plan_times("loaded-first", *three_tapes(20_000))
    assert driven == (3, 42, 47) and finish["clinic"] == (0, 0, 28), (driven, finish)

    driven, finish = plan_times("kept-on-the-busy-tape", *three_tapes(6_000))
    assert driven == (3, 42, 51) and finish["clinic"] == (0, 0, 28), (driven, finish)

    # The light tapes are all demoted. Beyond the limit of twenty, more of them don't add to the planning.
    LIBRARY["drives"] = 4
    seconds = {}
    for count in [20, 40, 200]:
        priorities, requests, catalog = many_tapes(count)
        seconds[count] = plan_and_audit(f"{count}-spare", catalog, priorities, requests).cpu_seconds
        finish = ms(read_rows(f"{count}-spare/finish-times.csv")[0]["finish"])
        assert finish == step("fetch") + step("load") + (count + 1) * read_time(SIZE), (count, finish)
    assert seconds[200] < 2.5 * seconds[40], seconds


if __name__ == "__main__":
    main()
