#!/usr/bin/env python3
"""Plans 40,000 files in several shapes with $PROGRAM, and audits the files that it writes.

The audit shares no code with the program. Its timings follow the words of README.md.
"""
import csv
import json
import os
import random
import subprocess
import time
from collections import defaultdict, namedtuple
from pathlib import Path

FILES = 40_000
LIBRARY = json.loads((Path(__file__).parent / "../example/library.json").read_text())
LIBRARY["drives"] = 4
WRAP = LIBRARY["tape"]["wrap_bytes"]
CAPACITY = WRAP * LIBRARY["tape"]["wraps"]
MB = 10**6

Copy = namedtuple("Copy", "file tape number offset size health")
Run = namedtuple("Run", "summary warnings seconds cpu_seconds")


def ms(seconds):
    return round(float(seconds) * 1000)


def step(name):
    return ms({**LIBRARY["arm"], **LIBRARY["drive"]}[name + "_seconds"])


def spot(offset):
    """Returns the wrap, the distance from the load point and the direction."""
    wrap, along = divmod(offset, WRAP)
    return (wrap, WRAP - along, -1) if wrap % 2 else (wrap, along, 1)


def wind_time(distance):
    return -(-abs(distance) * step("full_wind") // WRAP)


def read_time(size):
    return -(-size // (LIBRARY["drive"]["read_mb_per_second"] * 1000))


def seek_time(head, target):
    (wrap, here, way), (next_wrap, there, next_way) = spot(head), spot(target)
    turns = 1 if way != next_way else 2 if (there - here) * way < 0 else 0
    search = step("locate") + wind_time(there - here) + turns * step("turn")
    search += step("wrap_change") * (wrap != next_wrap)
    return min(search, read_time(target - head)) if target >= head else search


def time_pass(copies, now=0):
    """Returns each read's start and end, and when the tape is rewound."""
    spans, head = [], 0
    for copy in copies:
        start = now + seek_time(head, copy.offset)
        now, head = start + read_time(copy.size), copy.offset + copy.size
        spans.append((start, now))
    _, distance, way = spot(head)
    return spans, now + wind_time(distance) + step("turn") * (way == 1 and distance > 0)


def read_rows(path):
    with open(path, newline="") as file:
        return list(csv.DictReader(file))


def write_rows(path, header, rows):
    with open(path, "w", newline="") as file:
        csv.writer(file).writerows([header, *rows])


def audit_arm(plan):
    """Replays the arm's trips. Returns each tape's drive, arrival and departure, in loading order."""
    holds, stays, free_at = {}, {}, 0
    for trip in read_rows(plan / "arm.csv"):
        tape, drive = trip["tape"], int(trip["drive"])
        start, end = ms(trip["start"]), ms(trip["end"])
        assert start >= free_at and end == start + step(trip["action"]), trip
        free_at = end
        if trip["action"] == "fetch":
            assert tape not in stays and drive not in holds and 1 <= drive <= LIBRARY["drives"], trip
            holds[drive], stays[tape] = tape, [drive, end]
        else:
            assert holds.pop(drive) == tape, trip
            stays[tape].append(start)
    assert not holds
    return stays


def audit_reads(plan, catalog, stays):
    """Replays each tape's reads. Returns each file's tape, and when it has been read."""
    copy_at = {(copy.tape, copy.number): copy for copy in catalog}
    rows_of, done = defaultdict(list), {}
    for path in plan.glob("drive-*.csv"):
        rows = read_rows(path)
        assert rows == sorted(rows, key=lambda row: ms(row["start"]))
        for row in rows:
            assert path.name == f"drive-{stays[row['tape']][0]}.csv", row
            rows_of[row["tape"]].append(row)

    for tape, (_, arrival, departure) in stays.items():
        rows, loaded = rows_of[tape], arrival + step("load")
        copies = [copy_at[tape, int(row["number"])] for row in rows]
        spans, rewound = time_pass(copies, loaded)
        assert rows and spans == [(ms(row["start"]), ms(row["end"])) for row in rows], tape
        assert rewound + step("unload") <= departure, tape
        assert rewound - loaded <= time_pass(sorted(copies, key=lambda copy: copy.number))[1], tape
        for row, copy in zip(rows, copies):
            assert copy.file == row["file"] and copy.health == "healthy", row
            assert copy.file not in done, row
            done[copy.file] = (tape, ms(row["end"]))
    return done


def audit(plan, catalog, priorities, requests):
    stays = audit_arm(plan)
    audit_customers(plan, catalog, priorities, requests, stays, audit_reads(plan, catalog, stays))


def audit_customers(plan, catalog, priorities, requests, passes, done):
    """`passes` are in the order given out. `done` has each file's pass, and when it has been read."""
    wanted = {file for _, file in requests}
    healthy = {copy.file for copy in catalog if copy.health == "healthy"}
    unavailable = [row["file"] for row in read_rows(plan / "unavailable.csv")]
    assert set(done) == wanted & healthy and sorted(unavailable) == sorted(wanted - healthy)

    ends, missing, waiting = defaultdict(list), defaultdict(int), defaultdict(list)
    for customer, file in set(requests):
        if file in done:
            its_pass, end = done[file]
            ends[customer].append(end)
            waiting[its_pass].append(priorities[customer])
        else:
            missing[customer] += 1
    urgencies = [min(waiting[each]) for each in passes]
    assert urgencies == sorted(urgencies)

    rows = read_rows(plan / "finish-times.csv")
    assert sorted(row["customer"] for row in rows) == sorted(priorities)
    for row in rows:
        customer = row["customer"]
        assert (ms(row["finish"]) if row["finish"] else None) == max(ends[customer], default=None), row
        assert int(row["files_read"]) == len(ends[customer]), row
        assert int(row["files_unavailable"]) == missing[customer], row


def make_catalog(rng, tapes_of, largest_mb):
    """Spreads each file's copies over its tapes, with gaps between them. One in 200 is damaged."""
    contents, catalog = defaultdict(list), []
    for index in range(FILES):
        size = rng.randrange(largest_mb * MB) >> rng.randrange(8)
        for tape in tapes_of(index):
            contents[tape].append((f"file-{index}", size))
    for tape, files in contents.items():
        spare = CAPACITY - sum(size for _, size in files)
        skipped, used = sorted(rng.randrange(spare) for _ in files), 0
        for number, (file, size) in enumerate(files):
            health = "healthy" if rng.randrange(200) else "damaged"
            catalog.append(Copy(file, tape, number, used + skipped[number], size, health))
            used += size
    return catalog


def draw_shape(rng, tapes_of, largest_mb=4000, customers=50, levels=3):
    catalog = make_catalog(rng, tapes_of, largest_mb)
    priorities = {f"customer-{i}": rng.randint(1, levels) for i in range(customers)}
    requests = [(f"customer-{i * customers // FILES}", f"file-{i}") for i in range(FILES)]
    for file in ["unknown", *(f"file-{rng.randrange(FILES)}" for _ in range(20))]:
        requests.append((f"customer-{rng.randrange(customers)}", file))
    return catalog, priorities, requests


def shapes():
    """Yields each shape's name, and its catalog, priorities and requests."""
    rng = random.Random(1)
    yield "two-pools", draw_shape(rng, lambda i: [f"A{i // 100}", f"B{i // 130}"])
    yield "scattered", draw_shape(rng, lambda _: [f"T{rng.randrange(2000)}" for _ in range(3)])
    yield "one-tape", draw_shape(rng, lambda _: ["T"], largest_mb=400)
    yield "a-tape-each", draw_shape(rng, lambda i: [f"T{i}", f"T{i + 1}"], customers=FILES, levels=FILES)


def run_planner(name, catalog, priorities, requests, express=None, avoid=()):
    """Saves the plan in the folder `name`."""
    Path("library").write_text(json.dumps(LIBRARY))
    write_rows("catalog", Copy._fields, catalog)
    write_rows("customers", ["customer", "priority"], priorities.items())
    write_rows("requests", ["customer", "file"], requests)
    options = [f"--{each}={each}" for each in ["library", "catalog", "customers", "requests"]]
    if express:
        options.append(f"--express={express}")
    options += [f"--avoid={label}" for label in avoid]
    began, cpu_before = time.monotonic(), os.times().children_user
    tool = subprocess.run([os.environ["PROGRAM"], *options, "--out", name], capture_output=True, text=True)
    assert tool.returncode == 0, tool.stderr
    run = Run(tool.stdout, tool.stderr, time.monotonic() - began, os.times().children_user - cpu_before)
    print(f"{name}: {run.seconds:.1f} s, {run.cpu_seconds:.1f} s of CPU", flush=True)
    return run


def plan_and_audit(name, catalog, priorities, requests):
    run = run_planner(name, catalog, priorities, requests)
    print(*(f"  {line}" for line in run.summary.splitlines()[:3]), sep="\n", flush=True)
    audit(Path(name), catalog, priorities, requests)
    return run


def main():
    for name, restore in shapes():
        plan_and_audit(name, *restore)


if __name__ == "__main__":
    main()
