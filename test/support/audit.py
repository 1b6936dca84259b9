"""Holds a written plan to the rules. express_audit.py has those that differ with --express."""
import re
from collections import defaultdict
from pathlib import Path

from .library import ms
from .planner import read_rows, run_planner


def replay_arm(plan, library):
    """Follows the arm's list in the order that it's written. Returns its trips."""
    holds, trips, free_at = {}, [], 0
    for row in read_rows(plan / "arm.csv"):
        action, tape, drive = row["action"], row["tape"], int(row["drive"])
        start, end = ms(row["start"]), ms(row["end"])
        assert start >= free_at and end == start + library.step(action), row
        free_at = end
        if action == "fetch":
            assert drive not in holds and tape not in holds.values() and 1 <= drive <= library.drives, row
            holds[drive] = tape
        else:
            assert holds.pop(drive) == tape, row
        trips.append((action, tape, drive, start, end))
    assert not holds
    return trips


def single_stays(trips):
    """Returns each tape's drive, arrival and departure, in loading order. None may be loaded twice."""
    stays = {}
    for action, tape, drive, start, end in trips:
        if action == "fetch":
            assert tape not in stays, tape
            stays[tape] = [drive, end]
        else:
            stays[tape].append(start)
    return stays


def audit_reads(plan, library, catalog, stays):
    """Replays each tape's reads. Returns each file's tape, and when it has been read."""
    copy_at = {(copy.tape, copy.number): copy for copy in catalog}
    rows_of, done = defaultdict(list), {}
    for path in plan.glob("drive-*.csv"):
        rows = read_rows(path)
        assert rows == sorted(rows, key=lambda row: ms(row["start"]))
        for row in rows:
            assert path.name == f"drive-{stays[row['tape']][0]}.csv", row
            rows_of[row["tape"]].append(row)

    for tape, (_, arrival, departure) in stays.items():
        rows, loaded = rows_of[tape], arrival + library.step("load")
        copies = [copy_at[tape, int(row["number"])] for row in rows]
        spans, rewound = library.time_pass(copies, loaded)
        assert rows and spans == [(ms(row["start"]), ms(row["end"])) for row in rows], tape
        assert rewound + library.step("unload") <= departure, tape
        assert rewound - loaded <= library.time_pass(sorted(copies, key=lambda copy: copy.number))[1], tape
        for row, copy in zip(rows, copies):
            assert copy.file == row["file"] and copy.health == "healthy", row
            assert copy.file not in done, row
            done[copy.file] = (tape, ms(row["end"]))
    return done


def audit(plan, restore):
    stays = single_stays(replay_arm(plan, restore.library))
    audit_customers(plan, restore, stays, audit_reads(plan, restore.library, restore.catalog, stays))


def audit_customers(plan, restore, passes, done):
    """`passes` are in the order given out. `done` has each file's pass, and when it has been read."""
    _, catalog, priorities, requests = restore
    wanted = {file for _, file in requests}
    healthy = {copy.file for copy in catalog if copy.health == "healthy"}
    unavailable = [row["file"] for row in read_rows(plan / "unavailable.csv")]
    assert set(done) == wanted & healthy and sorted(unavailable) == sorted(wanted - healthy)

    ends, missing, waiting = defaultdict(list), defaultdict(int), defaultdict(list)
    for customer, file in set(requests):
        if file in done:
            its_pass, end = done[file]
            ends[customer].append(end)
            waiting[its_pass].append(priorities[customer])
        else:
            missing[customer] += 1
    urgencies = [min(waiting[each]) for each in passes]
    assert urgencies == sorted(urgencies)

    rows = read_rows(plan / "finish-times.csv")
    assert sorted(row["customer"] for row in rows) == sorted(priorities)
    for row in rows:
        customer = row["customer"]
        assert (ms(row["finish"]) if row["finish"] else None) == max(ends[customer], default=None), row
        assert int(row["files_read"]) == len(ends[customer]), row
        assert int(row["files_unavailable"]) == missing[customer], row


def plan_and_audit(name, restore):
    run = run_planner(name, restore)
    print(*(f"  {line}" for line in run.summary.splitlines()[:3]), sep="\n", flush=True)
    audit(Path(name), restore)
    return run


def plan_times(name, restore):
    """Returns the drive time and each customer's finish, as hours, minutes and seconds."""
    summary = plan_and_audit(name, restore).summary
    files, tapes = len({copy.file for copy in restore.catalog}), len({copy.tape for copy in restore.catalog})
    assert summary.startswith(f"Reads {files:,} files from {tapes} tapes"), summary
    found = re.findall(r"^(\w+) .*?(\d+):(\d+):(\d+)", summary, re.MULTILINE)
    times = {word: tuple(map(int, time)) for word, *time in found}
    return times["Reading"], {customer: times[customer] for customer in restore.priorities}
