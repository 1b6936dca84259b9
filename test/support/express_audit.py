"""Holds a plan that's made with --express to the rules.

The timetable is worked out again from the words of README.md, and has to agree to the millisecond.
"""
import re
from collections import defaultdict
from pathlib import Path

from .audit import audit_customers, replay_arm
from .library import ms
from .planner import read_rows, run_planner


def read_passes(plan, catalog):
    """Returns each pass's copies, and each one's reads as (drive, start, end)."""
    copy_at = {(copy.tape, copy.number): copy for copy in catalog}
    copies, reads = defaultdict(list), defaultdict(list)
    for path in plan.glob("drive-*.csv"):
        rows = read_rows(path)
        assert list(rows[0]) == ["tape", "number", "file", "start", "end", "pass"]
        assert rows == sorted(rows, key=lambda row: (int(row["pass"]), ms(row["start"])))
        for row in rows:
            copy = copy_at[row["tape"], int(row["number"])]
            assert copy.file == row["file"] and copy.health == "healthy", row
            copies[int(row["pass"])].append(copy)
            reads[int(row["pass"])].append((int(path.stem[6:]), ms(row["start"]), ms(row["end"])))
    numbers = range(1, len(copies) + 1)
    assert set(copies) == set(numbers)
    return [copies[n] for n in numbers], [reads[n] for n in numbers]


def give_out(library, passes):
    """Returns each pass's reads, and the arm's trips."""
    drive_of, rewound, reads, trips = {}, {}, [], []

    def trip(action, tape, earliest=0):
        start = max(earliest, trips[-1][-1] if trips else 0)
        trips.append((action, tape, drive_of[tape], start, start + library.step(action)))
        return trips[-1][-1]

    def put_back_first():
        tape = min(rewound, key=rewound.get)
        trip("return", tape, rewound.pop(tape) + library.step("unload"))
        return drive_of.pop(tape)

    for copies in passes:
        tape = copies[0].tape
        if tape not in drive_of:
            drive_of[tape] = len(drive_of) + 1 if len(drive_of) < library.drives else put_back_first()
            rewound[tape] = trip("fetch", tape) + library.step("load")
        spans, rewound[tape] = library.time_pass(copies, rewound[tape])
        reads.append([(drive_of[tape], *span) for span in spans])
    while drive_of:
        put_back_first()
    return reads, trips


def audit_rounds(passes, restore, express):
    round_of = {}
    for customer, file in restore.requests:
        round_of[file] = min(restore.priorities[customer], round_of.get(file, express + 1))
    places = [{(round_of[copy.file], copy.tape) for copy in copies} for copies in passes]
    assert all(len(place) == 1 for place in places) and len(set().union(*places)) == len(passes)


def clock(time):
    minutes, seconds = divmod(-(-time // 1000), 60)
    return f"{minutes // 60}:{minutes % 60:02}:{seconds:02}"


def audit_summary(library, summary, usual, passes, trips):
    """`usual` is the summary without the option."""
    lines, usual_lines = summary.splitlines(), usual.splitlines()
    counts = [int(count.replace(",", "")) for count in re.findall(r"(\d[\d,]*) [a-z]", lines[0] + lines[3])]
    tapes, drives = ({trip[column] for trip in trips} for column in [1, 2])
    assert counts == [sum(map(len, passes)), len(tapes), len(drives), len(passes), len(trips) // 2], summary

    planned = [library.time_pass(copies)[1] for copies in passes]
    numbered = [library.time_pass(sorted(copies, key=lambda copy: copy.number))[1] for copies in passes]
    assert all(ours <= theirs for ours, theirs in zip(planned, numbered))
    times = [clock(sum(planned)), clock(sum(numbered)), clock(trips[-1][-1] if trips else 0)]
    assert re.findall(r"\d+:\d+:\d+", "".join(lines[1:4])) == times + [usual_lines[2].split()[-1][:-1]], summary

    without, finish = ({row.split()[0]: row.split()[-1] for row in rows} for rows in [lines[6:], usual_lines[5:]])
    assert without == finish, summary


def plan_both(name, restore, express):
    """Plans without the option and with it, and audits the second. Returns both runs."""
    usual = run_planner(f"{name}-usual", restore)
    run = run_planner(name, restore, express)
    passes, reads = read_passes(Path(name), restore.catalog)
    expected_reads, trips = give_out(restore.library, passes)
    assert reads == expected_reads and sorted(replay_arm(Path(name), restore.library)) == sorted(trips)

    done = {copy.file: (n, read[-1]) for n, copies in enumerate(passes) for copy, read in zip(copies, reads[n])}
    assert len(done) == sum(map(len, passes))
    audit_customers(Path(name), restore, range(len(passes)), done)
    audit_rounds(passes, restore, express)
    audit_summary(restore.library, run.summary, usual.summary, passes, trips)
    return usual, run


def expect_unmoved(name, restore, express, level):
    """Those up to this level finish as they do in the plan `name`, if nobody else asks for anything."""
    theirs = [(customer, file) for customer, file in restore.requests if restore.priorities[customer] <= level]
    run_planner(f"{name}-alone", restore._replace(requests=theirs), express)
    among_all, alone = (
        [row for row in read_rows(f"{plan}/finish-times.csv") if int(row["priority"]) <= level]
        for plan in [name, f"{name}-alone"]
    )
    assert among_all == alone
