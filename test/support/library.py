"""The tape library, and how long its steps take.

This shares no code with the program. Its timings follow the words of README.md.
"""
import json
from pathlib import Path

EXAMPLE = Path(__file__).resolve().parents[2] / "example"
LIBRARY = json.loads((EXAMPLE / "library.json").read_text())
LIBRARY["drives"] = 4
WRAP = LIBRARY["tape"]["wrap_bytes"]
CAPACITY = WRAP * LIBRARY["tape"]["wraps"]


def ms(seconds):
    return round(float(seconds) * 1000)


def step(name):
    return ms({**LIBRARY["arm"], **LIBRARY["drive"]}[name + "_seconds"])


def spot(offset):
    """Returns the wrap, the distance from the load point and the direction."""
    wrap, along = divmod(offset, WRAP)
    return (wrap, WRAP - along, -1) if wrap % 2 else (wrap, along, 1)


def wind_time(distance):
    return -(-abs(distance) * step("full_wind") // WRAP)


def read_time(size):
    return -(-size // (LIBRARY["drive"]["read_mb_per_second"] * 1000))


def seek_time(head, target):
    (wrap, here, way), (next_wrap, there, next_way) = spot(head), spot(target)
    turns = 1 if way != next_way else 2 if (there - here) * way < 0 else 0
    search = step("locate") + wind_time(there - here) + turns * step("turn")
    search += step("wrap_change") * (wrap != next_wrap)
    return min(search, read_time(target - head)) if target >= head else search


def time_pass(copies, now=0):
    """Returns each read's start and end, and when the tape is rewound."""
    spans, head = [], 0
    for copy in copies:
        start = now + seek_time(head, copy.offset)
        now, head = start + read_time(copy.size), copy.offset + copy.size
        spans.append((start, now))
    _, distance, way = spot(head)
    return spans, now + wind_time(distance) + step("turn") * (way == 1 and distance > 0)
