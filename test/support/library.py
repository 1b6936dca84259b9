"""The tape library, and how long its steps take.

This shares no code with the program. Its timings follow the words of README.md.
"""
import json
from pathlib import Path
from typing import NamedTuple

EXAMPLE = Path(__file__).resolve().parents[2] / "example"


def ms(seconds):
    return round(float(seconds) * 1000)


class Library(NamedTuple):
    """Its fields are those of library.json, and its methods return milliseconds."""

    drives: int
    arm: dict
    drive: dict
    tape: dict

    def step(self, name):
        return ms({**self.arm, **self.drive}[name + "_seconds"])

    def wind_time(self, distance):
        return -(-abs(distance) * self.step("full_wind") // self.tape["wrap_bytes"])

    def read_time(self, size):
        return -(-size // (self.drive["read_mb_per_second"] * 1000))

    def seek_time(self, head, target):
        (wrap, here, way), (next_wrap, there, next_way) = spot(self.tape, head), spot(self.tape, target)
        turns = 1 if way != next_way else 2 if (there - here) * way < 0 else 0
        search = self.step("locate") + self.wind_time(there - here) + turns * self.step("turn")
        search += self.step("wrap_change") * (wrap != next_wrap)
        return min(search, self.read_time(target - head)) if target >= head else search

    def time_pass(self, copies, now=0):
        """Returns each read's start and end, and when the tape is rewound."""
        spans, head = [], 0
        for copy in copies:
            start = now + self.seek_time(head, copy.offset)
            now, head = start + self.read_time(copy.size), copy.offset + copy.size
            spans.append((start, now))
        _, distance, way = spot(self.tape, head)
        return spans, now + self.wind_time(distance) + self.step("turn") * (way == 1 and distance > 0)


def spot(tape, offset):
    """Returns the wrap, the distance from the load point and the direction."""
    wrap, along = divmod(offset, tape["wrap_bytes"])
    return (wrap, tape["wrap_bytes"] - along, -1) if wrap % 2 else (wrap, along, 1)


def example_library(drives):
    return Library(**json.loads((EXAMPLE / "library.json").read_text()))._replace(drives=drives)
