#!/usr/bin/env python3
"""Plans 40,000 files with --express, in up to tens of thousands of rounds, and audits the plans."""
from support.express_audit import expect_unmoved, plan_both
from support.library import example_library
from support.planner import FILES, MB, Copy, Restore
from support.shapes import shapes
from support.spare import back_to_back, bulk


def eight_tapes():
    """The studio wants all of eight full tapes, and the clinic the first file on each."""
    size = 1000 * MB
    catalog = [Copy(f"f{t}-{n}", f"T{t}", n + 1, n * size, size, "healthy") for t in range(8) for n in range(5000)]
    requests = [("studio", copy.file) for copy in catalog] + [("clinic", f"f{t}-0") for t in range(8)]
    return Restore(example_library(drives=2), catalog, {"clinic": 1, "studio": 2}, requests)


def two_needless_tapes():
    """Demoting only C or only D doesn't pay, so without express the clinic stays on the busy A."""
    busy = bulk("A", 12_000)
    return back_to_back({
        "A": busy[:6000] + ["u", "v", "w"] + busy[6000:],
        "B": ["u", "v", "w"] + bulk("B", 11_000),
        "C": ["v"] + bulk("C", 8000),
        "D": ["w"] + bulk("D", 8000),
    }, drives=1)


def main():
    lines = plan_both("needless-tapes", two_needless_tapes(), 1)[1].summary.splitlines()
    assert lines[6].split() == ["clinic", "1", "3", "0", "0:00:29", "0:33:53"], lines

    lines = plan_both("eight-tapes", eight_tapes(), 1)[1].summary.splitlines()
    assert lines[3] == (
        "Express makes 16 passes in 16 loads. Without it, the last cartridge is put back after 18:35:48."
    ), lines
    assert lines[6].split() == ["clinic", "1", "8", "0", "0:04:21", "13:57:28"], lines

    # Here the searches for orders of tapes run out of work, so more rounds mustn't leave them less.
    for (name, shape), express in zip(shapes(), [3, 2, 1, FILES]):
        usual, run = plan_both(name, shape, express)
        expect_unmoved(name, shape, express, 1 + express // 100)

        # It's about twice on any machine. slow/speed.py has the limits in seconds.
        assert run.cpu_seconds < 4 * usual.cpu_seconds, (usual.cpu_seconds, run.cpu_seconds)


if __name__ == "__main__":
    main()
