"""Makes restores of the files f1 to f40000, which lie in order on mirrored tapes."""
from .audit import plan_times
from .library import example_library
from .planner import FILES, MB, Copy, Restore

SIZE = 50 * MB
ONE_PASS = (1, 55, 0)
THREE_PRIORITIES = {"clinic": 1, "museum": 2, "studio": 3}
IN_ORDER = [("studio", f"f{n}") for n in range(1, FILES + 1)]


def pool(labels, damaged, size=SIZE):
    """Puts the files in order on these tapes, back to back, with as many on each."""
    catalog = []
    for n in range(1, FILES + 1):
        tape, place = divmod(n - 1, FILES // len(labels))
        health = "damaged" if n in damaged else "healthy"
        catalog.append(Copy(f"f{n}", labels[tape], place + 1, place * size, size, health))
    return catalog


def every(step):
    return range(step, FILES + 1, step)


def on_one_drive(catalog, priorities, requests):
    return Restore(example_library(drives=1), catalog, priorities, requests)


def expect_one_pass(name, restore, soon=(0, 2, 0)):
    driven, finish = plan_times(name, restore)
    assert driven < ONE_PASS, (name, driven)
    if "clinic" in restore.priorities:
        assert finish["clinic"] < soon, (name, finish)
