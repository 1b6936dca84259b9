"""Draws restores of 40,000 files, in several shapes."""
import random
from collections import defaultdict

from .library import example_library
from .planner import FILES, MB, Copy, Restore


def make_catalog(rng, layout, tapes_of, largest_mb):
    """Spreads each file's copies over its tapes, with gaps between them. One in 200 is damaged."""
    contents, catalog = defaultdict(list), []
    for index in range(FILES):
        size = rng.randrange(largest_mb * MB) >> rng.randrange(8)
        for tape in tapes_of(index):
            contents[tape].append((f"file-{index}", size))
    for tape, files in contents.items():
        spare = layout["wraps"] * layout["wrap_bytes"] - sum(size for _, size in files)
        skipped, used = sorted(rng.randrange(spare) for _ in files), 0
        for number, (file, size) in enumerate(files):
            health = "healthy" if rng.randrange(200) else "damaged"
            catalog.append(Copy(file, tape, number, used + skipped[number], size, health))
            used += size
    return catalog


def draw_shape(rng, tapes_of, largest_mb=4000, customers=50, levels=3):
    library = example_library(drives=4)
    catalog = make_catalog(rng, library.tape, tapes_of, largest_mb)
    priorities = {f"customer-{i}": rng.randint(1, levels) for i in range(customers)}
    requests = [(f"customer-{i * customers // FILES}", f"file-{i}") for i in range(FILES)]
    for file in ["unknown", *(f"file-{rng.randrange(FILES)}" for _ in range(20))]:
        requests.append((f"customer-{rng.randrange(customers)}", file))
    return Restore(library, catalog, priorities, requests)


def shapes():
    """Yields each shape's name, and its restore."""
    rng = random.Random(1)
    yield "two-pools", draw_shape(rng, lambda i: [f"A{i // 100}", f"B{i // 130}"])
    yield "scattered", draw_shape(rng, lambda _: [f"T{rng.randrange(2000)}" for _ in range(3)])
    yield "one-tape", draw_shape(rng, lambda _: ["T"], largest_mb=400)
    yield "a-tape-each", draw_shape(rng, lambda i: [f"T{i}", f"T{i + 1}"], customers=FILES, levels=FILES)
