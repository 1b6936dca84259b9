"""Draws requests for 40,000 of 200,000 mirrored files, with each customer's from one stretch."""
import random

from .library import example_library
from .planner import FILES, MB, Copy, Restore

ARCHIVE = 200_000


def archive(pairs, largest_mb=1000):
    """Returns a catalog with the files on mirrored pairs."""
    rng, catalog = random.Random(1), []
    for n in range(ARCHIVE):
        pair, place = divmod(n, -(-ARCHIVE // pairs))
        offset = catalog[-1].offset + catalog[-1].size if place else 0
        size = rng.randrange(1, largest_mb * MB)
        for side in "AB":
            health = "healthy" if rng.randrange(200) else "damaged"
            catalog.append(Copy(f"f{n}", f"{side}{pair + 1}", place + 1, offset, size, health))
    return catalog


def library_for(catalog):
    """Its tapes have just enough wraps to hold the catalog."""
    usual = example_library(drives=4)
    wraps = max(copy.offset + copy.size for copy in catalog) // usual.tape["wrap_bytes"] + 1
    return usual._replace(tape={**usual.tape, "wraps": wraps})


def restore_from(catalog, customers, levels):
    rng, width = random.Random(2), ARCHIVE // customers
    priorities = {f"customer-{i}": 1 + i % levels for i in range(customers)}
    requests = [
        (customer, f"f{n}")
        for i, customer in enumerate(priorities)
        for n in rng.sample(range(i * width, (i + 1) * width), FILES // customers)
    ]
    return Restore(library_for(catalog), catalog, priorities, requests)
