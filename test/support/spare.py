"""Makes restores in which the clinic's few files lie among many of the studio's."""
from .library import example_library
from .planner import MB, Copy, Restore

SIZE = 100 * MB


def bulk(tape, count):
    """Names files of the studio's that are only on this tape."""
    return [f"studio-{tape}-{n}" for n in range(count)]


def back_to_back(tapes, drives):
    """`tapes` has the names of each tape's files. The clinic wants those that aren't the studio's."""
    catalog = [
        Copy(file, tape, place + 1, place * SIZE, SIZE, "healthy")
        for tape, files in tapes.items()
        for place, file in enumerate(files)
    ]
    files = dict.fromkeys(copy.file for copy in catalog)
    requests = [("studio" if file.startswith("studio") else "clinic", file) for file in files]
    return Restore(example_library(drives), catalog, {"clinic": 1, "studio": 2}, requests)


def many_tapes(count):
    """B1 has all of the clinic's files, and each of so many light tapes has one of them."""
    wanted = [f"v{n}" for n in range(count)]
    return back_to_back({
        "A1": bulk("A1", 30_000) + ["u"] + wanted,
        "B1": ["u"] + wanted + bulk("B1", 9_000),
        **{f"C{n}": [file] + bulk(f"C{n}", 1 + n % 7) for n, file in enumerate(wanted)},
    }, drives=4)
