"""Runs $PROGRAM, and reads the files that it writes."""
import csv
import json
import os
import subprocess
import time
from collections import namedtuple
from pathlib import Path

from .library import LIBRARY

FILES = 40_000
MB = 10**6

Copy = namedtuple("Copy", "file tape number offset size health")
Run = namedtuple("Run", "summary warnings seconds cpu_seconds")


def read_rows(path):
    with open(path, newline="") as file:
        return list(csv.DictReader(file))


def write_rows(path, header, rows):
    with open(path, "w", newline="") as file:
        csv.writer(file).writerows([header, *rows])


def run_planner(name, catalog, priorities, requests, express=None, avoid=()):
    """Saves the plan in the folder `name`."""
    Path("library").write_text(json.dumps(LIBRARY))
    write_rows("catalog", Copy._fields, catalog)
    write_rows("customers", ["customer", "priority"], priorities.items())
    write_rows("requests", ["customer", "file"], requests)
    options = [f"--{each}={each}" for each in ["library", "catalog", "customers", "requests"]]
    if express:
        options.append(f"--express={express}")
    options += [f"--avoid={label}" for label in avoid]
    began, cpu_before = time.monotonic(), os.times().children_user
    tool = subprocess.run([os.environ["PROGRAM"], *options, "--out", name], capture_output=True, text=True)
    assert tool.returncode == 0, tool.stderr
    run = Run(tool.stdout, tool.stderr, time.monotonic() - began, os.times().children_user - cpu_before)
    print(f"{name}: {run.seconds:.1f} s, {run.cpu_seconds:.1f} s of CPU", flush=True)
    return run
