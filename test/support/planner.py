"""Runs $PROGRAM, and reads the files that it writes."""
import csv
import json
import os
import subprocess
import time
from collections import namedtuple
from pathlib import Path

FILES = 40_000
MB = 10**6

Copy = namedtuple("Copy", "file tape number offset size health")
# `priorities` maps each customer to theirs, and a request is a customer and a file.
Restore = namedtuple("Restore", "library catalog priorities requests")
Run = namedtuple("Run", "summary warnings seconds cpu_seconds")


def read_rows(path):
    with open(path, newline="") as file:
        return list(csv.DictReader(file))


def write_rows(path, header, rows):
    with open(path, "w", newline="") as file:
        csv.writer(file).writerows([header, *rows])


def run_planner(name, restore, express=None, avoid=()):
    """Saves the plan in the folder `name`."""
    Path("library").write_text(json.dumps(restore.library._asdict()))
    write_rows("catalog", Copy._fields, restore.catalog)
    write_rows("customers", ["customer", "priority"], restore.priorities.items())
    write_rows("requests", ["customer", "file"], restore.requests)
    options = [f"--{each}={each}" for each in ["library", "catalog", "customers", "requests"]]
    if express:
        options.append(f"--express={express}")
    options += [f"--avoid={label}" for label in avoid]
    began, cpu_before = time.monotonic(), os.times().children_user
    tool = subprocess.run([os.environ["PROGRAM"], *options, "--out", name], capture_output=True, text=True)
    assert tool.returncode == 0, tool.stderr
    run = Run(tool.stdout, tool.stderr, time.monotonic() - began, os.times().children_user - cpu_before)
    print(f"{name}: {run.seconds:.1f} s, {run.cpu_seconds:.1f} s of CPU", flush=True)
    return run
