#!/usr/bin/env python3
"""Plans the example with $PROGRAM, when one of its streams misbehaves."""
import os
import subprocess

from support.library import EXAMPLE

MIB = 1 << 20


def command(out, **replaced):
    inputs = {path.stem: path for path in EXAMPLE.iterdir()} | replaced
    options = [f"--{name}={path}" for name, path in inputs.items()]
    return [os.environ["PROGRAM"], *options, f"--out={out}"]


def refusal(name, start, repeated):
    """Feeds one input without end, and returns the message. It has to come within a few MiB."""
    arguments = command("refused", **{name: "/dev/stdin"})
    with subprocess.Popen(arguments, 0, stdin=subprocess.PIPE, stderr=subprocess.PIPE) as tool:
        try:
            tool.stdin.write(start)
            for _ in range(8):
                tool.stdin.write(repeated * (MIB // len(repeated)))
        except BrokenPipeError:
            assert tool.wait() == 2 and not os.path.exists("refused"), (name, start, repeated)
            return tool.stderr.read().decode().removeprefix("tape-restore: /dev/stdin: ")
        raise AssertionError(f"--{name} is still being read after 8 MiB of {repeated}")


def endless_input_is_refused():
    assert refusal("library", b"{", b" ") == "it's too large\n"
    assert refusal("catalog", b"", b"a,T,1,0,1,healthy\r") == "line 1: a row is too long\n"
    for name in ["customers", "requests", "catalog"]:
        rows = (EXAMPLE / f"{name}.csv").read_bytes()
        for before in [b"", rows]:
            line = before.count(b"\n") + 1
            for start, repeated in [(b"", b"a"), (b"", b","), (b'"', b"a"), (b'"', b"a" * 99 + b"\n")]:
                message = refusal(name, before + start, repeated)
                assert message == f"line {line}: a row is too long\n", (name, repeated, message)


def a_saved_plan_exits_with_0():
    """The summary goes to a full disk, or to a reader that has stopped, as `head` does."""
    reader, closed = os.pipe()
    os.close(reader)
    full = os.open("/dev/full", os.O_WRONLY)
    warning = b"tape-restore: the plan is saved, but its summary couldn't be printed: "
    for out, stdout, stderr in [("a", closed, None), ("b", full, None), ("c", full, full)]:
        tool = subprocess.run(command(out), stdout=stdout, stderr=stderr or subprocess.PIPE)
        assert tool.returncode == 0 and os.path.exists(f"{out}/arm.csv"), tool
        if stdout == closed:
            assert tool.stderr == b"", tool
        elif stderr is None:
            assert tool.stderr.startswith(warning), tool


def a_lost_warning_changes_nothing():
    """Only A00004 has the museum's map, so it's loaded with a warning."""
    reader, closed = os.pipe()
    os.close(reader)
    for out, stderr in [("d", closed), ("e", os.open("/dev/full", os.O_WRONLY))]:
        tool = subprocess.run([*command(out), "--avoid=A00004"], stdout=subprocess.PIPE, stderr=stderr)
        assert tool.returncode == 0 and tool.stdout.startswith(b"Reads 6 files"), tool


def main():
    endless_input_is_refused()
    a_saved_plan_exits_with_0()
    a_lost_warning_changes_nothing()


if __name__ == "__main__":
    main()
