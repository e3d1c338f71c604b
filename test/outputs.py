#!/usr/bin/env python3
"""Wherever they're sent, the picture arrives whole and alone, and so does the table."""
import itertools
import os
import pathlib
import subprocess

BUS = [os.environ["PROGRAM"], *"--supply 3.3 --capacitance 200p --clock 400k --bits 1011 1k 4k7".split()]

table = subprocess.run([*BUS, "-o", "bus.svg"], check=True, capture_output=True).stdout
picture = pathlib.Path("bus.svg").read_bytes()
assert table.startswith(b"Pull-up") and picture.endswith(b"</svg>\n")


def run(out, mode):
    """Returns what standard output and standard error got. With a mode, the first goes to a file."""
    if mode is None:
        done = subprocess.run([*BUS, "-o", out], check=True, capture_output=True)
        return done.stdout, done.stderr
    pathlib.Path("printed").write_bytes(b"")
    with open("printed", mode) as file:
        done = subprocess.run([*BUS, "-o", out], check=True, stdout=file, stderr=subprocess.PIPE)
    return pathlib.Path("printed").read_bytes(), done.stderr


os.symlink("/dev/stdout", "to-stdout")
os.symlink("printed", "to-printed")
MODES = [None, "wb", "ab"]

# However standard output is named, it gets just the picture.
for out, mode in [
    *itertools.product(["/dev/stdout", "/dev/fd/1", "to-stdout"], MODES),
    *itertools.product(["printed", "./printed", "to-printed"], MODES[1:]),
]:
    assert run(out, mode) == (picture, table), (out, mode)

# Otherwise it gets just the table.
for mode in MODES:
    assert run("/dev/stderr", mode) == (table, picture)
    assert run("/dev/null", mode) == (table, b"")
    for out in ["bus.svg", f"new-{mode}.svg"]:
        assert run(out, mode) == (table, b"") and pathlib.Path(out).read_bytes() == picture

# Throwing both away is quiet.
done = subprocess.run([*BUS, "-o", "/dev/null"], check=True, stdout=subprocess.DEVNULL, stderr=subprocess.PIPE)
assert done.stderr == b""

# A table that's lost is an error on standard error too.
if os.path.exists("/dev/full"):
    with open("/dev/full", "wb") as full:
        done = subprocess.run([*BUS, "-o", "/dev/stdout"], stdout=subprocess.PIPE, stderr=full)
    assert (done.returncode, done.stdout) == (1, picture)

# With a mode, both tables and the advice keep together, even when no resistance is ok.
checked = [*BUS, "--mode", "fast", "--sink", "0.5m"]
saved = subprocess.run([*checked, "-o", "bus.svg"], capture_output=True)
assert (saved.returncode, saved.stderr) == (3, b"")
assert saved.stdout.startswith(table + b"\nPull-up") and saved.stdout.endswith(b"fit: none\n")
done = subprocess.run([*checked, "-o", "/dev/stdout"], capture_output=True)
assert (done.returncode, done.stdout, done.stderr) == (3, pathlib.Path("bus.svg").read_bytes(), saved.stdout)

# The notice for thinned ticks goes to standard error, unless it would spoil the picture there.
thinned, notice = [*BUS, "--tick", "1n"], b"pullup: ticks every 50 ns\n"
saved = subprocess.run([*thinned, "-o", "bus.svg"], check=True, capture_output=True)
assert (saved.stdout, saved.stderr) == (table, notice)
picture = pathlib.Path("bus.svg").read_bytes()
for out, expected in [("/dev/stdout", (picture, notice + table)), ("/dev/stderr", (table, picture))]:
    done = subprocess.run([*thinned, "-o", out], check=True, capture_output=True)
    assert (done.stdout, done.stderr) == expected, out

# A notice that's lost changes neither the table nor the exit code.
reader, closed_pipe = os.pipe()
os.close(reader)
for errors in [closed_pipe, *([open("/dev/full", "wb")] if os.path.exists("/dev/full") else [])]:
    done = subprocess.run([*thinned, "-o", "bus.svg"], stdout=subprocess.PIPE, stderr=errors)
    assert (done.returncode, done.stdout) == (0, table), errors
