#!/usr/bin/env python3
"""Wherever they're sent, the picture arrives whole and alone, and so does the table."""
import itertools
import os
import subprocess

from program import read_file, run

BUS = "--supply 3.3 --capacitance 200p --clock 400k --bits 1011 1k 4k7"

table, picture = run(BUS).stdout, read_file()
assert table.startswith("Pull-up") and picture.endswith("</svg>\n")


def streams(out, file_mode):
    """Returns what standard output and standard error got. With a file mode, the first goes to a file."""
    if file_mode is None:
        done = run(BUS, out)
        return done.stdout, done.stderr
    open("printed", "wb").close()
    with open("printed", file_mode) as file:
        done = run(BUS, out, stdout=file)
    return read_file("printed"), done.stderr


os.symlink("/dev/stdout", "to-stdout")
os.symlink("printed", "to-printed")
FILE_MODES = [None, "wb", "ab"]

# However standard output is named, it gets just the picture.
for out, file_mode in [
    *itertools.product(["/dev/stdout", "/dev/fd/1", "to-stdout"], FILE_MODES),
    *itertools.product(["printed", "./printed", "to-printed"], FILE_MODES[1:]),
]:
    assert streams(out, file_mode) == (picture, table), (out, file_mode)

# Otherwise it gets just the table.
for file_mode in FILE_MODES:
    assert streams("/dev/stderr", file_mode) == (table, picture)
    assert streams("/dev/null", file_mode) == (table, "")
    for out in ["bus.svg", f"new-{file_mode}.svg"]:
        assert streams(out, file_mode) == (table, "") and read_file(out) == picture

# Throwing both away is quiet.
assert run(BUS, "/dev/null", stdout=subprocess.DEVNULL).stderr == ""

# A table that's lost is an error on standard error too.
if os.path.exists("/dev/full"):
    with open("/dev/full", "wb") as full:
        assert run(BUS, "/dev/stdout", exit_codes=[1], stderr=full).stdout == picture

# With a mode, both tables and the advice keep together, even when no resistance is ok.
checked = f"{BUS} --mode fast --sink 0.5m"
saved = run(checked, exit_codes=[3])
assert saved.stderr == ""
assert saved.stdout.startswith(table + "\nPull-up") and saved.stdout.endswith("fit: none\n")
assert run(checked, "/dev/stdout", exit_codes=[3]) == (3, read_file(), saved.stdout)

# The notice for thinned ticks goes to standard error, unless it would spoil the picture there.
thinned, notice = f"{BUS} --tick 1n", "pullup: ticks every 50 ns\n"
assert run(thinned) == (0, table, notice)
picture = read_file()
assert run(thinned, "/dev/stdout") == (0, picture, notice + table)
assert run(thinned, "/dev/stderr") == (0, table, picture)

# A notice that's lost changes neither the table nor the exit code.
reader, closed_pipe = os.pipe()
os.close(reader)
for errors in [closed_pipe, *([open("/dev/full", "wb")] if os.path.exists("/dev/full") else [])]:
    assert run(thinned, stderr=errors).stdout == table, errors
