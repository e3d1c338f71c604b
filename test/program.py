"""Runs the built program, and reads what it prints."""
import collections
import os
import re
import subprocess
from decimal import Decimal

EXPONENTS = {"f": -15, "p": -12, "n": -9, "µ": -6, "m": -3, "": 0, "k": 3, "M": 6, "G": 9}

Result = collections.namedtuple("Result", "exit_code stdout stderr")


def run(options, out="bus.svg", exit_codes=(0,), stdout=subprocess.PIPE, stderr=subprocess.PIPE):
    """Splits the options at spaces, and expects one of those exit codes.

    A stream that's sent somewhere else is None in the result.
    """
    command = [os.environ["PROGRAM"], "-o", out, *options.split()]
    done = subprocess.run(command, stdout=stdout, stderr=stderr)
    assert done.returncode in exit_codes, done
    return Result(done.returncode, *(None if got is None else got.decode() for got in [done.stdout, done.stderr]))


def read_file(path="bus.svg"):
    with open(path, encoding="utf-8", newline="") as file:
        return file.read()


def table_rows(table):
    """Returns the cells of each row below the headings."""
    return [re.split("  +", line.strip()) for line in table.splitlines()[1:]]


def value(text, unit):
    """Reads a text such as "4.7 kΩ", which has to be in this unit."""
    number, prefix = re.fullmatch(f"([0-9.]+) (.?){unit}", text).groups()
    return Decimal(number).scaleb(EXPONENTS[prefix])


def says(text, exact, unit):
    """Whether the text gives this value to four digits."""
    exact = Decimal(exact)
    return abs(value(text, unit) - exact) <= Decimal("0.5001").scaleb(exact.adjusted() - 3)
