#!/usr/bin/env python3
"""Grows a swap's list until it's too large to save. Each one that's saved has to be fetched.

It prints README.md's figures for deleted wires, and takes about a quarter of an hour. Run it from
the project's top, on an empty database:

    PROGRAM=tmp/main URL=http://127.0.0.1:8080 DATA=$(mktemp -d) kit/bin/with-database slow/longest_lists.py
"""
import itertools
import os
import sys

sys.path.insert(0, os.path.join(os.path.dirname(__file__), "..", "test"))
from helpers.long_lists import Register
from helpers.records import long
from helpers.server import call, run


def grow(register, what, first, step, at_least):
    for count in itertools.count(first, step):
        register.add_deleted(count)
        if not register.swap(count):
            assert count > at_least, f"With {what}, {count} aren't saved."
            print(f"With {what}, {count - step} are saved and fetched, and {count} aren't saved.")
            return call("DELETE", f"/cables/{register.cable}", status=204)


def check():
    short = Register(lambda text: str(text).rjust(10, "x"))
    grow(short, "ten-letter names", first=100_000, step=25_000, at_least=300_000)
    quoted = Register(lambda text: str(text).rjust(100, '"'))
    grow(quoted, "names of quotes", first=30_000, step=10_000, at_least=30_000)

    # These deleted wires aren't copies.
    register = Register(long)
    for pair in range(20_000):
        register.add_and_delete(pair)
    assert register.swap(20_000)
    grow(register, "the longest names", first=25_000, step=5_000, at_least=35_000)


run(check)
