#!/usr/bin/env python3
"""Has a swap save a list of 20,000 deleted wires with the longest names, and then fetches it."""
from helpers.long_lists import Register
from helpers.records import long
from helpers.server import run


def check():
    register = Register(long)
    register.add_deleted(20_000)
    assert register.swap(20_000)


run(check)
