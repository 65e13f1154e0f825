#!/usr/bin/env python3
"""Moves racks in a large hall, and checks that no rack or pair is lost or mixed up."""
import sys

sys.dont_write_bytecode = True
from large_hall import check, large_hall, put, run


def connections(hall):
    racks = hall["racks"]
    return [(number, p["customer"], racks[p["from"]], racks[p["to"]]) for number, p in hall["pairs"]]


def check_move(before, after, start, end):
    assert list(after["racks"]) == [end if tile == start else tile for tile in before["racks"]]
    assert list(after["racks"].values()) == list(before["racks"].values())
    assert connections(after) == connections(before) and after["trays"] == before["trays"]
    check(after)
    protected = check(before)
    for (number, was), (_, now) in zip(before["pairs"], after["pairs"]):
        assert now == was or number not in protected or start in (was["from"], was["to"])


# Every tenth pair starts at B2. F2 is bare floor, and the trays are full.
hall = large_hall()
for _, pair in hall["pairs"][::10]:
    if pair["to"] != "B2":
        pair["from"] = "B2"
put(hall)
routed = run("o")

# C2 is an ordinary rack.
moved = run("jllMlll\r", max_seconds=10)
check_move(routed, moved, "C2", "F2")

busy = run("jlMLLLJJJllllk\r", max_seconds=30)
check_move(moved, busy, "B2", "U16")

# Puts the rack at F2 back on its own tile, moves it to F5, and undoes that.
assert run("jLM\rMjjj\ru") == busy
