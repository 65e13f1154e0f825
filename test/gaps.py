#!/usr/bin/env python3
"""Sets a gap in a large hall, and checks how many pairs keep it and how long that takes."""
import sys

sys.dont_write_bytecode = True
from large_hall import PAIRS, check, check_sheets, large_hall, put, run

# With the first 300 pairs, a gap of 2 m can be kept by at least 243. F2 is bare floor.
set_gap = "s\t\t\t\t2\r"
put({**large_hall(), "pairs": large_hall()["pairs"][:300]})
run("o")
spaced = run(set_gap, max_seconds=10)
print(len(check(spaced)), "of 300 pairs keep the gap")
assert len(check(spaced)) >= 243
placed = run("Ljr", max_seconds=2)
assert "F2" in placed["racks"] and placed["pairs"] == spaced["pairs"]
check_sheets(run("p"))

# With all the pairs the trays are full, so most moves leave room that others are waiting for.
put(large_hall())
run("o")
spaced = run(set_gap + "p")
print(len(check(spaced)), "pairs keep the gap")
assert len(check(spaced)) > PAIRS // 2
check_sheets(spaced)
