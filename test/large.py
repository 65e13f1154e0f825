#!/usr/bin/env python3
"""Has the built program route a large hall, and checks what it saves against the spec."""
import sys

sys.dont_write_bytecode = True
from large_hall import PAIRS, check, check_sheets, large_hall, put, run

put(large_hall())

# Any change routes the pairs that have no cables yet.
routed = run("o")
print(len(check(routed)), "pairs are protected")
assert len(check(routed)) > PAIRS // 2

run("Ljhk" * 25)
installed = run("ab")
first_pair = installed["pairs"][0][1]
assert first_pair["a"]["is_installed"] and first_pair["b"]["is_installed"]

# Erases the first tile of a cross tray's span, so that planned cables have to move.
cut = run("LLJJJJJJjx\r\x1bp")
assert len(cut["trays"]) == len(routed["trays"]) - 1
assert all(cut["pairs"][0][1][side] == first_pair[side] for side in "ab")
check_sheets(cut)

# The print holds nearly every pair. Erasing the same span of the next cross tray asks first, and
# after a yes only the pairs that ran through it have changed.
to_next_span = "LLLLJJJJJJjx\r"
assert run(to_next_span + "n") == cut
released = run(to_next_span + "y")
check(released)
(erased,) = set(cut["trays"]) - set(released["trays"])
for (_, was), (_, now) in zip(cut["pairs"], released["pairs"]):
    cables = {side: was[side] for side in "ab" if side in was}
    if any(erased in cable["route"] for cable in cables.values()):
        assert not now["is_held"] and now["sheet"] == "outdated"
    else:
        assert now["is_held"] == was["is_held"] and all(now[side] == cables[side] for side in cables)

# With 30 m as the only stock, many pairs need the search for routes of even lengths. Without that
# search, 698 are protected.
put({**large_hall(), "settings": {"stock": [30_000]}})
assert len(check(run("o"))) >= 718
