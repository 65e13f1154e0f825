#!/usr/bin/env python3
"""Has the built program, $PROGRAM, route a large hall, and checks what it saves against the spec.

The hall has 1,600 racks, 4,000 tray segments and 2,000 pairs. Its trays are small enough to fill.
"""
import collections
import fcntl
import json
import os
import pty
import random
import select
import struct
import subprocess
import termios
import time

WIDTH, RACK_ROWS, PAIRS = 100, 20, 2000
LETTERS = "ABCDEFGHIJKLMNOPQRSTUVWXYZ"


def name(x, y):
    return (LETTERS[x // 26 - 1] if x >= 26 else "") + LETTERS[x % 26] + str(y + 1)


PLACES = {name(x, y): (x, y) for x in range(WIDTH) for y in range(3 * RACK_ROWS)}


def apart(one, other):
    return sum(abs(a - b) for a, b in zip(PLACES[one], PLACES[other]))


def large_hall():
    """Each row of racks has a tray on both sides, and a cross tray at every tenth tile."""
    racks, trays = {}, {}
    for tile, (x, y) in PLACES.items():
        is_cross, is_along = x % 10 == 0, y % 3 != 1
        if is_cross or is_along:
            capacity = 240 if is_cross else 96
            trays[tile] = {"capacity": capacity, "joins_east": is_along, "joins_south": is_cross}
        elif x % 10 != 5:
            racks[tile] = {"name": tile, "panel_height": 2000}

    choices, pairs = random.Random(1), []
    for number in range(1, PAIRS + 1):
        start, end = choices.sample(sorted(racks), 2)
        pairs.append([number, {"customer": f"Customer {number}", "from": start, "to": end}])
    return {"racks": racks, "trays": trays, "pairs": pairs}


def run(keys):
    """Starts the program, types the keys and quits. Returns the hall that it saved."""
    keyboard, terminal = pty.openpty()
    fcntl.ioctl(terminal, termios.TIOCSWINSZ, struct.pack("4H", 40, 120, 0, 0))
    program = subprocess.Popen([os.environ["PROGRAM"], "hall"], stdin=terminal, stdout=terminal)
    os.close(terminal)
    screen, started = b"", None
    try:
        while select.select([keyboard], [], [], 300)[0]:
            screen += os.read(keyboard, 65536)
            if started is None and b"quit" in screen:
                started = time.monotonic()
                os.write(keyboard, keys.encode() + b"q")
        program.kill()
    except OSError:
        pass  # On Linux, this is how a read says that the program has closed the terminal.

    assert program.wait() == 0 and b"panic" not in screen, screen[-2000:]
    print(f"{keys[:20]!r}: {time.monotonic() - started:.2f} s")
    with open("hall/plan.json") as file:
        return json.load(file)


def are_joined(hall, one, other):
    first, second = sorted([one, other], key=PLACES.get)
    joint = "joins_east" if PLACES[first][1] == PLACES[second][1] else "joins_south"
    return apart(one, other) == 1 and hall["trays"][first].get(joint, False)


def check(hall):
    """Checks the joints, capacities and lengths. Returns the numbers of the protected pairs."""
    settings, loads, protected = hall["settings"], collections.Counter(), set()
    for number, pair in hall["pairs"]:
        cables = [pair[side] for side in "ab" if side in pair]
        for cable in cables:
            loads.update(cable["route"])
            path = [pair["from"], *cable["route"], pair["to"]]
            steps = [apart(one, other) for one, other in zip(path, path[1:])]
            drops = 2 * (settings["tray_height"] - 2000 + settings["slack"])
            assert max(steps) <= 1
            assert all(are_joined(hall, *step) for step in zip(path[1:-1], path[2:-1]))
            assert cable["length"] >= sum(steps) * settings["tile_size"] + drops
        if len(cables) == 2 and not set(cables[0]["route"]) & set(cables[1]["route"]):
            protected.add(number)

    assert all(cables <= hall["trays"][tile]["capacity"] for tile, cables in loads.items())
    return protected


os.mkdir("hall")
with open("hall/plan.json", "w") as file:
    json.dump(large_hall(), file)

# Any change routes the pairs that have no cables yet.
routed = run("o")
print(len(check(routed)), "pairs are protected")
assert len(check(routed)) > PAIRS // 2

run("Ljhk" * 25)
installed = run("ab")
first_pair = installed["pairs"][0][1]
assert first_pair["a"]["is_installed"] and first_pair["b"]["is_installed"]

# Erases the first tile of a cross tray's span, so that planned cables have to move.
cut = run("LLJJJJJJjx\r\x1bp")
assert len(cut["trays"]) == len(routed["trays"]) - 1
assert all(cut["pairs"][0][1][side] == first_pair[side] for side in "ab")

protected = check(cut)
with open("hall/pull-sheets.txt") as file:
    pages = file.read().split("\f")[1:]
assert pages
for page in pages:
    number = int(page.split()[3].rstrip(","))
    assert ("\nProtected:" in page) == (number in protected)
    assert ("NOT PROTECTED" in page) == (number not in protected)

# The print holds nearly every pair. Erasing the same span of the next cross tray asks first, and
# after a yes only the pairs that ran through it have changed.
to_next_span = "LLLLJJJJJJjx\r"
assert run(to_next_span + "n") == cut
released = run(to_next_span + "y")
check(released)
(erased,) = set(cut["trays"]) - set(released["trays"])
for (_, was), (_, now) in zip(cut["pairs"], released["pairs"]):
    cables = {side: was[side] for side in "ab" if side in was}
    if any(erased in cable["route"] for cable in cables.values()):
        assert not now["is_held"] and now["sheet"] == "outdated"
    else:
        assert now["is_held"] == was["is_held"] and all(now[side] == cables[side] for side in cables)

# With 30 m as the only stock, many pairs need the search for routes of even lengths. Without that
# search, 698 are protected.
with open("hall/plan.json", "w") as file:
    json.dump({**large_hall(), "settings": {"stock": [30_000]}}, file)

assert len(check(run("o"))) >= 718
