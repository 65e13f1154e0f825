"""A large hall, and how to run the built program, $PROGRAM, on it and check what it saves.

The hall has 1,600 racks, 4,000 tray segments and 2,000 pairs. Its trays are small enough to fill.
"""
import collections
import fcntl
import itertools
import json
import math
import os
import pty
import random
import re
import select
import struct
import subprocess
import termios
import time

WIDTH, RACK_ROWS, PAIRS = 100, 20, 2000
LETTERS = "ABCDEFGHIJKLMNOPQRSTUVWXYZ"


def name(x, y):
    return (LETTERS[x // 26 - 1] if x >= 26 else "") + LETTERS[x % 26] + str(y + 1)


PLACES = {name(x, y): (x, y) for x in range(WIDTH) for y in range(3 * RACK_ROWS)}


def apart(one, other):
    return sum(abs(a - b) for a, b in zip(PLACES[one], PLACES[other]))


def large_hall():
    """Each row of racks has a tray on both sides, and a cross tray at every tenth tile."""
    racks, trays = {}, {}
    for tile, (x, y) in PLACES.items():
        is_cross, is_along = x % 10 == 0, y % 3 != 1
        if is_cross or is_along:
            capacity = 240 if is_cross else 96
            trays[tile] = {"capacity": capacity, "joins_east": is_along, "joins_south": is_cross}
        elif x % 10 != 5:
            racks[tile] = {"name": tile, "panel_height": 2000}

    choices, pairs = random.Random(1), []
    for number in range(1, PAIRS + 1):
        start, end = choices.sample(sorted(racks), 2)
        pairs.append([number, {"customer": f"Customer {number}", "from": start, "to": end}])
    return {"racks": racks, "trays": trays, "pairs": pairs}


def run(keys, max_seconds=300):
    """Starts the program, types the keys and quits. Returns the hall that it saved."""
    keyboard, terminal = pty.openpty()
    fcntl.ioctl(terminal, termios.TIOCSWINSZ, struct.pack("4H", 40, 120, 0, 0))
    program = subprocess.Popen([os.environ["PROGRAM"], "hall"], stdin=terminal, stdout=terminal)
    os.close(terminal)
    screen, started = b"", None
    try:
        while select.select([keyboard], [], [], 300)[0]:
            screen += os.read(keyboard, 65536)
            if started is None and b"quit" in screen:
                started = time.monotonic()
                os.write(keyboard, keys.encode() + b"q")
        program.kill()
    except OSError:
        pass  # On Linux, this is how a read says that the program has closed the terminal.

    assert program.wait() == 0 and b"panic" not in screen, screen[-2000:]
    seconds = time.monotonic() - started
    print(f"{keys[:20]!r}: {seconds:.2f} s")
    assert seconds < max_seconds
    with open("hall/plan.json") as file:
        return json.load(file)


def are_joined(hall, one, other):
    first, second = sorted([one, other], key=PLACES.get)
    joint = "joins_east" if PLACES[first][1] == PLACES[second][1] else "joins_south"
    return apart(one, other) == 1 and hall["trays"][first].get(joint, False)


def keeps_gap(hall, pair):
    settings = hall["settings"]
    gap = pair.get("own_gap", settings["gap"])
    if gap == 0:
        return True

    def counted(cable):
        racks = [middle(pair["from"]), middle(pair["to"])]
        points = map(middle, cable["route"])
        return [p for p in points if all(math.dist(p, rack) > settings["approach"] for rack in racks)]

    def middle(tile):
        return [part * settings["tile_size"] for part in PLACES[tile]]

    both = itertools.product(counted(pair["a"]), counted(pair["b"]))
    return min(itertools.starmap(math.dist, both), default=gap) >= gap


def check(hall):
    """Checks the joints, capacities and lengths. Returns the numbers of the protected pairs."""
    settings, loads, protected = hall["settings"], collections.Counter(), set()
    for number, pair in hall["pairs"]:
        cables = [pair[side] for side in "ab" if side in pair]
        for cable in cables:
            loads.update(cable["route"])
            path = [pair["from"], *cable["route"], pair["to"]]
            steps = [apart(one, other) for one, other in zip(path, path[1:])]
            drops = 2 * (settings["tray_height"] - 2000 + settings["slack"])
            assert max(steps) <= 1
            assert all(are_joined(hall, *step) for step in zip(path[1:-1], path[2:-1]))
            assert cable["length"] >= sum(steps) * settings["tile_size"] + drops
        if len(cables) == 2 and not set(cables[0]["route"]) & set(cables[1]["route"]):
            if keeps_gap(hall, pair):
                protected.add(number)

    assert all(cables <= hall["trays"][tile]["capacity"] for tile, cables in loads.items())
    return protected


def check_sheets(hall):
    protected = check(hall)
    with open("hall/pull-sheets.txt") as file:
        cover, *pages = file.read().split("\f")
    assert pages
    orders = cover.split("\n\n")[1]
    assert re.findall(r"\d+", orders) == [page.split()[3].rstrip(",") for page in pages]
    assert max(map(len, orders.splitlines())) <= 80
    for page in pages:
        number = int(page.split()[3].rstrip(","))
        assert ("\nProtected:" in page) == (number in protected)
        assert ("NOT PROTECTED" in page) == (number not in protected)


def put(hall):
    os.makedirs("hall", exist_ok=True)
    with open("hall/plan.json", "w") as file:
        json.dump(hall, file)
