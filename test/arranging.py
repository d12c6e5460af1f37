#!/usr/bin/env python3
"""Has $PROGRAM arrange four beds that were drawn in every order, and times it on eight."""
import itertools
import os
import subprocess

from driver import Program
from plans import area, tree

SEASON = {"first": "may", "last": "sep"}


def bed(name, left, top, hours, side=None):
    drawn = {"name": name, "area": area(left, top, 8, 4), "season": SEASON, "target": 10 * hours}
    if side:
        drawn["trellis"] = {"side": side, "height": 700, "leaves": SEASON}
    return drawn


def fenced_yard(width, depth, beds, trees=()):
    sides = [
        area(-1, -1, width + 2, 1),
        area(width, -1, 1, depth + 2),
        area(-1, depth, width + 2, 1),
        area(-1, -1, 1, depth + 2),
    ]
    fences = [{"name": "Fence", "kind": "fence", "area": side, "height": 600} for side in sides]
    return {
        "site": {"latitude": 4200, "north": 0},
        "width": width,
        "depth": depth,
        "obstacles": fences + list(trees),
        "beds": list(beds),
    }


def arrange(plan):
    """Takes the proposal. Returns the seconds that it took to find, and how many beds are sunny."""
    with Program(plan) as program:
        program.press(b"", b"Beds")
        seconds = program.press(b"a", b"Proposal")
        program.press(b"\rq", b"A yard of")
        assert program.wait_for_exit() == 0

    sheet = subprocess.check_output([os.environ["PROGRAM"], "yard.json", "--print"], text=True)
    return seconds, sheet.count(": sunny")


four = [
    bed("Lettuce", 2, 2, 4),
    bed("Peppers", 14, 2, 6),
    bed("Beans", 2, 16, 6, "top"),
    bed("Tomatoes", 14, 16, 7),
]
for order in itertools.permutations(four):
    assert arrange(fenced_yard(26, 24, order))[1] == 4, [each["name"] for each in order]

eight = [bed(f"Bed {i}", 11 * i, 146, 6, "bottom" if i < 2 else None) for i in range(8)]
trees = [tree(i * 37 % 85, i * 14, 15, 20 + 2 * i, SEASON) for i in range(10)]
seconds, sunny = arrange(fenced_yard(100, 150, eight, trees))
assert seconds < 10 and sunny == 8, (seconds, sunny)
