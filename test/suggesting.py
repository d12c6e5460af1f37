#!/usr/bin/env python3
"""Times $PROGRAM's suggestions for a bed whose trellis would spoil another from many places."""
import json

from driver import Program
from plans import YEAR, area, tree

IN_LEAF = {"first": "apr", "last": "oct"}


def twenty_beds(side, trees, bed_width):
    def bed(name, left, top, hours):
        place = area(left, top, bed_width, 4)
        return {"name": name, "area": place, "season": YEAR, "target": 10 * hours}

    beans = bed("Beans", 100, 20, 6)
    beans["trellis"] = {"side": "top", "height": 700, "leaves": YEAR}
    column = [bed(f"Bed {i}", 0, 6 * i, 4) for i in range(18)]
    return {
        "site": {"latitude": 4800, "north": 0},
        "width": side,
        "depth": side,
        "obstacles": [tree(10 * i - 50, -40, 21, 30, IN_LEAF) for i in range(trees)],
        "beds": [beans, *column, bed("Tomatoes", 100, 10, 8)],
    }


def saved_corner():
    with open("yard.json") as file:
        place = json.load(file)["beds"][0]["area"]
    return place["left"], place["top"]


for plan, corners in [
    (twenty_beds(200, 30, 8), [(100, 4), (100, 36), (90, 12)]),
    (twenty_beds(500, 50, 20), [(100, 4), (100, 0), (100, 42)]),
]:
    with Program(plan) as program:
        program.press(b"", b"Beds")
        program.press(b"\t", b"Dimmest")
        seconds = program.press(b"s", b"number")
        assert seconds < 10, seconds

        # The move is saved before the help opens.
        for number, corner in enumerate(corners, 1):
            program.press(b"%d?" % number, b"closes")
            assert saved_corner() == corner, saved_corner()
            program.press(b" ", b"number")

        program.press(b"q", b"Its dimmest cell gets 8.1 h")
        assert program.wait_for_exit() == 0
