#!/usr/bin/env python3
"""Runs $PROGRAM on the largest yard, full of trees and beds, in a large terminal."""
import time

from driver import Program
from plans import YEAR, area, tree


def bed(i):
    trellis = {"side": "top", "height": 700, "leaves": YEAR}
    place = area(20 + i * 20, 50, 8, 4)
    return {"name": f"Bed {i}", "area": place, "season": YEAR, "target": 40, "trellis": trellis}


plan = {
    "site": {"latitude": 4000, "north": 30},
    "width": 500,
    "depth": 500,
    "obstacles": [tree(i % 10 * 50, 100 + i // 10 * 80, 21, 40, YEAR) for i in range(50)],
    "beds": [bed(i) for i in range(20)],
}

with Program(plan, rows=60, columns=200) as program:
    program.press(b"", b"Beds")
    program.press(b"z", "▀".encode())
    for delay in [0, 1, 4]:
        program.press(b"a", b"Searching")
        time.sleep(delay)
        assert program.press(b"\x1b", b"u undo") < 1, "Esc has to stop the search within a second"

    program.press(b"a", b"Proposal")
    program.press(b"\t", b"Dimmest")
    program.press(b"k", b"kept")
    program.press(b"\ru", b"u undo")
    program.press(b"\t", b"Dimmest")
    program.press(b"s", b"number")
    program.press(b"1p", b"solar")
    program.press(b"q", b"Bed 19, 8 ft by 4 ft")
    assert program.wait_for_exit() == 0
