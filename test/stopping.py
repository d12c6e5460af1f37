#!/usr/bin/env python3
"""Checks that each of $PROGRAM's searches says so and can be stopped, whatever makes it slow."""
import itertools
import json
import time

from driver import Program
from plans import YEAR, area, tree


def slow_plan(bed_side, trees, other_beds):
    """The cursor starts on the first bed."""
    corner = 250 - bed_side // 2
    places = [area(corner, corner, bed_side, bed_side)]
    places += [area(20 * i, 50, 8, 4) for i in range(other_beds)]
    trellis = {"side": "top", "height": 700, "leaves": YEAR}
    bed = {"name": "Bed", "season": YEAR, "target": 40, "trellis": trellis}
    return {
        "site": {"latitude": 4800, "north": 0},
        "width": 500,
        "depth": 500,
        "obstacles": [tree(i * 137 % 480, 150 + i * 61 % 330, 21, 40, YEAR) for i in range(trees)],
        "beds": [{**bed, "area": place} for place in places],
    }


plans = [slow_plan(400, 50, 0), slow_plan(8, 200, 0), slow_plan(20, 50, 19)]
for plan, key, (last, code) in itertools.product(plans, [b"s", b"a"], [(b"q", 0), (b"\x03", 130)]):
    with Program(plan) as program:
        program.press(b"", b"Dimmest")
        for delay in [0, 0.5]:
            assert program.press(key, b"Searching", patience=5) < 1
            time.sleep(delay)
            assert program.press(b"\x1b", b"u undo") < 1

        program.press(key, b"Searching")
        seconds = program.press(last, b"\x1b[?1049l")  # This gives the terminal back.
        assert seconds < 1 and program.wait_for_exit() == code

    with open("yard.json") as file:
        assert json.load(file) == plan
