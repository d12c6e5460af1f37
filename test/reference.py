#!/usr/bin/env python3
"""Compares what $PROGRAM prints for each bed with a model that shares none of its methods.

The model finds the sun by its elevation and azimuth, and follows each ray through each solid in
floating point.
"""
import calendar
import datetime
import json
import math
import os
import random
import re
import subprocess

from plans import area

MONTHS = "jan feb mar apr may jun jul aug sep oct nov dec".split()


def declination(date):
    """From the sun's place on the ecliptic, as in the Astronomical Almanac."""
    days = (date - datetime.date(2000, 1, 1)).days - 0.5
    anomaly = math.radians(357.528 + 0.9856003 * days)
    longitude = 280.460 + 0.9856474 * days + 1.915 * math.sin(anomaly) + 0.02 * math.sin(2 * anomaly)
    return math.asin(math.sin(math.radians(23.439)) * math.sin(math.radians(longitude)))


def suns(site, date):
    """Yields the direction on the map and the slope of each ray."""
    latitude, tilt = math.radians(site["latitude"] / 100), declination(date)
    for step in range(240):
        hour = math.radians(1.5 * step - 180)
        elevation = math.asin(
            math.sin(latitude) * math.sin(tilt) + math.cos(latitude) * math.cos(tilt) * math.cos(hour)
        )
        from_south = math.atan2(
            math.sin(hour), math.cos(hour) * math.sin(latitude) - math.tan(tilt) * math.cos(latitude)
        )
        bearing = from_south + math.pi + math.radians(site["north"])
        if elevation > math.radians(0.06):
            yield math.sin(bearing), -math.cos(bearing), math.tan(elevation)


def between(start, speed, low, high):
    """The distances along a ray for which one coordinate is within a range."""
    return sorted([(low - start) / (speed or 1e-12), (high - start) / (speed or 1e-12)])


def is_hit(solid, x, y, right, down, slope):
    (left, top, far_right, bottom), base, height, is_round = solid
    ranges = [between(0, slope, base, height)]
    ranges += [between(x, right, left, far_right), between(y, down, top, bottom)]
    if is_round:
        # A regular octagon is a square, cut by the same square turned through 45 degrees.
        from_x, from_y = x - (left + far_right) / 2, y - (top + bottom) / 2
        reach = (far_right - left) / math.sqrt(2)
        ranges.append(between(from_x + from_y, right + down, -reach, reach))
        ranges.append(between(from_x - from_y, right - down, -reach, reach))
    return max(low for low, _ in ranges) <= min(high for _, high in ranges)


def check(rng):
    site = {"latitude": rng.randint(-6000, 6000), "north": rng.randrange(360)}
    month = rng.randrange(12)
    season = {"first": MONTHS[month], "last": MONTHS[month]}
    leaves = rng.choice([month, month, (month + 1) % 12])
    crown = {"clearance": 500, "leaves": {"first": MONTHS[leaves], "last": MONTHS[leaves]}}
    house, tree, trellis = rng.randint(4, 25), rng.randint(8, 30), rng.randint(0, 4)
    x, y = rng.randint(11, 20), rng.randint(9, 20)
    side, screen = rng.choice([
        ("top", (x, y, x + 3, y + 0.2)),
        ("right", (x + 2.8, y, x + 3, y + 2)),
        ("bottom", (x, y + 1.8, x + 3, y + 2)),
        ("left", (x, y, x + 0.2, y + 2)),
    ])
    plan = {
        "site": site,
        "width": 30,
        "depth": 30,
        "obstacles": [
            {"name": "House", "kind": "house", "area": area(0, 0, 20, 8), "height": 100 * house},
            {"name": "Tree", "kind": {"tree": crown}, "area": area(2, 14, 9, 9), "height": 100 * tree},
        ],
        "beds": [{
            "name": "Bed",
            "area": area(x, y, 3, 2),
            "season": season,
            "target": 60,
            "trellis": {"side": side, "height": 100 * trellis, "leaves": season},
        }],
    }
    with open("yard.json", "w") as file:
        json.dump(plan, file)
    sheet = subprocess.check_output([os.environ["PROGRAM"], "yard.json", "--print"], text=True)
    printed = float(re.search(r"dimmest cell gets ([\d.]+) h", sheet)[1])

    solids = [
        ((0, 0, 20, 8), 0, house, False),
        ((6, 18, 7, 19), 0, tree, False),
        (screen, 0, trellis, False),
    ] + [((2, 14, 11, 23), 5, tree, True)] * (leaves == month)
    last = calendar.monthrange(2027, month + 1)[1]
    days = [datetime.date(2027, month + 1, day) for day in (1, 21 if month in (5, 11) else 15, last)]
    expected = min(
        sum(not any(is_hit(solid, x + i + 0.5, y + j + 0.5, *ray) for solid in solids) for ray in rays) / 10
        for rays in (list(suns(site, day)) for day in days)
        for i in range(3)
        for j in range(2)
    )
    difference = abs(printed - expected)

    # The program's year is an average one, where this is 2027.
    assert difference < 0.25, (printed, expected, plan)
    return difference


rng = random.Random(1)
differences = [check(rng) for _ in range(100)]
assert sum(differences) / len(differences) < 0.025, differences
