#!/usr/bin/env python3
"""Runs $PROGRAM on the largest yard, full of trees and beds, in a large terminal."""
import fcntl
import json
import os
import pty
import select
import struct
import subprocess
import termios
import time

YEAR = {"first": "jan", "last": "dec"}


def area(left, top, width, depth):
    return {"left": left, "top": top, "right": left + width - 1, "bottom": top + depth - 1}


def tree(i):
    crown = {"clearance": 600, "leaves": YEAR}
    place = area(i % 10 * 50, 100 + i // 10 * 80, 21, 21)
    return {"name": f"Tree {i}", "kind": {"tree": crown}, "area": place, "height": 4000}


def bed(i):
    trellis = {"side": "top", "height": 700, "leaves": YEAR}
    place = area(20 + i * 20, 50, 8, 4)
    return {"name": f"Bed {i}", "area": place, "season": YEAR, "target": 40, "trellis": trellis}


with open("yard.json", "w") as file:
    json.dump({
        "site": {"latitude": 4000, "north": 30},
        "width": 500,
        "depth": 500,
        "obstacles": [tree(i) for i in range(50)],
        "beds": [bed(i) for i in range(20)],
    }, file)

keyboard, terminal = pty.openpty()
fcntl.ioctl(terminal, termios.TIOCSWINSZ, struct.pack("4H", 60, 200, 0, 0))
program = subprocess.Popen([os.environ["PROGRAM"], "yard.json"], stdin=terminal, stdout=terminal)
os.close(terminal)


def press(keys, expected):
    start, screen = time.monotonic(), b""

    # Ctrl-L redraws the whole screen, where a key alone sends only the cells that change.
    os.write(keyboard, keys + b"\x0c")
    while expected not in screen:
        assert select.select([keyboard], [], [], 300)[0], f"{keys} didn't show {expected}"
        screen += os.read(keyboard, 65536)
    print(f"{keys}: {time.monotonic() - start:.2f} s")


try:
    press(b"", b"Beds")
    press(b"z", "▀".encode())
    press(b"\t", b"Dimmest")
    press(b"s", b"number")
    press(b"1p", b"solar")
    press(b"q", b"Bed 19, 8 ft by 4 ft")
    try:
        while os.read(keyboard, 65536):
            pass
    except OSError:
        pass  # On Linux, this is how a read says that the program has closed the terminal.
    assert program.wait() == 0
finally:
    program.kill()
