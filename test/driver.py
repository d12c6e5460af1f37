"""Runs $PROGRAM on a terminal of its own, for the scripts beside this file."""
import fcntl
import json
import os
import pty
import select
import struct
import subprocess
import termios
import time


class Program:
    def __init__(self, plan, rows=24, columns=80):
        with open("yard.json", "w") as file:
            json.dump(plan, file)

        self.keyboard, terminal = pty.openpty()
        fcntl.ioctl(terminal, termios.TIOCSWINSZ, struct.pack("4H", rows, columns, 0, 0))
        command = [os.environ["PROGRAM"], "yard.json"]
        self.process = subprocess.Popen(command, stdin=terminal, stdout=terminal)
        os.close(terminal)

    def __enter__(self):
        return self

    def __exit__(self, *_):
        self.process.kill()
        os.close(self.keyboard)

    def press(self, keys, expected, patience=300):
        """Returns the seconds that it took for the screen to show what's expected."""
        start, screen = time.monotonic(), b""

        # Ctrl-L redraws the whole screen, where a key alone sends only the cells that change.
        os.write(self.keyboard, keys + b"\x0c")
        while expected not in screen:
            is_ready = select.select([self.keyboard], [], [], patience)[0]
            assert is_ready, f"{keys} didn't show {expected}"
            screen += os.read(self.keyboard, 65536)

        seconds = time.monotonic() - start
        print(f"{keys}: {seconds:.2f} s")
        return seconds

    def wait_for_exit(self):
        try:
            while os.read(self.keyboard, 65536):
                pass
        except OSError:
            pass  # On Linux, this is how a read says that the program has closed the terminal.
        return self.process.wait()
