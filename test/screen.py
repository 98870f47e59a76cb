"""Runs the built program on a pseudo-terminal, and keeps a picture of its screen."""
import fcntl
import os
import pty
import re
import select
import struct
import subprocess
import termios
import time

COLUMNS, ROWS = 160, 40
TOKEN = re.compile(r"\x1b\[([0-?]*)[ -/]*([@-~])|\x1b\][^\x07\x1b]*(?:\x07|\x1b\\)|\x1b.|(.)", re.S)


class Screen:
    def __init__(self, *arguments):
        self.terminal, child_end = pty.openpty()
        fcntl.ioctl(child_end, termios.TIOCSWINSZ, struct.pack("HHHH", ROWS, COLUMNS, 0, 0))
        self.process = subprocess.Popen(
            [os.environ["PROGRAM"], *arguments], stdin=child_end, stdout=child_end,
            env={**os.environ, "TERM": "xterm"}, start_new_session=True)
        os.close(child_end)
        self.output = b""

    def __enter__(self):
        return self

    def __exit__(self, *_):
        self.process.kill()
        self.process.wait()

    def text(self):
        cells, row, column = [[" "] * COLUMNS for _ in range(ROWS)], 0, 0
        for numbers, command, char in TOKEN.findall(self.output.decode(errors="ignore")):
            if command == "H":
                row, column = [int(n or 1) - 1 for n in (numbers + ";").split(";")[:2]]
            elif command == "K":
                cells[row][column:] = " " * (COLUMNS - column)
            elif command == "J":
                cells = [[" "] * COLUMNS for _ in range(ROWS)]
            elif char >= " " and column < COLUMNS:
                cells[row][column] = char
                column += 1
        return "\n".join("".join(line) for line in cells)

    def press(self, keys, expected, seconds=30):
        """Types the keys, and returns the match once the screen has settled on one."""
        os.write(self.terminal, keys.encode())
        deadline = time.monotonic() + seconds
        while time.monotonic() < deadline:
            if select.select([self.terminal], [], [], 0.1)[0]:
                self.output += os.read(self.terminal, 1 << 16)
            elif found := re.search(expected, self.text(), re.S):
                return found
        raise AssertionError(f"expected {expected} on:\n{self.text()}")
