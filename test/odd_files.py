#!/usr/bin/env python3
"""The monitor has to refuse what isn't a file, and not wait on it."""
import os

from screen import Screen

open("log", "w").close()
os.mkfifo("pipe")
with Screen("log", "--out", "pipe") as screen:
    assert screen.process.wait(10) == 1
