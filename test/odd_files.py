#!/usr/bin/env python3
"""The monitor has to refuse what isn't a file, and not wait on it."""
import os

from screen import Screen

for name in ["log", "out"]:
    open(name, "w").close()
os.mkfifo("pipe")
os.mkdir("folder")
os.symlink("pipe", "link")

for odd in ["pipe", "folder", "link", "/dev/stdout"]:
    for log, out in [(odd, "out"), ("log", odd)]:
        with Screen(log, "--out", out) as screen:
            assert screen.process.wait(10) == 1, (log, out)

with Screen("log", "--out", "out") as screen:
    screen.press("", "following the log")
    os.replace("pipe", "out")
    screen.press("", "Can't read the exclusions", seconds=10)
