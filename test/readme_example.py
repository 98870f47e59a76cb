#!/usr/bin/env python3
"""Follows the steps in README.md's "Getting started", which has to show what they really give."""
import os
import subprocess

from screen import Screen

top = os.path.join(os.path.dirname(os.path.abspath(__file__)), "..")
with open(os.path.join(top, "README.md"), encoding="utf-8") as file:
    section = file.read().split("## Getting started")[1].split("\n## ")[0]

commands, tree, review, saved = [
    [line.strip() for line in block.splitlines()]
    for block in section.split("\n\n") if block.startswith("    ")]


def expect_lines(screen, lines):
    shown = [line.split() for line in screen.text().splitlines()]
    for line in lines:
        assert line.split() in shown, (line, screen.text())


# The program has been built already, so this folder only needs what that would have left.
_, make_log, start = commands
os.mkdir("tmp")
os.symlink(os.path.join(top, "demo"), "demo")
subprocess.run(make_log, shell=True, check=True)

with Screen(*start.split()[1:]) as screen:
    screen.press("", "following the log")
    expect_lines(screen, tree)
    screen.press("2\r", "Would have lost")
    expect_lines(screen, review)
    screen.press("a", "Saved")

with open("tmp/exclusions.txt", encoding="utf-8") as file:
    assert file.read().splitlines() == saved
