#!/usr/bin/env python3
"""Corrects a large log on a real disk while it's being followed, in each way that a curator might.
A log that only grows mustn't be read again."""
import os
import re
import shutil

from logs import Log, spelled
from screen import Screen


def story(number):
    return "We saw {0}. Then {0} left. Nobody missed {0}.".format(spelled(number))


def write(name, status):
    with Log(name) as log:
        for n in range(30_000):
            log.fetch(f"https://a.org/news/{n}", story(n), status=200)
        for n in range(30_000, 40_000):
            log.fetch(f"https://a.org/news/{n}", "Sorry.", status=status)
        for n in range(5):
            log.fetch(f"https://a.org/about/{n}", story(40_000 + n), status=200)


def append(number):
    with Log("log", "a") as log:
        log.fetch(f"https://a.org/about/{number}", story(40_000 + number), status=200)


def overwrite():
    with open("fixed", "rb") as fixed, open("log", "r+b") as log:
        log.write(fixed.read())


def overwrite_and_keep_time():
    before = os.stat("log")
    overwrite()
    os.utime("log", ns=(before.st_atime_ns, before.st_mtime_ns))


def copy_over():
    shutil.copy("fixed", "log")


def remove_and_copy():
    os.remove("log")
    copy_over()


def bytes_read(screen):
    with open(f"/proc/{screen.process.pid}/io") as file:
        return int(re.search(r"rchar: (\d+)", file.read())[1])


write("fixed", 503)
for correct in [overwrite, overwrite_and_keep_time, copy_over, remove_and_copy]:
    write("log", 200)
    with Screen("log") as screen:
        screen.press("", r"40,005 fetches, 90,016 new.*following the log.*Proposals \(1\)")
        correct()
        screen.press("", r"40,005 fetches, 90,015 new.*following the log.*Proposals \(0\)", seconds=10)

write("log", 200)
with Screen("log") as screen:
    screen.press("2", r"following the log.*dried up")
    screen.press("\r", "Would have lost")
    before = bytes_read(screen)
    for number in range(5, 15):
        append(number)
        screen.press("", f"{40_001 + number:,} fetches")

    # A poll that lands in the middle of an append can take it for a rewrite, and check twice.
    assert bytes_read(screen) - before < 3 * os.path.getsize("log")

    overwrite()
    append(15)
    screen.press("a", r"40,016 fetches, 90,048 new.*following the log.*Proposals \(0\)")

assert not os.path.exists("exclusions.txt")
