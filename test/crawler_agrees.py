#!/usr/bin/env python3
"""Accepts every proposal for an awkward site. Each saved rule is then run by Python's own regular
expressions, as a crawler would run it, and has to block and lose just what its review said."""
import random
import re

from logs import Log
from screen import Screen

rng = random.Random(7)
pages = []


def word():
    return "".join(rng.choices("ghijklmnop", k=7))


def fetch(url, sentences):
    pages.append((url, sentences))


def stale():
    return [f"Stock phrase {word() if rng.random() < 0.05 else 'again'}."]


for n in range(80):
    site = "https://a.org"
    fetch(f"{site}/wiki/{word()}" + rng.choice(["", "#top"]), stale())
    fetch(f"{site}/wiki/c++(é)|[x]?page={n}", [f"Lesson {word()}."])
    fetch(f"{site}/wiki/issue-{n}", [f"Issue {word()}."])
    fetch(f"{site}/wiki/c++(é)|[x]{word()}", stale())
    fetch(f"{site}/cal.php?d=2031-{n % 12 + 1:02}-{n // 12 + 1:02}", [f"Nothing on day {n}."])
    fetch(f"{site}/calXphp?d=2031-01-{n}", [f"Concert {word()}."])
    fetch(f"{site}/shop;s={word()}" + rng.choice(["", "/", "?a=1&b", "/x#y"]), stale())
    fetch(f"{site}/shopping/{n}", [f"Tip {word()}."])
    fetch(f"https://a.org.uk/wiki/{word()}", [f"Mirror {word()}."])

with Log("log") as log:
    for url, sentences in pages:
        log.fetch(url, rng.choice([" ", "\n"]).join(sentences))

stated = []
with Screen("log", "--out", "rules") as screen:
    screen.press("2", r"following the log.*Proposals \(3\).*Passages lost")
    for accepted in range(1, 4):
        figures = screen.press(
            "\r", r"([\d,]+) fetches of.*Would have lost ([\d,]+) passages? \(([\d,]+) characters")
        stated.append([int(figure.replace(",", "")) for figure in figures.groups()])
        screen.press("a", rf"Accepted \({accepted}\)")

with open("rules", encoding="utf-8") as file:
    rules = file.read().splitlines()
assert len(rules) == 3 and any("(?!" in rule for rule in rules), rules

for rule, figures in zip(rules, stated):
    seen, blocked, lost = set(), 0, []
    for url, sentences in pages:
        new = {sentence.replace(" ", "") for sentence in sentences} - seen
        seen |= new
        if re.search(rule, url):
            blocked += 1
            lost += new
    assert [blocked, len(lost), sum(map(len, lost))] == figures, (rule, blocked, lost, figures)
    assert not any(text.startswith(("Lesson", "Issue", "Concert", "Tip", "Mirror")) for text in lost)
