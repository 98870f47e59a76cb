#!/usr/bin/env python3
"""Runs the built program on logs that are each large in another way."""
import os
import subprocess
import sys

from logs import Log, spelled
from screen import Screen


def long_demo_crawl():
    demo = os.path.join(os.path.dirname(os.path.abspath(__file__)), "..", "demo", "crawl.py")
    with open("demo.jsonl", "w") as file:
        subprocess.run([sys.executable, demo, "100000"], stdout=file, check=True)

    with Screen("demo.jsonl") as screen:
        screen.press("", r"100,000 fetches.*following the log.*Proposals \(4\)", seconds=120)
        screen.press("2", r"/events/\{n\}/\{n\}/\{n\} [^\n]*endless calendar")
        screen.press("\r", "Would have lost")
        screen.press("a", r"Accepted \(1\)")


def outsized_pages_addresses_and_site_count():
    with Log("outsized.jsonl") as log:
        log.fetch("https://a.org/long", "".join(f"Sentence {n}. " for n in range(500_000)))
        log.fetch("https://a.org/unbroken", "x" * 5_000_000)
        log.fetch("https://a.org/lines", "Item\n" * 500_000)
        for n in range(30):
            log.fetch("https://a.org" + "/a" * (100_000 + n), "\x1b[2J")
        for n in range(20_000):
            log.fetch(f"https://site{n}.org/", "")

    with Screen("outsized.jsonl") as screen:
        screen.press("", r"20,033 fetches, 500,003 new passages.*following the log", seconds=120)
        screen.press("\r", "499,999 like “Sentence 1.”.*/unbroken")
        screen.press("\x1b[D", "Sentence 0")


def long_lists():
    """Every line of a list with no sentence mark has an ending, which runs to the page's end."""
    lists = [[f"Item {page * 20_000 + n + 1}" for n in range(20_000)] for page in range(10)]
    with Log("lists.jsonl") as log:
        for page, items in enumerate(lists):
            log.fetch(f"https://a.org/list/{page}", "\n".join(items))

    with Screen("lists.jsonl") as screen:
        screen.press("", r"10 fetches, 200,000 new passages.*following the log", seconds=10)
        with Log("lists.jsonl", "a") as log:
            for page, items in enumerate(lists):
                lines = [" ".join(items[n:n + 3]) for n in range(0, len(items), 3)]
                log.fetch(f"https://a.org/print/{page}", "\n".join(["Print view"] + lines))
                log.fetch(f"https://a.org/share/{page}", "\n".join(["Share"] + items))

        screen.press("", r"30 fetches, 200,002 new passages.*following the log", seconds=10)


def many_exclusions():
    """A review allows for the accepted ones, which pile up over a long crawl of many sites."""
    with Log("sites.jsonl") as log:
        for n in range(300_000):
            log.fetch(f"https://site00000.org/maze/{n}", "Same.")

    with open("many.txt", "w") as file:
        for n in range(1, 50_000):
            print(rf"^https://site{n:05}\.org/maze/[0-9]+(#.*)?$", file=file)

    with Screen("sites.jsonl", "--out", "many.txt") as screen:
        screen.press("2", r"300,000 fetches.*following the log.*Passages lost", seconds=120)
        screen.press("\r", "Would have lost", seconds=10)
        screen.press("a", r"Accepted \(50000\)", seconds=10)


def template_maze():
    """Each search echoes its address and has a stamp. One has a huge address, and echoes it all."""
    many_words = [spelled(n) for n in range(200_000, 300_000)]
    with Log("template.jsonl") as log:
        for n in range(200_000):
            word = spelled(n)
            log.fetch(f"https://a.org/search?q={word}", f"Results for {word}\nPage made at {n}")
            if n == 0:
                log.fetch("https://a.org/search?q=" + "+".join(many_words),
                          "\n".join(f"Results for {each}" for each in many_words))

    with Screen("template.jsonl") as screen:
        screen.press(
            "2", r"200,001 fetches, 500,000 new.*following the log.*template maze", seconds=60)
        screen.press("f", r"filler counted.*Proposals \(0\)", seconds=10)
        screen.press("f", r"Proposals \(1\)", seconds=10)
        screen.press(
            "\r", r"Filler +499,998 passages.*299,999 like “Results for ziggggg”", seconds=10)


def long_outage():
    """An outage follows the stories, and then the crawler's retries find only an old one."""
    with Log("outage.jsonl") as log:
        for n in range(100_000):
            log.fetch(f"https://a.org/news/{n}", f"We saw {spelled(n)}.", status=200)
        for n in range(100_000, 300_000):
            log.fetch(f"https://a.org/news/{n}", f"Sorry, {spelled(n)}.", status=503)

    with Screen("outage.jsonl") as screen:
        screen.press(
            "", r"300,000 fetches, 100,000 new.*following the log.*Proposals \(0\)", seconds=60)
        screen.press("\x1b[B\r", r"productive.*300,000 fetches \(200,000 failed\).*1\.00 per fetch")
        screen.press("\x1b[C", "failed with status 503")
        with Log("outage.jsonl", "a") as log:
            for n in range(100_000, 300_000):
                log.fetch(f"https://a.org/news/{n}", f"We saw {spelled(0)}.", status=200)

        screen.press(
            "", r"dried up.*500,000 fetches \(200,000 failed\) of 300,000 addresses", seconds=60)


def scattered_failures():
    """Failures beside and below a maze's pages never widen its proposal."""
    with Log("scattered.jsonl") as log:
        for n in range(100_000):
            word = spelled(n)
            log.fetch(f"https://a.org/docs/print/{word}", "Same.", status=200)
            log.fetch(f"https://a.org/docs/print/{word}?rev=1", "Sorry.", status=503)
            log.fetch(f"https://a.org/docs/{spelled(n % 30)}/{word}/{n}", "Sorry.", status=503)

    with Screen("scattered.jsonl") as screen:
        screen.press("2", r"300,000 fetches.*following the log.*Proposals \(1\)", seconds=60)
        screen.press("\r", r"/docs/print/\*  duplicate maze.*100,000 fetches of 100,000 addresses")


long_demo_crawl()
outsized_pages_addresses_and_site_count()
long_lists()
many_exclusions()
template_maze()
long_outage()
scattered_failures()
