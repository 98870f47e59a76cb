"""Prints the log of a made-up crawl, which wanders into a calendar and some mazes.

usage: python3 demo/crawl.py FETCHES [FETCHES_PER_SECOND]
"""
import datetime
import itertools
import json
import random
import sys
import time

SITE = "https://gazette.example"
WORDS = """harbor lantern orchard ferry council market winter garden bridge library river mill
choir school baker storm meadow letter museum tide village railway painter harvest""".split()
VERBS = "welcomed repaired outlasted followed surprised remembered opened crossed".split()
FOOTER = "\nThe Gazette is run by volunteers. Write to us!"

rng = random.Random(1)
days = (datetime.date(2027, 1, 1) + datetime.timedelta(n) for n in itertools.count())


def prose(seed, sentences):
    pick = random.Random(seed).choice
    return " ".join(
        f"The {pick(WORDS)} {pick(WORDS)} {pick(VERBS)} the {pick(WORDS)} by the "
        f"{pick(WORDS)} {pick(WORDS)}, near the old {pick(WORDS)}."
        for _ in range(sentences))


def story(number):
    return prose(number, 10 + number % 20)


def fetch(kind, number, stories):
    if kind == "story":
        stories.append(number)
        return f"/news/{number}", story(number)
    if kind == "print":
        # The crawler finds a few early stories only as printable copies.
        original = number if number < 20 else rng.choice(stories)
        return f"/news/{original}?print=1", story(original).replace(" ", "  ")
    if kind == "wiki":
        return "/wiki/" + "_".join(rng.sample(WORDS, 4)), prose(number, 8)
    if kind == "calendar":
        day = next(days)
        return f"/events/{day:%Y/%m/%d}", f"{day:%A %d %B %Y}\nNothing is planned for this day."
    if kind == "shop":
        filters = rng.sample(["color", "size", "brand", "sort"], rng.randint(1, 3))
        query = "&".join(f"{name}={rng.randint(1, 9)}" for name in filters)
        return "/shop?" + query, "\n".join(rng.sample(["Tea towel", "Mug", "Map of the town"], 3))
    return f"/forum;session={rng.getrandbits(64):016x}", "Please sign in to read the forum."


def main():
    if len(sys.argv) not in (2, 3):
        sys.exit(__doc__)
    pause = 1 / float(sys.argv[2]) if len(sys.argv) == 3 else 0
    kinds = ["story"] * 3 + ["print", "wiki", "calendar", "calendar", "shop", "shop", "forum"]
    stories = []
    for number in range(int(sys.argv[1])):
        tail, text = fetch(rng.choice(kinds) if stories else "story", number, stories)
        print(json.dumps({"url": SITE + tail, "text": text + FOOTER}), flush=pause > 0)
        if pause:
            time.sleep(pause)


main()
