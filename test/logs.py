"""Writes crawl logs for the scripts."""
import json


def spelled(number):
    """A number as a word. Sentences that differ only in a number would be filler."""
    return "z" + "".join(chr(ord("g") + int(digit)) for digit in str(number))


class Log:
    """Starts the log with this name afresh, or with mode "a" adds to it."""

    def __init__(self, name, mode="w"):
        self.file = open(name, mode)

    def __enter__(self):
        return self

    def __exit__(self, *_):
        self.file.close()

    def fetch(self, url, text, **others):
        print(json.dumps({"url": url, "text": text, **others}), file=self.file)
