"""Prints which of the addresses in question.json each rule blocks, for drawn_sites.stet."""
import json
import re

with open("question.json", encoding="utf-8") as file:
    question = json.load(file)

print(json.dumps([
    [index for index, url in enumerate(question["urls"]) if re.search(rule, url)]
    for rule in question["rules"]]))
