#!/usr/bin/env python3
"""Types descriptions of real books in four ways, and checks how the built program reads them.

The books in books/studied.txt may be used to set the weights and the word lists. Those in
books/held_out.txt must not be, since they're what says how it does on cards that it hasn't met.
Their counts are in README.md, so change that whenever they change here.
"""
import json
import os
import pathlib
import re
import subprocess

# A book is one line. It starts with its title, and each later field starts with "|" and a letter.
# Each letter stands for a label, its area, and the mark before it unless it starts that area.
FIELDS = {
    "t": ("title", 0, ";"), "q": ("parallel title", 0, "="), "s": ("subtitle", 0, ":"),
    "c": ("contributor", 0, "/"), "e": ("edition", 1, "—"), "f": ("edition contributor", 1, "/"),
    "p": ("place", 2, ";"), "b": ("publisher", 2, ":"), "d": ("date", 2, ","),
    "x": ("physical", 3, "—"), "r": ("series", 4, "—"), "n": ("note", 5, "—"),
    "i": ("isbn", 5, "—"),
}

TYPISTS = {
    "tidy": {":": " : ", "/": " / ", ";": " ; ", "=": " = ", ",": ", ", "—": " -- "},
    "prose": {":": ": ", "/": " / ", ";": "; ", "=": " = ", ",": ", ", "—": " -- "},
    "no spaces": {":": ":", "/": "/", ";": ";", "=": "=", ",": ",", "—": "--"},
    "no dashes": {":": " : ", "/": " / ", ";": " ; ", "=": " = ", ",": ", ", "—": " "},
}


def type_card(book, typist):
    """Returns the card and its true fields."""
    card, fields, previous = "", [], None
    for letter, text in re.findall(r"\|(\w) ([^|]*)", "|t " + book):
        label, area, mark = FIELDS[letter]
        if previous:
            if area != FIELDS[previous][1] or mark == "—":
                card += ("" if card.endswith(".") else ".") + typist["—"]
            else:
                card += typist[";" if letter == previous == "c" else mark]
        card += text.strip()
        fields.append((label, text.strip().rstrip(".")))
        previous = letter
    return card, fields


def books_in(name):
    return (pathlib.Path(__file__).parent / "books" / name).read_text("utf-8").splitlines()


def read(cards):
    output = subprocess.run(
        [os.environ["PROGRAM"], "--json"], input="\n\n".join(cards).encode(),
        stdout=subprocess.PIPE, check=True, timeout=120,
    ).stdout
    records = [line for line in map(json.loads, output.splitlines()) if line["type"] == "record"]
    assert len(records) == len(cards)
    return records


def check_joined_cards():
    """Any two books with no blank line between them have to be listed, however they're typed."""
    books = books_in("studied.txt")
    cards = [type_card(book, typist)[0] for book in books for typist in TYPISTS.values()]
    pairs = [first + end + second for first in cards for end in ["\n", ".\n"] for second in cards]
    unlisted = [pair for pair, record in zip(pairs, read(pairs)) if not record["doubtful"]]
    assert not unlisted, f"{len(unlisted)} of {len(pairs)} aren't listed, such as {unlisted[:5]}"


def measure(name):
    """Returns the counts for a file. It prints only studied cards, to keep the others unseen."""
    typed = [type_card(book, typist) for book in books_in(name) for typist in TYPISTS.values()]
    records = read([card for card, _ in typed])

    counts = {"cards": len(typed), "listed": 0, "misread": 0, "misread and not listed": 0}
    for (card, fields), record in zip(typed, records):
        found = [(field["label"], field["text"].rstrip(".")) for field in record["fields"]]
        counts["listed"] += record["doubtful"]
        counts["misread"] += found != fields
        if found != fields and not record["doubtful"]:
            counts["misread and not listed"] += 1
            if name == "studied.txt":
                print(f"{card}\n  {found}")
    print(name, counts)
    return counts


check_joined_cards()
assert measure("studied.txt") == {
    "cards": 160, "listed": 20, "misread": 16, "misread and not listed": 0,
}
assert measure("held_out.txt") == {
    "cards": 200, "listed": 21, "misread": 14, "misread and not listed": 2,
}
