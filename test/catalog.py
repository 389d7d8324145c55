#!/usr/bin/env python3
"""Runs the built program on a large made-up catalog whose right answers are known, and on a few
enormous cards. It then decides the doubtful ones, and runs it again."""
import json
import os
import pathlib
import random
import re
import subprocess

CARD_COUNT = 20_000

TITLES = [
    "Emma", "Either/or", "TCP/IP illustrated", "3:10 to Yuma", "Slaughterhouse-five", "1984",
    "Paris, 1919-1939", "Dr. Jekyll and Mr. Hyde", "Who's afraid?", "The 9/11 report", "Henry V",
    "Frankenstein; or, The modern Prometheus", "[Sermons]", "Star trek: Voyager", "Frost/Nixon",
    "Love — and after", "London calling", "The C++ language", "Pride and prejudice",
]
SUBTITLES = ["a novel", "essays, 1950-1970", "The authorized life", "Roman", "how it began"]
AUTHORS = [
    "Jane Austen", "by J.R.R. Tolkien", "Jack London", "Jean-Paul Sartre", "[by] A. Smith",
    "edited by Ann Lee and Bo Chen", "Kurt Vonnegut, Jr.", "Homer", "Simone de Beauvoir",
]
HELPERS = ["translated by M. Roy", "with a foreword by Ed Park"]
EDITIONS = ["2nd ed.", "Rev. and enl. ed.", "[New ed.]", "Large print ed.", "3. Aufl."]
PLACES = ["London", "New York, N.Y.", "Smallville", "[S.l.]", "Winston-Salem", "St. Paul, Minn."]
PUBLISHERS = ["Penguin", "Little, Brown", "Addison-Wesley", "[s.n.]", "Smith & Co.", "Acme"]
DATES = ["1987", "c1994", "[1923?]", "[19--]", "1950-1955", "1987, c1953", "[ca. 1900]"]
EXTENTS = ["xii, 300 p. : ill. ; 24 cm.", "3 v.", "[32] p."]
SERIES = ["(Penguin classics ; 12)", "(Studies in history)"]
NOTES = ["Includes index", "Translation of: Enten-eller"]

# Each field, the mark before it, what it can say, and the share of cards that have it.
LAYOUT = [
    ("title", "", TITLES, 1), ("subtitle", ":", SUBTITLES, 0.4), ("contributor", "/", AUTHORS, 1),
    ("contributor", ";", HELPERS, 0.2), ("edition", "—", EDITIONS, 0.3), ("place", "—", PLACES, 1),
    ("publisher", ":", PUBLISHERS, 1), ("date", ",", DATES, 1), ("physical", "—", EXTENTS, 0.5),
    ("series", "—", SERIES, 0.2), ("note", "—", NOTES, 0.2),
]


def make_card(rng):
    """Returns a typed card and its fields. Each typist drops a different share of the spaces."""
    drop_rate = rng.choice([0, 0.2, 0.5, 1])
    dash = rng.choice(["—", "--", "-"])

    def space():
        return "" if rng.random() < drop_rate else " "

    card, fields = "", []
    for label, mark, texts, share in LAYOUT:
        if rng.random() >= share:
            continue
        if mark == "—":
            card += ("" if card.endswith(".") else ".") + space() + dash + space()
        elif mark:
            card += ("" if mark == "," else space()) + mark + space()
        fields.append({"label": label, "text": rng.choice(texts)})
        card += fields[-1]["text"]
    return card, fields


def read(cards, *options):
    """Returns a record for each card, and the reviews by their lines."""
    output = subprocess.run(
        [os.environ["PROGRAM"], "--json", *options], input="\n\n".join(cards).encode(),
        stdout=subprocess.PIPE, check=True, timeout=120,
    ).stdout
    lines = [json.loads(line) for line in output.splitlines()]
    records = [line for line in lines if line["type"] == "record"]
    reviews = {line["line"]: line for line in lines if line["type"] == "review"}
    assert len(records) == len(cards)
    for card, record in zip(cards, records):
        assert record["doubtful"] == (record["line"] in reviews), card
        texts = " ".join(field["text"] for field in record["fields"])
        assert re.findall(r"\w+", texts) == re.findall(r"\w+", card), card[:200]
    return records, reviews


def comparable(fields):
    """A closing period can't be told from that of an initial, as in "Henry V."."""
    return [(field["label"], field["text"].rstrip(".")) for field in fields]


def check_catalog():
    rng = random.Random(1)
    made = [make_card(rng) for _ in range(CARD_COUNT)]
    records, reviews = read([card for card, _ in made])
    wrong = [
        (card, record) for (card, fields), record in zip(made, records)
        if comparable(record["fields"]) != comparable(fields)
    ]
    unflagged = [(card, record) for card, record in wrong if not record["doubtful"]]
    print(f"{len(wrong)} wrong, {len(unflagged)} of them unflagged, {len(reviews)} doubtful")
    assert not unflagged, "\n".join(f"{card}\n  {comparable(record['fields'])}" for card, record in unflagged[:20])
    assert len(wrong) <= CARD_COUNT * 0.05
    assert len(reviews) <= CARD_COUNT * 0.25
    check_round([card for card, _ in made])


def likeness(text):
    return re.sub("[-–—]+", "-", text.replace(" ", ""))


def retyped(card):
    """Returns another typing of the card, with the same words."""
    return " ".join(re.sub("([:/;])", r" \1 ", card).replace("-", "–").split())


def outline(fields):
    return [(field["label"], likeness(field["text"])) for field in fields]


def check_round(originals):
    """Chooses the last division of every listed card, and reads another typing of each card too.
    Only a typing that has no decision, or has some that disagree, should be left as it was."""
    cards = originals + [retyped(card) for card in originals]
    before, reviews = read(cards)
    subprocess.run(
        [os.environ["PROGRAM"], "--review", "list"], input="\n\n".join(originals).encode(),
        stdout=subprocess.DEVNULL, check=True, timeout=120,
    )
    listed = pathlib.Path("list").read_text("utf-8").split("\n\n")
    edited = [re.sub(r"(?s)(.*\n)  division [^\n]*", r"\1chosen", entry, count=1) for entry in listed[1:]]
    pathlib.Path("decisions").write_text("\n\n".join(edited), "utf-8")
    read([], "--review", "list")  # The list itself is unedited, so it can be replaced.

    own, alike = {}, {}
    for card, record in zip(originals, before):
        if record["doubtful"]:
            own[card] = reviews[record["line"]]["divisions"][-1]["fields"]
            alike.setdefault(likeness(card), []).append(own[card])
    agreed = {
        key: choices[0] for key, choices in alike.items()
        if all(outline(fields) == outline(choices[0]) for fields in choices)
    }

    after, left = read(cards, "--decisions", "decisions")
    assert own and agreed
    for card, old, new in zip(cards, before, after):
        chosen = own.get(card) or agreed.get(likeness(card))
        if chosen:
            old.update(doubtful=False, decided=True, fields=chosen)
            reviews.pop(old["line"], None)
        assert new == old, str(new)[:200]
    assert left == reviews


def check_enormous_cards():
    rng = random.Random(2)
    no_blank_lines = "\n".join(make_card(rng)[0] for _ in range(5_000))
    all_ties = "Dune" + ": Dune" * 20_000
    deep = "[a : " * 20_000 + "b]" * 20_000
    one_gap = "a" + " .-" * 100_000 + "b"
    long_date = "Emma. -- Dent" + ", Sept. 5" * 20_000 + ", 1906"
    long_details = "Emma. -- 2 v." + " (1 col.) ill." * 20_000 + " ; 24 cm."
    long_contents = "Emma. -- Contents: Emma" + " -- Index" * 20_000
    for card in [no_blank_lines, all_ties, deep, one_gap, long_date, long_details, long_contents]:
        records, _ = read([card])
        assert records[0]["doubtful"]
    check_round([all_ties, deep, one_gap, "\x1b: " * 20_000 + "a"])


def check_many_typings():
    """Every way to space one card, with half of them decided, mustn't take quadratic time."""
    cards = [
        "a" + "".join(" b" if number >> at & 1 else "b" for at in range(14)) + colon + "c"
        for colon in [":", " : "] for number in range(1 << 14)
    ]
    decisions = [f"card: {card}\nchosen\ntitle: {card}\n" for card in cards[:1 << 14]]
    pathlib.Path("decisions").write_text("\n".join(decisions), "utf-8")
    records, _ = read(cards, "--decisions", "decisions")
    for card, record in zip(cards, records):
        assert record["fields"] == [{"label": "title", "text": card.replace(" : ", ":")}], card


check_catalog()
check_many_typings()
check_enormous_cards()
