#!/usr/bin/env python3
"""Runs the built program on a large archive, and on poems far longer than any ghazal.

Each check sets up a folder of its own, so it can be read and run without the others.
"""

import csv
import json
import os
import subprocess
import sys
from concurrent.futures import ThreadPoolExecutor
from pathlib import Path
from random import Random

sys.dont_write_bytecode = True
sys.path.insert(0, str(Path(__file__).resolve().parent.parent / "legacy"))
from ghazal_store import expand, store


def words(rng, count):
    return " ".join("".join(rng.choices("ابپتجدرسشکگلمنوہی", k=5)) for _ in range(count))


def ghazal(rng, couplets, refrain):
    ending = f"ار {refrain}" if refrain else ""
    return "\n".join(f"{words(rng, 8)}\n{words(rng, 6)}{ending}\n" for _ in range(couplets)), refrain


def draw_poems_and_variants(rng):
    poems = {f"poem-{number}": ghazal(rng, 9, words(rng, number % 4)) for number in range(2000)}
    poems["long"] = ghazal(rng, 3000, words(rng, 2))
    poems["long-without-refrain"] = ghazal(rng, 3000, "")
    poems["long-refrain"] = ghazal(rng, 5, words(rng, 500))
    return poems, [f"{words(rng, 2)} = {words(rng, 2)}" for _ in range(5000)]


# Each poem's text and refrain by its name, and the lines of a long list.
POEMS, VARIANTS = draw_poems_and_variants(Random(1))

# A spelling of each refrain's last word. No other word has a digit, so each poem's stay apart.
RESPELLED = {
    name: (refrain.split()[-1], f"{refrain.split()[-1]}{number}")
    for number, (name, (_, refrain)) in enumerate(POEMS.items())
    if refrain
}
MORE_VARIANTS = VARIANTS + [f"{word} = {spelling}" for word, spelling in RESPELLED.values()]


class Folder:
    """A working folder, with a list of variants and an archive of these stored files."""

    def __init__(self, name, files=None, variants=VARIANTS):
        self.path = Path(name)
        self.archive = self.path / "archive"
        self.path.mkdir()
        (self.path / "list").write_bytes("".join(f"{line}\n" for line in variants).encode())
        if files:
            self.archive.mkdir()
            for poem, contents in files.items():
                (self.archive / f"{poem}.ghazal.json").write_bytes(contents.encode())

    def run(self, *arguments):
        command = [os.environ["PROGRAM"], "archive", "--variants", "list", *arguments]
        return subprocess.run(command, cwd=self.path, check=True, stdout=subprocess.PIPE).stdout.decode()

    def supply(self, poems):
        for name, (text, _) in poems.items():
            (self.path / f"{name}.txt").write_bytes(text.encode())
        return self.run(*(f"{name}.txt" for name in poems))

    def files(self):
        paths = self.archive.glob("*.ghazal.json")
        return {path.name.removesuffix(".ghazal.json"): path.read_bytes().decode() for path in paths}

    def snapshot(self):
        return {path: (path.read_bytes(), path.stat().st_mtime_ns) for path in self.archive.iterdir()}


def entered_files():
    """Each poem as the program stores it. One with no refrain has its last word entered by hand."""
    return {
        name: store(text, [refrain]) + "\n" if refrain else store(text, text.split()[-1:])
        for name, (text, refrain) in POEMS.items()
    }


def shortened_lines(poem):
    return [line for line in poem["lines"] if isinstance(line, dict)]


def noted_files():
    """The same, with a field added to each poem's last shortened line."""
    poems = {name: json.loads(contents) for name, contents in entered_files().items()}
    for poem in poems.values():
        shortened_lines(poem)[-1]["note"] = "آخری شعر"
    return {name: json.dumps(poem) for name, poem in poems.items()}


def new_poems_are_stored_and_indexed():
    folder = Folder("new")
    folder.supply(POEMS)
    with open(folder.archive / "refrain-index.csv", encoding="utf-8-sig", newline="") as index:
        indexed = {row["poem"]: row["refrain"] for row in csv.DictReader(index)}
    assert indexed == {name: refrain for name, (_, refrain) in POEMS.items()}

    files = folder.files()
    for name, (text, refrain) in POEMS.items():
        assert expand(files[name]) == text, name
        assert files[name] == store(text, [refrain] if refrain else []) + "\n", name


def entered_refrains_are_kept():
    files = entered_files()
    folder = Folder("entered", files)
    printed = folder.supply(POEMS)
    assert printed.count("kept the stored refrain") == sum(not refrain for _, refrain in POEMS.values())
    assert folder.files() == files


def added_fields_are_kept():
    files = noted_files()
    folder = Folder("noted", files)
    assert folder.supply(POEMS).count("which has added fields") == len(POEMS)
    assert folder.files() == files


def a_review_finds_each_departure_and_writes_nothing():
    folder = Folder("reviewed", noted_files())
    folder.run()  # This makes the index.
    before = folder.snapshot()
    printed = folder.run("--review")

    # A hand-entered refrain is in its poem's last line alone, so the other couplets depart.
    assert printed.count(" departs: ") == 500 * 8 + 2999
    assert printed.endswith("reviewed 2,003 poems, 501 in doubt\n")
    assert folder.snapshot() == before


def a_correction_keeps_a_field_in_each_line():
    files = noted_files()
    poems = {name: json.loads(files[name]) for name in ("long", "long-refrain")}
    for name, poem in poems.items():
        for number, line in enumerate(shortened_lines(poem)):
            line["note"] = [number, 10**30, "\ud83d"]
        files[name] = json.dumps(poem)

    folder = Folder("corrected", files)
    for name, poem in poems.items():
        text, refrain = POEMS[name]
        first, rest = refrain.split(" ", 1)
        folder.run("--correct", name, "--refrain", rest)

        corrected = folder.files()[name]
        for line in shortened_lines(poem):
            line["before"] += f"{first} "
        assert json.loads(corrected) == {**poem, "corrected": True, "refrain": [rest]}, name
        assert expand(corrected) == text, name


def a_refresh_takes_up_new_spellings_once():
    # Only each refrain's last word is stored, and its poem's last line spells that another way.
    texts = {name: text for name, (text, _) in POEMS.items()}
    for name, (word, spelling) in RESPELLED.items():
        texts[name] = f"{texts[name].rstrip().removesuffix(word)}{spelling}\n"
    files = {name: store(texts[name], refrain.split()[-1:]) for name, (_, refrain) in POEMS.items()}

    folder = Folder("refreshed", files, MORE_VARIANTS)
    assert folder.run("--refresh").splitlines()[:-1] == [
        f"{name}: refrain in {text.count(refrain)} lines: {refrain}"
        for name, (text, refrain) in sorted(POEMS.items())
        if refrain
    ] + ["refreshed 2,003 poems, 1502 changed"]

    refreshed = folder.files()
    assert {name: expand(contents) for name, contents in refreshed.items()} == texts
    assert folder.run("--refresh").startswith("refreshed 2,003 poems, 0 changed\n")
    assert folder.files() == refreshed


def a_long_listed_phrase_matches_in_any_mix():
    # Each of its 500 words has a variant, so there are far more mixes than could be written out.
    rng = Random(2)
    phrase = words(rng, 500).split()
    variants = MORE_VARIANTS + [f"{word} = {word}0" for word in phrase] + [f"x = {' '.join(phrase)}"]
    endings = ["x"] + [" ".join(word + rng.choice(["", "0"]) for word in phrase) for _ in range(4)]
    text = "".join(f"{words(rng, 8)}\n{words(rng, 6)}ار {ending}\n" for ending in endings)

    printed = Folder("mixed", variants=variants).supply({"mixed": (text, "x")})
    assert printed.startswith("mixed: refrain in 5 lines: x\n")


CHECKS = [
    new_poems_are_stored_and_indexed,
    entered_refrains_are_kept,
    added_fields_are_kept,
    a_review_finds_each_departure_and_writes_nothing,
    a_correction_keeps_a_field_in_each_line,
    a_refresh_takes_up_new_spellings_once,
    a_long_listed_phrase_matches_in_any_mix,
]

# They spend much of their time waiting for the disk, so a few run at once.
with ThreadPoolExecutor(3) as pool:
    for check in [pool.submit(check) for check in CHECKS]:
        check.result()
