#!/usr/bin/env python3
"""Runs the built program on a large archive, and on poems far longer than any ghazal."""

import csv
import json
import os
import random
import subprocess
import sys
from pathlib import Path

sys.dont_write_bytecode = True
sys.path.insert(0, str(Path(__file__).resolve().parent.parent / "legacy"))
from ghazal_store import expand, store

random.seed(1)


def words(count):
    return " ".join("".join(random.choices("ابپتجدرسشکگلمنوہی", k=5)) for _ in range(count))


def ghazal(couplets, refrain):
    ending = f"ار {refrain}" if refrain else ""
    return "\n".join(f"{words(8)}\n{words(6)}{ending}\n" for _ in range(couplets)), refrain


poems = {f"poem-{number}": ghazal(9, words(number % 4)) for number in range(2000)}
poems["long"] = ghazal(3000, words(2))
poems["long-without-refrain"] = ghazal(3000, "")
poems["long-refrain"] = ghazal(5, words(500))

for name, (text, _) in poems.items():
    Path(f"{name}.txt").write_bytes(text.encode())
Path("list").write_bytes("".join(f"{words(2)} = {words(2)}\n" for _ in range(5000)).encode())

files = [f"{name}.txt" for name in poems]
command = [os.environ["PROGRAM"], "archive", "--variants", "list", *files]
subprocess.run(command, check=True, stdout=subprocess.DEVNULL)

with open("archive/refrain-index.csv", encoding="utf-8-sig", newline="") as index:
    indexed = {row["poem"]: row["refrain"] for row in csv.DictReader(index)}
assert indexed == {name: refrain for name, (_, refrain) in poems.items()}
for name, (text, _) in poems.items():
    assert expand(Path(f"archive/{name}.ghazal.json").read_bytes()) == text, name

# The whole folder is supplied again, with a hand-entered refrain in each poem that had none.
for name, (text, refrain) in poems.items():
    if not refrain:
        Path(f"archive/{name}.ghazal.json").write_bytes(store(text, text.split()[-1:]).encode())

stored = {path: path.read_bytes() for path in Path("archive").glob("*.json")}
printed = subprocess.run(command, check=True, stdout=subprocess.PIPE).stdout
assert printed.count(b"kept the stored refrain") == sum(not refrain for _, refrain in poems.values())
for path, contents in stored.items():
    assert path.read_bytes() == contents, path

# And once more, with a field added to the last shortened line of each poem.
for path in stored:
    poem = json.loads(stored[path])
    [line for line in poem["lines"] if isinstance(line, dict)][-1]["note"] = words(2)
    stored[path] = json.dumps(poem).encode()
    path.write_bytes(stored[path])

printed = subprocess.run(command, check=True, stdout=subprocess.PIPE).stdout
assert printed.count(b"which has added fields") == len(poems)
for path, contents in stored.items():
    assert path.read_bytes() == contents, path

# Each poem that had no refrain now has one in its last line alone, so its other couplets depart.
command = [os.environ["PROGRAM"], "archive", "--variants", "list"]
before = {path: (path.read_bytes(), path.stat().st_mtime_ns) for path in Path("archive").iterdir()}
printed = subprocess.run([*command, "--review"], check=True, stdout=subprocess.PIPE).stdout
assert printed.count(b" departs: ") == 500 * 8 + 2999
assert printed.endswith(b"reviewed 2,003 poems, 501 in doubt\n")
assert before == {path: (path.read_bytes(), path.stat().st_mtime_ns) for path in Path("archive").iterdir()}

# The long poems lose a word of their refrains, and keep a field that's added to each shortened line.
for name in "long", "long-refrain":
    text, refrain = poems[name]
    first, rest = refrain.split(" ", 1)
    path = Path(f"archive/{name}.ghazal.json")
    poem = json.loads(path.read_bytes())
    shortened = [line for line in poem["lines"] if isinstance(line, dict)]
    for number, line in enumerate(shortened):
        line["note"] = [number, 10**30, "\ud83d"]
    path.write_bytes(json.dumps(poem).encode())

    subprocess.run([*command, "--correct", name, "--refrain", rest], check=True, stdout=subprocess.DEVNULL)
    for line in shortened:
        line["before"] += f"{first} "
    assert json.loads(path.read_bytes()) == {**poem, "corrected": True, "refrain": [rest]}, name
    assert expand(path.read_bytes()) == text, name

# A new archive has each refrain's last word alone, and a spelling of it that has just been listed.
Path("refreshed").mkdir()
texts, spellings = {}, []
for number, (name, (text, refrain)) in enumerate(poems.items()):
    entered = refrain.split()[-1:]
    if refrain:
        # No other word has a digit, so each poem's spellings stay apart from the rest.
        text = f"{text.rstrip()}{number}\n"
        spellings.append(f"{entered[0]} = {entered[0]}{number}\n")
    texts[name] = text
    Path(f"refreshed/{name}.ghazal.json").write_bytes(store(text, entered).encode())
Path("list").write_bytes(Path("list").read_bytes() + "".join(spellings).encode())

command = [os.environ["PROGRAM"], "refreshed", "--variants", "list", "--refresh"]
printed = subprocess.run(command, check=True, stdout=subprocess.PIPE).stdout.decode()
assert printed.splitlines()[:-1] == [
    f"{name}: refrain in {text.count(refrain)} lines: {refrain}"
    for name, (text, refrain) in sorted(poems.items())
    if refrain
] + ["refreshed 2,003 poems, 1502 changed"]

stored = {name: Path(f"refreshed/{name}.ghazal.json").read_bytes() for name in poems}
printed = subprocess.run(command, check=True, stdout=subprocess.PIPE).stdout
assert printed.startswith(b"refreshed 2,003 poems, 0 changed\n")
for name, contents in stored.items():
    assert Path(f"refreshed/{name}.ghazal.json").read_bytes() == contents, name
    assert expand(contents) == texts[name], name

# A listed phrase of 500 words has a variant of each, and so far more mixes than could be written out.
phrase = words(500).split()
spellings = [f"{word} = {word}0\n" for word in phrase] + [f"x = {' '.join(phrase)}\n"]
Path("list").write_bytes(Path("list").read_bytes() + "".join(spellings).encode())
endings = ["x"] + [" ".join(word + random.choice(["", "0"]) for word in phrase) for _ in range(4)]
Path("mixed.txt").write_bytes("".join(f"{words(8)}\n{words(6)}ار {ending}\n" for ending in endings).encode())

command = [os.environ["PROGRAM"], "mixed", "--variants", "list", "mixed.txt"]
printed = subprocess.run(command, check=True, stdout=subprocess.PIPE).stdout
assert printed.startswith(b"mixed: refrain in 5 lines: x\n")
