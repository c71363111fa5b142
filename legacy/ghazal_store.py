"""The archive's original writer and reader, for which a person types in each poem's refrain.

    ghazal_store.py store POEM [SPELLING...]    prints the stored form of a poem
    ghazal_store.py expand STORED               prints the poem again

A stored poem is a JSON object with three members:

    format    always 1
    refrain   each way that the poem writes its refrain, which is empty if it has none
    lines     the poem, split at every line feed

A line is either a string, which is the line in full, or {"before": ..., "spelling": ...,
"after": ...}, which stands for before + refrain[spelling] + after.
"""

import argparse
import json
import sys
from pathlib import Path

FORMAT = 1

# What may follow the refrain at the end of a line.
TRAILING = " \t\r.,;:!?۔،؛؟"


def store(text, spellings=()):
    """Returns the stored form of a poem, given each exact way that it writes its refrain."""
    refrain = list(dict.fromkeys(spellings))
    lines = [_shorten(line, refrain) for line in text.split("\n")]
    used = {line["spelling"] for line in lines if isinstance(line, dict)}
    for number, spelling in enumerate(refrain):
        if number not in used:
            raise ValueError(f"no line ends in the words {spelling!r}")

    poem = {"format": FORMAT, "refrain": refrain, "lines": lines}
    return json.dumps(poem, ensure_ascii=False, indent=2)


def _shorten(line, refrain):
    body = line.rstrip(TRAILING)
    for number, spelling in enumerate(refrain):
        before = body.removesuffix(spelling)
        if before != body and before[-1:].isspace():
            return {"before": before, "spelling": number, "after": line[len(body):]}
    return line


def expand(stored):
    """Returns the text of a stored poem, or raises ValueError if it's damaged."""
    match json.loads(stored):
        case {"format": version, "refrain": list(refrain), "lines": list(lines)} if version == FORMAT:
            return "\n".join(_expand_line(line, refrain) for line in lines)
    raise ValueError(f"not a stored poem in format {FORMAT}")


def _expand_line(line, refrain):
    match line:
        case str():
            return line
        case {"before": str(before), "spelling": int(number), "after": str(after)}:
            if 0 <= number < len(refrain) and isinstance(refrain[number], str):
                return before + refrain[number] + after
    raise ValueError(f"damaged line: {line!r}")


def main():
    parser = argparse.ArgumentParser(description="Stores and expands ghazals.")
    commands = parser.add_subparsers(dest="command", required=True)
    storing = commands.add_parser("store", help="print the stored form of a poem")
    storing.add_argument("file", type=Path)
    storing.add_argument("spellings", nargs="*", help="each way that the refrain is written")
    commands.add_parser("expand", help="print a stored poem").add_argument("file", type=Path)
    arguments = parser.parse_args()

    # Files are read and written as bytes, so that Python doesn't translate their line endings.
    try:
        text = arguments.file.read_bytes().decode()
        output = store(text, arguments.spellings) if arguments.command == "store" else expand(text)
        sys.stdout.buffer.write(output.encode())
    except (OSError, ValueError) as error:
        sys.exit(f"{arguments.file}: {error}")


if __name__ == "__main__":
    main()
