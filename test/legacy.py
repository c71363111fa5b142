#!/usr/bin/env python3
"""Tests the old Python writer and reader by themselves."""

import json
import sys
import unittest
from pathlib import Path

sys.dont_write_bytecode = True
sys.path.insert(0, str(Path(__file__).resolve().parent.parent / "legacy"))
from ghazal_store import expand, store

POEM = "tujhe hua kya hai\r\ndard ki dawa kia hai?\r\n\r\nham hain mushtaq"


class OldModule(unittest.TestCase):
    def test_each_spelling_is_stored_once(self):
        self.assertEqual(json.loads(store(POEM, ["kya hai", "kia hai", "kya hai"])), {
            "format": 1,
            "refrain": ["kya hai", "kia hai"],
            "lines": [
                {"before": "tujhe hua ", "spelling": 0, "after": "\r"},
                {"before": "dard ki dawa ", "spelling": 1, "after": "?\r"},
                "\r",
                "ham hain mushtaq",
            ],
        })

    def test_a_poem_expands_to_its_text(self):
        for spellings in [], ["hai"], ["kya hai"], ["kya hai", "kia hai"]:
            self.assertEqual(expand(store(POEM, spellings)), POEM)

    def test_a_mistyped_refrain_is_refused(self):
        for spelling in "", "ya hai", "nahin":
            self.assertRaises(ValueError, store, POEM, [spelling])

    def test_a_damaged_file_is_refused(self):
        good = store(POEM, ["kya hai"])
        for damaged in [
            good[:-1],
            "[]",
            good.replace('"format": 1', '"format": 2'),
            good.replace('"spelling": 0', '"spelling": 1'),
            good.replace('"spelling": 0', '"spelling": -1'),
            good.replace('"kya hai"', "7"),
        ]:
            self.assertRaises(ValueError, expand, damaged)


unittest.main()
