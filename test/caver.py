#!/usr/bin/env python3
"""Holds the cavers in examples/ to the rules."""
import json

from support.film import EXAMPLES
from support.rules import check

caver = json.loads((EXAMPLES / "caver.json").read_text())

# A feather and a bag that stick out of the body, one of them only in some moods.
caver["features"] += [
    {"path": "M140 195Q150 170 170 168", "stroke": "red"},
    {"ellipse": [62, 310, 14, 16], "fill": "brown", "when": ["straining", "exhaling", "stuck"]},
]
notes = check(caver, 60)
assert notes["ending"] == "arrived" and len(notes["breaths"]) > 0
assert all(700 < breath["at"]["x"] < 885 for breath in notes["breaths"])  # at the second gap

notes = check(caver, 85)
assert notes["ending"] == "stuck" and notes["breaths"][-1]["bulk_after"] == 85
assert 700 < notes["last"]["x"] < 885

check(json.loads((EXAMPLES / "narrated_caver.json").read_text()), 60)
