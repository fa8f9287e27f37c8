#!/usr/bin/env python3
"""Holds generated scenes with creeps to the rules.

For a longer search, set PROGRAM and run `test/creeps.py FIRST_SEED END_SEED`.
"""
import random
import sys

from support.rules import check
from stops import narrated_scene

outcomes = set()
for seed in range(*map(int, sys.argv[1:] or [10])):
    print("seed", seed, flush=True)
    scene, limit = narrated_scene(seed)
    rng = random.Random(seed)
    for stop in scene["stops"]:
        stop["creep"] = rng.choice([0, rng.uniform(0, 2), rng.uniform(2, 6), rng.uniform(6, 12)])

    notes = check(scene, limit)
    outcomes.add((notes["ending"], notes["breaths"] != []))
    if seed % 3 == 0:
        notes = check({**scene, "walls": []}, limit)
        assert notes["ending"] == "arrived" and notes["breaths"] == []

assert outcomes >= {("arrived", False), ("arrived", True), ("stuck", True)}, outcomes
