#!/usr/bin/env python3
"""Holds generated scenes with creeps to the rules."""
import random

from support.generated import check_variety, narrated_scene, seeds
from support.rules import check

all_notes = []
for seed in seeds(range(10)):
    scene, limit = narrated_scene(seed)
    rng = random.Random(seed)
    for stop in scene["stops"]:
        stop["creep"] = rng.choice([0, rng.uniform(0, 2), rng.uniform(2, 6), rng.uniform(6, 12)])

    all_notes.append(check(scene, limit))
    if seed % 3 == 0:
        notes = check({**scene, "walls": []}, limit)
        assert notes["ending"] == "arrived" and notes["breaths"] == []

check_variety(all_notes)
