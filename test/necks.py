#!/usr/bin/env python3
"""Pauses in generated necks, which have a long, gentle way in and a steeper way out.

For a longer search, set PROGRAM and run `test/necks.py FIRST_SEED END_SEED`.
"""
import random
import sys

from support.rules import check
from support.scenes import path_through

for seed in range(*map(int, sys.argv[1:] or [4])):
    print("seed", seed, flush=True)
    rng = random.Random(seed)
    neck, way_out = rng.uniform(600, 800), rng.uniform(120, 180)
    wall = [100 - 200j, 100 - 65j, complex(neck, -rng.uniform(22, 25)), neck + way_out - 65j, neck + way_out - 200j]
    stops = [{"name": "in", "at": [neck + rng.uniform(-5, 15), 0], "wait": rng.uniform(2, 4)}]
    if seed % 2:
        stops.append({"name": "on", "at": [neck + rng.uniform(20, 150), 0], "wait": 1, "creep": rng.uniform(0, 6)})

    scene = {
        "width": 1400,
        "height": 400,
        "body": {"ellipse": [0, 0, 42, 58]},
        "mouth": [0, 0],
        "walls": [{"path": path_through(side) + "Z"} for side in [wall, [corner.conjugate() for corner in wall]]],
        "route": path_through([0, neck, complex(neck + way_out + 200, rng.uniform(-40, 40))]),
        "stops": stops,
    }
    notes = check(scene, 60)
    assert notes["ending"] == "arrived"
    assert all(breath["at"]["x"] < neck for breath in notes["breaths"]), "it breathes out beyond the neck"
