#!/usr/bin/env python3
"""Pauses in generated necks, which have a long, gentle way in and a steeper way out."""
import random

from support.generated import seeds
from support.rules import check
from support.scenes import mirrored, origin_scene, path_through

for seed in seeds(range(4)):
    rng = random.Random(seed)
    neck, way_out = rng.uniform(600, 800), rng.uniform(120, 180)
    wall = [100 - 200j, 100 - 65j, complex(neck, -rng.uniform(22, 25)), neck + way_out - 65j, neck + way_out - 200j]
    stops = [{"name": "in", "at": [neck + rng.uniform(-5, 15), 0], "wait": rng.uniform(2, 4)}]
    if seed % 2:
        stops.append({"name": "on", "at": [neck + rng.uniform(20, 150), 0], "wait": 1, "creep": rng.uniform(0, 6)})

    route = path_through([0, neck, complex(neck + way_out + 200, rng.uniform(-40, 40))])
    scene = origin_scene(body={"ellipse": [0, 0, 42, 58]}, walls=mirrored(wall), route=route, stops=stops)
    notes = check(scene, 60)
    assert notes["ending"] == "arrived"
    assert all(breath["at"]["x"] < neck for breath in notes["breaths"]), "it breathes out beyond the neck"
