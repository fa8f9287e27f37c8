#!/usr/bin/env python3
"""Holds routes that end near rock to the rules."""
import cmath
import random
from math import tau

from support.generated import blob, coil, gate, seeds, starfish, wedges
from support.rules import check
from support.scenes import origin_scene, path_through, shape_through


def cramped_scene(seed):
    rng = random.Random(seed)
    tilt = cmath.rect(1, rng.uniform(0, tau))
    outline = [corner * tilt for corner in [coil, starfish, coil, blob][seed % 4](rng)]
    walls = [wedges, gate][seed // 4 % 2](0, rng.uniform(22, 40))
    return origin_scene(
        body=shape_through(outline),
        mouth=[outline[0].real, outline[0].imag],
        walls=[shape_through(wall) for wall in walls],
        route=path_through([0, rng.uniform(220, 380)]),
    )


outcomes = set()
for seed in seeds(range(12)):
    notes = check(cramped_scene(seed), 40, has_room=False)
    outcomes.add((notes["ending"], notes["in_shape"]))

assert outcomes >= {("arrived", True), ("arrived", False)}, outcomes

# A stuck character may be in shape, as a box is against a flat wall.
box = {"body": {"path": "M-50-50h100v100h-100Z"}, "mouth": [0, 0], "walls": [{"path": "M80-300h20V300h-20Z"}]}
notes = check({**cramped_scene(0), **box}, 100)
assert notes["ending"] == "stuck" and notes["in_shape"]

# Few need to play on. These take from one to nearly eight seconds more to get back into shape.
for seed, frames_on_time in [(281, 169), (450, 316), (324, 303), (144, 259)]:
    notes = check(cramped_scene(seed), 40, has_room=False)
    assert notes["ending"] == "arrived" and notes["frames"] > frames_on_time
