#!/usr/bin/env python3
"""Catches generated thin parts on rock, and holds them to the rules."""
import cmath
import random
from math import sin, tau

from support.generated import seeds
from support.rules import check
from support.scenes import ball_scene, path_through, slit


def scene_with(body, walls):
    return ball_scene(body={"path": body}, mouth=[100, 155], walls=walls, route="M100 200H700")


def antenna_scene(seed):
    """A box with a knob on a stalk, which is straight, wavy, bent, tapered, stepped or toothed."""
    rng = random.Random(seed)
    width, length = rng.choice([0.3, 1, 2, 4, 6, 9]), rng.choice([25, 55, 55, 100])
    knob, lean = rng.uniform(max(8, width), 18), rng.uniform(-0.4, 0.4)
    kind = ["straight", "wavy", "bent", "tapered", "stepped", "toothed"][seed % 6]
    pieces = {"wavy": 60, "bent": 60, "stepped": int(length / 1.5), "toothed": length // 2}.get(kind, 1)

    left, right = [], []
    for piece in range(pieces + 1):
        up = piece / pieces
        sway = {"wavy": 3 * sin(up * length / 3), "bent": 25 * up * up * (1 if lean > 0 else -1)}.get(kind, 0)
        half = {"tapered": 4.5 - 4.2 * up, "stepped": min(max(width / 2, 1), 4)}.get(kind, width / 2)
        tooth = 1.5 * (piece % 2) * (kind == "toothed")
        middle = complex(100 + lean * length * up + sway, 155 - length * up)
        for side, corner in [(left, middle - half), (right, middle + half + tooth)]:
            if kind == "stepped" and side:
                side.append(complex(side[-1].real, corner.imag))
            side.append(corner)

    way_down = path_through(right[::-1])[1:].replace(" ", "L", 1)
    body = f"{path_through([55 + 245j, 55 + 155j] + left)}A{knob} {knob} 0 1 1 {way_down}H145V245Z"
    half, thickness = rng.choice([40, 47, 54]), rng.choice([5, 40])
    return scene_with(body, slit(2 * half, thickness=thickness)), rng.choice([100, 60, 60, 20])


# The last two get tangled, and wriggle out of it: 16 as it breathes in, and 237 by turning right round.
for seed in seeds([*range(6), 16, 237]):
    check(*antenna_scene(seed), has_room=False)

# A thin open ring is hooked on a pebble.
turns = [cmath.rect(1, 0.5 + (tau - 1) * step / 60) for step in range(61)]
ring = [100 + 200j + 60 * turn for turn in turns] + [100 + 200j + 58 * turn for turn in turns[::-1]]
pebble = {"path": "M244 200a6 6 0 0 1 12 0a6 6 0 0 1-12 0Z"}
hooked = {**scene_with(path_through(ring) + "Z", [pebble]), "mouth": [41, 200]}
assert check(hooked, 60)["ending"] == "stuck"
