#!/usr/bin/env python3
"""Holds generated scenes to the rules.

For a longer search, set PROGRAM and run `test/random_scenes.py FIRST_SEED END_SEED`.
"""
import cmath
import random
import sys
from math import cos, sin, tau

from support.rules import check
from support.scenes import MOODS, path_through

# Each body is an outline around 0, about 100 across.


def ball(rng):
    stretch = rng.uniform(0.7, 1.4)
    return [50 * complex(cos(at * tau / 64) * stretch, sin(at * tau / 64) / stretch) for at in range(64)]


def blob(rng):
    lobes, depth = rng.randint(2, 6), rng.uniform(5, 18)
    return [cmath.rect(48 + depth * cos(lobes * at * tau / 64), at * tau / 64) for at in range(64)]


def box(rng):
    corner = complex(rng.uniform(30, 55), rng.uniform(30, 55))
    return [corner, corner.conjugate(), -corner, -corner.conjugate()]


def starfish(rng):
    limbs = rng.randint(4, 7)
    corners = []
    for root in range(limbs):
        tip, length = root + rng.uniform(-0.3, 0.3), rng.uniform(45, 85)
        corners += [(28, root - 0.35), (length, tip - 0.15), (length, tip + 0.15), (28, root + 0.35)]
    return [cmath.rect(reach, turn * tau / limbs) for reach, turn in corners]


def coil(rng):
    inner = [(8 + 2 * at, at * tau / 10) for at in range(rng.randint(12, 22))]
    return [cmath.rect(*at) for at in inner] + [cmath.rect(reach + 19.5, angle) for reach, angle in inner[::-1]]


# Each obstacle is a list of walls, which stand between x = 100 and x = 340. They leave `half` of
# room on either side of y = `middle`.


def funnel(middle, half):
    return [[100 + side * 200j, complex(200, middle + side * half), 260 + side * 200j] for side in [1, -1]]


def slit(middle, half):
    return [
        [180 + side * 300j, complex(180, middle + side * half), complex(200, middle + side * half), 200 + side * 300j]
        for side in [1, -1]
    ]


def tunnel(middle, half):
    return [
        [100 + side * 200j, complex(170, middle + side * half), complex(280, middle + side * half), 300 + side * 200j]
        for side in [1, -1]
    ]


def stalactite(middle, half):
    return [[120 - 200j, complex(220, middle - half + 30), 340 - 200j]]


def pebble(middle, half):
    return [[complex(200, middle) + cmath.rect(300 / half, at * tau / 7) for at in range(7)]]


BODIES = [ball, blob, box, starfish, coil]
OBSTACLES = [funnel, slit, tunnel, stalactite, pebble]


def scene_for(seed):
    """Any 25 seeds in a row pair every body with every obstacle, and any 5 from a multiple of 5 have them all."""
    rng = random.Random(seed)
    tilt = cmath.rect(1, rng.uniform(0, tau))
    outline = [corner * tilt for corner in BODIES[seed % 5](rng)]
    middle = rng.choice([0, rng.uniform(-30, 30), rng.uniform(-70, 70)])
    walls = OBSTACLES[(seed + seed // 5) % 5](middle, rng.uniform(15, 55))

    # The route ends well clear of the rock, as README.md advises.
    route = [0, *rng.choice([[], [complex(200, middle), complex(330, middle)]]), complex(720, rng.uniform(-200, 200))]

    # The whole scene is scaled, turned and moved.
    view, origin = cmath.rect(10 ** rng.uniform(-2, 2), rng.uniform(0, tau)), complex(*rng.sample(range(999), 2))
    drawn = lambda points: path_through(origin + point * view for point in points)

    # Each feature is a short stroke near the outline, which may be inside, across or outside it.
    features = []
    for color in ["black", "red", "blue", "green"]:
        corner = rng.choice(outline)
        stroke = [corner + cmath.rect(rng.uniform(0, 12), rng.uniform(0, tau)) for _ in range(3)]
        features.append({"path": drawn(stroke), "stroke": color, "when": rng.sample(MOODS, rng.randint(1, 4))})

    mouth = origin + outline[0] * view
    return {
        "width": 999,
        "height": 999,
        "body": {"path": drawn(outline) + "Z"},
        "features": features,
        "mouth": [mouth.real, mouth.imag],
        "walls": [{"path": drawn(wall) + "Z"} for wall in walls],
        "route": drawn(route),
    }, rng.choice([100, rng.randint(1, 99), rng.randint(30, 70)])


def main(first_seed=0, end_seed=10):
    outcomes = set()
    for seed in range(first_seed, end_seed):
        print("seed", seed, flush=True)
        notes = check(*scene_for(seed))
        outcomes.add((notes["ending"], notes["breaths"] != []))

    # A program that stuck everywhere, or never breathed, would keep the rules too.
    assert outcomes >= {("arrived", False), ("arrived", True), ("stuck", True)}, outcomes


if __name__ == "__main__":
    main(*map(int, sys.argv[1:]))
