"""Makes scenes from seeds."""
import cmath
import random
import sys
from math import cos, sin, tau

from .film import lines_of
from .geometry import radius_of
from .scenes import MOODS, path_through


def seeds(usual):
    """For a longer search than the usual, set PROGRAM and run `test/SCRIPT FIRST_SEED END_SEED`."""
    for seed in range(*map(int, sys.argv[1:])) if sys.argv[1:] else usual:
        print("seed", seed, flush=True)
        yield seed


def check_variety(all_notes):
    """A program that stuck everywhere, or never breathed, would keep the rules too."""
    outcomes = {(notes["ending"], notes["breaths"] != []) for notes in all_notes}
    assert outcomes >= {("arrived", False), ("arrived", True), ("stuck", True)}, outcomes


# Each body is an outline around 0, about 100 across.


def ball(rng):
    stretch = rng.uniform(0.7, 1.4)
    return [50 * complex(cos(at * tau / 64) * stretch, sin(at * tau / 64) / stretch) for at in range(64)]


def blob(rng):
    lobes, depth = rng.randint(2, 6), rng.uniform(5, 18)
    return [cmath.rect(48 + depth * cos(lobes * at * tau / 64), at * tau / 64) for at in range(64)]


def box(rng):
    corner = complex(rng.uniform(30, 55), rng.uniform(30, 55))
    return [corner, corner.conjugate(), -corner, -corner.conjugate()]


def starfish(rng):
    limbs = rng.randint(4, 7)
    corners = []
    for root in range(limbs):
        tip, length = root + rng.uniform(-0.3, 0.3), rng.uniform(45, 85)
        corners += [(28, root - 0.35), (length, tip - 0.15), (length, tip + 0.15), (28, root + 0.35)]
    return [cmath.rect(reach, turn * tau / limbs) for reach, turn in corners]


def coil(rng):
    inner = [(8 + 2 * at, at * tau / 10) for at in range(rng.randint(12, 22))]
    return [cmath.rect(*at) for at in inner] + [cmath.rect(reach + 19.5, angle) for reach, angle in inner[::-1]]


# Each obstacle is a list of walls, which stand between x = 100 and x = 340. They leave `half` of
# room on either side of y = `middle`.


def wedges(middle, half):
    return [[100 + side * 200j, complex(200, middle + side * half), 260 + side * 200j] for side in [1, -1]]


def gate(middle, half):
    return [
        [180 + side * 300j, complex(180, middle + side * half), complex(200, middle + side * half), 200 + side * 300j]
        for side in [1, -1]
    ]


def tunnel(middle, half):
    return [
        [100 + side * 200j, complex(170, middle + side * half), complex(280, middle + side * half), 300 + side * 200j]
        for side in [1, -1]
    ]


def stalactite(middle, half):
    return [[120 - 200j, complex(220, middle - half + 30), 340 - 200j]]


def pebble(middle, half):
    return [[complex(200, middle) + cmath.rect(300 / half, at * tau / 7) for at in range(7)]]


BODIES = [ball, blob, box, starfish, coil]
OBSTACLES = [wedges, gate, tunnel, stalactite, pebble]


def scene_for(seed):
    """Any 25 seeds in a row pair every body with every obstacle, and any 5 from a multiple of 5 have them all."""
    rng = random.Random(seed)
    tilt = cmath.rect(1, rng.uniform(0, tau))
    outline = [corner * tilt for corner in BODIES[seed % 5](rng)]
    middle = rng.choice([0, rng.uniform(-30, 30), rng.uniform(-70, 70)])
    walls = OBSTACLES[(seed + seed // 5) % 5](middle, rng.uniform(15, 55))

    # The route ends well clear of the rock, as README.md advises.
    route = [0, *rng.choice([[], [complex(200, middle), complex(330, middle)]]), complex(720, rng.uniform(-200, 200))]

    # The whole scene is scaled, turned and moved.
    view, origin = cmath.rect(10 ** rng.uniform(-2, 2), rng.uniform(0, tau)), complex(*rng.sample(range(999), 2))
    drawn = lambda points: path_through(origin + point * view for point in points)

    # Each feature is a short stroke near the outline, which may be inside, across or outside it.
    features = []
    for color in ["black", "red", "blue", "green"]:
        corner = rng.choice(outline)
        stroke = [corner + cmath.rect(rng.uniform(0, 12), rng.uniform(0, tau)) for _ in range(3)]
        features.append({"path": drawn(stroke), "stroke": color, "when": rng.sample(MOODS, rng.randint(1, 4))})

    mouth = origin + outline[0] * view
    return {
        "width": 999,
        "height": 999,
        "body": {"path": drawn(outline) + "Z"},
        "features": features,
        "mouth": [mouth.real, mouth.imag],
        "walls": [{"path": drawn(wall) + "Z"} for wall in walls],
        "route": drawn(route),
    }, rng.choice([100, rng.randint(1, 99), rng.randint(30, 70)])


def narrated_scene(seed):
    """Most stops are in or near the gap. Some share a place, and some are at the route's ends."""
    scene, limit = scene_for(seed)
    rng = random.Random(seed)
    [route] = lines_of({"d": scene["route"]})
    [outline] = lines_of({"d": scene["body"]["path"]})
    aside = cmath.rect(0.3 * radius_of(outline), rng.uniform(0, tau))
    spots = [a + (b - a) * step / 200 for a, b in zip(route, route[1:]) for step in range(201)]
    shares = rng.choices([0, 1, rng.random()] + [rng.uniform(0.15, 0.4) for _ in range(4)], k=rng.randint(1, 6))

    scene["stops"] = []
    for count, share in enumerate(sorted(shares)):
        name, at = f"stop-{count}", spots[round(share * (len(spots) - 1))] + aside
        time = rng.choice([{"wait": 0}, {"wait": rng.uniform(0, 3)}, {"until": rng.uniform(0, 8)}])
        scene["stops"].append({"name": name, "at": [at.real, at.imag], **time})
        if rng.random() < 0.5:
            rng.choice(scene["features"])["when"].append(name)

    del scene["features"][0]["when"]
    return scene, limit
