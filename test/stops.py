#!/usr/bin/env python3
"""Holds generated scenes with stops to the rules.

For a longer search, set PROGRAM and run `test/stops.py FIRST_SEED END_SEED`.
"""
import cmath
import math
import random
import sys

from random_scenes import scene_for
from support.film import animate, lines_of
from support.geometry import area, radius_of
from support.rules import check, check_film


def narrated_scene(seed):
    """Most stops are in or near the gap. Some share a place, and some are at the route's ends."""
    scene, limit = scene_for(seed)
    rng = random.Random(seed)
    [route] = lines_of({"d": scene["route"]})
    [outline] = lines_of({"d": scene["body"]["path"]})
    aside = cmath.rect(0.3 * radius_of(outline), rng.uniform(0, math.tau))
    spots = [a + (b - a) * step / 200 for a, b in zip(route, route[1:]) for step in range(201)]
    shares = rng.choices([0, 1, rng.random()] + [rng.uniform(0.15, 0.4) for _ in range(4)], k=rng.randint(1, 6))

    scene["stops"] = []
    for count, share in enumerate(sorted(shares)):
        name, at = f"stop-{count}", spots[round(share * (len(spots) - 1))] + aside
        time = rng.choice([{"wait": 0}, {"wait": rng.uniform(0, 3)}, {"until": rng.uniform(0, 8)}])
        scene["stops"].append({"name": name, "at": [at.real, at.imag], **time})
        if rng.random() < 0.5:
            rng.choice(scene["features"])["when"].append(name)

    del scene["features"][0]["when"]
    return scene, limit


def check_settled(scene, number):
    """It keeps the rules, and in this frame the character is in shape, and at full bulk."""
    film = animate(scene, 60)
    check_film(film)
    assert film.misshape(number) < 0.06, f"it waits {film.misshape(number):.2f} radii out of shape"
    assert abs(area(film.outlines[number]) / area(film.outlines[0]) - 1) < 0.005


def main():
    outcomes = set()
    for seed in range(*map(int, sys.argv[1:] or [10])):
        print("seed", seed, flush=True)
        for stop in check(*narrated_scene(seed))["stops"]:
            outcomes.add((bool(stop["at"]), stop["wait_frames"] > 0, stop["late_frames"] > 0))

    # Stops are missed, passed straight through, waited at and late.
    assert len(outcomes) == 4, outcomes

    ball = {
        "width": 600,
        "height": 400,
        "body": {"ellipse": [100, 200, 50, 50]},
        "mouth": [100, 215],
        "walls": [{"path": "M180 0Q280 360 380 0Z"}, {"path": "M180 400Q280 40 380 400Z"}],
        "route": "M100 200H500",
        "stops": [{"name": "wedged", "at": [238, 200], "wait": 6}, {"name": "proud", "at": [430, 200], "until": 30}],
    }
    check_settled(ball, 719)

    # A whisker that's too fine to straighten itself is put straight during a wait, as it is at the end.
    whiskered = {
        **ball,
        "body": {"path": "M-45 45V-45H-.05L-30-120L.05-45H45V45Z"},
        "mouth": [0, 0],
        "walls": [{"path": "M150-300h20V-50h-20ZM150 300h20V50h-20Z"}],
        "route": "M0 0H600",
        "stops": [{"name": "out", "at": [420, 0], "until": 14}],
    }
    check_settled(whiskered, 335)


if __name__ == "__main__":
    main()
