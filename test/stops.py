#!/usr/bin/env python3
"""Holds generated scenes with stops to the rules."""
from support.film import animate
from support.generated import narrated_scene, seeds
from support.geometry import area, radius_of
from support.rules import check, check_film
from support.scenes import ball_scene, funnel, origin_scene, slit


def check_settled(scene, number):
    """It keeps the rules, and in this frame the character is in shape, and at full bulk."""
    film = animate(scene, 60)
    check_film(film)
    assert film.misshape(number) < 0.06, f"it waits {film.misshape(number):.2f} radii out of shape"
    assert abs(area(film.outlines[number]) / area(film.outlines[0]) - 1) < 0.005


outcomes = set()
for seed in seeds(range(10)):
    for stop in check(*narrated_scene(seed))["stops"]:
        outcomes.add((bool(stop["at"]), stop["wait_frames"] > 0, stop["late_frames"] > 0))

# Stops are missed, passed straight through, waited at and late.
assert len(outcomes) == 4, outcomes

stops = [{"name": "wedged", "at": [238, 200], "wait": 6}, {"name": "proud", "at": [430, 200], "until": 30}]
check_settled(ball_scene(walls=funnel(360), stops=stops), 719)

# A whisker that's too fine to straighten itself is put straight during a wait, as it is at the end.
whiskered = origin_scene(
    body={"path": "M-45 45V-45H-.05L-30-120L.05-45H45V45Z"},
    walls=slit(100, x=150, middle=0, reach=300),
    route="M0 0H600",
    stops=[{"name": "out", "at": [420, 0], "until": 14}],
)
check_settled(whiskered, 335)
