#!/usr/bin/env python3
"""Runs the built program on a traced drawing with thousands of points, a long crawl and dense fur."""
import cmath
from math import cos, tau

from support.film import run
from support.scenes import mirrored, origin_scene, shape_through


def last_line(folder, **changes):
    return run(origin_scene(**changes), folder).splitlines()[-1]


def rounded(points):
    """To three decimals, as a drawing program would save them."""
    return [complex(round(point.real, 3), round(point.imag, 3)) for point in points]


def wavy_walls(length, step):
    """A floor and a ceiling that are 80 apart at every 400, starting at 200."""
    xs = [at * step for at in range(int(length / step) + 1)]
    return mirrored([200j] + rounded(complex(x, 70 + 30 * cos(x * tau / 400)) for x in xs) + [length + 200j])


traced = shape_through(rounded(cmath.rect(50, at * tau / 20_000) for at in range(20_000)))
ending = last_line("traced", body=traced, walls=wavy_walls(400, 0.2))
assert ending.startswith("arrived") and "after 0 breaths" in ending, ending

ending = last_line("crawl", walls=wavy_walls(4000, 20), route="M0 0H4000")
assert ending.startswith("arrived") and "after 0 breaths" in ending, ending

furry = shape_through(rounded(cmath.rect(50 + at % 2 * (1 + at * 0.37 % 5), at * tau / 600) for at in range(600)))
ending = last_line("furry", body=furry, walls=wavy_walls(400, 20))
assert ending.startswith("arrived"), ending
