#!/usr/bin/env python3
"""Pulls a ball through the gaps that README.md says it passes, and ones that are a little narrower."""
import cmath

from support.rules import check
from support.scenes import origin_scene, path_through, shape_through


def upper_wall(gap, is_curved):
    """One side of a gentle funnel that's this wide, for a ball 100 across."""
    if is_curved:
        return [complex(150 + 90 * x / 12, -gap / 2 - 90 * (x / 12) ** 2) for x in range(-12, 13)]
    return [60 - 120j, complex(150, -gap / 2), 180 - 120j]


def outcome(wall, limit, view=1):
    """The ending and the number of breaths. The scene is scaled and turned by multiplying by `view`."""
    walls = [wall, [corner.conjugate() for corner in wall]]
    scene = origin_scene(
        body={"ellipse": [0, 0, 50 * abs(view), 50 * abs(view)]},
        walls=[shape_through(corner * view for corner in corners) for corners in walls],
        route=path_through([0, 280 * view]),
    )
    notes = check(scene, limit)
    return notes["ending"], len(notes["breaths"])


for is_curved in [False, True]:
    assert outcome(upper_wall(70, is_curved), 60) == ("arrived", 0)
    assert outcome(upper_wall(55, is_curved), 100) == ("stuck", 0)
    assert outcome(upper_wall(40, is_curved), 60)[0] == "arrived"
    assert outcome(upper_wall(30, is_curved), 60) == ("stuck", 4)

# The same holds at any scale, and in any direction.
for view in [cmath.rect(0.001, 2), cmath.rect(1000, -1.3)]:
    assert outcome(upper_wall(70, False), 100, view) == ("arrived", 0)
    assert outcome(upper_wall(40, False), 60, view) == ("arrived", 4)
