#!/usr/bin/env python3
"""Runs the built program on a traced drawing with thousands of points, a long crawl and dense fur."""
import json
import math
import os
import pathlib
import subprocess


def last_line(name, body, walls, route):
    scene = {"width": 900, "height": 400, "body": body, "mouth": [0, 0], "route": route}
    scene["walls"] = [{"path": wall, "fill": "gray"} for wall in walls]
    pathlib.Path(f"{name}.json").write_text(json.dumps(scene))
    command = [os.environ["PROGRAM"], f"{name}.json", name]
    return subprocess.run(command, check=True, capture_output=True, text=True).stdout.splitlines()[-1]


def path_through(points):
    return "M" + " ".join(f"{x:.3f},{y:.3f}" for x, y in points) + "Z"


def wavy_walls(length, step):
    """A floor and a ceiling that are 80 apart at every 400, starting at 200."""
    xs = [at * step for at in range(int(length / step) + 1)]
    floor = [(0, 200)] + [(x, 70 + 30 * math.cos(x * math.tau / 400)) for x in xs] + [(length, 200)]
    return [path_through(floor), path_through((x, -y) for x, y in floor)]


angles = [at * math.tau / 20_000 for at in range(20_000)]
traced = path_through((50 * math.cos(angle), 50 * math.sin(angle)) for angle in angles)
ending = last_line("traced", {"path": traced}, wavy_walls(400, 0.2), "M0 0H400")
assert ending.startswith("arrived") and "after 0 breaths" in ending, ending

ending = last_line("crawl", {"ellipse": [0, 0, 50, 50]}, wavy_walls(4000, 20), "M0 0H4000")
assert ending.startswith("arrived") and "after 0 breaths" in ending, ending

spikes = [(50 + at % 2 * (1 + at * 0.37 % 5), at * math.tau / 600) for at in range(600)]
furry = path_through((reach * math.cos(angle), reach * math.sin(angle)) for reach, angle in spikes)
ending = last_line("furry", {"path": furry}, wavy_walls(400, 20), "M0 0H400")
assert ending.startswith("arrived"), ending
