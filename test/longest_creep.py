#!/usr/bin/env python3
"""Runs the built program on the longest creep that it accepts, over a fiftieth of a radius."""
import pathlib
import re

from support.film import run
from support.scenes import ball_scene

inch = {"name": "inch", "at": [101, 200], "creep": 300, "wait": 0}
stop, ending = run(ball_scene(route="M100 200H101", stops=[inch]), "out").splitlines()
assert stop == "stop inch in frame 7200 at (101, 200), 100% of the way: waits 0 frames", stop
assert re.fullmatch("arrived at .* after 0 breaths and 7261 frames", ending), ending
assert pathlib.Path("out/preview.svg").read_text().count('class="happy"') == 7261
