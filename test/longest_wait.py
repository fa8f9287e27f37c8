#!/usr/bin/env python3
"""Runs the built program on the longest wait that it accepts, with the character wedged."""
import re

from support.film import run
from support.scenes import ball_scene, funnel

wedged = {"name": "wedged", "at": [238, 200], "wait": 300}
stop, breath, *_, ending = run(ball_scene(walls=funnel(360), stops=[wedged]), "out").splitlines()
assert re.fullmatch("stop wedged in frame 57 .*: waits 7200 frames", stop), stop
assert int(re.match(r"breath 1 in frame (\d+) ", breath)[1]) >= 57 + 7200 + 18, breath
assert re.fullmatch(r"arrived at .* after 3 breaths and \d+ frames", ending), ending
