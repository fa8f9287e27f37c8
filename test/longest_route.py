#!/usr/bin/env python3
"""Runs the built program on about the longest route that it accepts."""
import re

from support.film import run
from support.scenes import origin_scene

printed = run(origin_scene(route="M0 0H24900"), "out")
assert re.match(r"arrived at \(2490.* after 0 breaths", printed), printed
