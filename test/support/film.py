"""Runs the built program, $PROGRAM, and reads back what it prints and saves."""
import json
import os
import pathlib
import re
import subprocess
import tempfile
import xml.etree.ElementTree as ElementTree

from .geometry import area, length_of, mean, radius_of

EXAMPLES = pathlib.Path(__file__).resolve().parents[2] / "examples"


def run(scene, folder, *options):
    """Saves the scene's film in `folder`, and its file beside that. Returns what's printed."""
    file = pathlib.Path(f"{folder}.json")
    file.write_text(json.dumps(scene))
    return subprocess.check_output([os.environ["PROGRAM"], file, folder, *options], text=True)


def animate(scene, limit):
    with tempfile.TemporaryDirectory() as name:
        folder = pathlib.Path(name) / "out"
        return Film(scene, limit, run(scene, folder, "--mesh", "--min-bulk", str(limit)), folder)


class Film:
    def __init__(self, scene, limit, printed, folder):
        self.scene, self.limit, self.printed = scene, limit, printed
        self.notes = json.loads((folder / "breaths.json").read_text())
        self.breath_starts = [breath["at"]["frame"] for breath in self.notes["breaths"]]
        self.preview = ElementTree.parse(folder / "preview.svg").getroot()
        self.frames = [ElementTree.parse(path).getroot() for path in sorted(folder.glob("frame-*"))]
        self.walls = lines_in(self.frames[0], "walls")
        self.moods = [mood_of(frame) for frame in self.frames]
        self.meshes = [lines_in(frame, "mesh") for frame in self.frames]
        self.outlines = [lines_in(frame, "body")[0] for frame in self.frames]
        assert area(self.outlines[0]) > 0, "the checks rely on which way the outline turns"
        self.radius = radius_of(self.outlines[0])

        # Each rope runs from the body's center to the hand that pulls it, and then along the route.
        self.ropes = [lines_of(frame.find("{*}path"))[0] for frame in self.frames]

        # How far the hand has yet to go. In the first frame that's the whole way, from the center.
        self.ahead = [length_of(rope[1:]) for rope in self.ropes]

    def misshape(self, number):
        """How many radii out of place the outline's worst point is in this frame."""
        drawn, now = self.outlines[0], self.outlines[number]
        travel = mean(now) - mean(drawn)
        return max(abs(b - a - travel) for a, b in zip(drawn, now)) / self.radius


def lines_of(path):
    """Each line is a list of complex numbers."""
    return [
        [complex(*map(float, pair.split(","))) for pair in line.split()]
        for line in re.findall("M([^MZ]*)", path.get("d"))
    ]


def lines_in(picture, group):
    return [line for path in picture.findall(f"*[@class='{group}']/*") for line in lines_of(path)]


def mood_of(frame):
    """The marks are drawn last, in a group that's named for the mood."""
    return frame[-1].get("class")


def numbers_in(text):
    return [float(number) for number in re.findall(r"-?[\d.]+(?:e-?\d+)?", text)]


def reached_stops(notes):
    return [stop for stop in notes["stops"] if stop["at"]]


def departure(stop):
    return stop["at"]["frame"] + stop["wait_frames"]
