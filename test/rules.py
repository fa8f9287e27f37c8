#!/usr/bin/env python3
"""Runs the built program, and holds the SVG files that it saves to the rules in NOTES.md.

Everything is measured from the pictures, with none of the program's own geometry.
"""
import cmath
import itertools
import json
import math
import os
import pathlib
import re
import subprocess
import tempfile
import xml.etree.ElementTree as ElementTree

EXAMPLES = pathlib.Path(__file__).resolve().parent.parent / "examples"
MOODS = ["happy", "straining", "exhaling", "stuck"]


def lines_of(path):
    """Each line is a list of complex numbers."""
    return [
        [complex(*map(float, pair.split(","))) for pair in line.split()]
        for line in re.findall("M([^MZ]*)", path.get("d"))
    ]


def lines_in(picture, group):
    return [line for path in picture.findall(f"*[@class='{group}']/*") for line in lines_of(path)]


def numbers_in(text):
    return [float(number) for number in re.findall(r"-?[\d.]+(?:e-?\d+)?", text)]


def path_through(points):
    return "M" + " ".join(f"{point.real!r},{point.imag!r}" for point in points)


def cross(a, b):
    return (a.conjugate() * b).imag


def sides(polygon):
    return list(zip(polygon, polygon[1:] + polygon[:1]))


def area(polygon):
    return sum(cross(a, b) for a, b in sides(polygon)) / 2


def mean(points):
    return sum(points) / len(points)


def crosses(a, b, c, d):
    return cross(b - a, c - a) * cross(b - a, d - a) < 0 and cross(d - c, a - c) * cross(d - c, b - c) < 0


def nearest_on(side, point):
    a, b = side
    along = 0 if a == b else min(max(((point - a) / (b - a)).real, 0), 1)
    return a + (b - a) * along


def distance_to(side, point):
    return abs(nearest_on(side, point) - point)


def weights(triangle, point):
    a, b, c = (corner - point for corner in triangle)
    return [part / (2 * area(triangle)) for part in (cross(b, c), cross(c, a), cross(a, b))]


def animate(scene, limit):
    """Returns the notes and the frames that the program saves."""
    with tempfile.TemporaryDirectory() as name:
        folder = pathlib.Path(name)
        (folder / "scene.json").write_text(json.dumps(scene))
        command = [os.environ["PROGRAM"], folder / "scene.json", folder / "out"]
        printed = subprocess.check_output(command + ["--mesh", "--min-bulk", str(limit)], text=True)
        notes = json.loads((folder / "out/breaths.json").read_text())
        frames = [ElementTree.parse(path).getroot() for path in sorted(folder.glob("out/frame-*"))]
        check_preview(ElementTree.parse(folder / "out/preview.svg").getroot(), frames)

    check_printed(printed, notes)
    return notes, frames


def mood_of(frame):
    """The marks are drawn last, in a group that's named for the mood."""
    return frame[-1].get("class")


def check(scene, limit, has_room=True):
    """Animates a scene, holds what's saved to the rules and returns its notes.

    A character that arrives has to get its shape back if it `has_room` at the end of its route.
    """
    notes, frames = animate(scene, limit)
    assert len(frames) == notes["frames"]
    outlines = [lines_in(frame, "body")[0] for frame in frames]
    meshes = [lines_in(frame, "mesh") for frame in frames]
    ropes = [lines_of(frame.find("{*}path"))[0] for frame in frames]
    radius = math.sqrt(area(outlines[0]) / math.pi)
    check_uncrossed(outlines)
    check_bulk(outlines, radius, limit, notes)
    check_thin_parts(outlines, radius)
    check_center(meshes, ropes, radius)
    check_stalls(ropes, radius, notes)
    check_notes(frames, ropes, radius, limit, notes)
    check_stops(scene, frames, ropes, radius, notes)
    check_creeps(scene, ropes, radius, notes)
    check_face(scene, frames, meshes, radius)
    check_ending(frames, outlines, ropes, radius, notes)
    for wall in frames[0].find("*[@class='walls']"):
        check_wall(outlines, lines_of(wall))

    check_needed(frames, outlines, radius, notes)
    assert (len(lines_in(frames[-1], "stuck")) > 0) == (notes["ending"] == "stuck")
    if notes["ending"] == "stuck":
        check_held(outlines[-1], ropes, lines_in(frames[0], "walls"), radius)
    else:
        assert abs(ropes[-1][0] - ropes[0][-1]) < 1.2 * radius, "it's called arrived, far from the route's end"
        travel = mean(outlines[-1]) - mean(outlines[0])
        worst = max(abs(last - first - travel) for first, last in zip(outlines[0], outlines[-1]))
        assert worst < 0.06 * radius or not has_room, f"it ends {worst / radius:.2f} radii out of shape"

    return notes


def check_uncrossed(outlines):
    for number, outline in enumerate(outlines):
        assert len(set(outline)) == len(outline), f"it touches itself in frame {number}"
        passing = []  # the sides that reach as far right as this one begins
        for a, b in sorted(sides(outline), key=lambda side: min(side[0].real, side[1].real)):
            passing = [(c, d) for c, d in passing if max(c.real, d.real) >= min(a.real, b.real)]
            assert not any(crosses(a, b, c, d) for c, d in passing), f"it crosses itself in frame {number}"
            passing.append((a, b))


def check_bulk(outlines, radius, limit, notes):
    """The outlines are uncrossed, so `area` counts each spot that they cover once."""
    bulks = [100 * (area(outline) / area(outlines[0])) for outline in outlines]
    assert min(bulks) >= limit, f"it shrinks to {min(bulks)}%"

    starts = [breath["at"]["frame"] for breath in notes["breaths"]]
    fullest = 100  # since the last breath
    for number, bulk in enumerate(bulks):
        is_exhaling = any(start <= number < start + 10 for start in starts)
        assert is_exhaling or bulk > fullest - 0.5, f"it loses bulk in frame {number}"
        fullest = bulk if is_exhaling else max(fullest, bulk)

    for start, breath in zip(starts, notes["breaths"]):
        assert abs(bulks[start - 1] - breath["bulk_before"]) < 0.5
        assert abs(bulks[start + 10] - breath["bulk_after"]) < 0.5


def check_thin_parts(outlines, radius):
    """Each side of a part that's under a sixth of a radius wide stretches by about half at most."""
    drawn = sides(outlines[0])

    def is_thin(at):
        a, b = drawn[at]
        middle, across = (a + b) / 2, (b - a) / abs(b - a) * 1j * radius / 6
        return any(crosses(middle, middle + across, c, d) for c, d in drawn[:at] + drawn[at + 1 :])

    length = lambda outline, run: sum(abs(outline[(at + 1) % len(outline)] - outline[at]) for at in run)
    runs = [list(run) for thin, run in itertools.groupby(range(len(drawn)), is_thin) if thin]
    for run in runs:
        if length(outlines[0], run) > 0.4 * radius:  # A corner isn't a part.
            stretch = max(length(outline, run) for outline in outlines) / length(outlines[0], run)
            assert stretch < 1.65, f"a thin part is {stretch:.2f} times its length"


def check_notes(frames, ropes, radius, limit, notes):
    starts = [breath["at"]["frame"] for breath in notes["breaths"]]
    exhaling = [number for number, frame in enumerate(frames) if mood_of(frame) == "exhaling"]
    assert exhaling == [start + age for start in starts for age in range(20)]
    assert all(lines_in(frames[start], "exhaling") for start in starts), "a breath has no puff"
    assert notes["min_bulk"] == limit and notes["last"]["frame"] == len(frames) - 1

    # The hand is yet to move in the first frame, and its route begins at the center.
    ahead = [sum(abs(b - a) for a, b in zip(rope[1:], rope[2:])) for rope in ropes]
    for place in [note["at"] for note in notes["breaths"] + reached_stops(notes)] + [notes["last"]]:
        number = place["frame"]
        error = abs(complex(place["x"], place["y"]) - ropes[number][0])
        assert error < min(0.008, 0.001 * radius) + 0.0001 * radius, f"a note is {error / radius:.3f} radii out"
        assert abs(place["route_percent"] + 0.5 - 100 * (1 - ahead[number] / ahead[0])) < 1.5


def reached_stops(notes):
    return [stop for stop in notes["stops"] if stop["at"]]


def departure(stop):
    return stop["at"]["frame"] + stop["wait_frames"]


def length_of(line):
    return sum(abs(b - a) for a, b in zip(line, line[1:]))


def route_from(route, at, radius):
    """The rest of a route, from the earliest of its points that are nearest to `at`."""
    spots = [nearest_on(leg, at) for leg in zip(route, route[1:])]
    least = min(abs(spot - at) for spot in spots)
    leg = next(leg for leg, spot in enumerate(spots) if abs(spot - at) <= least + 1e-6 * radius)
    return [spots[leg]] + route[leg + 1 :]


def check_stops(scene, frames, ropes, radius, notes):
    """The hand gets to each stop's place in turn, and stays there for just the wait that's noted."""
    moods = [mood_of(frame) for frame in frames]
    ahead = [length_of(rope[1:]) for rope in ropes]
    named = {name for feature in scene.get("features", []) for name in feature.get("when", [])}
    route, rounding, free_from, own_moods = ropes[0][1:], 0.001 * radius, 1, {}
    for stop, note in zip(scene.get("stops", []), notes["stops"], strict=True):
        name = stop["name"]
        assert note["name"] == name
        route = route_from(route, complex(*stop["at"]), radius)
        if not note["at"]:
            assert note["wait_frames"] == note["late_frames"] == 0 and notes["ending"] == "stuck"
            assert min(ahead) > length_of(route) - rounding, f"it passes {name} without reaching it"
            free_from = math.inf
            continue

        start, end = note["at"]["frame"], departure(note)
        due = math.floor(stop.get("wait", stop.get("until")) * 24 + 0.5) + (start if "wait" in stop else 0)
        assert start >= free_from and end == max(due, start) and note["late_frames"] == end - due
        free_from = end

        assert min(ahead[:end]) > length_of(route) - rounding, f"it passes {name} before its time"
        assert ahead[start] < length_of(route) + rounding, f"{name} is reached from afar"
        assert all(abs(rope[1] - route[0]) < rounding for rope in ropes[start:end]), f"it's not held at {name}"
        assert "exhaling" not in moods[start : end + 18] and "stuck" not in moods[start : end + 36]
        own_moods |= {number: name for number in range(start, end) if name in named}

    assert own_moods == {number: mood for number, mood in enumerate(moods) if mood not in MOODS}


def check_creeps(scene, ropes, radius, notes):
    """A stretch takes at least its creep, at an even speed that only rock and a taut rope may lower."""
    ahead = [length_of(rope[1:]) for rope in ropes]
    route, rounding, set_off = ropes[0][1:], 0.0004 * radius, 0
    for stop, note in zip(scene.get("stops", []), notes["stops"]):
        name, creep = stop["name"], math.floor(stop.get("creep", 0) * 24 + 0.5)
        before, route = route, route_from(route, complex(*stop["at"]), radius)
        length = length_of(before) - length_of(route)
        end = note["at"]["frame"] if note["at"] else len(ropes) - 1

        # A short way to the route's start isn't a length.
        has_length = length > rounding and ahead[0] - length_of(route) > 0.025 * radius
        assert end - set_off >= creep or not (has_length and note["at"]), f"it hurries to {name}"

        # The usual speed is 0.05 radii a frame, less a little at turns.
        if has_length and length < 0.04 * radius * (creep - 2):
            for number in range(set_off, end):
                # The hand's last step runs on past a stop that doesn't wait, into the next stretch.
                shortfall = length / creep - (ahead[number] - max(ahead[number + 1], length_of(route)))
                is_held = scene["walls"] and abs(ropes[number + 1][1] - ropes[number][0]) > 0.3 * radius
                assert shortfall > -rounding, f"the pull is too fast after frame {number}"
                assert shortfall < rounding or is_held, f"the pull is too slow after frame {number}"
            assert scene["walls"] or end - set_off == creep, f"it's late for {name} in the open"

        if not note["at"]:
            return
        set_off = max(end, departure(note) - 1)


def check_ending(frames, outlines, ropes, radius, notes):
    """The notes say if it ends in shape. An arrival plays for 60 frames, and for more only to get there."""
    in_shape = [
        all(abs((now - rope[0]) - (first - ropes[0][0])) <= 0.15 * radius for first, now in zip(outlines[0], outline))
        for outline, rope in zip(outlines, ropes)
    ]
    assert notes["in_shape"] is in_shape[-1], "the notes are wrong about its last shape"
    if notes["ending"] == "stuck":
        return

    # It arrives once the hand has no route left, and any breath or wait is over.
    last_stop = max(map(departure, notes["stops"]), default=0)
    is_free = lambda at: at == last_stop or mood_of(frames[at - 1]) in ["happy", "straining"]
    arrival = next(at for at in range(max(last_stop, 1), len(frames)) if len(ropes[at]) == 2 and is_free(at))
    added = in_shape[arrival + 61 :]
    assert arrival + 61 <= len(frames) and len(added) <= 240
    if added:
        assert not in_shape[arrival + 60], "it plays on, though it was in shape"
        settled = [end for end in range(24, len(added) + 1) if all(added[end - 24 : end])]
        assert settled == [len(added)], f"it plays on for {len(added)} frames, and has settled after {settled}"


def check_printed(printed, notes):
    """Each line has the same numbers as its note."""
    place = lambda at: [at["x"], at["y"], at["route_percent"]]
    expected = [
        [count, breath["at"]["frame"], *place(breath["at"]), breath["bulk_before"], breath["bulk_after"]]
        for count, breath in enumerate(notes["breaths"], 1)
    ]
    expected.append([*place(notes["last"]), len(notes["breaths"]), notes["frames"]])
    lines = printed.splitlines()
    assert [numbers_in(line) for line in lines if not line.startswith("stop ")] == expected
    assert [line for line in lines if line.startswith("stop ")] == list(map(line_for, notes["stops"]))

    order = [int(found[1]) if (found := re.search(r" in frame (\d+)", line)) else math.inf for line in lines]
    assert order == sorted(order)
    last = lines[-1]
    is_warned = notes["ending"] == "arrived" and not notes["in_shape"]
    assert last.startswith(notes["ending"])
    assert last.endswith(" frames, still out of shape" if is_warned else " frames")


def line_for(stop):
    if not stop["at"]:
        return f"stop {stop['name']} not reached"

    frames = lambda count: "1 frame" if count == 1 else f"{count} frames"
    timing = f"{frames(stop['late_frames'])} late" if stop["late_frames"] else f"waits {frames(stop['wait_frames'])}"
    place = "in frame {frame} at ({x}, {y}), {route_percent}% of the way".format(**stop["at"])
    return f"stop {stop['name']} {place}: {timing}"


def check_preview(preview, frames):
    """From n/24 seconds to (n+1)/24, it shows all that frame n does, in the same order, and nothing else."""
    contents = lambda part: [(inner.tag, inner.attrib) for inner in part.iter()]
    shown = [[] for _ in frames]
    for part in preview:
        if part.find("{*}animate") is None:
            drawings, numbers = [part], range(len(frames))
        else:
            timing, *drawings = part
            numbers = [turn_of(timing.attrib, len(frames))]
            assert part.attrib == {"display": "inline" if numbers == [0] else "none"}

        drawn = [contents(drawing) for drawing in drawings]
        for number in numbers:
            shown[number] += drawn

    for number, frame in enumerate(frames):
        assert preview.attrib == frame.attrib
        assert shown[number] == [contents(part) for part in frame], f"the preview differs in frame {number}"


def turn_of(timing, count):
    """The one frame during which this animation shows its group. Times are saved to a millisecond."""
    seconds = float(timing["dur"].removesuffix("s"))
    zero, start, end = (float(share) * seconds for share in timing["keyTimes"].split(";"))
    number = round(start * 24)
    assert zero == 0 and abs(seconds - count / 24) < 0.001
    assert abs(start - number / 24) < 0.001 and abs(end - (number + 1) / 24) < 0.001
    how = {name: value for name, value in timing.items() if name not in ["dur", "keyTimes"]}
    assert how == {
        "attributeName": "display",
        "values": "none;inline;none",
        "calcMode": "discrete",
        "repeatCount": "indefinite",
    }
    return number


def check_stalls(ropes, radius, notes):
    """Each rope runs from the body's center to the hand that pulls it, and then along the route."""
    for breath in notes["breaths"]:
        start = breath["at"]["frame"]
        assert start >= 18 and all(rope[1:] == ropes[start][1:] for rope in ropes[start - 18 : start])
        moved = max(abs(rope[0] - ropes[start - 1][0]) for rope in ropes[start - 18 : start]) / radius
        afresh = max((departure(stop) for stop in reached_stops(notes) if stop["at"]["frame"] <= start), default=0)
        has_swung_long = start >= afresh + 120 and ropes[start - 120][1:] == ropes[start][1:]
        assert moved < 0.151 or has_swung_long, f"it exhales in frame {start}, having just moved {moved:.2f} radii"


def gap_between(outline, walls):
    pairs = [(one, other) for wall in walls for one, other in [(outline, wall), (wall, outline)]]
    return min(distance_to(side, point) for one, other in pairs for side in sides(one) for point in other)


def check_needed(frames, outlines, radius, notes):
    """It only begins a breath or looks stuck if it was against the rock in the frame before."""
    starts = [breath["at"]["frame"] for breath in notes["breaths"]]
    walls = lines_in(frames[0], "walls")
    for number, frame in enumerate(frames):
        if number in starts or mood_of(frame) == "stuck":
            gap = gap_between(outlines[number - 1], walls) / radius
            assert gap < 0.0302, f"it's {mood_of(frame)} in frame {number}, {gap:.2f} radii from the rock"


def check_held(outline, ropes, walls, radius):
    """A character that ends stuck is against the rock, and has strained there for four seconds."""
    for rope in ropes[-96:-1]:
        assert rope[1:] == ropes[-1][1:] and abs(rope[1] - rope[0]) > 0.3 * radius, "it's stuck on a slack rope"
    gap = gap_between(outline, walls)
    assert gap < 0.03 * radius, f"it's stuck {gap / radius:.2f} radii from the rock"


def check_center(meshes, ropes, radius):
    """The rope is tied to the body's center of mass, so its end shows whether the body is moving.

    Of that mass, 70% is spread over the drawn area, and the rest is shared evenly by the nodes.
    """
    areas = [area(triangle) for triangle in meshes[0]]
    nodes = {corner: (at, which) for at, triangle in enumerate(meshes[0]) for which, corner in enumerate(triangle)}
    for number, (triangles, rope) in enumerate(zip(meshes, ropes)):
        by_area = sum(size * mean(triangle) for size, triangle in zip(areas, triangles)) / sum(areas)
        by_node = mean([triangles[at][which] for at, which in nodes.values()])
        assert abs(0.7 * by_area + 0.3 * by_node - rope[0]) < 0.002 * radius, f"the rope is loose in frame {number}"


def features_as_drawn(scene, radius):
    """The points of each feature, from the first frame of a short film that shows them all."""
    features = [{**feature, "when": MOODS} for feature in scene["features"]]
    start = complex(*scene["mouth"])
    short = {"features": features, "walls": [], "route": path_through([start, start]), "stops": []}
    _, frames = animate({**scene, **short}, 100)
    drawn = [sum(lines_of(path), []) for path in frames[0].find("*[@class='face']")]
    assert len(drawn) == len(features)
    for feature, points in zip(features, drawn):
        if "ellipse" in feature:
            x, y, x_radius, _ = feature["ellipse"]
            first = complex(x + x_radius, y)
        else:
            first = complex(*numbers_in(feature["path"])[:2])
        assert abs(points[0] - first) < 0.0001 * radius, "a feature isn't where it was drawn"

    return drawn


def homes_of(points, triangles, radius):
    """For each point, the triangles that hold it or tie for nearest, with its hold on each."""
    discs = [(mean(corners), max(abs(corner - mean(corners)) for corner in corners)) for corners in triangles]
    tie = 0.0003 * radius
    for point in points:
        reach = min(abs(middle - point) for middle, _ in discs) + tie
        near = []
        for at, (middle, size) in enumerate(discs):
            if abs(middle - point) - size <= reach:
                on_sides = [nearest_on(side, point) for side in sides(triangles[at])]
                is_inside = min(weights(triangles[at], point)) >= 0
                nearest = point if is_inside else min(on_sides, key=lambda spot: abs(spot - point))
                near.append((abs(nearest - point), at, nearest))

        least = min(gap for gap, _, _ in near)
        yield [
            (at, weights(triangles[at], foot), point - foot)
            for gap, at, nearest in near
            if gap <= least + tie
            for foot in feet_on(triangles[at], point, nearest, radius)
        ]


def feet_on(corners, point, nearest, radius):
    """A point stretches with its triangle, unless that's narrow. Then it stands on a strut at the nearest spot."""
    width = 2 * area(corners) / max(abs(b - a) for a, b in sides(corners)) / radius
    return [point] * (width > 0.0298) + [nearest] * (width < 0.0302)  # Rounding may hide which it is.


def turning(drawn, corners):
    """The rotation that best takes a triangle's first two edges from how they were drawn to how they are."""
    turn = sum((now - corners[0]) * (then - drawn[0]).conjugate() for then, now in zip(drawn, corners))
    return turn / abs(turn)


def check_face(scene, frames, meshes, radius):
    """Each point has one triangle that accounts for its place in every frame that shows it."""
    features = scene.get("features", [])
    drawn = features_as_drawn(scene, radius) if features else []
    homes = [list(homes_of(points, meshes[0], radius)) for points in drawn]

    def is_carried(point, triangles, home, shares, strut):
        # Rounding is magnified for a point that's far outside a small triangle.
        rounding = max(0.003, 0.0003 * sum(map(abs, shares))) * radius
        foot = sum(share * corner for share, corner in zip(shares, triangles[home]))
        return abs(point - foot - strut * turning(meshes[0][home], triangles[home])) < rounding

    for number, (frame, triangles) in enumerate(zip(frames, meshes)):
        shown = [at for at, feature in enumerate(features) if "when" not in feature or mood_of(frame) in feature["when"]]
        for at, path in zip(shown, frame.find("*[@class='face']"), strict=True):
            assert all(path.get(paint) == features[at].get(paint, "none") for paint in ["fill", "stroke"])
            for point, choices in zip(sum(lines_of(path), []), homes[at], strict=True):
                choices[:] = [hold for hold in choices if is_carried(point, triangles, *hold)]
                assert choices, f"features[{at}] slips in frame {number}"


def encloses(border, point):
    """Whether the border winds around the point an odd number of times."""
    return round(sum(cmath.phase((b - point) / (a - point)) for a, b in border) / math.tau) % 2 == 1


def check_wall(outlines, lines):
    faces = [face for line in lines for face in sides(line)]
    for number, outline in enumerate(outlines):
        assert not encloses(faces, outline[0]), f"it's inside rock in frame {number}"
        assert not any(encloses(sides(outline), line[0]) for line in lines), f"it holds rock in frame {number}"
        center = mean(outline)
        reach = max(abs(point - center) for point in outline)
        for c, d in faces:
            if abs(c - center) <= reach + abs(d - c):
                assert not any(crosses(a, b, c, d) for a, b in sides(outline)), f"rock in frame {number}"


def main():
    caver = json.loads((EXAMPLES / "caver.json").read_text())

    # A feather and a bag that stick out of the body, one of them only in some moods.
    caver["features"] += [
        {"path": "M140 195Q150 170 170 168", "stroke": "red"},
        {"ellipse": [62, 310, 14, 16], "fill": "brown", "when": ["straining", "exhaling", "stuck"]},
    ]
    notes = check(caver, 60)
    assert notes["ending"] == "arrived" and len(notes["breaths"]) > 0
    assert all(700 < breath["at"]["x"] < 885 for breath in notes["breaths"])  # at the second gap

    notes = check(caver, 85)
    assert notes["ending"] == "stuck" and notes["breaths"][-1]["bulk_after"] == 85
    assert 700 < notes["last"]["x"] < 885

    check(json.loads((EXAMPLES / "narrated_caver.json").read_text()), 60)


if __name__ == "__main__":
    main()
