"""The rule that the notes, the printed lines and the preview describe the frames."""
import math
import re

from .film import lines_in, numbers_in, reached_stops


def check_notes(film):
    limit, notes, frames = film.limit, film.notes, film.frames
    moods, ropes, ahead, radius = film.moods, film.ropes, film.ahead, film.radius
    exhaling = [number for number, mood in enumerate(moods) if mood == "exhaling"]
    assert exhaling == [start + age for start in film.breath_starts for age in range(20)]
    assert all(lines_in(frames[start], "exhaling") for start in film.breath_starts), "a breath has no puff"
    assert notes["min_bulk"] == limit and notes["last"]["frame"] == len(frames) - 1

    for place in [note["at"] for note in notes["breaths"] + reached_stops(notes)] + [notes["last"]]:
        number = place["frame"]
        error = abs(complex(place["x"], place["y"]) - ropes[number][0])
        assert error < min(0.008, 0.001 * radius) + 0.0001 * radius, f"a note is {error / radius:.3f} radii out"
        assert abs(place["route_percent"] + 0.5 - 100 * (1 - ahead[number] / ahead[0])) < 1.5


def check_printed(film):
    """Each line has the same numbers as its note."""
    printed, notes = film.printed, film.notes
    place = lambda at: [at["x"], at["y"], at["route_percent"]]
    expected = [
        [count, breath["at"]["frame"], *place(breath["at"]), breath["bulk_before"], breath["bulk_after"]]
        for count, breath in enumerate(notes["breaths"], 1)
    ]
    expected.append([*place(notes["last"]), len(notes["breaths"]), notes["frames"]])
    lines = printed.splitlines()
    assert [numbers_in(line) for line in lines if not line.startswith("stop ")] == expected
    assert [line for line in lines if line.startswith("stop ")] == list(map(line_for, notes["stops"]))

    order = [int(found[1]) if (found := re.search(r" in frame (\d+)", line)) else math.inf for line in lines]
    assert order == sorted(order)
    last = lines[-1]
    is_warned = notes["ending"] == "arrived" and not notes["in_shape"]
    assert last.startswith(notes["ending"])
    assert last.endswith(" frames, still out of shape" if is_warned else " frames")


def line_for(stop):
    if not stop["at"]:
        return f"stop {stop['name']} not reached"

    frames = lambda count: "1 frame" if count == 1 else f"{count} frames"
    timing = f"{frames(stop['late_frames'])} late" if stop["late_frames"] else f"waits {frames(stop['wait_frames'])}"
    place = "in frame {frame} at ({x}, {y}), {route_percent}% of the way".format(**stop["at"])
    return f"stop {stop['name']} {place}: {timing}"


def check_preview(film):
    """From n/24 seconds to (n+1)/24, it shows all that frame n does, in the same order, and nothing else."""
    preview, frames = film.preview, film.frames
    contents = lambda part: [(inner.tag, inner.attrib) for inner in part.iter()]
    shown = [[] for _ in frames]
    for part in preview:
        if part.find("{*}animate") is None:
            drawings, numbers = [part], range(len(frames))
        else:
            timing, *drawings = part
            numbers = [turn_of(timing.attrib, len(frames))]
            assert part.attrib == {"display": "inline" if numbers == [0] else "none"}

        drawn = [contents(drawing) for drawing in drawings]
        for number in numbers:
            shown[number] += drawn

    for number, frame in enumerate(frames):
        assert preview.attrib == frame.attrib
        assert shown[number] == [contents(part) for part in frame], f"the preview differs in frame {number}"


def turn_of(timing, count):
    """The one frame during which this animation shows its group. Times are saved to a millisecond."""
    seconds = float(timing["dur"].removesuffix("s"))
    zero, start, end = (float(share) * seconds for share in timing["keyTimes"].split(";"))
    number = round(start * 24)
    assert zero == 0 and abs(seconds - count / 24) < 0.001
    assert abs(start - number / 24) < 0.001 and abs(end - (number + 1) / 24) < 0.001
    how = {name: value for name, value in timing.items() if name not in ["dur", "keyTimes"]}
    assert how == {
        "attributeName": "display",
        "values": "none;inline;none",
        "calcMode": "discrete",
        "repeatCount": "indefinite",
    }
    return number
