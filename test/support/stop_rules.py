"""The rules for stops and creeps."""
import math

from .film import departure
from .geometry import length_of, nearest_on
from .scenes import MOODS


def route_from(route, at, radius):
    """The rest of a route, from the earliest of its points that are nearest to `at`."""
    spots = [nearest_on(leg, at) for leg in zip(route, route[1:])]
    least = min(abs(spot - at) for spot in spots)
    leg = next(leg for leg, spot in enumerate(spots) if abs(spot - at) <= least + 1e-6 * radius)
    return [spots[leg]] + route[leg + 1 :]


def check_stops(film):
    """The hand gets to each stop's place in turn, and stays there for just the wait that's noted."""
    scene, notes, moods = film.scene, film.notes, film.moods
    ropes, ahead, radius = film.ropes, film.ahead, film.radius
    named = {name for feature in scene.get("features", []) for name in feature.get("when", [])}
    route, rounding, free_from, own_moods = ropes[0][1:], 0.001 * radius, 1, {}
    for stop, note in zip(scene.get("stops", []), notes["stops"], strict=True):
        name = stop["name"]
        assert note["name"] == name
        route = route_from(route, complex(*stop["at"]), radius)
        if not note["at"]:
            assert note["wait_frames"] == note["late_frames"] == 0 and notes["ending"] == "stuck"
            assert min(ahead) > length_of(route) - rounding, f"it passes {name} without reaching it"
            free_from = math.inf
            continue

        start, end = note["at"]["frame"], departure(note)
        due = math.floor(stop.get("wait", stop.get("until")) * 24 + 0.5) + (start if "wait" in stop else 0)
        assert start >= free_from and end == max(due, start) and note["late_frames"] == end - due
        free_from = end

        assert min(ahead[:end]) > length_of(route) - rounding, f"it passes {name} before its time"
        assert ahead[start] < length_of(route) + rounding, f"{name} is reached from afar"
        assert all(abs(rope[1] - route[0]) < rounding for rope in ropes[start:end]), f"it's not held at {name}"
        assert "exhaling" not in moods[start : end + 18] and "stuck" not in moods[start : end + 36]
        own_moods |= {number: name for number in range(start, end) if name in named}

    assert own_moods == {number: mood for number, mood in enumerate(moods) if mood not in MOODS}


def check_creeps(film):
    """A stretch takes at least its creep, at an even speed that only rock and a taut rope may lower."""
    scene, notes, ropes, ahead, radius = film.scene, film.notes, film.ropes, film.ahead, film.radius
    route, rounding, set_off = ropes[0][1:], 0.0004 * radius, 0
    for stop, note in zip(scene.get("stops", []), notes["stops"]):
        name, creep = stop["name"], math.floor(stop.get("creep", 0) * 24 + 0.5)
        before, route = route, route_from(route, complex(*stop["at"]), radius)
        length = length_of(before) - length_of(route)
        end = note["at"]["frame"] if note["at"] else len(ropes) - 1

        # A short way to the route's start isn't a length.
        has_length = length > rounding and ahead[0] - length_of(route) > 0.025 * radius
        assert end - set_off >= creep or not (has_length and note["at"]), f"it hurries to {name}"

        # The usual speed is 0.05 radii a frame, less a little at turns.
        if has_length and length < 0.04 * radius * (creep - 2):
            for number in range(set_off, end):
                # The hand's last step runs on past a stop that doesn't wait, into the next stretch.
                shortfall = length / creep - (ahead[number] - max(ahead[number + 1], length_of(route)))
                is_held = scene["walls"] and abs(ropes[number + 1][1] - ropes[number][0]) > 0.3 * radius
                assert shortfall > -rounding, f"the pull is too fast after frame {number}"
                assert shortfall < rounding or is_held, f"the pull is too slow after frame {number}"
            assert scene["walls"] or end - set_off == creep, f"it's late for {name} with no rock"

        if not note["at"]:
            return
        set_off = max(end, departure(note) - 1)
