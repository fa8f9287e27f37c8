"""The rules for when the character breathes out, and how its film ends."""
from .film import departure, reached_stops
from .geometry import gap_between


def check_stalls(film):
    """Before each breath the hand has stood still, and the body has come to rest or swung for long enough."""
    notes, ropes, radius = film.notes, film.ropes, film.radius
    for breath in notes["breaths"]:
        start = breath["at"]["frame"]
        assert start >= 18 and all(rope[1:] == ropes[start][1:] for rope in ropes[start - 18 : start])
        moved = max(abs(rope[0] - ropes[start - 1][0]) for rope in ropes[start - 18 : start]) / radius
        afresh = max((departure(stop) for stop in reached_stops(notes) if stop["at"]["frame"] <= start), default=0)
        has_swung_long = start >= afresh + 120 and ropes[start - 120][1:] == ropes[start][1:]
        assert moved < 0.151 or has_swung_long, f"it exhales in frame {start}, having just moved {moved:.2f} radii"


def check_needed(film):
    """It only begins a breath or looks stuck if it was near rock in the frame before."""
    moods, outlines, walls, radius = film.moods, film.outlines, film.walls, film.radius
    for number, mood in enumerate(moods):
        if number in film.breath_starts or mood == "stuck":
            gap = gap_between(outlines[number - 1], walls) / radius
            assert gap < 0.0302, f"it's {mood} in frame {number}, {gap:.2f} radii from the rock"


def check_ending(film):
    """The notes say if it ends in shape. An arrival plays for 60 frames, and for more only to get there."""
    notes, frames, outlines, ropes, radius = film.notes, film.frames, film.outlines, film.ropes, film.radius
    in_shape = [
        all(abs((now - rope[0]) - (first - ropes[0][0])) <= 0.15 * radius for first, now in zip(outlines[0], outline))
        for outline, rope in zip(outlines, ropes)
    ]
    assert notes["in_shape"] is in_shape[-1], "the notes are wrong about its last shape"
    if notes["ending"] == "stuck":
        return

    # It arrives once the hand has no route left, and any breath or wait is over.
    last_stop = max(map(departure, notes["stops"]), default=0)
    is_free = lambda at: at == last_stop or film.moods[at - 1] in ["happy", "straining"]
    arrival = next(at for at in range(max(last_stop, 1), len(frames)) if len(ropes[at]) == 2 and is_free(at))
    added = in_shape[arrival + 61 :]
    assert arrival + 61 <= len(frames) and len(added) <= 240
    if added:
        assert not in_shape[arrival + 60], "it plays on, though it was in shape"
        settled = [end for end in range(24, len(added) + 1) if all(added[end - 24 : end])]
        assert settled == [len(added)], f"it plays on for {len(added)} frames, and has settled after {settled}"


def check_held(film):
    """A character that ends stuck is against the rock, and has strained there for four seconds."""
    ropes, walls, radius = film.ropes, film.walls, film.radius
    for rope in ropes[-96:-1]:
        assert rope[1:] == ropes[-1][1:] and abs(rope[1] - rope[0]) > 0.3 * radius, "it's stuck on a slack rope"
    gap = gap_between(film.outlines[-1], walls)
    assert gap < 0.03 * radius, f"it's stuck {gap / radius:.2f} radii from the rock"


def check_arrival(film, has_room):
    assert abs(film.ropes[-1][0] - film.ropes[0][-1]) < 1.2 * film.radius, "it's called arrived, far from the end"
    assert film.misshape(-1) < 0.06 or not has_room, f"it ends {film.misshape(-1):.2f} radii out of shape"
