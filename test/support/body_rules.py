"""The rules for the body's outline and its bulk."""
import itertools

from .film import lines_of
from .geometry import area, crosses, encloses, mean, sides


def check_uncrossed(film):
    for number, outline in enumerate(film.outlines):
        assert len(set(outline)) == len(outline), f"it touches itself in frame {number}"
        passing = []  # the sides that reach as far right as this one begins
        for a, b in sorted(sides(outline), key=lambda side: min(side[0].real, side[1].real)):
            passing = [(c, d) for c, d in passing if max(c.real, d.real) >= min(a.real, b.real)]
            assert not any(crosses(a, b, c, d) for c, d in passing), f"it crosses itself in frame {number}"
            passing.append((a, b))


def check_walls(film):
    for wall in film.frames[0].find("*[@class='walls']"):
        check_wall(film.outlines, lines_of(wall))


def check_wall(outlines, lines):
    faces = [face for line in lines for face in sides(line)]
    for number, outline in enumerate(outlines):
        assert not encloses(faces, outline[0]), f"it's inside rock in frame {number}"
        assert not any(encloses(sides(outline), line[0]) for line in lines), f"it holds rock in frame {number}"
        center = mean(outline)
        reach = max(abs(point - center) for point in outline)
        for c, d in faces:
            if abs(c - center) <= reach + abs(d - c):
                assert not any(crosses(a, b, c, d) for a, b in sides(outline)), f"rock in frame {number}"


def check_bulk(film):
    """The outlines are uncrossed, so `area` counts each spot that they cover once."""
    limit, notes, outlines = film.limit, film.notes, film.outlines
    bulks = [100 * (area(outline) / area(outlines[0])) for outline in outlines]
    assert min(bulks) >= limit, f"it shrinks to {min(bulks)}%"

    fullest = 100  # since the last breath
    for number, bulk in enumerate(bulks):
        is_exhaling = any(start <= number < start + 10 for start in film.breath_starts)
        assert is_exhaling or bulk > fullest - 0.5, f"it loses bulk in frame {number}"
        fullest = bulk if is_exhaling else max(fullest, bulk)

    for start, breath in zip(film.breath_starts, notes["breaths"]):
        assert abs(bulks[start - 1] - breath["bulk_before"]) < 0.5
        assert abs(bulks[start + 10] - breath["bulk_after"]) < 0.5


def check_thin_parts(film):
    """Each side of a part that's under a sixth of a radius wide stretches by about half at most."""
    outlines, radius = film.outlines, film.radius
    drawn = sides(outlines[0])

    def is_thin(at):
        a, b = drawn[at]
        middle, across = (a + b) / 2, (b - a) / abs(b - a) * 1j * radius / 6
        return any(crosses(middle, middle + across, c, d) for c, d in drawn[:at] + drawn[at + 1 :])

    length = lambda outline, run: sum(abs(outline[(at + 1) % len(outline)] - outline[at]) for at in run)
    runs = [list(run) for thin, run in itertools.groupby(range(len(drawn)), is_thin) if thin]
    for run in runs:
        if length(outlines[0], run) > 0.4 * radius:  # A corner isn't a part.
            stretch = max(length(outline, run) for outline in outlines) / length(outlines[0], run)
            assert stretch < 1.65, f"a thin part is {stretch:.2f} times its length"


def check_center(film):
    """The rope is tied to the body's center of mass, so its end shows whether the body is moving.

    Of that mass, 70% is spread over the drawn area, and the rest is shared evenly by the nodes.
    """
    meshes, ropes, radius = film.meshes, film.ropes, film.radius
    areas = [area(triangle) for triangle in meshes[0]]
    nodes = {corner: (at, which) for at, triangle in enumerate(meshes[0]) for which, corner in enumerate(triangle)}
    for number, (triangles, rope) in enumerate(zip(meshes, ropes)):
        by_area = sum(size * mean(triangle) for size, triangle in zip(areas, triangles)) / sum(areas)
        by_node = mean([triangles[at][which] for at, which in nodes.values()])
        assert abs(0.7 * by_area + 0.3 * by_node - rope[0]) < 0.002 * radius, f"the rope is loose in frame {number}"
