"""The rule that every point of the face rides one triangle."""
from .film import animate, lines_of, numbers_in
from .geometry import area, mean, nearest_on, sides, weights
from .report_rules import check_preview, check_printed
from .scenes import MOODS, path_through


def check_face(film):
    """Each point has one triangle that accounts for its place in every frame that shows it."""
    scene, frames, meshes, radius = film.scene, film.frames, film.meshes, film.radius
    features = scene.get("features", [])
    drawn = features_as_drawn(scene, radius) if features else []
    homes = [list(homes_of(points, meshes[0], radius)) for points in drawn]

    def is_carried(point, triangles, home, shares, strut):
        # Rounding is magnified for a point that's far outside a small triangle.
        rounding = max(0.003, 0.0003 * sum(map(abs, shares))) * radius
        foot = sum(share * corner for share, corner in zip(shares, triangles[home]))
        return abs(point - foot - strut * turning(meshes[0][home], triangles[home])) < rounding

    for number, (frame, mood, triangles) in enumerate(zip(frames, film.moods, meshes)):
        shown = [at for at, feature in enumerate(features) if "when" not in feature or mood in feature["when"]]
        for at, path in zip(shown, frame.find("*[@class='face']"), strict=True):
            assert all(path.get(paint) == features[at].get(paint, "none") for paint in ["fill", "stroke"])
            for point, choices in zip(sum(lines_of(path), []), homes[at], strict=True):
                choices[:] = [hold for hold in choices if is_carried(point, triangles, *hold)]
                assert choices, f"features[{at}] slips in frame {number}"


def features_as_drawn(scene, radius):
    """The points of each feature, from the first frame of a short film that shows them all."""
    features = [{**feature, "when": MOODS} for feature in scene["features"]]
    start = complex(*scene["mouth"])
    short = {"features": features, "walls": [], "route": path_through([start, start]), "stops": []}
    film = animate({**scene, **short}, 100)
    check_preview(film)
    check_printed(film)
    drawn = [sum(lines_of(path), []) for path in film.frames[0].find("*[@class='face']")]
    assert len(drawn) == len(features)
    for feature, points in zip(features, drawn):
        if "ellipse" in feature:
            x, y, x_radius, _ = feature["ellipse"]
            first = complex(x + x_radius, y)
        else:
            first = complex(*numbers_in(feature["path"])[:2])
        assert abs(points[0] - first) < 0.0001 * radius, "a feature isn't where it was drawn"

    return drawn


def homes_of(points, triangles, radius):
    """For each point, the triangles that hold it or tie for nearest, with its hold on each."""
    discs = [(mean(corners), max(abs(corner - mean(corners)) for corner in corners)) for corners in triangles]
    tie = 0.0003 * radius
    for point in points:
        reach = min(abs(middle - point) for middle, _ in discs) + tie
        near = []
        for at, (middle, size) in enumerate(discs):
            if abs(middle - point) - size <= reach:
                on_sides = [nearest_on(side, point) for side in sides(triangles[at])]
                is_inside = min(weights(triangles[at], point)) >= 0
                nearest = point if is_inside else min(on_sides, key=lambda spot: abs(spot - point))
                near.append((abs(nearest - point), at, nearest))

        least = min(gap for gap, _, _ in near)
        yield [
            (at, weights(triangles[at], foot), point - foot)
            for gap, at, nearest in near
            if gap <= least + tie
            for foot in feet_on(triangles[at], point, nearest, radius)
        ]


def feet_on(corners, point, nearest, radius):
    """A point stretches with its triangle, unless that's narrow. Then it stands on a strut at the nearest spot."""
    width = 2 * area(corners) / max(abs(b - a) for a, b in sides(corners)) / radius
    return [point] * (width > 0.0298) + [nearest] * (width < 0.0302)  # Rounding may hide which it is.


def turning(drawn, corners):
    """The rotation that best takes a triangle's first two edges from how they were drawn to how they are."""
    turn = sum((now - corners[0]) * (then - drawn[0]).conjugate() for then, now in zip(drawn, corners))
    return turn / abs(turn)
