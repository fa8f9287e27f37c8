"""Scenes and walls that several scripts use."""
MOODS = ["happy", "straining", "exhaling", "stuck"]


def path_through(points):
    return "M" + " ".join(f"{point.real!r},{point.imag!r}" for point in points)


def shape_through(corners):
    return {"path": path_through(corners) + "Z"}


def ball_scene(**changes):
    """A ball 100 across, which starts at (100, 200) and goes 400 to the right with no rock."""
    return {
        "width": 600,
        "height": 400,
        "body": {"ellipse": [100, 200, 50, 50]},
        "mouth": [100, 215],
        "walls": [],
        "route": "M100 200H500",
        **changes,
    }


def origin_scene(**changes):
    """The same ball, drawn around (0, 0)."""
    return ball_scene(body={"ellipse": [0, 0, 50, 50]}, mouth=[0, 0], route="M0 0H400") | changes


def funnel(depth):
    """Curved walls, with a gap of 400 less `depth` between them at (280, 200)."""
    return [{"path": f"M180 0Q280 {depth} 380 0Z"}, {"path": f"M180 400Q280 {400 - depth} 380 400Z"}]


def slit(width, x=250, thickness=20, middle=200, reach=200):
    """Square walls that begin at `x`, and reach this far to either side of y = `middle`."""
    return [
        {"path": f"M{x} {middle + side * reach}h{thickness}V{middle + side * width / 2}H{x}Z"} for side in [-1, 1]
    ]


def mirrored(corners):
    """A wall with these corners, and its reflection across y = 0."""
    return [shape_through(corners), shape_through(corner.conjugate() for corner in corners)]
