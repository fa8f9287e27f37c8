"""Scenes and walls that several scripts use."""
MOODS = ["happy", "straining", "exhaling", "stuck"]


def path_through(points):
    return "M" + " ".join(f"{point.real!r},{point.imag!r}" for point in points)
