"""The scripts' own geometry, which shares nothing with the program's. A point is a complex number."""
import cmath
import math


def cross(a, b):
    return (a.conjugate() * b).imag


def sides(polygon):
    return list(zip(polygon, polygon[1:] + polygon[:1]))


def area(polygon):
    return sum(cross(a, b) for a, b in sides(polygon)) / 2


def mean(points):
    return sum(points) / len(points)


def length_of(line):
    return sum(abs(b - a) for a, b in zip(line, line[1:]))


def crosses(a, b, c, d):
    return cross(b - a, c - a) * cross(b - a, d - a) < 0 and cross(d - c, a - c) * cross(d - c, b - c) < 0


def nearest_on(side, point):
    a, b = side
    along = 0 if a == b else min(max(((point - a) / (b - a)).real, 0), 1)
    return a + (b - a) * along


def distance_to(side, point):
    return abs(nearest_on(side, point) - point)


def gap_between(outline, walls):
    pairs = [(one, other) for wall in walls for one, other in [(outline, wall), (wall, outline)]]
    return min(distance_to(side, point) for one, other in pairs for side in sides(one) for point in other)


def encloses(border, point):
    """Whether the border winds around the point an odd number of times."""
    return round(sum(cmath.phase((b - point) / (a - point)) for a, b in border) / math.tau) % 2 == 1


def weights(triangle, point):
    a, b, c = (corner - point for corner in triangle)
    return [part / (2 * area(triangle)) for part in (cross(b, c), cross(c, a), cross(a, b))]


def radius_of(polygon):
    return math.sqrt(abs(area(polygon)) / math.pi)
