// Attaches the points of the face to the mesh, so that they stretch along with the body.
import ./geometry { Point, distance, point, turn }
import ./mesh { Mesh, Triangle }
import ./path_data { Line }

// In radii. A hat may stick out this far, and follows the triangle that's nearest to it.
const most_overhang = 0.5

// In radii. Lines are cut into pieces this short, so that a straight one can bend.
const longest_piece = 0.1

// In radii. A point that stretched with a narrower triangle from outside it would magnify its least
// change, and fly off. It's held out on a strut instead.
const least_width = 0.03

// A place in one triangle, as the fractions of its first two edges that lead there from its first
// corner, and a strut from there, which for most has no length. Nothing changes a pin once it's
// made.
pub type Pin { triangle: Triangle, along_first: F64, along_second: F64, strut: Strut }

// An offset that turns with a triangle, but keeps its length. Each of the first two edges has a say
// in its direction, through a complex number that turns the edge as it was drawn to point that way.
data Strut { length: F64, turns: [Point; 2] }

fn Strut.new(offset: Point, first: Point, second: Point) -> Strut {
  Strut {
    length: offset.length(),
    turns: [offset.rotate(point(first.x, -first.y)), offset.rotate(point(second.x, -second.y))],
  }
}

fn Strut.offset(self, first: Point, second: Point) -> Point {
  (first.rotate(@turns[0]) + second.rotate(@turns[1])).normalize_or_zero() * @length
}

pub data PinnedLine { pins: List<Pin>, is_closed: Bool }

pub data OffTheBody { spot: Point }

// Whether the spot is this pin's place in its own triangle, in this pose.
pub spec fn Pin.is_at(self, spot: Point, pose: [Point]) -> Bool {
  [a, b, c] = @triangle
  max(a, max(b, c)) < pose.size
    and identical(
      spot,
      pose[a]
        + (pose[b] - pose[a]) * @along_first
        + (pose[c] - pose[a]) * @along_second
        + @strut.offset(pose[b] - pose[a], pose[c] - pose[a]),
    )
}

pub spec fn Pin.is_on(self, body: Mesh) -> Bool { body.triangles.has(@triangle) }

pub spec fn PinnedLine.is_on(self, body: Mesh) -> Bool {
  every pinned in @pins { pinned.is_on(body) }
}

pub fn Pin.position(self, pose: [Point]) -> Point {
  claim @is_at(result, pose)

  [a, b, c] = @triangle
  (first, second) = (pose[b] - pose[a], pose[c] - pose[a])
  pose[a] + first * @along_first + second * @along_second + @strut.offset(first, second)
}

// A pin goes where its own triangle takes it, whatever the rest of the body does.
pub proof fn follows_only_its_triangle(pin: Pin, pose: [Point], other_pose: [Point]) {
  require every corner in pin.triangle {
    corner < pose.size and corner < other_pose.size and identical(pose[corner], other_pose[corner])
  }

  claim identical(pin.position(pose), pin.position(other_pose))
}

pub fn pin(body: Mesh, spot: Point) -> Pin {
  claim if succeeds { result.is_on(body) }

  triangle = body.triangles.min_by(candidate => distance(nearest_in(body, candidate, spot), spot))
    else panic("a mesh has triangles")
  nearest = nearest_in(body, triangle, spot)
  if distance(nearest, spot) > most_overhang * body.radius() { fail OffTheBody { spot } }

  [a, b, c] = corners(body, triangle)
  whole = turn(a, b, c)
  width = whole / max(distance(a, b), max(distance(b, c), distance(c, a)))
  foot = if width < least_width * body.radius() { nearest } else { spot }
  Pin {
    triangle,
    along_first: turn(a, foot, c) / whole,
    along_second: turn(a, b, foot) / whole,
    strut: Strut(spot - foot, b - a, c - a),
  }
}

pub fn pin_line(body: Mesh, line: Line) -> PinnedLine {
  claim if succeeds { result.is_on(body) }

  // A stray point is refused first, since the line to it could be cut into any number of pieces.
  for spot in line.points { _ = pin(body, spot) }

  points = geometry.subdivided(line.points, longest_piece * body.radius())
  PinnedLine { pins: points.map(spot => pin(body, spot)), is_closed: line.is_closed }
}

fn corners(body: Mesh, triangle: Triangle) -> [Point; 3] {
  [body.nodes[triangle[0]], body.nodes[triangle[1]], body.nodes[triangle[2]]]
}

fn nearest_in(body: Mesh, triangle: Triangle, spot: Point) -> Point {
  points = corners(body, triangle)
  edges = [geometry.side(points, 0), geometry.side(points, 1), geometry.side(points, 2)]
  if edges.all(edge => turn(edge.from, edge.to, spot) >= 0.0) { return spot }
  edge = edges.min_by(side => side.distance_to(spot)) else panic("a triangle has sides")
  edge.at(edge.nearest_fraction(spot))
}
