// Attaches the points of the face to the mesh, so that they stretch along with the body.
import ./geometry { Point, turn }
import ./mesh { Mesh, Triangle }
import ./path_data { Line }

// In radii. A hat may stick out this far, and follows the triangle that's nearest to it.
const most_overhang = 0.5

// In radii. Lines are cut into pieces this short, so that a straight one can bend.
const longest_piece = 0.1

// A place in one triangle, as the fractions of its first two edges that lead there from its first
// corner. Nothing changes a pin once it's made.
pub type Pin { triangle: Triangle, along_first: F64, along_second: F64 }

pub data PinnedLine { pins: List<Pin>, is_closed: Bool }

pub data OffTheBody { spot: Point }

// Whether the spot is this pin's place in its own triangle, in this pose.
pub spec fn Pin.is_at(self, spot: Point, pose: [Point]) -> Bool {
  [a, b, c] = @triangle
  max(a, max(b, c)) < pose.size
    and identical(
      spot,
      pose[a] + (pose[b] - pose[a]) * @along_first + (pose[c] - pose[a]) * @along_second,
    )
}

pub spec fn Pin.is_on(self, body: Mesh) -> Bool { body.triangles.has(@triangle) }

pub spec fn PinnedLine.is_on(self, body: Mesh) -> Bool {
  every pinned in @pins { pinned.is_on(body) }
}

pub fn Pin.position(self, pose: [Point]) -> Point {
  claim @is_at(result, pose)

  [a, b, c] = @triangle
  pose[a] + (pose[b] - pose[a]) * @along_first + (pose[c] - pose[a]) * @along_second
}

// A pin goes where its own triangle takes it, whatever the rest of the body does.
pub proof fn follows_only_its_triangle(pin: Pin, pose: [Point], other_pose: [Point]) {
  require every corner in pin.triangle {
    corner < pose.size and corner < other_pose.size and identical(pose[corner], other_pose[corner])
  }

  claim identical(pin.position(pose), pin.position(other_pose))
}

pub fn pin(body: Mesh, spot: Point) -> Pin {
  claim if succeeds { result.is_on(body) }

  triangle = body.triangles.min_by(candidate => distance_to(body, candidate, spot))
    else panic("a mesh has triangles")
  if distance_to(body, triangle, spot) > most_overhang * body.radius() { fail OffTheBody { spot } }

  [a, b, c] = corners(body, triangle)
  whole = turn(a, b, c)
  Pin { triangle, along_first: turn(a, spot, c) / whole, along_second: turn(a, b, spot) / whole }
}

pub fn pin_line(body: Mesh, line: Line) -> PinnedLine {
  claim if succeeds { result.is_on(body) }

  // A stray point is refused first, since the line to it could be cut into any number of pieces.
  for spot in line.points { _ = pin(body, spot) }

  points = geometry.subdivided(line.points, longest_piece * body.radius())
  PinnedLine { pins: points.map(spot => pin(body, spot)), is_closed: line.is_closed }
}

fn corners(body: Mesh, triangle: Triangle) -> [Point; 3] {
  [body.nodes[triangle[0]], body.nodes[triangle[1]], body.nodes[triangle[2]]]
}

fn distance_to(body: Mesh, triangle: Triangle, spot: Point) -> F64 {
  points = corners(body, triangle)
  edges = [geometry.side(points, 0), geometry.side(points, 1), geometry.side(points, 2)]
  if edges.all(edge => turn(edge.from, edge.to, spot) >= 0.0) { return 0.0 }
  min(edges[0].distance_to(spot), min(edges[1].distance_to(spot), edges[2].distance_to(spot)))
}
