// Fills an outline with well-shaped triangles, by a constrained Delaunay triangulation.
import math { pi }
import ./geometry { Bounds, Point, point, turn }

// Three indexes into a mesh's nodes, in the order that gives a positive area.
pub type Triangle = [Size; 3]

// The character as it was drawn. Nothing changes a mesh: a pose is a separate list of positions,
// one for each node.
pub type Mesh {
  pub readonly nodes: List<Point>,  // the outline's nodes in order, and then the inner ones
  pub readonly outline_size: Size,
  pub readonly triangles: List<Triangle>,
  pub readonly area: F64,
  pub readonly clearance: F64,  // the closest that its outline may ever come to itself
}

pub type BadOutline = no_area | too_thin | touches_itself(near: Point)

// These lengths are in radii.
const usual_spacing = 0.14
const outline_tolerance = 0.002
pub const touching_distance = 0.0001
const usual_clearance = 0.0005

// README.md promises a sixth of a radius. Widths are measured from a side to a node, which needn't
// be straight across from it, so a part that's just under a sixth may measure a little over.
const thin_width = 0.2

// The way round a thin part is this many times the way across it. A blunt tip's is less.
const least_detour = 4.0

const least_radius = 0.01           // Below this, rounding would swamp the physics.
const most_spacings_around = 400.0  // A long, thin character gets larger triangles.

// The radius of a disc with this area. The character's speed, softness and strength are measured
// in its radius, so that a scene plays the same at any scale.
fn radius_of(area: F64) -> F64 { (area.abs() / pi).sqrt() }

pub fn Mesh.radius(self) -> F64 { radius_of(@area) }

pub fn Mesh.outline(self, pose: [Point]) -> [Point] { pose[..@outline_size] }

// The sides of the outline, by their first nodes, that face its far side across a thin part.
pub fn Mesh.thin_sides(self) -> List<Size> {
  outline = @outline(@nodes)
  sides = geometry.sides(outline)
  var along = List<F64>(), perimeter = 0.0
  for side in sides {
    along.push(perimeter)
    perimeter += side.length()
  }

  var thin = Set<Size>()
  for (corner, index) in geometry.corners_near_sides(outline, thin_width * @radius()) {
    (near, far) = (sides[index], sides[corner])
    apart = (along[corner] - along[index] - near.length() / 2.0).abs()
    if turn(near.from, near.to, far.from) > 0.0
        and turn(far.from, far.to, near.at(0.5)) > 0.0
        and min(apart, perimeter - apart) > least_detour * near.distance_to(far.from) {
      thin.add(index)
    }
  }

  thin.keys()
}

// `drawn` is a closed line, whose last point repeats its first.
pub fn fill(drawn: [Point], spacing_in_radii: F64 = usual_spacing) -> Mesh {
  radius = radius_of(geometry.area(drawn))
  if radius < least_radius { fail BadOutline.no_area }

  var corners = geometry.simplified(drawn, outline_tolerance * radius)
  if geometry.area(corners) < 0.0 { corners.reverse() }
  if geometry.find_self_contact(corners[1..], touching_distance * radius) is some(near) {
    fail BadOutline.touches_itself(near)
  }

  perimeter = geometry.sides(corners).sum(side => side.length())

  // Simplifying flattens an outline that's thinner than its tolerance, and leaves nothing to fill.
  mean_width = 2.0 * geometry.area(corners) / perimeter
  if mean_width < outline_tolerance * radius { fail BadOutline.too_thin }

  spacing = max(spacing_in_radii * radius, perimeter / most_spacings_around)
  outline = copy geometry.subdivided(corners, spacing * 0.8)[1..]

  var net = Net { nodes: outline }
  net.clip_ears(1e-10 * radius * radius)
  for inner in inner_points(outline, spacing) { net.insert(inner) }
  triangles = net.triangles()
  Mesh {
    nodes: net.nodes,
    outline_size: outline.size,
    triangles,
    area: geometry.area(outline),
    clearance: narrowest_gap(outline, 2.0 * usual_clearance * radius) / 2.0,
  }
}

// How near the outline comes to itself, if that's within `reach`, and otherwise `reach`.
fn narrowest_gap(outline: [Point], reach: F64) -> F64 {
  geometry.corners_near_sides(outline, reach)
      .map(((node, side)) => geometry.side(outline, side).distance_to(outline[node]))
      .min()
    else reach
}

// The points of a honeycomb grid that lie well inside the outline.
fn inner_points(outline: [Point], spacing: F64) -> List<Point> {
  border = geometry.sides(outline)
  bounds = Bounds.of(outline)
  var points = List<Point>(), y = bounds.low.y, is_shifted = false
  while y < bounds.high.y {
    var x = bounds.low.x + if is_shifted { spacing / 2.0 } else { 0.0 }
    while x < bounds.high.x {
      spot = point(x, y)
      if geometry.encloses(border, spot)
          and border.all(side => side.distance_to(spot) > spacing * 0.55) {
        points.push(spot)
      }

      x += spacing
    }

    y += spacing * F64(0.75).sqrt()
    is_shifted = not is_shifted
  }

  points
}

// A triangulation in the making. `apex` gives the third corner of the triangle on the positive side
// of each directed edge. An edge of the outline has no entry the other way, so it's never flipped.
type Net { nodes: List<Point>, apex: Map<(Size, Size), Size> = Map() }

fn Net.triangles(self) -> List<Triangle> {
  var triangles = List<Triangle>()
  for (a, b), c in @apex {
    if a < b and a < c { triangles.push([a, b, c]) }
  }

  triangles
}

fn Net.add(edit self, a: Size, b: Size, c: Size) {
  @apex[(a, b)] = c
  @apex[(b, c)] = a
  @apex[(c, a)] = b
}

// Cuts triangles off the outline until none of it is left. A turn under `flat` counts as straight.
fn Net.clip_ears(edit self, flat: F64) {
  var ring: List<Size> = List.filled_by(@nodes.size, index => index)
  var at = 0, misses = 0
  while ring.size >= 3 {
    at = (at + 1) % ring.size
    (a, b, c) = (ring[(at + ring.size - 1) % ring.size], ring[at], ring[(at + 1) % ring.size])
    is_ear = turn(@nodes[a], @nodes[b], @nodes[c]) > flat
      and ring.all(node => [a, b, c].has(node) or @depth_in([a, b, c], @nodes[node]) < -flat)

    if is_ear {
      @add(a, b, c)
      @flip_slivers([(a, b), (b, c)])
      ring.remove(at)
      misses = 0
    } else {
      misses += 1
      if misses > ring.size { panic("an outline that doesn't touch itself has an ear") }
    }
  }
}

// This is positive inside the triangle, 0 on its edges and negative outside.
fn Net.depth_in(self, triangle: Triangle, spot: Point) -> F64 {
  (a, b, c) = (@nodes[triangle[0]], @nodes[triangle[1]], @nodes[triangle[2]])
  min(turn(a, b, spot), min(turn(b, c, spot), turn(c, a, spot)))
}

fn Net.insert(edit self, spot: Point) {
  [a, b, c] = @triangles().max_by(triangle => @depth_in(triangle, spot))
    else panic("the outline has been filled")

  node = @nodes.size
  @nodes.push(spot)
  @add(a, b, node)
  @add(b, c, node)
  @add(c, a, node)
  @flip_slivers([(a, b), (b, c), (c, a)])
}

// Swaps the diagonal between two triangles wherever that makes them plumper, working outward from
// the suspect edges.
fn Net.flip_slivers(edit self, take suspects: List<(Size, Size)>) {
  while suspects.pop() is some((a, b)) {
    left = @apex.get((a, b)) else continue
    right = @apex.get((b, a)) else continue

    // The margin stops four points on one circle from flipping back and forth.
    if @angle_at(left, a, b) + @angle_at(right, a, b) > pi + 1e-7 {
      _ = @apex.swap_remove((a, b))
      _ = @apex.swap_remove((b, a))
      @add(a, right, left)
      @add(b, left, right)
      suspects.extend([(a, right), (right, b), (b, left), (left, a)])
    }
  }
}

fn Net.angle_at(self, corner: Size, a: Size, b: Size) -> F64 {
  (to_a, to_b) = (@nodes[a] - @nodes[corner], @nodes[b] - @nodes[corner])
  to_a.cross(to_b).abs().atan2(to_a.dot(to_b))
}
