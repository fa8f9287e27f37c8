// What the character is made of: triangles that spring back to their shape and size, inside a skin
// that holds their total area. Each rule nudges the nodes directly, once in each small step of
// time, which is extended position-based dynamics (XPBD).
import ./geometry { Point, distance, point, turn }
import ./mesh { Mesh, Triangle }

pub const step_seconds = 1.0 / 960.0

// radii a second. A higher speed makes the flesh firmer and its wobble faster.
const wave_speed = 4.5
const size_stiffness = 4.0  // how much more a triangle resists a change of size than one of shape
const least_size = 0.3  // of its resting area. A triangle is never left flatter, or it could flip.

// A sliver hardly resists being pulled lengthwise, so a whisker could catch on rock and be drawn
// out across the picture. Sinews stop that. One runs along each sliver that spans the outline, and
// since a row of slivers can unfold, one runs along each side of a thin part too.
const sliver_width = 0.6  // of its length
const most_stretch = 1.5

data Sinew { ends: [Size; 2], longest: F64 }

fn Sinew.between(body: Mesh, from: Size, to: Size) -> Sinew {
  Sinew { ends: [from, to], longest: most_stretch * distance(body.nodes[from], body.nodes[to]) }
}

type Spring {
  corners: Triangle,
  area: F64,
  // How the shear depends on each corner. Both are complex numbers, which `rotate` multiplies.
  slopes: [Point; 3],
}

pub type Flesh {
  pub readonly masses: List<F64>,
  lightness: List<F64>,  // 1 / mass
  springs: List<Spring>,
  sliver_sinews: List<Sinew>,
  side_sinews: List<Sinew>,
  outline_size: Size,
  pub readonly area: F64,
  stiffness: F64,  // the shear modulus, times the square of a step
}

pub fn Flesh.new(body: Mesh) -> Flesh {
  // Part of the mass is shared evenly, so that a node between tiny triangles isn't flung about.
  var masses = List.filled(body.nodes.size, 0.3 * body.area / F64(body.nodes.size))
  var springs = List<Spring>()
  for corners in body.triangles {
    (a, b, c) = (body.nodes[corners[0]], body.nodes[corners[1]], body.nodes[corners[2]])
    twice = turn(a, b, c)
    slopes = [
      (c - b).perpendicular() / twice,
      (a - c).perpendicular() / twice,
      (b - a).perpendicular() / twice,
    ]
    springs.push(Spring { corners, area: twice / 2.0, slopes })
    for node in corners { masses[node] += 0.7 * twice / 6.0 }
  }

  Flesh {
    masses,
    lightness: masses.map(mass => 1.0 / mass),
    springs,
    sliver_sinews: body.triangles.filter_map(corners => sinew_for(body, corners)),
    side_sinews: body.thin_sides().map(at => Sinew.between(body, at, (at + 1) % body.outline_size)),
    outline_size: body.outline_size,
    area: body.area,
    stiffness: (wave_speed * body.radius() * step_seconds).powi(2),
  }
}

fn sinew_for(body: Mesh, corners: Triangle) -> Sinew? {
  [a, b, c] = corners
  (from, to) = [(a, b), (b, c), (c, a)].max_by(
    ((from, to)) => distance(body.nodes[from], body.nodes[to])
  ) else panic("a triangle has sides")

  length = distance(body.nodes[from], body.nodes[to])
  width = turn(body.nodes[a], body.nodes[b], body.nodes[c]) / length
  is_thin = width < sliver_width * length and corners.all(node => node < body.outline_size)
  if is_thin { Sinew.between(body, from, to) } else { none }
}

// The mean of a vector at each node, weighted by mass.
pub fn Flesh.mean(self, vectors: [Point]) -> Point {
  var sum = point(0.0, 0.0), total_mass = 0.0
  for node, mass in @masses {
    sum += vectors[node] * mass
    total_mass += mass
  }

  sum / total_mass
}

// Applies one step's worth of spring to a body that should have this fraction of its drawn area.
pub fn Flesh.spring_back(self, edit pose: [Point], fullness: F64) {
  // Like a balloon, it goes floppy as it empties, which is much of why breathing out helps.
  stiffness = @stiffness * (0.25 + 0.75 * fullness.powi(3))
  for spring in @springs {
    [i, j, k] = spring.corners
    lightness = [@lightness[i], @lightness[j], @lightness[k]]
    var corners = [pose[i], pose[j], pose[k]]
    spring.restore_shape(edit corners, lightness, stiffness)
    restore_size(edit corners, lightness, spring.area * fullness, stiffness * size_stiffness)
    (pose[i], pose[j], pose[k]) = (corners[0], corners[1], corners[2])
  }

  @tighten(@sliver_sinews, edit pose, 1.0)
  @rein_in_thin_parts(edit pose, fullness)
  @restore_total_area(edit pose[..@outline_size], @area * fullness)
}

// These sinews shrink with the body, since a wriggle may go back through this shape at full bulk.
pub fn Flesh.rein_in_thin_parts(self, edit pose: [Point], fullness: F64) {
  @tighten(@side_sinews, edit pose, fullness.sqrt())
}

fn Flesh.tighten(self, sinews: [Sinew], edit pose: [Point], size: F64) {
  for sinew in sinews {
    [a, b] = sinew.ends
    (length, longest) = (distance(pose[a], pose[b]), sinew.longest * size)
    if length > longest {
      pull = (pose[b] - pose[a]) * ((1.0 - longest / length) / (@lightness[a] + @lightness[b]))
      pose[a] += pull * @lightness[a]
      pose[b] -= pull * @lightness[b]
    }
  }
}

// How far the body as a whole is stretched one way and squashed the other, as a complex number. It
// moves each node by about this times the mirror image of its drawn offset from the center.
pub fn Flesh.squash(self, pose: [Point]) -> Point {
  var sum = point(0.0, 0.0)
  for spring in @springs {
    for at, node in spring.corners { sum += pose[node].rotate(spring.slopes[at]) * spring.area }
  }

  sum / (2.0 * @area)
}

// The shear is 0 just when the triangle has its drawn shape, at any size and angle.
inline fn Spring.restore_shape(
  self,
  edit corners: [Point; 3],
  lightness: [F64; 3],
  stiffness: F64,
) {
  var shear = point(0.0, 0.0), give = 1.0 / (stiffness * @area)
  for at in 0..3 {
    shear += corners[at].rotate(@slopes[at])
    give += lightness[at] * @slopes[at].length_squared()
  }

  for at in 0..3 {
    corners[at] -= shear.rotate(point(@slopes[at].x, -@slopes[at].y)) * (lightness[at] / give)
  }
}

inline fn restore_size(
  edit corners: [Point; 3],
  lightness: [F64; 3],
  resting: F64,
  stiffness: F64,
) {
  [a, b, c] = copy corners
  outward = [
    (c - b).perpendicular() / 2.0,
    (a - c).perpendicular() / 2.0,
    (b - a).perpendicular() / 2.0,
  ]

  // This keeps a triangle that's collapsed to a point from dividing by 0.
  var give = 1e-9 * resting
  for at in 0..3 { give += lightness[at] * outward[at].length_squared() }

  area = turn(a, b, c) / 2.0
  soft_push = (resting - area) / (give + resting / stiffness)
  push = max(soft_push, (least_size * resting - area) / give)
  for at in 0..3 { corners[at] += outward[at] * (lightness[at] * push) }
}

// Presses evenly on the whole outline, so that what's squeezed in one place bulges in another.
pub fn Flesh.restore_total_area(self, edit outline: [Point], target: F64) {
  size = outline.size
  outward = List.filled_by(size, node => {
    (outline[(node + size - 1) % size] - outline[(node + 1) % size]).perpendicular() / 2.0
  })

  var give = 0.0
  for node, direction in outward { give += @lightness[node] * direction.length_squared() }

  pressure = (target - geometry.area(outline)) / give
  for node, direction in outward { outline[node] += direction * (@lightness[node] * pressure) }
}
