// Keeps the character's outline from passing through itself, from outside or from inside.
//
// Two edges can only come to cross if an end of one goes through the other. So it's enough to keep
// each node off each edge that it isn't an end of.
import ./geometry { Point, Segment, point }
import ./mesh { Mesh }
import ./rock { longest_move }

// These lengths are in the character's radii.
const cushion = 0.01   // the skin pushes back from this far away, unless it was drawn closer
const easing = 0.0001  // what has sunk into the cushion is eased out by this much a step
const slack = 0.015    // nearby pairs are looked up again once a node has strayed this far

// One push can undo another, as when an ear is caught between the head and the other ear.
const rounds_of_pushing = 4

pub type Skin {
  drawn: List<Point>,
  masses: List<F64>,
  radius: F64,
  clearance: F64,
  pairs: List<Pair> = [],
  surveyed: List<Point> = [],  // the outline in which they were found
}

pub fn Skin.new(body: Mesh, masses: [F64]) -> Skin {
  Skin {
    drawn: copy body.outline(body.nodes),
    masses: copy masses[..body.outline_size],
    radius: body.radius(),
    clearance: body.clearance,
  }
}

// A node and an edge that are near each other.
data Pair {
  node: Size,
  ends: [Size; 2],
  spacing: F64,         // how far apart they're kept in a full body
  gap: F64,             // how far apart they were in the survey
  offsets: [Point; 2],  // from each end to the node, in the survey
}

// A quick test that spares most pairs the exact ones: they've shifted too little since the survey
// to be within `reach`. If that's true of two outlines, it's true all through a step between them.
inline fn Pair.is_surely_beyond(self, outline: [Point], reach: F64) -> Bool {
  first = outline[@node] - outline[@ends[0]] - @offsets[0]
  second = outline[@node] - outline[@ends[1]] - @offsets[1]
  @gap > reach and max(first.length_squared(), second.length_squared()) < (@gap - reach).powi(2)
}

fn Pair.edge(self, outline: [Point]) -> Segment {
  Segment { from: outline[@ends[0]], to: outline[@ends[1]] }
}

// Call this before each step, so that the skin knows every pair that could meet in it.
pub fn Skin.survey(edit self, outline: [Point]) {
  if not @is_stale(outline) { return }

  reach = (cushion + 2.0 * (slack + longest_move)) * @radius
  @surveyed = copy outline
  @pairs = geometry.corners_near_sides(outline, reach).map(((node, side)) => {
    edge = geometry.side(outline, side)
    Pair {
      node,
      ends: [side, (side + 1) % outline.size],
      spacing: min(cushion * @radius, geometry.side(@drawn, side).distance_to(@drawn[node])),
      gap: edge.distance_to(outline[node]),
      offsets: [outline[node] - edge.from, outline[node] - edge.to],
    }
  })
}

// The travel of the outline as a whole doesn't count.
fn Skin.is_stale(self, outline: [Point]) -> Bool {
  travel = outline[0] - (@surveyed.first() else return true)
  for node, place in outline {
    if (place - travel - @surveyed[node]).length_squared() > (slack * @radius).powi(2) {
      return true
    }
  }

  false
}

// Where a node is nearest to an edge, as a step begins.
data Contact {
  pair: Pair,
  fraction: F64,  // along the edge
  normal: Point,  // from the edge toward the node
  wanted: F64,    // the gap at the end of the step
}

// Changes a step from the outline `from` to the outline `to`, so that the skin slides along itself.
// `size` is the body's width, as a fraction of how it was drawn.
pub fn Skin.deflect(self, from: [Point], edit to: [Point], size: F64) {
  var contacts = List<Contact>()
  for pair in @pairs {
    spacing = max(pair.spacing * size, 2.0 * @clearance)
    if pair.is_surely_beyond(to, spacing + easing * @radius) { continue }

    edge = pair.edge(from)
    fraction = edge.nearest_fraction(from[pair.node])
    away = from[pair.node] - edge.at(fraction)
    gap = away.length()
    contacts.push(Contact {
      pair,
      fraction,
      normal: away / gap,
      wanted: min(spacing, gap + easing * @radius),
    })
  }

  for _ in 0..rounds_of_pushing {
    for contact in contacts { @push_apart(contact, edit to) }
  }
}

fn Skin.push_apart(self, contact: Contact, edit to: [Point]) {
  Contact { pair, fraction, normal, wanted } = contact
  depth = wanted - (to[pair.node] - pair.edge(to).at(fraction)).dot(normal)
  if depth <= 0.0 { return }

  shares = [(pair.node, 1.0), (pair.ends[0], fraction - 1.0), (pair.ends[1], -fraction)]
  push = depth / shares.sum(((node, share)) => share * share / @masses[node])
  for (node, share) in shares { to[node] += normal * (push * share / @masses[node]) }
}

// Pushes can fight one another, so it's this that keeps the skin solid. Nodes that would still
// collide are moved as one clump for this step, which keeps the gaps between them, and doesn't slow
// the body as stopping them would. `cut_short` shortens any moves that something else forbids.
pub fn Skin.keep_apart(self, from: [Point], edit to: [Point], cut_short: fn(edit [Point])) {
  cut_short(edit to)

  // Each node's clump is named by one of its nodes.
  var clumps: List<Size> = List.filled_by(from.size, node => node)
  for _ in 0..from.size {
    collisions = @pairs.filter(pair => {
      not pair.ends.all(end => clumps[end] == clumps[pair.node])
        and not @stays_clear(pair, from, to)
    })

    if collisions.is_empty() { return }

    for pair in collisions {
      for end in pair.ends {
        (joined, joining) = (clumps[pair.node], clumps[end])
        for edit clump in clumps {
          if clump == joining { clump = joined }
        }
      }
    }

    for clump in Set.of(collisions.map(pair => clumps[pair.node])) {
      members = List.filled_by(from.size, node => node).filter(node => clumps[node] == clump)
      var sum = point(0.0, 0.0)
      for node in members { sum += (to[node] - from[node]) * @masses[node] }
      shift = sum / members.sum(node => @masses[node])

      var trial = from.map(place => place + shift)
      cut_short(edit trial)
      allowed = members.map(node => trial[node] - from[node]).min_by(move => move.length_squared())
        else panic("a clump has members")
      for node in members { to[node] = from[node] + allowed }
    }
  }

  panic("every round joins some clumps, and one clump can't collide with itself")
}

// Whether the node ends the step clear of the edge, and all through it stays on one side of the
// edge, or beyond one of its ends.
inline fn Skin.stays_clear(self, pair: Pair, from: [Point], to: [Point]) -> Bool {
  if pair.is_surely_beyond(from, @clearance) and pair.is_surely_beyond(to, @clearance) {
    return true
  }

  [a, b] = pair.ends
  along = [from[b] - from[a], to[b] - to[a]]
  past_a = [from[pair.node] - from[a], to[pair.node] - to[a]]
  past_b = [from[pair.node] - from[b], to[pair.node] - to[b]]
  misses = stay_acute([-along[0], -along[1]], past_a)
    or stay_acute(along, past_b)
    or stay_acute([along[0].perpendicular(), along[1].perpendicular()], past_a)
    or stay_acute([-along[0].perpendicular(), -along[1].perpendicular()], past_a)

  misses and pair.edge(to).distance_to(to[pair.node]) >= @clearance
}

// Whether two vectors surely have a positive dot product, while each changes evenly from its first
// value to its second. The product is always a weighted mean of these three terms.
inline fn stay_acute(u: [Point; 2], v: [Point; 2]) -> Bool {
  u[0].dot(v[0]) > 0.0 and u[0].dot(v[1]) + u[1].dot(v[0]) > 0.0 and u[1].dot(v[1]) > 0.0
}
