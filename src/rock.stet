// Keeps the character's outline out of the walls.
//
// An edge of the outline and a face of the rock that don't touch have a line between them. If both
// ends of the edge stay on their side of that line for a step, the whole edge does, so not even a
// needle or a paper-thin wall gets through.
import ./geometry { Bounds, Point, Segment, point }

// These lengths are in the character's radii.
const cushion = 0.02            // the rock pushes back from this far away
const hair = 0.001              // and nothing moves closer than this
pub const longest_move = 0.012  // of a node in one step

// An outline that's drawn inside the cushion is eased out by this much a step. One shove would
// flatten it.
const easing = 0.0001

// Nearby faces are looked up once for this many steps.
pub const steps_per_survey = 8

pub type Rock { faces: List<Segment>, radius: F64 }

pub fn Rock.new(faces: [Segment], radius: F64) -> Rock { Rock { faces: copy faces, radius } }

// The faces that each edge of the outline could reach in `steps_per_survey` steps.
pub type Survey { pairs: List<(Size, Segment)>, radius: F64 }

pub fn Rock.survey(self, outline: [Point]) -> Survey {
  reach = (cushion + longest_move * F64(steps_per_survey)) * @radius
  around = Bounds.of(outline).grown(reach)
  near = @faces.filter(face => around.overlaps(face.bounds()))
  var pairs = List<(Size, Segment)>()
  for index, edge in geometry.sides(outline) {
    around_edge = edge.bounds().grown(reach)
    for face in near {
      if around_edge.overlaps(face.bounds()) and edge.gap_to(face) <= reach {
        pairs.push((index, face))
      }
    }
  }

  Survey { pairs, radius: @radius }
}

// Where an edge is nearest to a face, as a step begins.
pub type Contact {
  pub readonly ends: [Size; 2],
  fraction: F64,  // along the edge
  spot: Point,    // on the face
  normal: Point,  // from the face toward the edge
}

fn Contact.height_of(self, place: Point) -> F64 { (place - @spot).dot(@normal) }

// How the rock pushed the outline, as masses times the distances that they were moved.
pub data Pushes { net: Point = point(0.0, 0.0), total: F64 = 0.0 }

// The part of the pushing that cancels out. Leaning on one wall has none.
pub fn Pushes.pinch(self) -> F64 { @total - @net.length() }

// Changes a step from the outline `from` to the outline `to`, so that it slides along the rock.
pub fn Survey.deflect(
  self,
  contacts: [Contact],
  from: [Point],
  edit to: [Point],
  masses: [F64],
  edit pushes: Pushes,
) {
  for contact in contacts {
    [a, b] = contact.ends
    was = contact.height_of(from[a].mix(from[b], contact.fraction))
    wanted = min(cushion * @radius, was + easing * @radius)
    depth = wanted - contact.height_of(to[a].mix(to[b], contact.fraction))
    if depth > 0.0 {
      (share_a, share_b) = (1.0 - contact.fraction, contact.fraction)
      push = depth / (share_a * share_a / masses[a] + share_b * share_b / masses[b])
      to[a] += contact.normal * (push * share_a / masses[a])
      to[b] += contact.normal * (push * share_b / masses[b])
      pushes.net += contact.normal * push
      pushes.total += push
    }
  }
}

// Pushes can fight one another, so it's this that keeps the rock solid. Shortening a move never
// undoes what an earlier shortening made safe.
pub fn Survey.cut_short(self, contacts: [Contact], from: [Point], edit to: [Point]) {
  for node, edit place in to {
    length = geometry.distance(from[node], place)
    if length > longest_move * @radius {
      place = from[node].mix(place, longest_move * @radius / length)
    }
  }

  for contact in contacts {
    for node in contact.ends {
      room = max(contact.height_of(from[node]) - hair * @radius, 0.0)
      approach = (from[node] - to[node]).dot(contact.normal)
      if approach > room { to[node] = from[node].mix(to[node], room / approach) }
    }
  }
}

pub fn Survey.contacts(self, outline: [Point]) -> List<Contact> {
  var contacts = List<Contact>()
  for (index, face) in @pairs {
    edge = geometry.side(outline, index)
    (fraction, spot) = nearest_places(edge, face)
    away = edge.at(fraction) - spot
    if away.length() <= (cushion + longest_move) * @radius {
      normal = away.normalize() else panic("the outline never touches the rock")
      contacts.push(Contact { ends: [index, (index + 1) % outline.size], fraction, spot, normal })
    }
  }

  contacts
}

// For two segments that don't cross, how far along the edge they're nearest, and where on the face.
fn nearest_places(edge: Segment, face: Segment) -> (F64, Point) {
  candidates = [
    (0.0, face.at(face.nearest_fraction(edge.from))),
    (1.0, face.at(face.nearest_fraction(edge.to))),
    (edge.nearest_fraction(face.from), face.from),
    (edge.nearest_fraction(face.to), face.to),
  ]

  candidates.min_by(((fraction, spot)) => (edge.at(fraction) - spot).length_squared())
    else panic("there are four candidates")
}
