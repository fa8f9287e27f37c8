// The character in motion. The top of rock_search.stet compares its ways of meeting rock.
import ./geometry { Point, point }
import ./mesh { Mesh }
import ./rock { Pushes, Rock, Survey, steps_per_survey }
import ./skin { Skin }
import ./springs { Flesh, step_seconds }
import ./story { Percent }
import ./trail { Figure, Trail }

const surveys_per_frame = 5
const steps_per_frame = surveys_per_frame * steps_per_survey

// These rates are for each second.
const drift_drag = 2.5   // slows the body as a whole
const wobble_drag = 2.6  // calms its jiggling
const bounciness = 4.5   // how fast it rebounds from a squeeze
const spin_drag = 6.0
const righting = 25.0  // turns it upright again, for each radian that it leans

// A free body is drawn back to its drawn shape this hard, for each unit that a node is out of
// place. Triangles alone would take far too long to straighten a long ear or a worm. A node
// in contact with rock is spared, or it could hold a whisker hooked behind a corner.
const shape_memory = 14.0

// How much harder a node is pulled for each radius that it's ahead of the center. Without a cap, a
// stretched body would be pulled ever harder apart.
const lead = 1.5
const most_lead = 1.0

// In the units of a pull. A lighter push or pinch than this is only a brush against the walls.
const least_push = 0.3

// The share of the pull that rock has to undo, to be holding the body back.
const least_resistance = 0.5

// The body aims a little over its bulk, so that a wall's last nudge in a step can't take it under.
const spare_bulk = 0.002
const most_halvings = 3

// A wriggle can stretch a thin part far faster than the rope can, so one round wouldn't hold it.
const rounds_of_reining = 16

pub type SoftBody {
  pub readonly pose: List<Point>,
  pub readonly outline_size: Size,
  pub readonly least_area: F64,
  pub readonly is_pushed: Bool = false,       // by more than a brush with rock, in the last frame
  pub readonly is_pushed_back: Bool = false,  // so that much of the pull was undone
  velocities: List<Point>,
  drawn: List<Point>,
  flesh: Flesh,
  skin: Skin,
  trail: Trail,
  radius: F64,
  fullness: F64 = 1.0,
  pinch: F64 = 0.0,
  has_contact: List<Bool>,                  // with rock, for each node, as of the last step
  deepest_squash: Point = point(0.0, 0.0),  // during the present pinch
}
  claim holds_area(@pose, @outline_size, @least_area)

pub fn holds_area(pose: [Point], outline_size: Size, least_area: F64) -> Bool {
  outline_size <= pose.size and geometry.area(pose[..outline_size]) >= least_area
}

pub fn is_uncrossed(pose: [Point], outline_size: Size) -> Bool {
  outline_size <= pose.size and geometry.find_self_contact(pose[..outline_size], 0.0) is none
}

pub fn SoftBody.new(body: Mesh, limit: Percent) -> SoftBody {
  claim result.outline_size == body.outline_size
  claim identical(result.least_area, body.area * (F64(limit) / 100.0))

  least_area = body.area * (F64(limit) / 100.0)
  if not holds_area(body.nodes, body.outline_size, least_area) { panic("a mesh has its own area") }
  flesh = Flesh(body)
  center = flesh.mean(body.nodes)
  SoftBody {
    pose: body.nodes,
    outline_size: body.outline_size,
    least_area,
    velocities: List.filled(body.nodes.size, point(0.0, 0.0)),
    has_contact: List.filled(body.nodes.size, false),
    drawn: body.nodes,
    skin: Skin(body, flesh.masses),
    trail: Trail(body, body.nodes.map(place => place - center)),
    flesh,
    radius: body.radius(),
  }
}

pub fn SoftBody.center(self) -> Point { @flesh.mean(@pose) }

fn SoftBody.figure(self) -> Figure {
  (center, size) = (@center(), @fullness.sqrt())
  @pose.map(place => (place - center) / size)
}

// Whether walls pressed on it from opposite sides during the last frame.
pub fn SoftBody.is_pinched(self) -> Bool { @pinch > least_push }

// Moves on by one frame, during which the body's bulk changes smoothly to `bulk`. The pull is an
// acceleration, in radii and seconds.
pub fn SoftBody.advance(
  edit self,
  pull: Point,
  bulk: Percent,
  walls: Rock,
  has_arrived: Bool = false,
  is_waiting: Bool = false,
) {
  claim @outline_size == old @outline_size and identical(@least_area, old @least_area)

  change = (F64(bulk) / 100.0 + spare_bulk - @fullness) / F64(steps_per_frame)
  var pushes = Pushes {}
  for _ in 0..surveys_per_frame {
    survey = walls.survey(@pose[..@outline_size])
    for _ in 0..steps_per_survey {
      @fullness += change
      var next = @coast(pull)
      if @trail.is_wriggling() {
        @wriggle(@flesh.mean(next), survey, edit pushes)
      } else {
        @flesh.spring_back(edit next, @fullness)
        @move_toward(next, survey, edit pushes)
      }
    }

    @trail.record(@figure())
  }

  unit_push = @flesh.masses.sum() * @radius * F64(steps_per_frame) * step_seconds * step_seconds
  @pinch = pushes.pinch() / unit_push
  @is_pushed = pushes.total / unit_push > least_push
  tug = pull * @fullness.sqrt()
  @is_pushed_back = -(pushes.net / unit_push).dot(tug) >= least_resistance * tug.length_squared()
  @trail.end_frame(@figure(), @is_pushed, has_arrived, is_waiting)
  @rebound()
}

// Takes a step back along the trail, while the body's center goes to `center` as usual.
fn SoftBody.wriggle(edit self, center: Point, survey: Survey, edit pushes: Pushes) {
  drift = (center - @center()) / step_seconds
  figure = @trail.wriggle(@figure())
  size = (@flesh.area * @fullness / geometry.area(figure[..@outline_size])).sqrt()
  var next = figure.map(offset => center + offset * size)
  for _ in 0..rounds_of_reining { @flesh.rein_in_thin_parts(edit next, @fullness) }
  @move_toward(next, survey, edit pushes)

  // Only the drift carries on, or a wriggle against a wall would hurl the body away.
  @velocities.fill(drift)
}

// A collision can cut a violent step so short that it loses bulk. Refusing that would only bring
// the same step again, for ever, so it's halved and filled out instead.
fn SoftBody.move_toward(edit self, take next: List<Point>, survey: Survey, edit pushes: Pushes) {
  @collide(edit next[..@outline_size], survey, edit pushes)
  for _ in 0..most_halvings {
    if holds_area(next, @outline_size, @flesh.area * (@fullness - spare_bulk)) { break }

    for node, edit place in next { place = @pose[node].mix(place, 0.5) }
    @flesh.restore_total_area(edit next[..@outline_size], @flesh.area * @fullness)
    @collide(edit next[..@outline_size], survey, edit pushes)
  }

  @move_to(next)
}

// Changes a step to the outline `to`, so that it goes through neither itself nor the rock.
fn SoftBody.collide(edit self, edit to: [Point], survey: Survey, edit pushes: Pushes) {
  from = @pose[..@outline_size]
  contacts = survey.contacts(from)
  @has_contact.fill(false)
  for contact in contacts {
    for node in contact.ends { @has_contact[node] = true }
  }

  survey.deflect(contacts, from, edit to, @flesh.masses, edit pushes)

  // The skin pushes last, since it has far less of a cushion than the rock.
  @skin.survey(from)
  @skin.deflect(from, edit to, @fullness.sqrt())
  @skin.keep_apart(from, edit to, (edit places) => survey.cut_short(contacts, from, edit places))
}

// Smooth rock lets a body go so gently that it would hardly wobble. A cartoon should, so as it
// comes free it's flicked the opposite way to its deepest squash.
fn SoftBody.rebound(edit self) {
  if @is_pinched() {
    squash = @flesh.squash(@pose)
    if squash.length() > @deepest_squash.length() { @deepest_squash = squash }
  } else {
    flick = replace(edit @deepest_squash, point(0.0, 0.0)) * -bounciness
    drawn_center = @flesh.mean(@drawn)
    for node, edit velocity in @velocities {
      offset = @drawn[node] - drawn_center
      velocity += point(offset.x, -offset.y).rotate(flick)
    }
  }
}

// Where each node would be after one step, if nothing held it to the others.
fn SoftBody.coast(self, pull: Point) -> List<Point> {
  center = @center()
  drift = @flesh.mean(@velocities)
  turning = @turning(center)

  // A smaller body is pulled more gently, or a nearly empty one would be torn apart.
  size = @fullness.sqrt()
  tug = pull * (@radius * size)
  ahead = pull.normalize_or_zero() * (lead / (@radius * size))
  drawn_center = @flesh.mean(@drawn)
  stretches = List.filled_by(@pose.size, node => {
    offset = @pose[node] - center
    memory = if @is_pinched() or @has_contact[node] { 0.0 } else { shape_memory }
    tug * offset.dot(ahead).clamp(-most_lead, most_lead)
      + ((@drawn[node] - drawn_center) * size - offset) * memory
  })

  even_tug = tug - @flesh.mean(stretches)
  List.filled_by(@pose.size, node => {
    offset = @pose[node] - center
    velocity = @velocities[node]
    acceleration = even_tug
      + stretches[node]
      + offset.perpendicular() * turning
      - drift * drift_drag
      - (velocity - drift) * wobble_drag
    @pose[node] + (velocity + acceleration * step_seconds) * step_seconds
  })
}

// The angular acceleration that keeps the face upright.
fn SoftBody.turning(self, center: Point) -> F64 {
  var lean = point(0.0, 0.0), momentum = 0.0, inertia = 0.0
  for node, mass in @flesh.masses {
    offset = @pose[node] - center
    drawn = @drawn[node] - @drawn[0]
    lean += point(drawn.dot(offset), drawn.cross(offset)) * mass
    momentum += offset.cross(@velocities[node]) * mass
    inertia += offset.length_squared() * mass
  }

  -righting * lean.y.atan2(lean.x) - spin_drag * momentum / inertia
}

// Every change of pose comes through here. One that would break the limit, or squeeze out bulk that
// wasn't exhaled, isn't made, and the body comes to rest where it was.
fn SoftBody.move_to(edit self, take next: List<Point>) {
  kept_area =
    min(geometry.area(@pose[..@outline_size]), @flesh.area * (@fullness - 2.0 * spare_bulk))
  if holds_area(next, @outline_size, @least_area) and holds_area(next, @outline_size, kept_area) {
    for node, edit velocity in @velocities { velocity = (next[node] - @pose[node]) / step_seconds }
    @pose = next
  } else {
    for edit velocity in @velocities { velocity = point(0.0, 0.0) }
  }
}
