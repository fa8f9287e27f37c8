// Gets a tangled character back to its drawn shape.
//
// Springs can't undo every tangle: if a hand is caught on the wrong side of the other, they only
// hold it there. But the shapes that led into a tangle also lead out of it. So they're remembered,
// and a tangled character wriggles back through them. It then holds its drawn shape until it next
// meets rock, or the rope could pull it straight back into the tangle.
import ./geometry { Point }
import ./mesh { Mesh, Triangle }

// These lengths are in the character's radii.
const stride = 0.05          // between the shapes on the trail
const near_enough = 0.03     // to have reached one
const wriggle_speed = 0.008  // in a step
const least_headway = 0.005  // in a frame. A wriggle that makes less is given up for now.

// How many frames with room the springs get to sort it out first.
const patience = 12

// Where each node is in relation to the center, at full bulk.
pub type Figure = List<Point>

// How far the node that differs most has to go.
fn difference(from: Figure, to: Figure) -> F64 {
  var most = 0.0
  for node, place in from { most = max(most, (to[node] - place).length_squared()) }
  most.sqrt()
}

type Activity =
  | recording(frames_with_room: Size)
  | wriggling(distance_left: F64)  // to the trail's last figure, when the last frame ended

pub type Trail {
  figures: List<Figure>,  // from the drawn one on
  rim: List<Triangle>,    // the triangles that touch the outline
  outline_size: Size,
  radius: F64,
  activity: Activity = :recording(0),
}

pub fn Trail.new(body: Mesh, take drawn: Figure) -> Trail {
  Trail {
    figures: [drawn],
    rim: body.triangles.filter(corners => corners.any(node => node < body.outline_size)),
    outline_size: body.outline_size,
    radius: body.radius(),
  }
}

pub fn Trail.is_wriggling(self) -> Bool { @activity is :wriggling(_) }

fn Trail.distance_to_last(self, now: Figure) -> F64 {
  difference(now, @figures[@figures.size - 1]) / @radius
}

pub fn Trail.record(edit self, take now: Figure) {
  if not @is_wriggling() and @distance_to_last(now) > stride { @figures.push(now) }
}

// The figure that's one step further back along the trail.
pub fn Trail.wriggle(edit self, now: Figure) -> Figure {
  if @figures.size > 1 and @distance_to_last(now) < near_enough { @turn_back(now) }

  share = wriggle_speed / max(@distance_to_last(now), wriggle_speed)
  goal = @figures[@figures.size - 1]
  List.filled_by(now.size, node => now[node].mix(goal[node], share))
}

// Decides whether to start or stop wriggling.
pub fn Trail.end_frame(edit self, now: Figure, has_room: Bool) {
  match @activity {
    :wriggling(before) => {
      left = @distance_to_last(now)
      goes_on = if left < near_enough { has_room } else { left < before - least_headway }
      @activity = if goes_on { :wriggling(left) } else { :recording(0) }
    }
    :recording(_) if not has_room => @activity = :recording(0)
    :recording(frames) if frames + 1 < patience => @activity = :recording(frames + 1)
    :recording(_) if @is_way_clear(now, @figures[0]) => {
      @figures.truncate(1)
      @figures.push(now)
      @activity = :recording(0)
    }
    :recording(_) => @turn_back(now)
  }
}

// Heads for an earlier figure. It tries the long shortcuts first, and at worst goes back by one.
fn Trail.turn_back(edit self, now: Figure) {
  var dropped = @figures.size - 1
  while dropped > 1 and not @is_way_clear(now, @figures[@figures.size - 1 - dropped]) {
    dropped = dropped * 2 / 3
  }

  @figures.truncate(@figures.size - dropped)
  @activity = :wriggling(F64.infinity())
}

// Whether one figure can turn straight into another. Parts may graze, since they'd slide, but none
// may get as deep as the middle of a triangle. A spot that's covered twice isn't enclosed.
fn Trail.is_way_clear(self, from: Figure, to: Figure) -> Bool {
  stops = (difference(from, to) / (stride * @radius)).ceil().to_int() else panic("a body is finite")
  for stop in 1..stops {
    between = List.filled_by(from.size, node => from[node].mix(to[node], F64(stop) / F64(stops)))
    border = geometry.sides(between[..@outline_size])
    for [a, b, c] in @rim {
      middle = (between[a] + between[b] + between[c]) / 3.0
      if not geometry.encloses(border, middle) { return false }
    }
  }

  true
}
