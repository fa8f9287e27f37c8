// Gets a tangled character back to its drawn shape.
//
// Springs can't undo every tangle: if a hand is caught on the wrong side of the other, they only
// hold it there. But the shapes that led into a tangle also lead out of it. So they're remembered,
// and a tangled character wriggles back through them. It then holds its drawn shape until it next
// meets rock, or the rope could pull it straight back into the tangle.
import ./geometry { Point }
import ./mesh { Mesh, Triangle }

// These lengths are in the character's radii.
const stride = 0.05          // between the shapes on the trail
const near_enough = 0.03     // to have reached one
const wriggle_speed = 0.008  // in a step
const least_headway = 0.005  // in a frame, or something is in the way

// How many frames free of rock the springs get, each time that they bring it a stride nearer.
const patience = 10
const wobble_frames = 30  // of an ending or a wait, before what's still bent counts as a kink

// Where each node is in relation to the center, at full bulk.
pub type Figure = List<Point>

// How far the node that differs most has to go.
fn difference(from: Figure, to: Figure) -> F64 {
  var most = 0.0
  for node, place in from { most = max(most, (to[node] - place).length_squared()) }
  most.sqrt()
}

// Each distance is the one to beat.
type Activity =
  | springing_back(frames: Size, distance_to_drawn: F64)
  | wriggling(goal: Size, distance_to_goal: F64)

const springing_afresh = Activity.springing_back(0, F64.infinity())

pub type Trail {
  figures: List<Figure>,  // from the drawn one on
  rim: List<Triangle>,    // the triangles that touch the outline
  outline_size: Size,
  radius: F64,
  activity: Activity = springing_afresh,
  frames_halted: Size = 0,
}

pub fn Trail.new(body: Mesh, take drawn: Figure) -> Trail {
  Trail {
    figures: [drawn],
    rim: body.triangles.filter(corners => corners.any(node => node < body.outline_size)),
    outline_size: body.outline_size,
    radius: body.radius(),
  }
}

pub fn Trail.is_wriggling(self) -> Bool { @activity is :wriggling(_, _) }

fn Trail.distance_to(self, index: Int, now: Figure) -> F64 {
  difference(now, @figures[index]) / @radius
}

pub fn Trail.record(edit self, take now: Figure) {
  if not @is_wriggling() and @distance_to(@figures.size - 1, now) > stride { @figures.push(now) }
}

// The figure that's one step further back along the trail.
pub fn Trail.wriggle(edit self, now: Figure) -> Figure {
  :wriggling(goal, _) = @activity else panic("only a wriggling body asks")
  left = @distance_to(goal, now)
  share = wriggle_speed / max(left, wriggle_speed)
  next = List.filled_by(now.size, node => now[node].mix(@figures[goal][node], share))
  if left < near_enough {
    @figures.truncate(goal + 1)
    if goal > 0 { @turn_back(now) }
  }

  next
}

// Decides whether to start or stop wriggling.
pub fn Trail.end_frame(
  edit self,
  now: Figure,
  is_pushed: Bool,
  has_arrived: Bool,
  is_waiting: Bool,
) {
  @frames_halted = if has_arrived or is_waiting { @frames_halted + 1 } else { 0 }
  match @activity {
    :springing_back(frames, before) => {
      left = @distance_to(0, now)
      if is_pushed {
        @activity = springing_afresh
      } else if left < before - stride {
        @activity = :springing_back(0, left)
      } else if frames + 1 < patience {
        @activity = :springing_back(frames + 1, before)
      } else if @is_kinked(now) or not @is_way_clear(now, @figures[0]) {
        @turn_back(now)
      } else {
        @figures.truncate(1)
        @figures.push(now)
        @activity = :springing_back(0, left)
      }
    }
    // Wriggling against rock shoves the body back, which on the way could cost it a breath.
    :wriggling(_, _) if is_pushed and (not has_arrived or @figures.size == 1) =>
      @activity = springing_afresh
    :wriggling(goal, before) => {
      left = @distance_to(goal, now)
      @activity = if left < near_enough or left < before - least_headway {
        :wriggling(goal, left)
      } else if goal + 2 < @figures.size {
        // The shortcut is blocked after all, so try a shorter one.
        :wriggling((goal + @figures.size) / 2, F64.infinity())
      } else {
        springing_afresh
      }
    }
  }
}

// Whether it's out of shape, and hasn't moved a stride since the trail was last started afresh. A
// hair can be too weak to straighten itself.
fn Trail.is_kinked(self, now: Figure) -> Bool {
  @frames_halted > wobble_frames and @figures.size == 2 and @distance_to(0, now) > near_enough
}

// Heads for an earlier figure. It tries the long shortcuts first, and at worst goes back by one.
fn Trail.turn_back(edit self, now: Figure) {
  last = @figures.size - 1
  var skipped = last
  while skipped > 1 and not @is_way_clear(now, @figures[last - skipped]) {
    skipped = skipped * 2 / 3
  }

  @activity = :wriggling(last - skipped, F64.infinity())
}

// Whether one figure can turn straight into another. Parts may graze, since they'd slide, but none
// may get as deep as the middle of a triangle. A spot that's covered twice isn't enclosed.
fn Trail.is_way_clear(self, from: Figure, to: Figure) -> Bool {
  strides =
    (difference(from, to) / (stride * @radius)).ceil().to_int() else panic("a body is finite")
  for done in 1..strides {
    between = List.filled_by(from.size, node => from[node].mix(to[node], F64(done) / F64(strides)))
    border = geometry.sides(between[..@outline_size])
    for [a, b, c] in @rim {
      middle = (between[a] + between[b] + between[c]) / 3.0
      if not geometry.encloses(border, middle) { return false }
    }
  }

  true
}
