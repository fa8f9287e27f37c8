// Tugs the character along its route. A hand walks the route in small paces, with the character on
// a short elastic rope, and waits whenever the rope is taut. In a creep it also keeps behind a
// mark, which moves evenly along the stretch. The scene's progress is the hand's paces plus the
// mark's moves, so a creep makes progress even in the frames between two paces.
import ./geometry { Point, distance }
import ./route { Route, pace, paces_in }
import ./stops { Stop }
import ./story { Halt }

// These lengths are in the character's radii.
const taut = 0.35          // The rope pulls its hardest from this length on.
const longest_reach = 1.2  // Walls may hold the character this far to one side of the route.

const paces_per_frame = 2
const strength = 4.5  // the hardest pull, in radii a second squared

// The way to a stop, which is `end` along the route. By there, the mark has moved `crept` times.
data Stretch { end: F64, crept: Size }

pub type Rope {
  pub readonly route: Route,
  stretches: List<Stretch> = [],
  pub readonly goal: Size,  // the progress at the end of the route
  paces: Size = 0,
  crept: Size = 0,  // the frames in which the mark has moved
  is_creeping: Bool = false,
  is_snagged: Bool = false,  // from when rock pushes the character until it's free, on a slack rope
}
  claim @paces + @crept <= @goal

pub fn Rope.new(take route: Route) -> Rope {
  claim result.progress() == 0

  Rope { goal: route.paces, route }
}

// Tells the rope of the next stop along its route. Returns what the story needs to know of it.
pub fn Rope.add_stop(edit self, stop: Stop) -> Halt {
  @goal += stop.creep.slowed_frames()
  crept = @goal - @route.paces
  @stretches.push(Stretch { end: stop.place.along, crept })
  Halt {
    progress: stop.place.paces + crept,
    timing: stop.timing,
    least_frames: stop.creep.least_frames(),
  }
}

pub fn Rope.progress(self) -> Size { @paces + @crept }

pub fn Rope.route_percent(self) -> Int {
  if @route.paces == 0 { 100 } else { 100 * @paces / @route.paces }
}

fn Rope.walked(self) -> F64 { F64(@paces) * pace * @route.radius }

// How far along the route the mark is. Between creeps, it stands where the next one begins.
fn Rope.mark(self) -> F64? {
  index = @stretches.partition_point(stretch => stretch.crept <= @crept)
  to = try @stretches.get(index)
  from = @stretches.get(index - 1) else Stretch { end: 0.0, crept: 0 }
  from.end + (to.end - from.end) * F64(@crept - from.crept) / F64(to.crept - from.crept)
}

fn Rope.is_at_mark(self) -> Bool {
  @mark() is some(mark) and @paces >= paces_in(mark, @route.radius)
}

// How far along the route the hand is. A pace is cut short at the mark, or at the first stop that's
// yet to be passed.
fn Rope.along(self, stops_passed: Size) -> F64 {
  stop = @stretches.get(stops_passed)?.end else F64.infinity()
  min(@walked(), min(stop, @mark() else F64.infinity()))
}

// The hand, and the corners of the route that it has yet to reach.
pub fn Rope.path_ahead(self, stops_passed: Size) -> List<Point> {
  along = @along(stops_passed)
  [@route.spot_at(along)] + @route.corners_after(along)
}

fn Rope.is_stretched(self, center: Point, radii: F64) -> Bool {
  forward = @route.direction_at(@walked()) else return false
  rope = @route.spot_at(@walked()) - center
  rope.dot(forward) >= radii * @route.radius
    or (rope.length() >= longest_reach * @route.radius and not @leads_toward(center))
}

// Rock can squeeze the character out ahead of the hand, and the rope may be too weak to bring it
// back. Then the hand's next pace is toward it, or else a rope's length of the route is.
fn Rope.leads_toward(self, center: Point) -> Bool {
  length = distance(@route.spot_at(@walked()), center)
  [pace * @route.radius, length].any(
    more => distance(@route.spot_at(@walked() + more), center) < length
  )
}

fn Rope.is_taut(self, center: Point) -> Bool { @is_stretched(center, taut) }

// Whether a creep is pulling so hard that a free character wouldn't be at rest.
pub fn Rope.is_creeping_hard(self, center: Point) -> Bool {
  @is_creeping and @is_stretched(center, taut / 2.0)
}

// Moves the mark and the hand on for one frame, to no more progress than `furthest`.
pub fn Rope.advance(
  edit self,
  center: Point,
  furthest: Size,
  stops_reached: Size,
  is_pushed: Bool,
) {
  require @progress() <= furthest <= @goal

  claim @goal == old @goal and old @progress() <= @progress() <= furthest

  @is_snagged = is_pushed or (@is_snagged and @is_taut(center))
  @creep(stops_reached, furthest)
  @walk(center, furthest)
}

// Moves the mark on for one frame, if there's a creep on the way to the first stop that's yet to be
// reached. It waits for a hand that has fallen behind, so lost time isn't made up.
fn Rope.creep(edit self, stops_reached: Size, furthest: Size) {
  require @progress() <= furthest <= @goal

  claim @goal == old @goal and old @progress() <= @progress() <= min(old @progress() + 1, furthest)

  // The mark never keeps the hand waiting, so a stall is never of a creep's making.
  claim (@progress() > old @progress())
    == (@is_creeping and old @progress() < furthest and (old self).is_at_mark())

  is_creeping = @stretches.get(stops_reached) is some(stretch) and @crept < stretch.crept
  if is_creeping and @is_at_mark() and @progress() < furthest { @crept += 1 }
  @is_creeping = is_creeping
}

// In a creep, the character's own weight doesn't hold the hand back, or it would be late.
fn Rope.is_held_back(self, center: Point) -> Bool {
  @is_taut(center) and (@is_snagged or not @is_creeping)
}

// Walks on for one frame, as far as a character whose center is here allows.
fn Rope.walk(edit self, center: Point, furthest: Size) {
  require @progress() <= furthest <= @goal

  claim @goal == old @goal and old @progress() <= @progress() <= furthest

  // With a creep or without, it's never faster than the usual speed.
  claim @paces <= old @paces + paces_per_frame and @crept == old @crept

  // The hand waits only at a halt, at the mark or on a taut rope.
  claim (@paces > old @paces)
    == (old @progress() < furthest
      and not (old self).is_at_mark()
      and not (old self).is_held_back(center))

  for _ in 0..paces_per_frame {
    if @progress() < furthest and not @is_at_mark() and not @is_held_back(center) { @paces += 1 }
  }
}

// Whether one frame's creeping and walking could make this much progress.
pub fn Rope.is_about_to_reach(self, halt: Size) -> Bool {
  @progress() < halt <= @progress() + 1 + paces_per_frame
}

pub fn Rope.pull(self, center: Point, stops_passed: Size) -> Point {
  rope = @route.spot_at(@along(stops_passed)) - center
  rope * (strength / max(rope.length(), taut * @route.radius))
}
