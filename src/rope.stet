// Tugs the character along its route. A hand walks the route in small paces, with the character on
// a short elastic rope, and waits whenever the rope is taut. The paces are the scene's progress.
import ./geometry { Point, Segment, distance }

// These lengths are in the character's radii.
const pace = 0.025
const taut = 0.35          // The rope pulls its hardest from this length on.
const longest_reach = 1.2  // Walls may hold the character this far to one side of the route.
const negligible = 1e-6

const paces_per_frame = 2
const strength = 4.5  // the hardest pull, in radii a second squared

// A straight piece of the route, which ends `end` along it.
data Leg { segment: Segment, end: F64 }

fn Leg.at(self, along: F64) -> Point { @segment.at(1.0 - (@end - along) / @segment.length()) }

// A spot on the route, with how far along that is, and the paces that get the hand there.
pub data Waypoint { spot: Point, along: F64, paces: Size }

pub type Rope {
  legs: List<Leg>,
  start: Point,
  radius: F64,
  pub readonly goal: Size,  // the paces in the whole route
  pub readonly paces: Size = 0,
  pub next_stop: F64? = none,  // how far along the route it is
}
  claim @paces <= @goal

// The character goes from `start` to the route's first point, if that's somewhere else.
pub fn Rope.new(start: Point, route: [Point], radius: F64) -> Rope {
  claim result.paces == 0

  var legs = List<Leg>(), from = start, end = 0.0
  for to in route {
    if distance(from, to) > negligible * radius {
      end += distance(from, to)
      legs.push(Leg { segment: Segment { from, to }, end })
      from = to
    }
  }

  Rope { legs, start, radius, goal: paces_in(end, radius) }
}

fn paces_in(length: F64, radius: F64) -> Size {
  if length <= negligible * radius { return 0 }
  (length / (pace * radius)).ceil().to_int() else panic("a route has a finite length")
}

// The spot that's nearest to `target`, from `from` along the route onward. The earliest wins a tie,
// even one that rounding has broken, as it may where a route doubles back.
pub fn Rope.nearest(self, target: Point, from: F64) -> Waypoint {
  var along = from, spot = @spot_at(from)
  for leg in @legs_after(from) {
    short_of_end = (1.0 - leg.segment.nearest_fraction(target)) * leg.segment.length()
    candidate = max(leg.end - short_of_end, from)
    if distance(leg.at(candidate), target) < distance(spot, target) - negligible * @radius {
      (along, spot) = (candidate, leg.at(candidate))
    }
  }

  Waypoint { spot, along, paces: paces_in(along, @radius) }
}

fn Rope.walked(self) -> F64 { F64(@paces) * pace * @radius }

fn Rope.legs_after(self, along: F64) -> [Leg] {
  @legs[@legs.partition_point(leg => leg.end <= along)..]
}

fn Rope.spot_at(self, along: F64) -> Point {
  leg = @legs_after(along).first() else return (@legs.last()?.segment.to else @start)
  leg.at(along)
}

// How far along the route the hand is. The pace that gets it to a stop is cut short there.
fn Rope.along(self) -> F64 { min(@walked(), @next_stop else F64.infinity()) }

fn Rope.hand(self) -> Point { @spot_at(@along()) }

// The hand, and the corners of the route that it has yet to reach.
pub fn Rope.path_ahead(self) -> List<Point> {
  [@hand()] + @legs_after(@along()).map(leg => leg.segment.to)
}

fn Rope.is_taut(self, center: Point) -> Bool {
  leg = @legs_after(@walked()).first() else return false
  rope = leg.at(@walked()) - center
  forward = (leg.segment.to - leg.segment.from) / leg.segment.length()
  rope.dot(forward) >= taut * @radius or rope.length() >= longest_reach * @radius
}

// Walks on for one frame, as far as a character whose center is here allows, and no further than
// `halt`. The pace that gets there reaches a stop or ends the scene, so `is_barred` may forbid it.
pub fn Rope.walk(edit self, center: Point, halt: Size, is_barred: Bool) {
  require @paces <= halt <= @goal

  claim @goal == old @goal and old @paces <= @paces <= halt
  claim if old @paces < halt and (is_barred or not (old self).is_about_to_reach(halt)) {
    @paces < halt
  }

  // The hand waits only at a halt or on a taut rope, so a stall is never of its own making.
  claim (@paces > old @paces)
    == (old @paces < (if is_barred { halt - 1 } else { halt }) and not (old self).is_taut(center))

  furthest = if is_barred { halt - 1 } else { halt }
  for _ in 0..paces_per_frame {
    if @paces < furthest and not @is_taut(center) { @paces += 1 }
  }
}

pub fn Rope.is_about_to_reach(self, halt: Size) -> Bool {
  @paces < halt <= @paces + paces_per_frame
}

pub fn Rope.pull(self, center: Point) -> Point {
  rope = @hand() - center
  rope * (strength / max(rope.length(), taut * @radius))
}
