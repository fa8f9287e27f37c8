// Tugs the character along its route. A hand walks the route in small paces, with the character on
// a short elastic rope, and waits whenever the rope is taut. In a creep it also keeps behind a
// mark, which moves evenly along the stretch. The scene's progress is the hand's paces plus the
// mark's moves, so a creep makes progress even in the frames between two paces.
import ./geometry { Point, Segment, distance }

// These lengths are in the character's radii.
const pace = 0.025
const taut = 0.35          // The rope pulls its hardest from this length on.
const longest_reach = 1.2  // Walls may hold the character this far to one side of the route.
const negligible = 1e-6

const paces_per_frame = 2
const strength = 4.5  // the hardest pull, in radii a second squared

// A straight piece of the route, which ends `end` along it.
data Leg { segment: Segment, end: F64 }

fn Leg.at(self, along: F64) -> Point { @segment.at(1.0 - (@end - along) / @segment.length()) }

// A spot on the route, with how far along that is, and what it takes to get the hand there.
pub data Waypoint { spot: Point, along: F64, paces: Size, progress: Size }

// The frames of creeping from the start to here.
fn Waypoint.crept(self) -> Int { @progress - @paces }

// This place, with a creep of this many frames on the stretch from `previous`.
pub fn Waypoint.after(self, previous: Waypoint, creep: Size) -> Waypoint {
  Waypoint { ..self, progress: @paces + previous.crept() + creep }
}

pub type Rope {
  legs: List<Leg>,
  start: Point,
  lead_in: F64,  // how far that is from the route's first point
  radius: F64,
  stops: List<Waypoint>,
  route_paces: Size,
  pub readonly goal: Size,  // the progress at the end of the route
  paces: Size = 0,
  crept: Size = 0,  // the frames in which the mark has moved
  is_creeping: Bool = false,
  is_snagged: Bool = false,  // from when the character meets rock until it's clear, on a slack rope
  pub next_stop: F64? = none,  // how far along the route it is
}
  claim @paces + @crept <= @goal

// The character goes from `start` to the route's first point, if that's somewhere else.
pub fn Rope.new(
  start: Point,
  route: [Point],
  radius: F64,
  take stops: List<Waypoint> = [],
) -> Rope {
  claim result.progress() == 0

  var legs = List<Leg>(), from = start, end = 0.0
  for to in route {
    if distance(from, to) > negligible * radius {
      end += distance(from, to)
      legs.push(Leg { segment: Segment { from, to }, end })
      from = to
    }
  }

  route_paces = paces_in(end, radius)
  goal = route_paces + (stops.last()?.crept() else 0)
  lead_in = distance(start, route.first() else start)
  Rope { legs, start, lead_in, radius, stops, route_paces, goal }
}

pub fn Rope.progress(self) -> Size { @paces + @crept }

pub fn Rope.route_percent(self) -> Int {
  if @route_paces == 0 { 100 } else { 100 * @paces / @route_paces }
}

pub fn Rope.outset(self) -> Waypoint {
  Waypoint { spot: @start, along: 0.0, paces: 0, progress: 0 }
}

fn paces_in(length: F64, radius: F64) -> Size {
  if length <= negligible * radius { return 0 }
  (length / (pace * radius)).ceil().to_int() else panic("a route has a finite length")
}

// The spot that's nearest to `target`, from `from` along the route onward. The earliest wins a tie,
// even one that rounding has broken, as it may where a route doubles back.
pub fn Rope.nearest(self, target: Point, from: F64) -> Waypoint {
  var along = from, spot = @spot_at(from)
  for leg in @legs_after(from) {
    short_of_end = (1.0 - leg.segment.nearest_fraction(target)) * leg.segment.length()
    candidate = max(leg.end - short_of_end, from)
    if distance(leg.at(candidate), target) < distance(spot, target) - negligible * @radius {
      (along, spot) = (candidate, leg.at(candidate))
    }
  }

  paces = paces_in(along, @radius)
  Waypoint { spot, along, paces, progress: paces }
}

// Nobody can draw a route from the body's exact center, so a lead-in within a pace doesn't count.
pub fn Rope.has_length(self, from: Waypoint, to: Waypoint) -> Bool {
  uncounted = if @lead_in <= pace * @radius { @lead_in } else { 0.0 }
  to.along - max(from.along, uncounted) > negligible * @radius
}

// Makes this the next stop, for a rope that's told of its stops one at a time.
pub fn Rope.head_for(edit self, stop: Waypoint) {
  @stops.push(stop)
  @goal = max(@goal, @route_paces + stop.crept())
  @next_stop = stop.along
}

fn Rope.walked(self) -> F64 { F64(@paces) * pace * @radius }

fn Rope.legs_after(self, along: F64) -> [Leg] {
  @legs[@legs.partition_point(leg => leg.end <= along)..]
}

fn Rope.spot_at(self, along: F64) -> Point {
  leg = @legs_after(along).first() else return (@legs.last()?.segment.to else @start)
  leg.at(along)
}

// How far along the route the mark is. Between creeps, it stands where the next one begins.
fn Rope.mark(self) -> F64? {
  index = @stops.partition_point(stop => stop.crept() <= @crept)
  to = try @stops.get(index)
  from = @stops.get(index - 1) else @outset()
  from.along + (to.along - from.along) * F64(@crept - from.crept()) / F64(to.crept() - from.crept())
}

fn Rope.is_at_mark(self) -> Bool { @mark() is some(mark) and @paces >= paces_in(mark, @radius) }

// How far along the route the hand is. A pace is cut short at a stop or at the mark.
fn Rope.along(self) -> F64 {
  min(@walked(), min(@next_stop else F64.infinity(), @mark() else F64.infinity()))
}

fn Rope.hand(self) -> Point { @spot_at(@along()) }

// The hand, and the corners of the route that it has yet to reach.
pub fn Rope.path_ahead(self) -> List<Point> {
  [@hand()] + @legs_after(@along()).map(leg => leg.segment.to)
}

fn Rope.is_stretched(self, center: Point, radii: F64) -> Bool {
  leg = @legs_after(@walked()).first() else return false
  rope = leg.at(@walked()) - center
  forward = (leg.segment.to - leg.segment.from) / leg.segment.length()
  rope.dot(forward) >= radii * @radius
    or (rope.length() >= longest_reach * @radius and not @leads_toward(center))
}

// Rock can squeeze the character out ahead of the hand, and the rope may be too weak to bring it
// back. Then the hand's next pace is toward it, or else a rope's length of the route is.
fn Rope.leads_toward(self, center: Point) -> Bool {
  length = distance(@spot_at(@walked()), center)
  [pace * @radius, length].any(more => distance(@spot_at(@walked() + more), center) < length)
}

fn Rope.is_taut(self, center: Point) -> Bool { @is_stretched(center, taut) }

// Whether a creep is pulling so hard that a free character wouldn't be at rest.
pub fn Rope.is_creeping_hard(self, center: Point) -> Bool {
  @is_creeping and @is_stretched(center, taut / 2.0)
}

// Moves the mark on for one frame, if there's a creep on the way to the first stop that's yet to be
// reached. It waits for a hand that has fallen behind, so lost time isn't made up.
pub fn Rope.creep(edit self, stops_reached: Size, furthest: Size) {
  require @progress() <= furthest <= @goal

  claim @goal == old @goal and old @progress() <= @progress() <= min(old @progress() + 1, furthest)

  // The mark never keeps the hand waiting, so a stall is never of a creep's making.
  claim (@progress() > old @progress())
    == (@is_creeping and old @progress() < furthest and (old self).is_at_mark())

  is_creeping = @stops.get(stops_reached) is some(stop) and @crept < stop.crept()
  if is_creeping and @is_at_mark() and @progress() < furthest { @crept += 1 }
  @is_creeping = is_creeping
}

pub fn Rope.feel(edit self, center: Point, is_against_rock: Bool) {
  @is_snagged = is_against_rock or (@is_snagged and @is_taut(center))
}

// In a creep, the character's own weight doesn't hold the hand back, or it would be late.
fn Rope.is_held_back(self, center: Point) -> Bool {
  @is_taut(center) and (@is_snagged or not @is_creeping)
}

// Walks on for one frame, as far as a character whose center is here allows.
pub fn Rope.walk(edit self, center: Point, furthest: Size) {
  require @progress() <= furthest <= @goal

  claim @goal == old @goal and old @progress() <= @progress() <= furthest

  // With a creep or without, it's never faster than the usual speed.
  claim @paces <= old @paces + paces_per_frame and @crept == old @crept

  // The hand waits only at a halt, at the mark or on a taut rope.
  claim (@paces > old @paces)
    == (old @progress() < furthest
      and not (old self).is_at_mark()
      and not (old self).is_held_back(center))

  for _ in 0..paces_per_frame {
    if @progress() < furthest and not @is_at_mark() and not @is_held_back(center) { @paces += 1 }
  }
}

// Whether one frame's creeping and walking could make this much progress.
pub fn Rope.is_about_to_reach(self, halt: Size) -> Bool {
  @progress() < halt <= @progress() + 1 + paces_per_frame
}

pub fn Rope.pull(self, center: Point) -> Point {
  rope = @hand() - center
  rope * (strength / max(rope.length(), taut * @radius))
}
