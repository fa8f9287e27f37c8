// The line that the character is pulled along, measured by length and in the hand's small paces.
import ./geometry { Point, Segment, distance }

// These lengths are in the character's radii.
pub const pace = 0.025
const negligible = 1e-6

// A straight piece of the route, which ends `end` along it.
data Leg { segment: Segment, end: F64 }

fn Leg.at(self, along: F64) -> Point { @segment.at(1.0 - (@end - along) / @segment.length()) }

// A spot on the route, with how far along that is, and how many paces it takes to get there.
pub data Waypoint { spot: Point, along: F64, paces: Size }

pub type Route {
  legs: List<Leg>,
  start: Point,
  lead_in: F64,              // how far that is from the first point that was drawn
  pub readonly radius: F64,  // the character's
  pub readonly paces: Size,
}

// The character goes from `start` to the first point that was drawn, if that's somewhere else.
pub fn Route.new(start: Point, drawn: [Point], radius: F64) -> Route {
  var legs = List<Leg>(), from = start, end = 0.0
  for to in drawn {
    if distance(from, to) > negligible * radius {
      end += distance(from, to)
      legs.push(Leg { segment: Segment { from, to }, end })
      from = to
    }
  }

  lead_in = distance(start, drawn.first() else start)
  Route { legs, start, lead_in, radius, paces: paces_in(end, radius) }
}

pub fn paces_in(length: F64, radius: F64) -> Size {
  if length <= negligible * radius { return 0 }
  (length / (pace * radius)).ceil().to_int() else panic("a route has a finite length")
}

pub fn Route.outset(self) -> Waypoint { Waypoint { spot: @start, along: 0.0, paces: 0 } }

// The spot that's nearest to `target`, from `from` along the route onward. The earliest wins a tie,
// even one that rounding has broken, as it may where a route doubles back.
pub fn Route.nearest(self, target: Point, from: F64) -> Waypoint {
  var along = from, spot = @spot_at(from)
  for leg in @legs_after(from) {
    short_of_end = (1.0 - leg.segment.nearest_fraction(target)) * leg.segment.length()
    candidate = max(leg.end - short_of_end, from)
    if distance(leg.at(candidate), target) < distance(spot, target) - negligible * @radius {
      (along, spot) = (candidate, leg.at(candidate))
    }
  }

  Waypoint { spot, along, paces: paces_in(along, @radius) }
}

// Nobody can draw a route from the body's exact center, so a lead-in within a pace doesn't count.
pub fn Route.has_length(self, from: Waypoint, to: Waypoint) -> Bool {
  uncounted = if @lead_in <= pace * @radius { @lead_in } else { 0.0 }
  to.along - max(from.along, uncounted) > negligible * @radius
}

fn Route.legs_after(self, along: F64) -> [Leg] {
  @legs[@legs.partition_point(leg => leg.end <= along)..]
}

pub fn Route.spot_at(self, along: F64) -> Point {
  leg = @legs_after(along).first() else return (@legs.last()?.segment.to else @start)
  leg.at(along)
}

// A vector of length 1, or none at the route's end.
pub fn Route.direction_at(self, along: F64) -> Point? {
  leg = try @legs_after(along).first()
  (leg.segment.to - leg.segment.from) / leg.segment.length()
}

pub fn Route.corners_after(self, along: F64) -> List<Point> {
  @legs_after(along).map(leg => leg.segment.to)
}
