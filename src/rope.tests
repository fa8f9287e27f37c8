import ./geometry { point }

type Corners = List<(u8, u8)> where 1 <= it.size <= 5

fn point_of(pair: (u8, u8)) -> Point { point(F64(pair.0), F64(pair.1)) }

test "no spot on the rest of the route is nearer than the nearest" (
  corners: Corners,
  earlier: (u8, u8),
  at: (u8, u8),
) {
  way = Rope(point(0.0, 0.0), corners.map(point_of), 50.0)
  before = way.nearest(point_of(earlier), from: 0.0)
  target = point_of(at)
  place = way.nearest(target, before.along)
  expect before.along <= place.along and before.paces <= place.paces <= way.goal
  expect distance(place.spot, way.spot_at(place.along)) < 1e-9
  for step in 0..2000 {
    other = way.spot_at(before.along + F64(step))
    expect distance(place.spot, target) < distance(other, target) + 1e-4
  }
}

test "on a route that doubles back, the way out wins the tie" (turn: (u8, u8), at: (u8, u8)) {
  start = point(0.1, 0.7)
  way = Rope(start, [point_of(turn), start, point_of(turn)], 50.0)
  expect way.nearest(point_of(at), from: 0.0).along <= distance(start, point_of(turn))
}

// A straight way to `bend`, and then a turn of up to a right angle. The route may end anywhere.
test "the hand never waits for a character that's further along the route" (
  bend: u8,
  turn: i8,
  end: u8,
  ahead: u8,
  aside: i8,
) {
  corner = point(F64(bend), 0.0)
  onward = geometry.heading(F64(turn).to_radians() * 90.0 / 128.0)
  spot_at = [F64(end), F64(ahead)].map(along => {
    if along <= F64(bend) { point(along, 0.0) } else { corner + onward * (along - F64(bend)) }
  })

  route: List<Point> = if end <= bend { [spot_at[0]] } else { [corner, spot_at[0]] }
  center = spot_at[1] + point(0.0, F64(aside) / 8.0)
  var rope = Rope(point(0.0, 0.0), route, 50.0)
  for _ in 0..rope.goal { rope.walk(center, rope.goal) }
  expect rope.walked() >= F64(min(ahead, end)) - 16.0
}
