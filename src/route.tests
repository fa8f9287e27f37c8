import ./geometry { point }

type Corners = List<(u8, u8)> where 1 <= it.size <= 5

fn point_of(pair: (u8, u8)) -> Point { point(F64(pair.0), F64(pair.1)) }

test "no spot on the rest of the route is nearer than the nearest" (
  corners: Corners,
  earlier: (u8, u8),
  at: (u8, u8),
) {
  way = Route(point(0.0, 0.0), corners.map(point_of), 50.0)
  before = way.nearest(point_of(earlier), from: 0.0)
  target = point_of(at)
  place = way.nearest(target, before.along)
  expect before.along <= place.along and before.paces <= place.paces <= way.paces
  expect distance(place.spot, way.spot_at(place.along)) < 1e-9
  for step in 0..2000 {
    other = way.spot_at(before.along + F64(step))
    expect distance(place.spot, target) < distance(other, target) + 1e-4
  }
}

test "on a route that doubles back, the way out wins the tie" (turn: (u8, u8), at: (u8, u8)) {
  start = point(0.1, 0.7)
  way = Route(start, [point_of(turn), start, point_of(turn)], 50.0)
  expect way.nearest(point_of(at), from: 0.0).along <= distance(start, point_of(turn))
}
