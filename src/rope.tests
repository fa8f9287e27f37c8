import ./geometry { point }

// A straight way to `bend`, and then a turn of up to a right angle. The route may end anywhere.
test "the hand never waits for a character that's further along the route" (
  bend: u8,
  turn: i8,
  end: u8,
  ahead: u8,
  aside: i8,
) {
  corner = point(F64(bend), 0.0)
  onward = geometry.heading(F64(turn).to_radians() * 90.0 / 128.0)
  spot_at = [F64(end), F64(ahead)].map(along => {
    if along <= F64(bend) { point(along, 0.0) } else { corner + onward * (along - F64(bend)) }
  })

  corners: List<Point> = if end <= bend { [spot_at[0]] } else { [corner, spot_at[0]] }
  center = spot_at[1] + point(0.0, F64(aside) / 8.0)
  var rope = Rope(Route(point(0.0, 0.0), corners, 50.0))
  for _ in 0..rope.goal { rope.walk(center, rope.goal) }
  expect rope.walked() >= F64(min(ahead, end)) - 16.0
}
