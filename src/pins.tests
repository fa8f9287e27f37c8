import ./geometry { distance, point }

fn square_body() -> Mesh { mesh.fill(path_data.parse("M0 0H255V255H0Z")[0].points, 0.5) }

fn skewed(spot: Point) -> Point { point(2.0 * spot.x + spot.y - 7.0, 0.5 * spot.y + 3.0) }

test "a pin starts where it was drawn, inside its triangle, and stretches with it" (x: u8, y: u8) {
  body = square_body()
  spot = point(F64(x), F64(y))
  pinned = pin(body, spot)
  expect distance(pinned.position(body.nodes), spot) < 1e-9
  expect min(pinned.along_first, pinned.along_second) > -1e-9
  expect pinned.along_first + pinned.along_second < 1.0 + 1e-9
  expect distance(pinned.position(body.nodes.map(skewed)), skewed(spot)) < 1e-9
}

test "a hat may stick out, but a point far from the body is refused" {
  body = square_body()
  brim = point(100.0, -30.0)
  expect distance(pin(body, brim).position(body.nodes.map(skewed)), skewed(brim)) < 1e-9
  expect pin(body, point(100.0, -90.0)) fails OffTheBody { .. }
  expect pin_line(body, path_data.parse("M9 9H900000")[0]) fails OffTheBody {
    spot: point(900000.0, 9.0),
  }
}

test "a straight line bends with the body" {
  body = square_body()
  line = pin_line(body, path_data.parse("M20 100H230")[0])
  arched = body.nodes.map(node => point(node.x, node.y + (node.x - 125.0).abs()))
  heights = line.pins.map(pinned => pinned.position(arched).y)
  expect heights[0] - heights[heights.size / 2] > 50.0
}
