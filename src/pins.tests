import random
import ./geometry { distance, point }

fn square_body() -> Mesh { mesh.fill(path_data.parse("M0 0H255V255H0Z")[0].points, 0.5) }

fn skewed(spot: Point) -> Point { point(2.0 * spot.x + spot.y - 7.0, 0.5 * spot.y + 3.0) }

test "a pin starts where it was drawn, inside its triangle, and stretches with it" (x: u8, y: u8) {
  body = square_body()
  spot = point(F64(x), F64(y))
  pinned = pin(body, spot)
  expect distance(pinned.position(body.nodes), spot) < 1e-9
  expect min(pinned.along_first, pinned.along_second) > -1e-9
  expect pinned.along_first + pinned.along_second < 1.0 + 1e-9
  expect distance(pinned.position(body.nodes.map(skewed)), skewed(spot)) < 1e-9
}

test "a hat may stick out, but a point far from the body is refused" {
  body = square_body()
  brim = point(100.0, -30.0)
  expect distance(pin(body, brim).position(body.nodes.map(skewed)), skewed(brim)) < 1e-9
  expect pin(body, point(100.0, -90.0)) fails OffTheBody { .. }
  expect pin_line(body, path_data.parse("M9 9H900000")[0]) fails OffTheBody {
    spot: point(900000.0, 9.0),
  }
}

test "a bobble on a whisker turns with it" (angle: u8) {
  body = mesh.fill(path_data.parse("M0 0H127.9L128-99L128.1 0H255V255H0Z")[0].points, 0.5)
  way = geometry.heading(F64(angle) / 40.0)
  spot = point(140.0, -110.0)
  turned = pin(body, spot).position(body.nodes.map(node => node.rotate(way)))
  expect distance(turned, spot.rotate(way)) < 1e-6
}

test "a straight line bends with the body" {
  body = square_body()
  line = pin_line(body, path_data.parse("M20 100H230")[0])
  arched = body.nodes.map(node => point(node.x, node.y + (node.x - 125.0).abs()))
  heights = line.pins.map(pinned => pinned.position(arched).y)
  expect heights[0] - heights[heights.size / 2] > 50.0
}

// The spike is from a pinpoint to a stump, and from 100 down to 0.02 wide. The body's radius is at
// least 144, so no node is jostled by more than a hundredth of that.
test "a point that sticks out from any part stays near it, however the body is jostled" (
  thinness: u8,
  height: u8,
  aim: (i8, i8),
  seed: u32,
) {
  half = 50.0 * F64(0.5).pow(F64(thinness) / 21.0)
  tip = point(128.0, -1.0 - F64(height))
  drawn = path_data.parse("M0 0H{tip.x - half}L{tip.x} {tip.y}L{tip.x + half} 0H255V255H0Z")
  body = mesh.fill(drawn[0].points, 0.5)
  spot = tip + point(F64(aim.0), F64(aim.1)) / 3.0
  pinned = pin(body, spot)
  expect distance(pinned.position(body.nodes), spot) < 1e-6

  var rng = random.new(seed)
  pose = body.nodes.map(node => node + point(rng.float() - 0.5, rng.float() - 0.5) * 2.0)
  expect gap_to(body.outline(pose), pinned.position(pose))
    < 2.0 * gap_to(body.outline(body.nodes), spot) + 3.0
}

fn gap_to(outline: [Point], spot: Point) -> F64 {
  geometry.sides(outline).map(side => side.distance_to(spot)).min() else panic("it has sides")
}
