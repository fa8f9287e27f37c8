import ./geometry { distance }
import ./path_data

const still = point(0.0, 0.0)

fn ball() -> Mesh {
  mesh.fill(path_data.ellipse(point(0.0, 0.0), point(10.0, 10.0)).points, 0.6)
}

fn open_air() -> Rock { Rock([], 10.0) }

fn faces_of(path: Str) -> List<geometry.Segment> {
  path_data.parse(path).flat_map(line => geometry.sides(line.points))
}

fn SoftBody.area(self) -> F64 { geometry.area(@pose[..@outline_size]) }

// How far the node that's most out of place is from where it was drawn, apart from the body's
// travel.
fn SoftBody.distortion(self) -> F64 {
  travel = @center() - @flesh.mean(@drawn)
  List.filled_by(@pose.size, node => distance(@pose[node] - travel, @drawn[node])).max() else 0.0
}

test "a body that's left alone stays as it was drawn" {
  var body = SoftBody(ball(), 50)
  for _ in 0..12 { body.advance(still, 100, open_air()) }
  expect body.distortion() < 0.05 and body.center().length() < 0.1
}

test "a pulled body stretches and keeps its bulk, and then wobbles back into shape" {
  drawn = ball()
  var body = SoftBody(drawn, 50)
  for _ in 0..12 {
    body.advance(point(20.0, 0.0), 100, open_air())
    expect (body.area() / drawn.area - 1.0).abs() < 0.005
  }

  expect body.center().x > 10.0 and body.distortion() > 0.5

  var swings = 0, was_wide = true
  for _ in 0..72 {
    body.advance(still, 100, open_air())
    bounds = geometry.Bounds.of(body.pose)
    is_wide = bounds.high.x - bounds.low.x > bounds.high.y - bounds.low.y
    if is_wide != was_wide { swings += 1 }
    was_wide = is_wide
  }

  expect swings >= 4 and body.distortion() < 0.15
}

test "a body shrinks to the bulk that it's given, but not past its limit" {
  drawn = ball()
  var body = SoftBody(drawn, 80)
  for bulk in reverse 70..100 {
    body.advance(still, bulk, open_air())
    expect body.area() >= drawn.area * 0.8
    expect body.area() / drawn.area < F64(max(bulk, 80)) / 100.0 + 0.005
  }
}

test "not even a violent pull takes the body through a thin wall or onto a needle" {
  faces = faces_of(each("M15-99V99", "M13 1H60M30-99V99", "M12-12L60 0M60 0L12 12"))
  var body = SoftBody(ball(), 50)
  for _ in 0..20 {
    body.advance(point(150.0, 0.0), 100, Rock(faces, 10.0))
    outline = geometry.sides(body.pose[..body.outline_size])
    expect faces.all(face => outline.all(edge => edge.gap_to(face) > 0.0))
    expect faces.all(face => not geometry.encloses(outline, face.from))
  }

  expect 5.0 < body.center().x < 60.0
}

test "a body that's rammed into a wall keeps its bulk, and doesn't freeze" {
  drawn = mesh.fill(path_data.parse("M0 0H20V20H0Z")[0].points, 0.6)
  var body = SoftBody(drawn, 100)
  wall = Rock(faces_of("M20.2-99V99"), drawn.radius())
  for _ in 0..3 { body.advance(still, 100, wall) }

  start = body.center()
  var pushes = Pushes {}
  for _ in 0..20 {
    next = body.pose.map(place => place + point(0.12, 0.05))
    body.move_toward(next, wall.survey(body.pose[..body.outline_size]), edit pushes)
  }

  expect body.center().y - start.y > 0.2 and body.area() >= drawn.area
}

test "a funnel pinches the body, and one wall doesn't" {
  (path, is_pinched) = each(("M0-14L40 0L0 14L50 0Z", true), ("M12-99V99", false))
  var body = SoftBody(ball(), 50)
  for _ in 0..36 {
    body.advance(point(5.0, 0.0), 100, Rock(faces_of(path), 10.0))
  }

  expect body.is_pinched() == is_pinched
}

expect (F64(steps_per_frame * story.frames_per_second) * step_seconds - 1.0).abs() < 1e-9
