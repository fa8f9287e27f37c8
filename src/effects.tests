import ./scene { Mood }
import ./story { Beat }

fn ball() -> Scene {
  scene.read(
    `{"width": 9, "height": 9, "body": {"ellipse": [0, 0, 50, 50]}, "mouth": [0, 20], "walls": [], "route": "M0 0H99"}`
  )
}

fn frame_of(cave: Scene, mood: Mood, age: Size) -> Frame {
  Frame {
    pose: cave.body.nodes,
    center: point(0.0, 0.0),
    forward: point(1.0, 0.0),
    rope: [point(99.0, 0.0)],
    route_percent: 0,
    beat: Beat { action: :pulling, age, progress: 0, bulk: 100, stops_passed: 0 },
    mood,
  }
}

fn points_in(shapes: [Shape]) -> List<Point> {
  shapes.flat_map(shape => shape.lines.flat_map(line => line.points))
}

test "a breath starts at the mouth and drifts ahead" {
  cave = ball()
  early = points_in(marks(cave, frame_of(cave, :exhaling, 0)))
  late = points_in(marks(cave, frame_of(cave, :exhaling, 15)))
  expect early.size > 0 and early.all(spot => geometry.distance(spot, point(0.0, 20.0)) < 20.0)
  expect late.size > 0 and late.all(spot => spot.x > 50.0)
}

test "a stuck character is red, with marks behind it that its body doesn't hide" {
  cave = ball()
  for age in 0..=story.ending_frames {
    shapes = marks(cave, frame_of(cave, :stuck, age))
    expect shapes.size == 6 and shapes.all(shape => shape.paint.opacity > 0.0)
    expect points_in(shapes[1..]).all(spot => spot.x < 0.0 and spot.length() > 48.0)
  }

  expect marks(cave, frame_of(cave, each(:happy, :straining), 0)) == []
}
