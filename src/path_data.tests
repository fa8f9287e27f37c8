import math { pi }
import ./geometry { area, distance }

fn points_of(text: Str) -> List<Point> { parse(text)[0].points }

fn is_same_line(a: [Point], b: [Point]) -> Bool {
  a.size == b.size and every index in 0..a.size { distance(a[index], b[index]) < 1e-9 }
}

test "absolute, relative and repeated commands draw the same square" {
  corners = [point(1.0, 1.0), point(3.0, 1.0), point(3.0, 3.0), point(1.0, 3.0), point(1.0, 1.0)]
  text = each("M1 1 L3 1 L3 3 L1 3 Z", "M1,1 3,1 3,3 1,3 1,1z", "m1 1h2v2h-2z", "M1 1H3V3l-2 0z")
  expect parse(text) == [Line { points: copy corners, is_closed: true }]
}

test "numbers may run together" {
  expect points_of("M1.5.5-2e1+3") == [point(1.5, 0.5), point(-20.0, 3.0)]
}

test "a relative move starts from where the last line ended or closed" {
  expect parse("M0 0h5m1 1h1v1zm1 1h1").map(line => line.points[0])
    == [point(0.0, 0.0), point(6.0, 1.0), point(7.0, 2.0)]
}

test "curves pass through their known midpoints" {
  expect distance(points_of("M0 0C0 8 8 8 8 0")[12], point(4.0, 6.0)) < 1e-9
  expect distance(points_of("M0 0Q4 8 8 0")[12], point(4.0, 4.0)) < 1e-9
}

test "smooth curves reflect the last handle" {
  expect is_same_line(
    points_of("M0 0C0 8 8 8 8 0s8-8 8 0"),
    points_of("M0 0C0 8 8 8 8 0 8-8 16-8 16 0"),
  )
  expect is_same_line(points_of("M0 0Q4 8 8 0T16 0"), points_of("M0 0Q4 8 8 0 12-8 16 0"))
}

test "an arc's flags choose its center and its length" {
  (flags, center, size) = each(
    ("0 1", point(0.0, 10.0), pi / 4.0 - 0.5),
    ("0 0", point(10.0, 0.0), 0.5 - pi / 4.0),
    ("1 1", point(10.0, 0.0), pi * 0.75 + 0.5),
    ("10", point(0.0, 10.0), -pi * 0.75 - 0.5),
  )

  points = points_of("M0 0A10 10 30 {flags} 10 10")
  expect points.all(on_arc => (distance(on_arc, center) - 10.0).abs() < 1e-9)
  expect (area(points) / 100.0 - size).abs() < 0.01
}

test "an arc's radii grow to fit, and with none it's a line" {
  expect (area(points_of("M0 0A1 2 0 0 1 20 0")) - pi * 100.0).abs() < 1.0
  expect points_of("M0 0A0 5 0 0 1 20 0") == [point(0.0, 0.0), point(20.0, 0.0)]
}

test "an ellipse has the right area" {
  expect (area(ellipse(point(5.0, 5.0), point(2.0, 3.0)).points) - pi * 6.0).abs() < 0.02
}

test "mistakes are located" {
  expect parse("") fails BadPath { offset: 0, .. }
  expect parse("L1 1") fails BadPath { offset: 0, .. }
  expect parse("M1 1") fails BadPath { expected: "something to draw", .. }
  expect parse("M1 1 X") fails BadPath { offset: 5, .. }
  expect parse("M1 1 L2") fails BadPath { offset: 7, .. }
  expect parse("M1 1 L2 1e9") fails BadPath { offset: 8, .. }
  expect parse("M1 1 2 2Z 3") fails BadPath { offset: 10, expected: "a command" }
  expect parse("M1 1 A1 1 0 2 0 3 3") fails BadPath { offset: 12, .. }
}
