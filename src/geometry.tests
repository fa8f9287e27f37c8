fn square(low: F64, high: F64) -> List<Point> {
  [point(low, low), point(high, low), point(high, high), point(low, high)]
}

fn segment(x1: F64, y1: F64, x2: F64, y2: F64) -> Segment {
  Segment { from: point(x1, y1), to: point(x2, y2) }
}

test "a polygon's area has the sign of its direction" {
  expect area(square(1.0, 4.0)) == 9.0
  expect area(square(1.0, 4.0).reversed()) == -9.0
  expect area([]) == 0.0
}

test "a hole isn't enclosed" {
  border = sides(square(0.0, 9.0)) + sides(square(3.0, 6.0))
  expect encloses(border, point(1.0, 3.0))
  expect not encloses(border, point(4.0, 4.0))
  expect not encloses(border, point(-1.0, 3.0))
}

test "the gap between segments that cross, touch, line up or are just a point" {
  base = segment(0.0, 0.0, 4.0, 0.0)
  expect base.gap_to(segment(2.0, -1.0, 2.0, 1.0)) == 0.0
  expect base.gap_to(segment(2.0, 0.0, 2.0, 1.0)) == 0.0
  expect base.gap_to(segment(6.0, 0.0, 9.0, 0.0)) == 2.0
  expect base.gap_to(segment(7.0, 4.0, 7.0, 4.0)) == 5.0
}

test "a bow tie touches itself, and a square doesn't" {
  bow_tie = [point(0.0, 0.0), point(2.0, 2.0), point(2.0, 0.0), point(0.0, 2.0)]
  expect find_self_contact(bow_tie, 0.01) == point(0.0, 0.0)
  expect find_self_contact(square(0.0, 1.0), 0.01) is none
}

test "subdividing cuts a long piece evenly" {
  expect subdivided([point(0.0, 0.0), point(4.0, 0.0), point(4.0, 1.0)], 3.0)
    == [point(0.0, 0.0), point(2.0, 0.0), point(4.0, 0.0), point(4.0, 1.0)]
}

test "a simplified line passes near every point, and keeps its ends" (corners: List<(u8, u8)>) {
  line = corners.map(((x, y)) => point(F64(x), F64(y)))
  kept = simplified(line, 3.0)
  expect kept.first() == line.first() and kept.last() == line.last()
  expect line.all(corner => sides(kept).any(piece => piece.distance_to(corner) <= 3.0))
}

test "simplifying drops the points on a straight run" {
  corners = square(0.0, 8.0)
  expect simplified(subdivided(corners, 1.0), 0.01) == corners
}

test "every corner that's near a side is found" (corners: List<(u8, u8)>, reach: u8) {
  polygon = corners.map(((x, y)) => point(F64(x), F64(y)))
  var expected = List<(Size, Size)>()
  for index, edge in sides(polygon) {
    for corner, spot in polygon {
      is_end = corner == index or corner == (index + 1) % polygon.size
      if not is_end and edge.distance_to(spot) <= F64(reach) { expected.push((corner, index)) }
    }
  }

  expect corners_near_sides(polygon, F64(reach)) == expected
}
