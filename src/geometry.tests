fn square(low: F64, high: F64) -> List<Point> {
  [point(low, low), point(high, low), point(high, high), point(low, high)]
}

fn segment(x1: F64, y1: F64, x2: F64, y2: F64) -> Segment {
  Segment { from: point(x1, y1), to: point(x2, y2) }
}

test "a polygon's area has the sign of its direction" {
  expect area(square(1.0, 4.0)) == 9.0
  expect area(square(1.0, 4.0).reversed()) == -9.0
  expect area([]) == 0.0
}

test "a hole isn't enclosed" {
  border = sides(square(0.0, 9.0)) + sides(square(3.0, 6.0))
  expect encloses(border, point(1.0, 3.0))
  expect not encloses(border, point(4.0, 4.0))
  expect not encloses(border, point(-1.0, 3.0))
}

test "the gap between segments that cross, touch, line up or are just a point" {
  base = segment(0.0, 0.0, 4.0, 0.0)
  expect base.gap_to(segment(2.0, -1.0, 2.0, 1.0)) == 0.0
  expect base.gap_to(segment(2.0, 0.0, 2.0, 1.0)) == 0.0
  expect base.gap_to(segment(6.0, 0.0, 9.0, 0.0)) == 2.0
  expect base.gap_to(segment(7.0, 4.0, 7.0, 4.0)) == 5.0
}

test "a bow tie touches itself, and a square doesn't" {
  bow_tie = [point(0.0, 0.0), point(2.0, 2.0), point(2.0, 0.0), point(0.0, 2.0)]
  expect find_self_contact(bow_tie, 0.01) == point(0.0, 0.0)
  expect find_self_contact(square(0.0, 1.0), 0.01) is none
}

test "subdividing cuts a long piece evenly" {
  expect subdivided([point(0.0, 0.0), point(4.0, 0.0), point(4.0, 1.0)], 3.0)
    == [point(0.0, 0.0), point(2.0, 0.0), point(4.0, 0.0), point(4.0, 1.0)]
}

test "a simplified line passes near every point, and keeps its ends" (corners: List<(u8, u8)>) {
  line = corners.map(((x, y)) => point(F64(x), F64(y)))
  kept = simplified(line, 3.0)
  expect kept.first() == line.first() and kept.last() == line.last()
  expect line.all(corner => sides(kept).any(piece => piece.distance_to(corner) <= 3.0))
}

test "simplifying drops the points on a straight run" {
  corners = square(0.0, 8.0)
  expect simplified(subdivided(corners, 1.0), 0.01) == corners
}

test "every corner that's near a side is found" (corners: List<(u8, u8)>, reach: u8) {
  polygon = corners.map(((x, y)) => point(F64(x), F64(y)))
  var expected = List<(Size, Size)>()
  for index, edge in sides(polygon) {
    for corner, spot in polygon {
      is_end = corner == index or corner == (index + 1) % polygon.size
      if not is_end and edge.distance_to(spot) <= F64(reach) { expected.push((corner, index)) }
    }
  }

  expect corners_near_sides(polygon, F64(reach)) == expected
}

// The checks on each frame rest on `find_self_contact` and `is_clear_of`, so both are compared with
// a model in whole numbers. On so small a grid, corners often coincide or line up.
type GridLine = u8 where it < 7
data Spot { x: GridLine, y: GridLine }
type Scribble = List<Spot> where 3 <= it.size <= 6

fn points_of(spots: [Spot]) -> List<Point> { spots.map(spot => point(F64(spot.x), F64(spot.y))) }

fn side_of(a: Spot, b: Spot, c: Spot) -> Int {
  ((Int(b.x) - a.x) * (Int(c.y) - a.y) - (Int(b.y) - a.y) * (Int(c.x) - a.x)).sign()
}

fn lies_on(a: Spot, b: Spot, c: Spot) -> Bool {
  side_of(a, b, c) == 0
    and min(a.x, b.x) <= c.x <= max(a.x, b.x)
    and min(a.y, b.y) <= c.y <= max(a.y, b.y)
}

fn meet(a: Spot, b: Spot, c: Spot, d: Spot) -> Bool {
  (side_of(a, b, c) * side_of(a, b, d) < 0 and side_of(c, d, a) * side_of(c, d, b) < 0)
    or lies_on(a, b, c)
    or lies_on(a, b, d)
    or lies_on(c, d, a)
    or lies_on(c, d, b)
}

fn pieces(spots: [Spot]) -> List<(Spot, Spot)> {
  List.filled_by(spots.size, at => (spots[at], spots[(at + 1) % spots.size]))
}

// A fan of triangles covers the inside an odd number of times. The spot is nudged off the fan's
// spokes, by too little to cross a side that it wasn't on.
fn holds(spots: [Spot], spot: Spot) -> Bool {
  is_left = pieces(spots).map(((a, b)) => {
    [(spots[0], a), (a, b), (b, spots[0])].count(((from, to)) => {
      (side_of(from, to, spot), Int(to.x) - from.x, Int(from.y) - to.y) > (0, 0, 0)
    })
  })

  var layers = 0
  for at, (a, b) in pieces(spots) {
    if side_of(spots[0], a, b) != 0 and is_left[at] is 0 | 3 { layers += 1 }
  }

  layers % 2 == 1
}

// Rounding aside, sides on the grid that don't meet are much further apart than this.
const a_hair = 1e-9

test "a polygon touches itself just when two sides that aren't neighbors meet" (spots: Scribble) {
  var is_touching = false
  for first, (a, b) in pieces(spots) {
    for second, (c, d) in pieces(spots) {
      if 1 < second - first < spots.size - 1 and meet(a, b, c, d) { is_touching = true }
    }
  }

  expect (find_self_contact(points_of(spots), a_hair) is not none) == is_touching
}

test "a polygon is clear of a solid just when they share no point" (
  body: [Spot; 3],
  rock: Scribble,
) {
  is_shared = pieces(body).any(((a, b)) => pieces(rock).any(((c, d)) => meet(a, b, c, d)))
    or body.any(spot => holds(rock, spot))
    or rock.any(spot => holds(body, spot))
  expect is_clear_of(points_of(body), sides(points_of(rock)), a_hair) == not is_shared
}

test "a polygon in a hollow is clear of the solid, unless it's around an island" {
  hollow = sides(square(0.0, 20.0)) + sides(square(5.0, 15.0))
  expect is_clear_of(square(6.0, 14.0), hollow, 0.9)
  expect not is_clear_of(square(6.0, 14.0), hollow, 1.0)
  expect not is_clear_of(square(1.0, 4.0), hollow, 0.0)
  expect not is_clear_of(square(6.0, 14.0), hollow + sides(square(9.0, 11.0)), 0.0)
}
