// Points, segments and polygons. A polygon is a list of its corners, and the last joins the first.
import vectors { Vec2 }

pub type Point = Vec2<F64>

pub fn point(x: F64, y: F64) -> Point { Point { x, y } }

// The vector of length 1 at this angle from the x axis.
pub fn heading(angle: F64) -> Point { point(angle.cos(), angle.sin()) }

pub fn distance(a: Point, b: Point) -> F64 { (b - a).length() }

// Twice the triangle's area, which is negative if its corners turn the other way.
pub fn turn(a: Point, b: Point, c: Point) -> F64 { (b - a).cross(c - a) }

pub data Segment { from: Point, to: Point }

pub fn Segment.length(self) -> F64 { distance(@from, @to) }

pub fn Segment.at(self, fraction: F64) -> Point { @from.mix(@to, fraction) }

// How far along the segment its nearest point to `target` is, from 0 to 1.
pub fn Segment.nearest_fraction(self, target: Point) -> F64 {
  along = @to - @from
  squared = along.length_squared()
  if squared == 0.0 { 0.0 } else { ((target - @from).dot(along) / squared).clamp(0.0, 1.0) }
}

pub fn Segment.distance_to(self, target: Point) -> F64 {
  distance(@at(@nearest_fraction(target)), target)
}

// The distance between the nearest points of two segments, which is 0 if they cross.
pub fn Segment.gap_to(self, other: Segment) -> F64 {
  if @separates_ends_of(other) and other.separates_ends_of(self) { return 0.0 }
  min(
    min(@distance_to(other.from), @distance_to(other.to)),
    min(other.distance_to(@from), other.distance_to(@to)),
  )
}

// An end that's on this segment's line, give or take rounding, is on neither side.
fn Segment.separates_ends_of(self, other: Segment) -> Bool {
  rounding = 1e-12 * (@to - @from).length_squared()
  first = turn(@from, @to, other.from)
  second = turn(@from, @to, other.to)
  min(first, second) < -rounding and max(first, second) > rounding
}

pub fn Segment.bounds(self) -> Bounds { Bounds { low: @from.min(@to), high: @from.max(@to) } }

pub data Bounds { low: Point, high: Point }

pub fn Bounds.of(points: [Point]) -> Bounds {
  require points.size > 0

  var low = points[0], high = points[0]
  for each_point in points { (low, high) = (low.min(each_point), high.max(each_point)) }
  Bounds { low, high }
}

pub fn Bounds.grown(self, margin: F64) -> Bounds {
  Bounds { low: @low - point(margin, margin), high: @high + point(margin, margin) }
}

pub fn Bounds.overlaps(self, other: Bounds) -> Bool {
  @low.x <= other.high.x
    and other.low.x <= @high.x
    and @low.y <= other.high.y
    and other.low.y <= @high.y
}

pub fn side(polygon: [Point], index: Int) -> Segment {
  Segment {
    from: polygon[index],
    to: polygon[if index + 1 == polygon.size { 0 } else { index + 1 }],
  }
}

pub fn sides(polygon: [Point]) -> List<Segment> {
  List.filled_by(polygon.size, index => side(polygon, index))
}

// The area is negative if the corners turn the other way.
pub fn area(polygon: [Point]) -> F64 {
  var twice = 0.0
  for index in 2..polygon.size {
    twice += turn(polygon[0], polygon[index - 1], polygon[index])
  }

  twice / 2.0
}

// Uses the even-odd rule, so `border` may be the sides of several polygons, with holes.
pub fn encloses(border: [Segment], target: Point) -> Bool {
  crossings = border.count(edge => {
    (edge.from.y > target.y) != (edge.to.y > target.y)
      and (turn(edge.from, edge.to, target) > 0.0) == (edge.to.y > edge.from.y)
  })

  crossings % 2 == 1
}

// Returns a corner near which the polygon crosses itself or comes within `margin` of itself.
pub fn find_self_contact(polygon: [Point], margin: F64) -> Point? {
  edges = sides(polygon)
  for first, edge in edges {
    reach = edge.bounds().grown(margin)
    for second in first + 2..edges.size {
      if first == 0 and second == edges.size - 1 { continue }
      other = edges[second]
      if reach.overlaps(other.bounds()) and edge.gap_to(other) <= margin { return edge.from }
    }
  }

  none
}

// Whether a polygon is more than `margin` away from the solid that `border` encloses. Neither may
// hold the other, or any separate piece of it.
pub fn is_clear_of(polygon: [Point], border: [Segment], margin: F64) -> Bool {
  edges = sides(polygon)
  around = Bounds.of(polygon).grown(margin)
  for face in border {
    if not around.overlaps(face.bounds()) { continue }
    if encloses(edges, face.from) { return false }

    reach = face.bounds().grown(margin)
    if edges.any(edge => reach.overlaps(edge.bounds()) and edge.gap_to(face) <= margin) {
      return false
    }
  }

  not encloses(border, polygon[0])
}

// Each corner and side of a polygon that are within `reach` of each other, apart from a side and
// its own ends. A run of corners that's far from a side is passed over all at once.
pub fn corners_near_sides(polygon: [Point], reach: F64) -> List<(Size, Size)> {
  run_size = polygon.size.isqrt() + 1
  runs = polygon.chunks(run_size).map(run => Bounds.of(run))
  var pairs = List<(Size, Size)>()
  for index, edge in sides(polygon) {
    around = edge.bounds().grown(reach)
    for run, bounds in runs {
      if not around.overlaps(bounds) { continue }

      for corner in run * run_size..min((run + 1) * run_size, polygon.size) {
        spot = polygon[corner]
        if around.overlaps(Bounds { low: spot, high: spot })
            and corner != index
            and corner != (index + 1) % polygon.size
            and edge.distance_to(spot) <= reach {
          pairs.push((corner, index))
        }
      }
    }
  }

  pairs
}

// Adds points to an open line until no piece of it is longer than `longest`.
pub fn subdivided(line: [Point], longest: F64) -> List<Point> {
  require longest > 0.0

  var points = copy line.first_items(1)
  for index in 1..line.size {
    piece = Segment { from: line[index - 1], to: line[index] }
    parts = (piece.length() / longest).ceil().to_int() else panic("a line has a finite length")
    for part in 1..parts { points.push(piece.at(F64(part) / F64(parts))) }
    points.push(piece.to)
  }

  points
}

// Leaves out the points that an open line can do without and still stay within `tolerance` of all
// of them. Its two ends are kept. This is the Ramer-Douglas-Peucker method.
pub fn simplified(line: [Point], tolerance: F64) -> List<Point> {
  var points = copy line.first_items(1)
  var spans: List<(Int, Int)> = if line.size > 1 { [(0, line.size - 1)] } else { [] }
  while spans.pop() is some((first, last)) {
    chord = Segment { from: line[first], to: line[last] }
    between = line[first + 1..last]
    if between.find_max_by(corner => chord.distance_to(corner)) is some(worst)
        and chord.distance_to(between[worst]) > tolerance {
      spans.push((first + 1 + worst, last))
      spans.push((first, first + 1 + worst))
    } else {
      points.push(chord.to)
    }
  }

  points
}
