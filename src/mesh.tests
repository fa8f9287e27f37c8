import ./path_data

fn outline_of(path: Str) -> List<Point> { path_data.parse(path)[0].points }

// Triangles that all turn the same way, and whose unshared edges are just the outline, cover it
// exactly once.
fn expect_tiling(mesh: Mesh) {
  var edges = Set<(Int, Int)>(), covered = 0.0
  for [a, b, c] in mesh.triangles {
    size = turn(mesh.nodes[a], mesh.nodes[b], mesh.nodes[c]) / 2.0
    expect size > 0.0
    covered += size
    edges.extend([(a, b), (b, c), (c, a)])
  }

  expect edges.size == mesh.triangles.size * 3
  expect edges.keys().filter(((a, b)) => not edges.has((b, a))).sorted()
    == List.filled_by(mesh.outline_size, node => (node, (node + 1) % mesh.outline_size))
  expect Set.of(edges.map(((a, _)) => a)).size == mesh.nodes.size
  expect (covered / mesh.area - 1.0).abs() < 1e-9
}

test "round, straight, hollow and thin outlines are tiled, whichever way they're drawn" {
  drawn = outline_of(
    each(
      "M0 0A50 50 0 0 1 100 0A50 50 0 0 1 0 0Z",
      "M0 0V90H90V0Z",
      "M0 0H90V90H60V30H30V90H0Z",
      "M0 0L100 30L0 5Z",
      "M0 0H5000V1H0Z",
    )
  )

  mesh = fill(drawn)
  expect_tiling(mesh)
  expect (mesh.area / geometry.area(drawn).abs() - 1.0).abs() < 0.005
}

test "a disc has no slivers" {
  mesh = fill(path_data.ellipse(point(0.0, 0.0), point(50.0, 50.0)).points)
  net = Net { nodes: mesh.nodes }
  for [a, b, c] in mesh.triangles {
    expect min(net.angle_at(a, b, c), min(net.angle_at(b, c, a), net.angle_at(c, a, b))) > 0.25
  }
}

type Spokes = List<u8> where 3 <= it.size <= 16

test "any star is tiled" (spokes: Spokes) {
  corners = List.filled_by(spokes.size + 1, index => {
    angle = 2.0 * pi * F64(index % spokes.size) / F64(spokes.size)
    point(angle.cos(), angle.sin()) * (F64(spokes[index % spokes.size]) + 5.0)
  })

  expect_tiling(fill(corners, 0.3))
}

type GridLine = u8 where it < 5
type Scribble = List<(GridLine, GridLine)> where 1 <= it.size <= 7

test "a scribble on a small grid is tiled or refused" (scribble: Scribble) {
  corners = (scribble + [scribble[0]]).map(((x, y)) => point(F64(x), F64(y)))
  expect_tiling(fill(corners, 0.3) catch _ { return })
}

// It's 9000 long, and from 9000 down to about a hundred-thousandth wide.
test "a sliver of any width and angle is tiled or refused" (thinness: u8, angle: u8) {
  way = geometry.heading(pi * F64(angle) / 128.0)
  drawn = outline_of(each("M0 0H1V1H0Z", "M0 0H1L.3 1Z", "M0 0A.5 .5 0 0 1 1 0A.5 .5 0 0 1 0 0Z"))
  size = point(1.0, F64(0.5).pow(F64(thinness) * 30.0 / 255.0)) * 9000.0
  expect_tiling(fill(drawn.map(corner => (corner * size).rotate(way)), 0.6) catch e {
    expect e == :too_thin and size.y < 0.05
    return
  })
}

test "an outline with no inside, or that crosses itself, is refused" {
  expect fill(outline_of("M0 0H9Z")) fails :no_area
  expect fill(outline_of("M0 0L9 9V0L0 4Z")) fails :touches_itself(_)
  expect fill(outline_of("M0 0H9V9H20H0Z")) fails :touches_itself(_)
}

test "a part is thin by its width, and a corner or a slot doesn't make it so" {
  (path, thin_length) = each(
    ("M0 0H100V100H0Z", 0.0),
    ("M0 0H100L50 90Z", 0.0),
    ("M0 0H49.9V50H50.1V0H100V100H0Z", 0.0),
    ("M0 0H40V-60H55V0H100V100H0Z", 0.0),
    ("M0 0H40V-60H41V0H100V100H0Z", 120.0),
    ("M0 0H40V-60H49V0H100V100H0Z", 96.0),
  )

  body = fill(outline_of(path))
  sides = geometry.sides(body.outline(body.nodes))
  expect body.thin_sides().sum(at => sides[at].length()).round() == thin_length
}
