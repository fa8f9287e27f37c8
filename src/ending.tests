import ./film { far_from_rock }
import ./frame { snapshot }
import ./geometry { heading, point }
import ./rope { Rope }

test "it's in shape if each point of its outline is within 0.15 radii, wherever its center is" {
  cave = far_from_rock("M0 0H9")
  first = snapshot(cave, SoftBody(cave.body, 100), Rope(cave.measured_route()), Story(100, 0).now())
  travel = point(300.0, -70.0)
  var frame = Frame {
    ..first,
    center: first.center + travel,
    pose: first.pose.map(node => node + travel),
  }

  (node, radii) = (each(0..first.pose.size), each(0.149, 0.151))
  frame.pose[node] += heading(F64(node)) * (radii * cave.body.radius())
  expect is_in_shape(cave, first, frame) == (radii < 0.15 or node >= cave.body.outline_size)
}
