import ./film { ball_in }
import ./geometry { point }

test "the check on each frame sees rock that the body cuts, touches, holds or is inside" {
  cave = ball_in("M100-99H300V99H100ZM0 200h5v5Z", "M0 0H9")
  two_walls = Scene { ..cave, walls: cave.walls + ball_in("M-100-99V99", "M0 0H9").walls }
  (x, y, is_out) = each(
    (0.0, 0.0, true),
    (49.99, 0.0, true),
    (50.0, 0.0, false),
    (70.0, 0.0, false),
    (200.0, 0.0, false),
    (0.0, 200.0, false),
    (-90.0, 0.0, false),
  )

  expect is_out_of_rock(
    two_walls,
    cave.body.outline(cave.body.nodes).map(node => node + point(x, y)),
  ) == is_out
}
