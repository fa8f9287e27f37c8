// Searches the walls for rock that the character is near, or that lies between it and a spot.
import ./geometry { Point }
import ./scene { Scene }

// In radii. Rock holds the outline off by a little less than this.
const touch = 0.03

// This looks at the walls that are drawn, and not at the ones that the physics found nearby.
fn is_in_the_open(cave: Scene, polygon: [Point]) -> Bool {
  cave.walls.all(wall => geometry.is_clear_of(polygon, wall.border(), 0.0))
}

pub fn is_out_of_rock(cave: Scene, pose: [Point]) -> Bool {
  is_in_the_open(cave, cave.body.outline(pose))
}

pub fn is_at_rock(cave: Scene, pose: [Point]) -> Bool {
  (outline, margin) = (cave.body.outline(pose), touch * cave.body.radius())
  cave.walls.any(wall => not geometry.is_clear_of(outline, wall.border(), margin))
}

// Whether a spot is beyond some rock, as seen from `center`. One that's on or in the rock, as it is
// if the route is drawn along the floor, has no gap left to pass.
pub fn is_walled_off(cave: Scene, spot: Point, center: Point) -> Bool {
  is_in_the_open(cave, [spot]) and not is_in_the_open(cave, [spot, center])
}
