// Searches the walls that are drawn, and not just the ones that the physics found nearby.
//
// These are all the ways in which the program asks whether the character has met rock. The first
// three are about distance, in radii, and the rest are about how rock pushed in the last frame.
//
//   is_out_of_rock           No rock touches or overlaps it. Every frame is checked for this.
//   is_near_rock             Some is within 0.03. Only then may it breathe out or look stuck.
//   SoftBody.has_contact     A node's side could be pushed in the next step, so some is within
//                            0.032. That node isn't drawn back into shape.
//   SoftBody.is_pushed       Rock did more than brush it. That holds off a wriggle.
//   SoftBody.is_pinched      It was pushed from opposite sides. It strains, and can't breathe in.
//   SoftBody.is_pushed_back  Rock undid half the pull. If it's stuck, it isn't slipping free.
//   Rope.is_snagged          It's pushed, or the rope has been taut ever since it was. Only then
//                            does a creep wait for it.
import ./geometry { Point }
import ./scene { Scene }

// In radii. Rock holds the outline off by a little less than this.
const near_distance = 0.03

// The polygon may be an outline, a line between two points or just one point.
pub fn is_out_of_rock(cave: Scene, polygon: [Point]) -> Bool {
  cave.walls.all(wall => geometry.is_clear_of(polygon, wall.border(), 0.0))
}

pub fn is_near_rock(cave: Scene, pose: [Point]) -> Bool {
  (outline, margin) = (cave.body.outline(pose), near_distance * cave.body.radius())
  cave.walls.any(wall => not geometry.is_clear_of(outline, wall.border(), margin))
}

// Whether a spot is beyond some rock, as seen from `center`. One that's on or in the rock, as it is
// if the route is drawn along the floor, has no gap left to pass.
pub fn is_walled_off(cave: Scene, spot: Point, center: Point) -> Bool {
  is_out_of_rock(cave, [spot]) and not is_out_of_rock(cave, [spot, center])
}
