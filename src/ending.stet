// Decides when a film whose story is over really ends. It plays on for an arrival that's out of
// shape, or for a stuck character that may be slipping free.
import ./frame { Frame }
import ./geometry { distance }
import ./rock_search { is_near_rock }
import ./scene { Scene }
import ./soft_body { SoftBody }
import ./story { Story }

// In radii. A character that's in shape may have a point this far from where it was drawn.
const most_misshape = 0.15

// A film that plays on ends once the character has been in shape for this many frames running.
const settling_frames = 24

// Whether the outline is where it was in the first frame, once the two centers are put together.
pub fn is_in_shape(cave: Scene, first: Frame, frame: Frame) -> Bool {
  travel = frame.center - first.center
  for node, drawn in cave.body.outline(first.pose) {
    if not (distance(frame.pose[node] - travel, drawn) <= most_misshape * cave.body.radius()) {
      return false
    }
  }

  true
}

// Whether the character is in shape in each of the `count` frames before frame `end`.
pub spec fn was_in_shape(cave: Scene, frames: [Frame], end: Int, count: Int) -> Bool {
  0 < count <= end <= frames.size
    and every at in end - count..end { is_in_shape(cave, frames[0], frames[at]) }
}

// One frame in shape will do for a film that ends on time.
pub fn has_settled(cave: Scene, frames: [Frame], story: Story) -> Bool {
  count = if story.overtime() == 0 { 1 } else { settling_frames }
  frames.last_items(count).all(frame => is_in_shape(cave, frames[0], frame))
}

// A character that has slipped free may still brush the rock, so that has to be pushing it back.
pub fn may_end(cave: Scene, frames: [Frame], story: Story, body: SoftBody) -> Bool {
  if story.now().action == :stuck {
    body.is_pushed_back and is_near_rock(cave, frames[frames.size - 1].pose)
  } else {
    has_settled(cave, frames, story)
  }
}
