// A place on the route where the character waits, and how it takes the stretch that leads there.
import ./route { Waypoint }
import ./story { Timing }

pub data Stop { name: Text, place: Waypoint, timing: Timing, creep: Creep = :left_alone }

// What becomes of the stretch from the previous stop, or from the start. A scene is read with each
// creep `slowed`, as it asks to be, and `rehearsed` then decides which of them really are.
pub type Creep =
  | left_alone            // The pull keeps its usual speed.
  | slowed(frames: Size)  // The pull is spread evenly over this many frames.
  | paused(frames: Size)  // It keeps its speed, but if it's early, it pauses a pace short.

// The stretch is never over in fewer frames than this.
pub fn Creep.least_frames(self) -> Size {
  match self {
    :left_alone => 0
    :slowed(frames) | :paused(frames) => frames
  }
}

pub fn Creep.slowed_frames(self) -> Size {
  if self is :slowed(frames) { frames } else { 0 }
}

// `is_slower` says whether the stretch took under this many frames when it was played with no rock.
pub fn rehearsed(frames: Size, is_slower: Bool, has_rock: Bool, has_paces: Bool) -> Creep {
  claim if is_slower { result == :slowed(frames) }
  claim if has_rock { result.least_frames() == frames }

  if is_slower { return :slowed(frames) }

  // A shorter creep only matters if rock hurries the character.
  if not has_rock { return :left_alone }

  // A stretch with no paces has nowhere to pause.
  if has_paces { :paused(frames) } else { :slowed(frames) }
}
