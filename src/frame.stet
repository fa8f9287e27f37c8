// One frame of a film, with all that it takes to draw it.
import ./geometry { Point }
import ./moods { has_right_face, mood_in }
import ./rock_search { is_out_of_rock }
import ./rope { Rope }
import ./scene { Mood, Scene }
import ./soft_body { SoftBody, is_uncrossed }
import ./story { Beat }

pub data Frame {
  pose: List<Point>,
  center: Point,
  forward: Point,  // the direction of the pull
  rope: List<Point>,
  route_percent: Int,
  beat: Beat,
  mood: Mood,
}

pub fn snapshot(cave: Scene, body: SoftBody, rope: Rope, beat: Beat) -> Frame {
  claim is_uncrossed(result.pose, body.outline_size)
    and is_out_of_rock(cave, cave.body.outline(result.pose))
  claim result.beat == beat and has_right_face(cave, beat, result.mood)
  claim (result.mood == :stuck) == (beat.action == :stuck)
  claim (result.mood == :exhaling) == (beat.action == :exhaling)

  if not is_uncrossed(body.pose, body.outline_size) {
    panic("the skin keeps the outline uncrossed")
  }

  if not is_out_of_rock(cave, cave.body.outline(body.pose)) {
    panic("the rock keeps the outline out")
  }

  mood = mood_in(cave, beat, body.is_pinched())
  center = body.center()
  forward = rope.pull(center, beat.stops_passed).normalize_or_zero()
  Frame {
    pose: body.pose,
    center,
    forward,
    rope: rope.path_ahead(beat.stops_passed),
    route_percent: rope.route_percent(),
    beat,
    mood,
  }
}
