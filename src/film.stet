// Plays a scene: the rope pulls, the body squeezes and the story decides when it breathes.
import ./ending { has_settled, is_in_shape, may_end, was_in_shape }
import ./frame { Frame, snapshot }
import ./geometry { Point, distance }
import ./hand { are_halts_for, lay_rope, move_hand, reaches_nothing_through_rock, route_end }
import ./moods { has_right_face }
import ./rock { Rock }
import ./rock_search { is_near_rock, is_out_of_rock, is_walled_off }
import ./rope { Rope }
import ./scene { Scene }
import ./soft_body { SoftBody, holds_area, is_uncrossed }
import ./story { Beat, Percent, Story, follows_stall, patience, swinging_patience, utmost_patience }

// In radii. A body that's at rest may still creep or quiver this far.
const most_stir = 0.15

pub data Film { frames: List<Frame>, story: Story, ends_in_shape: Bool }

pub fn shoot(cave: Scene, limit: Percent) -> Film {
  claim terminates
  claim result.story.limit == limit and result.story.is_over()

  // The frames tell the story, whose own claims say when the character may breathe or give up.
  claim result.frames.size == result.story.beats.size
  claim every number, frame in result.frames { frame.beat == result.story.beats[number] }
  claim every frame in result.frames { (frame.mood == :stuck) == (frame.beat.action == :stuck) }
  claim every frame in result.frames {
    (frame.mood == :exhaling) == (frame.beat.action == :exhaling)
  }

  // The story's stops are the scene's. One lends its name to the mood for just its wait, and only
  // if a feature lists it.
  claim are_halts_for(result.story.stops, cave.stops)
  claim every frame in result.frames { has_right_face(cave, frame.beat, frame.mood) }

  // It's the body that stalls before a breath, and not just the rope.
  claim every number, frame in result.frames {
    if frame.beat.begins_breath() {
      has_come_to_rest(result.frames, number, cave.body.radius())
        or follows_stall(result.story.beats, number, swinging_patience)
    }
  }

  // It doesn't breathe out, look stuck or end stuck with no rock near it.
  claim every number in 1..result.frames.size {
    if result.frames[number].beat.begins_breath() or result.frames[number].beat.action == :stuck {
      is_held(cave, result.frames, result.story.beats, number - 1)
    }
  }

  claim if result.story.now().action == :stuck {
    is_held(cave, result.frames, result.story.beats, result.frames.size - 1)
  }

  // Nor does the rope reach the end of the route on the other side of a wall from the body.
  claim every number in 1..result.frames.size {
    if result.frames[number - 1].beat.progress < result.story.goal
        and result.frames[number].beat.progress == result.story.goal {
      not is_walled_off(cave, route_end(cave), result.frames[number - 1].center)
    }
  }

  // The same goes for each stop.
  claim every number in 1..result.frames.size {
    every index, stop in cave.stops {
      if result.frames[number - 1].beat.progress
          < result.story.stops[index].progress
          <= result.frames[number].beat.progress {
        not is_walled_off(cave, stop.place.spot, result.frames[number - 1].center)
      }
    }
  }

  // These are about the outline that's drawn, and not just the bulk that it's aiming for. The first
  // makes its area the area that it covers, with each spot counted once.
  claim every frame in result.frames { is_uncrossed(frame.pose, cave.body.outline_size) }
  claim every frame in result.frames { keeps_bulk(cave, limit, frame.pose) }
  claim every frame in result.frames { is_out_of_rock(cave, cave.body.outline(frame.pose)) }

  claim result.ends_in_shape == was_in_shape(cave, result.frames, result.frames.size, 1)

  // Frames are added only to an arrival that's out of shape, and only until it has been in shape
  // for a second. If it ends out of shape, ten more seconds were tried, and none of them kept.
  spec added = result.story.overtime()
  claim if added > 0 {
    result.story.now().action == :arrived
      and not was_in_shape(cave, result.frames, result.frames.size - added, 1)
      and was_in_shape(cave, result.frames, result.frames.size, 24)
  }

  claim every end in result.frames.size - added..result.frames.size {
    not was_in_shape(cave, result.frames, end, 24)
  }

  claim if result.story.now().action == :arrived and not result.ends_in_shape {
    SoftBody.advance.calls.size == result.frames.size - 1 + 240
  }

  radius = cave.body.radius()
  walls = Rock(cave.walls.flat_map(wall => wall.border()), radius)
  var body = SoftBody(cave.body, limit)
  var (rope, halts) = lay_rope(cave)
  var story = Story(limit, rope.goal, halts)
  var frames: List<Frame> = [snapshot(cave, body, rope, story.now())]
  while not story.is_over() or (story.may_play_on() and not may_end(cave, frames, story, body)) {
    decreases (story.stops.size - story.reached.size, story.most_frames_left())
    invariant story.goal == rope.goal and frames[frames.size - 1].beat.progress == rope.progress()
    invariant frames.size == story.beats.size
    invariant every number, frame in frames { frame.beat == story.beats[number] }
    invariant SoftBody.advance.calls.size == frames.size - 1

    // The proof is slow without this.
    invariant every frame in frames {
      (frame.mood == :stuck) == (frame.beat.action == :stuck)
        and (frame.mood == :exhaling) == (frame.beat.action == :exhaling)
        and has_right_face(cave, frame.beat, frame.mood)
    }

    invariant every frame in frames { keeps_bulk(cave, limit, frame.pose) }

    invariant if story.now().action == :arrived and story.overtime() > 0 {
      not was_in_shape(cave, frames, frames.size - story.overtime(), 1)
        and every end in frames.size - story.overtime()..frames.size {
          not was_in_shape(cave, frames, end, 24)
        }
    }

    // The loop's last step is there to keep this true.
    invariant every number, frame in frames {
      if frame.beat.begins_breath() {
        has_come_to_rest(frames, number, radius)
          or follows_stall(story.beats, number, swinging_patience)
      }
    }

    spec earlier = frames
    frames.push(next_frame(cave, walls, frames, edit rope, edit story, edit body))

    // This is move_hand's claim, in terms of the frames.
    prove reaches_nothing_through_rock(
      cave,
      story.stops,
      story.goal,
      frames[earlier.size - 1].center,
      frames[earlier.size - 1].beat.progress,
      frames[earlier.size].beat.progress,
    )

    // A new frame leaves earlier rests as they were. The proof is slow without this step.
    prove every number in 0..=earlier.size {
      if has_come_to_rest(earlier, number, radius) { has_come_to_rest(frames, number, radius) }
    }
  }

  // Frames that didn't get it free, or back into shape, aren't kept.
  if story.now().action == :stuck or not has_settled(cave, frames, story) {
    frames.truncate(frames.size - story.overtime())
    story.drop_overtime()
  }

  ends_in_shape = is_in_shape(cave, frames[0], frames[frames.size - 1])
  Film { frames, story, ends_in_shape }
}

// The hand moves, the story decides what the character does, and the body follows.
fn next_frame(
  cave: Scene,
  walls: Rock,
  frames: [Frame],
  edit rope: Rope,
  edit story: Story,
  edit body: SoftBody,
) -> Frame {
  proved require story.stops.size == cave.stops.size
  proved require story.goal == rope.goal and story.now().progress == rope.progress()
  proved require body.outline_size == cave.body.outline_size
  proved require identical(body.least_area, cave.body.area * (F64(story.limit) / 100.0))

  claim body.outline_size == old body.outline_size
    and identical(body.least_area, old body.least_area)
  claim keeps_bulk(cave, story.limit, result.pose)

  last = frames[frames.size - 1]
  move_hand(cave, story, edit rope, last.center, body.is_pushed)

  // A creep is slow to take up the slack from a breath. That's progress, but if the character
  // breathed in without having moved, it would only have to breathe out again.
  is_resting = is_at_rest(frames, cave.body.radius())
  is_blocked = is_resting and rope.is_creeping_hard(last.center)

  // allow(slow-guard): it looks no further than the first stop that holds the character.
  story.advance(
    rope.progress(),
    may_breathe_in: not (body.is_pinched() or is_blocked),
    is_at_rest: is_resting,
    is_near_rock: is_near_rock(cave, last.pose),
  )

  beat = story.now()
  body.advance(
    rope.pull(last.center, beat.stops_passed) * effort(beat),
    beat.bulk,
    walls,
    has_arrived: beat.action == :arrived,
    is_waiting: beat.action == :waiting,
  )

  snapshot(cave, body, rope, beat)
}

spec fn keeps_bulk(cave: Scene, limit: Percent, pose: [Point]) -> Bool {
  opaque
  holds_area(pose, cave.body.outline_size, cave.body.area * (F64(limit) / 100.0))
}

// Whether the center stayed near one spot for all of a stall, which ends as frame `number` begins.
spec fn has_come_to_rest(frames: [Frame], number: Int, radius: F64) -> Bool {
  patience <= number <= frames.size and every at in number - patience..number {
    distance(frames[at].center, frames[number - 1].center) <= most_stir * radius
  }
}

fn is_at_rest(frames: [Frame], radius: F64) -> Bool {
  claim result == has_come_to_rest(frames, frames.size, radius)

  now = frames.last() else return false
  frames.size >= patience
    and frames.last_items(patience)
      .all(frame => distance(frame.center, now.center) <= most_stir * radius)
}

// A stuck character is given a few last heaves, none harder than the pull that already failed.
fn effort(beat: Beat) -> F64 {
  if beat.action == :stuck { 0.8 + 0.15 * (F64(beat.age) * 0.42).cos() } else { 1.0 }
}

// Whether the character is near rock in this frame, or else has got nowhere for a minute.
spec fn is_held(cave: Scene, frames: [Frame], beats: [Beat], number: Int) -> Bool {
  0 <= number < frames.size
    and (is_near_rock(cave, frames[number].pose) or follows_stall(beats, number, utmost_patience))
}
