// Moves the hand that holds the rope as far as the story allows, but never to a stop or to the
// route's end from behind rock.
import ./geometry { Point }
import ./rock_search { is_walled_off }
import ./rope { Rope }
import ./scene { Scene }
import ./stops { Stop }
import ./story { Halt, Story }

// The scene's rope, and the halt that each of its stops makes in the story.
pub fn lay_rope(cave: Scene) -> (Rope, List<Halt>) {
  claim result.0.progress() == 0 and result.1.size == cave.stops.size
  claim are_halts_for(result.1, cave.stops)

  var rope = Rope(cave.measured_route()), halts = List<Halt>()
  for index, stop in cave.stops {
    invariant rope.goal == rope.route.paces + slowed_frames_in(cave.stops[..index])

    halts.push(rope.add_stop(stop))
  }

  (rope, halts)
}

spec fn slowed_frames_in(stops: [Stop]) -> Int { stops.sum(stop => stop.creep.slowed_frames()) }

pub spec fn are_halts_for(halts: [Halt], stops: [Stop]) -> Bool {
  opaque
  halts.size == stops.size and every index, stop in stops {
    halts[index].progress == stop.place.paces + slowed_frames_in(stops[..index + 1])
      and halts[index].timing == stop.timing
      and halts[index].least_frames == stop.creep.least_frames()
  }
}

// Moves the hand on for one frame, toward a halt that it mustn't reach from behind rock.
pub fn move_hand(cave: Scene, story: Story, edit rope: Rope, center: Point, is_pushed: Bool) {
  proved require story.stops.size == cave.stops.size
  proved require story.goal == rope.goal and story.now().progress == rope.progress()

  claim rope.goal == old rope.goal and old rope.progress() <= rope.progress() <= story.furthest()
  claim reaches_nothing_through_rock(
    cave,
    story.stops,
    story.goal,
    center,
    old rope.progress(),
    rope.progress(),
  )

  halt = story.furthest()
  is_kept_short = rope.is_about_to_reach(halt) and is_barred(cave, story, halt, center)
  furthest = if is_kept_short { halt - 1 } else { halt }
  rope.advance(center, furthest, story.reached.size, is_pushed)
}

pub fn route_end(cave: Scene) -> Point { cave.route.last() else panic("a route has points") }

// Whether this much progress would reach a stop or the route's end from behind rock.
fn is_barred(cave: Scene, story: Story, progress: Size, center: Point) -> Bool {
  proved require story.stops.size == cave.stops.size

  claim if progress == story.goal and is_walled_off(cave, route_end(cave), center) { result }
  claim every index, stop in cave.stops {
    if story.stops[index].progress == progress and is_walled_off(cave, stop.place.spot, center) {
      result
    }
  }

  for index, stop in cave.stops {
    if story.stops[index].progress == progress and is_walled_off(cave, stop.place.spot, center) {
      return true
    }
  }

  progress == story.goal and is_walled_off(cave, route_end(cave), center)
}

pub spec fn reaches_nothing_through_rock(
  cave: Scene,
  halts: [Halt],
  goal: Size,
  center: Point,
  from: Size,
  to: Size,
) -> Bool {
  opaque
  (if from < goal and to == goal { not is_walled_off(cave, route_end(cave), center) })
    and halts.size == cave.stops.size
    and every index, stop in cave.stops {
      if from < halts[index].progress <= to { not is_walled_off(cave, stop.place.spot, center) }
    }
}
