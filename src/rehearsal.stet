// Plays a scene with no rock, to find how long a stretch takes at the usual speed. Its length
// doesn't tell, since the character's weight draws the rope taut at each sharp turn. So does any
// swing that it brings from the stretch before, which is why this plays from the start.
import ./rock { Rock }
import ./rope { Rope }
import ./scene { Scene }
import ./soft_body { SoftBody }
import ./stops { Stop }
import ./story { Halt, utmost_patience }

// The scene, with each of its creeps judged against the time that its stretch takes without it.
pub fn judge_creeps(take cave: Scene) -> Scene {
  var rehearsal = Rehearsal(cave)
  for index in 0..cave.stops.size {
    stop = cave.stops[index]
    :slowed(frames) = stop.creep else continue

    // Nothing is played until a creep needs it.
    for earlier in cave.stops[rehearsal.passed..index] { rehearsal.visit(earlier) }

    cave.stops[index].creep = stops.rehearsed(
      frames,
      is_slower: rehearsal.would_take_under(frames, stop),
      has_rock: not cave.walls.is_empty(),
      has_paces: stop.place.paces != (cave.stops.get(index - 1)?.place.paces else 0),
    )
  }

  cave
}

// It's always partway through a frame, in which the body has yet to move.
type Rehearsal {
  rope: Rope,
  stand_in: SoftBody,
  no_rock: Rock,
  frame: Size = 1,
  has_hand_moved: Bool = false,  // in this frame
  passed: Size = 0,              // how many stops
  reached_earlier: Size = 0,     // how many were reached before this frame
  set_off: Size = 0,             // the last frame at the latest stop
  idle: Size = 0,                // frames without progress, in case the body should jam
}

fn Rehearsal.new(cave: Scene) -> Rehearsal {
  Rehearsal {
    rope: Rope(cave.measured_route()),
    stand_in: SoftBody(cave.body, 100),
    no_rock: Rock([], cave.body.radius()),
  }
}

// Whether it would get to this stop, which is the next, in under this many frames with no creep.
fn Rehearsal.would_take_under(self, frames: Size, stop: Stop) -> Bool {
  var trial = copy self
  halt = trial.rope.add_stop(Stop { ..stop, creep: :left_alone })
  trial.go_to(halt, deadline: @set_off + frames)
  trial.frame < @set_off + frames
}

// Goes to this stop, which is the next, and waits there.
fn Rehearsal.visit(edit self, stop: Stop) {
  halt = @rope.add_stop(stop)
  @go_to(halt, deadline: Int.max_value())

  reached = @frame
  while @frame < halt.departure(reached) { @end_frame(is_waiting: true) }
  @set_off = halt.last_frame(reached)
  @passed += 1
}

fn Rehearsal.go_to(edit self, halt: Halt, deadline: Int) {
  while @rope.progress() < halt.progress and @frame < deadline and @idle < utmost_patience {
    if @has_hand_moved { @end_frame(is_waiting: false) }

    before = @rope.progress()
    @rope.advance(@stand_in.center(), halt.progress, @reached_earlier, is_pushed: false)
    @has_hand_moved = true
    @idle = if @rope.progress() > before { 0 } else { @idle + 1 }
  }
}

fn Rehearsal.end_frame(edit self, is_waiting: Bool) {
  @stand_in.advance(@rope.pull(@stand_in.center(), @passed), 100, @no_rock, is_waiting: is_waiting)
  @frame += 1
  @has_hand_moved = false
  @reached_earlier = @passed + if is_waiting { 1 } else { 0 }
}
