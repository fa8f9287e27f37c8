// Plays a scene with no rock, to find how long a stretch takes at the usual speed. Its length
// doesn't tell, since the character's weight draws the rope taut at each sharp turn. So does any
// swing that it brings from the stretch before, which is why this plays from the start.
import ./mesh { Mesh }
import ./rock { Rock }
import ./rope { Rope }
import ./route { Route, Waypoint }
import ./scene { Stop }
import ./soft_body { SoftBody }
import ./story { utmost_patience }

// It's always partway through a frame, in which the body has yet to move.
pub type Rehearsal {
  rope: Rope,
  stand_in: SoftBody,
  open_air: Rock,
  frame: Size = 1,
  has_hand_moved: Bool = false,  // in this frame
  reached: Size = 0,             // how many stops
  reached_earlier: Size = 0,     // before this frame
  set_off: Size = 0,             // the last frame at the latest of them
  idle: Size = 0,                // frames without progress, in case the body should jam
}

pub fn Rehearsal.new(body: Mesh, take way: Route) -> Rehearsal {
  Rehearsal { rope: Rope(way), stand_in: SoftBody(body, 100), open_air: Rock([], body.radius()) }
}

// The stop, with the pull slowed on the way there if its creep is longer than the usual time.
// `earlier` is the stops that this has returned so far.
pub fn Rehearsal.paced(edit self, earlier: [Stop], take stop: Stop, has_rock: Bool) -> Stop {
  previous = earlier.last()?.place else @rope.route.outset()
  usual = stop.place.after(previous, creep: 0)
  is_slower = stop.creep > 0 and @takes_under(earlier, usual, stop.creep)

  // A shorter creep only matters if rock hurries the character. The story then has the pull pause a
  // pace short of the stop, so a stretch with no paces has to creep instead.
  creep = if is_slower or has_rock { stop.creep } else { 0 }
  is_crept = is_slower or usual.paces == previous.paces
  Stop { ..stop, place: if is_crept { usual.after(previous, creep) } else { usual }, creep }
}

// Whether it takes under this many frames to get from the last of the `earlier` stops to `place`.
fn Rehearsal.takes_under(edit self, earlier: [Stop], place: Waypoint, frames: Size) -> Bool {
  for stop in earlier[@reached..] {
    @go_to(stop.place, deadline: Int.max_value())
    @wait_at(stop)
  }

  var trial = copy self
  trial.go_to(place, deadline: @set_off + frames)
  trial.frame < @set_off + frames
}

fn Rehearsal.go_to(edit self, place: Waypoint, deadline: Int) {
  @rope.head_for(place)
  while @rope.progress() < place.progress and @frame < deadline and @idle < utmost_patience {
    if @has_hand_moved { @end_frame(is_waiting: false) }

    before = @rope.progress()
    @rope.creep(@reached_earlier, place.progress)
    @rope.walk(@stand_in.center(), place.progress)
    @has_hand_moved = true
    @idle = if @rope.progress() > before { 0 } else { @idle + 1 }
  }
}

fn Rehearsal.wait_at(edit self, stop: Stop) {
  departure = stop.halt().departure(@frame)
  @reached += 1
  @set_off = max(@frame, departure - 1)
  while @frame < departure { @end_frame(is_waiting: true) }
}

fn Rehearsal.end_frame(edit self, is_waiting: Bool) {
  @stand_in.advance(@rope.pull(@stand_in.center()), 100, @open_air, is_waiting: is_waiting)
  @frame += 1
  @has_hand_moved = false
  @reached_earlier = @reached
}
