// Films with stops and creeps. film.tests has the helpers.
import ./film {
  Film, ball_at_gap, ball_in, expect_drawn_shape, far_from_rock, last_frame, play, shoot, with_stop,
}
import ./frame { Frame }
import ./geometry { distance, point }
import ./scene { Scene }

fn Film.waiting(self) -> List<Frame> { @frames.filter(frame => frame.beat.action == :waiting) }

// How far the hand moves in each frame after `first`, up to `last`.
fn Film.strides(self, first: Int, last: Int) -> List<F64> {
  List.filled_by(
    last - first,
    at => distance(@frames[first + at].rope[0], @frames[first + at + 1].rope[0]),
  )
}

// Reaching a stop, and waiting there

test "a stop is reached in the frame in which a route that ended there would arrive" (x: u8) {
  set_time_limit(120s)
  cave = Scene { ..ball_at_gap(82), route: [point(0.0, 0.0), point(260.0, 0.0)] }
  stopping = with_stop(cave, F64(x), 0.0, wait: 3)
  ended = shoot(Scene { ..cave, route: [point(0.0, 0.0), point(F64(x), 0.0)] }, 100)
  expect play(stopping, 100).story.reached.first()
    == ended.frames.find_where(frame => frame.beat.action == :arrived)
}

test "a stop isn't reached from behind rock, but one that's in the rock is" {
  set_time_limit(120s)
  floor = ball_in("M-99 52H400v2H-99Z", "M0 0L300 62")
  (x, y, reached) = each((290.0, 60.0, 0), (256.0, 53.0, 1))
  reel = play(with_stop(floor, x, y, wait: each(0, 9)), 100)
  expect reel.story.reached.size == reached and last_frame(reel).mood == :stuck
}

test "a stop that isn't reached changes no frame" {
  set_time_limit(120s)
  cave = ball_at_gap(56)
  expect play(with_stop(cave, 180.0, 0.0, wait: 48), 93).frames == shoot(cave, 93).frames
}

test "the rope holds it at a stop, where it fills out and settles" {
  set_time_limit(120s)
  cave = with_stop(ball_at_gap(56), 180.3, 20.0, wait: 130)
  reel = play(cave, 50)
  waiting = reel.waiting()
  expect waiting.size == 130 and last_frame(reel).beat.action == :arrived
  expect waiting.all(frame => distance(frame.rope[0], point(180.3, 0.0)) < 1e-9)
  expect distance(waiting[129].center, point(180.3, 0.0)) < 0.5
  expect waiting[129].mood == :happy and waiting[129].beat.bulk == 100
  expect_drawn_shape(cave, waiting[129])
}

test "wedged at a stop, it strains, but neither breathes out nor looks stuck" {
  set_time_limit(120s)
  waiting = play(with_stop(ball_at_gap(56), 65.0, 0.0, wait: 130), each(100, 90)).waiting()
  expect waiting.size == 130 and waiting.all(frame => frame.beat.bulk == 100)
  expect waiting[30..].all(frame => frame.mood == :straining)
}

// A creep's timing

test "a creep is even, on time and no strain, however short its stretch" {
  set_time_limit(120s)
  (length, wait): (F64, Size) = (each(0.001, 3.0, 80.0), each(0, 7))
  resting = with_stop(far_from_rock("M0 0H150"), 20.3, 0.0, wait)
  reel = play(with_stop(resting, 20.3 + length, 0.0, wait: 1, creep: 130), 90)
  [first, second] = reel.story.reached else panic("both are reached")
  set_off = first + max(wait - 1, 0)
  expect second == set_off + 130
  expect reel.strides(set_off, second).all(stride => (stride - length / 130.0).abs() < 1e-9)
  expect reel.frames.all(frame => frame.mood == :happy and frame.beat.bulk == 100)

  // The stretches before and after it keep the usual speed.
  expect reel.frames[..first] == shoot(resting, 90).frames[..first]
  usual = 0.05 * resting.body.radius()
  expect reel.strides(second + 1, second + 5).all(stride => (stride - usual).abs() < 1e-9)
}

test "a run-up doesn't get it there sooner than its creep, whether the pull slows or pauses" {
  set_time_limit(120s)
  running = with_stop(far_from_rock("M0 0H200"), 100.0, 0.0, wait: 0)
  [first, second] =
    shoot(with_stop(running, 200.0, 0.0, wait: 1), 100).story.reached else panic("both are reached")
  slowing = with_stop(running, 200.0, 0.0, wait: 1, creep: second - first + 1)
  expect slowing.stops[1].creep == :slowed(second - first + 1)

  // This is how it goes if rock hurries a stretch whose creep is no longer than the usual time.
  var pausing = with_stop(running, 200.0, 0.0, wait: 1)
  pausing.stops[1].creep = :paused(second - first + 1)
  expect play(each(slowing, pausing), 100).story.reached == [first, second + 1]
}

test "a creep doesn't make up the time that it loses to rock" {
  set_time_limit(120s)
  cave = with_stop(ball_at_gap(56), 180.0, 0.0, wait: 1, creep: 200)
  reel = play(cave, 50)
  [reached] = reel.story.reached else panic("it gets through")
  expect reached > 200 + 18 and reel.story.breath_starts() != []
  expect reel.strides(0, reached).all(stride => stride < cave.stops[0].place.along / 200.0 + 1e-9)
}

// Creeping into rock

test "a creep ends stuck at a gap that's too tight, or at a stop that's behind rock" {
  set_time_limit(120s)
  floor = ball_in("M-99 52H400v2H-99Z", "M0 0L300 62")
  (cave, x, y) = each((ball_at_gap(56), 180.0, 0.0), (floor, 290.0, 60.0))
  reel = play(with_stop(cave, x, y, wait: 1, creep: each(125, 400)), 100)
  expect reel.story.reached == [] and last_frame(reel).mood == :stuck
}

test "a slow creep into a dead end doesn't have it breathing in and out" {
  set_time_limit(120s)
  near = with_stop(ball_in("M70-900h1V900h-1Z", "M0 0H200"), 30.0, 0.0, wait: 0)
  reel = play(with_stop(near, 60.0, 0.0, wait: 1, creep: 1200), 60)
  expect reel.story.breath_starts().size == 4 and last_frame(reel).mood == :stuck
}

test "in a creep it breathes in as fast as ever, even along a floor" {
  set_time_limit(120s)
  gap = ball_in("M40-90L100-28L140-90ZM40 90L100 28H400V90Z", "M0 0H260")
  reel = play(with_stop(gap, 250.0, 0.0, wait: 1, creep: each(110, 900)), 50)
  var gulps = 0
  for number in 1..reel.story.reached[0] {
    (before, frame) = (reel.frames[number - 1], reel.frames[number])
    if before.center.x > 110.0 and before.mood == :happy and before.beat.bulk < 100 {
      expect frame.beat.bulk == min(before.beat.bulk + 4, 100)
      gulps += 1
    }
  }

  expect gulps >= 5
}
