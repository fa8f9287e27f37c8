import ./film { far_from_rock, play, shoot, with_stop }
import ./sketches { Sketch, at_origin, shape }

// A leg of a route along one line, with a stop at its end.
data Lap { x: i8, time: u8, is_until: Bool, spare_frames: i8 }
type Laps = List<Lap> where 1 <= it.size <= 3

// A scene with no rock, in which the first stops have these creeps.
fn laps_with(laps: Laps, creeps: [Int]) -> Scene {
  ends = laps.map(lap => F64(lap.x) * 0.7)
  stops = List.filled_by(laps.size, at => {
    lap = laps[at]
    time = if lap.is_until {
      "\"until\": {F64(lap.time) / 64.0}"
    } else {
      "\"wait\": {F64(lap.time % 4) / 24.0}"
    }

    creep = F64(creeps.get(at) else 0) / 24.0
    "\{\"name\": \"{at}\", \"at\": [{ends[at]}, 0], {time}, \"creep\": {creep}}"
  })

  route = "M0 0" + ends.map(x => "H{x}").join("")
  box = at_origin(shape("M-40-40h80v80h-80Z"), route)
  judge_creeps(scene.read(Sketch { ..box, stops }.text()))
}

// Gives each stop in turn a creep that's within two frames of the time that its stretch takes.
fn expect_creeps_only_to_slow(laps: Laps) {
  var creeps = List<Int>(), plain = shoot(laps_with(laps, []), 60)
  for index, lap in laps {
    story = copy plain.story
    set_off = if index == 0 {
      0
    } else {
      max(story.reached[index - 1], story.departure(index - 1) - 1)
    }

    usual = story.reached[index] - set_off
    creeps.push(max(usual + Int(lap.spare_frames) % 3, 0))

    cave = laps_with(laps, creeps)
    reel = shoot(cave, 60)
    has_length = lap.x != (laps.get(index - 1)?.x else 0)
    if has_length and creeps[index] > usual {
      expect reel.story.reached[index] == set_off + creeps[index]
    } else {
      expect reel.frames == plain.frames
    }

    plain = reel
  }
}

test "a creep that's a frame longer than usual is on time, and one that isn't changes nothing" {
  set_time_limit(120s)
  cave = far_from_rock(each("M0 0L150 9", "M0 0H90L0 4L150 9", "M0 0H185L150 9"))
  plain = shoot(with_stop(cave, 150.0, 9.0, wait: 1), 100)
  usual = plain.story.reached[0]
  creep = usual + each(-9, -3, -1, 0, 1, 2, 9)
  reel = play(with_stop(cave, 150.0, 9.0, wait: 1, creep), 100)
  expect reel.story.reached == [max(creep, usual)]
  expect creep > usual or reel.frames == plain.frames
}

test "with no rock, a creep changes nothing unless it's longer than its stretch takes" (
  laps: Laps,
) {
  set_time_limit(120s)
  expect_creeps_only_to_slow(laps)
}

test "a creep only ever slows, after a turn, a run-up or a wait, and over less than a pace" {
  set_time_limit(120s)
  (x, time): (i8, u8) = (each(-20, 100, 61), each(0, 2))
  expect_creeps_only_to_slow([
    Lap { x: 60, time, is_until: false, spare_frames: 0 },
    Lap { x, time: 0, is_until: false, spare_frames: each(0, 1) },
  ])
}
