// Plays a route of 30 steps with a gap at step 10, which the character passes once its bulk is at
// most `fits`. It's pinched from there to step 15.
fn tell_gap(limit: Percent, fits: Int, stops: [Halt]) -> Story {
  var story = Story(limit, 30, stops), progress = 0
  while not story.is_over() {
    if progress < story.furthest() and (progress != 10 or story.now().bulk <= fits) {
      progress += 1
    }

    story.advance(progress, may_breathe_in: not (10 <= progress <= 15), is_at_rest: true)
  }

  story
}

fn play_gap(limit: Percent, fits: Int) -> List<Beat> { tell_gap(limit, fits, []).beats }

fn breaths_in(beats: [Beat]) -> Int {
  beats.count(beat => beat.action == :exhaling and beat.age == 0)
}

fn halt(progress: Size, timing: Timing) -> Halt { Halt { progress, timing } }

// Breaths

test "an easy gap takes no breath" {
  beats = play_gap(50, 100)
  expect beats.all(beat => beat.bulk == 100)
  expect beats.last()?.action == :arrived
}

test "the first breath comes after three quarters of a second without progress" {
  expect play_gap(50, 90).find_where(beat => beat.bulk < 100) == 10 + 18
}

test "it takes just the breaths that the gap needs, and is stuck if they're too many" (
  limit: Percent,
  fits: Percent,
) {
  beats = play_gap(limit, fits)
  last = beats[beats.size - 1]
  expect breaths_in(beats) == (100 - max(limit, fits)).ceil_div(10)
  expect (last.action, last.bulk) == if fits >= limit { (:arrived, 100) } else { (:stuck, limit) }
}

test "slow progress isn't a stall" {
  var story = Story(50, 9)
  while not story.is_over() {
    story.advance(min(story.beats.size / patience, 9), may_breathe_in: false, is_at_rest: true)
  }

  expect breaths_in(story.beats) == 0
}

test "a breath waits for the character to come to rest, but for no more than five seconds" {
  (rests_from, first_breath) = each((0, 18), (50, 50), (999, 120))
  var story = Story(90, 9)
  while not story.is_over() {
    story.advance(0, may_breathe_in: false, is_at_rest: story.beats.size >= rests_from)
  }

  expect story.breath_starts() == [first_breath] and story.now().action == :stuck
}

test "it doesn't breathe in while it's pinched" {
  beats = play_gap(50, 80)
  expect beats.filter(beat => 11 <= beat.progress <= 15).all(beat => beat.bulk <= 80)
}

test "it neither breathes out nor is stuck while it's clear of the rock, for up to a minute" {
  (limit, meets_rock) = (each(90, 100), each(200, 9999))
  var story = Story(limit, 9)
  while not story.is_over() {
    story.advance(
      0,
      may_breathe_in: true,
      is_at_rest: true,
      is_near_rock: story.beats.size >= meets_rock,
    )
  }

  expect story.beats.find_where(beat => beat.action != :pulling) == min(meets_rock, 1441)
  expect story.now().action == :stuck
}

// Endings

test "a character that a last heave frees isn't left stuck" {
  var story = Story(100, 9)
  while not story.is_over() {
    progress = (story.beats.size - 95).clamp(0, 9)
    story.advance(progress, may_breathe_in: false, is_at_rest: true)
  }

  expect story.beats[95].action == :stuck and story.now().action == :arrived
}

test "it stops looking stuck in whichever frame it comes clear" {
  frame = each(37, 60, 96, 97)
  var story = Story(100, 9)
  while story.beats.size <= frame {
    story.advance(
      0,
      may_breathe_in: false,
      is_at_rest: true,
      is_near_rock: story.beats.size != frame,
    )
  }

  expect story.beats[frame - 1].action == :stuck and story.now().action == :pulling
}

test "either ending may play on for 240 frames, which can be dropped again" {
  (progress, most_added) = (each(9, 0), 240)
  var story = Story(100, 9)
  while not story.is_over() {
    story.advance(progress, may_breathe_in: true, is_at_rest: true)
  }

  on_time = story.beats
  while story.may_play_on() {
    story.advance(progress, may_breathe_in: true, is_at_rest: true)
  }

  expect story.overtime() == most_added and story.beats.size == on_time.size + most_added

  story.drop_overtime()
  expect story.beats == on_time
}

// Stops

test "a stop holds the character for just its wait" {
  story = tell_gap(50, 100, [halt(5, each(:wait(200), :until(205)))])
  expect story.reached == [5] and breaths_in(story.beats) == 0
  expect story.beats[5..205].all(beat => beat.action == :waiting and beat.progress == 5)
  expect story.beats[205].action == :pulling and story.beats[205].progress == 6
}

test "a stop with no time to wait takes no frame" {
  stop = halt(each(0, 5, 30), each(:wait(0), :until(0), :until(1)))
  expect tell_gap(50, 100, [stop, stop]).beats.size == play_gap(50, 100).size
}

test "a stall is counted from the end of a wait" {
  (limit, is_at_rest, stall) = each((90, true, 18), (90, false, 120), (100, true, 36))
  wait: Size = each(0, 1, 500)
  var story = Story(limit, 9, [halt(0, :wait(wait))])
  while not story.is_over() { story.advance(0, may_breathe_in: false, is_at_rest) }
  expect story.beats.find_where(beat => beat.action is :exhaling | :stuck) == 1 + wait + stall
}

test "it breathes in while it waits, if it has room" {
  (progress, bulk) = each((15, 80), (16, 100))
  beats = tell_gap(50, 80, [halt(progress, :wait(9))]).beats
  expect beats.last_where(beat => beat.action == :waiting)?.bulk == bulk
}

test "a stop that the pull gets to during a breath is reached once that's over" {
  gets_there = each(19, 37, 38)
  var story = Story(90, 9, [halt(1, :wait(each(0, 5)))])
  while not story.is_over() {
    progress = if story.beats.size < gets_there { 0 } else { story.furthest() }
    story.advance(progress, may_breathe_in: false, is_at_rest: true)
  }

  expect story.beats[18..38].all(beat => beat.action == :exhaling) and story.reached == [38]
}

test "a last heave reaches a stop in the frame in which it would arrive" {
  var story = Story(100, 1, each([], [halt(1, :wait(5))]))
  while not story.is_over() {
    story.advance(
      if story.beats.size < 50 { 0 } else { 1 },
      may_breathe_in: false,
      is_at_rest: true,
    )
  }

  expect story.beats[49].action == :stuck
  expect story.beats.find_where(beat => beat.action is :waiting | :arrived) == 51
}

test "stops change neither the breaths that a gap takes nor the ending" (
  limit: Percent,
  fits: Percent,
  drawn: List<(u8, u8, Bool)>,
) {
  stops = drawn
    .map(
      ((place, time, is_wait)) => halt(place % 31, if is_wait { :wait(time) } else { :until(time) })
    )
    .sorted_by(stop => stop.progress)
  (story, plain) = (tell_gap(limit, fits, stops), tell_gap(limit, fits, []))
  expect breaths_in(story.beats) == breaths_in(plain.beats)
  expect story.now().action == plain.now().action
  expect story.reached.size == stops.count(stop => stop.progress <= plain.now().progress)
}

// Creeps

test "a creep is counted from the last frame at the previous stop" {
  (earlier, last_frame): (List<Halt>, Int) = each(
    ([], 0),
    ([halt(0, :wait(0))], 1),
    ([halt(2, :wait(0))], 2),
    ([halt(2, :wait(1))], 2),
    ([halt(2, :until(50))], 49),
    ([halt(2, :until(50)), halt(2, :until(9))], 50),
  )

  story = tell_gap(50, 100, earlier + [Halt { progress: 5, timing: :wait(3), least_frames: 8 }])
  expect story.reached.last() == last_frame + 8
}

test "being early for a stop isn't a stall" {
  story = tell_gap(each(50, 100), 100, [Halt { progress: 5, timing: :wait(3), least_frames: 200 }])
  expect story.reached == [200]
  expect story.beats[..200].all(beat => beat.action == :pulling and beat.age == 0)
}
