// Plays a route of 30 steps with a gap at step 10, which the character passes once its bulk is at
// most `fits`. It's pinched from there to step 15.
fn play_gap(limit: Percent, fits: Int) -> List<Beat> {
  var story = Story(limit, 30), progress = 0
  while not story.is_over() {
    if progress < 30 and (progress != 10 or story.now().bulk <= fits) { progress += 1 }
    story.advance(progress, has_room: not (10 <= progress <= 15), is_at_rest: true)
  }

  story.beats
}

fn breaths_in(beats: [Beat]) -> Int {
  beats.count(beat => beat.action == :exhaling and beat.age == 0)
}

test "an easy gap takes no breath" {
  beats = play_gap(50, 100)
  expect beats.all(beat => beat.bulk == 100)
  expect beats.last()?.action == :arrived
}

test "the first breath comes after three quarters of a second without progress" {
  expect play_gap(50, 90).find_where(beat => beat.bulk < 100) == 10 + 18
}

test "it takes just the breaths that the gap needs, and is stuck if they're too many" (
  limit: Percent,
  fits: Percent,
) {
  beats = play_gap(limit, fits)
  last = beats[beats.size - 1]
  expect breaths_in(beats) == (100 - max(limit, fits)).ceil_div(10)
  expect (last.action, last.bulk) == if fits >= limit { (:arrived, 100) } else { (:stuck, limit) }
}

test "it doesn't breathe in while it's pinched" {
  beats = play_gap(50, 80)
  expect beats.filter(beat => 11 <= beat.progress <= 15).all(beat => beat.bulk <= 80)
}

test "slow progress isn't a stall" {
  var story = Story(50, 9)
  while not story.is_over() {
    story.advance(min(story.beats.size / patience, 9), has_room: false, is_at_rest: true)
  }

  expect breaths_in(story.beats) == 0
}

test "a breath waits for the character to come to rest, but for no more than five seconds" {
  (rests_from, first_breath) = each((0, 18), (50, 50), (999, 120))
  var story = Story(90, 9)
  while not story.is_over() {
    story.advance(0, has_room: false, is_at_rest: story.beats.size >= rests_from)
  }

  expect story.breath_starts() == [first_breath] and story.now().action == :stuck
}

test "a character that a last heave frees isn't left stuck" {
  var story = Story(100, 9)
  while not story.is_over() {
    progress = (story.beats.size - 95).clamp(0, 9)
    story.advance(progress, has_room: false, is_at_rest: true)
  }

  expect story.beats[95].action == :stuck and story.now().action == :arrived
}

test "only an arrival may play on, for 240 frames, which can be dropped again" {
  (progress, most_added) = each((9, 240), (0, 0))
  var story = Story(100, 9)
  while not story.is_over() { story.advance(progress, has_room: true, is_at_rest: true) }

  on_time = story.beats
  while story.may_play_on() { story.advance(progress, has_room: true, is_at_rest: true) }
  expect story.overtime() == most_added and story.beats.size == on_time.size + most_added

  story.drop_overtime()
  expect story.beats == on_time
}
