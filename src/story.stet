// Decides, frame by frame, when the character breathes out, breathes in, waits, arrives or gives
// up. It knows no physics: it's only told how far the character has got, and whether it may
// breathe in, is at rest and is near rock.

pub const frames_per_second = 24

pub const patience = 18            // frames without progress before a breath
const last_patience = 36           // the same before giving up, when there's no breath left
pub const swinging_patience = 120  // the same before a breath, if it won't come to rest
pub const breath_frames = 20
pub const ending_frames = 60
const breath_size = 10  // percentage points, let out at one a frame
const inhale_rate = 4   // percentage points a frame

// An ending may play on for this many frames.
const most_overtime = 240

// A character with no rock near it is on its way. So that every story ends, that's only
// believed for this many frames without progress.
pub const utmost_patience = 1440

// Of the area that the character was drawn with.
pub type Percent = Int where 1 <= it <= 100, "must be a percentage from 1 to 100"

// In frames. `until` counts from the film's start.
pub type Timing = wait(Size) | until(Size)

// A stop, as the story sees it: the pull halts at this progress, and takes at least `least_frames`
// over the stretch that leads there.
pub data Halt { progress: Size, timing: Timing, least_frames: Size = 0 }

// The frame in which the character goes on, if it reaches the stop in frame `reached`.
pub fn Halt.departure(self, reached: Size) -> Int {
  match @timing {
    :wait(frames) => reached + frames
    :until(frame) => max(frame, reached)
  }
}

// Its last frame at the stop, from which the next stretch is timed.
pub fn Halt.last_frame(self, reached: Size) -> Int { max(reached, @departure(reached) - 1) }

pub type Action = pulling | exhaling | waiting | arrived | stuck

// What the character does in one frame.
pub data Beat {
  action: Action,
  age: Size,       // frames since the action began. `pulling` only ages while it's held back.
  progress: Size,  // along the route, as the frame begins
  bulk: Percent,
  stops_passed: Size,  // which is also the index of the stop that it's waiting at
  idle: Size = 0,      // frames since its last progress or stop, whatever it has done in them
}

const first_beat = Beat { action: :pulling, age: 0, progress: 0, bulk: 100, stops_passed: 0 }

pub fn Beat.begins_breath(self) -> Bool { @action == :exhaling and @age == 0 }

fn Beat.stops_reached(self) -> Int {
  @stops_passed + if @action == :waiting { 1 } else { 0 }
}

// Whether it's free to reach a stop in the next frame.
fn Beat.may_stop(self) -> Bool {
  match @action {
    :pulling | :waiting => true
    :exhaling => @age + 1 >= breath_frames
    :arrived | :stuck => false
  }
}

pub type Story {
  pub readonly limit: Percent,
  pub readonly goal: Size,  // the progress at the end of the route
  pub readonly stops: List<Halt>,
  pub readonly beats: List<Beat>,
  pub readonly reached: List<Size> = [],  // the frame in which each stop so far was reached
}
  claim @beats.size > 0 and @beats[0] == first_beat
  claim every beat in @beats { @limit <= beat.bulk and beat.progress <= @goal }

  // Bulk is only lost in a breath, and a breath only begins after a stall.
  claim every at in 1..@beats.size {
    if @beats[at].bulk < @beats[at - 1].bulk { @beats[at].action == :exhaling }
  }
  claim every at, beat in @beats {
    if beat.action == :exhaling {
      beat.age < breath_frames
        and follows_stall(@beats, at - beat.age, patience)
        and @beats[at - beat.age].action == :exhaling
        and @beats[at - beat.age].age == 0
    }
  }

  // It's only called stuck short of the end, with no breath left, and for as long as a long stall
  // lasts. It only arrives at the end, and after every stop.
  claim every at, beat in @beats {
    if beat.action == :stuck {
      beat.progress < @goal
        and @stops.get(beat.stops_passed)?.progress != beat.progress
        and beat.bulk == @limit
        and follows_stall(@beats, at, last_patience + beat.age)
    }
  }
  claim every at, beat in @beats {
    if beat.action == :stuck {
      beat.age <= ending_frames + most_overtime and every earlier in at - beat.age..at {
        @beats[earlier].action == :stuck and @beats[earlier].age == beat.age - (at - earlier)
      }
    }
  }
  claim every beat in @beats {
    if beat.action == :arrived { beat.progress == @goal and beat.stops_passed == @stops.size }
  }

  // An arrival lasts to the end, and for no longer than its ending and its overtime.
  claim every at, beat in @beats {
    if beat.action == :arrived {
      every later in at..@beats.size {
        @beats[later].action == :arrived and @beats[later].age == beat.age + later - at
      }
    }
  }
  claim every at, beat in @beats {
    if beat.action == :arrived {
      beat.age <= min(at, ending_frames + most_overtime)
        and @beats[at - beat.age].action == :arrived
    }
  }

  claim every at, beat in @beats {
    every later in at..@beats.size {
      beat.progress <= @beats[later].progress and beat.stops_passed <= @beats[later].stops_passed
    }
  }
  claim every at, beat in @beats {
    if beat.action == :pulling { follows_stall(@beats, at, beat.age) }
  }
  claim every at, beat in @beats { follows_stall(@beats, at, beat.idle) }

  // Stops are reached in order, once each, and never from afar or during a breath.
  claim @stops.all(stop => stop.progress <= @goal) and is_in_order(@stops)
  claim @reached.size == @beats[@beats.size - 1].stops_reached() and @reached.size <= @stops.size
  claim every index, frame in @reached {
    1 <= frame < @beats.size
      and @beats[frame].progress >= @stops[index].progress
      and @beats[frame].action != :exhaling
      and (index == 0 or @stops[index - 1].departure(@reached[index - 1]) <= frame)
  }

  // No stretch takes less time than its creep.
  claim has_room_to_creep(@stops)
  claim every index, frame in @reached {
    frame - last_frame_before(@stops, @reached, index) >= @stops[index].least_frames
  }
  claim if @stops.get(@reached.size) is some(stop) and stop.least_frames > 0 {
    @beats[@beats.size - 1].progress < stop.progress
      or @beats.size - 1 - last_frame_before(@stops, @reached, @reached.size) >= stop.least_frames
  }

  // It has passed a stop just when its time has come, and till then it gets no further.
  claim every at, beat in @beats {
    every index, stop in @stops {
      (index < beat.stops_passed)
        == (index < @reached.size and stop.departure(@reached[index]) <= at)
    }
  }
  claim every beat in @beats {
    every index in beat.stops_passed..@stops.size { beat.progress <= @stops[index].progress }
  }

  // It waits in just the frames between reaching a stop and passing it.
  claim every at, beat in @beats {
    (beat.action == :waiting)
      == (beat.stops_passed < @reached.size and @reached[beat.stops_passed] <= at)
  }

spec fn is_in_order(stops: [Halt]) -> Bool {
  every index, stop in stops {
    every later in index..stops.size { stop.progress <= stops[later].progress }
  }
}

// Whether every stretch with a creep takes some progress.
fn has_room_to_creep(stops: [Halt]) -> Bool {
  for index, stop in stops {
    if stop.least_frames > 0 and stop.progress == (stops.get(index - 1)?.progress else 0) {
      return false
    }
  }

  true
}

// The character's last frame at the stop before this one, or else at the start.
fn last_frame_before(stops: [Halt], reached: [Size], index: Size) -> Int {
  if index == 0 { return 0 }
  stops[index - 1].last_frame(reached[index - 1])
}

// Whether the character got nowhere in the `frames` frames before frame `at`, and passed no stop.
// A wait ends by passing its stop, so none of one that's over is counted.
pub spec fn follows_stall(beats: [Beat], at: Int, frames: Int) -> Bool {
  0 <= frames <= at < beats.size
    and beats[at - frames].progress == beats[at].progress
    and beats[at - frames].stops_passed == beats[at].stops_passed
}

pub fn Story.new(limit: Percent, goal: Size, take stops: List<Halt> = []) -> Story {
  require stops.map(stop => stop.progress).is_sorted(), stops.all(stop => stop.progress <= goal)
  require has_room_to_creep(stops)

  claim result.limit == limit and result.goal == goal and result.stops == old stops

  Story { limit, goal, stops, beats: [first_beat] }
}

pub fn Story.now(self) -> Beat { @beats[@beats.size - 1] }

pub fn Story.is_over(self) -> Bool {
  now = @now()
  now.action is :arrived | :stuck and now.age >= ending_frames
}

// How many frames an ending has played on for, since it was over.
pub fn Story.overtime(self) -> Size {
  if @is_over() { @now().age - ending_frames } else { 0 }
}

pub fn Story.may_play_on(self) -> Bool { @is_over() and @overtime() < most_overtime }

// Goes back to where it would have ended if it hadn't played on.
pub fn Story.drop_overtime(edit self) {
  claim @beats == (old @beats)[..(old @beats).size - (old self).overtime()]
  claim @limit == old @limit and @goal == old @goal and @stops == old @stops
  claim @overtime() == 0
    and @is_over() == (old self).is_over()
    and @now().action == (old self).now().action

  @beats.truncate(@beats.size - @overtime())
}

// The frames in which a breath begins.
pub fn Story.breath_starts(self) -> List<Size> {
  // No bulk is lost outside a listed breath, and each listed breath came after a stall.
  claim every at in 1..@beats.size {
    if @beats[at].bulk < @beats[at - 1].bulk { result.has(at - @beats[at].age) }
  }

  claim every start in result { follows_stall(@beats, start, patience) }

  // Each breath is listed once, in order, and nothing else is.
  claim every at, beat in @beats {
    if beat.begins_breath() { result.has(at) }
  }

  claim every start in result { @beats[start].begins_breath() }
  claim every at in 1..result.size { result[at - 1] < result[at] }

  var starts = List<Size>()
  for at, beat in @beats {
    invariant every earlier in 0..at {
      if @beats[earlier].action == :exhaling { starts.has(earlier - @beats[earlier].age) }
    }

    if beat.begins_breath() { starts.push(at) }
  }

  starts
}

// The frame in which it goes on from a stop that it has reached.
pub fn Story.departure(self, index: Size) -> Int { @stops[index].departure(@reached[index]) }

// A stop is reached at least its creep after frame 0, and after every frame at the stop before.
pub proof fn no_creep_is_cut_short(story: Story, index: Size, at: Size) {
  require index < story.reached.size, at < story.beats.size

  claim if at == 0
      or story.reached.get(index - 1) == at
      or (story.beats[at].action == :waiting and story.beats[at].stops_passed == index - 1) {
    story.reached[index] - at >= story.stops[index].least_frames
  }
}

// The most progress that the next frame may have.
pub fn Story.furthest(self) -> Size {
  index = @next_stop(@now().progress)
  stop = @stops.get(index) else return @goal
  if @is_too_soon_for(index) { stop.progress - 1 } else { stop.progress }
}

// Whether reaching this stop in the next frame would cut its creep short.
fn Story.is_too_soon_for(self, index: Size) -> Bool {
  set_off = if index > @reached.size {
    @beats.size
  } else {
    last_frame_before(@stops, @reached, index)
  }

  @stops[index].least_frames > 0 and @beats.size - set_off < @stops[index].least_frames
}

// Whether it's only a creep's time that keeps the next frame from getting further than this.
fn Story.is_early(self, progress: Size) -> Bool {
  index = @next_stop(@now().progress)
  index < @stops.size and @is_too_soon_for(index) and progress == @furthest()
}

// The first stop that the next frame won't have passed, if it has this much progress.
fn Story.next_stop(self, progress: Size) -> Size {
  claim @now().stops_passed <= result <= @stops.size
  claim every index in @now().stops_passed..result { not @is_held_by(index, progress) }
  claim result == @stops.size or @is_held_by(result, progress)

  for index in @now().stops_passed..@stops.size {
    if @is_held_by(index, progress) { return index }
  }

  @stops.size
}

fn Story.is_held_by(self, index: Size, progress: Size) -> Bool {
  stop = @stops[index]
  reached = @reached.get(index) else @beats.size
  not @now().may_stop() or progress < stop.progress or @beats.size < stop.departure(reached)
}

spec fn Story.creep_left(self) -> Int {
  stop = @stops.get(@reached.size) else return 0
  max(last_frame_before(@stops, @reached, @reached.size) + stop.least_frames - @beats.size, 0)
}

// Every story ends, because the count below falls with each frame until the next stop is reached.
// It isn't a real length. Each action counts down from just above the one that it may turn into,
// and each of the last two numbers is enough to pay for all that may then begin afresh.
const ending_count = ending_frames + most_overtime
const pulling_count = ending_count + 1 + swinging_patience
const exhaling_count = pulling_count + 1 + breath_frames

// A point of bulk, or a frame of creep or of patience, pays for any action to begin.
const restart_count = exhaling_count + 1

// A step of progress pays for that too, and for getting back all the bulk and all the patience.
const progress_count = (1 + 100 + utmost_patience) * restart_count

pub spec fn Story.most_frames_left(self) -> Int {
  now = @beats[@beats.size - 1]
  patience_left = max(utmost_patience - if now.action == :waiting { 0 } else { now.idle }, 0)

  // A wait is counted at full bulk, so that breathing in doesn't add to the count.
  bulk = if now.action == :waiting { 100 } else { now.bulk }
  in_later_actions =
    (@goal - now.progress) * progress_count + (bulk + @creep_left() + patience_left) * restart_count
  match now.action {
    :waiting => in_later_actions + pulling_count + 1 + @departure(now.stops_passed) - @beats.size
    :exhaling => in_later_actions + max(exhaling_count - now.age, pulling_count + 1)
    :pulling => in_later_actions + max(pulling_count - now.age, ending_count + 1)
    :stuck => in_later_actions + max(ending_count - now.age, 0)
    :arrived => ending_count - now.age
  }
}

pub fn Story.advance(
  edit self,
  progress: Size,
  may_breathe_in: Bool,
  is_at_rest: Bool,
  is_near_rock: Bool = true,
) {
  require not @is_over() or @may_play_on(), @now().progress <= progress <= @furthest()

  claim @beats == old @beats + [@now()]
  claim @limit == old @limit and @goal == old @goal and @stops == old @stops
  claim 0 <= @most_frames_left() and old @reached.size <= @reached.size
  claim @most_frames_left() < old @most_frames_left() or old @reached.size < @reached.size
  claim @now().progress == progress
  claim if @now().begins_breath() {
    is_at_rest or follows_stall(@beats, @beats.size - 1, swinging_patience)
  }

  claim if not is_near_rock and (@now().begins_breath() or @now().action == :stuck) {
    follows_stall(@beats, @beats.size - 2, utmost_patience)
  }

  // Being early is no stall.
  claim if (old self).now().action == :pulling and (old self).is_early(progress) {
    @now().action == :pulling and @now().age == 0
  }

  // A stop that the pull has got to is reached at once, unless the character is breathing out, is
  // waiting at an earlier stop or has only just come unstuck.
  claim every stop in @stops[@reached.size..] {
    progress < stop.progress
      or @now().action is :exhaling | :waiting
      or (old self).now().action == :stuck
  }

  beat = @next_beat(progress, may_breathe_in, is_at_rest, is_near_rock)
  @reached.grow_to(beat.stops_reached(), @beats.size)
  @beats.push(beat)
}

// The last beat as it goes into the next frame: a frame older, or begun afresh by a stop.
fn Story.carried_over(self, progress: Size) -> Beat {
  now = @now()
  stops_passed = @next_stop(progress)
  is_waiting = now.may_stop() and @stops.get(stops_passed)?.progress == progress
  if stops_passed > now.stops_passed or (is_waiting and now.action != :waiting) {
    action: Action = if is_waiting { :waiting } else { :pulling }
    Beat { ..now, action, age: 0, stops_passed, idle: 0 }
  } else {
    idle = if is_waiting or progress > now.progress { 0 } else { now.idle + 1 }
    Beat { ..now, age: now.age + 1, idle }
  }
}

fn Story.next_beat(
  self,
  progress: Size,
  may_breathe_in: Bool,
  is_at_rest: Bool,
  is_near_rock: Bool,
) -> Beat {
  claim if result.begins_breath() {
    result.progress == @now().progress
      and result.stops_passed == @now().stops_passed
      and follows_stall(@beats, @beats.size - 1, patience - 1)
      and (is_at_rest or follows_stall(@beats, @beats.size - 1, swinging_patience - 1))
  }

  claim if not is_near_rock and (result.begins_breath() or result.action == :stuck) {
    follows_stall(@beats, @beats.size - 1, utmost_patience)
  }

  now = @carried_over(progress)
  age = now.age
  refilled = if may_breathe_in { min(now.bulk + inhale_rate, 100) } else { now.bulk }
  deflated = max(now.bulk - 1, @limit)
  is_stalled = age >= if is_at_rest { patience } else { swinging_patience }
  is_on_its_way = not is_near_rock and @now().idle < utmost_patience
  match now.action {
    :pulling if progress == @goal => Beat { ..now, action: :arrived, age: 0, progress }
    :pulling | :stuck if progress > now.progress => {
      Beat { ..now, action: :pulling, age: 0, progress, bulk: refilled }
    }
    :pulling if @is_early(progress) => Beat { ..now, age: 0 }
    :pulling if is_on_its_way => now
    :stuck if is_on_its_way => Beat { ..now, action: :pulling, age: 0 }
    :pulling if is_stalled and now.bulk > @limit => {
      Beat { ..now, action: :exhaling, age: 0, bulk: deflated }
    }
    :pulling if age >= last_patience and now.bulk == @limit => Beat {
      ..now,
      action: :stuck,
      age: 0,
    }
    :exhaling if age < breath_size => Beat { ..now, progress, bulk: deflated }
    :exhaling if age < breath_frames => Beat { ..now, progress }
    :exhaling => Beat { ..now, action: :pulling, age: 0, progress }
    :waiting | :arrived => Beat { ..now, progress, bulk: refilled }
    :pulling | :stuck => now
  }
}
