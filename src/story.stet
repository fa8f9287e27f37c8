// Decides, frame by frame, when the character breathes out, breathes in, arrives or gives up. It
// knows no physics: it's only told how far the character has got, and whether it has room.

pub const frames_per_second = 24

pub const patience = 18   // frames without progress before a breath
const last_patience = 36  // the same before giving up, when there's no breath left
pub const breath_frames = 20
pub const ending_frames = 60
const breath_size = 10  // percentage points, let out at one a frame
const inhale_rate = 4   // percentage points a frame

// Of the area that the character was drawn with.
pub type Percent = Int where 1 <= it <= 100, "must be a percentage from 1 to 100"

pub type Action = pulling | exhaling | arrived | stuck

// What the character does in one frame.
pub data Beat {
  action: Action,
  age: Size,       // frames since the action began. Any progress begins `pulling` again.
  progress: Size,  // along the route, as the frame begins
  bulk: Percent,
}

pub type Story {
  pub readonly limit: Percent,
  pub readonly goal: Size,  // the progress at the end of the route
  pub readonly beats: List<Beat>,
}
  claim @beats.size > 0 and @beats[0] == Beat { action: :pulling, age: 0, progress: 0, bulk: 100 }
  claim every beat in @beats { @limit <= beat.bulk and beat.progress <= @goal }

  // Bulk is only lost in a breath, and a breath only begins after a stall.
  claim every at in 1..@beats.size {
    if @beats[at].bulk < @beats[at - 1].bulk { @beats[at].action == :exhaling }
  }
  claim every at, beat in @beats {
    if beat.action == :exhaling {
      beat.age < breath_frames
        and follows_stall(@beats, at - beat.age, patience)
        and @beats[at - beat.age].action == :exhaling
        and @beats[at - beat.age].age == 0
    }
  }

  // It's only called stuck short of the end, with no breath left, after a long stall. It only
  // arrives at the end.
  claim every at, beat in @beats {
    if beat.action == :stuck {
      beat.progress < @goal
        and beat.bulk == @limit
        and follows_stall(@beats, at - beat.age, last_patience)
    }
  }
  claim every beat in @beats {
    if beat.action == :arrived { beat.progress == @goal }
  }

  claim every at in 1..@beats.size { @beats[at - 1].progress <= @beats[at].progress }
  claim every at, beat in @beats {
    if beat.action == :pulling { follows_stall(@beats, at, beat.age) }
  }

// Whether the character got nowhere in the `frames` frames before frame `at`.
spec fn follows_stall(beats: [Beat], at: Int, frames: Int) -> Bool {
  0 <= frames <= at < beats.size and beats[at - frames].progress == beats[at].progress
}

pub fn Story.new(limit: Percent, goal: Size) -> Story {
  claim result.limit == limit and result.goal == goal

  Story { limit, goal, beats: [Beat { action: :pulling, age: 0, progress: 0, bulk: 100 }] }
}

pub fn Story.now(self) -> Beat { @beats[@beats.size - 1] }

pub fn Story.is_over(self) -> Bool {
  now = @now()
  now.action is :arrived | :stuck and now.age >= ending_frames
}

// The frames in which a breath begins.
pub fn Story.breath_starts(self) -> List<Size> {
  // No bulk is lost outside a listed breath, and each listed breath came after a stall.
  claim every at in 1..@beats.size {
    if @beats[at].bulk < @beats[at - 1].bulk { result.has(at - @beats[at].age) }
  }

  claim every start in result { follows_stall(@beats, start, patience) }

  var starts = List<Size>()
  for at, beat in @beats {
    invariant every earlier in 0..at {
      if @beats[earlier].action == :exhaling { starts.has(earlier - @beats[earlier].age) }
    }

    if beat.action == :exhaling and beat.age == 0 { starts.push(at) }
  }

  starts
}

// A bound on the frames to come, which shows that every story ends.
pub spec fn Story.most_frames_left(self) -> Int {
  now = @beats[@beats.size - 1]
  in_later_actions = (@goal - now.progress) * 30_000 + now.bulk * 200
  match now.action {
    :exhaling => in_later_actions + max(150 - now.age, 101)
    :pulling => in_later_actions + max(100 - now.age, 0)
    :arrived | :stuck => max(ending_frames - now.age, 0)
  }
}

pub fn Story.advance(edit self, progress: Size, has_room: Bool) {
  require not @is_over(), @now().progress <= progress <= @goal

  claim @beats == old @beats + [@now()]
  claim @limit == old @limit and @goal == old @goal
  claim 0 <= @most_frames_left() < old @most_frames_left()
  claim @now().action == :stuck or @now().progress == progress

  @beats.push(@next_beat(progress, has_room))
}

fn Story.next_beat(self, progress: Size, has_room: Bool) -> Beat {
  now = @now()
  age = now.age + 1
  refilled = if has_room { min(now.bulk + inhale_rate, 100) } else { now.bulk }
  deflated = max(now.bulk - 1, @limit)
  match now.action {
    :pulling if progress == @goal => Beat { ..now, action: :arrived, age: 0, progress }
    :pulling if progress > now.progress => Beat { ..now, age: 0, progress, bulk: refilled }
    :pulling if age >= patience and now.bulk > @limit => {
      Beat { ..now, action: :exhaling, age: 0, bulk: deflated }
    }
    :pulling if age >= last_patience => Beat { ..now, action: :stuck, age: 0 }
    :exhaling if age < breath_size => Beat { ..now, age, progress, bulk: deflated }
    :exhaling if age < breath_frames => Beat { ..now, age, progress }
    :exhaling => Beat { ..now, action: :pulling, age: 0, progress }
    :arrived => Beat { ..now, age, bulk: refilled }
    :pulling | :stuck => Beat { ..now, age }
  }
}
