// Notes where each breath was needed, when each stop was reached, and how the scene ended.
import json { Json }
import ./film { Film }
import ./stops { Stop }
import ./story { Percent, Timing, breath_frames, frames_per_second }

pub data Report is Json {
  ending: Ending,
  in_shape: Bool,  // in the last frame
  frames: Int,
  frames_per_second: Int,
  min_bulk: Percent,
  breaths: List<Breath>,
  stops: List<Visit>,
  last: Place,
}

pub type Ending = arrived | stuck

pub data Breath { at: Place, bulk_before: Percent, bulk_after: Percent }

// What became of a stop. `at` is none if it wasn't reached.
pub data Visit { name: Text, at: Place?, wait_frames: Int, late_frames: Int }

Visit is Json { writes_null = true }

// Where the character's center is in one frame.
pub data Place { frame: Size, x: F64, y: F64, route_percent: Int }

pub fn Report.of(reel: Film, stops: [Stop], radius: F64) -> Report {
  // Each breath has one note, in order, which says where the character was as it began.
  claim every number, beat in reel.story.beats {
    if beat.begins_breath() {
      any breath in result.breaths { breath.at.frame == number }
    }
  }

  claim every breath in result.breaths {
    breath.at.is_in(reel, radius)
      and reel.story.beats[breath.at.frame].begins_breath()
      and breath.bulk_before == reel.story.beats[breath.at.frame - 1].bulk
  }

  claim every at in 1..result.breaths.size {
    result.breaths[at - 1].at.frame < result.breaths[at].at.frame
  }

  // So has each stop, and the character waits there in just the frames that it gives.
  claim result.stops.size == stops.size
  claim every index, stop in result.stops {
    stop.name == stops[index].name and stop.is_in(reel, radius, index)
  }

  claim (result.ending == :stuck) == (reel.story.now().action == :stuck)
  claim result.in_shape == reel.ends_in_shape
  claim result.last.frame == reel.frames.size - 1 and result.last.is_in(reel, radius)

  beats = reel.story.beats
  breaths = reel.story.breath_starts().map(start => Breath {
    at: place(reel, radius, start),
    bulk_before: beats[start - 1].bulk,
    bulk_after: beats[start + breath_frames - 1].bulk,
  })

  Report {
    ending: if reel.story.now().action == :stuck { :stuck } else { :arrived },
    in_shape: reel.ends_in_shape,
    frames: reel.frames.size,
    frames_per_second,
    min_bulk: reel.story.limit,
    breaths,
    stops: List.filled_by(stops.size, index => visit(reel, radius, stops[index].name, index)),
    last: place(reel, radius, reel.frames.size - 1),
  }
}

spec fn Visit.is_in(self, reel: Film, radius: F64, index: Int) -> Bool {
  at = @at else return index >= reel.story.reached.size and @wait_frames == 0 and @late_frames == 0
  at.is_in(reel, radius)
    and reel.story.reached.get(index) == at.frame
    and @keeps(reel.story.stops[index].timing, at.frame)
    and every number, beat in reel.story.beats {
      (beat.action == :waiting and beat.stops_passed == index)
        == (at.frame <= number < at.frame + @wait_frames)
    }
}

spec fn Visit.keeps(self, timing: Timing, reached: Int) -> Bool {
  match timing {
    :wait(frames) => @wait_frames == frames and @late_frames == 0
    :until(due) =>
      reached + @wait_frames == due + @late_frames and min(@wait_frames, @late_frames) == 0
  }
}

fn visit(reel: Film, radius: F64, name: Str, index: Size) -> Visit {
  claim result.name == name and result.is_in(reel, radius, index)

  frame = reel.story.reached.get(index)
    else return Visit { name, at: none, wait_frames: 0, late_frames: 0 }
  Visit {
    name,
    at: place(reel, radius, frame),
    wait_frames: reel.story.departure(index) - frame,
    late_frames: if reel.story.stops[index].timing is :until(due) {
      max(frame - due, 0)
    } else {
      0
    },
  }
}

spec fn Place.is_in(self, reel: Film, radius: F64) -> Bool {
  @frame < reel.frames.size
    and identical(@x, rounded(reel.frames[@frame].center.x, radius))
    and identical(@y, rounded(reel.frames[@frame].center.y, radius))
}

fn place(reel: Film, radius: F64, number: Size) -> Place {
  frame = reel.frames[number]
  Place {
    frame: number,
    x: rounded(frame.center.x, radius),
    y: rounded(frame.center.y, radius),
    route_percent: frame.route_percent,
  }
}

// To a hundredth, or more finely if that's over a thousandth of the character's radius.
fn rounded(value: F64, radius: F64) -> F64 {
  decimals = max((-(0.001 * radius).log10()).ceil(), 2.0)
  scale = F64(10.0).pow(decimals).round()
  (value * scale).round() / scale + 0.0  // Adding 0 turns -0 into 0.
}

fn Place.describe(self) -> Text { "at ({@x}, {@y}), {@route_percent}% of the way" }

fn Breath.line(self, count: Int) -> Text {
  "breath {count} in frame {@at.frame} {@at.describe()}: bulk {@bulk_before}% to {@bulk_after}%\n"
}

// `with_noun` would put a comma in 1000, which no other count of frames has.
fn in_frames(count: Int) -> Text {
  if count == 1 { "1 frame" } else { "{count} frames" }
}

fn Visit.line(self) -> Text {
  at = @at else return "stop {@name} not reached\n"
  timing = if @late_frames > 0 {
    "{in_frames(@late_frames)} late"
  } else {
    "waits {in_frames(@wait_frames)}"
  }

  "stop {@name} in frame {at.frame} {at.describe()}: {timing}\n"
}

// One line for each breath and each stop, in order of frame, and one for the ending.
pub fn Report.summary(self) -> Text {
  var lines = List<(Int, Text)>()
  for index, breath in @breaths { lines.push((breath.at.frame, breath.line(index + 1))) }
  for stop in @stops { lines.push((stop.at?.frame else @frames, stop.line())) }
  text = lines.sorted_by(((frame, _)) => frame).map(((_, line)) => line).join("")

  breaths = @breaths.size.with_noun("breath", "breaths")
  warning = if @ending == :arrived and not @in_shape { ", still out of shape" } else { "" }
  text + "{@ending} {@last.describe()}, after {breaths} and {@frames} frames{warning}\n"
}

pub fn Report.to_json(self) -> Text { json.pretty(json.encode(self)) + "\n" }
