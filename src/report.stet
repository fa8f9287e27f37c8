// Notes where each breath was needed, and how the scene ended.
import json { Json }
import ./film { Film }
import ./story { Percent, breath_frames, frames_per_second }

pub data Report is Json {
  ending: Ending,
  in_shape: Bool,  // in the last frame
  frames: Int,
  frames_per_second: Int,
  min_bulk: Percent,
  breaths: List<Breath>,
  last: Place,
}

pub type Ending = arrived | stuck

pub data Breath { at: Place, bulk_before: Percent, bulk_after: Percent }

// Where the character's center is in one frame.
pub data Place { frame: Size, x: F64, y: F64, route_percent: Int }

pub fn Report.of(reel: Film, radius: F64) -> Report {
  // Each breath has one note, in order, which says where the character was as it began.
  claim every number, beat in reel.story.beats {
    if beat.begins_breath() {
      any breath in result.breaths { breath.at.frame == number }
    }
  }

  claim every breath in result.breaths {
    breath.at.is_in(reel, radius)
      and reel.story.beats[breath.at.frame].begins_breath()
      and breath.bulk_before == reel.story.beats[breath.at.frame - 1].bulk
  }

  claim every at in 1..result.breaths.size {
    result.breaths[at - 1].at.frame < result.breaths[at].at.frame
  }

  claim (result.ending == :stuck) == (reel.story.now().action == :stuck)
  claim result.in_shape == reel.ends_in_shape
  claim result.last.frame == reel.frames.size - 1 and result.last.is_in(reel, radius)

  beats = reel.story.beats
  breaths = reel.story.breath_starts().map(start => Breath {
    at: place(reel, radius, start),
    bulk_before: beats[start - 1].bulk,
    bulk_after: beats[start + breath_frames - 1].bulk,
  })

  Report {
    ending: if reel.story.now().action == :stuck { :stuck } else { :arrived },
    in_shape: reel.ends_in_shape,
    frames: reel.frames.size,
    frames_per_second,
    min_bulk: reel.story.limit,
    breaths,
    last: place(reel, radius, reel.frames.size - 1),
  }
}

spec fn Place.is_in(self, reel: Film, radius: F64) -> Bool {
  @frame < reel.frames.size
    and identical(@x, rounded(reel.frames[@frame].center.x, radius))
    and identical(@y, rounded(reel.frames[@frame].center.y, radius))
}

fn place(reel: Film, radius: F64, number: Size) -> Place {
  frame = reel.frames[number]
  goal = reel.story.goal
  Place {
    frame: number,
    x: rounded(frame.center.x, radius),
    y: rounded(frame.center.y, radius),
    route_percent: if goal == 0 { 100 } else { 100 * frame.beat.progress / goal },
  }
}

// To a hundredth, or more finely if that's over a thousandth of the character's radius.
fn rounded(value: F64, radius: F64) -> F64 {
  decimals = max((-(0.001 * radius).log10()).ceil(), 2.0)
  scale = F64(10.0).pow(decimals).round()
  (value * scale).round() / scale + 0.0  // Adding 0 turns -0 into 0.
}

fn Place.describe(self) -> Text { "at ({@x}, {@y}), {@route_percent}% of the way" }

// One line for each breath, and one for the ending.
pub fn Report.summary(self) -> Text {
  var text = ""
  for index, breath in @breaths {
    text.add("breath {index + 1} in frame {breath.at.frame} {breath.at.describe()}: ")
    text.add("bulk {breath.bulk_before}% to {breath.bulk_after}%\n")
  }

  breaths = @breaths.size.with_noun("breath", "breaths")
  warning = if @ending == :arrived and not @in_shape { ", still out of shape" } else { "" }
  text + "{@ending} {@last.describe()}, after {breaths} and {@frames} frames{warning}\n"
}

pub fn Report.to_json(self) -> Text { json.pretty(json.encode(self)) + "\n" }
