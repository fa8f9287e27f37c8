// Chooses the face that the character shows in each frame.
import ./scene { Mood, Scene }
import ./story { Beat }

// A short hesitation shows on the face, well before it counts as a stall.
const frames_before_straining = 5

pub spec fn has_right_face(cave: Scene, beat: Beat, mood: Mood) -> Bool {
  if beat.action == :waiting
      and cave.stops.get(beat.stops_passed) is some(stop)
      and cave.features.any(feature => feature.lists(:at_stop(stop.name))) {
    mood == :at_stop(stop.name)
  } else {
    mood is not :at_stop(_)
  }
}

pub fn mood_in(cave: Scene, beat: Beat, is_pinched: Bool) -> Mood {
  claim has_right_face(cave, beat, result)

  if beat.action == :waiting {
    own = Mood.at_stop(cave.stops[beat.stops_passed].name)
    if cave.features.any(feature => feature.lists(own)) { return own }
  }

  match beat.action {
    :pulling | :waiting if is_pinched => :straining
    :pulling if beat.age >= frames_before_straining => :straining
    :pulling | :waiting | :arrived => :happy
    :exhaling => :exhaling
    :stuck => :stuck
  }
}
