import ./frame { Frame }
import ./geometry { point }
import ./route { Waypoint }
import ./story { Halt, Story, Timing }

// A film in which the character moves 10 to the right with each of 20 steps, and stops at step 5
// until its bulk is at most 80.
fn film_with(limit: Percent, stops: [Stop]) -> Film {
  var told =
    Story(limit, 20, stops.map(stop => Halt { progress: stop.place.paces, timing: stop.timing }))
  while not told.is_over() {
    now = told.now()
    is_free = now.progress < told.furthest() and (now.progress != 5 or now.bulk <= 80)
    told.advance(
      now.progress + if is_free { 1 } else { 0 },
      may_breathe_in: false,
      is_at_rest: true,
    )
  }

  frames = told.beats.map(beat => Frame {
    pose: [],
    center: point(10.0 * F64(beat.progress), 7.126),
    forward: point(1.0, 0.0),
    rope: [],
    route_percent: 5 * beat.progress,
    beat,
    mood: :happy,
  })

  Film { frames, story: told, ends_in_shape: true }
}

fn report_with(limit: Percent, stops: [Stop]) -> Report {
  Report.of(film_with(limit, stops), stops, radius: 50.0)
}

test "each breath is noted with its frame, its place and its size" {
  expect report_with(60, []).summary() == """
    breath 1 in frame 23 at (50, 7.13), 25% of the way: bulk 100% to 90%
    breath 2 in frame 61 at (50, 7.13), 25% of the way: bulk 90% to 80%
    arrived at (200, 7.13), 100% of the way, after 2 breaths and 146 frames

    """
}

test "a scene that ends stuck says where" {
  report = report_with(97, [])
  expect json.decode<Report>(report.to_json()) == report
  expect json.encode(report)
    == `{"ending":"stuck","in_shape":true,"frames":140,"frames_per_second":24,"min_bulk":97,`
      + `"breaths":[{"at":{"frame":23,"x":50,"y":7.13,"route_percent":25},`
      + `"bulk_before":100,"bulk_after":97}],"stops":[],`
      + `"last":{"frame":139,"x":50,"y":7.13,"route_percent":25}}`
}

fn stop_at(paces: Size, name: Str, timing: Timing) -> Stop {
  Stop { name, place: Waypoint { spot: point(0.0, 0.0), along: 0.0, paces }, timing }
}

test "stops are printed among the breaths, and those that aren't reached come last" {
  report = report_with(97, [
    stop_at(2, "hello", :wait(1000)),
    stop_at(4, "worried", :until(1002)),
    stop_at(5, "prompt", :until(1004)),
    stop_at(6, "out", :wait(9)),
    stop_at(20, "home", :until(9)),
  ])

  expect report.summary() == """
    stop hello in frame 2 at (20, 7.13), 10% of the way: waits 1000 frames
    stop worried in frame 1003 at (40, 7.13), 20% of the way: 1 frame late
    stop prompt in frame 1004 at (50, 7.13), 25% of the way: waits 0 frames
    breath 1 in frame 1022 at (50, 7.13), 25% of the way: bulk 100% to 97%
    stop out not reached
    stop home not reached
    stuck at (50, 7.13), 25% of the way, after 1 breath and 1139 frames

    """

  expect json.encode(report.stops[1])
    == `{"name":"worried","at":{"frame":1003,"x":40,"y":7.13,"route_percent":20},`
      + `"wait_frames":0,"late_frames":1}`
  expect json.encode(report).contains(`{"name":"home","at":null,"wait_frames":0,"late_frames":0}]`)
}
