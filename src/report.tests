import ./film { Frame }
import ./geometry { point }
import ./story { Story }

// A film in which the character moves 10 to the right with each of 20 steps, and stops at step 5
// until its bulk is at most 80.
fn film_with(limit: Percent) -> Film {
  var told = Story(limit, 20)
  while not told.is_over() {
    now = told.now()
    is_free = now.progress < 20 and (now.progress != 5 or now.bulk <= 80)
    told.advance(now.progress + if is_free { 1 } else { 0 }, has_room: false, is_at_rest: true)
  }

  frames = told.beats.map(beat => Frame {
    pose: [],
    center: point(10.0 * F64(beat.progress), 7.126),
    forward: point(1.0, 0.0),
    rope: [],
    beat,
    mood: :happy,
  })

  Film { frames, story: told, ends_in_shape: true }
}

test "each breath is noted with its frame, its place and its size" {
  expect Report.of(film_with(60), radius: 50.0).summary() == """
    breath 1 in frame 23 at (50, 7.13), 25% of the way: bulk 100% to 90%
    breath 2 in frame 61 at (50, 7.13), 25% of the way: bulk 90% to 80%
    arrived at (200, 7.13), 100% of the way, after 2 breaths and 146 frames

    """
}

test "a scene that ends stuck says where" {
  report = Report.of(film_with(97), radius: 50.0)
  expect json.decode<Report>(report.to_json()) == report
  expect json.encode(report)
    == `{"ending":"stuck","in_shape":true,"frames":140,"frames_per_second":24,"min_bulk":97,`
      + `"breaths":[{"at":{"frame":23,"x":50,"y":7.13,"route_percent":25},`
      + `"bulk_before":100,"bulk_after":97}],`
      + `"last":{"frame":139,"x":50,"y":7.13,"route_percent":25}}`
}
