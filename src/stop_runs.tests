// Whole runs with stops and creeps. main.tests has the helpers.
import server/scenarios
import ./main { printing, run_scene, saved, saved_frame, saved_notes, with_tool }
import ./sketches { Sketch, funnel, shape }

with scenarios

// Runs a scene with each list of stops, and expects the same film. Returns what's printed.
fn run_alike(creeping: [Text], plain: [Text], walls: [Text] = []) -> Text {
  outcome = run_scene(Sketch { walls, stops: creeping })
  expect run_scene(Sketch { walls, stops: plain }, folder: "plain") == outcome
  for number in 0..saved_notes().frames {
    expect saved_frame(number) == saved_frame(number, "plain")
  }

  outcome.stdout
}

// Stops

// The ball's center starts a hair from (100, 200), and has hardly moved by frame 1.
test "a ball with nowhere to go waits, and then arrives" {
  set_time_limit(120s)
  with_tool(() => {
    hello = `{"name": "hello", "at": [100, 200], "wait": 2}`
    sketch = Sketch { route: "M100 200H100", stops: [hello] }
    expect run_scene(sketch) == printing("""
      stop hello in frame 1 at (99.92, 199.9), 100% of the way: waits 48 frames
      arrived at (100, 200), 100% of the way, after 0 breaths and 110 frames

      """)
  })
}

test "stops that share a place take their turns, on time or late" {
  set_time_limit(120s)
  with_tool(() => {
    stops: List<Text> = [
      `{"name": "line-1", "at": [100, 200], "until": 3}`,
      `{"name": "line-2", "at": [100, 200], "until": 1}`,
      `{"name": "blink", "at": [120, 200], "wait": 0.03}`,
    ]

    sketch = Sketch { route: "M100 200H100", stops }
    expect run_scene(sketch) == printing("""
      stop line-1 in frame 1 at (99.92, 199.9), 100% of the way: waits 71 frames
      stop line-2 in frame 72 at (100, 200), 100% of the way: 48 frames late
      stop blink in frame 72 at (100, 200), 100% of the way: waits 1 frame
      arrived at (100, 200), 100% of the way, after 0 breaths and 134 frames

      """)

    expect saved_notes().stops.map(stop => (stop.wait_frames, stop.late_frames))
      == [(71, 0), (0, 48), (1, 0)]
  })
}

test "a stop beyond the gap that it's stuck in isn't reached" {
  set_time_limit(120s)
  with_tool(() => {
    home = `{"name": "home", "at": [430, 200], "wait": 2}`
    sketch = Sketch { walls: funnel(360), stops: [home] }
    expect run_scene(sketch, "--min-bulk 90") == printing("""
      breath 1 in frame 78 at (221.2, 199.92), 36% of the way: bulk 100% to 90%
      stop home not reached
      stuck at (225.94, 200.04), 36% of the way, after 1 breath and 195 frames

      """)

    expect saved("breaths.json").contains(`"at": null`)

    expect run_scene(Sketch { ..sketch, stops: [] }, "--min-bulk 90", folder: "plain").exit_code
      == 0
    for number in 0..195 { expect saved_frame(number) == saved_frame(number, "plain") }
  })
}

test "a stop doesn't cut a breath short, or hasten the next" {
  set_time_limit(120s)
  with_tool(() => {
    puffed = `{"name": "puffed", "at": [245.7, 200], "wait": 1}`
    sketch = Sketch { walls: funnel(360), stops: [puffed] }
    lines = run_scene(sketch).stdout.lines()
    expect lines[0].starts_with("breath 1 in frame 78 ") and lines[2].starts_with("breath 2 ")
    expect lines[1].starts_with("stop puffed in frame 98 ")
      and lines[1].ends_with("waits 24 frames")
    expect saved_notes().breaths[1].at.frame >= 140
    for number in 0..140 {
      expect saved_frame(number).contains(`class="exhaling"`) == (78 <= number <= 97)
    }
  })
}

test "a stop that a feature names has its own face, for just its wait" {
  set_time_limit(120s)
  with_tool(() => {
    stops: List<Text> = [
      `{"name": "wedged", "at": [238, 200], "wait": 6}`,
      `{"name": "proud", "at": [430, 200], "until": 30}`,
    ]

    features: List<Text> = [
      shape("M88 185v8M112 185v8", stroke: "blue"),
      `{"path": "M80 210q20 30 40 0z", "fill": "ivory", "when": ["proud"]}`,
      `{"path": "M85 212q15 12 30 0", "stroke": "red", "stroke_width": 4, "when": ["happy"]}`,
    ]

    sketch = Sketch { features, walls: funnel(360), stops }
    printed = run_scene(sketch).stdout
    notes = saved_notes()
    expect notes.ending == :arrived and printed.ends_with(" frames\n")

    [wedged, proud] = notes.stops else panic("both stops are noted")
    expect wedged.at?.frame == 57 and wedged.wait_frames == 144
    expect notes.breaths[0].at.frame >= 219 and notes.breaths[0].bulk_before == 100
    expect saved_frame(200).contains(`class="straining"`)

    start = proud.at?.frame else panic("it gets through")
    expect start + proud.wait_frames == 720
    for number in 0..notes.frames {
      frame = saved_frame(number)
      expect frame.contains(`class="proud"`) == (start <= number < 720)
      expect frame.contains(`"ivory"`) == (start <= number < 720)
      expect frame.contains(`"blue"`) and frame.contains(`"red"`) == frame.contains(`class="happy"`)
    }
  })
}

// Creeps that slow the pull

test "a creep takes its time over the stretch to its stop" {
  set_time_limit(120s)
  with_tool(() => {
    peek = `{"name": "peek", "at": [300, 200], "creep": 8, "wait": 1}`
    line = run_scene(Sketch { stops: [peek] }).stdout.lines()[0]
    expect line.starts_with("stop peek in frame 192 at (")
      and line.ends_with("), 50% of the way: waits 24 frames")

    // The first path is the rope, which begins at the center.
    center = saved_frame(96).cut_text(`<path d="M`).1 else panic("the rope is drawn")
    [x, y] = center.cut(' ').0.split(',').filter_map(number => number.to_float())
      else panic("it's a point")
    expect (x - 200.0).hypot(y - 200.0) < 50.0 / 3.0
  })
}

test "a creep begins after the previous wait, and may make its own stop late" {
  set_time_limit(120s)
  with_tool(() => {
    stops: List<Text> = [
      `{"name": "hello", "at": [100, 200], "wait": 2}`,
      `{"name": "peek", "at": [300, 200], "creep": 10, "until": 11}`,
    ]

    expect run_scene(Sketch { stops }).exit_code == 0
    expect saved_notes().stops.map(stop => (stop.at?.frame, stop.wait_frames, stop.late_frames))
      == [(some(1), 48, 0), (some(288), 0, 24)]
  })
}

test "a funnel holds up a creeping ball, which still arrives" {
  set_time_limit(120s)
  with_tool(() => {
    home = `{"name": "home", "at": [430, 200], "creep": 11, "wait": 1}`
    sketch = Sketch { walls: funnel(360), stops: [home] }
    expect run_scene(sketch).stdout.ends_with(" frames\n")
    notes = saved_notes()
    expect notes.ending == :arrived and notes.stops[0].at is some(at) and at.frame > 264

    // These are shares of the route's length, with the hand at x = 240 and then 430.
    expect notes.breaths[0].at.route_percent == 35 and notes.stops[0].at?.route_percent == 82
  })
}

test "a creep through a neck or a wait in it costs no breath beyond it" {
  set_time_limit(120s)
  (stop, limit) = each(
    (`{"name": "out", "at": [1400, 200], "creep": 65, "wait": 1}`, 100),
    (`{"name": "neck", "at": [1100, 200], "wait": 2}`, 60),
  )

  with_tool(() => {
    // The passage narrows gently to a neck at x = 1100, and has opened out again by x = 1250.
    sketch = Sketch {
      body: `{"ellipse": [100, 200, 42, 58]}`,
      features: [],
      walls: [shape("M200 0V135L1100 178L1250 135V0ZM200 400V265L1100 222L1250 265V400Z")],
      route: "M100 200H1500",
      stops: [stop],
    }

    expect run_scene(sketch, "--min-bulk {limit}").stdout.ends_with(" frames\n")
    notes = saved_notes()
    expect notes.ending == :arrived and notes.breaths == [] and notes.stops[0].at is not none
  })
}

// Creeps that change nothing

test "a creep never speeds the pull up" {
  set_time_limit(120s)
  walls: List<Text> = each([], [shape("M0 380H600V400H0Z", fill: "gray")])
  with_tool(() => {
    peek = `{"name": "peek", "at": [300, 200], "creep": 1, "wait": 1}`
    plain = `{"name": "peek", "at": [300, 200], "wait": 1}`
    expect run_alike([peek], [plain], walls) == """
      stop peek in frame 82 at (293.43, 200), 50% of the way: waits 24 frames
      arrived at (501.01, 200), 100% of the way, after 0 breaths and 249 frames

      """
  })
}

test "a creep doesn't speed the pull up after the route turns back" {
  set_time_limit(120s)
  (route, turn, stop, printed) = each(
    (
      "M100 200H400H200",
      400,
      `{"name": "b", "at": [200, 200], "wait": 1, "creep": 3.4}`,
      """
        stop a in frame 122 at (393.11, 200), 60% of the way: waits 0 frames
        stop b in frame 209 at (206.71, 200), 100% of the way: waits 24 frames
        arrived at (200.29, 200), 100% of the way, after 0 breaths and 294 frames

        """,
    ),
    (
      "M100 200H300H100",
      300,
      `{"name": "b", "at": [250, 200], "wait": 1, "creep": 1}`,
      """
        stop a in frame 82 at (293.42, 200), 50% of the way: waits 0 frames
        stop b in frame 109 at (259.32, 200), 62% of the way: waits 24 frames
        arrived at (98.98, 200), 100% of the way, after 0 breaths and 257 frames

        """,
    ),
  )

  with_tool(() => {
    turning = "\{\"name\": \"a\", \"at\": [{turn}, 200], \"wait\": 0}"
    sketch = Sketch { route, stops: [turning, stop] }
    expect run_scene(sketch) == printing(printed)
  })
}

test "a creep with no length or no time changes nothing" {
  set_time_limit(120s)
  with_tool(() => {
    stops: List<Text> = [
      `{"name": "hello", "at": [100, 200], "creep": 5, "wait": 2}`,
      `{"name": "peek", "at": [300, 200], "creep": 0, "wait": 1}`,
    ]

    plain: List<Text> = [
      `{"name": "hello", "at": [100, 200], "wait": 2}`,
      `{"name": "peek", "at": [300, 200], "wait": 1}`,
    ]

    expect run_alike(stops, plain) == """
      stop hello in frame 1 at (99.92, 199.9), 0% of the way: waits 48 frames
      stop peek in frame 129 at (292.2, 200), 50% of the way: waits 24 frames
      arrived at (501.01, 200), 100% of the way, after 0 breaths and 296 frames

      """
  })
}
