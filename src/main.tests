// These tests run the real main on a simulated machine.
import json
import server/scenarios { CommandResult, read_file, run_command, write_file }
import ./geometry
import ./path_data
import ./sketches { Sketch, funnel, shape, slit }

with scenarios

// A character with one eye, which has a short way to go.
fn stroll() -> Sketch {
  Sketch {
    width: 400.0,
    height: 200.0,
    body: shape("M50 90h120v20h-120z", fill: "orange"),
    features: [
      `{"ellipse": [90, 100, 5, 5], "fill": "black"}`,
      `{"path": "M100 105h9", "stroke": "navy", "when": ["stuck"]}`,
    ],
    mouth: "100, 105",
    walls: [shape("M300 0h50v60z", fill: "gray")],
    route: "M110 100h20",
  }
}

// Runs a test's commands on a machine that starts with these files.
pub fn with_tool(commands: fn()) {
  scenarios.run(
    main,
    autostart: false,
    files: [("stroll.json", stroll().text()), ("bad.json", "\{}")],
    commands,
  )
}

pub fn run_scene(sketch: Sketch, options: Str = "", folder: Str = "out") -> CommandResult {
  write_file("scene.json", sketch.text())
  run_command("scene.json {folder} {options}")
}

pub fn printing(stdout: Str) -> CommandResult { CommandResult { exit_code: 0, stdout } }

pub fn refusal(message: Str) -> CommandResult {
  CommandResult { exit_code: 2, stderr: "squeeze: {message}\n" }
}

pub fn saved(name: Str, folder: Str = "out") -> Text {
  read_file("{folder}/{name}") else panic("the file is saved")
}

pub fn saved_notes() -> Report { json.decode<Report>(saved("breaths.json")) }

pub fn saved_frame(number: Int, folder: Str = "out") -> Text { saved(frame_name(number), folder) }

pub fn expect_nothing_saved() {
  for name in ["frame-00000.svg", "preview.svg", "breaths.json"] {
    expect read_file("out/{name}") is none
  }
}

// Runs a scene with each list of stops, and expects the same film. Returns what's printed.
fn run_alike(creeping: [Text], plain: [Text]) -> Text {
  outcome = run_scene(Sketch { stops: creeping })
  expect run_scene(Sketch { stops: plain }, folder: "plain") == outcome
  for number in 0..saved_notes().frames {
    expect saved_frame(number) == saved_frame(number, "plain")
  }

  outcome.stdout
}

test "the first frame shows the scene as it was drawn" {
  with_tool(() => {
    expect run_command("stroll.json out").exit_code == 0
    frame = saved_frame(0)
    expect frame.starts_with(`<svg xmlns="http://www.w3.org/2000/svg" width="400" height="200"`)
    expect frame.contains(
      `<path d="M300.000,0.000 350.000,0.000 350.000,60.000 300.000,0.000Z" fill="gray"`
    )
    expect frame.contains(" 170.000,110.000 ") and frame.contains(`<path d="M95.000,100.000 `)
    expect not frame.contains("navy") and not frame.contains("mesh")
  })
}

test "the notes are printed and saved, and count the frames" {
  with_tool(() => {
    printed = run_command("stroll.json out --min-bulk 75").stdout
    notes = saved_notes()
    expect printed == notes.summary() and printed.starts_with("arrived at (")
    expect notes.min_bulk == 75 and notes.breaths == [] and (notes.last.x - 130.0).abs() < 1.0
    expect read_file("out/{frame_name(notes.frames - 1)}") is not none
    expect read_file("out/{frame_name(notes.frames)}") is none
  })
}

test "the preview shows each frame's body in its turn" {
  with_tool(() => {
    _ = run_command("stroll.json out")
    count = saved_notes().frames
    preview = saved("preview.svg")
    expect preview.count(`class="body"`) == count and preview.count(`class="walls"`) == 1
    expect preview.contains(`keyTimes="0;0.0000000;` + (1.0 / F64(count)).to_fixed(7))
    expect preview.contains(
      `;1.0000000" calcMode="discrete" dur="` + (F64(count) / 24.0).to_fixed(3)
    )
  })
}

test "a longer film's leftover frames are removed, and nothing else" {
  with_tool(() => {
    others = ["frame-900.svg", "frame-00900.svg.bak", "00900", "cover.svg"]
    for name in others[..] + ["frame-00900.svg"] { write_file("out/{name}", "old") }
    expect run_command("stroll.json out").exit_code == 0
    expect read_file("out/frame-00900.svg") is none
    expect others.all(name => read_file("out/{name}") == "old")
  })
}

test "a save that fails leaves no notes" {
  set_time_limit(120s)
  with_tool(() => {
    sketch = Sketch { walls: funnel(330), route: "M100 200H280" }
    write_file("out/breaths.json", "\{}")
    write_file("out/frame-00010.svg/keep.txt", "A folder is in the way of this frame.")
    expect run_scene(sketch)
      == CommandResult { exit_code: 3, stderr: "squeeze: \"out/frame-00010.svg\": it's a folder\n" }

    expect run_command("out/breaths.json again")
      == refusal("\"out/breaths.json\": no such file or folder")
  })
}

test "a save that fails leaves no preview of the earlier film" {
  with_tool(() => {
    expect run_command("stroll.json out --mesh").exit_code == 0
    blocked = "out/{frame_name(each(0, 10, 900))}"
    if read_file(blocked) is not none { scenarios.remove_file(blocked) }
    write_file("{blocked}/keep.txt", "A folder is in the way of this frame.")
    expect run_command("stroll.json out").exit_code == 3
    expect read_file("out/preview.svg") is none and read_file("out/breaths.json") is none
  })
}

test "the scene's file is never overwritten" {
  with_tool(() => {
    write_file("breaths.json", stroll().text())
    expect run_command("breaths.json .") == refusal("the output would replace the scene's own file")

    expect read_file("breaths.json") == stroll().text()
  })
}

test "a route that's too long is refused" {
  with_tool(() => {
    expect run_scene(Sketch { route: "M100 200H25300" })
      == refusal("route: is over 500 times as long as the body's radius")
  })
}

test "a ball with nowhere to go arrives at once" {
  set_time_limit(120s)
  with_tool(() => {
    expect run_scene(Sketch { route: "M100 200H100" })
      == printing("arrived at (100, 200), 100% of the way, after 0 breaths and 62 frames\n")
  })
}

const snowman = `{"path": "M148.5 188A50 50 0 1 0 148.5 212H172.5A30 30 0 1 0 172.5 188Z"}`
const bunny = `{"path": "M60 180C50 140 50 80 65 75C80 80 82 130 85 158Q100 152 115 158C118 130 120 80 135 75C150 80 150 140 140 180C165 230 135 255 100 255C65 255 35 230 60 180Z"}`

test "a snowman that arrives with its belly behind a slit is still out of shape" {
  set_time_limit(120s)
  with_tool(() => {
    sketch = Sketch { body: snowman, walls: slit(60), route: "M130 200H380" }
    expect run_scene(sketch, "--min-bulk 100") == printing(
      "arrived at (354.83, 199.8), 100% of the way, after 0 breaths and 158 frames, still out of shape\n"
    )

    expect saved("breaths.json").contains(`"in_shape": false`)
  })
}

test "a snowman that ends stuck in a slit is out of shape only in its notes" {
  set_time_limit(120s)
  with_tool(() => {
    sketch = Sketch { body: snowman, walls: slit(60), route: "M130 200H400" }
    expect run_scene(sketch, "--min-bulk 100")
      == printing("stuck at (350.91, 199.75), 92% of the way, after 0 breaths and 194 frames\n")

    expect saved("breaths.json").contains(`"in_shape": false`)
  })
}

test "a bunny that arrives with an ear hooked in a slit is still out of shape" {
  set_time_limit(120s)
  with_tool(() => {
    sketch = Sketch { body: bunny, walls: slit(90), route: "M100 200H415" }
    expect run_scene(sketch, "--min-bulk 80") == printing("""
      breath 1 in frame 103 at (303.77, 196.5), 74% of the way: bulk 100% to 90%
      breath 2 in frame 141 at (308.85, 195.8), 75% of the way: bulk 90% to 80%
      arrived at (413.78, 210.91), 100% of the way, after 2 breaths and 271 frames, still out of shape

      """)

    expect saved("breaths.json").contains(`"in_shape": false`)
  })
}

test "the preview shows the puffs just while the character breathes out" {
  set_time_limit(120s)
  with_tool(() => {
    expect run_scene(Sketch { walls: funnel(360) }).stdout == """
      breath 1 in frame 78 at (221.2, 199.92), 36% of the way: bulk 100% to 90%
      breath 2 in frame 116 at (227.21, 199.97), 36% of the way: bulk 90% to 80%
      breath 3 in frame 156 at (235.42, 199.91), 38% of the way: bulk 80% to 70%
      arrived at (500.97, 200), 100% of the way, after 3 breaths and 411 frames

      """

    expect saved("breaths.json").contains(`"in_shape": true`)

    // Each group begins with its timing, as a fraction of the film.
    groups = saved("preview.svg").split_text(`keyTimes="0;`)
    puffs = groups.filter(group => group.contains(`class="exhaling"`))
    starts =
      puffs.map(group => ((group.cut(';').0.to_float() else panic("it's timed")) * 411.0).round())
    expect starts == [78, 116, 156].flat_map(first => List.filled_by(20, age => F64(first + age)))
  })
}

test "a wall that's drawn as a line doesn't stop a character between the line's ends" {
  set_time_limit(120s)
  with_tool(() => {
    sketch = Sketch {
      ..stroll(),
      walls: [shape("M175 20H400V300", stroke: "gray")],
      route: "M110 100h190",
    }

    expect run_scene(sketch, "--min-bulk 100").stdout.starts_with("arrived at (30")
  })
}

test "the notes say where a tiny character is" {
  set_time_limit(120s)
  with_tool(() => {
    sketch = Sketch {
      width: 1.0,
      height: 1.0,
      body: shape("M0 0h.049v.049h-.049z"),
      features: [],
      mouth: "0, 0",
      route: "M.0245 .0245h0",
    }

    expect run_scene(sketch).exit_code == 0
    last = saved_notes().last

    // This is a thousandth of its radius.
    expect max((last.x - 0.0245).abs(), (last.y - 0.0245).abs()) < 0.000028
  })
}

test "a character that's drawn crossing itself is refused" {
  with_tool(() => {
    crossed = `{"path": "M50 150H150V250H90V120H70V250H50Z"}`
    sketch = Sketch { body: crossed, route: "M100 200L500 200" }
    expect run_scene(sketch)
      == refusal("body: the outline crosses or touches itself near (90.0, 250.0)")
  })
}

test "each kind of failure has its exit code" {
  with_tool(() => {
    expect run_command("x out") == refusal("\"x\": no such file or folder")
    expect run_command("bad.json out") == refusal("\"width\": is needed")
    expect run_command("stroll.json bad.json").exit_code == 3
    for limit in [0, 101] {
      expect run_command("stroll.json out --min-bulk {limit}").exit_code == 2
    }

    expect run_command("--help").stdout.contains("usage")
  })
}

// The ball's center starts a hair from (100, 200), and has hardly moved by frame 1.
test "a ball with nowhere to go waits, and then arrives" {
  set_time_limit(120s)
  with_tool(() => {
    hello = `{"name": "hello", "at": [100, 200], "wait": 2}`
    sketch = Sketch { route: "M100 200H100", stops: [hello] }
    expect run_scene(sketch) == printing("""
      stop hello in frame 1 at (99.92, 199.9), 100% of the way: waits 48 frames
      arrived at (100, 200), 100% of the way, after 0 breaths and 110 frames

      """)
  })
}

test "stops that share a place take their turns, on time or late" {
  set_time_limit(120s)
  with_tool(() => {
    stops: List<Text> = [
      `{"name": "line-1", "at": [100, 200], "until": 3}`,
      `{"name": "line-2", "at": [100, 200], "until": 1}`,
      `{"name": "blink", "at": [120, 200], "wait": 0.03}`,
    ]

    sketch = Sketch { route: "M100 200H100", stops }
    expect run_scene(sketch) == printing("""
      stop line-1 in frame 1 at (99.92, 199.9), 100% of the way: waits 71 frames
      stop line-2 in frame 72 at (100, 200), 100% of the way: 48 frames late
      stop blink in frame 72 at (100, 200), 100% of the way: waits 1 frame
      arrived at (100, 200), 100% of the way, after 0 breaths and 134 frames

      """)

    expect saved_notes().stops.map(stop => (stop.wait_frames, stop.late_frames))
      == [(71, 0), (0, 48), (1, 0)]
  })
}

test "a stop beyond the gap that it's stuck in isn't reached" {
  set_time_limit(120s)
  with_tool(() => {
    home = `{"name": "home", "at": [430, 200], "wait": 2}`
    sketch = Sketch { walls: funnel(360), stops: [home] }
    expect run_scene(sketch, "--min-bulk 90") == printing("""
      breath 1 in frame 78 at (221.2, 199.92), 36% of the way: bulk 100% to 90%
      stop home not reached
      stuck at (225.94, 200.04), 36% of the way, after 1 breath and 195 frames

      """)

    expect saved("breaths.json").contains(`"at": null`)

    expect run_scene(Sketch { ..sketch, stops: [] }, "--min-bulk 90", folder: "plain").exit_code
      == 0
    for number in 0..195 { expect saved_frame(number) == saved_frame(number, "plain") }
  })
}

test "a stop doesn't cut a breath short, or hasten the next" {
  set_time_limit(120s)
  with_tool(() => {
    puffed = `{"name": "puffed", "at": [245.7, 200], "wait": 1}`
    sketch = Sketch { walls: funnel(360), stops: [puffed] }
    lines = run_scene(sketch).stdout.lines()
    expect lines[0].starts_with("breath 1 in frame 78 ") and lines[2].starts_with("breath 2 ")
    expect lines[1].starts_with("stop puffed in frame 98 ")
      and lines[1].ends_with("waits 24 frames")
    expect saved_notes().breaths[1].at.frame >= 140
    for number in 0..140 {
      expect saved_frame(number).contains(`class="exhaling"`) == (78 <= number <= 97)
    }
  })
}

test "a bad stop is refused by its number, and nothing is saved" {
  (stops, message) = each(
    (
      `{"name": "far", "at": [400, 200], "wait": 1}, {"name": "near", "at": [200, 200], "wait": 1}`,
      "stops[1]: the point (200.0, 200.0) is over one radius from the rest of the route",
    ),
    (
      `{"name": "both", "at": [200, 200], "wait": 1, "until": 5}`,
      "stops[0]: needs either a wait or an until, and not both",
    ),
    (
      `{"name": "long", "at": [200, 200], "until": 200}, {"name": "longer", "at": [400, 200], "wait": 101}`,
      "stops[1]: the waits and the largest until add up to over 300 seconds",
    ),
    (
      `{"name": "hello", "at": [100, 200], "wait": 1}, {"name": "peek", "at": [300, 200], "creep": -1, "wait": 1}`,
      `"stops[1].creep": can't be negative`,
    ),
    (
      `{"name": "hello", "at": [100, 200], "wait": 100}, {"name": "peek", "at": [300, 200], "creep": 10, "wait": 191}`,
      "stops[1]: the waits, the creeps and the largest until add up to over 300 seconds",
    ),
  )

  with_tool(() => {
    expect run_scene(Sketch { stops: [stops] }) == refusal(message)
    expect_nothing_saved()
  })
}

test "a stop that a feature names has its own face, for just its wait" {
  set_time_limit(120s)
  with_tool(() => {
    stops: List<Text> = [
      `{"name": "wedged", "at": [238, 200], "wait": 6}`,
      `{"name": "proud", "at": [430, 200], "until": 30}`,
    ]

    features: List<Text> = [
      shape("M88 185v8M112 185v8", stroke: "blue"),
      `{"path": "M80 210q20 30 40 0z", "fill": "ivory", "when": ["proud"]}`,
      `{"path": "M85 212q15 12 30 0", "stroke": "red", "stroke_width": 4, "when": ["happy"]}`,
    ]

    sketch = Sketch { features, walls: funnel(360), stops }
    printed = run_scene(sketch).stdout
    notes = saved_notes()
    expect notes.ending == :arrived and printed.ends_with(" frames\n")

    [wedged, proud] = notes.stops else panic("both stops are noted")
    expect wedged.at?.frame == 57 and wedged.wait_frames == 144
    expect notes.breaths[0].at.frame >= 219 and notes.breaths[0].bulk_before == 100
    expect saved_frame(200).contains(`class="straining"`)

    start = proud.at?.frame else panic("it gets through")
    expect start + proud.wait_frames == 720
    for number in 0..notes.frames {
      frame = saved_frame(number)
      expect frame.contains(`class="proud"`) == (start <= number < 720)
      expect frame.contains(`"ivory"`) == (start <= number < 720)
      expect frame.contains(`"blue"`) and frame.contains(`"red"`) == frame.contains(`class="happy"`)
    }
  })
}

test "a creep takes its time over the stretch to its stop" {
  set_time_limit(120s)
  with_tool(() => {
    peek = `{"name": "peek", "at": [300, 200], "creep": 8, "wait": 1}`
    line = run_scene(Sketch { stops: [peek] }).stdout.lines()[0]
    expect line.starts_with("stop peek in frame 192 at (")
      and line.ends_with("), 50% of the way: waits 24 frames")

    // The first path is the rope, which begins at the center.
    center = saved_frame(96).cut_text(`<path d="M`).1 else panic("the rope is drawn")
    [x, y] = center.cut(' ').0.split(',').filter_map(number => number.to_float())
      else panic("it's a point")
    expect (x - 200.0).hypot(y - 200.0) < 50.0 / 3.0
  })
}

test "a creep begins after the previous wait, and may make its own stop late" {
  set_time_limit(120s)
  with_tool(() => {
    stops: List<Text> = [
      `{"name": "hello", "at": [100, 200], "wait": 2}`,
      `{"name": "peek", "at": [300, 200], "creep": 10, "until": 11}`,
    ]

    expect run_scene(Sketch { stops }).exit_code == 0
    expect saved_notes().stops.map(stop => (stop.at?.frame, stop.wait_frames, stop.late_frames))
      == [(some(1), 48, 0), (some(288), 0, 24)]
  })
}

test "a creep never speeds the pull up" {
  set_time_limit(120s)
  with_tool(() => {
    peek = `{"name": "peek", "at": [300, 200], "creep": 1, "wait": 1}`
    plain = `{"name": "peek", "at": [300, 200], "wait": 1}`
    expect run_alike([peek], [plain]) == """
      stop peek in frame 82 at (293.43, 200), 50% of the way: waits 24 frames
      arrived at (501.01, 200), 100% of the way, after 0 breaths and 249 frames

      """
  })
}

test "a creep with no length or no time changes nothing" {
  set_time_limit(120s)
  with_tool(() => {
    stops: List<Text> = [
      `{"name": "hello", "at": [100, 200], "creep": 5, "wait": 2}`,
      `{"name": "peek", "at": [300, 200], "creep": 0, "wait": 1}`,
    ]

    plain: List<Text> = [
      `{"name": "hello", "at": [100, 200], "wait": 2}`,
      `{"name": "peek", "at": [300, 200], "wait": 1}`,
    ]

    expect run_alike(stops, plain) == """
      stop hello in frame 1 at (99.92, 199.9), 0% of the way: waits 48 frames
      stop peek in frame 129 at (292.2, 200), 50% of the way: waits 24 frames
      arrived at (501.01, 200), 100% of the way, after 0 breaths and 296 frames

      """
  })
}

test "a funnel holds up a creeping ball, which still arrives" {
  set_time_limit(120s)
  with_tool(() => {
    home = `{"name": "home", "at": [430, 200], "creep": 11, "wait": 1}`
    sketch = Sketch { walls: funnel(360), stops: [home] }
    expect run_scene(sketch).stdout.ends_with(" frames\n")
    notes = saved_notes()
    expect notes.ending == :arrived and notes.stops[0].at is some(at) and at.frame > 264

    // These are shares of the route's length, with the hand at x = 240 and then 430.
    expect notes.breaths[0].at.route_percent == 35 and notes.stops[0].at?.route_percent == 82
  })
}

test "a creep through a neck or a wait in it costs no breath beyond it" {
  set_time_limit(120s)
  (stop, limit) = each(
    (`{"name": "out", "at": [1400, 200], "creep": 65, "wait": 1}`, 100),
    (`{"name": "neck", "at": [1100, 200], "wait": 2}`, 60),
  )

  with_tool(() => {
    // The passage narrows gently to a neck at x = 1100, and has opened out again by x = 1250.
    sketch = Sketch {
      body: `{"ellipse": [100, 200, 42, 58]}`,
      features: [],
      walls: [shape("M200 0V135L1100 178L1250 135V0ZM200 400V265L1100 222L1250 265V400Z")],
      route: "M100 200H1500",
      stops: [stop],
    }

    expect run_scene(sketch, "--min-bulk {limit}").stdout.ends_with(" frames\n")
    notes = saved_notes()
    expect notes.ending == :arrived and notes.breaths == [] and notes.stops[0].at is not none
  })
}

test "an L that slips through a slit late in its stuck ending goes on" {
  set_time_limit(120s)

  // In the thick slit, it's still brushing the rock when its time is up.
  (half, thickness) = each((40, 5), (38, 5), (36, 5), (38, 40))
  with_tool(() => {
    sketch = Sketch {
      body: shape("M70 120H90V230H180V250H70Z"),
      features: [],
      mouth: "100, 240",
      walls: slit(2 * half, x: 250, thickness),
      route: "M100 200H700",
    }

    expect run_scene(sketch).stdout.ends_with(" frames\n")
    expect saved_notes().ending == :arrived
    expect saved("preview.svg").contains(`class="stuck"`)
  })
}

// How long the right side of an antenna's stalk is in each frame. It's drawn at `x`, from y = 100.
fn stalk_lengths(x: F64) -> List<F64> {
  outlines = List.filled_by(saved_notes().frames, number => {
    frame = saved_frame(number)
    body = frame.cut_text(`class="body"><path d="`).1 else panic("the body is drawn")
    path_data.parse(body.cut('"').0)[0].points
  })

  side = List
    .filled_by(outlines[0].size, node => node)
    .filter(node => outlines[0][node].x == x and 100.0 <= outlines[0][node].y <= 155.0)
  outlines.map(
    outline => side[1..].sum(node => geometry.distance(outline[node - 1], outline[node]))
  )
}

test "an antenna that catches on a slit isn't drawn out to a hair" {
  set_time_limit(120s)
  half = each(1, 2, 3)
  with_tool(() => {
    sketch = Sketch {
      body: shape("M55 245V155H{100 - half}V100A12 12 0 1 1 {100 + half} 100V155H145V245Z"),
      features: [],
      walls: slit(94, x: 250, thickness: 40),
      route: "M100 200H700",
    }

    expect run_scene(sketch).exit_code == 0
    lengths = stalk_lengths(F64(100 + half))
    expect lengths[0].round() == 55.0
    expect (lengths.max() else 0.0) <= 100.0
  })
}

test "a ball rolls into a room whose doorway has no fill" {
  set_time_limit(120s)
  fill = each("transparent", "None")
  with_tool(() => {
    room = shape("M250 50H500V350H250", fill, stroke: "gray")
    sketch = Sketch { walls: [room], route: "M100 200H400" }
    expect run_scene(sketch)
      == printing("arrived at (400.99, 200), 100% of the way, after 0 breaths and 183 frames\n")
  })
}

test "a creep doesn't speed the pull up after the route turns back" {
  set_time_limit(120s)
  (route, turn, stop, printed) = each(
    (
      "M100 200H400H200",
      400,
      `{"name": "b", "at": [200, 200], "wait": 1, "creep": 3.4}`,
      """
        stop a in frame 122 at (393.11, 200), 60% of the way: waits 0 frames
        stop b in frame 209 at (206.71, 200), 100% of the way: waits 24 frames
        arrived at (200.29, 200), 100% of the way, after 0 breaths and 294 frames

        """,
    ),
    (
      "M100 200H300H100",
      300,
      `{"name": "b", "at": [250, 200], "wait": 1, "creep": 1}`,
      """
        stop a in frame 82 at (293.42, 200), 50% of the way: waits 0 frames
        stop b in frame 109 at (259.32, 200), 62% of the way: waits 24 frames
        arrived at (98.98, 200), 100% of the way, after 0 breaths and 257 frames

        """,
    ),
  )

  with_tool(() => {
    turning = "\{\"name\": \"a\", \"at\": [{turn}, 200], \"wait\": 0}"
    sketch = Sketch { route, stops: [turning, stop] }
    expect run_scene(sketch) == printing(printed)
  })
}
