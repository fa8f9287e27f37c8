// These tests run the real main on a simulated machine. So do rock_runs.tests and stop_runs.tests.
import json
import server/scenarios { CommandResult, read_file, run_command, write_file }
import ./sketches { Sketch, funnel, shape }

with scenarios

// A character with one eye, which has a short way to go.
pub fn stroll() -> Sketch {
  Sketch {
    width: 400.0,
    height: 200.0,
    body: shape("M50 90h120v20h-120z", fill: "orange"),
    features: [
      `{"ellipse": [90, 100, 5, 5], "fill": "black"}`,
      `{"path": "M100 105h9", "stroke": "navy", "when": ["stuck"]}`,
    ],
    mouth: "100, 105",
    walls: [shape("M300 0h50v60z", fill: "gray")],
    route: "M110 100h20",
  }
}

// What's printed for the usual ball, if the walls are `funnel(360)`.
const through_the_funnel = """
  breath 1 in frame 78 at (221.2, 199.92), 36% of the way: bulk 100% to 90%
  breath 2 in frame 116 at (227.21, 199.97), 36% of the way: bulk 90% to 80%
  breath 3 in frame 156 at (235.42, 199.91), 38% of the way: bulk 80% to 70%
  arrived at (500.97, 200), 100% of the way, after 3 breaths and 411 frames

  """

// Runs a test's commands on a machine that starts with these files.
pub fn with_tool(commands: fn()) {
  scenarios.run(
    main,
    autostart: false,
    files: [("stroll.json", stroll().text()), ("bad.json", "\{}")],
    commands,
  )
}

pub fn run_scene(sketch: Sketch, options: Str = "", folder: Str = "out") -> CommandResult {
  write_file("scene.json", sketch.text())
  run_command("scene.json {folder} {options}")
}

pub fn printing(stdout: Str) -> CommandResult { CommandResult { exit_code: 0, stdout } }

pub fn refusal(message: Str) -> CommandResult {
  CommandResult { exit_code: 2, stderr: "squeeze: {message}\n" }
}

pub fn saved(name: Str, folder: Str = "out") -> Text {
  read_file("{folder}/{name}") else panic("the file is saved")
}

pub fn saved_notes() -> Report { json.decode<Report>(saved("breaths.json")) }

pub fn saved_frame(number: Int, folder: Str = "out") -> Text { saved(frame_name(number), folder) }

pub fn expect_nothing_saved() {
  for name in ["frame-00000.svg", "preview.svg", "breaths.json"] {
    expect read_file("out/{name}") is none
  }
}

// The frames, the preview and the notes

test "the first frame shows the scene as it was drawn" {
  with_tool(() => {
    expect run_command("stroll.json out").exit_code == 0
    frame = saved_frame(0)
    expect frame.starts_with(`<svg xmlns="http://www.w3.org/2000/svg" width="400" height="200"`)
    expect frame.contains(
      `<path d="M300.000,0.000 350.000,0.000 350.000,60.000 300.000,0.000Z" fill="gray"`
    )
    expect frame.contains(" 170.000,110.000 ") and frame.contains(`<path d="M95.000,100.000 `)
    expect not frame.contains("navy") and not frame.contains("mesh")
  })
}

test "--mesh draws the triangles in every frame, and changes no note" {
  set_time_limit(120s)
  with_tool(() => {
    expect run_scene(Sketch { walls: funnel(360) }, "--mesh") == printing(through_the_funnel)
    for number in 0..411 {
      expect saved_frame(number).contains(`class="mesh"><path d="M`)
    }
  })
}

test "a ball with nowhere to go arrives at once" {
  set_time_limit(120s)
  with_tool(() => {
    expect run_scene(Sketch { route: "M100 200H100" })
      == printing("arrived at (100, 200), 100% of the way, after 0 breaths and 62 frames\n")
  })
}

test "the preview shows each frame's body in its turn" {
  with_tool(() => {
    _ = run_command("stroll.json out")
    count = saved_notes().frames
    preview = saved("preview.svg")
    expect preview.count(`class="body"`) == count and preview.count(`class="walls"`) == 1
    expect preview.contains(`keyTimes="0;0.0000000;` + (1.0 / F64(count)).to_fixed(7))
    expect preview.contains(
      `;1.0000000" calcMode="discrete" dur="` + (F64(count) / 24.0).to_fixed(3)
    )
  })
}

test "the preview shows the puffs just while the character breathes out" {
  set_time_limit(120s)
  with_tool(() => {
    expect run_scene(Sketch { walls: funnel(360) }).stdout == through_the_funnel

    expect saved("breaths.json").contains(`"in_shape": true`)

    // Each group begins with its timing, as a fraction of the film.
    groups = saved("preview.svg").split_text(`keyTimes="0;`)
    puffs = groups.filter(group => group.contains(`class="exhaling"`))
    starts =
      puffs.map(group => ((group.cut(';').0.to_float() else panic("it's timed")) * 411.0).round())
    expect starts == [78, 116, 156].flat_map(first => List.filled_by(20, age => F64(first + age)))
  })
}

test "the notes are printed and saved, and count the frames" {
  with_tool(() => {
    printed = run_command("stroll.json out --min-bulk 75").stdout
    notes = saved_notes()
    expect printed == notes.summary() and printed.starts_with("arrived at (")
    expect notes.min_bulk == 75 and notes.breaths == [] and (notes.last.x - 130.0).abs() < 1.0
    expect read_file("out/{frame_name(notes.frames - 1)}") is not none
    expect read_file("out/{frame_name(notes.frames)}") is none
  })
}

test "the notes say where a tiny character is" {
  set_time_limit(120s)
  with_tool(() => {
    sketch = Sketch {
      width: 1.0,
      height: 1.0,
      body: shape("M0 0h.049v.049h-.049z"),
      features: [],
      mouth: "0, 0",
      route: "M.0245 .0245h0",
    }

    expect run_scene(sketch).exit_code == 0
    last = saved_notes().last

    // This is a thousandth of its radius.
    expect max((last.x - 0.0245).abs(), (last.y - 0.0245).abs()) < 0.000028
  })
}

// Saving over what was there

test "a longer film's leftover frames are removed, and nothing else" {
  with_tool(() => {
    others = ["frame-900.svg", "frame-00900.svg.bak", "00900", "cover.svg"]
    for name in others[..] + ["frame-00900.svg"] { write_file("out/{name}", "old") }
    expect run_command("stroll.json out").exit_code == 0
    expect read_file("out/frame-00900.svg") is none
    expect others.all(name => read_file("out/{name}") == "old")
  })
}

test "a save that fails leaves no notes" {
  set_time_limit(120s)
  with_tool(() => {
    sketch = Sketch { walls: funnel(330), route: "M100 200H280" }
    write_file("out/breaths.json", "\{}")
    write_file("out/frame-00010.svg/keep.txt", "A folder is in the way of this frame.")
    expect run_scene(sketch)
      == CommandResult { exit_code: 3, stderr: "squeeze: \"out/frame-00010.svg\": it's a folder\n" }

    expect run_command("out/breaths.json again")
      == refusal("\"out/breaths.json\": no such file or folder")
  })
}

test "a save that fails leaves no preview of the earlier film" {
  with_tool(() => {
    expect run_command("stroll.json out --mesh").exit_code == 0
    blocked = "out/{frame_name(each(0, 10, 900))}"
    if read_file(blocked) is not none { scenarios.remove_file(blocked) }
    write_file("{blocked}/keep.txt", "A folder is in the way of this frame.")
    expect run_command("stroll.json out").exit_code == 3
    expect read_file("out/preview.svg") is none and read_file("out/breaths.json") is none
  })
}

test "the scene's file is never overwritten" {
  (file, folder) = each(("breaths.json", "."), ("out/breaths.json", "out"))
  with_tool(() => {
    write_file(file, stroll().text())
    expect run_command("{file} {folder}")
      == refusal("the output would replace the scene's own file")

    expect read_file(file) == stroll().text()
    expect read_file("{folder}/frame-00000.svg") is none
  })
}

// Refusals

test "each kind of failure has its exit code" {
  with_tool(() => {
    expect run_command("x out") == refusal("\"x\": no such file or folder")
    expect run_command("bad.json out") == refusal("\"width\": is needed")
    expect run_command("stroll.json bad.json").exit_code == 3
    for limit in [0, 101] {
      expect run_command("stroll.json out --min-bulk {limit}").exit_code == 2
    }

    expect run_command("--help").stdout.contains("usage")
  })
}

test "a character that's drawn crossing itself is refused" {
  with_tool(() => {
    crossed = `{"path": "M50 150H150V250H90V120H70V250H50Z"}`
    sketch = Sketch { body: crossed, route: "M100 200L500 200" }
    expect run_scene(sketch)
      == refusal("body: the outline crosses or touches itself near (90.0, 250.0)")
  })
}

test "a route that's too long is refused" {
  with_tool(() => {
    expect run_scene(Sketch { route: "M100 200H25300" })
      == refusal("route: is over 500 times as long as the body's radius")
  })
}

test "a bad wall or feature is refused by its number, and nothing is saved" {
  (sketch, message) = each(
    (
      Sketch { walls: [shape("M140 0h20V400h-20Z", fill: "gray")] },
      "walls[0]: overlaps or touches the body, which must start clear",
    ),
    (
      Sketch { features: [shape("M100 160V110", stroke: "red")] },
      "features[0]: the point (100.0, 110.0) isn't on the body",
    ),
  )

  with_tool(() => {
    expect run_scene(sketch) == refusal(message)
    expect_nothing_saved()
  })
}

test "a bad stop is refused by its number, and nothing is saved" {
  (stops, message) = each(
    (`{"name": "stuck", "at": [200, 200], "wait": 1}`, "stops[0]: stuck is a mood's name"),
    (
      `{"name": "far", "at": [400, 200], "wait": 1}, {"name": "near", "at": [200, 200], "wait": 1}`,
      "stops[1]: the point (200.0, 200.0) is over one radius from the rest of the route",
    ),
    (
      `{"name": "both", "at": [200, 200], "wait": 1, "until": 5}`,
      "stops[0]: needs either a wait or an until, and not both",
    ),
    (
      `{"name": "long", "at": [200, 200], "until": 200}, {"name": "longer", "at": [400, 200], "wait": 101}`,
      "stops[1]: the waits and the largest until add up to over 300 seconds",
    ),
    (
      `{"name": "hello", "at": [100, 200], "wait": 1}, {"name": "peek", "at": [300, 200], "creep": -1, "wait": 1}`,
      `"stops[1].creep": can't be negative`,
    ),
    (
      `{"name": "hello", "at": [100, 200], "wait": 100}, {"name": "peek", "at": [300, 200], "creep": 10, "wait": 191}`,
      "stops[1]: the waits, the creeps and the largest until add up to over 300 seconds",
    ),
  )

  with_tool(() => {
    expect run_scene(Sketch { stops: [stops] }) == refusal(message)
    expect_nothing_saved()
  })
}
