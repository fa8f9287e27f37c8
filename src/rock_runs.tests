// Whole runs in which the character meets rock. main.tests has the helpers.
import server/scenarios
import ./geometry
import ./main { printing, run_scene, saved, saved_frame, saved_notes, stroll, with_tool }
import ./path_data
import ./sketches { Sketch, shape, slit }

with scenarios

const snowman = `{"path": "M148.5 188A50 50 0 1 0 148.5 212H172.5A30 30 0 1 0 172.5 188Z"}`
const bunny = `{"path": "M60 180C50 140 50 80 65 75C80 80 82 130 85 158Q100 152 115 158C118 130 120 80 135 75C150 80 150 140 140 180C165 230 135 255 100 255C65 255 35 230 60 180Z"}`

// How long the right side of an antenna's stalk is in each frame. It's drawn at `x`, from y = 100.
fn stalk_lengths(x: F64) -> List<F64> {
  outlines = List.filled_by(saved_notes().frames, number => {
    frame = saved_frame(number)
    body = frame.cut_text(`class="body"><path d="`).1 else panic("the body is drawn")
    path_data.parse(body.cut('"').0)[0].points
  })

  side = List
    .filled_by(outlines[0].size, node => node)
    .filter(node => outlines[0][node].x == x and 100.0 <= outlines[0][node].y <= 155.0)
  outlines.map(
    outline => side[1..].sum(node => geometry.distance(outline[node - 1], outline[node]))
  )
}

// What counts as rock

test "a wall that's drawn as a line doesn't stop a character between the line's ends" {
  set_time_limit(120s)
  with_tool(() => {
    sketch = Sketch {
      ..stroll(),
      walls: [shape("M175 20H400V300", stroke: "gray")],
      route: "M110 100h190",
    }

    expect run_scene(sketch, "--min-bulk 100").stdout.starts_with("arrived at (30")
  })
}

test "a ball rolls into a room whose doorway has no fill" {
  set_time_limit(120s)
  (fill, stroke): (Str?, Str) =
    each(("transparent", "gray"), ("None", "gray"), (none, "transparent"))
  with_tool(() => {
    room = shape("M250 50H500V350H250", fill, stroke)
    sketch = Sketch { walls: [room], route: "M100 200H400" }
    expect run_scene(sketch)
      == printing("arrived at (400.99, 200), 100% of the way, after 0 breaths and 183 frames\n")
  })
}

test "a ball moves freely in a hollow" {
  set_time_limit(120s)
  with_tool(() => {
    hollow = shape("M0 0H600V400H0ZM20 20H580V380H20Z", fill: "gray")
    expect run_scene(Sketch { walls: [hollow], route: "M100 200H400" })
      == printing("arrived at (400.99, 200), 100% of the way, after 0 breaths and 183 frames\n")
  })
}

// Catching on rock

test "a snowman that arrives with its belly behind a slit is still out of shape" {
  set_time_limit(120s)
  with_tool(() => {
    sketch = Sketch { body: snowman, walls: slit(60), route: "M130 200H380" }
    expect run_scene(sketch, "--min-bulk 100") == printing(
      "arrived at (354.83, 199.8), 100% of the way, after 0 breaths and 158 frames, still out of shape\n"
    )

    expect saved("breaths.json").contains(`"in_shape": false`)
  })
}

test "a snowman that ends stuck in a slit is out of shape only in its notes" {
  set_time_limit(120s)
  with_tool(() => {
    sketch = Sketch { body: snowman, walls: slit(60), route: "M130 200H400" }
    expect run_scene(sketch, "--min-bulk 100")
      == printing("stuck at (350.91, 199.75), 92% of the way, after 0 breaths and 194 frames\n")

    expect saved("breaths.json").contains(`"in_shape": false`)
  })
}

test "a bunny that arrives with an ear hooked in a slit is still out of shape" {
  set_time_limit(120s)
  with_tool(() => {
    sketch = Sketch { body: bunny, walls: slit(90), route: "M100 200H415" }
    expect run_scene(sketch, "--min-bulk 80") == printing("""
      breath 1 in frame 103 at (303.77, 196.5), 74% of the way: bulk 100% to 90%
      breath 2 in frame 141 at (308.85, 195.8), 75% of the way: bulk 90% to 80%
      arrived at (413.78, 210.91), 100% of the way, after 2 breaths and 271 frames, still out of shape

      """)

    expect saved("breaths.json").contains(`"in_shape": false`)
  })
}

test "an L that slips through a slit late in its stuck ending goes on" {
  set_time_limit(120s)

  // In the thick slit, it's still brushing the rock when its time is up.
  (half, thickness) = each((40, 5), (38, 5), (36, 5), (38, 40))
  with_tool(() => {
    sketch = Sketch {
      body: shape("M70 120H90V230H180V250H70Z"),
      features: [],
      mouth: "100, 240",
      walls: slit(2 * half, x: 250, thickness),
      route: "M100 200H700",
    }

    expect run_scene(sketch).stdout.ends_with(" frames\n")
    expect saved_notes().ending == :arrived
    expect saved("preview.svg").contains(`class="stuck"`)
  })
}

test "an antenna that catches on a slit isn't drawn out to a hair" {
  set_time_limit(120s)
  half = each(1, 2, 3)
  with_tool(() => {
    sketch = Sketch {
      body: shape("M55 245V155H{100 - half}V100A12 12 0 1 1 {100 + half} 100V155H145V245Z"),
      features: [],
      walls: slit(94, x: 250, thickness: 40),
      route: "M100 200H700",
    }

    expect run_scene(sketch).exit_code == 0
    lengths = stalk_lengths(F64(100 + half))
    expect lengths[0].round() == 55.0
    expect (lengths.max() else 0.0) <= 100.0
  })
}
