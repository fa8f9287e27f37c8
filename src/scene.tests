import ./sketches { Sketch, shape }

const sample = Sketch {
  body: shape("M50 50h99v99h-99z", fill: "#fa0"),
  features: [eye(`["happy"]`)],
  mouth: "100, 120",
  walls: [shape("M200 0h50v60z", fill: "gray")],
  route: "M100 100H300",
}

fn eye(when: Str) -> Text {
  "\{\"ellipse\": [90, 90, 5, 5], \"fill\": \"black\", \"when\": {when}}"
}

const one_second = `"wait": 1`

fn stop_text(name: Str, time: Str, at: Str = "200, 100") -> Text {
  "\{\"name\": \"{name}\", \"at\": [{at}], {time}}"
}

fn creeping(seconds: Str, name: Str = "a", at: Str = "200, 100") -> Text {
  stop_text(name, "\"creep\": {seconds}, \"wait\": 1", at)
}

fn stops_read(stops: [Text], route: Str = "M100 100H300") -> List<Stop> {
  read(Sketch { ..sample, route, stops }.text()).stops
}

fn complaint(sketch: Sketch) -> Text {
  _ = read(sketch.text()) catch e { return e.message }
  "accepted"
}

fn body_complaint(path: Str) -> Text { complaint(Sketch { ..sample, body: shape(path) }) }
fn feature_complaint(feature: Str) -> Text { complaint(Sketch { ..sample, features: [feature] }) }
fn wall_complaint(wall: Str) -> Text { complaint(Sketch { ..sample, walls: [wall] }) }
fn route_complaint(route: Str) -> Text { complaint(Sketch { ..sample, route }) }
fn stops_complaint(stops: [Text]) -> Text { complaint(Sketch { ..sample, stops }) }

// The file as a whole

test "a scene is read, with defaults for what it leaves out" {
  scene = read(sample.text())
  expect scene.body.area == 99.0 * 99.0
  expect scene.body_paint == Paint { fill: "#fa0" }
  expect scene.features.map(feature => feature.moods) == [some([:happy])]
  expect geometry.distance(scene.mouth.position(scene.body.nodes), point(100.0, 120.0)) < 1e-9
  expect scene.route == [point(100.0, 100.0), point(300.0, 100.0)]
  expect scene.background == "white"
}

test "bad colors, numbers and names are refused" {
  fill = each("url(x)", "#12", "#ggg", "")
  expect wall_complaint(shape("M200 0h50v60z", fill)).contains("must be a color's name")
  expect complaint(Sketch { ..sample, width: each(0.0, 1e7) }).contains("must be above 0")
  expect feature_complaint(eye(`["sad"]`)).contains("when")
  expect wall_complaint(`{"path": "M200 0h50v60z", "fil": "gray"}`).contains("fil")
}

// The body and its face

test body_complaint {
  "M50 50h99v99h-99"       => "body: must be one outline, closed with Z"
  "M50 50h99z"             => "body: the outline encloses next to no area"
  "M0 0h9000v0.001h-9000Z" => "body: the outline is too thin for its length"
  "M50 50h99l-99 99h20z"   => "body: the outline crosses or touches itself near (149.0, 50.0)"
}

test "a body that relative commands make huge is refused" {
  huge = "h1e6".repeat(45) + "v1e6".repeat(45) + "h-1e6".repeat(45)
  expect body_complaint("M50 50{huge}z") == "body: its radius must be at most 1000000"
}

test feature_complaint {
  `{"ellipse": [390, 90, 5, 5]}`              => "features[0]: the point (395.0, 90.0) isn't on the body"
  `{"ellipse": [90, 90, 5, 0]}`               => "features[0]: an ellipse's radii must be above 0"
  `{"fill": "black"}`                         => "features[0]: needs either a path or an ellipse"
  `{"ellipse": [90, 90, 5, 5], "path": null}` => "accepted"
}

test "a feature's when lists moods and stops, and nothing else" {
  narrated = Sketch {
    ..sample,
    features: [eye(`["stuck", "hello"]`)],
    stops: [stop_text("hello", one_second)],
  }

  expect read(narrated.text()).features[0].moods == some([:stuck, :at_stop("hello")])

  misspelled = eye(each(`["hello", "hullo"]`, `["hello", "at_stop"]`))
  expect complaint(Sketch { ..narrated, features: [misspelled] })
    == "features[0].when[1]: must be happy, straining, exhaling, stuck or a stop's name"
  expect feature_complaint(eye("null")) == `"features[0].when": is null`
}

test "a mouth that's off the body is refused" {
  expect complaint(Sketch { ..sample, mouth: "0, 0" })
    == "mouth: the point (0.0, 0.0) isn't on the body"
}

// Walls

test "a wall may surround the body, but not cut it, hold it or lie inside it" {
  expect wall_complaint(shape("M0 0H400V200H0zM9 9H390V190H9z", fill: "gray")) == "accepted"
  path = each("M0 99H400v1H0z", "M0 0H400V200H0z", "M90 90h5v5z", "M0 149H400v9H0z")
  expect wall_complaint(shape(path, fill: "gray"))
    == "walls[0]: overlaps or touches the body, which must start clear"
}

test "an open line is closed if it's filled or unpainted" {
  fill: Str? = each("gray", none)
  expect wall_complaint(shape("M0 0H250V250", fill))
    == "walls[0]: overlaps or touches the body, which must start clear"
}

test "an open line is closed just if its fill is a color, whatever its capitals" (
  capitals: [Bool; 11],
) {
  (color, is_fill) = each(
    ("none", false),
    ("transparent", false),
    ("white", true),
    ("nonesuch", true),
    ("#fff0", true),
    ("#00000000", true),
  )

  var fill = ""
  for at, letter in color.bytes {
    fill.push(if capitals[at] { letter.upper_ascii() } else { letter })
  }

  // If it's closed, this corner holds the body.
  corner = shape("M0 0H250V250", fill, stroke: "gray")
  expect (wall_complaint(corner) != "accepted") == is_fill
}

type Scribble = List<(u8, u8)> where 2 <= it.size <= 6

test "a wall that's only a line is solid just where it's drawn" (scribble: Scribble) {
  body = mesh.fill(path_data.parse("M110 110h30v30h-30z")[0].points, 2.0)
  edges = geometry.sides(body.outline(body.nodes))
  points = scribble.map(((x, y)) => point(F64(x), F64(y)))
  pieces = geometry.sides(points)[..points.size - 1]
  touches = geometry.encloses(edges, points[0]) or pieces.any(piece => {
    edges.any(edge => edge.gap_to(piece) <= mesh.touching_distance * body.radius())
  })

  path = "M" + scribble.map(((x, y)) => "{x},{y}").join(" ")
  file = ShapeFile { path, ellipse: none, paint: format.Flat { value: Paint { stroke: "gray" } } }
  _ = read_wall(file, body, "wall") catch _ {
    expect touches
    return
  }

  expect not touches
}

// The route

test route_complaint {
  "M100 100H300m1 1h1" => "route: must be one unbroken line"
  "M100 100H"          => "route: expected a number from -1000000 to 1000000 at character 10 of the path"
}

// The sample's radius is 55.85, and its center is at (99.5, 99.5).
test "a route that's over 500 radii long is refused" {
  expect route_complaint("M100 100H28020") == "accepted"
  route = each("M100 100H28030", "M100 100H15000H100", "M28030 100h1", "M0 0A1e-9 1e6 0 0 0 9 0")
  expect route_complaint(route) == "route: is over 500 times as long as the body's radius"
}

// A stop's name and place

test "a stop's name is its own, and is plainly spelled" {
  expect stops_complaint([stop_text(each("a", "line-1", "z9".repeat(15)), one_second)])
    == "accepted"
  expect stops_complaint([stop_text("a", one_second), stop_text("a", one_second)])
    == "stops[1]: a is an earlier stop's name"
  for mood in ["happy", "straining", "exhaling", "stuck"] {
    expect stops_complaint([stop_text(mood, one_second)]) == "stops[0]: {mood} is a mood's name"
  }

  for name in ["", "Hello", "a b", "a_b", "é", "a".repeat(31)] {
    expect stops_complaint([stop_text(name, one_second)])
      == `"stops[0].name": must be 1 to 30 of a-z, 0-9 and -`
  }
}

test "a stop's place is the nearest from the previous stop's onward" {
  ats = ["90, 90", "120, 90", "200, 130", "200, 70", "150, 100", "160, 100", "50, 100"]
  files = List.filled_by(ats.size, index => stop_text("{index}", one_second, ats[index]))

  // The first two are on the way to the route's start, and the last is at its end.
  stops = stops_read(files, "M150 100H300H100")
  expect stops.map(stop => (stops[6].place.along - stop.place.along).round())
    == [400.0, 380.0, 300.0, 300.0, 50.0, 50.0, 0.0]
}

test "a stop that's over one radius from its place is refused" {
  expect stops_complaint([stop_text("a", one_second, "200, 155.8")]) == "accepted"
  expect stops_complaint([stop_text("a", one_second, "200, 155.9")])
    == "stops[0]: the point (200.0, 155.9) is over one radius from the route"
  expect stops_complaint([stop_text("a", one_second), stop_text("b", one_second, "144, 100")])
    == "stops[1]: the point (144.0, 100.0) is over one radius from the rest of the route"
}

// A stop's times

test "a stop has one time, which isn't negative" {
  expect stops_complaint([stop_text("a", each(`"wait": 1, "until": 5`, `"wait": null`))])
    == "stops[0]: needs either a wait or an until, and not both"
  field = each("wait", "until")
  expect stops_complaint([stop_text("a", "\"{field}\": -0.001")])
    == "\"stops[0].{field}\": can't be negative"
}

test "a creep isn't negative, and doesn't stand in for a wait" {
  expect stops_complaint([creeping("-0.001")]) == `"stops[0].creep": can't be negative`
  expect stops_complaint([stop_text("a", `"creep": 8`)])
    == "stops[0]: needs either a wait or an until, and not both"
}

test "a time is rounded to the nearest frame, halves up" {
  (seconds, frames) = each((0.0, 0), (0.02, 0), (0.03, 1), (0.0625, 2), (0.1875, 5), (14.5, 348))
  stops =
    stops_read([stop_text("a", "\"wait\": {seconds}"), stop_text("b", "\"until\": {seconds}")])
  expect stops.map(stop => stop.timing) == [:wait(frames), :until(frames)]
}

test "a creep is rounded as a wait is" {
  (seconds, frames) = each(("null", 0), ("0.02", 0), ("0.03", 1), ("0.1875", 5), ("14.5", 348))
  expect stops_read([creeping(seconds)])[0].creep.slowed_frames() == frames
}

test "a creep needs a stretch with a length, which a hair's way to the route's start isn't" {
  creeps_at: List<(Text, Int)> = each(
    [("100, 100", 0), ("100.01, 100", 48), ("100.01, 90", 0), ("300, 100", 48), ("320, 100", 0)],
    [("100.01, 100", 48)],
  )

  files = List.filled_by(creeps_at.size, index => creeping("2", "{index}", creeps_at[index].0))
  expect stops_read(files).map(stop => stop.creep.slowed_frames())
    == creeps_at.map(((_, frames)) => frames)
  expect stops_read([creeping("2", at: "102, 100")], "M102 100H300")[0].creep.slowed_frames() == 48
}

test "the waits and the largest until may add up to 300 seconds" {
  (times, refused): (Str, Int?) = each(
    (`"wait": 299.8, "wait": 0.1, "wait": 0.1`, none),
    (`"until": 200, "until": 290, "until": 9, "wait": 10`, none),
    (`"until": 290, "until": 9, "wait": 10.001, "wait": 0`, 2),
    (`"wait": 101, "until": 200`, 1),
    (`"wait": 1e300`, 0),
  )

  parts = times.split(',').list()
  expect stops_complaint(List.filled_by(parts.size, at => stop_text("{at}", parts[at])))
    == match refused {
      some(at) => "stops[{at}]: the waits and the largest until add up to over 300 seconds"
      none => "accepted"
    }
}

test "each creep counts toward the 300 seconds, even one that changes nothing" {
  expect stops_complaint([creeping("297.9"), creeping("0.1", "b")]) == "accepted"
  expect stops_complaint([creeping("297.9"), creeping(each("0.101", "1e300"), "b")])
    == "stops[1]: the waits, the creeps and the largest until add up to over 300 seconds"
}
