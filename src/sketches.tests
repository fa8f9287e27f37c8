// Scene files for tests. Unless it says otherwise, a sketch is of a smiling ball 100 across, which
// starts at (100, 200) and goes 400 to the right with no rock.

// Each shape and each stop is a piece of JSON, so that a test can write a bad one.
pub data Sketch {
  width: F64 = 600.0,
  height: F64 = 400.0,
  body: Text = `{"ellipse": [100, 200, 50, 50], "fill": "orange", "stroke": "black"}`,
  features: List<Text> = [smile],
  mouth: Text = "100, 215",
  walls: List<Text> = [],
  route: Text = "M100 200H500",
  stops: List<Text> = [],
}

const smile =
  `{"path": "M88 185v8M112 185v8M85 212q15 12 30 0", "stroke": "black", "stroke_width": 4}`

pub fn Sketch.text(self) -> Text {
  """
    \{
      "width": {@width}, "height": {@height}, "body": {@body}, "mouth": [{@mouth}],
      {optional_field("features", @features)} {optional_field("stops", @stops)}
      "walls": [{@walls.join(", ")}], "route": "{@route}"
    }
    """
}

fn optional_field(name: Str, items: [Text]) -> Text {
  if items.is_empty() { "" } else { "\"{name}\": [{items.join(", ")}]," }
}

// A character with no face, which is drawn around (0, 0).
pub fn at_origin(body: Str, route: Str, walls: [Text] = []) -> Sketch {
  Sketch { body, features: [], mouth: "0, 0", walls, route }
}

pub fn shape(path: Str, fill: Str? = none, stroke: Str? = none) -> Text {
  var fields = "\"path\": \"{path}\""
  if fill is some(color) { fields.add(", \"fill\": \"{color}\"") }
  if stroke is some(color) { fields.add(", \"stroke\": \"{color}\"") }
  "\{{fields}}"
}

// Curved walls, with a gap of 400 less `depth` between them at x = 280.
pub fn funnel(depth: Int) -> List<Text> {
  [shape("M180 0Q280 {depth} 380 0Z"), shape("M180 400Q280 {400 - depth} 380 400Z")]
}

// Square walls that begin at `x`, with a gap of this width between them.
pub fn slit(width: Int, x: Int = 340, thickness: Int = 20) -> List<Text> {
  [
    shape("M{x} 0h{thickness}V{200 - width / 2}H{x}Z"),
    shape("M{x} 400h{thickness}V{200 + width / 2}H{x}Z"),
  ]
}
