// Reads the illustrator's JSON file, and refuses a scene that can't be animated.
import format
import json { Json }
import ./geometry { Point, Segment, point }
import ./mesh { Mesh }
import ./path_data { Line, max_number }
import ./pins { Pin, PinnedLine }
import ./route { Route }
import ./springs { Flesh }
import ./stops { Creep, Stop }
import ./story { Timing, frames_per_second }

// In radii. This takes 10,000 frames, or some seven minutes, and a film is held in memory.
const longest_route = 500.0

// In seconds, for the waits, the creeps and the largest until together. Times such as 0.1 aren't
// exact, so their sum gets leeway.
const longest_schedule = 300.0
const schedule_leeway = 1e-9

pub data Scene {
  width: F64,
  height: F64,
  background: Color,
  scenery: List<Shape>,
  walls: List<Shape>,
  body: Mesh,
  body_paint: Paint,
  features: List<Feature>,
  mouth: Pin,
  route: List<Point>,
  stops: List<Stop>,
  rope: Color,
}

pub fn Scene.measured_route(self) -> Route { Route(center_of(@body), @route, @body.radius()) }

pub data Shape { lines: List<Line>, paint: Paint }
pub data Feature { lines: List<PinnedLine>, paint: Paint, moods: List<Mood>? }

pub fn Feature.lists(self, mood: Mood) -> Bool { @moods is some(moods) and moods.has(mood) }

pub fn Feature.is_shown_in(self, mood: Mood) -> Bool { @moods is none or @lists(mood) }

spec fn Feature.is_on(self, body: Mesh) -> Bool {
  every line in @lines { line.is_on(body) }
}

pub data Paint {
  fill: Color = "none",
  stroke: Color = "none",
  stroke_width: Length = 2.0,
  opacity: Opacity = 1.0,
}

pub type Mood = happy | straining | exhaling | stuck | at_stop(name: Text)

const plain_moods: List<Mood> = [:happy, :straining, :exhaling, :stuck]

pub fn Mood.word(self) -> Text {
  if self is :at_stop(name) { name } else { "{self}" }
}

fn plain_mood(word: Str) -> Mood? { plain_moods.first_where(mood => mood.word() == word) }

pub type Color = Text where is_color(it), "must be a color's name, or # and hex digits"
pub type Opacity = F64 where 0.0 <= it <= 1.0, "must be from 0 to 1"
pub type Length = F64 where 0.0 < it <= max_number, "must be above 0 and at most 1000000"
type Number = F64 where it.abs() <= max_number, "must be from -1000000 to 1000000"
type Seconds = F64 where it >= 0.0, "can't be negative"
type StopName = Text where is_stop_name(it), "must be 1 to 30 of a-z, 0-9 and -"

fn is_stop_name(text: Str) -> Bool {
  1 <= text.size <= 30 and text.bytes.all(letter => letter is 'a'..='z' | '0'..='9' | '-')
}

fn is_color(text: Str) -> Bool {
  match text.bytes {
    ['#', ..] =>
      text.size is 4 | 5 | 7 | 9 and text.bytes[1..].all(digit => digit.to_digit(16) is not none)
    else => not text.is_empty() and text.bytes.all(letter => letter.is_letter())
  }
}

data SceneFile is Json {
  width: Length,
  height: Length,
  background: Color = "white",
  scenery: List<ShapeFile> = [],
  walls: List<ShapeFile>,
  body: ShapeFile,
  features: List<FeatureFile> = [],
  mouth: [Number; 2],
  route: Text,
  stops: List<StopFile> = [],
  rope: Color = "tan",
}

data ShapeFile { path: Text?, ellipse: [Number; 4]?, paint: format.Flat<Paint> }
data FeatureFile { shape: format.Flat<ShapeFile>, when: List<Text>? }
data StopFile { name: StopName, at: [Number; 2], wait: Seconds?, until: Seconds?, creep: Seconds? }

FeatureFile is Json { null_is_none = false }

// The message names the part of the file that's wrong.
pub data BadScene { message: Text }

fn mistake(part: Str, problem: Str) -> BadScene { BadScene { message: "{part}: {problem}" } }

fn describe(spot: Point) -> Text { "({spot.x.to_fixed(1)}, {spot.y.to_fixed(1)})" }

pub fn read(source: [u8]) -> Scene {
  claim if succeeds {
    result.mouth.is_on(result.body)
      and every feature in result.features { feature.is_on(result.body) }
  }

  file = json.decode_strict<SceneFile>(source) catch e { fail BadScene { message: "{e}" } }
  body = read_body(file.body)

  var walls = List<Shape>()
  for index, wall in file.walls { walls.push(read_wall(wall, body, "walls[{index}]")) }

  var scenery = List<Shape>()
  for index, shape in file.scenery { scenery.push(read_shape(shape, "scenery[{index}]")) }

  var features = List<Feature>()
  for index, feature in file.features {
    features.push(read_feature(feature, body, file.stops, "features[{index}]"))
  }

  mouth = pins.pin(body, point(file.mouth[0], file.mouth[1])) catch e { fail off_body("mouth", e) }
  route = read_route(file.route, body)
  stops = read_stops(file.stops, body, route)
  Scene {
    width: file.width,
    height: file.height,
    background: file.background,
    scenery,
    walls,
    body,
    body_paint: file.body.paint.value,
    features,
    mouth,
    route,
    stops,
    rope: file.rope,
  }
}

// The sides of the solid that a shape fills. As in SVG, an open line is filled as if it were
// closed. If only its stroke shows, it's traced there and back, and so encloses nothing.
pub fn Shape.border(self) -> List<Segment> {
  // A fill and a stroke are read differently on purpose. Any stroke but "none" counts, even one
  // that can't be seen, since that's how to draw an unseen thin wall. With no stroke it would be
  // closed.
  is_line_art = @paint.fill.lower_ascii() is "none" | "transparent" and @paint.stroke != "none"
  @lines.flat_map(line => {
    if is_line_art and not line.is_closed {
      geometry.sides(line.points + line.points.reversed())
    } else {
      geometry.sides(line.points)
    }
  })
}

fn read_path(text: Str, part: Str) -> List<Line> {
  path_data.parse(text) catch e {
    fail mistake(part, "expected {e.expected} at character {e.offset + 1} of the path")
  }
}

fn read_shape(file: ShapeFile, part: Str) -> Shape {
  lines: List<Line> = match (file.path, file.ellipse) {
    (some(path), none) => read_path(path, part)
    (none, some([x, y, x_radius, y_radius])) => {
      if min(x_radius, y_radius) <= 0.0 { fail mistake(part, "an ellipse's radii must be above 0") }
      [path_data.ellipse(point(x, y), point(x_radius, y_radius))]
    }
    else => fail mistake(part, "needs either a path or an ellipse")
  }

  Shape { lines, paint: file.paint.value }
}

fn read_body(file: ShapeFile) -> Mesh {
  [Line { points, is_closed: true }] =
    read_shape(file, "body").lines else fail mistake("body", "must be one outline, closed with Z")

  body = mesh.fill(points) catch e {
    fail mistake("body", match e {
      :no_area => "the outline encloses next to no area"
      :too_thin => "the outline is too thin for its length"
      :touches_itself(near) => "the outline crosses or touches itself near {describe(near)}"
    })
  }

  // Relative commands can add up to more than any one number may be.
  if body.radius() > max_number { fail mistake("body", "its radius must be at most 1000000") }
  body
}

fn center_of(body: Mesh) -> Point { Flesh(body).mean(body.nodes) }

fn read_route(text: Str, body: Mesh) -> List<Point> {
  [route] = read_path(text, "route") else fail mistake("route", "must be one unbroken line")

  // The character is first pulled to where the route begins.
  var from = center_of(body), length = 0.0
  for to in route.points { length += geometry.distance(replace(edit from, to), to) }
  if length > longest_route * body.radius() {
    fail mistake("route", "is over {longest_route} times as long as the body's radius")
  }

  route.points
}

fn read_stops(files: [StopFile], body: Mesh, route: [Point]) -> List<Stop> {
  way = Route(center_of(body), route, body.radius())
  var stops = List<Stop>(), names = Set<Text>(), schedule = Schedule {}
  for index, file in files {
    part = "stops[{index}]"
    name = file.name
    if plain_mood(name) is not none { fail mistake(part, "{name} is a mood's name") }
    if names.has(name) { fail mistake(part, "{name} is an earlier stop's name") }
    names.add(name)

    timing = schedule.add(file, part)
    at = point(file.at[0], file.at[1])
    previous = stops.last()?.place else way.outset()
    place = way.nearest(at, from: previous.along)
    if geometry.distance(at, place.spot) > body.radius() {
      stretch = if index == 0 { "the route" } else { "the rest of the route" }
      fail mistake(part, "the point {describe(at)} is over one radius from {stretch}")
    }

    frames = if way.has_length(previous, place) { in_frames(file.creep else 0.0) } else { 0 }
    creep: Creep = if frames > 0 { :slowed(frames) } else { :left_alone }
    stops.push(Stop { name, place, timing, creep })
  }

  stops
}

// The times of the stops so far, in seconds.
data Schedule { all_waits: F64 = 0.0, all_creeps: F64 = 0.0, largest_until: F64 = 0.0 }

fn Schedule.add(edit self, file: StopFile, part: Str) -> Timing {
  seconds = match (file.wait, file.until) {
    (some(time), none) | (none, some(time)) => time
    else => fail mistake(part, "needs either a wait or an until, and not both")
  }

  is_wait = file.wait is not none
  if is_wait { @all_waits += seconds } else { @largest_until = max(@largest_until, seconds) }
  @all_creeps += file.creep else 0.0
  if @all_waits + @all_creeps + @largest_until > longest_schedule + schedule_leeway {
    times = if @all_creeps > 0.0 { "the waits, the creeps" } else { "the waits" }
    fail mistake(part, "{times} and the largest until add up to over {longest_schedule} seconds")
  }

  if is_wait { :wait(in_frames(seconds)) } else { :until(in_frames(seconds)) }
}

fn in_frames(seconds: F64) -> Size {
  (seconds * F64(frames_per_second)).round().to_int() else panic("it's within the limit")
}

fn read_wall(file: ShapeFile, body: Mesh, part: Str) -> Shape {
  wall = read_shape(file, part)
  margin = mesh.touching_distance * body.radius()
  if not geometry.is_clear_of(body.outline(body.nodes), wall.border(), margin) {
    fail mistake(part, "overlaps or touches the body, which must start clear")
  }

  wall
}

fn read_feature(file: FeatureFile, body: Mesh, stops: [StopFile], part: Str) -> Feature {
  claim if succeeds { result.is_on(body) }

  shape = read_shape(file.shape.value, part)
  lines = shape.lines.map(line => pins.pin_line(body, line)) catch e { fail off_body(part, e) }
  moods = file.when.map(words => {
    List.filled_by(words.size, at => read_mood(words[at], stops, "{part}.when[{at}]"))
  })

  Feature { lines, paint: shape.paint, moods }
}

fn read_mood(word: Str, stops: [StopFile], part: Str) -> Mood {
  if stops.any(stop => stop.name == word) { return :at_stop(word) }
  plain_mood(word)
    else fail mistake(part, "must be happy, straining, exhaling, stuck or a stop's name")
}

fn off_body(part: Str, stray: pins.OffTheBody) -> BadScene {
  mistake(part, "the point {describe(stray.spot)} isn't on the body")
}
