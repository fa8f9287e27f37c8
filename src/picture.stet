// Draws the cave and the character as SVG.
import markup
import ./effects
import ./frame { Frame }
import ./geometry { Point }
import ./path_data { Line }
import ./scene { Feature, Paint, Scene, Shape }
import ./story

pub type Painter { pub readonly scene: read Scene, shows_mesh: Bool, decimals: Size }

pub fn Painter.new(scene: Scene, shows_mesh: Bool) -> Painter {
  // Coordinates are written to a ten-thousandth of the character's radius, whatever the scale. A
  // hairline slot may need more, or rounding could make its sides cross.
  finest = min(0.0001 * scene.body.radius(), scene.body.clearance / 2.0)
  decimals = (-finest.log10()).ceil().to_int_clamped(0, 12)
  Painter { scene, shows_mesh, decimals }
}

pub fn Painter.still(self, frame: Frame) -> Text {
  claim Painter.character called
  claim before Painter.character(painter, drawn) {
    identical(painter.scene, @scene) and identical(drawn, frame)
  }

  @document(@character(frame), @marks(frame))
}

// One SVG that plays all the frames in a loop. A viewer that can't animate shows the first.
pub fn Painter.flipbook(self, frames: [Frame]) -> Text {
  // A frame's body and its marks are both timed by that frame's own number.
  claim before shown_in_turn(drawing, number, count) {
    count == frames.size
      and 0 <= number < count
      and (identical(drawing, @character(frames[number]))
        or identical(drawing, @marks(frames[number])))
  }

  var behind_walls = List<Html>(), in_front = List<Html>()
  for number, frame in frames {
    behind_walls.push(shown_in_turn(@character(frame), number, frames.size))
    in_front.push(shown_in_turn(@marks(frame), number, frames.size))
  }

  @document(Html.join(behind_walls), Html.join(in_front))
}

fn shown_in_turn(drawing: Html, number: Int, count: Int) -> Html {
  start = (F64(number) / F64(count)).to_fixed(7)
  end = (F64(number + 1) / F64(count)).to_fixed(7)
  seconds = (F64(count) / F64(story.frames_per_second)).to_fixed(3)

  // A template can't fill in an animation's timing. Only these three numbers go in unescaped.
  timing = markup.any_html("""
    <animate attributeName="display" values="none;inline;none" keyTimes="0;{start};{end}" calcMode="discrete" dur="{seconds}s" repeatCount="indefinite"/>
    """)

  display: Literal = if number == 0 { "inline" } else { "none" }
  "<g display=\"{display}\">{timing}\n{drawing}</g>"
}

// The walls are drawn over the character, to hide a hat or a thick stroke that pokes into them.
fn Painter.document(self, behind_walls: Html, in_front: Html) -> Text {
  (width, height) = (@scene.width, @scene.height)
  scenery = @scene.scenery.map(shape => @shape(shape))
  walls = @scene.walls.map(shape => @shape(shape))
  page: Html = """
    <svg xmlns="http://www.w3.org/2000/svg" width="{width}" height="{height}" viewBox="0 0 {width} {height}" stroke-linecap="round" stroke-linejoin="round">
    <rect width="{width}" height="{height}" fill="{@scene.background}"/>
    <g class="scenery">{scenery}</g>
    {behind_walls}
    <g class="walls" fill-rule="evenodd">{walls}</g>
    {in_front}
    </svg>

    """

  page.xml()
}

fn Painter.marks(self, frame: Frame) -> Html {
  "<g class=\"{frame.mood.word()}\">{effects.marks(@scene, frame).map(shape => @shape(shape))}</g>"
}

fn Painter.character(self, frame: Frame) -> Html {
  // The outline that's drawn is the one that was checked, and the face is drawn on the same pose.
  claim Painter.layer(name: "body") called and Painter.layer(name: "face") called
  claim before Painter.layer(_, name, shapes) {
    if name == "body" { is_body(shapes, @scene, frame) } else { is_face(shapes, @scene, frame) }
  }

  rope = @shape(effects.rope(@scene, frame))
  outline = Line { points: copy @scene.body.outline(frame.pose), is_closed: true }
  body = @layer("body", [Shape { lines: [outline], paint: @scene.body_paint }])
  shown = @scene.features.filter(feature => feature.is_shown_in(frame.mood))
  face = @layer("face", shown.map(feature => posed(feature, frame.pose)))
  mesh: Html = if @shows_mesh { @mesh(frame.pose) } else { "" }
  "{rope}{body}{face}{mesh}"
}

spec fn is_body(shapes: [Shape], cave: Scene, frame: Frame) -> Bool {
  shapes.size == 1
    and shapes[0].lines.size == 1
    and shapes[0].lines[0].is_closed
    and cave.body.outline_size <= frame.pose.size
    and identical(shapes[0].lines[0].points[..], frame.pose[..cave.body.outline_size])
}

// Whether these are just the features that the frame's mood shows, in order.
spec fn is_face(shapes: [Shape], cave: Scene, frame: Frame) -> Bool {
  shown = cave.features.filter(feature => feature.is_shown_in(frame.mood))
  shapes.size == shown.size
    and every at, shape in shapes { follows_pins(shape, shown[at], frame.pose) }
}

spec fn follows_pins(shape: Shape, feature: Feature, pose: [Point]) -> Bool {
  shape.lines.size == feature.lines.size and every at, line in feature.lines {
    shape.lines[at].points.size == line.pins.size
      and every index, pin in line.pins { pin.is_at(shape.lines[at].points[index], pose) }
  }
}

fn posed(feature: Feature, pose: [Point]) -> Shape {
  claim follows_pins(result, feature, pose)

  lines = feature.lines.map(line => Line {
    points: line.pins.map(pin => pin.position(pose)),
    is_closed: line.is_closed,
  })

  Shape { lines, paint: feature.paint }
}

fn Painter.layer(self, name: Str, shapes: [Shape]) -> Html {
  "<g class=\"{name}\">{shapes.map(shape => @shape(shape))}</g>"
}

fn Painter.mesh(self, pose: [Point]) -> Html {
  traces =
    @scene.body.triangles.map(([a, b, c]) => @trace([pose[a], pose[b], pose[c]], is_closed: true))
  lines = path(traces.join(""), Paint { ..effects.pen(@scene, "black", 0.008), opacity: 0.5 })
  "<g class=\"mesh\">{lines}</g>"
}

fn Painter.shape(self, shape: Shape) -> Html {
  path(shape.lines.map(line => @trace(line.points, line.is_closed)).join(""), shape.paint)
}

// Writes a line as SVG path data.
fn Painter.trace(self, points: [Point], is_closed: Bool) -> Text {
  pairs = points.map(spot => "{spot.x.to_fixed(@decimals)},{spot.y.to_fixed(@decimals)}")
  "M" + pairs.join(" ") + if is_closed { "Z" } else { "" }
}

fn path(outline: Str, paint: Paint) -> Html {
  """
    <path d="{outline}" fill="{paint.fill}" stroke="{paint.stroke}" stroke-width="{paint.stroke_width}" opacity="{paint.opacity.to_fixed(2)}"/>

    """
}
