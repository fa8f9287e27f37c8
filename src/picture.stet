// Draws the cave and the character as SVG.
import markup
import ./effects
import ./film { Frame }
import ./geometry { Point }
import ./scene { Paint, Scene, Shape }
import ./story

pub type Painter { scene: read Scene, shows_mesh: Bool, decimals: Size }

pub fn Painter.new(scene: Scene, shows_mesh: Bool) -> Painter {
  // Coordinates are written to a ten-thousandth of the character's radius, whatever the scale. A
  // hairline slot may need more, or rounding could make its sides cross.
  finest = min(0.0001 * scene.body.radius(), scene.body.clearance / 2.0)
  decimals = (-finest.log10()).ceil().to_int_clamped(0, 12)
  Painter { scene, shows_mesh, decimals }
}

pub fn Painter.still(self, frame: Frame) -> Text { @document(@character(frame), @marks(frame)) }

// One SVG that plays all the frames in a loop. A viewer that can't animate shows the first.
pub fn Painter.flipbook(self, frames: [Frame]) -> Text {
  var behind_walls = List<Html>(), in_front = List<Html>()
  for number, frame in frames {
    behind_walls.push(shown_in_turn(@character(frame), number, frames.size))
    in_front.push(shown_in_turn(@marks(frame), number, frames.size))
  }

  @document(Html.join(behind_walls), Html.join(in_front))
}

fn shown_in_turn(drawing: Html, number: Int, count: Int) -> Html {
  start = (F64(number) / F64(count)).to_fixed(7)
  end = (F64(number + 1) / F64(count)).to_fixed(7)
  seconds = (F64(count) / F64(story.frames_per_second)).to_fixed(3)

  // A template can't fill in an animation's timing. Only these three numbers go in unescaped.
  timing = markup.any_html("""
    <animate attributeName="display" values="none;inline;none" keyTimes="0;{start};{end}" calcMode="discrete" dur="{seconds}s" repeatCount="indefinite"/>
    """)

  display: Literal = if number == 0 { "inline" } else { "none" }
  "<g display=\"{display}\">{timing}\n{drawing}</g>"
}

// The walls are drawn over the character, to hide a hat or a thick stroke that pokes into them.
fn Painter.document(self, behind_walls: Html, in_front: Html) -> Text {
  (width, height) = (@scene.width, @scene.height)
  scenery = @scene.scenery.map(shape => @shape(shape))
  walls = @scene.walls.map(shape => @shape(shape))
  page: Html = """
    <svg xmlns="http://www.w3.org/2000/svg" width="{width}" height="{height}" viewBox="0 0 {width} {height}" stroke-linecap="round" stroke-linejoin="round">
    <rect width="{width}" height="{height}" fill="{@scene.background}"/>
    <g class="scenery">{scenery}</g>
    {behind_walls}
    <g class="walls" fill-rule="evenodd">{walls}</g>
    {in_front}
    </svg>

    """

  page.xml()
}

fn Painter.marks(self, frame: Frame) -> Html {
  "<g class=\"{frame.mood}\">{effects.marks(@scene, frame).map(shape => @shape(shape))}</g>"
}

fn Painter.character(self, frame: Frame) -> Html {
  pose = frame.pose
  rope = @shape(effects.rope(@scene, frame))
  body = path(@trace(@scene.body.outline(pose), is_closed: true), @scene.body_paint)
  face = @scene.features.filter(feature => feature.moods.has(frame.mood)).map(feature => {
    traces =
      feature.lines.map(line => @trace(line.pins.map(pin => pin.position(pose)), line.is_closed))
    path(traces.join(""), feature.paint)
  })

  mesh: Html = if @shows_mesh { @mesh(pose) } else { "" }
  "{rope}<g class=\"body\">{body}</g><g class=\"face\">{face}</g>{mesh}"
}

fn Painter.mesh(self, pose: [Point]) -> Html {
  traces =
    @scene.body.triangles.map(([a, b, c]) => @trace([pose[a], pose[b], pose[c]], is_closed: true))
  lines = path(traces.join(""), Paint { ..effects.pen(@scene, "black", 0.008), opacity: 0.5 })
  "<g class=\"mesh\">{lines}</g>"
}

fn Painter.shape(self, shape: Shape) -> Html {
  path(shape.lines.map(line => @trace(line.points, line.is_closed)).join(""), shape.paint)
}

// Writes a line as SVG path data.
fn Painter.trace(self, points: [Point], is_closed: Bool) -> Text {
  pairs = points.map(spot => "{spot.x.to_fixed(@decimals)},{spot.y.to_fixed(@decimals)}")
  "M" + pairs.join(" ") + if is_closed { "Z" } else { "" }
}

fn path(outline: Str, paint: Paint) -> Html {
  """
    <path d="{outline}" fill="{paint.fill}" stroke="{paint.stroke}" stroke-width="{paint.stroke_width}" opacity="{paint.opacity.to_fixed(2)}"/>

    """
}
