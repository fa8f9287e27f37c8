// The cartoon marks around the character: its rope, its breath and the signs that it's stuck.
import ./frame { Frame }
import ./geometry { Point, heading, point }
import ./path_data { Line }
import ./scene { Color, Paint, Scene, Shape }
import ./story { breath_frames }

const puff_frames = 11  // how long each puff of a breath lasts
const frames_between_puffs = 2
const drop_frames = 16  // how long a drop of sweat flies

// The rope runs from behind the character to a ring at the end of the route.
pub fn rope(cave: Scene, frame: Frame) -> Shape {
  radius = cave.body.radius()
  ring = circle(frame.rope.last() else panic("a rope has its hand"), 0.07 * radius)
  lines: List<Line> = [Line { points: [frame.center] + frame.rope, is_closed: false }, ring]
  Shape { lines, paint: pen(cave, cave.rope, 0.045) }
}

// What's drawn in front of everything else.
pub fn marks(cave: Scene, frame: Frame) -> List<Shape> {
  match frame.mood {
    :happy | :straining | :at_stop(_) => []
    :exhaling => puffs(cave, frame)
    :stuck => [flush(cave, frame), quiver(cave, frame)] + sweat(cave, frame)
  }
}

pub fn pen(cave: Scene, color: Color, width_in_radii: F64) -> Paint {
  Paint { stroke: color, stroke_width: width_in_radii * cave.body.radius() }
}

fn circle(center: Point, radius: F64) -> Line { path_data.ellipse(center, point(radius, radius)) }

// Little clouds leave the mouth one after another, and swell and fade as they drift ahead.
fn puffs(cave: Scene, frame: Frame) -> List<Shape> {
  radius = cave.body.radius()
  mouth = cave.mouth.position(frame.pose)
  var clouds = List<Shape>()
  for start in 0..=breath_frames - puff_frames by frames_between_puffs {
    if not (start <= frame.beat.age < start + puff_frames) { continue }

    life = F64(frame.beat.age - start + 1) / F64(puff_frames + 1)
    direction = frame.forward.rotate(heading(0.22 * (F64(start) * 1.3).sin()))
    center = mouth + direction * (radius * 1.9 * life * (1.6 - 0.6 * life))
    size = radius * (0.03 + 0.13 * life)
    lobes = List.filled_by(
      4,
      lobe => circle(center + heading(F64(start + lobe) * 1.6) * (size * 0.7), size),
    )
    clouds.push(Shape {
      lines: lobes,
      paint: Paint { fill: "#bfe4ff", opacity: 0.95 * (1.0 - life * life) },
    })
  }

  clouds
}

// The character slowly goes red.
fn flush(cave: Scene, frame: Frame) -> Shape {
  outline = Line { points: copy cave.body.outline(frame.pose), is_closed: true }
  opacity = 0.3 * min(F64(frame.beat.age + 1) / 20.0, 1.0)
  Shape { lines: [outline], paint: Paint { fill: "#ff1f3d", opacity } }
}

// The place that's this many radii beyond the body, at this angle from straight behind it.
fn behind(cave: Scene, frame: Frame, angle: F64, radii: F64) -> Point {
  direction = (-frame.forward).rotate(heading(angle))
  extent = frame.pose.map(node => (node - frame.center).dot(direction)).max()
    else panic("a body has nodes")
  frame.center + direction * (extent + radii * cave.body.radius())
}

// Curved lines that shake behind the character.
fn quiver(cave: Scene, frame: Frame) -> Shape {
  shake = 0.03 * (F64(frame.beat.age) * 1.7).sin()
  lines = [(0.12, 0.09), (0.26, 0.06)].map(((radii, step)) => Line {
    points: List.filled_by(9, at => behind(cave, frame, F64(at - 4) * step, radii + shake)),
    is_closed: false,
  })

  Shape { lines, paint: pen(cave, "#ff6b57", 0.04) }
}

fn sweat(cave: Scene, frame: Frame) -> List<Shape> {
  angles = [-1.15, -0.7, 0.7, 1.15]
  List.filled_by(angles.size, index => {
    life = F64((frame.beat.age + index * 7) % drop_frames) / F64(drop_frames)
    center = behind(cave, frame, angles[index], 0.15 + 0.45 * life)
    tail = (frame.center - center).normalize_or_zero() * (0.075 * cave.body.radius())
    bulb = List.filled_by(13, at => center + tail.rotate(heading(1.1 + F64(at) * 0.34)))
    Shape {
      lines: [Line { points: [center + tail * 2.3] + bulb, is_closed: true }],
      paint: Paint { ..pen(cave, "#2878b8", 0.015), fill: "#9fdcff", opacity: 1.0 - life.powi(4) },
    }
  })
}
