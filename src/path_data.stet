// Reads SVG path data, the `d` attribute of a <path>, into lines made of straight pieces.
import math { tau }
import ./geometry { Point, heading, point }

// Rounding would swamp the physics in a picture that's much larger than this.
pub const max_number = 1_000_000.0

const pieces_per_curve = 24
const pieces_per_circle = 96.0

// One unbroken line. If it's closed, its last point repeats its first.
pub data Line { points: List<Point>, is_closed: Bool } where points.size >= 2

pub data BadPath { offset: Int, expected: Text }

pub fn parse(text: [u8]) -> List<Line> {
  var reader = Reader { text }, pen = Pen {}
  var repeated: u8? = none
  if reader.peek() is not some('M' | 'm') { fail reader.error("M, to begin the path") }

  while reader.peek() is some(next) {
    command = if next.is_letter() {
      reader.command()
    } else {
      repeated else fail reader.error("a command")
    }

    pen.obey(command, edit reader)
    repeated = match command {
      'M' => 'L'
      'm' => 'l'
      'Z' | 'z' => none
      else => command
    }
  }

  pen.lift(is_closed: false)
  if pen.lines.is_empty() { fail reader.error("something to draw") }
  pen.lines
}

pub fn ellipse(center: Point, radii: Point) -> Line {
  start = center + point(radii.x, 0.0)
  points = [start] + arc_between(radii, 0.0, tau).map(offset => center + offset) + [start]
  Line { points, is_closed: true }
}

// The points strictly between the ends of an arc of an upright ellipse around (0, 0).
fn arc_between(radii: Point, start: F64, sweep: F64) -> List<Point> {
  pieces = (sweep.abs() / tau * pieces_per_circle).ceil().to_int() else panic("a sweep is finite")
  var points = List<Point>()
  for piece in 1..pieces {
    points.push(radii * heading(start + sweep * F64(piece) / F64(pieces)))
  }

  points
}

type Reader { text: [u8], at: Size = 0 }

const separators = ascii_set(" ,\t\r\n")
const digits = ascii_set("0123456789")
const commands = ascii_set("MmLlHhVvCcSsQqTtAaZz")

fn Reader.error(self, expected: Str) -> BadPath { BadPath { offset: @at, expected } }

fn Reader.peek(edit self) -> u8? {
  @at = @text.skip(@at, separators)
  @text.get(@at)
}

fn Reader.eat(edit self, choices: Str) -> Bool {
  is_next = @text.get(@at) is some(byte) and choices.bytes.has(byte)
  if is_next { @at += 1 }
  is_next
}

fn Reader.command(edit self) -> u8 {
  letter = @text[@at]
  if not commands.has(letter) { fail @error("one of the commands MLHVCSQTAZ") }
  @at += 1
  letter
}

// Numbers needn't be separated, so "1.5.5-2" is three of them.
fn Reader.number(edit self) -> F64 {
  _ = @peek()
  start = @at
  _ = @eat("+-")
  @at = @text.skip(@at, digits)
  if @eat(".") { @at = @text.skip(@at, digits) }
  if @eat("eE") {
    _ = @eat("+-")
    @at = @text.skip(@at, digits)
  }

  if @text[start..@at].to_float() is some(value) and value.abs() <= max_number { return value }
  fail BadPath { offset: start, expected: "a number from -1000000 to 1000000" }
}

fn Reader.pair(edit self) -> Point {
  x = @number()
  point(x, @number())
}

fn Reader.flag(edit self) -> Bool {
  _ = @peek()
  if @eat("1") { true } else if @eat("0") { false } else { fail @error("a flag, 0 or 1") }
}

// The last control point of the curve just drawn, which the commands S and T reflect.
type Handle = cubic(Point) | quadratic(Point) | missing

type Pen {
  lines: List<Line> = [],
  start: Point = point(0.0, 0.0),
  drawn: List<Point> = [],  // the points after `start` in the line that's being drawn
  handle: Handle = :missing,
}

fn Pen.position(self) -> Point { @drawn.last() else @start }

fn Pen.obey(edit self, command: u8, edit reader: Reader) {
  here = @position()
  origin = if command == command.lower_ascii() { here } else { point(0.0, 0.0) }
  handle = replace(edit @handle, :missing)
  match command.lower_ascii() {
    'm' => {
      @lift(is_closed: false)
      @start = origin + reader.pair()
    }
    'l' => @drawn.push(origin + reader.pair())
    'h' => @drawn.push(point(origin.x + reader.number(), here.y))
    'v' => @drawn.push(point(here.x, origin.y + reader.number()))
    'c' => {
      first = origin + reader.pair()
      second = origin + reader.pair()
      @cubic(first, second, origin + reader.pair())
    }
    's' => {
      first = if handle is :cubic(last) { here * 2.0 - last } else { here }
      second = origin + reader.pair()
      @cubic(first, second, origin + reader.pair())
    }
    'q' => {
      control = origin + reader.pair()
      @quadratic(control, origin + reader.pair())
    }
    't' => {
      control = if handle is :quadratic(last) { here * 2.0 - last } else { here }
      @quadratic(control, origin + reader.pair())
    }
    'a' => {
      radii = reader.pair().abs()
      tilt = heading(reader.number().to_radians())
      is_large = reader.flag()
      is_clockwise = reader.flag()
      @arc(radii, tilt, is_large, is_clockwise, origin + reader.pair())
    }
    'z' => @lift(is_closed: true)
    else => panic("the reader passes on only the commands that it knows")
  }
}

fn Pen.lift(edit self, is_closed: Bool) {
  if @drawn.is_empty() { return }
  if is_closed and @position() != @start { @drawn.push(@start) }
  @lines.push(Line { points: [@start] + @drawn, is_closed })
  @start = @position()
  @drawn.clear()
}

fn Pen.cubic(edit self, first: Point, second: Point, end: Point) {
  here = @position()
  for piece in 1..pieces_per_curve {
    t = F64(piece) / F64(pieces_per_curve)
    middle = first.mix(second, t)
    @drawn.push(here.mix(first, t).mix(middle, t).mix(middle.mix(second.mix(end, t), t), t))
  }

  @drawn.push(end)
  @handle = :cubic(second)
}

fn Pen.quadratic(edit self, control: Point, end: Point) {
  @cubic(@position().mix(control, 2.0 / 3.0), end.mix(control, 2.0 / 3.0), end)
  @handle = :quadratic(control)
}

// Follows the SVG standard's notes on arcs, working in the space where the ellipse is a unit
// circle. Radii that are too small to span the ends grow until they do.
fn Pen.arc(edit self, radii: Point, tilt: Point, is_large: Bool, is_clockwise: Bool, end: Point) {
  here = @position()
  half_chord = ((end - here) / 2.0).rotate(point(tilt.x, -tilt.y)) / radii

  // There's no direction if the ends coincide or a radius is 0, and then the arc is a line.
  if half_chord.normalize() is some(direction) {
    growth = max(half_chord.length(), 1.0)
    half = half_chord.length() / growth
    rise = (1.0 - half * half).sqrt()
    center = direction.perpendicular() * if is_large == is_clockwise { -rise } else { rise }
    from = -direction * half - center
    short_way = 2.0 * half.asin()
    sweep = (if is_large { tau - short_way } else { short_way })
      * if is_clockwise { 1.0 } else { -1.0 }
    for offset in arc_between(radii * growth, from.y.atan2(from.x), sweep) {
      @drawn.push(here.mix(end, 0.5) + (center * radii * growth + offset).rotate(tilt))
    }
  }

  @drawn.push(end)
}
