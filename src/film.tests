import math { tau }
import ./geometry { heading, point }
import ./mesh
import ./path_data
import ./pins
import ./rehearsal { judge_creeps }
import ./sketches { at_origin, shape }
import ./stops { Creep, Stop }

// Scenes

// A ball 100 across, made of few triangles so that the tests are quick.
pub fn ball_in(walls: Str, route: Str) -> Scene {
  cave = scene.read(at_origin(`{"ellipse": [0, 0, 50, 50]}`, route, walls: [shape(walls)]).text())
  body = mesh.fill(path_data.ellipse(point(0.0, 0.0), point(50.0, 50.0)).points, 0.6)
  Scene { ..cave, body }
}

// A funnel that's this wide at x = 100.
pub fn ball_at_gap(width: Int) -> Scene {
  ball_in("M40-90L100-{width / 2}L140-90ZM40 90L100 {width / 2}L140 90Z", "M0 0H200")
}

// This has rock, but only a pebble that the ball never gets near. That matters to a creep, which
// may be paused here where it would be left alone with no rock at all.
pub fn far_from_rock(route: Str) -> Scene { ball_in("M900 0h1v1Z", route) }

fn funnel_for(body: mesh.Mesh, width: Int) -> Scene {
  walls = "M60-120L150-{width / 2}L180-120ZM60 120L150 {width / 2}L180 120Z"
  Scene { ..ball_in(walls, "M0 0H320"), body }
}

// Adds a stop at the nearest point to (x, y) on the rest of the route.
pub fn with_stop(cave: Scene, x: F64, y: F64, wait: Size, creep: Size = 0) -> Scene {
  way = cave.measured_route()
  place = way.nearest(point(x, y), cave.stops.last()?.place.along else 0.0)
  asked: Creep = if creep > 0 { :slowed(creep) } else { :left_alone }
  stop = Stop { name: "rest", place, timing: :wait(wait), creep: asked }
  judge_creeps(Scene { ..cave, stops: cave.stops + [stop] })
}

// How much each limb is shortened, and how far it leans toward the next one.
type Limbs = List<(u8, i8)> where 4 <= it.size <= 7

fn starfish(limbs: Limbs) -> mesh.Mesh {
  apart = tau / F64(limbs.size)
  var corners = List<Point>()
  for index, (shortening, lean) in limbs {
    root = apart * F64(index)
    tip = root + 0.3 * apart * F64(lean) / 128.0
    length = 85.0 - F64(shortening) / 6.0
    corners.push(heading(root - 0.35 * apart) * 22.0)
    corners.push(heading(tip - 0.15 * apart) * length)
    corners.push(heading(tip + 0.15 * apart) * length)
    corners.push(heading(root + 0.35 * apart) * 22.0)
  }

  mesh.fill(corners + [corners[0]], 0.6)
}

// A worm that's curled up in one to two turns, with a hairline between them.
fn coil(extra_length: u8, angle: u8) -> mesh.Mesh {
  edge = List.filled_by(12 + Int(extra_length) / 24, at => {
    (heading(tau * (F64(at) / 10.0 + F64(angle) / 256.0)), 8.0 + 2.0 * F64(at))
  })

  corners = edge.map(((way, reach)) => way * reach)
    + edge.reversed().map(((way, reach)) => way * (reach + 19.5))
  mesh.fill(corners + [corners[0]], 0.6)
}

// Playing one

pub fn last_frame(reel: Film) -> Frame { reel.frames[reel.frames.size - 1] }

// Plays the scene, and holds its frames to the rules. These look at where the body really is, and
// not at what the story believes.
pub fn play(cave: Scene, limit: Percent) -> Film {
  reel = shoot(cave, limit)
  faces = cave.walls.flat_map(wall => wall.border())
  var has_exhaled = false
  for number, frame in reel.frames {
    outline = cave.body.outline(frame.pose)
    expect geometry.find_self_contact(outline, 0.0) is none
    percent = 100.0 * geometry.area(outline) / cave.body.area
    expect percent >= F64(limit) - 1e-9
    expect (percent - F64(frame.beat.bulk)).abs() < 0.5
    expect geometry.sides(outline).all(edge => faces.all(face => edge.gap_to(face) > 0.0))

    if frame.beat.action == :exhaling and frame.beat.age == 0 {
      has_exhaled = true
      expect_stall(cave, reel.frames[..number])
    }

    expect has_exhaled or percent > 99.5
  }

  if last_frame(reel).mood == :stuck { expect_held_by_rock(cave, last_frame(reel)) }
  reel
}

fn expect_held_by_rock(cave: Scene, frame: Frame) {
  radius = cave.body.radius()
  expect distance(frame.center, frame.rope[0]) > 0.3 * radius
  expect cave.walls.any(
    wall => not geometry.is_clear_of(cave.body.outline(frame.pose), wall.border(), 0.03 * radius)
  )
}

// Before a breath, the body has all but stopped for three quarters of a second. Failing that, it
// has swung about for five seconds and not gained on the rope's hand.
fn expect_stall(cave: Scene, before: [Frame]) {
  now = before[before.size - 1]
  radius = cave.body.radius()
  expect before.size >= 18
  if before.last_items(18).any(frame => distance(frame.center, now.center) > 0.15 * radius) {
    expect before.size >= 120
    for frame in before.last_items(120) {
      expect frame.rope == now.rope and distance(frame.center, now.rope[0]) > 0.3 * radius
    }
  }
}

pub fn expect_drawn_shape(cave: Scene, frame: Frame) {
  travel = frame.center - SoftBody(cave.body, 100).center()
  for node, drawn in cave.body.nodes { expect distance(frame.pose[node] - travel, drawn) < 2.0 }
}

// Gaps

test "it squeezes through an easy gap without a breath, and gets its shape back" {
  set_time_limit(120s)
  cave = ball_at_gap(82)
  reel = play(cave, 60)
  expect reel.frames.all(frame => frame.beat.bulk == 100)
  expect reel.frames.any(frame => frame.mood == :straining)
  expect last_frame(reel).beat.action == :arrived
    and distance(last_frame(reel).center, point(200.0, 0.0)) < 3.0
  expect_drawn_shape(cave, last_frame(reel))
}

test "it breathes out to pass a tight gap, and fills out again" {
  set_time_limit(120s)
  cave = ball_at_gap(56)
  reel = play(cave, 50)
  expect reel.frames.any(frame => frame.mood == :exhaling)
  expect last_frame(reel).beat.action == :arrived and last_frame(reel).beat.bulk == 100
  expect_drawn_shape(cave, last_frame(reel))
}

test "a narrower gap takes more breath" {
  set_time_limit(120s)
  least_bulks = [82, 64, 48].map(width => {
    play(ball_at_gap(width), 30).frames.map(frame => frame.beat.bulk).min() else 100
  })

  expect least_bulks[0] > least_bulks[1] > least_bulks[2]
}

test "it wobbles visibly as it pops out of a gap" {
  set_time_limit(120s)
  frames = play(ball_at_gap(56), 50).frames
  freed = frames.find_last_where(frame => frame.mood != :happy) else panic("it strained")
  stretches = frames[freed..].map(frame => {
    bounds = geometry.Bounds.of(frame.pose)
    (bounds.high.x - bounds.low.x) / (bounds.high.y - bounds.low.y)
  })

  tall = stretches.find_where(stretch => stretch < 0.9) else panic("it overshoots")
  expect stretches[tall..].any(stretch => stretch > 1.07)
}

test "with too little breath for a tight gap, it ends wedged in it" {
  set_time_limit(120s)
  limit = each(100, 93)
  last = last_frame(play(ball_at_gap(56), limit))
  expect last.mood == :stuck and last.beat.bulk == limit
  expect last.center.x < 100.0 and last.pose.any(node => node.x > 100.0)
}

// Dead ends

test "a dead end stops it, however small it may get" {
  set_time_limit(120s)
  last = last_frame(play(ball_in("M70-900h1V900h-1Z", "M0 0H200"), 1))
  expect last.mood == :stuck and last.beat.bulk == 1 and last.center.x < 70.0
}

test "a wall that's only a line is a dead end too" {
  set_time_limit(120s)
  cave = far_from_rock("M0 0H200")
  ink = scene.Paint { stroke: "gray" }
  wall = scene.Shape { lines: path_data.parse("M-30-150L120 0L-30 150"), paint: ink }
  last = last_frame(play(Scene { ..cave, walls: [wall] }, 90))
  expect last.mood == :stuck and 0.0 < last.center.x < 120.0
}

test "walls that hug the character all round don't squeeze its bulk out" {
  set_time_limit(120s)
  cave = ball_in("M-50.1-50.1h100.2v100.2h-100.2zM-99-99H99V99H-99Z", "M0 0H200")
  box = mesh.fill(path_data.parse("M-50-50h100v100h-100z")[0].points, 0.6)
  expect last_frame(play(Scene { ..cave, body: box }, 80)).mood == :stuck
}

test "a slit that the route takes at a slant isn't passed by sliding along outside it" {
  set_time_limit(120s)
  last = last_frame(play(ball_in("M-99 52H245v2H-99ZM265 52H400v2H265Z", "M0 0L300 62"), 90))
  expect last.mood == :stuck and last.center.y < 52.0
}

// Routes

test "it follows a route that turns back, loops or goes nowhere" {
  set_time_limit(120s)
  reel = play(far_from_rock(each("M0 0H90H0", "M0 0h60v60h-60Z", "M0 0H0")), 60)
  expect reel.frames.all(frame => frame.beat.bulk == 100)
  expect last_frame(reel).beat.action == :arrived and last_frame(reel).center.length() < 3.0
}

test "a route that runs too near a wall doesn't cost a breath" {
  set_time_limit(120s)
  reel = play(ball_in("M-99 51H300V99H-99Z", "M0 0L30 30H150"), 60)
  expect last_frame(reel).beat.action == :arrived
    and reel.frames.all(frame => frame.beat.bulk == 100)
}

test "a route may end on the floor, or a little way into it" {
  set_time_limit(120s)
  reel = play(ball_in("M-99 51H400V99H-99Z", "M0 0L300 {each(51, 56)}"), 60)
  expect last_frame(reel).beat.action == :arrived
    and reel.frames.all(frame => frame.beat.bulk == 100)
}

test "a character drawn all but touching the floor gets away, even with no bulk to spare" {
  set_time_limit(120s)
  cave = ball_in("M-99 50.01H300V99H-99Z", "M0 0H100")
  box = mesh.fill(path_data.parse("M-50-50h100v100h-100z")[0].points, 0.6)
  expect last_frame(play(Scene { ..cave, body: box }, 100)).beat.action == :arrived
}

// Limbs, coils and thin parts

test "a worm straightens out after a corner" {
  set_time_limit(120s)
  worm = mesh.fill(path_data.ellipse(point(0.0, 0.0), point(300.0, 8.0)).points, 0.6)
  cave = Scene { ..far_from_rock("M0 0H90V90"), body: worm }
  expect_drawn_shape(cave, last_frame(play(cave, 60)))
}

test "limbs of any shape keep the rules in a gap, get through and spring back" (
  limbs: Limbs,
  is_firm: Bool,
) {
  set_time_limit(120s)
  cave = funnel_for(starfish(limbs), 76)
  var last = last_frame(play(cave, if is_firm { 100 } else { 60 }))

  // With no breath to let out, about one in six needs more room. A gap of 120 is 70% of the
  // widest starfish, which is what README.md says that a round character passes.
  if is_firm and last.mood == :stuck { last = last_frame(play(funnel_for(cave.body, 120), 100)) }
  expect last.beat.action == :arrived
  expect_drawn_shape(cave, last)
}

test "limbs that brace against a funnel hold a firm character, but not one that can breathe out" {
  set_time_limit(120s)
  cave = funnel_for(starfish([(113, 0), (0, -43), (50, 0), (0, 25)]), 96)
  expect last_frame(play(cave, 100)).mood == :stuck
  expect last_frame(play(cave, 60)).beat.action == :arrived
}

test "a coil that's pulled apart in a gap is never left tangled" (extra_length: u8, angle: u8) {
  set_time_limit(120s)
  funnel = ball_in("M60-120L150-26L180-120ZM60 120L150 26L180 120Z", "M0 0H480")
  cave = Scene { ..funnel, body: coil(extra_length, angle) }
  last = last_frame(play(cave, 40))
  expect last.beat.action == :arrived
  expect_drawn_shape(cave, last)
}

test "a coil that's snagged on a peg doesn't breathe out in mid swing" {
  set_time_limit(120s)
  peg = ball_in("M114 28a6 6 0 0 1 12 0a6 6 0 0 1-12 0Z", "M0 0H480")
  expect play(Scene { ..peg, body: coil(255, 64) }, 80).story.breath_starts() != []
}

test "a thin part of any shape comes away from a square edge" (thickness: u8, lean: i8) {
  set_time_limit(120s)
  half = 0.5 + F64(thickness) / 128.0
  drawn = path_data.parse("M-45 45V-45H{-half}L{Int(lean) / 4}-120L{half}-45H45V45Z")[0].points
  slit = ball_in("M150-300h20V-50h-20ZM150 300h20V50h-20Z", "M0 0H420")
  cave = Scene { ..slit, body: mesh.fill(drawn, 0.3) }
  last = last_frame(play(cave, 60))
  expect last.beat.action == :arrived
  expect_drawn_shape(cave, last)
}

test "a bobble stays on the tip of a fine whisker that's dragged through a gap" {
  set_time_limit(120s)
  whiskered = mesh.fill(path_data.parse("M-45 45V-45H-.1L0-95L.1-45H45V45Z")[0].points, 0.3)
  bobble = path_data.ellipse(point(0.0, -95.0), point(10.0, 10.0))
  pinned = pins.pin_line(whiskered, bobble).pins
  for frame in play(funnel_for(whiskered, 76), 60).frames {
    for spot in pinned.map(each_pin => each_pin.position(frame.pose)) {
      expect frame.pose.any(node => distance(node, spot) < 20.0)
    }
  }
}
