import math { tau }
import ./geometry { Point, distance, heading, point }
import ./mesh
import ./path_data
import ./pins
import ./rehearsal { judge_creeps }
import ./stops { Creep, Stop }
import ./rock_search
import ./frame
import ./ending
import ./rope

// A ball 100 across, made of few triangles so that the tests are quick.
fn ball_in(walls: Str, route: Str) -> Scene {
  cave = scene.read("""
    \{
      "width": 400, "height": 200, "body": \{"ellipse": [0, 0, 50, 50]}, "mouth": [0, 0],
      "walls": [\{"path": "{walls}"}], "route": "{route}"
    }
    """)

  body = mesh.fill(path_data.ellipse(point(0.0, 0.0), point(50.0, 50.0)).points, 0.6)
  Scene { ..cave, body }
}

// A funnel that's this wide at x = 100.
fn ball_at_gap(width: Int) -> Scene {
  ball_in("M40-90L100-{width / 2}L140-90ZM40 90L100 {width / 2}L140 90Z", "M0 0H200")
}

fn Film.last(self) -> frame.Frame { @frames[@frames.size - 1] }

// Plays the scene, and holds its frames to the rules. These look at where the body really is, and
// not at what the story believes.
fn play(cave: Scene, limit: Percent) -> Film {
  reel = shoot(cave, limit)
  faces = cave.walls.flat_map(wall => wall.border())
  var has_exhaled = false
  for number, frame in reel.frames {
    outline = cave.body.outline(frame.pose)
    expect geometry.find_self_contact(outline, 0.0) is none
    percent = 100.0 * geometry.area(outline) / cave.body.area
    expect percent >= F64(limit) - 1e-9
    expect (percent - F64(frame.beat.bulk)).abs() < 0.5
    expect geometry.sides(outline).all(edge => faces.all(face => edge.gap_to(face) > 0.0))

    if frame.beat.action == :exhaling and frame.beat.age == 0 {
      has_exhaled = true
      expect_stall(cave, reel.frames[..number])
    }

    expect has_exhaled or percent > 99.5
  }

  if reel.last().mood == :stuck { expect_held_by_rock(cave, reel.last()) }
  reel
}

fn expect_held_by_rock(cave: Scene, frame: frame.Frame) {
  radius = cave.body.radius()
  expect distance(frame.center, frame.rope[0]) > 0.3 * radius
  expect cave.walls.any(
    wall => not geometry.is_clear_of(cave.body.outline(frame.pose), wall.border(), 0.03 * radius)
  )
}

// Before a breath, the body has all but stopped for three quarters of a second. Failing that, it
// has swung about for five seconds and not gained on the rope's hand.
fn expect_stall(cave: Scene, before: [frame.Frame]) {
  now = before[before.size - 1]
  radius = cave.body.radius()
  expect before.size >= 18
  if before.last_items(18).any(frame => distance(frame.center, now.center) > 0.15 * radius) {
    expect before.size >= 120
    for frame in before.last_items(120) {
      expect frame.rope == now.rope and distance(frame.center, now.rope[0]) > 0.3 * radius
    }
  }
}

fn expect_drawn_shape(cave: Scene, frame: frame.Frame) {
  travel = frame.center - SoftBody(cave.body, 100).center()
  for node, drawn in cave.body.nodes { expect distance(frame.pose[node] - travel, drawn) < 2.0 }
}

test "the check on each frame sees rock that the body cuts, touches, holds or is inside" {
  cave = ball_in("M100-99H300V99H100ZM0 200h5v5Z", "M0 0H9")
  two_walls = Scene { ..cave, walls: cave.walls + ball_in("M-100-99V99", "M0 0H9").walls }
  (x, y, is_out) = each(
    (0.0, 0.0, true),
    (49.99, 0.0, true),
    (50.0, 0.0, false),
    (70.0, 0.0, false),
    (200.0, 0.0, false),
    (0.0, 200.0, false),
    (-90.0, 0.0, false),
  )

  expect rock_search.is_out_of_rock(
    two_walls,
    cave.body.outline(cave.body.nodes).map(node => node + point(x, y)),
  ) == is_out
}

test "it's in shape if each point of its outline is within 0.15 radii, wherever its center is" {
  cave = ball_in("M900 0h1v1Z", "M0 0H9")
  first = frame.snapshot(
    cave,
    SoftBody(cave.body, 100),
    rope.Rope(cave.measured_route()),
    Story(100, 0).now(),
  )
  travel = point(300.0, -70.0)
  var frame = frame.Frame {
    ..first,
    center: first.center + travel,
    pose: first.pose.map(node => node + travel),
  }

  (node, radii) = (each(0..first.pose.size), each(0.149, 0.151))
  frame.pose[node] += heading(F64(node)) * (radii * cave.body.radius())
  expect ending.is_in_shape(cave, first, frame) == (radii < 0.15 or node >= cave.body.outline_size)
}

test "it squeezes through an easy gap without a breath, and gets its shape back" {
  set_time_limit(120s)
  cave = ball_at_gap(82)
  reel = play(cave, 60)
  expect reel.frames.all(frame => frame.beat.bulk == 100)
  expect reel.frames.any(frame => frame.mood == :straining)
  expect reel.last().beat.action == :arrived
    and distance(reel.last().center, point(200.0, 0.0)) < 3.0
  expect_drawn_shape(cave, reel.last())
}

test "it breathes out to pass a tight gap, and fills out again" {
  set_time_limit(120s)
  cave = ball_at_gap(56)
  reel = play(cave, 50)
  expect reel.frames.any(frame => frame.mood == :exhaling)
  expect reel.last().beat.action == :arrived and reel.last().beat.bulk == 100
  expect_drawn_shape(cave, reel.last())
}

test "it wobbles visibly as it pops out of a gap" {
  set_time_limit(120s)
  frames = play(ball_at_gap(56), 50).frames
  freed = frames.find_last_where(frame => frame.mood != :happy) else panic("it strained")
  stretches = frames[freed..].map(frame => {
    bounds = geometry.Bounds.of(frame.pose)
    (bounds.high.x - bounds.low.x) / (bounds.high.y - bounds.low.y)
  })

  tall = stretches.find_where(stretch => stretch < 0.9) else panic("it overshoots")
  expect stretches[tall..].any(stretch => stretch > 1.07)
}

test "with too little breath for that gap, it ends wedged in it" {
  set_time_limit(120s)
  limit = each(100, 93)
  last = play(ball_at_gap(56), limit).last()
  expect last.mood == :stuck and last.beat.bulk == limit
  expect last.center.x < 100.0 and last.pose.any(node => node.x > 100.0)
}

test "a dead end stops it, however small it may get" {
  set_time_limit(120s)
  last = play(ball_in("M70-900h1V900h-1Z", "M0 0H200"), 1).last()
  expect last.mood == :stuck and last.beat.bulk == 1 and last.center.x < 70.0
}

test "a wall that's only a line is a dead end too" {
  set_time_limit(120s)
  cave = ball_in("M900 0h1v1Z", "M0 0H200")
  ink = scene.Paint { stroke: "gray" }
  wall = scene.Shape { lines: path_data.parse("M-30-150L120 0L-30 150"), paint: ink }
  last = play(Scene { ..cave, walls: [wall] }, 90).last()
  expect last.mood == :stuck and 0.0 < last.center.x < 120.0
}

test "it follows a route that turns back, loops or goes nowhere" {
  set_time_limit(120s)
  reel = play(ball_in("M900 0h1v1Z", each("M0 0H90H0", "M0 0h60v60h-60Z", "M0 0H0")), 60)
  expect reel.frames.all(frame => frame.beat.bulk == 100)
  expect reel.last().beat.action == :arrived and reel.last().center.length() < 3.0
}

test "a route that runs too near a wall doesn't cost a breath" {
  set_time_limit(120s)
  reel = play(ball_in("M-99 51H300V99H-99Z", "M0 0L30 30H150"), 60)
  expect reel.last().beat.action == :arrived and reel.frames.all(frame => frame.beat.bulk == 100)
}

test "a route may end on the floor, or a little way into it" {
  set_time_limit(120s)
  reel = play(ball_in("M-99 51H400V99H-99Z", "M0 0L300 {each(51, 56)}"), 60)
  expect reel.last().beat.action == :arrived and reel.frames.all(frame => frame.beat.bulk == 100)
}

test "a slit that the route takes at a slant isn't passed by sliding along outside it" {
  set_time_limit(120s)
  last = play(ball_in("M-99 52H245v2H-99ZM265 52H400v2H265Z", "M0 0L300 62"), 90).last()
  expect last.mood == :stuck and last.center.y < 52.0
}

test "a character drawn all but touching the floor gets away, even with no bulk to spare" {
  set_time_limit(120s)
  cave = ball_in("M-99 50.01H300V99H-99Z", "M0 0H100")
  box = mesh.fill(path_data.parse("M-50-50h100v100h-100z")[0].points, 0.6)
  expect play(Scene { ..cave, body: box }, 100).last().beat.action == :arrived
}

test "walls that hug the character all round don't squeeze its bulk out" {
  set_time_limit(120s)
  cave = ball_in("M-50.1-50.1h100.2v100.2h-100.2zM-99-99H99V99H-99Z", "M0 0H200")
  box = mesh.fill(path_data.parse("M-50-50h100v100h-100z")[0].points, 0.6)
  expect play(Scene { ..cave, body: box }, 80).last().mood == :stuck
}

test "a worm straightens out after a corner" {
  set_time_limit(120s)
  worm = mesh.fill(path_data.ellipse(point(0.0, 0.0), point(300.0, 8.0)).points, 0.6)
  cave = Scene { ..ball_in("M900 0h1v1Z", "M0 0H90V90"), body: worm }
  expect_drawn_shape(cave, play(cave, 60).last())
}

test "a narrower gap takes more breath" {
  set_time_limit(120s)
  least_bulks = [82, 64, 48].map(width => {
    play(ball_at_gap(width), 30).frames.map(frame => frame.beat.bulk).min() else 100
  })

  expect least_bulks[0] > least_bulks[1] > least_bulks[2]
}

// How much each limb is shortened, and how far it leans toward the next one.
type Limbs = List<(u8, i8)> where 4 <= it.size <= 7

fn starfish(limbs: Limbs) -> mesh.Mesh {
  apart = tau / F64(limbs.size)
  var corners = List<Point>()
  for index, (shortening, lean) in limbs {
    root = apart * F64(index)
    tip = root + 0.3 * apart * F64(lean) / 128.0
    length = 85.0 - F64(shortening) / 6.0
    corners.push(heading(root - 0.35 * apart) * 22.0)
    corners.push(heading(tip - 0.15 * apart) * length)
    corners.push(heading(tip + 0.15 * apart) * length)
    corners.push(heading(root + 0.35 * apart) * 22.0)
  }

  mesh.fill(corners + [corners[0]], 0.6)
}

fn funnel_for(body: mesh.Mesh, width: Int) -> Scene {
  walls = "M60-120L150-{width / 2}L180-120ZM60 120L150 {width / 2}L180 120Z"
  Scene { ..ball_in(walls, "M0 0H320"), body }
}

test "limbs of any shape keep the rules in a gap, get through and spring back" (
  limbs: Limbs,
  is_firm: Bool,
) {
  set_time_limit(120s)
  cave = funnel_for(starfish(limbs), 76)
  var last = play(cave, if is_firm { 100 } else { 60 }).last()

  // With no breath to let out, about one in six needs more room. A gap of 120 is 70% of the
  // widest starfish, which is what README.md says that a round character passes.
  if is_firm and last.mood == :stuck { last = play(funnel_for(cave.body, 120), 100).last() }
  expect last.beat.action == :arrived
  expect_drawn_shape(cave, last)
}

test "limbs that brace against a funnel hold a firm character, but not one that can breathe out" {
  set_time_limit(120s)
  cave = funnel_for(starfish([(113, 0), (0, -43), (50, 0), (0, 25)]), 96)
  expect play(cave, 100).last().mood == :stuck
  expect play(cave, 60).last().beat.action == :arrived
}

// A worm that's curled up in one to two turns, with a hairline between them.
fn coil(extra_length: u8, angle: u8) -> mesh.Mesh {
  edge = List.filled_by(12 + Int(extra_length) / 24, at => {
    (heading(tau * (F64(at) / 10.0 + F64(angle) / 256.0)), 8.0 + 2.0 * F64(at))
  })

  corners = edge.map(((way, reach)) => way * reach)
    + edge.reversed().map(((way, reach)) => way * (reach + 19.5))
  mesh.fill(corners + [corners[0]], 0.6)
}

test "a coil that's pulled apart in a gap is never left tangled" (extra_length: u8, angle: u8) {
  set_time_limit(120s)
  funnel = ball_in("M60-120L150-26L180-120ZM60 120L150 26L180 120Z", "M0 0H480")
  cave = Scene { ..funnel, body: coil(extra_length, angle) }
  last = play(cave, 40).last()
  expect last.beat.action == :arrived
  expect_drawn_shape(cave, last)
}

test "a coil that's snagged on a peg doesn't breathe out in mid swing" {
  set_time_limit(120s)
  peg = ball_in("M114 28a6 6 0 0 1 12 0a6 6 0 0 1-12 0Z", "M0 0H480")
  expect play(Scene { ..peg, body: coil(255, 64) }, 80).story.breath_starts() != []
}

test "a thin part of any shape comes away from a square edge" (thickness: u8, lean: i8) {
  set_time_limit(120s)
  half = 0.5 + F64(thickness) / 128.0
  drawn = path_data.parse("M-45 45V-45H{-half}L{Int(lean) / 4}-120L{half}-45H45V45Z")[0].points
  slit = ball_in("M150-300h20V-50h-20ZM150 300h20V50h-20Z", "M0 0H420")
  cave = Scene { ..slit, body: mesh.fill(drawn, 0.3) }
  last = play(cave, 60).last()
  expect last.beat.action == :arrived
  expect_drawn_shape(cave, last)
}

test "a bobble stays on the tip of a fine whisker that's dragged through a gap" {
  set_time_limit(120s)
  whiskered = mesh.fill(path_data.parse("M-45 45V-45H-.1L0-95L.1-45H45V45Z")[0].points, 0.3)
  bobble = path_data.ellipse(point(0.0, -95.0), point(10.0, 10.0))
  pinned = pins.pin_line(whiskered, bobble).pins
  for frame in play(funnel_for(whiskered, 76), 60).frames {
    for spot in pinned.map(each_pin => each_pin.position(frame.pose)) {
      expect frame.pose.any(node => distance(node, spot) < 20.0)
    }
  }
}

// Adds a stop at the nearest point to (x, y) on the rest of the route.
fn with_stop(cave: Scene, x: F64, y: F64, wait: Size, creep: Size = 0) -> Scene {
  way = cave.measured_route()
  place = way.nearest(point(x, y), cave.stops.last()?.place.along else 0.0)
  asked: Creep = if creep > 0 { :slowed(creep) } else { :left_alone }
  stop = Stop { name: "rest", place, timing: :wait(wait), creep: asked }
  judge_creeps(Scene { ..cave, stops: cave.stops + [stop] })
}

fn Film.waiting(self) -> List<frame.Frame> {
  @frames.filter(frame => frame.beat.action == :waiting)
}

test "the rope holds it at a stop, where it fills out and settles" {
  set_time_limit(120s)
  cave = with_stop(ball_at_gap(56), 180.3, 20.0, wait: 130)
  reel = play(cave, 50)
  waiting = reel.waiting()
  expect waiting.size == 130 and reel.last().beat.action == :arrived
  expect waiting.all(frame => distance(frame.rope[0], point(180.3, 0.0)) < 1e-9)
  expect distance(waiting[129].center, point(180.3, 0.0)) < 0.5
  expect waiting[129].mood == :happy and waiting[129].beat.bulk == 100
  expect_drawn_shape(cave, waiting[129])
}

test "wedged at a stop, it strains, but neither breathes out nor looks stuck" {
  set_time_limit(120s)
  waiting = play(with_stop(ball_at_gap(56), 65.0, 0.0, wait: 130), each(100, 90)).waiting()
  expect waiting.size == 130 and waiting.all(frame => frame.beat.bulk == 100)
  expect waiting[30..].all(frame => frame.mood == :straining)
}

test "a stop is reached in the frame in which a route that ended there would arrive" (x: u8) {
  set_time_limit(120s)
  cave = Scene { ..ball_at_gap(82), route: [point(0.0, 0.0), point(260.0, 0.0)] }
  stopping = with_stop(cave, F64(x), 0.0, wait: 3)
  ended = shoot(Scene { ..cave, route: [point(0.0, 0.0), point(F64(x), 0.0)] }, 100)
  expect play(stopping, 100).story.reached.first()
    == ended.frames.find_where(frame => frame.beat.action == :arrived)
}

test "a stop isn't reached from behind rock, but one that's in the rock is" {
  set_time_limit(120s)
  floor = ball_in("M-99 52H400v2H-99Z", "M0 0L300 62")
  (x, y, reached) = each((290.0, 60.0, 0), (256.0, 53.0, 1))
  reel = play(with_stop(floor, x, y, wait: each(0, 9)), 100)
  expect reel.story.reached.size == reached and reel.last().mood == :stuck
}

test "a stop that isn't reached changes no frame" {
  set_time_limit(120s)
  cave = ball_at_gap(56)
  expect play(with_stop(cave, 180.0, 0.0, wait: 48), 93).frames == shoot(cave, 93).frames
}

fn in_the_open(route: Str) -> Scene { ball_in("M900 0h1v1Z", route) }

// How far the hand moves in each frame after `first`, up to `last`.
fn Film.strides(self, first: Int, last: Int) -> List<F64> {
  List.filled_by(
    last - first,
    at => distance(@frames[first + at].rope[0], @frames[first + at + 1].rope[0]),
  )
}

test "a creep is even, on time and no strain, however short its stretch" {
  set_time_limit(120s)
  (length, wait): (F64, Size) = (each(0.001, 3.0, 80.0), each(0, 7))
  resting = with_stop(in_the_open("M0 0H150"), 20.3, 0.0, wait)
  reel = play(with_stop(resting, 20.3 + length, 0.0, wait: 1, creep: 130), 90)
  [first, second] = reel.story.reached else panic("both are reached")
  set_off = first + max(wait - 1, 0)
  expect second == set_off + 130
  expect reel.strides(set_off, second).all(stride => (stride - length / 130.0).abs() < 1e-9)
  expect reel.frames.all(frame => frame.mood == :happy and frame.beat.bulk == 100)

  // The stretches before and after it keep the usual speed.
  expect reel.frames[..first] == shoot(resting, 90).frames[..first]
  usual = 0.05 * resting.body.radius()
  expect reel.strides(second + 1, second + 5).all(stride => (stride - usual).abs() < 1e-9)
}

test "a creep that's a frame longer than usual is on time, and one that isn't changes nothing" {
  set_time_limit(120s)
  cave = in_the_open(each("M0 0L150 9", "M0 0H90L0 4L150 9", "M0 0H185L150 9"))
  plain = shoot(with_stop(cave, 150.0, 9.0, wait: 1), 100)
  usual = plain.story.reached[0]
  creep = usual + each(-9, -3, -1, 0, 1, 2, 9)
  reel = play(with_stop(cave, 150.0, 9.0, wait: 1, creep), 100)
  expect reel.story.reached == [max(creep, usual)]
  expect creep > usual or reel.frames == plain.frames
}

test "a creep doesn't make up the time that it loses to rock" {
  set_time_limit(120s)
  cave = with_stop(ball_at_gap(56), 180.0, 0.0, wait: 1, creep: 200)
  reel = play(cave, 50)
  [reached] = reel.story.reached else panic("it gets through")
  expect reached > 200 + 18 and reel.story.breath_starts() != []
  expect reel.strides(0, reached).all(stride => stride < cave.stops[0].place.along / 200.0 + 1e-9)
}

test "a creep ends stuck at a gap that's too tight, or at a stop that's behind rock" {
  set_time_limit(120s)
  floor = ball_in("M-99 52H400v2H-99Z", "M0 0L300 62")
  (cave, x, y) = each((ball_at_gap(56), 180.0, 0.0), (floor, 290.0, 60.0))
  reel = play(with_stop(cave, x, y, wait: 1, creep: each(125, 400)), 100)
  expect reel.story.reached == [] and reel.last().mood == :stuck
}

test "a run-up doesn't get it there sooner than its creep, whether the pull slows or pauses" {
  set_time_limit(120s)
  running = with_stop(in_the_open("M0 0H200"), 100.0, 0.0, wait: 0)
  [first, second] =
    shoot(with_stop(running, 200.0, 0.0, wait: 1), 100).story.reached else panic("both are reached")
  slowing = with_stop(running, 200.0, 0.0, wait: 1, creep: second - first + 1)
  expect slowing.stops[1].creep == :slowed(second - first + 1)

  // This is how it goes if rock hurries a stretch whose creep is no longer than the usual time.
  var pausing = with_stop(running, 200.0, 0.0, wait: 1)
  pausing.stops[1].creep = :paused(second - first + 1)
  expect play(each(slowing, pausing), 100).story.reached == [first, second + 1]
}

test "a slow creep into a dead end doesn't have it breathing in and out" {
  set_time_limit(120s)
  near = with_stop(ball_in("M70-900h1V900h-1Z", "M0 0H200"), 30.0, 0.0, wait: 0)
  reel = play(with_stop(near, 60.0, 0.0, wait: 1, creep: 1200), 60)
  expect reel.story.breath_starts().size == 4 and reel.last().mood == :stuck
}

test "in a creep it breathes in as fast as ever, even along a floor" {
  set_time_limit(120s)
  gap = ball_in("M40-90L100-28L140-90ZM40 90L100 28H400V90Z", "M0 0H260")
  reel = play(with_stop(gap, 250.0, 0.0, wait: 1, creep: each(110, 900)), 50)
  var gulps = 0
  for number in 1..reel.story.reached[0] {
    (before, frame) = (reel.frames[number - 1], reel.frames[number])
    if before.center.x > 110.0 and before.mood == :happy and before.beat.bulk < 100 {
      expect frame.beat.bulk == min(before.beat.bulk + 4, 100)
      gulps += 1
    }
  }

  expect gulps >= 5
}

// A leg of a route along one line, with a stop at its end.
data Lap { x: i8, time: u8, is_until: Bool, spare_frames: i8 }
type Laps = List<Lap> where 1 <= it.size <= 3

// A scene with no rock, in which the first stops have these creeps.
fn laps_with(laps: Laps, creeps: [Int]) -> Scene {
  ends = laps.map(lap => F64(lap.x) * 0.7)
  stops = List.filled_by(laps.size, at => {
    lap = laps[at]
    time = if lap.is_until {
      "\"until\": {F64(lap.time) / 64.0}"
    } else {
      "\"wait\": {F64(lap.time % 4) / 24.0}"
    }

    creep = F64(creeps.get(at) else 0) / 24.0
    "\{\"name\": \"{at}\", \"at\": [{ends[at]}, 0], {time}, \"creep\": {creep}}"
  })

  judge_creeps(scene.read("""
    \{
      "width": 400, "height": 200, "body": \{"path": "M-40-40h80v80h-80Z"}, "mouth": [0, 0], "walls": [],
      "route": "M0 0{ends.map(x => "H{x}").join("")}", "stops": [{stops.join(", ")}]
    }
    """))
}

// Gives each stop in turn a creep that's within two frames of the time that its stretch takes.
fn expect_creeps_only_to_slow(laps: Laps) {
  var creeps = List<Int>(), plain = shoot(laps_with(laps, []), 60)
  for index, lap in laps {
    story = copy plain.story
    set_off = if index == 0 {
      0
    } else {
      max(story.reached[index - 1], story.departure(index - 1) - 1)
    }

    usual = story.reached[index] - set_off
    creeps.push(max(usual + Int(lap.spare_frames) % 3, 0))

    cave = laps_with(laps, creeps)
    reel = shoot(cave, 60)
    has_length = lap.x != (laps.get(index - 1)?.x else 0)
    if has_length and creeps[index] > usual {
      expect reel.story.reached[index] == set_off + creeps[index]
    } else {
      expect reel.frames == plain.frames
    }

    plain = reel
  }
}

test "with no rock, a creep changes nothing unless it's longer than its stretch takes" (
  laps: Laps,
) {
  set_time_limit(120s)
  expect_creeps_only_to_slow(laps)
}

test "that holds after a turn, a run-up or a wait, and over less than a pace" {
  set_time_limit(120s)
  (x, time): (i8, u8) = (each(-20, 100, 61), each(0, 2))
  expect_creeps_only_to_slow([
    Lap { x: 60, time, is_until: false, spare_frames: 0 },
    Lap { x, time: 0, is_until: false, spare_frames: each(0, 1) },
  ])
}
