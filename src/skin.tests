import ./geometry { distance }
import ./path_data

// A block with a slot that's a hair wide, and a thin spike.
fn slotted() -> Mesh {
  mesh.fill(path_data.parse("M0 0H4.99V5H5.02V0H10V9L20 9.1L10 9.2V10H0Z")[0].points, 1.0)
}

fn skin_of(body: Mesh) -> Skin { Skin(body, List.filled(body.nodes.size, 1.0)) }

fn Skin.step(edit self, from: [Point], take to: List<Point>) -> List<Point> {
  @survey(from)
  @deflect(from, edit to, 1.0)
  walls = rock.Rock([], @radius).survey(from)
  @keep_apart(from, edit to, (edit places) => walls.cut_short([], from, edit places))
  to
}

type Jumps = List<[(i8, i8); 7]> where it.size <= 8

test "however the nodes try to jump, the outline stays clear of itself" (jumps: Jumps) {
  body = slotted()
  var skin = skin_of(body), outline = copy body.outline(body.nodes)
  for jump in jumps {
    for _ in 0..30 {
      next = List.filled_by(outline.size, node => {
        (x, y) = jump[node % jump.size]
        outline[node] + point(F64(x), F64(y)) / 100.0
      })

      outline = skin.step(outline, next)
      expect geometry.find_self_contact(outline, 0.99 * body.clearance) is none
    }
  }
}

test "parts that are drawn close don't hinder an outline that travels and turns" {
  body = slotted()
  var skin = skin_of(body), outline = copy body.outline(body.nodes)
  for _ in 0..50 {
    next = outline.map(place => place.rotate(geometry.heading(0.001)) + point(0.04, 0.0))
    outline = skin.step(outline, next)
    for node, place in outline { expect distance(place, next[node]) < 1e-6 }
  }
}

test "the sides of a slot that are pressed together slide along each other" {
  body = slotted()
  var skin = skin_of(body), outline = copy body.outline(body.nodes)
  is_moved = outline.map(place => place.x < 5.0 and place.y < 4.0)
  for _ in 0..20 {
    next = List.filled_by(outline.size, node => {
      outline[node] + if is_moved[node] { point(0.002, -0.01) } else { point(0.0, 0.0) }
    })

    outline = skin.step(outline, next)
  }

  for node, place in outline {
    expect (place.y - body.nodes[node].y - if is_moved[node] { -0.2 } else { 0.0 }).abs() < 0.01
  }
}
