// Which part a point in the picture pokes, and which way.
import ../physics/handling { fallen }
import ../physics/linkage { Link }
import ../rules/plate { Press }
import ../rules/rig { Rig, classic }
import ./camera { first_turn }
import ./paths
import ./face

type Steps = Int where 0 <= it <= 30

// The parts are the beads, the body's three balls, a paw and a haunch for each leg, and the face.
table link_of(id: Int) -> Link {
  0..=24                          => :bead(id)
  25..=27 or 29 or 31 or 33 or 35 => :body
  28                              => :bead(0)
  30                              => :bead(4)
  32                              => :bead(8)
  34                              => :bead(12)
  else                            => :bead(head)
}

fn expect_poke_as_painted(dog: Motion, camera: Camera, x: F64, y: F64) {
  var on_top: Int? = none, middles = Map<Int, F64>()
  for layer in picture.layers(dog, camera) {
    :wood(wood) = layer.stuff else continue
    middles[layer.id] = paths.middle(wood.outline).x
    if layer.is_behind_base and works.is_on_lid(x, y) { continue }
    if (paths.is_inside(paths.points(wood.outline), x, y) else return) { on_top = layer.id }
  }

  found = poke_at(dog, camera, x, y)
  expect found?.link == on_top.map(link_of)
  (some(poke), some(id)) = (found, on_top) else return
  middle = middles.get(if poke.link == :bead(head) { head } else { id }) else panic("not drawn")

  // A cone is lopsided, so its halves meet a little off the middle of its outline.
  if (x - middle).abs() > 2.0 {
    expect camera.project(poke.way).x.is_near(if x < middle { 1.0 } else { -1.0 }, 1e-9)
  }
}

test "a poke goes to whatever is painted last at its point, and away from that side of it" (
  rig: Rig,
  press: Press,
  steps: Steps,
  turn: u8,
  spots: [(u8, i8, i8); 6],
) {
  set_time_limit(120s)
  (dog, viewpoint) = (fallen(rig, press, steps), Camera(F64(turn)))
  parts = carve(dog)
  for (id, right, down) in spots {
    near = viewpoint.project(parts[Int(id) % parts.size].turning.center())
    expect_poke_as_painted(dog, viewpoint, near.x + F64(right) / 10.0, near.y + F64(down) / 10.0)
  }
}

test "the skull's middle divides the whole head, muzzle and ears and all" {
  (dog, viewpoint) = (fallen(classic, Press.on(:front), 120), Camera(first_turn))
  skull = viewpoint.project(carve(dog)[head].turning.center())
  for piece in face.features(dog) {
    at = viewpoint.project(piece.turning.center())
    poke = poke_at(dog, viewpoint, at.x, at.y) else panic("missed")
    expect (poke == poke_head_right(dog, viewpoint)) == (at.x < skull.x)
    expect poke.link == :bead(head)
  }
}

test "the wall takes no poke, even between the legs" {
  expect poke_at(Motion(classic), Camera(0.0), 0.0, -20.0) is none
  expect poke_at(Motion(classic), Camera(0.0), 0.0, -50.0)?.link == :body
}
