import ../physics/handling { fallen }
import ../rules/beads { head, limb_of }
import ../rules/length { to_mm }
import ../rules/plate { Press }
import ../rules/rig { Rig, classic }
import ./paths { middle, points }

// Paths are rounded to a hundredth of a millimeter.
const rounding = 0.02

type Steps = Int where 0 <= it <= 45

fn is_drawn_at(drawn: Vector, point: Vector, camera: Camera, within: F64 = rounding) -> Bool {
  (drawn - camera.project(point) * vector(1.0, 1.0, 0.0)).length() <= within
}

fn expect_beads_in_place(dog: Motion, camera: Camera) {
  drawn = layers(dog, camera)
  for bead in 0..bead_count {
    [layer] = drawn.filter(it => it.id == bead) else panic("bead {bead} isn't drawn just once")
    :wood(wood) = layer.stuff else panic("bead {bead} isn't wooden")

    // A cone's outline is lopsided, but beads' centers are at least 7.5 mm apart.
    expect is_drawn_at(middle(wood.outline), dog.figure.center(bead), camera, within: 3.5)
    if bead == head { continue }

    (foot, crown) = (dog.figure.beads[bead].at, dog.figure.crown(bead))
    nearer = if (crown - foot).dot(camera.toward) > 0.0 { crown } else { foot }
    expect is_drawn_at(middle(wood.hole), nearer, camera)
  }
}

fn expect_threads_in_order(dog: Motion, camera: Camera) {
  drawn = layers(dog, camera)
  for string in Limb.all {
    pieces = drawn.filter_map(layer => match layer.stuff {
      :thread(owner, path) if owner == string => some(points(path))
      else => none
    })

    open = dog.puppet.rig.route(string).filter(bead => dog.puppet.joints[bead].gap >= mm / 10)
    expect pieces.size == open.size
    for bead in open {
      is_first = bead == limb_of(bead).first
      from = if is_first { dog.figure.seat(bead).at } else { dog.figure.crown(bead - 1) }
      to = dog.figure.beads[bead].at
      expect pieces.any(it => is_drawn_at(it[0], from, camera) and is_drawn_at(it[1], to, camera))
    }

    shown = pieces.sum(piece => (piece[1] - piece[0]).length() - rounding)
    expect shown <= to_mm(dog.puppet.slack(string))
  }
}

test "any falling dog is drawn in threaded order, from any side" (
  rig: Rig,
  press: Press,
  steps: Steps,
  turn: u8,
) {
  set_time_limit(120s)
  dog = fallen(rig, press, steps)
  expect_beads_in_place(dog, Camera(F64(turn)))
  expect_threads_in_order(dog, Camera(F64(turn)))
}

test "a heap is drawn in threaded order, and from the back to the front" {
  dog = fallen(classic, Press.on(:center), 45)
  for turn in 0..7 {
    viewpoint = Camera(F64(turn))
    expect_beads_in_place(dog, viewpoint)
    expect_threads_in_order(dog, viewpoint)

    beads = layers(dog, viewpoint).filter(layer => 0 <= layer.id < bead_count and layer.id != head)
    depths = beads.map(layer => viewpoint.project(dog.figure.center(layer.id)).z)
    for i in 1..depths.size { expect depths[i - 1] <= depths[i] + 1e-9 }
  }
}
