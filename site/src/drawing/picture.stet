// Flattens the dog into SVG paths, in the order to paint them.
import ../physics/contacts
import ../physics/figure { Figure }
import ../physics/geometry { Vector, vector }
import ../physics/motion { Motion }
import ../rules/beads { Bead, Limb, bead_count }
import ../rules/length { mm }
import ../rules/puppet { Puppet }
import ./camera { Camera, rounded, squash }
import ./carving { Paint, Part, carve }
import ./lathe { Sketch }
import ../physics/anatomy

const hole_radius = 0.95
const least_visible_gap = mm / 10

pub data Wood { paint: Paint, outline: Text, rim: Text, hole: Text }

pub fn Wood.new(part: Part, camera: Camera) -> Wood {
  sketch = Sketch(part.turning, camera)
  hole = if part.turning.profile is :bead(_) { sketch.end_circle(hole_radius) } else { "" }
  Wood { paint: part.paint, outline: sketch.outline(), rim: sketch.rim(), hole }
}

pub type Stuff = wood(Wood) | thread(string: Limb, path: Text)

pub data Layer { key id: Int, nearness: F64, stuff: Stuff, is_behind_base: Bool }

// Returns the furthest layer first.
pub fn layers(dog: Motion, camera: Camera) -> List<Layer> {
  // Each bead is in the picture, and whatever bears its number is drawn from that bead's part.
  claim every bead in 0..bead_count {
    any layer in result { layer.id == bead }
  }

  claim every layer in result {
    if 0 <= layer.id < bead_count { layer.stuff == :wood(Wood(carve(dog)[layer.id], camera)) }
  }

  var all = threads(dog.puppet, dog.figure, camera)
  for id, part in carve(dog) {
    center = part.turning.center()
    all.push(Layer {
      id,
      nearness: center.dot(camera.toward) + part.prominence,
      stuff: :wood(Wood(part, camera)),
      is_behind_base: is_behind_base(center, camera),
    })
  }

  all.sort_with((a, b) => a.nearness < b.nearness)
  all
}

pub fn silhouette(dog: Motion, camera: Camera) -> Text {
  carve(dog).map(part => Sketch(part.turning, camera).outline()).join("")
}

// The bare string in each open joint. It's painted after the further of its two beads, and before
// the nearer.
fn threads(puppet: Puppet, figure: Figure, camera: Camera) -> List<Layer> {
  claim every layer in result { layer.id < 0 }

  var all = List<Layer>()
  for string in Limb.all {
    for bead in puppet.rig.route(string) {
      if puppet.joints[bead].gap < least_visible_gap { continue }
      (from, to) = (figure.seat(bead).at, figure.beads[bead].at)
      all.push(Layer {
        id: -1 - Int(string) * bead_count - bead,
        nearness: from.mix(to, 0.5).dot(camera.toward),
        stuff: :thread(string, camera.line([from, to])),
        is_behind_base: is_behind_base(from, camera),
      })
    }
  }

  all
}

// A head or a tail can hang over the far edge of the lid.
fn is_behind_base(point: Vector, camera: Camera) -> Bool {
  level = point * vector(1.0, 0.0, 1.0)
  level.length() > anatomy.base_radius and level.dot(camera.toward) < 0.0
}

// A click, as a comic would draw it: short rays on both sides of the joint.
pub fn click_marks(figure: Figure, bead: Bead, camera: Camera) -> Text {
  joint = figure.beads[bead].at
  along = (figure.crown(bead) - joint).normalize_or_zero()
  across = along.cross(camera.toward).normalize_or_zero()
  reach = anatomy.build(bead).radius
  var path = ""
  for side in [across, -across] {
    for spread in [-0.22, 0.22] {
      ray = side + along * spread
      path.add(camera.line([joint + ray * reach, joint + ray * (reach + 2.5)]))
    }
  }

  path
}

// The dog's shadow at the level of the lid, from a lamp overhead.
pub fn shadow(figure: Figure, camera: Camera) -> Text {
  var path = ""
  for ball in contacts.bumpers(figure) {
    at = camera.project(ball.center * vector(1.0, 0.0, 1.0))
    radius = ball.radius.ceil()
    arc = "a{radius} {(radius * squash).ceil()} 0 0 0"
    path.add(
      "M{rounded(at.x - radius)} {rounded(at.y)}{arc} {2.0 * radius} 0{arc} {-2.0 * radius} 0"
    )
  }

  path
}
