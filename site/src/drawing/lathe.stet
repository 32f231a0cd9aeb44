// Every wooden part is turned on a lathe, so it's a stack of rings round an axis. This draws one
// from any side.
import math { pi, tau }
import ../physics/geometry { Vector }
import ../rules/beads { Shape }
import ./camera { Camera, add_point }

const ring_count = 21
const outline_points = 32

// `height` is a share of the part's length, and `width` is a share of its radius.
data Ring { height: F64, width: F64 }

pub type Profile = bead(Shape) | ball | taper

const bead_rings = Shape.all.map(shape => rings_of(:bead(shape)))
const ball_rings = rings_of(:ball)
const taper_rings = rings_of(:taper)

const compass = List.filled_by(outline_points, i => {
  angle = tau * (F64(i) + 0.5) / F64(outline_points)
  (angle.cos(), angle.sin())
})

// The rings crowd toward the ends, where a profile curves most.
fn rings_of(profile: Profile) -> List<Ring> {
  List.filled_by(ring_count, i => {
    along = -(pi * F64(i) / F64(ring_count - 1)).cos()
    Ring { height: (along + 1.0) / 2.0, width: width_at(profile, along) }
  })
}

// `along` goes from -1 at the foot to 1 at the crown.
fn width_at(profile: Profile, along: F64) -> F64 {
  match profile {
    :ball => (1.0 - along * along).sqrt()
    :taper => (1.0 - along.powi(6)).sqrt() * (0.82 - 0.3 * along)
    :bead(shape) => match shape {
      :diamond => 1.0 - (1.0 - shape.foot) * along.abs().pow(1.15)
      :round => (1.0 - (1.0 - shape.foot * shape.foot) * along * along).sqrt()
      :barrel => 0.86 - (0.86 - shape.foot) * along * along
      :cone =>
        shape.foot + (shape.crown - shape.foot) * (along + 1.0) / 2.0 + 0.14 * (1.0 - along.powi(8))
      :drum => shape.foot + 0.06 * (1.0 - along.powi(24))
    }
  }
}

pub data Turning { foot: Vector, crown: Vector, radius: F64, profile: Profile }

pub fn Turning.ball(center: Vector, radius: F64) -> Turning {
  Turning {
    foot: center - geometry.up * radius,
    crown: center + geometry.up * radius,
    radius,
    profile: :ball,
  }
}

pub fn Turning.center(self) -> Vector { (@foot + @crown) / 2.0 }

// A turning as it lies on the paper.
pub type Sketch {
  profile: Profile,
  radius: F64,
  foot: Vector,
  // The axis's direction and length on the paper.
  dx: F64,
  dy: F64,
  length: F64,
  // This is 1 if the crown faces the viewer, -1 if the foot does, and 0 from the side.
  facing: F64,
}

pub fn Sketch.new(turning: Turning, camera: Camera) -> Sketch {
  axis = camera.project(turning.crown - turning.foot)
  length = (axis.x * axis.x + axis.y * axis.y).sqrt()
  (dx, dy) = if length < 1e-6 { (1.0, 0.0) } else { (axis.x / length, axis.y / length) }
  Sketch {
    profile: turning.profile,
    radius: turning.radius,
    foot: camera.project(turning.foot),
    dx,
    dy,
    length,
    facing: axis.z / axis.length(),
  }
}

pub fn Sketch.outline(self) -> Text {
  var path = ""
  @trace((along, across) => @add(edit path, along, across))
  path + "Z"
}

// Whether a point on the paper is inside the outline.
pub fn Sketch.covers(self, x: F64, y: F64) -> Bool {
  (right, down) = (x - @foot.x, y - @foot.y)
  (point_along, point_across) = (right * @dx + down * @dy, down * @dx - right * @dy)
  var corners = List<(F64, F64)>()
  @trace((along, across) => corners.push((along - point_along, across - point_across)))

  // From inside, a ray along the axis crosses the outline an odd number of times.
  var is_inside = false
  for i, from in corners {
    to = corners[(i + 1) % corners.size]
    if (from.1 > 0.0) == (to.1 > 0.0) { continue }
    if from.0 + (to.0 - from.0) * from.1 / (from.1 - to.1) > 0.0 { is_inside = not is_inside }
  }

  is_inside
}

// Visits the outline's corners in order, as distances along the axis and across it.
fn Sketch.trace(self, visit: fn(F64, F64)) {
  match @profile {
    :bead(shape) => @wrap(bead_rings[Int(shape)], visit)
    :ball => @wrap(ball_rings, visit)
    :taper => @wrap(taper_rings, visit)
  }
}

// A circle on whichever end faces the viewer, such as a rim or a hole.
pub fn Sketch.end_circle(self, radius: F64) -> Text {
  along = if @facing > 0.0 { @length } else { 0.0 }
  var path = ""
  for i in 0..outline_points by 2 {
    (cosine, sine) = compass[i]
    @add(edit path, along + radius * @facing * cosine, radius * sine)
  }

  path + "Z"
}

// The rim that faces the viewer. It's empty for a part that isn't a bead.
pub fn Sketch.rim(self) -> Text {
  :bead(shape) = @profile else return ""
  @end_circle(@radius * (if @facing > 0.0 { shape.crown } else { shape.foot }))
}

// Each ring is an ellipse on the paper. In each direction, the outline passes through the point
// that's furthest out on any of them.
fn Sketch.wrap(self, rings: [Ring], visit: fn(F64, F64)) {
  flatness = @facing * @facing
  for direction in compass {
    (cosine, sine) = direction
    bulge = (flatness * cosine * cosine + sine * sine).sqrt()
    ring = furthest(rings, @length * cosine, @radius * bulge)
    scale = @radius * ring.width / bulge
    visit(@length * ring.height + scale * flatness * cosine, scale * sine)
  }
}

fn furthest(rings: [Ring], by_height: F64, by_width: F64) -> Ring {
  var best = 0, best_reach = F64.min_value()
  for i, ring in rings {
    reach = ring.height * by_height + ring.width * by_width
    if reach > best_reach {
      best = i
      best_reach = reach
    }
  }

  rings[best]
}

fn Sketch.add(self, edit path: Text, along: F64, across: F64) {
  add_point(edit path, @foot.x + along * @dx - across * @dy, @foot.y + along * @dy + across * @dx)
}
