// The collie's measurements.
import ../rules/beads { Bead, Leg, head, limb_of }
import ../rules/rig { Rig }
import ./geometry { Frame, Vector, aimed, up, vector }

// `max_rock` is how far a bead rocks before its side meets its neighbor's. Like every amount of
// rocking here, it's the gap that opens for each millimeter of rim: 1 at 60°, and 1.41 at 90°.
pub data Build { length: F64, radius: F64, mass: F64, max_rock: F64 }

pub table build(bead: Int) -> Build {
  0..=15  => Build { length: 9.8, radius: 5.6, mass: 1.0, max_rock: 1.3 }
  16      => Build { length: 9.0, radius: 12.5, mass: 1.2, max_rock: 0.5 }
  17      => Build { length: 8.0, radius: 10.8, mass: 1.0, max_rock: 0.5 }
  18      => Build { length: 7.0, radius: 9.0, mass: 0.8, max_rock: 0.5 }
  19      => Build { length: 21.0, radius: 11.5, mass: 2.5, max_rock: 0.3 }
  20      => Build { length: 7.5, radius: 4.4, mass: 0.4, max_rock: 0.9 }
  21..=23 => Build { length: 8.5, radius: 5.6, mass: 0.5, max_rock: 0.7 }
  else    => Build { length: 12.0, radius: 5.2, mass: 0.5, max_rock: 0.7 }
}

pub data Ball { center: Vector, radius: F64 }

// The body is three balls that are glued together.
pub const chest = Ball { center: vector(18.0, 1.0, 0.0), radius: 16.0 }
pub const belly = Ball { center: vector(-1.0, 0.5, 0.0), radius: 14.5 }
pub const rump = Ball { center: vector(-19.0, 0.5, 0.0), radius: 14.0 }

pub const standing_body = aimed(vector(0.0, 52.0, 0.0), up)

// These two are in the body's frame.
pub const neck_seat = seat_on(chest, vector(0.42, 1.0, 0.0))
pub const tail_seat = seat_on(rump, vector(-0.8, 1.0, 0.0))

fn seat_on(ball: Ball, direction: Vector) -> Frame {
  aimed(ball.center + direction.normalize_or_zero() * (ball.radius - 1.0), direction)
}

// The head's middle in its own frame, turned so that the muzzle is level when the dog stands.
pub const face = Frame { at: up * (build(head).length / 2.0), turn: neck_seat.turn.inverse() }

// Which corner of the dog a leg is at, as 1 or -1 along x and along z.
pub fn corner(leg: Leg) -> Vector {
  x = if leg is :left_fore | :right_fore { 1.0 } else { -1.0 }
  z = if leg is :right_fore | :right_hind { 1.0 } else { -1.0 }
  vector(x, 0.0, z)
}

// The top of a paw, which is glued to the lid. The legs lean in a little.
pub fn paw_seat(leg: Leg) -> Frame {
  aimed(corner(leg) * vector(26.0, 0.0, 15.0) + up * 6.0, up - corner(leg) * 0.08)
}

// Where a leg ends, in the body's frame. It's a ball and socket, which swivels without opening.
pub fn hip(leg: Leg) -> Vector {
  length = F64(leg.last - leg.first + 1) * build(leg.first).length
  paw_seat(leg).transform_point(up * length) - standing_body.at
}

// The radius that a bead rocks on, which is the narrower of the two rims that meet at its joint.
pub fn rim(rig: Rig, bead: Bead) -> F64 {
  foot = rig.shapes[bead].foot * build(bead).radius
  if bead == limb_of(bead).first { return foot }
  min(foot, rig.shapes[bead - 1].crown * build(bead - 1).radius)
}

// The base is a drum, which stands on the table.
pub const base_radius = 56.0
pub const base_height = 58.0
