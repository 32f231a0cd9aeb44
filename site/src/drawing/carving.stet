// The wooden parts that make a figure look like a collie.
import ../physics/anatomy { Ball, build }
import ../physics/figure { Figure }
import ../physics/geometry { Frame, Vector, vector }
import ../rules/beads { Leg, bead_count, head, legs }
import ../rules/rig { Rig }
import ./lathe { Profile, Turning }

pub type Paint = sable | cream | umber | black | pink

// `prominence` draws a part as if it were that much nearer, for one that's set into another.
pub data Part { turning: Turning, paint: Paint, prominence: F64 = 0.0 }

// A collie has white socks, which are longer in front, a white ruff and a white tip to its tail.
pub table paint_of(bead: Int) -> Paint {
  0..=2 or 4..=6 or 8 or 12 or 16..=18 or 24 => :cream
  23                                         => :umber
  else                                       => :sable
}

// The beads come first, so that a bead's number is also its part's.
pub fn carve(figure: Figure, rig: Rig) -> List<Part> {
  face = figure.beads[head].times(anatomy.face)
  var parts = List.filled_by(bead_count, bead => {
    if bead == head { return skull(face) }
    turning = Turning {
      foot: figure.beads[bead].at,
      crown: figure.crown(bead),
      radius: build(bead).radius,
      profile: :bead(rig.shapes[bead]),
    }

    Part { turning, paint: paint_of(bead) }
  })

  parts.push(ball(figure.body, anatomy.chest, :cream))
  parts.push(ball(figure.body, anatomy.belly, :sable))
  parts.push(ball(figure.body, anatomy.rump, :sable))
  for leg in legs {
    parts.push(paw(leg))
    parts.push(haunch(figure.body, leg))
  }

  parts + snout(face) + eye_and_ear(face, -1.0) + eye_and_ear(face, 1.0)
}

fn turned(frame: Frame, foot: Vector, crown: Vector, radius: F64, profile: Profile) -> Turning {
  Turning {
    foot: frame.transform_point(foot),
    crown: frame.transform_point(crown),
    radius,
    profile,
  }
}

fn ball(frame: Frame, shape: Ball, paint: Paint) -> Part {
  Part { turning: Turning.ball(frame.transform_point(shape.center), shape.radius), paint }
}

fn paw(leg: Leg) -> Part {
  ankle = anatomy.paw_seat(leg).at
  (heel, toe) = (ankle + vector(-6.0, -2.4, 0.0), ankle + vector(10.0, -2.8, 0.0))
  Part {
    turning: Turning { foot: heel, crown: toe, radius: 4.6, profile: :ball },
    paint: :cream,
    prominence: -2.0,
  }
}

fn haunch(body: Frame, leg: Leg) -> Part {
  radius = if anatomy.corner(leg).x > 0.0 { 7.5 } else { 9.0 }
  ball(body, Ball { center: anatomy.hip(leg) + geometry.up * (radius - 4.0), radius }, :sable)
}

fn skull(face: Frame) -> Part {
  Part {
    turning: turned(face, vector(-12.0, 0.5, 0.0), vector(15.0, -0.5, 0.0), 11.5, :ball),
    paint: :sable,
  }
}

fn snout(face: Frame) -> List<Part> {
  muzzle = turned(face, vector(8.0, -2.2, 0.0), vector(32.0, -5.5, 0.0), 7.2, :taper)
  blaze = turned(face, vector(16.0, 1.6, 0.0), vector(4.0, 11.6, 0.0), 2.3, :ball)
  tongue = turned(face, vector(21.0, -8.0, 1.0), vector(24.0, -16.0, 2.0), 2.6, :ball)
  [
    Part { turning: muzzle, paint: :cream, prominence: 4.0 },
    Part { turning: blaze, paint: :cream, prominence: 1.0 },
    Part { turning: tongue, paint: :pink, prominence: -4.0 },
    Part {
      ..ball(face, Ball { center: vector(31.5, -3.8, 0.0), radius: 3.1 }, :black),
      prominence: 6.0,
    },
  ]
}

// `side` is -1 for the left, and 1 for the right.
fn eye_and_ear(face: Frame, side: F64) -> List<Part> {
  fold = vector(-3.5, 20.0, 9.0 * side)
  ear = turned(face, vector(-3.5, 6.0, 6.0 * side), fold, 5.0, :taper)
  tip = turned(face, fold - vector(2.0, -0.5, 0.0), fold + vector(7.0, -3.5, side), 3.0, :taper)
  [
    ball(face, Ball { center: vector(8.0, 4.0, 8.4 * side), radius: 1.9 }, :black),
    Part { turning: ear, paint: :umber },
    Part { turning: tip, paint: :umber },
  ]
}
