// The wooden parts that make a figure look like a collie.
import ../physics/anatomy { Ball, build }
import ../physics/figure { far_end }
import ../physics/geometry { Frame, vector }
import ../physics/linkage { Link }
import ../physics/motion { Motion }
import ../rules/beads { Bead, Leg, bead_count, head, legs }
import ./face
import ./lathe { Turning }

pub type Paint = sable | cream | umber | black | pink

// `prominence` draws a part as if it were that much nearer, for one that's set into another.
// `link` is what is pushed when the part is poked.
pub data Part { turning: Turning, paint: Paint, prominence: F64 = 0.0, link: Link = :body }

// The same part, carried along by a frame.
pub fn Part.on(self, frame: Frame) -> Part {
  (foot, crown) = (frame.transform_point(@turning.foot), frame.transform_point(@turning.crown))
  Part { ..self, turning: Turning { ..@turning, foot, crown } }
}

// A collie has white socks, which are longer in front, a white ruff and a white tip to its tail.
pub table paint_of(bead: Int) -> Paint {
  0..=2 or 4..=6 or 8 or 12 or 16..=18 or 24 => :cream
  23                                         => :umber
  else                                       => :sable
}

// Whether a part has this bead's shape, and runs between this bead's two holes.
pub spec fn is_in_its_place(part: Part, dog: Motion, bead: Bead) -> Bool {
  frame = dog.figure.beads[bead]
  if bead == head {
    return identical(part, face.skull(frame.times(anatomy.face)))
  }

  identical(part.turning.foot, frame.at)
    and identical(part.turning.crown, far_end(frame, bead))
    and part.turning.profile == :bead(dog.puppet.rig.shapes[bead])
}

// The beads come first, so that a bead's number is also its part's.
pub fn carve(dog: Motion) -> List<Part> {
  claim result.size >= bead_count
  claim every bead in 0..bead_count { is_in_its_place(result[bead], dog, bead) }

  figure = dog.figure
  var parts = List.filled_by(bead_count, bead => {
    if bead == head { return face.skull(figure.face()) }
    turning = Turning {
      foot: figure.beads[bead].at,
      crown: figure.crown(bead),
      radius: build(bead).radius,
      profile: :bead(dog.puppet.rig.shapes[bead]),
    }

    Part { turning, paint: paint_of(bead), link: :bead(bead) }
  })

  parts.push(ball(figure.body, anatomy.chest, :cream))
  parts.push(ball(figure.body, anatomy.belly, :sable))
  parts.push(ball(figure.body, anatomy.rump, :sable))
  for leg in legs {
    parts.push(paw(leg))
    parts.push(haunch(figure.body, leg))
  }

  parts + face.features(dog)
}

fn ball(frame: Frame, shape: Ball, paint: Paint) -> Part {
  Part { turning: Turning.ball(frame.transform_point(shape.center), shape.radius), paint }
}

fn paw(leg: Leg) -> Part {
  ankle = anatomy.paw_seat(leg).at
  (heel, toe) = (ankle + vector(-6.0, -2.4, 0.0), ankle + vector(10.0, -2.8, 0.0))
  Part {
    turning: Turning { foot: heel, crown: toe, radius: 4.6, profile: :ball },
    paint: :cream,
    prominence: -2.0,
    // A paw is glued down, so it passes a poke on to the bead that stands on it.
    link: :bead(leg.first),
  }
}

fn haunch(body: Frame, leg: Leg) -> Part {
  radius = if anatomy.corner(leg).x > 0.0 { 7.5 } else { 9.0 }
  ball(body, Ball { center: anatomy.hip(leg) + geometry.up * (radius - 4.0), radius }, :sable)
}
