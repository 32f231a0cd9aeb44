// The ways that the dog can move, and what a little of each does to its parts. Each way is one of
// the solver's unknowns. A joint has three: it rocks along its seat's x, rocks along its z, and
// opens. The body has six: it slides along each axis, and spins about each.
import ../rules/beads { Bead, Limb, bead_count, limb_of }
import ../rules/length { from_mm, to_mm }
import ../rules/puppet { Joint, Joints, Puppet }
import ./anatomy { build, rim }
import ./figure { Figure, halfway_axis }
import ./geometry { Frame, Vector, axes, forward, rightward, up, vector, zero }
import ./matrix { Term }

pub const unknown_count = 3 * bead_count + 6

// The body's unknowns go after the legs', which keeps the solver's matrix thin.
const body_first = 3 * Limb.neck.first

pub type Link = body | bead(Bead)

pub fn frame_of(figure: Figure, link: Link) -> Frame {
  if link is :bead(bead) { figure.beads[bead] } else { figure.body }
}

pub fn rock_x(bead: Bead) -> Int {
  if bead < Limb.neck.first { 3 * bead } else { 3 * bead + 6 }
}

pub fn rock_z(bead: Bead) -> Int { rock_x(bead) + 1 }
pub fn opening(bead: Bead) -> Int { rock_x(bead) + 2 }

// How far a bead is rocking and which way, in its seat's frame.
pub fn rocking(puppet: Puppet, bead: Bead) -> Vector {
  halfway_axis(puppet.joints[bead], rim(puppet.rig, bead)) * vector(2.0, 0.0, 2.0)
}

// One unit of an unknown spins whatever it carries about `pivot`, and slides it.
data Freedom { pivot: Vector, spin: Vector, slide: Vector }

pub type Linkage { freedoms: List<Freedom> }

pub fn Linkage.new(puppet: Puppet, figure: Figure) -> Linkage {
  var freedoms = List<Freedom>()
  for bead in 0..bead_count {
    if freedoms.size == body_first {
      for axis in axes {
        freedoms.push(Freedom { pivot: figure.body.at, spin: zero, slide: axis })
      }

      for axis in axes {
        freedoms.push(Freedom { pivot: figure.body.at, spin: axis, slide: zero })
      }
    }

    (turn, pivot) = (figure.seat(bead).turn, figure.beads[bead].at)
    halfway = halfway_axis(puppet.joints[bead], rim(puppet.rig, bead))
    gap = to_mm(puppet.joints[bead].gap)
    for way in [forward, rightward] {
      // This is how the halfway axis moves, and the bead turns twice as fast.
      swing = (way - up * (halfway.dot(way) / halfway.y)) / 2.0
      spin = turn.rotate(halfway.cross(swing) * 2.0)
      freedoms.push(Freedom { pivot, spin, slide: turn.rotate(swing * gap) })
    }

    freedoms.push(Freedom { pivot, spin: zero, slide: turn.rotate(halfway) })
  }

  Linkage { freedoms }
}

// How far a point on a link moves in a direction.
pub fn Linkage.travel(self, link: Link, point: Vector, direction: Vector) -> List<Term> {
  @terms(link, it => (it.slide + it.spin.cross(point - it.pivot)).dot(direction))
}

// How far a link turns about an axis.
pub fn Linkage.turning(self, link: Link, axis: Vector) -> List<Term> {
  @terms(link, it => it.spin.dot(axis))
}

// A bead is carried by the joints before it in its limb, and by the body unless it's in a leg.
fn Linkage.terms(self, link: Link, effect: fn(Freedom) -> F64) -> List<Term> {
  (from, to) = match link {
    :body => (body_first, body_first)
    :bead(bead) => (rock_x(limb_of(bead).first), opening(bead) + 1)
  }

  var terms = List<Term>()
  if from >= body_first {
    for unknown in body_first..body_first + 6 {
      terms.push(Term { unknown, factor: effect(@freedoms[unknown]) })
    }
  }

  for unknown in from..to {
    terms.push(Term { unknown, factor: effect(@freedoms[unknown]) })
  }

  terms
}

// The joints as they'd be after these changes to the unknowns.
pub fn moved_joints(puppet: Puppet, changes: [F64]) -> Joints {
  var joints = puppet.joints
  for bead in 0..bead_count {
    rock = rocking(puppet, bead) + vector(changes[rock_x(bead)], 0.0, changes[rock_z(bead)])
    gap = from_mm(to_mm(joints[bead].gap) + changes[opening(bead)])
    lift = from_mm(min(rock.length(), build(bead).max_rock) * rim(puppet.rig, bead))
    joints[bead] = Joint { gap, rock: min(lift, gap), heading: rock.z.atan2(rock.x) }
  }

  joints
}

pub fn moved_body(body: Frame, changes: [F64]) -> Frame {
  own = changes[body_first..]
  turn = geometry.rotation(vector(own[3], own[4], own[5])).times(body.turn)
  Frame {
    at: body.at + vector(own[0], own[1], own[2]),
    turn: turn.normalize() else panic("the body's spin isn't a number"),
  }
}
