// Turns a puppet's joints into places. A bead has no position of its own: it's always put on the
// end of the one before it, so it can't get out of order.
import ../rules/beads { Bead, Leg, bead_count, head, legs, limb_of }
import ../rules/length { to_mm }
import ../rules/puppet { Joint, Puppet }
import ./anatomy { build }
import ./geometry { Frame, Rotation, Vector, up, vector }

part figure_lemmas

// The sine of half of a right angle, rounded down.
const steepest = 0.7

// A bead's frame is at the hole in its foot, and its y axis runs through the bead.
pub data Figure { body: Frame, beads: List<Frame> }

// The threaded order, written out by hand. `seat_of` is checked against this, so this mustn't call
// that code or read the table of limbs.
pub spec fn proper_seat(bead: Bead, body: Frame, frames: [Frame]) -> Frame {
  require bead <= frames.size

  match bead {
    0 => anatomy.paw_seat(:left_fore)
    4 => anatomy.paw_seat(:right_fore)
    8 => anatomy.paw_seat(:left_hind)
    12 => anatomy.paw_seat(:right_hind)
    16 => body.times(anatomy.neck_seat)
    20 => body.times(anatomy.tail_seat)
    else => Frame { turn: frames[bead - 1].turn, at: far_end(frames[bead - 1], bead - 1) }
  }
}

// Where the string comes out of a bead that's in this frame.
pub spec fn far_end(frame: Frame, bead: Bead) -> Vector {
  frame.transform_point(up * build(bead).length)
}

// Every bead is set on its own seat, by its own joint.
pub spec fn is_threaded(figure: Figure, puppet: Puppet) -> Bool {
  figure.beads.size == bead_count and every bead in 0..bead_count {
    identical(
      figure.beads[bead],
      set_on(
        proper_seat(bead, figure.body, figure.beads),
        puppet.joints[bead],
        anatomy.rim(puppet.rig, bead),
      ),
    )
  }
}

pub fn Figure.new(puppet: Puppet, body: Frame) -> Figure {
  claim identical(result.body, body) and is_threaded(result, puppet)

  var frames = List<Frame>()
  for bead in 0..bead_count {
    seat = seat_of(bead, body, frames)
    frames.push(set_on(seat, puppet.joints[bead], anatomy.rim(puppet.rig, bead)))
  }

  Figure { body, beads: frames }
}

// What a bead stands on: the crown of the one before it, or else a paw or the body.
fn seat_of(bead: Bead, body: Frame, frames: [Frame]) -> Frame {
  require bead <= frames.size
  claim identical(result, proper_seat(bead, body, frames))

  limb = limb_of(bead)
  if bead > limb.first { return crown_of(frames[bead - 1], bead - 1) }
  match limb {
    :neck => body.times(anatomy.neck_seat)
    :tail => body.times(anatomy.tail_seat)
    else => anatomy.paw_seat(limb)
  }
}

fn crown_of(frame: Frame, bead: Bead) -> Frame {
  Frame { ..frame, at: frame.transform_point(up * build(bead).length) }
}

// A bead that rocks on its rim lifts its hole along the line halfway between the two beads' axes.
// Any more gap than that slides it further along the same line.
fn set_on(seat: Frame, joint: Joint, rim: F64) -> Frame {
  // A seated bead needs no trigonometry, so a proof can follow it.
  if joint.gap == 0 { return seat }
  halfway = halfway_axis(joint, rim)
  turn = Rotation { parts: [halfway.z, 0.0, -halfway.x, halfway.y] }
  seat.times(Frame { turn, at: halfway * to_mm(joint.gap) })
}

// The direction halfway between a seat's axis and its bead's, in the seat's frame.
pub fn halfway_axis(joint: Joint, rim: F64) -> Vector {
  sine = min(to_mm(joint.rock) / (2.0 * rim), steepest)
  vector(sine * joint.heading.cos(), (1.0 - sine * sine).sqrt(), sine * joint.heading.sin())
}

pub fn Figure.seat(self, bead: Bead) -> Frame { seat_of(bead, @body, @beads) }

pub fn Figure.crown(self, bead: Bead) -> Vector { crown_of(@beads[bead], bead).at }

pub fn Figure.center(self, bead: Bead) -> Vector {
  @beads[bead].transform_point(up * (build(bead).length / 2.0))
}

pub fn Figure.face(self) -> Frame { @beads[head].times(anatomy.face) }

pub fn Figure.hip(self, leg: Leg) -> Vector { @body.transform_point(anatomy.hip(leg)) }

// The furthest that any leg is from its socket. This is the solver's error, and would ideally be 0.
pub fn Figure.hip_strain(self) -> F64 {
  require @beads.size == bead_count
  claim if result <= 1.0 { are_hips_joined(self) }

  var worst = 0.0
  for i, leg in legs {
    invariant if worst <= 1.0 {
      every done in legs[..i] { is_hip_joined(self, done) }
    }

    worst = max(worst, (@crown(leg.last) - @hip(leg)).length())
  }

  worst
}

// Whether the top of each leg is within 1 mm of the middle of its socket.
pub spec fn are_hips_joined(figure: Figure) -> Bool {
  every leg: Leg { is_hip_joined(figure, leg) }
}

spec fn is_hip_joined(figure: Figure, leg: Leg) -> Bool {
  socket = figure.body.transform_point(anatomy.hip(leg))
  leg.last < figure.beads.size
    and (far_end(figure.beads[leg.last], leg.last) - socket).length() <= 1.0
}

// Whatever its beads, a dog that's stood right up has its legs in their sockets.
pub proof fn standing_joins_the_hips(figure: Figure, puppet: Puppet) {
  require is_threaded(figure, puppet) and identical(figure.body, anatomy.standing_body)
  require every bead in 0..bead_count { puppet.joints[bead].gap == 0 }
  claim are_hips_joined(figure)

  prove every leg: Leg { is_hip_joined(figure, leg) } by {
    a_seated_leg_is_straight(figure, puppet, leg)
    a_straight_leg_reaches_its_hip(leg)
  }
}
