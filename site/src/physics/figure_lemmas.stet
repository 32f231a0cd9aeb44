// The steps that the proofs in figure.stet need.
part of figure

spec fn past(frame: Frame, bead: Bead) -> Frame {
  Frame { turn: frame.turn, at: far_end(frame, bead) }
}

// Where a leg ends if none of its four joints is open.
spec fn straight_top(leg: Leg) -> Vector {
  knee = past(past(anatomy.paw_seat(leg), leg.first), leg.first + 1)
  far_end(past(knee, leg.first + 2), leg.last)
}

proof fn a_seated_leg_is_straight(figure: Figure, puppet: Puppet, leg: Leg) {
  require is_threaded(figure, puppet)
  require every bead in 0..bead_count { puppet.joints[bead].gap == 0 }
  claim identical(far_end(figure.beads[leg.last], leg.last), straight_top(leg))

  prove identical(figure.beads[leg.first], anatomy.paw_seat(leg))
  prove every bead in leg.first..leg.last {
    identical(figure.beads[bead + 1], past(figure.beads[bead], bead))
  }
}

proof fn a_straight_leg_reaches_its_hip(leg: Leg) {
  spec socket = anatomy.standing_body.transform_point(anatomy.hip(leg))
  claim (straight_top(leg) - socket).length() <= 1.0

  prove (straight_top(leg) - socket).length() <= 1.0 by { cases leg }
}
