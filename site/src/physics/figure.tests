import ../rules/beads { legs }
import ../rules/length { from_mm, mm }
import ../rules/plate { Percent, Plate }
import ../rules/puppet { seated }
import ../rules/rig { Rig, classic }
import ./anatomy { standing_body }

test "whatever its beads, a standing dog's legs reach its hips" (rig: Rig) {
  figure = Figure(Puppet(rig, Plate {}, seated), standing_body)
  for leg in legs {
    expect (figure.crown(leg.last) - figure.hip(leg)).length() < 1e-9
  }
}

test "a rocking bead keeps its rim on its seat, and opens by just its gap" {
  rim = anatomy.rim(classic, 1)
  var wishes = seated
  wishes[1] = Joint { gap: from_mm(rim), rock: from_mm(rim) }
  figure = Figure(Puppet(classic, Plate { depth: 9 * mm }, wishes), standing_body)
  (seat, bead) = (figure.seat(1), figure.beads[1])
  edge = vector(rim, 0.0, 0.0)

  expect (bead.transform_point(edge) - seat.transform_point(edge)).length() < 1e-5
  expect (bead.at - seat.at).length().is_near(rim, 1e-5)

  // The two holes and the point of contact make an equilateral triangle, so the angle is 60°.
  expect bead.turn.rotate(up).dot(seat.turn.rotate(up)).is_near(0.5, 1e-5)
}

// `gap` is in hundredths of a millimeter, and `rock` is the share of it that comes from rocking.
data Bend { gap: u8, rock: Percent, heading: u8 }

test "in any pose, each bead is just its own gap from its seat, and its rim isn't sunk into it" (
  rig: Rig,
  bends: [Bend; bead_count],
  lean: i8,
) {
  var wishes = seated
  for bead, bend in bends {
    gap = Int(bend.gap) * mm / 100
    wishes[bead] = Joint { gap, rock: gap * bend.rock / 100, heading: F64(bend.heading) }
  }

  puppet = Puppet(rig, Plate { depth: 20 * mm }, wishes)
  figure = Figure(puppet, geometry.aimed(up * 30.0, vector(F64(lean), 20.0, 10.0)))
  for bead, joint in puppet.joints {
    (seat, frame) = (figure.seat(bead), figure.beads[bead])
    expect (frame.at - seat.at).length().is_near(to_mm(joint.gap), 1e-9)
    expect (figure.crown(bead) - frame.at).length().is_near(build(bead).length, 1e-9)
    for angle in 0..12 {
      edge = vector(F64(angle).cos(), 0.0, F64(angle).sin()) * anatomy.rim(rig, bead)
      expect seat.inverse().transform_point(frame.transform_point(edge)).y > -1e-9
    }
  }
}

test "a bead rocks on the narrower of the two rims that meet" {
  var rig = classic
  rig.swap(0, :drum)
  rig.swap(1, :cone)
  rig.swap(2, :drum)
  rig.swap(3, :diamond)
  rims = List.filled_by(5, bead => anatomy.rim(rig, bead).round_to(3))
  expect rims == [5.04, 4.48, 2.016, 1.12, 3.08]
}
