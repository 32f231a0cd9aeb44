import ../rules/beads { legs }
import ../rules/length { from_mm, mm }
import ../rules/plate { Plate }
import ../rules/puppet { seated }
import ../rules/rig { Rig, classic }
import ./anatomy { standing_body }

test "whatever its beads, a standing dog's legs reach its hips" (rig: Rig) {
  figure = Figure(Puppet(rig, Plate {}, seated), standing_body)
  for leg in legs {
    expect (figure.crown(leg.last) - figure.hip(leg)).length() < 1e-9
  }
}

test "a rocking bead keeps its rim on its seat, and opens by just its gap" {
  rim = anatomy.rim(classic, 1)
  var wishes = seated
  wishes[1] = Joint { gap: from_mm(rim), rock: from_mm(rim) }
  figure = Figure(Puppet(classic, Plate { depth: 9 * mm }, wishes), standing_body)
  (seat, bead) = (figure.seat(1), figure.beads[1])
  edge = vector(rim, 0.0, 0.0)

  expect (bead.transform_point(edge) - seat.transform_point(edge)).length() < 1e-5
  expect (bead.at - seat.at).length().is_near(rim, 1e-5)

  // The two holes and the point of contact make an equilateral triangle, so the angle is 60°.
  expect bead.turn.rotate(up).dot(seat.turn.rotate(up)).is_near(0.5, 1e-5)
}
