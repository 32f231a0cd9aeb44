import ../rules/length { mm }
import ../rules/plate { Plate }
import ../rules/puppet { seated }
import ../rules/rig { classic }

test "a nudge to any unknown moves every bead as the linkage predicts" {
  plate = Plate { depth: 20 * mm }
  var bent = seated
  for bead in 0..bead_count {
    bent[bead] = Joint { gap: 2 * mm, rock: mm / 2, heading: F64(bead) }
  }

  puppet = Puppet(classic, plate, bent)
  before = Figure(puppet, geometry.aimed(up * 40.0, vector(0.3, 1.0, -0.5)))
  linkage = Linkage(puppet, before)

  for unknown in 0..unknown_count {
    changes = List.filled_by(unknown_count, i => if i == unknown { 0.001 } else { 0.0 })
    after = Figure(
      Puppet(classic, plate, moved_joints(puppet, changes)),
      moved_body(before.body, changes),
    )
    for bead in 0..bead_count {
      for axis in axes {
        terms = linkage.travel(:bead(bead), before.crown(bead), axis)
        predicted = terms.sum(term => term.factor * changes[term.unknown])
        expect (after.crown(bead) - before.crown(bead)).dot(axis).is_near(predicted, 1e-4)
      }
    }
  }
}
