import ../rules/puppet { seated }
import ../rules/rig { Rig }

test "each knot is drawn as far in as the rules say that its peg is" (
  rig: Rig,
  plate: Plate,
  string: Limb,
) {
  height = knot(Puppet(rig, plate, seated), string).y - plate_level
  expect height.is_near(to_mm(plate.travel(rig.peg(string))), 1e-4)
}
