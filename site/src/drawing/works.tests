import ../rules/length { mm }
import ../rules/puppet { Joint, seated }
import ../rules/rig { Rig, classic }
import ./paths { points }

test "each knot is drawn as far in as the rules say that its peg is" (
  rig: Rig,
  plate: Plate,
  string: Limb,
) {
  height = knot(Puppet(rig, plate, seated), string).y - plate_level
  expect height.is_near(to_mm(plate.travel(rig.peg(string))), 1e-4)
}

test "a string in the base runs from its own peg to the paw of the leg that it climbs" {
  var rig = classic
  rig.tie(:tail, :left)
  rig.reroute(:tail, :right_fore)

  // From straight ahead, the dog's left is on our right.
  drawn = points(lower_string(Puppet(rig, Plate {}, seated), :tail, Camera(pi / 2.0)))
  expect drawn.first()?.x == 33.0 and drawn.last()?.x == -15.0
}

fn is_drawn_straight(puppet: Puppet, string: Limb) -> Bool {
  drawn = points(lower_string(puppet, string, Camera(0.0)))
  along = (drawn[drawn.size - 1] - drawn[0]).normalize_or_zero()
  drawn.all(point => (point - drawn[0]).cross(along).length() < 0.02)
}

test "a string in the base only hangs in waves while it has slack to spare" {
  var wishes = seated
  wishes[20] = Joint { gap: 2 * mm }
  taut = Puppet(classic, Plate {}, wishes)
  expect Limb.all.all(string => is_drawn_straight(taut, string))

  loose = Puppet(classic, Plate { depth: 2 * mm }, wishes)
  expect Limb.all.filter(string => is_drawn_straight(loose, string)) == [:tail]
}
