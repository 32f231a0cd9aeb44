import ./length { mm }
import ./plate { Press }
import ./rig { classic }

const wide_open: Joints = [Joint { gap: 3 * mm, rock: 2 * mm }; bead_count]

fn gaps(puppet: Puppet, limb: Limb) -> List<Int> {
  puppet.joints[limb.first..=limb.last].map(joint => joint.gap / mm)
}

test "nothing opens while the plate is at rest" {
  expect Puppet(classic, Plate {}, wide_open).joints == seated
}

test "the neck only gets what its leg leaves of their string's slack" {
  puppet = Puppet(classic, Plate { depth: 16 * mm }, wide_open)
  expect gaps(puppet, :left_fore) == [3, 3, 3, 3]
  expect gaps(puppet, :neck) == [3, 1, 0, 0]
  expect puppet.joints[17].rock == 1 * mm
  expect puppet.taken(:neck) == 16 * mm and puppet.taken(:left_fore) == 12 * mm
}

test "a leg with two strings in it is held by the tighter one" {
  var rig = classic
  rig.reroute(:tail, :right_fore)
  puppet = Puppet(rig, Press.on(:front).plate(), wide_open)
  expect gaps(puppet, :left_fore) == [3, 3, 3, 3]
  expect gaps(puppet, :right_fore) == [0, 0, 0, 0]
}
