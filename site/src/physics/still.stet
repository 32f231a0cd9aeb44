// A pose that's been written down, so that it can be drawn without being acted out again.
import json { Json }
import ../rules/length { Length }
import ../rules/plate { Plate }
import ../rules/puppet { Joint, Puppet, seated }
import ../rules/rig { Rig }
import ./geometry { Frame, vector }
import ./motion { Motion }

// `body` is a place and then a turn, and each joint is its gap, rock and heading.
pub data Still { body: [F64; 6], joints: List<(Length, Length, F64)> }
Still is Json

pub fn Still.new(dog: Motion) -> Still {
  (at, spin) = (dog.figure.body.at, dog.figure.body.turn.to_rotation_vector())
  var body = [at.x, at.y, at.z, spin.x, spin.y, spin.z]
  for edit number in body { number = number.round_to(3) }

  Still { body, joints: dog.puppet.joints.map(it => (it.gap, it.rock, it.heading.round_to(3))) }
}

pub fn Still.pose(self, rig: Rig, plate: Plate) -> Motion {
  var joints = copy seated
  for bead, joint in @joints {
    joints[bead] = Joint { gap: joint.0, rock: joint.1, heading: joint.2 }
  }

  [x, y, z, spin_x, spin_y, spin_z] = @body
  body = Frame { at: vector(x, y, z), turn: geometry.rotation(vector(spin_x, spin_y, spin_z)) }
  Motion.posed(Puppet(rig, plate, joints), body)
}
