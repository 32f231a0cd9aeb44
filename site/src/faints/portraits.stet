// A still of each faint. Acting them all out would hold up the page, so they're kept in a file,
// which scripts/portraits.sh writes.
import json { Json }
import ../physics/geometry { Frame, vector }
import ../physics/motion { Motion }
import ../rules/length { Length }
import ../rules/plate { Plate }
import ../rules/puppet { Joint, Puppet, seated }
import ./faint { Faint }

// `body` is a place and then a turn, and each joint is its gap, rock and heading.
data Still { body: [F64; 6], joints: List<(Length, Length, F64)> }
Still is Json

const stills: Str = embed "portraits.jsonl"

pub fn portrait(faint: Faint) -> Motion {
  still = json.try_decode<Still>(stills.lines()[Int(faint)]) else panic("a portrait is damaged")
  var joints = copy seated
  for bead, joint in still.joints {
    joints[bead] = Joint { gap: joint.0, rock: joint.1, heading: joint.2 }
  }

  [x, y, z, spin_x, spin_y, spin_z] = still.body
  body = Frame { at: vector(x, y, z), turn: geometry.rotation(vector(spin_x, spin_y, spin_z)) }
  Motion.posed(Puppet(faint.rig(), faint.press(0)?.plate() else Plate {}, joints), body)
}
