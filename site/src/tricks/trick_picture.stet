// The picture on a trick's tile. It's saved as a pose, and drawn with the trick's dog.
import json { Json }
import ../drawing/camera { Camera, first_turn }
import ../drawing/picture { Layer }
import ../physics/motion { Motion }
import ../physics/still { Still }
import ../rules/plate { Plate }
import ../rules/rig { Rig }

pub data Picture { plate: Plate, still: Still }
Picture is Json { is_saved = true }

pub fn Picture.new(dog: Motion) -> Picture {
  Picture { plate: dog.puppet.plate, still: Still(dog) }
}

// Until a trick has its picture, its dog is drawn standing.
pub fn layers(rig: Rig, found: Picture?) -> List<Layer> {
  dog = if found is some(it) { it.still.pose(rig, it.plate) } else { Motion(rig) }
  picture.layers(dog, Camera(first_turn))
}
