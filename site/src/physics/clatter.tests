import ../rules/beads { limb_of }
import ../rules/plate { Plate, Press }
import ../rules/rig { classic }
import ./anatomy

fn hear(edit dog: Motion, edit clatter: Clatter, plate: Plate) -> List<Noise> {
  var noises = List<Noise>()
  for _ in 0..120 {
    dog.step(plate)
    noises += clatter.listen(dog)
  }

  noises
}

test "a bow lands with a knock, and only the beads that it opened click home" {
  var dog = Motion(classic), clatter = Clatter()
  expect hear(edit dog, edit clatter, Plate {}).is_empty()
  expect hear(edit dog, edit clatter, Press.on(:front).plate()).has(:landed(anatomy.chest.radius))

  bowed = dog.puppet.joints
  clicks = hear(edit dog, edit clatter, Plate {})
  for bead in 0..bead_count {
    if bowed[bead].gap > mm { expect clicks.has(:seated(bead)) }
    if limb_of(bead) is :left_hind | :right_hind | :tail { expect not clicks.has(:seated(bead)) }
  }

  expect clicks.size >= 10
  expect hear(edit dog, edit clatter, Plate {}).is_empty()
}
