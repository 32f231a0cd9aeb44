// Notices the moments that make a noise.
import ../rules/beads { Bead, bead_count }
import ../rules/length { mm }
import ./contacts { bumpers, from_base }
import ./motion { Motion }

pub type Noise = seated(Bead) | landed(radius: F64)

// A thing has to get well clear before it can sound again, so that a tremble is silent.
pub type Clatter { open: Set<Int>, airborne: Set<Int> }

pub fn Clatter.new() -> Clatter { Clatter { open: Set(), airborne: Set() } }

// Returns the noises since the last call.
pub fn Clatter.listen(edit self, dog: Motion) -> List<Noise> {
  var noises = List<Noise>()
  for bead in 0..bead_count {
    gap = dog.puppet.joints[bead].gap
    if gap > mm / 3 { @open.add(bead) }
    if gap < mm / 50 and @open.swap_remove(bead) { noises.push(:seated(bead)) }
  }

  for i, bumper in bumpers(dog.figure) {
    clearance = from_base(bumper.center).0 - bumper.radius
    if clearance > 3.0 { @airborne.add(i) }
    if clearance < 0.2 and @airborne.swap_remove(i) { noises.push(:landed(bumper.radius)) }
  }

  noises
}
