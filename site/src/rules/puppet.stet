// The rule that ties the joints to the plate. The physics may ask for any pose that it likes, but
// it has to go through `Puppet.new`, which only grants what the strings allow.
import ./beads { Bead, Limb, bead_count }
import ./length { Length }
import ./plate { Plate }
import ./rig { Rig }

part puppet_lemmas

// The joint between a bead and its seat, which is whatever comes before it on the string.
pub data Joint {
  // How far the joint is open. That's the length of bare string between the two holes.
  gap: Length = 0,
  // The part of the gap that comes from rocking on the rim. If it were more than the gap, the rim
  // would have sunk into its seat.
  rock: Length = 0,
  // The way that the bead is rocking, in radians round its hole.
  heading: F64 = 0.0,
} where rock <= gap

pub type Joints = [Joint; bead_count]

pub const seated: Joints = [Joint {}; bead_count]

// The length of a string that lies bare, in all the joints that it runs through.
spec fn bare(joints: Joints, rig: Rig, string: Limb) -> Int {
  bare_before(bead_count, joints, rig, string)
}

spec fn bare_before(end: Int, joints: Joints, rig: Rig, string: Limb) -> Int {
  require 0 <= end <= bead_count

  range_list(0, end).sum(bead => if rig.holds(string, bead) { joints[bead].gap } else { 0 })
}

pub type Puppet { pub readonly rig: Rig, pub readonly plate: Plate, pub readonly joints: Joints }
  // The joints on a string share its slack, and together they never open further than that.
  claim every string: Limb { bare(@joints, @rig, string) <= @rig.slack(string, @plate) }

// Opens each joint as far as is wished, in threaded order, until one of its strings runs out.
pub fn Puppet.new(rig: Rig, plate: Plate, wishes: Joints) -> Puppet {
  claim result.rig == rig and result.plate == plate
  claim every bead in 0..bead_count { result.joints[bead].gap <= wishes[bead].gap }

  // Nothing is held back if there's slack enough.
  spec fits = every string: Limb { bare(wishes, rig, string) <= rig.slack(string, plate) }
  claim if fits {
    every bead in 0..bead_count { identical(result.joints[bead], wishes[bead]) }
  }

  // Even if there isn't, a joint is only held back by a string of its own that has run out.
  claim every bead in 0..bead_count {
    identical(result.joints[bead], wishes[bead]) or any string: Limb {
      rig.holds(string, bead) and bare(result.joints, rig, string) == rig.slack(string, plate)
    }
  }

  var spare: List<Int> = Limb.all.map(string => rig.slack(string, plate))
  var joints = seated
  for bead, wish in wishes {
    invariant spare.size == 6
    invariant every string: Limb {
      0 <= spare[Int(string)] == rig.slack(string, plate) - bare_before(bead, joints, rig, string)
    }

    invariant every done in 0..bead { joints[done].gap <= wishes[done].gap }
    invariant if fits {
      every done in 0..bead { identical(joints[done], wishes[done]) }
    }

    invariant every done in 0..bead {
      identical(joints[done], wishes[done])
        or any string: Limb { rig.holds(string, done) and spare[Int(string)] == 0 }
    }

    // If the wishes fit, then so do those up to this one, and it's paid in full.
    prove if fits {
      every string: Limb {
        bare_before(bead, joints, rig, string) == bare_before(bead, wishes, rig, string)
      }
    }

    prove every string: Limb {
      bare_before(bead + 1, wishes, rig, string) <= bare(wishes, rig, string)
    }

    gap = pay_out(edit spare, rig, bead, wish.gap)
    spec before = joints
    joints[bead] = Joint { gap, rock: min(wish.rock, gap), heading: wish.heading }
    prove every string: Limb {
      bare_before(bead + 1, joints, rig, string)
        == bare_before(bead, before, rig, string) + (if rig.holds(string, bead) { gap } else { 0 })
    } by {
      one_more_joint(bead, before, joints, rig, string)
    }
  }

  Puppet { rig, plate, joints }
}

// Takes the same length from every string in a bead: what's wanted, or all that the tightest has.
fn pay_out(edit spare: List<Int>, rig: Rig, bead: Bead, wanted: Length) -> Length {
  require spare.size == 6
  proved require every string: Limb { spare[Int(string)] >= 0 }
  claim spare.size == 6 and result <= wanted
  claim every string: Limb {
    0
      <= spare[Int(string)]
      == (old spare)[Int(string)] - (if rig.holds(string, bead) { result } else { 0 })
  }

  claim result == wanted or any string: Limb {
    rig.holds(string, bead) and result == (old spare)[Int(string)] < wanted
  }

  var paid = wanted
  for string in Limb.all {
    if rig.holds(string, bead) { paid = min(paid, spare[Int(string)]) }
  }

  for string in Limb.all {
    if rig.holds(string, bead) { spare[Int(string)] -= paid }
  }

  paid
}

pub fn Puppet.slack(self, string: Limb) -> Length {
  claim result == @plate.slack(@rig.peg(string))

  @rig.slack(string, @plate)
}

// Any two strings on the same peg get the same slack from the same plate, whatever their limbs,
// their routes, their beads or their dogs' poses.
pub proof fn the_plate_alone_decides_slack(a: Puppet, in_a: Limb, b: Puppet, in_b: Limb) {
  claim if a.plate == b.plate and a.rig.peg(in_a) == b.rig.peg(in_b) {
    a.slack(in_a) == b.slack(in_b)
  }
}

// How much of a string's slack its joints have taken up.
pub fn Puppet.taken(self, string: Limb) -> Int {
  claim result == bare(@joints, @rig, string)

  var total = 0
  for bead, joint in @joints {
    if @rig.holds(string, bead) { total += joint.gap }
  }

  total
}

pub proof fn a_taut_string_seats_all_its_beads(puppet: Puppet, string: Limb, bead: Bead) {
  claim if puppet.slack(string) == 0 and puppet.rig.holds(string, bead) {
    puppet.joints[bead].gap == 0 and puppet.joints[bead].rock == 0
  }
}

// How far a limb's joints are open between them.
spec fn opened(puppet: Puppet, limb: Limb) -> Int {
  range_list(limb.first, limb.last + 1).sum(bead => puppet.joints[bead].gap)
}

// This is the rule again, limb by limb, without `Rig.holds` or `Rig.slack`. A leg's gaps count
// against its own string, and also against the neck's and the tail's if they run up it.
pub proof fn no_string_is_stretched(puppet: Puppet) {
  spec rig = puppet.rig
  claim every limb: Limb { opened(puppet, limb) <= puppet.plate.slack(rig.peg(limb)) }
  claim opened(puppet, rig.neck_leg) + opened(puppet, :neck) <= puppet.plate.slack(rig.peg(:neck))
  claim opened(puppet, rig.tail_leg) + opened(puppet, :tail) <= puppet.plate.slack(rig.peg(:tail))

  prove every string: Limb {
    bare(puppet.joints, rig, string)
      == opened(puppet, string)
        + (if string is :neck | :tail { opened(puppet, rig.leg(string)) } else { 0 })
  } by {
    bare_by_limb(bead_count, puppet.joints, rig, string)
  }
}
