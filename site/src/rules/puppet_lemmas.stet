// The steps that the proofs in puppet.stet need.
part of puppet

proof fn one_more_joint(bead: Bead, before: Joints, after: Joints, rig: Rig, string: Limb) {
  require every done in 0..bead { after[done].gap == before[done].gap }
  claim bare_before(bead + 1, after, rig, string)
    == bare_before(bead, before, rig, string)
      + (if rig.holds(string, bead) { after[bead].gap } else { 0 })
}

spec fn opened_before(end: Int, joints: Joints, limb: Limb) -> Int {
  range_list(limb.first, max(limb.first, min(end, limb.last + 1))).sum(bead => joints[bead].gap)
}

// A string's bare length is that in its own limb, and in the leg that it climbs to get there.
proof fn bare_by_limb(end: Int, joints: Joints, rig: Rig, string: Limb) {
  require 0 <= end <= bead_count

  spec below = if string is :neck | :tail { opened_before(end, joints, rig.leg(string)) } else { 0 }
  claim bare_before(end, joints, rig, string) == below + opened_before(end, joints, string)

  if end > 0 { bare_by_limb(end - 1, joints, rig, string) }
}
