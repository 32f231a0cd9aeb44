// Presses a dog without a page, for the tests of the physics and the drawing.
import ../rules/beads { Limb, bead_count, head }
import ../rules/length { to_mm }
import ../rules/plate { Plate, Press }
import ../rules/rig { Rig }
import ./contacts
import ./figure { Figure }
import ./geometry { up }
import ./motion { Motion, steps_per_second }

// The dog as it is some steps into a press.
pub fn fallen(rig: Rig, press: Press, steps: Int) -> Motion {
  var dog = Motion(rig)
  for _ in 0..steps { dog.step(press.plate()) }

  dog
}

// Moves the plate to `plate` and holds it there, checking the toy's rules after every step.
pub fn hold_plate(edit motion: Motion, plate: Plate, steps: Int = steps_per_second) {
  for _ in 0..steps {
    motion.step(plate)
    expect_in_one_piece(motion.figure)
    expect_within_slack(motion)
  }
}

pub fn expect_in_one_piece(figure: Figure) {
  expect figure.hip_strain() <= 1.0
  for bead in 0..bead_count {
    seat = figure.seat(bead)
    expect (figure.center(bead) - seat.at).dot(seat.turn.rotate(up)) > 0.0
    expect contacts.from_base(figure.center(bead)).0 > 0.0
  }
}

// This measures the strings between the beads as they're placed, and doesn't trust the joints.
pub fn expect_within_slack(motion: Motion) {
  for string in Limb.all {
    bare = motion.puppet.rig.route(string)
      .sum(bead => (motion.figure.beads[bead].at - motion.figure.seat(bead).at).length())
    expect bare <= to_mm(motion.puppet.slack(string)) + 1e-9
  }
}

pub fn expect_to_spring_upright(edit motion: Motion) {
  hold_plate(edit motion, Plate {}, steps: 70)
  expect motion.puppet.joints.all(joint => joint.gap == 0)
  expect (motion.figure.crown(head) - Motion(motion.puppet.rig).figure.crown(head)).length() < 0.1
}
