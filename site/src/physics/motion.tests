import ../rules/beads { Limb, Shape, legs }
import ../rules/plate { Peg }
import ../rules/rig { classic }
import ./handling { expect_in_one_piece, expect_to_spring_upright, expect_within_slack, hold_plate }

type Steps = Int where 1 <= it <= 60

fn pressed(peg: Peg, rig: Rig = classic) -> Figure {
  var motion = Motion(rig)
  hold_plate(edit motion, Press.on(peg).plate())
  motion.figure
}

test "left alone, the dog stands still" {
  var motion = Motion(classic)
  hold_plate(edit motion, Plate {})
  expect (motion.figure.body.at - anatomy.standing_body.at).length() < 0.01
}

test "the center drops the whole dog" {
  figure = pressed(:center)
  expect figure.body.at.y < 22.0 and figure.center(head).y < 35.0
}

test "the front drops the shoulders and the back drops the rump" {
  (bow, sit) = (pressed(:front), pressed(:back))
  expect bow.hip(:left_fore).y < 15.0 and bow.hip(:left_hind).y > 44.0
  expect sit.hip(:left_hind).y < 15.0 and sit.hip(:left_fore).y > 44.0
}

test "legs of drums hold the body up where legs of diamonds let it fall" {
  var drums = classic, diamonds = classic
  for leg in legs {
    drums.swap_all(leg, :drum)
    diamonds.swap_all(leg, :diamond)
  }

  expect pressed(:center, rig: drums).body.at.y > 40.0
  expect pressed(:center, rig: diamonds).body.at.y < 22.0
}

test "any dog survives any handling, and springs upright" (rig: Rig, presses: [(Press, Steps); 3]) {
  set_time_limit(120s)
  var motion = Motion(rig)
  for press in presses { hold_plate(edit motion, press.0.plate(), steps: press.1) }

  expect_to_spring_upright(edit motion)
}

// A handmade link can move the thumb anywhere at every step, even outside the ring of pegs.
test "any dog survives a thumb that no hand could make" (
  rig: Rig,
  thumbs: [Press?; 7],
  steps: Steps,
) {
  set_time_limit(120s)
  var motion = Motion(rig)
  for i in 0..140 {
    motion.follow(thumbs[i / steps % 7])
    expect_in_one_piece(motion.figure)
    expect_within_slack(motion)
  }
}
