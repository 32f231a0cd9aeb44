import ../rules/rig { classic }
import ./handling { hold_plate }

test "odd legs that lock against each other are jerked free" {
  var rig = classic
  rig.swap_all(:left_fore, :diamond)
  rig.swap_all(:right_hind, :drum)
  var motion = Motion(rig)
  hold_plate(edit motion, Press.on(:center).plate(), steps: 70)
  hold_plate(edit motion, Press.on(:back).plate())
}

// No handling is known that needs this last resort, so it's called directly.
test "a heap that's stood right up leaves the plate down, and falls again" {
  plate = Press.on(:center).plate()
  var motion = Motion(classic)
  hold_plate(edit motion, plate)

  motion.stand_up()
  expect motion.figure == Motion(classic).figure and motion.puppet.plate == plate

  hold_plate(edit motion, plate)
  expect motion.figure.body.at.y < 22.0
}
