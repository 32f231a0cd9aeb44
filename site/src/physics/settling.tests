// Whether the dog comes to rest, by itself or by being held still.
import test_tabs { css, wait }
import ../helpers { furthest_move, open_page, slacks }
import ../rules/plate { Press }
import ../rules/rig { classic }
import ./contacts
import ./motion { Motion }

test "five seconds after the plate stops, the dog is held still until the thumb moves" {
  set_time_limit(120s)
  var motion = Motion(classic)
  for _ in 0..6 * steps_per_second { motion.follow(Press.on(:right)) }

  settled = copy motion
  motion.follow(Press.on(:right))
  expect motion == settled
  motion.follow(none)
  expect motion.puppet.plate != settled.puppet.plate
}

// How much further any part goes in half a second than it would have in a straight line. That's
// next to nothing for a dog that's still, creeping or falling slowly.
fn shaking(edit motion: Motion, plate: Plate) -> F64 {
  start = contacts.bumpers(motion.figure)
  var now = copy start, gone = start.map(_ => 0.0)
  for _ in 0..steps_per_second / 2 {
    motion.step(plate)
    before = replace(edit now, contacts.bumpers(motion.figure))
    for i, it in now { gone[i] += (it.center - before[i].center).length() }
  }

  var worst = 0.0
  for i, it in now {
    worst = max(worst, gone[i] - (it.center - start[i].center).length())
  }

  worst
}

// `step` never holds the dog still, so only its own drag can stop it.
test "under a steady press anywhere on the map, the dog's shaking dies away" {
  set_time_limit(240s)
  (force, ahead) = (each(100, 50), each(-10..=10))
  for aside in -10..=10 {
    if ahead * ahead + aside * aside > 100 { continue }
    plate = Press { forward: 10 * ahead, rightward: 10 * aside, force }.plate()
    var motion = Motion(classic), seconds = 3.0
    for _ in 0..3 * steps_per_second { motion.step(plate) }

    while shaking(edit motion, plate) > 0.5 {
      seconds += 0.5
      expect seconds < 8.0
    }
  }
}

test "under a steady press that leaves a leg all but taut, the dog comes to rest by itself"
    with test_tabs {
  set_time_limit(240s)
  (force, forward, rightward, gauges) = each(
    ("100", 60.0, 60.0, "11.1 mm, 22.0 mm, 0.2 mm, 11.1 mm, 18.9 mm, 3.3 mm"),
    ("100", 60.0, -60.0, "22.0 mm, 11.1 mm, 11.1 mm, 0.2 mm, 18.9 mm, 3.3 mm"),
    ("100", -60.0, 60.0, "0.2 mm, 11.1 mm, 11.1 mm, 22.0 mm, 3.3 mm, 18.9 mm"),
    ("100", -60.0, -60.0, "11.1 mm, 0.2 mm, 22.0 mm, 11.1 mm, 3.3 mm, 18.9 mm"),
    ("50", 75.0, 50.0, "6.1 mm, 10.7 mm, taut, 3.8 mm, 9.9 mm, 0.1 mm"),
    ("50", 60.0, -60.0, "11.0 mm, 5.5 mm, 5.5 mm, 0.1 mm, 9.4 mm, 1.6 mm"),
  )

  tab = open_page(frame_rate: 30)
  tab.type("How hard to press", force)
  tab.click("Stay down")
  tab.point_at(css("#pad svg"), forward, rightward)
  tab.pointer_down()
  tab.pointer_up()
  wait(4s)
  expect slacks(tab) == gauges
  for _ in 0..3 { expect furthest_move(tab) <= 1.0 }
}
