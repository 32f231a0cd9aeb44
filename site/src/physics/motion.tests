import ../rules/beads { Limb, Shape, legs }
import ../rules/plate { Peg }
import ../rules/rig { classic }
import ./handling { expect_in_one_piece, expect_to_spring_upright, expect_within_slack, hold_plate }

type Steps = Int where 1 <= it <= 60

fn pressed(peg: Peg, rig: Rig = classic) -> Figure {
  var motion = Motion(rig)
  hold_plate(edit motion, Press.on(peg).plate())
  motion.figure
}

test "left alone, the dog stands still" {
  var motion = Motion(classic)
  hold_plate(edit motion, Plate {})
  expect (motion.figure.body.at - anatomy.standing_body.at).length() < 0.01
}

test "the center drops the whole dog" {
  figure = pressed(:center)
  expect figure.body.at.y < 22.0 and figure.center(head).y < 35.0
}

test "the front drops the shoulders and the back drops the rump" {
  (bow, sit) = (pressed(:front), pressed(:back))
  expect bow.hip(:left_fore).y < 15.0 and bow.hip(:left_hind).y > 44.0
  expect sit.hip(:left_hind).y < 15.0 and sit.hip(:left_fore).y > 44.0
}

test "legs of drums hold the body up where legs of diamonds let it fall" {
  var drums = classic, diamonds = classic
  for leg in legs {
    drums.swap_all(leg, :drum)
    diamonds.swap_all(leg, :diamond)
  }

  expect pressed(:center, rig: drums).body.at.y > 40.0
  expect pressed(:center, rig: diamonds).body.at.y < 22.0
}

test "any dog survives any handling, and springs upright" (rig: Rig, presses: [(Press, Steps); 3]) {
  set_time_limit(120s)
  var motion = Motion(rig)
  for press in presses { hold_plate(edit motion, press.0.plate(), steps: press.1) }

  expect_to_spring_upright(edit motion)
}

test "odd legs that lock against each other are jerked free" {
  var rig = classic
  rig.swap_all(:left_fore, :diamond)
  rig.swap_all(:right_hind, :drum)
  var motion = Motion(rig)
  hold_plate(edit motion, Press.on(:center).plate(), steps: 70)
  hold_plate(edit motion, Press.on(:back).plate())
}

// No handling is known that needs this last resort, so it's called directly.
test "a heap that's stood right up leaves the plate down, and falls again" {
  plate = Press.on(:center).plate()
  var motion = Motion(classic)
  hold_plate(edit motion, plate)

  motion.stand_up()
  expect motion.figure == Motion(classic).figure and motion.puppet.plate == plate

  hold_plate(edit motion, plate)
  expect motion.figure.body.at.y < 22.0
}

// A handmade link can move the thumb anywhere at every step, even outside the ring of pegs.
test "any dog survives a thumb that no hand could make" (
  rig: Rig,
  thumbs: [Press?; 7],
  steps: Steps,
) {
  set_time_limit(120s)
  var motion = Motion(rig)
  for i in 0..140 {
    motion.follow(thumbs[i / steps % 7])
    expect_in_one_piece(motion.figure)
    expect_within_slack(motion)
  }
}

fn middle_of(figure: Figure, link: Link) -> Vector {
  if link is :bead(bead) { figure.center(bead) } else { figure.body.at }
}

fn settled_under(thumb: Press?) -> Motion {
  var motion = Motion(classic)
  for _ in 0..6 * steps_per_second { motion.follow(thumb) }

  expect motion.is_settled()
  motion
}

fn jab(edit motion: Motion, link: Link, way: Vector) {
  motion.poke(Poke(motion.figure, link, middle_of(motion.figure, link), way))
}

// Pokes a link, and returns the furthest that any of it strays in the next half second.
fn stir(edit motion: Motion, thumb: Press?, link: Link, way: Vector) -> F64 {
  start = contacts.bumpers(motion.figure)
  jab(edit motion, link, way)
  var furthest = 0.0
  for _ in 0..steps_per_second / 2 {
    motion.follow(thumb)
    for i, it in contacts.bumpers(motion.figure) {
      if it.link == link {
        furthest = max(furthest, (it.center - start[i].center).length())
      }
    }
  }

  furthest
}

test "a poke swings a hanging head, flops a limp tail and shifts a heap, but only a little" {
  set_time_limit(120s)
  (thumb, link, least, most) = each(
    (Press.on(:front), Link.bead(head), 4.0, 20.0),
    (Press.on(:back, force: 15), Link.bead(Limb.tail.last), 4.0, 15.0),
    (Press.on(:center), Link.body, 1.0, 8.0),
  )

  rested = settled_under(thumb)
  for way in [forward, -forward] {
    var motion = copy rested
    expect least < stir(edit motion, thumb, link, way) < most
  }
}

test "a poked dog is held still again five seconds later" {
  set_time_limit(120s)
  var motion = settled_under(Press.on(:front))
  _ = stir(edit motion, Press.on(:front), :bead(head), forward)
  for _ in 0..steps_per_second * 9 / 2 {
    expect not motion.is_settled()
    motion.follow(Press.on(:front))
  }

  expect motion.is_settled()
}

test "a standing dog holds fast under a poke, and its toy doesn't hop" {
  var motion = Motion(classic)
  link = each(Link.body, Link.bead(head), Link.bead(Limb.tail.last), Link.bead(1))
  expect stir(edit motion, none, link, forward) < 0.1 and not motion.has_just_sprung()
  motion.follow(Press.on(:center, force: 5))
  for _ in 0..10 { motion.follow(none) }

  expect motion.has_just_sprung()
}

test "pokes that come at once are all given, but a step apart" {
  plate = Press.on(:center).plate()
  var together = Motion(classic)
  hold_plate(edit together, plate)
  var apart = copy together
  for link in [Link.body, Link.body, Link.bead(head)] {
    jab(edit together, link, forward)
    apart.poke(together.pokes.last() else panic("no poke"))
    apart.step(plate)
  }

  hold_plate(edit together, plate, steps: 3)
  expect together.figure == apart.figure and together.pokes.is_empty()
}

// `heading` is in radians round the table.
data Jab { link: Link, heading: u8 }

test "any dog survives any poking, even at every step, and springs upright" (
  rig: Rig,
  press: Press,
  jabs: [Jab; 5],
  steps: Steps,
) {
  set_time_limit(240s)
  var motion = Motion(rig)
  for i in 0..140 {
    Jab { link, heading } = jabs[i / steps % 5]
    jab(edit motion, link, vector(F64(heading).cos(), 0.0, F64(heading).sin()))
    hold_plate(edit motion, press.plate(), steps: 1)
  }

  expect_to_spring_upright(edit motion)
}
