// What a poke does to the dog. drawing/aim.tests has which part it hits, and views/pokes.tests has
// pokes on the page.
import math { tau }
import ../drawing/aim { poke_part }
import ../drawing/camera { Camera, first_turn }
import ../drawing/carving { carve }
import ../faints/spotter { Spotter }
import ../rules/beads { Limb, head }
import ../rules/plate { Press }
import ../rules/rig { Rig, classic }
import ./contacts
import ./geometry { forward, vector }
import ./handling { expect_to_spring_upright, hold_plate }
import ./motion { Motion, steps_per_second }

type Steps = Int where 1 <= it <= 60

fn middle_of(figure: Figure, link: Link) -> Vector {
  if link is :bead(bead) { figure.center(bead) } else { figure.body.at }
}

fn settled_under(thumb: Press?) -> Motion {
  var motion = Motion(classic)
  for _ in 0..6 * steps_per_second { motion.follow(thumb) }

  expect motion.is_settled()
  motion
}

fn jab(edit motion: Motion, link: Link, way: Vector) {
  motion.poke(Poke(motion.figure, link, middle_of(motion.figure, link), way))
}

// Pokes a link, and returns the furthest that any of it strays in the next half second.
fn stir(edit motion: Motion, thumb: Press?, link: Link, way: Vector) -> F64 {
  start = contacts.bumpers(motion.figure)
  jab(edit motion, link, way)
  var furthest = 0.0
  for _ in 0..steps_per_second / 2 {
    motion.follow(thumb)
    for i, it in contacts.bumpers(motion.figure) {
      if it.link == link {
        furthest = max(furthest, (it.center - start[i].center).length())
      }
    }
  }

  furthest
}

test "a poke swings a hanging head, flops a limp tail and shifts a heap, but only a little" {
  set_time_limit(120s)
  (thumb, link, least, most) = each(
    (Press.on(:front), Link.bead(head), 4.0, 20.0),
    (Press.on(:back, force: 15), Link.bead(Limb.tail.last), 4.0, 15.0),
    (Press.on(:center), Link.body, 1.0, 8.0),
  )

  rested = settled_under(thumb)
  for way in [forward, -forward] {
    var motion = copy rested
    expect least < stir(edit motion, thumb, link, way) < most
  }
}

test "a poked dog is held still again five seconds later" {
  set_time_limit(120s)
  var motion = settled_under(Press.on(:front))
  _ = stir(edit motion, Press.on(:front), :bead(head), forward)
  for _ in 0..steps_per_second * 9 / 2 {
    expect not motion.is_settled()
    motion.follow(Press.on(:front))
  }

  expect motion.is_settled()
}

test "a standing dog holds fast under a poke, and its toy doesn't hop" {
  var motion = Motion(classic)
  link = each(Link.body, Link.bead(head), Link.bead(Limb.tail.last), Link.bead(1))
  expect stir(edit motion, none, link, forward) < 0.1 and not motion.has_just_sprung()
  motion.follow(Press.on(:center, force: 5))
  for _ in 0..10 { motion.follow(none) }

  expect motion.has_just_sprung()
}

test "pokes that come at once are all given, but a step apart" {
  plate = Press.on(:center).plate()
  var together = Motion(classic)
  hold_plate(edit together, plate)
  var apart = copy together
  for link in [Link.body, Link.body, Link.bead(head)] {
    jab(edit together, link, forward)
    apart.poke(together.pokes.last() else panic("no poke"))
    apart.step(plate)
  }

  hold_plate(edit together, plate, steps: 3)
  expect together.figure == apart.figure and together.pokes.map(it => it.steps_pushed) == [3, 2, 1]
}

// `heading` is in radians round the table.
data Jab { link: Link, heading: u8 }

test "any dog survives any poking, even at every step, and springs upright" (
  rig: Rig,
  press: Press,
  jabs: [Jab; 5],
  steps: Steps,
) {
  set_time_limit(240s)
  var motion = Motion(rig)
  for i in 0..140 {
    Jab { link, heading } = jabs[i / steps % 5]
    jab(edit motion, link, vector(F64(heading).cos(), 0.0, F64(heading).sin()))
    hold_plate(edit motion, press.plate(), steps: 1)
  }

  expect_to_spring_upright(edit motion)
}

fn follow_and_watch(edit dog: Motion, edit spotter: Spotter, press: Press, steps: Int) {
  for _ in 0..steps {
    dog.follow(press)
    spotter.watch(dog)
  }
}

// A part's right half in one view is its left half in the opposite one, so this tries both.
test "from any of the button's views, a poke on a heap's body stirs it and leaves it a heap" {
  set_time_limit(600s)
  press = Press.on(:center, force: each(100, 65))
  var heap = Motion(classic), watched = Spotter()
  follow_and_watch(edit heap, edit watched, press, 7 * steps_per_second)
  lay = carve(heap)
  for turns in 0..8 {
    viewpoint = Camera(first_turn + F64(turns) * tau / 8.0)
    for part in lay.filter(it => it.link == :body) {
      var dog = copy heap, spotter = copy watched, stir = 0.0
      dog.poke(poke_part(dog, part, viewpoint.across))
      for _ in 0..15 {
        follow_and_watch(edit dog, edit spotter, press, steps_per_second / 30)
        for i, it in carve(dog) {
          moved = viewpoint.project(it.turning.center() - lay[i].turning.center())
          stir = max(stir, moved.x.hypot(moved.y))
        }
      }

      follow_and_watch(edit dog, edit spotter, press, 5 * steps_per_second)
      expect stir >= 1.0 and spotter.faint() == :heap
      expect (dog.figure.center(head) - heap.figure.center(head)).length() <= 30.0
    }
  }
}
