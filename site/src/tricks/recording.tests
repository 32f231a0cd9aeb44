import ../rules/beads { Limb, head }
import ../rules/rig { classic }

fn pictured(rig: Rig, thumbs: List<Press?>) -> Figure {
  best = picture_of(Trick { name: "Flop", rig, thumbs })
  best.still.pose(rig, best.plate).figure
}

fn held(press: Press?, steps: Int) -> List<Press?> { List.filled(steps, press) }

test "the picture is of the deepest fall, though that's neither first nor last" {
  nod = held(Press.on(:front, force: 20), 60)
  figure = pictured(classic, nod + held(Press.on(:center), 100) + held(none, 80) + nod)
  expect figure.body.at.y < 22.0 and figure.hip_strain() <= 1.0
}

test "a trick that only drops the tail is pictured with its tail down" {
  figure = pictured(classic, held(Press.on(:back, force: 15), 80) + held(none, 60))
  standing = Motion(classic).figure
  expect figure.center(Limb.tail.last).y < standing.center(Limb.tail.last).y - 15.0
  expect (figure.center(head) - standing.center(head)).length() < 2.0
}

test "a trick that does nothing is pictured standing" {
  figure = pictured(classic, held(Press { force: 0 }, 3))
  expect (figure.center(head) - Motion(classic).figure.center(head)).length() < 0.1
}
