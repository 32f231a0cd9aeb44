// What the person's hand is doing with the toy.
import ../drawing/camera { first_turn }
import ../rules/plate { Press }

// A pointer on the plate. If there are two, the later one takes over.
data Touch { pointer: Int, spot: Press }

var touch: Touch? = none

// How far the toy is turned, in radians.
pub var turn = first_turn

pub live press: Press? = @touch?.spot

pub fn put_down(pointer: Int, spot: Press) { @touch = Touch { pointer, spot } }

pub fn slide(pointer: Int, spot: Press) {
  if @touch?.pointer == pointer { put_down(pointer, spot) }
}

pub fn lift(pointer: Int) {
  if @touch?.pointer == pointer { @touch = none }
}

pub fn turn_by(angle: F64) { @turn += angle }

// A release in another window is never reported.
task let_go_on_leaving {
  loop {
    await Window.wait_for(["blur"])
    @touch = none
  }
}
