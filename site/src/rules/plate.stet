// The spring-loaded plate in the toy's base, and the slack that it gives to each peg.
import ./length { Length, mm }

const full_depth = 20 * mm
const full_tilt = 13 * mm

// A distance from the plate's center, in hundredths of the way to the ring of pegs.
pub type Offset = Int where -100 <= it <= 100
pub type Percent = Int where 0 <= it <= 100
pub type Depth = Int where 0 <= it <= full_depth
pub type Tilt = Int where -full_tilt <= it <= full_tilt

// The places where a string can be tied. Left and right are the dog's own.
pub table Peg | label: Str    | forward: Offset | rightward: Offset {
  center      | "center"      | 0               | 0
  front       | "front"       | 100             | 0
  front_right | "front right" | 70              | 70
  right       | "right"       | 0               | 100
  back_right  | "back right"  | -70             | 70
  back        | "back"        | -100            | 0
  back_left   | "back left"   | -70             | -70
  left        | "left"        | 0               | -100
  front_left  | "front left"  | 70              | -70
}

// `depth` is how far the center is pushed in. `pitch` is how much further in the front peg is, and
// `roll` is the same for the right peg.
pub data Plate { depth: Depth = 0, pitch: Tilt = 0, roll: Tilt = 0 }

// How far a peg has been pushed in. It's negative on the far side of a tilted plate.
pub fn Plate.travel(self, peg: Peg) -> Int {
  @depth + (@pitch * peg.forward + @roll * peg.rightward) / 100
}

// This is the only source of slack, and it knows nothing but the plate and the peg.
pub fn Plate.slack(self, peg: Peg) -> Length {
  claim if @pitch == 0 and @roll == 0 { result == @depth }

  // It's as much as the peg has been pushed in, to the nanometer, or none if the peg has come out.
  spec hundredths = 100 * @depth + @pitch * peg.forward + @roll * peg.rightward
  claim if hundredths <= 0 { result == 0 } else { -100 < 100 * result - hundredths < 100 }

  max(0, @travel(peg))
}

// Where the plate is one step of the physics later. It slows down as it arrives, so that the last
// beads can be seen to drop into their seats.
pub fn Plate.toward(self, goal: Plate) -> Plate {
  // It never overshoots or strays, and never sticks short of its goal.
  claim is_between(result.depth, @depth, goal.depth)
  claim is_between(result.pitch, @pitch, goal.pitch) and is_between(result.roll, @roll, goal.roll)
  claim result != self or self == goal

  (depth, pitch, roll) = (goal.depth - @depth, goal.pitch - @pitch, goal.roll - @roll)
  distance = depth.abs() + max(pitch.abs(), roll.abs())
  stride = (distance / 9).clamp(mm / 30, mm / 2)
  if distance <= stride { return goal }
  Plate {
    depth: @depth + depth * stride / distance,
    pitch: @pitch + pitch * stride / distance,
    roll: @roll + roll * stride / distance,
  }
}

spec fn is_between(value: Int, a: Int, b: Int) -> Bool { min(a, b) <= value <= max(a, b) }

// A thumb on the plate.
pub data Press { forward: Offset = 0, rightward: Offset = 0, force: Percent = 100 }

pub fn Press.on(peg: Peg, force: Percent = 100) -> Press {
  Press { forward: peg.forward, rightward: peg.rightward, force }
}

// A full press at a point, where the ring of pegs has a radius of 1. Anywhere outside that ring is
// as good as the nearest point on it.
pub fn Press.at(forward: F64, rightward: F64) -> Press {
  scale = 100.0 / max(1.0, forward.hypot(rightward))
  Press {
    forward: (forward * scale).round().to_int_clamped(-100, 100),
    rightward: (rightward * scale).round().to_int_clamped(-100, 100),
  }
}

expect Press.at(0.5, -0.25) == Press { forward: 50, rightward: -25 }
expect Press.at(-3.0, 4.0) == Press { forward: -60, rightward: 80 }

// Where the plate comes to rest under this press. Toward an edge, it sinks less and tilts more.
pub fn Press.plate(self) -> Plate {
  off_center = min(100, (@forward * @forward + @rightward * @rightward) / 100)
  Plate {
    depth: full_depth / 1_000_000 * @force * (10_000 - 62 * off_center),
    pitch: full_tilt / 10_000 * @force * @forward,
    roll: full_tilt / 10_000 * @force * @rightward,
  }
}

// The same for a thumb that may be off the plate, which then springs home.
pub fn Plate.under(thumb: Press?) -> Plate { thumb?.plate() else Plate {} }

pub proof fn a_plate_at_rest_holds_every_string_taut(peg: Peg) { claim Plate {}.slack(peg) == 0 }

pub proof fn the_center_loosens_every_string_alike(force: Percent, peg: Peg) {
  claim Press.on(:center, force: force).plate().slack(peg) == force * mm / 5
}

// A press on an outer peg loosens that side of the plate, and leaves the far side taut.
pub proof fn an_edge_loosens_only_its_own_side(pressed: Peg, force: Percent, peg: Peg) {
  spec nearness = pressed.forward * peg.forward + pressed.rightward * peg.rightward
  spec slack = Press.on(pressed, force: force).plate().slack(peg)
  claim if nearness > 0 and force > 0 { slack > 0 }
  claim if nearness < 0 { slack == 0 }
}

// Much the same goes for a thumb anywhere near the edge, between the pegs or a little inside them.
pub proof fn near_an_edge_the_far_side_stays_taut(press: Press, peg: Peg) {
  spec reach = press.forward * press.forward + press.rightward * press.rightward
  spec nearness = press.forward * peg.forward + press.rightward * peg.rightward
  claim if nearness >= 0 and press.force > 0 { press.plate().slack(peg) > 0 }
  claim if reach >= 90 * 90 and nearness <= -80 * 100 { press.plate().slack(peg) == 0 }
}
