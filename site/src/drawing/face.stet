// The collie's head. Everything here is measured in the face's frame.
import ../physics/geometry { Frame, Vector, up, vector }
import ../physics/motion { Motion }
import ../rules/beads { head }
import ./carving { Paint, Part }
import ./lathe { Profile, Turning }

// The dog shuts its eyes when its head is this low, and is out cold when its body is down too.
const drowsy_head_height = 62.0
const fallen_body_height = 26.0

pub fn skull(face: Frame) -> Part {
  on_head(part(vector(-12.0, 0.5, 0.0), vector(15.0, -0.5, 0.0), 11.5, :ball, :sable), face)
}

fn on_head(piece: Part, face: Frame) -> Part { Part { ..piece.on(face), link: :bead(head) } }

pub fn features(dog: Motion) -> List<Part> {
  face = dog.figure.face()

  // This is how the pull on anything floppy differs from when the dog stands still.
  pull = face.turn.inverse().rotate(dog.ears.swing - up) + up
  flop = pull / max(1.0, pull.length())

  var parts = snout(flop)
  for side in [-1.0, 1.0] {
    parts += ear(side, flop) + eye(side, face.at.y, dog.figure.body.at.y)
  }

  parts.map(it => on_head(it, face))
}

fn snout(flop: Vector) -> List<Part> {
  mouth = vector(21.0, -7.5, 0.0)
  lolling = (vector(0.3, -1.0, 0.1) + flop * 0.8).normalize_or_zero()
  [
    part(vector(9.5, -2.4, 0.0), vector(32.0, -5.5, 0.0), 7.2, :taper, :cream, prominence: 6.0),
    // This is the white blaze up the forehead.
    part(vector(16.0, 1.6, 0.0), vector(4.0, 11.6, 0.0), 2.3, :ball, :cream, prominence: 2.0),
    part(mouth, mouth + lolling * 9.0, 2.6, :ball, :pink, prominence: 2.0),
    Part { turning: Turning.ball(vector(31.5, -3.8, 0.0), 3.1), paint: :black, prominence: 11.0 },
  ]
}

// `side` is -1 for the left, and 1 for the right. A collie's ears tip forward at the top.
fn ear(side: F64, flop: Vector) -> List<Part> {
  root = vector(-3.5, 6.0, 6.0 * side)
  fold = root + (vector(0.0, 1.0, 0.22 * side) + flop * 0.5).normalize_or_zero() * 14.0
  tip = (vector(1.0, -0.45, 0.1 * side) + flop * 0.8).normalize_or_zero()
  [
    part(root, fold, 5.2, :taper, :umber),
    part(fold - tip * 2.2, fold + tip * 7.5, 3.0, :taper, :umber),
  ]
}

fn eye(side: F64, head_height: F64, body_height: F64) -> List<Part> {
  at = vector(7.5, 4.0, 8.6 * side)
  if head_height > drowsy_head_height {
    return [Part { turning: Turning.ball(at, 1.9), paint: :black }]
  }

  strokes: List<Vector> = if body_height > fallen_body_height {
    [vector(2.7, -0.5, -1.2 * side)]
  } else {
    [vector(2.2, 2.2, -1.6 * side), vector(2.2, -2.4, 0.0)]
  }

  strokes.map(stroke => part(at - stroke, at + stroke, 0.6, :ball, :black))
}

fn part(
  foot: Vector,
  crown: Vector,
  radius: F64,
  profile: Profile,
  paint: Paint,
  prominence: F64 = 0.0,
) -> Part {
  Part { turning: Turning { foot, crown, radius, profile }, paint, prominence }
}
