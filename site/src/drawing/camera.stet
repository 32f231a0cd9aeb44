// The toy is seen from a little above, with no perspective. On paper, x is to the right, y is
// down, and z is toward the viewer.
import ../physics/geometry { Vector, vector }

// The camera's angle above the table, in radians.
const elevation = 0.27

// A level circle is drawn this much flatter than it's wide, and a height this much shorter.
pub const squash = elevation.sin()
pub const rise = elevation.cos()

// The toy's turn when the page opens, which shows the dog's face and its right side.
pub const first_turn = 0.38

pub type Camera { pub readonly across: Vector, down: Vector, pub readonly toward: Vector }

// `turn` is how far the dog's nose is turned from the right toward the viewer, in radians.
pub fn Camera.new(turn: F64) -> Camera {
  (sine, cosine) = (turn.sin(), turn.cos())
  Camera {
    across: vector(cosine, 0.0, -sine),
    down: vector(sine * squash, -rise, cosine * squash),
    toward: vector(sine * rise, squash, cosine * rise),
  }
}

pub fn Camera.project(self, point: Vector) -> Vector {
  vector(point.dot(@across), point.dot(@down), point.dot(@toward))
}

// The SVG path through some points in space.
pub fn Camera.line(self, points: [Vector]) -> Text {
  var path = ""
  for point in points { add_point(edit path, point.dot(@across), point.dot(@down)) }

  path
}

pub fn add_point(edit path: Text, x: F64, y: F64) {
  path.add("{if path.is_empty() { "M" } else { "L" }}{rounded(x)} {rounded(y)}")
}

pub fn rounded(x: F64) -> F64 { (x * 100.0 + 0.5).floor() / 100.0 }
