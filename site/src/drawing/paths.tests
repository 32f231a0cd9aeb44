// Reads SVG paths back as points on the paper, where z is 0.
import math { pi }
import ../physics/geometry { Vector, vector }

pub fn points(path: Str) -> List<Vector> {
  (path.strip_suffix("Z") else path)[1..].split('L').list().map(point => {
    (x, y) = point.cut(' ')
    vector(x.to_float() else panic("no x"), y?.to_float() else panic("no y"), 0.0)
  })
}

// The middle of the box round a path.
pub fn middle(path: Str) -> Vector {
  all = points(path)
  vector(halfway(all.map(point => point.x)), halfway(all.map(point => point.y)), 0.0)
}

// A drawn outline goes right round a point inside it. This is none for a point that's so near an
// edge that the path's rounding could decide.
pub fn is_inside(outline: [Vector], x: F64, y: F64) -> Bool? {
  var angle = 0.0
  for i, from in outline {
    to = outline[(i + 1) % outline.size]
    (a, b) = (from - vector(x, y, 0.0), to - vector(x, y, 0.0))
    (cross, dot) = (a.cross(b).z, a.dot(b))
    if dot < 0.1 and cross.abs() <= 0.02 * (to - from).length() { return none }
    angle += cross.atan2(dot)
  }

  angle.abs() > pi
}

fn halfway(values: [F64]) -> F64 {
  var low = values[0], high = values[0]
  for value in values {
    low = min(low, value)
    high = max(high, value)
  }

  (low + high) / 2.0
}
