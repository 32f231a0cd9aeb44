// Reads SVG paths back as points on the paper, where z is 0.
import ../physics/geometry { Vector, vector }

pub fn points(path: Str) -> List<Vector> {
  (path.strip_suffix("Z") else path)[1..].split('L').list().map(point => {
    (x, y) = point.cut(' ')
    vector(x.to_float() else panic("no x"), y?.to_float() else panic("no y"), 0.0)
  })
}

// The middle of the box round a path.
pub fn middle(path: Str) -> Vector {
  all = points(path)
  vector(halfway(all.map(point => point.x)), halfway(all.map(point => point.y)), 0.0)
}

fn halfway(values: [F64]) -> F64 {
  var low = values[0], high = values[0]
  for value in values {
    low = min(low, value)
    high = max(high, value)
  }

  (low + high) / 2.0
}
