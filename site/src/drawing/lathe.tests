import ../physics/geometry { forward, zero }
import ./paths { points }

test "a ball is a circle from every side" (turn: u8) {
  outline = Sketch(Turning.ball(zero, 10.0), Camera(F64(turn))).outline()
  for point in points(outline) { expect point.x.hypot(point.y).is_near(10.0, 0.05) }
}

test "a bead seen from the side is as long as it really is" {
  bead = Turning { foot: zero, crown: forward * 12.0, radius: 5.0, profile: :bead(each(Shape.all)) }
  xs = points(Sketch(bead, Camera(0.0)).outline()).map(point => point.x)
  expect xs.all(x => 0.0 <= x <= 12.0) and xs.has(0.0) and xs.has(12.0)
}

test "a bead is drawn with the rims that it rocks on" {
  shape = each(Shape.all)
  expect width_at(:bead(shape), -1.0).is_near(shape.foot, 1e-9)
  expect width_at(:bead(shape), 1.0).is_near(shape.crown, 1e-9)
}
