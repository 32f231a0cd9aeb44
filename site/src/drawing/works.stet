// The base, and the works that show through its window: the plate, the spring and the strings.
import math { pi, tau }
import ../physics/anatomy { base_height, base_radius }
import ../physics/geometry { Vector, up, vector }
import ../rules/beads { Limb }
import ../rules/length { to_mm }
import ../rules/plate { Plate }
import ../rules/puppet { Puppet }
import ./camera { Camera, rise, squash }

pub const lid_thickness = 9.0
pub const foot_thickness = 6.0

pub const peg_ring = 33.0
const plate_radius = 40.0
const plate_level = 7.0 - base_height

// On the paper, the lid is an ellipse that reaches this far above and below its middle.
pub const lid_depth = base_radius * squash

pub fn is_on_lid(x: F64, y: F64) -> Bool { (x / base_radius).hypot(y / lid_depth) <= 1.0 }

// The front of the base's wall between two depths below the lid, and `reach` to either side.
pub fn band(top: F64, bottom: F64, reach: F64 = base_radius) -> Text {
  bulge = squash * (base_radius * base_radius - reach * reach).sqrt()
  (upper, lower) = (top * rise + bulge, bottom * rise + bulge)
  arc = "A{base_radius} {lid_depth} 0 0"
  "M{-reach} {upper}{arc} 0 {reach} {upper}V{lower}{arc} 1 {-reach} {lower}Z"
}

// The whole base's outline.
pub fn silhouette() -> Text {
  arc = "A{base_radius} {lid_depth} 0 0 1"
  "M{-base_radius} 0{arc} {base_radius} 0V{base_height * rise}{arc} {-base_radius} {base_height * rise}Z"
}

// The spots that are painted round the lid's edge, as lines too short to have any length.
pub fn spots(camera: Camera) -> Text {
  circle(base_radius, 36)
    .filter(spot => spot.dot(camera.toward) > 14.0)
    .map(spot => camera.line([spot - up * (lid_thickness / 2.0)]) + "h0")
    .join("")
}

// The plate's outline, on its top face or `below` that.
pub fn plate_outline(plate: Plate, camera: Camera, below: F64 = 0.0) -> Text {
  camera.line(circle(plate_radius, 40).map(point => on_plate(plate, point) - up * below)) + "Z"
}

pub fn spring(plate: Plate, camera: Camera) -> Text {
  camera.line(List.filled_by(121, i => {
    share = F64(i) / 120.0
    coil = around(share * 6.0 * tau) * 10.0
    on_plate(plate, coil).mix(coil - up * lid_thickness, share)
  }))
}

pub fn knot(puppet: Puppet, string: Limb) -> Vector {
  peg = puppet.rig.peg(string)
  on_plate(puppet.plate, vector(F64(peg.forward), 0.0, F64(peg.rightward)) * (peg_ring / 100.0))
}

// A string from its peg up to a paw. Whatever slack the joints haven't taken hangs here in waves.
pub fn lower_string(puppet: Puppet, string: Limb, camera: Camera) -> Text {
  (from, to) = (knot(puppet, string), anatomy.paw_seat(puppet.rig.leg(string)).at)
  wave = 1.5 * to_mm(puppet.slack(string) - puppet.taken(string)).sqrt()
  camera.line(List.filled_by(25, i => {
    share = F64(i) / 24.0
    from.mix(to, share)
      + around(share * 2.5 * tau + F64(Int(string))) * (wave * (share * pi).sin().abs().sqrt())
  }))
}

fn on_plate(plate: Plate, point: Vector) -> Vector {
  tilt = (to_mm(plate.pitch) * point.x + to_mm(plate.roll) * point.z) / peg_ring
  point + up * (plate_level + to_mm(plate.depth) + tilt)
}

fn circle(radius: F64, points: Size) -> List<Vector> {
  List.filled_by(points, i => around(tau * F64(i) / F64(points)) * radius)
}

fn around(angle: F64) -> Vector { vector(angle.cos(), 0.0, angle.sin()) }
