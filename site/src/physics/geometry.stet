// Space is measured in millimeters from the middle of the base's lid. The dog faces along x, y is
// up, and z is to the dog's right.
import vectors
import extra/space

pub type Vector = vectors.Vec3<F64>
pub type Rotation = space.Quat<F64>

// Where something is, and which way it's turned.
pub type Frame = space.Pose<F64>

pub const zero = vector(0.0, 0.0, 0.0)
pub const forward = vector(1.0, 0.0, 0.0)
pub const up = vector(0.0, 1.0, 0.0)
pub const rightward = vector(0.0, 0.0, 1.0)
pub const axes = [forward, up, rightward]

pub fn vector(x: F64, y: F64, z: F64) -> Vector { vectors.vec3(x, y, z) }

// A turn about `spin`, by as many radians as `spin` is long.
pub fn rotation(spin: Vector) -> Rotation { space.Quat.from_rotation_vector(spin) }

// A frame whose y axis points along `direction`.
pub fn aimed(at: Vector, direction: Vector) -> Frame {
  Frame { at, turn: space.Quat.rotation_between(up, direction) else panic("no direction") }
}
