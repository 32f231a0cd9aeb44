// The rules count lengths in whole nanometers, so that their sums are exact. The physics and the
// drawing use millimeters.
pub const mm = 1_000_000

pub type Length = Int where 0 <= it <= 100 * mm

pub fn to_mm(length: Int) -> F64 { F64(length) / F64(mm) }

// Returns the nearest Length, which is 0 for anything negative.
pub fn from_mm(millimeters: F64) -> Length {
  (millimeters * F64(mm)).round().to_int_clamped(0, 100 * mm)
}

expect from_mm(1.5) == 1_500_000 and from_mm(-0.2) == 0
expect to_mm(250_000) == 0.25
