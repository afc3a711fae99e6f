// The vectors and rotations that the filter is made of. The world's x is east, its y is magnetic
// north and its z is up.
import vectors
import extra/space

pub type Vector = vectors.Vec3<F64>
pub type Rotation = space.Quat<F64>

pub const world_up: Vector = vectors.vec3(0.0, 0.0, 1.0)

// No sensor reads this much, so only a corrupt reading is over it. Under it, nothing that the
// filter computes can overflow.
pub const max_reading = 1e9

// Whether every axis holds a number that a sensor could have measured.
pub fn is_readable(reading: Vector) -> Bool {
  claim result
    == (-1e9 <= reading.x <= 1e9 and -1e9 <= reading.y <= 1e9 and -1e9 <= reading.z <= 1e9)

  is_within(reading, max_reading)
}

// Whether no axis is further than `limit` from zero. It's false for a NaN.
pub fn is_within(vector: Vector, limit: F64) -> Bool {
  vector.x.abs() <= limit and vector.y.abs() <= limit and vector.z.abs() <= limit
}

// Removes the rounding error that a product of rotations gathers.
pub fn renormalized(rotation: Rotation) -> Rotation {
  claim is_unit(result)

  [x, y, z, w] = rotation.parts
  squares = x * x + y * y + z * z + w * w
  if not (0.5 <= squares <= 2.0) { panic("a product of rotations has a length near 1") }
  length = squares.sqrt()
  Rotation { parts: [x / length, y / length, z / length, w / length] }
}

pub spec fn is_unit(rotation: Rotation) -> Bool {
  [x, y, z, w] = rotation.parts
  (x * x + y * y + z * z + w * w - 1.0).abs() <= 1e-14
}
