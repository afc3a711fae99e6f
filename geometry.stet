// The vectors and rotations that the filter is made of. The world's x is east, its y is magnetic
// north and its z is up.
import vectors
import extra/space

pub type Vector = vectors.Vec3<F64>
pub type Rotation = space.Quat<F64>

pub const world_up: Vector = vectors.vec3(0.0, 0.0, 1.0)

// No sensor reads this much, so only a corrupt reading is over it. Under it, nothing that the
// filter computes can overflow.
pub const max_reading = 1e9

// Whether every axis holds a number that a sensor could have measured. A NaN doesn't.
pub fn is_readable(reading: Vector) -> Bool {
  reading.x.abs() <= max_reading
    and reading.y.abs() <= max_reading
    and reading.z.abs() <= max_reading
}

// Removes the rounding error that a product of rotations gathers.
pub fn renormalized(rotation: Rotation) -> Rotation {
  rotation.normalize() else panic("a product of rotations has a length near 1")
}
