// The vectors and rotations that the filter is made of. The world's x is east, its y is magnetic
// north and its z is up.
part proofs/geometry

import vectors
import extra/space

pub type Vector = vectors.Vec3<F64>
pub type Rotation = space.Quat<F64>

pub const world_up: Vector = vectors.vec3(0.0, 0.0, 1.0)

// No sensor reads this much, so only a corrupt reading is over it. Under it, nothing that the
// filter computes can overflow.
pub const max_reading = 1e9

// Whether every axis holds a number that a sensor could have measured.
pub fn is_readable(reading: Vector) -> Bool {
  claim result
    == (-1e9 <= reading.x <= 1e9 and -1e9 <= reading.y <= 1e9 and -1e9 <= reading.z <= 1e9)

  is_within(reading, max_reading)
}

// Whether no axis is further than `limit` from zero. It's false for a NaN.
pub fn is_within(vector: Vector, limit: F64) -> Bool {
  vector.x.abs() <= limit and vector.y.abs() <= limit and vector.z.abs() <= limit
}

// Removes the rounding error that a product of rotations gathers.
pub fn renormalized(rotation: Rotation) -> Rotation {
  claim is_unit(result)
  claim 0.5 <= squared_length(rotation) <= 2.0 and identical(result, scaled_to_unit(rotation))

  [x, y, z, w] = rotation.parts
  squares = x * x + y * y + z * z + w * w
  if not (0.5 <= squares <= 2.0) { panic("a product of rotations has a length near 1") }
  length = squares.sqrt()
  Rotation { parts: [x / length, y / length, z / length, w / length] }
}

// A counterclockwise turn about the world's vertical.
pub fn about_up(angle: F64) -> Rotation { Rotation.from_rotation_vector(world_up * angle) }

// Turns a rotation counterclockwise about the world's vertical.
pub fn turned_on_level(rotation: Rotation, angle: F64) -> Rotation {
  proved require is_unit(rotation)

  claim is_unit(result)
  claim is_within(up_of(result) - up_of(rotation), 1e-11)

  turn = about_up(angle)
  if not has_parts_within(turn, 2.0) { panic("a heading has a sine and a cosine") }
  turned = renormalized(turn.times(rotation))
  proof turn_about_up_is_level(angle)
  proof level_turn_keeps_up(turn, rotation)
  turned
}

fn has_parts_within(rotation: Rotation, limit: F64) -> Bool {
  [x, y, z, w] = rotation.parts
  x.abs() <= limit and y.abs() <= limit and z.abs() <= limit and w.abs() <= limit
}

// The definitions below are only for claims.

pub spec fn is_unit(rotation: Rotation) -> Bool { (squared_length(rotation) - 1.0).abs() <= 1e-14 }

// A rotation's tilt, as the direction in the device's axes that it takes to straight up.
pub spec fn up_of(rotation: Rotation) -> Vector {
  rotation.inverse().rotate(vectors.vec3(0.0, 0.0, 1.0))
}

spec fn squared_length(rotation: Rotation) -> F64 {
  [x, y, z, w] = rotation.parts
  x * x + y * y + z * z + w * w
}

spec fn scaled_to_unit(rotation: Rotation) -> Rotation {
  [x, y, z, w] = rotation.parts
  length = squared_length(rotation).sqrt()
  Rotation { parts: [x / length, y / length, z / length, w / length] }
}
