// Why a turn about the vertical leaves the tilt alone, even with rounding.
part of geometry

// With exact numbers, the turn multiplies `scaled_up` and `squared_length` by the same factor, and
// renormalizing divides one by the other.
proof fn level_turn_keeps_up(turn: Rotation, rotation: Rotation) {
  require turn.parts[0].abs() <= 0.0, turn.parts[1].abs() <= 0.0, has_parts_within(turn, 2.0)
  require is_unit(rotation), 0.5 <= squared_length(turn.times(rotation)) <= 2.0

  claim is_within(up_of(scaled_to_unit(turn.times(rotation))) - up_of(rotation), 1e-11)

  spec product = turn.times(rotation)
  spec (factor, divisor) = (squared_length(turn), squared_length(product))
  spec (before, after) = (scaled_up(rotation), scaled_up(product))
  up_of_unit(rotation)
  up_of_scaled(product)
  level_turn_scales_up(turn, rotation)
  lengths_multiply(turn, rotation)
  quotient_is_near(before.x, after.x, factor, divisor)  // The division undoes the factor on x,
  quotient_is_near(before.y, after.y, factor, divisor)  // on y
  quotient_is_near(before.z, after.z, factor, divisor)  // and on z.
  errors_add_up(up_of(scaled_to_unit(product)), after / divisor, before, up_of(rotation))
}

proof fn turn_about_up_is_level(angle: F64) {
  spec turn = about_up(angle)
  claim not (turn.parts[0].abs() > 0.0)
  claim not (turn.parts[1].abs() > 0.0)
}

// `up_of` times the squared length, for a quaternion of any length.
spec fn scaled_up(rotation: Rotation) -> Vector {
  [x, y, z, w] = rotation.parts
  vectors.vec3(2.0 * (x * z - w * y), 2.0 * (y * z + w * x), w * w + z * z - x * x - y * y)
}

proof fn up_of_unit(rotation: Rotation) {
  require is_unit(rotation)

  claim has_parts_within(rotation, 1.01)
  claim is_within(scaled_up(rotation), 5.0) and is_within(up_of(rotation), 30.0)
  claim is_within(up_of(rotation) - scaled_up(rotation), 1e-13)
}

proof fn up_of_scaled(rotation: Rotation) {
  require 0.5 <= squared_length(rotation) <= 2.0

  spec quotient = scaled_up(rotation) / squared_length(rotation)
  claim is_within(scaled_up(rotation), 10.0) and is_within(quotient, 30.0)
  claim is_within(up_of(scaled_to_unit(rotation)), 30.0)
  claim is_within(up_of(scaled_to_unit(rotation)) - quotient, 1e-13)
}

proof fn level_turn_scales_up(turn: Rotation, rotation: Rotation) {
  require turn.parts[0].abs() <= 0.0, turn.parts[1].abs() <= 0.0
  require has_parts_within(turn, 2.0), has_parts_within(rotation, 1.01)

  spec product = turn.times(rotation)
  claim is_within(scaled_up(rotation) * squared_length(turn) - scaled_up(product), 1e-12)
}

proof fn lengths_multiply(turn: Rotation, rotation: Rotation) {
  require has_parts_within(turn, 2.0), is_unit(rotation)

  spec squares = squared_length(turn.times(rotation))
  claim 0.0 <= squared_length(turn) <= 17.0
  claim (squares - squared_length(turn)).abs() <= 5e-13

  prove (squares - squared_length(turn) * squared_length(rotation)).abs() <= 3e-13
}

proof fn quotient_is_near(value: F64, scaled: F64, factor: F64, divisor: F64) {
  require value.abs() <= 5.0, scaled.abs() <= 10.0, 0.0 <= factor <= 17.0, 0.5 <= divisor <= 2.0
  require (value * factor - scaled).abs() <= 1e-12, (divisor - factor).abs() <= 5e-13

  claim (value - scaled / divisor).abs() <= 9e-12
}

proof fn errors_add_up(a: Vector, b: Vector, c: Vector, d: Vector) {
  require is_within(a, 30.0), is_within(b, 30.0), is_within(c, 30.0), is_within(d, 30.0)
  require is_within(a - b, 1e-13), is_within(c - b, 9e-12), is_within(d - c, 1e-13)

  claim is_within(a - d, 1e-11)
}
