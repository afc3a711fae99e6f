// The magnetic fields that tests share, in microtesla and in the world's axes.
import fusion { Vector }
import vectors { vec3 }
import ./rig { pose }

// 50 microtesla, at a dip of 53 degrees.
pub const earth: Vector = vec3(0.0, 30.0, -40.0)

// Twice as strong as `earth`, and pointing east.
pub const magnet: Vector = vec3(60.0, 0.0, -80.0)

// The Earth's field elsewhere. The less of a field is level, the further noise moves its north.
pub table Place | field: Vector {
  temperate     | vec3(0.0, 20.0, -45.0)
  equator       | vec3(0.0, 40.0, 0.0)
  far_north     | vec3(0.0, 10.0, -55.0)
  weakest       | vec3(0.0, 18.0, 15.0)
}

// 49 microtesla, at a dip of 66 degrees. The fields below it are disturbances of this one.
pub const clean = Place.temperate.field

// 18% stronger, and 31 degrees to the west.
pub const steel: Vector = vec3(-12.0, 20.0, -53.0)

// 40% stronger, and 30 degrees to the east.
pub const strong: Vector = vec3(14.0, 24.0, -63.0)

// As strong, with 17 degrees less dip.
pub const tipped: Vector = vec3(20.0, 25.0, -37.0)

// A field that's turned counterclockwise about the vertical.
pub fn swung(field: Vector, degrees: Int) -> Vector { pose(F64(degrees), 0.0, 0.0).rotate(field) }
