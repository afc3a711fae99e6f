// Finds how far apart any two of a series of rotations are, without keeping them all.
//
// It keeps those that go furthest each way about 13 axes, and compares them with each other. A
// single pair wouldn't do, since rocking about one axis would then hide a wider turn about another.
import vectors { vec3 }
import ./geometry { Rotation, Vector }

const axis_count = 13
const axes = cube_axes()

pub type Sweep {
  first: Rotation,
  // For each axis, the turns from the first rotation that go least and most far about it.
  extremes: [[Extreme; 2]; axis_count] = [[Extreme {}; 2]; axis_count],
  // The closeness of the two that are furthest apart.
  least_closeness: F64 = 1.0,
}

type Extreme { turn: Rotation = Rotation.identity(), reach: F64 = 0.0 }

pub fn Sweep.new(first: Rotation) -> Sweep { Sweep { first } }

pub fn Sweep.add(edit self, latest: Rotation) {
  turn = latest.times(@first.inverse())
  [x, y, z, w] = turn.parts
  shorter_way = if w < 0.0 { -vec3(x, y, z) } else { vec3(x, y, z) }
  var is_extreme = false
  for index, axis in axes {
    reach = shorter_way.dot(axis)
    edit extreme = @extremes[index][if reach < 0.0 { 0 } else { 1 }]
    if reach.abs() > extreme.reach {
      extreme = Extreme { turn, reach: reach.abs() }
      is_extreme = true
    }
  }

  if is_extreme { @compare(latest) }
}

// Measures a rotation against those that are kept, without keeping it.
pub fn Sweep.compare(edit self, latest: Rotation) {
  turn = latest.times(@first.inverse())
  for index in 0..axis_count {
    [low, high] = @extremes[index]
    @least_closeness =
      min(@least_closeness, min(closeness(low.turn, turn), closeness(high.turn, turn)))
  }
}

pub fn Sweep.covers(self, angle: F64) -> Bool { @least_closeness <= (angle / 2.0).cos() }

pub fn are_apart(a: Rotation, b: Rotation, angle: F64) -> Bool {
  closeness(a, b) <= (angle / 2.0).cos()
}

// The cosine of half the angle between two rotations, which is much cheaper than the angle.
fn closeness(a: Rotation, b: Rotation) -> F64 {
  [x, y, z, w] = a.parts
  (x * b.parts[0] + y * b.parts[1] + z * b.parts[2] + w * b.parts[3]).abs()
}

// The lines through the middle of a cube and its faces, edges and corners.
fn cube_axes() -> [Vector; axis_count] {
  var all = [Vector.zero(); axis_count]
  for index in 0..axis_count {
    all[index] = vec3(F64(index % 3 - 1), F64(index / 3 % 3 - 1), F64(index / 9 - 1))
  }

  all
}
