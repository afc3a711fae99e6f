// Notices when the device has made a quarter turn in one steady field.
//
// It goes by the tilt's rotation, which no compass reading changes. The whole orientation follows
// a field that swings, so by that a parked device could seem to have turned.
import math { pi }
import ./blend { Blend }
import ./blips { max_blip_time }
import ./geometry { Rotation, Vector, world_up }
import ./likeness { field_of, mean_with, mismatch }
import ./settings { Field, Settings }
import ./timeline { Elapsed }

// How far the device has to turn in a steady field to show that it may be the Earth's. A magnet
// beside a parked device is steady too, and one that's fixed to the device turns with it.
pub const confirming_turn = pi / 2.0

// The tilt's rotation keeps any bias about the vertical, which can hide part of a real turn.
const min_felt_turn = confirming_turn / 2.0

// The sweeps are slow to update, so they wait for the device to move by a quarter of a degree.
const min_step = pi / 720.0

// A reading whose north is further than this from the recent ones' has swung.
const max_wander = pi / 12.0
const recent_time = 500ms

// It takes this many of a field's readings to make up for a stray. Noise can pass off almost half
// of a nearby field's readings, and those would often be a majority by chance.
const readings_per_stray = 2

pub type TurnWatch {
  visit: Visit? = none,
  // The readings that are interrupting it, which take over if they go on.
  next: Visit? = none,
}

// A reading in the tilt's level frame, which stands for `elapsed`.
type Sighting { reading: Vector, field: Field, rotation: Rotation, elapsed: Elapsed }

// A stay in one field, whose north doesn't jump.
type Visit {
  mean: Field,
  count: F64 = 1.0,
  // The mean of the latest readings, which keeps up with drift.
  recent: Vector,
  blend: Blend = Blend(recent_time),
  // The time of its strays, less what its own readings have since made up for.
  absence: Duration = 0s,
  last_swept: Rotation,
  by_gyroscope: Sweep,
  by_compass: Sweep,
  has_turned: Bool = false,
}

// Two rotations that are about as far apart as any that the device has had. Counting from the first
// one would miss a turn that passes through it.
type Sweep { from: Rotation, to: Rotation }

pub fn TurnWatch.new() -> TurnWatch { TurnWatch {} }

// Takes a reading in the device's axes, and returns the field that the device is in if it has made
// a quarter turn there.
pub fn TurnWatch.follow(
  edit self,
  compass: Vector,
  rotation: Rotation,
  elapsed: Elapsed,
  settings: Settings,
) -> Field? {
  reading = rotation.rotate(compass)
  sighting = Sighting { reading, field: field_of(reading), rotation, elapsed }
  if edit @visit is some(visit) and visit.can_take(sighting, settings) {
    visit.add(sighting)
    if visit.absence == 0s { @next = none }
    return if visit.has_turned { visit.mean } else { none }
  }

  if edit @next is some(next) and next.can_take(sighting, settings) {
    next.add(sighting)
  } else {
    @next = Visit(sighting)
  }

  if edit @visit is some(visit) and visit.absence <= max_blip_time {
    visit.absence += elapsed
  } else {
    self = TurnWatch { visit: @next }
  }

  none
}

fn Visit.new(first: Sighting) -> Visit {
  pose = by_compass(first.rotation, first.reading)
  Visit {
    mean: first.field,
    recent: first.reading,
    last_swept: first.rotation,
    by_gyroscope: Sweep { from: first.rotation, to: first.rotation },
    by_compass: Sweep { from: pose, to: pose },
  }
}

fn Visit.can_take(self, sighting: Sighting, settings: Settings) -> Bool {
  (north, latest) = (@recent.xy(), sighting.reading.xy())
  mismatch(sighting.field, @mean, settings) is none
    and north.dot(latest) >= north.length() * latest.length() * max_wander.cos()
}

fn Visit.add(edit self, sighting: Sighting) {
  @recent += (sighting.reading - @recent) * @blend.add(sighting.elapsed)
  @absence = max(@absence - sighting.elapsed / readings_per_stray, 0s)

  // A few readings that pass for this field, among those of another, show no turn in it. And once
  // it has had its turn, later readings mustn't move the credit to a field nearby.
  if @absence > 0s or @has_turned { return }
  @count += 1.0
  @mean = mean_with(@mean, sighting.field, @count)
  if are_apart(@last_swept, sighting.rotation, min_step) { @sweep_to(sighting.rotation) }
}

fn Visit.sweep_to(edit self, rotation: Rotation) {
  @last_swept = rotation
  @by_gyroscope.add(rotation)
  @by_compass.add(by_compass(rotation, @recent))

  // A gyroscope alone may only have drifted, and a compass alone may only have been swung.
  @has_turned = @by_compass.covers(confirming_turn) and @by_gyroscope.covers(min_felt_turn)
}

fn Sweep.add(edit self, latest: Rotation) {
  far = if closeness(@from, latest) <= closeness(@to, latest) { @from } else { @to }
  if closeness(far, latest) < closeness(@from, @to) { self = Sweep { from: far, to: latest } }
}

fn Sweep.covers(self, angle: F64) -> Bool { are_apart(@from, @to, angle) }

fn are_apart(a: Rotation, b: Rotation, angle: F64) -> Bool {
  closeness(a, b) <= (angle / 2.0).cos()
}

// The cosine of half the angle between two rotations, which is much cheaper than the angle.
fn closeness(a: Rotation, b: Rotation) -> F64 {
  [x, y, z, w] = a.parts
  (x * b.parts[0] + y * b.parts[1] + z * b.parts[2] + w * b.parts[3]).abs()
}

// How the device lies if a reading points north. The reading is in the axes that `rotation` gives.
pub fn by_compass(rotation: Rotation, reading: Vector) -> Rotation {
  Rotation.from_rotation_vector(world_up * reading.x.atan2(reading.y)).times(rotation)
}
