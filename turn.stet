// Notices when the device has made a quarter turn in one steady field.
//
// It goes by the tilt's rotation, which no compass reading changes. The whole orientation follows
// a field that swings, so by that a parked device could seem to have turned.
import math { pi }
import extra/space
import ./blend { Blend, fading }
import ./blips { max_blip_time }
import ./geometry { Rotation, Vector, world_up }
import ./likeness { field_of, is_nearer, mean_with, mismatch, passes_for }
import ./load { Gauge, Load }
import ./settings { Field, Settings }
import ./sweep { Sweep, are_apart }
import ./timeline { Elapsed }

// How far the device has to turn in a steady field to show that it may be the Earth's. A magnet
// beside a parked device is steady too, and one that's fixed to the device turns with it.
pub const confirming_turn = pi / 2.0

// The tilt's rotation keeps any bias about the vertical, which can hide part of a real turn.
const min_felt_turn = confirming_turn / 2.0

// By a tipped estimate, the compass can show a quarter turn in a much shorter bend. So there the
// gyroscope has to show 80 degrees, which leaves room for what the tipping hides from it.
const min_felt_bend = pi * 4.0 / 9.0

// How much of a turn the compass has to show if the device was being pushed at both ends of it.
const min_pushed_turn = confirming_turn * 1.5

// The sweeps are slow to update, so they wait for the device to move by a quarter of a degree.
const min_step = pi / 720.0

// A bias can cancel a slow turn, so north moving by a degree updates them too.
const min_north_step = pi / 180.0

// A reading whose north is further than this from the recent ones' has swung.
const max_wander = pi / 12.0
const recent_time = 500ms
const smoothing_time = 30ms

// In radians, 4 degrees. The recent mean may lag by this much, however small max_bias is.
const min_allowed_lag = pi / 45.0

// It takes this many of a field's readings to make up for a stray. Noise can pass off almost half
// of a nearby field's readings, and those would often be a majority by chance.
const readings_per_stray = 2

pub type TurnWatch {
  visit: Visit? = none,
  // The readings that are interrupting it, which take over if they go on.
  next: Visit? = none,
}

// A reading in the tilt's level frame, which stands for `elapsed`.
type Sighting {
  reading: Vector,
  field: Field,
  rotation: Rotation,
  gauge: Gauge,
  elapsed: Elapsed,
  known: [Field?; 2],
}

// A stay in one field, whose north doesn't jump.
type Visit {
  mean: Field,
  count: F64 = 1.0,
  // The time of its strays, less what its own readings have since made up for.
  absence: Duration = 0s,
  poses: Poses,
  // How much of a quarter turn the gyroscope has to show.
  felt_turn: F64 = min_felt_turn,
}

// The ways that the device has lain in one field. It's given rotations that follow the gyroscope,
// and readings in the axes that those give.
pub type Poses {
  // The mean of the latest readings, which keeps up with drift.
  pub readonly recent: Vector,
  // How far the latest readings have been ahead of it, on average.
  lag: Vector = Vector.zero(),
  // The latest reading, with the worst of a fast compass's noise smoothed away.
  latest: Vector,
  blend: Blend = Blend(recent_time),
  swept_rotation: Rotation,
  swept_recent: Vector,
  by_gyroscope: Sweep,
  // Noise adds to the turn that single readings show, and drift to the one that their mean shows,
  // since that lags. So the compass only shows what both do.
  by_readings: Sweep,
  by_recent: Sweep,
  lightest_load: Load,
}

pub fn TurnWatch.new() -> TurnWatch { TurnWatch {} }

// Takes a reading in the device's axes, and returns the field that the device is in if it has made
// a quarter turn there. A known field starts a stay of its own, even after one that it passes for.
pub fn TurnWatch.follow(
  edit self,
  compass: Vector,
  rotation: Rotation,
  elapsed: Elapsed,
  settings: Settings,
  known: [Field?; 2],
  gauge: Gauge,
) -> Field? {
  reading = rotation.rotate(compass)
  sighting = Sighting { reading, field: field_of(reading), rotation, gauge, elapsed, known }
  if edit @visit is some(visit) and visit.can_take(sighting, settings) {
    visit.add(sighting, settings)
    if visit.absence == 0s { @next = none }
    return if visit.has_turned() { visit.mean } else { none }
  }

  if edit @next is some(next) and next.can_take(sighting, settings) {
    next.add(sighting, settings)
  } else {
    @next = Visit(sighting)
  }

  if edit @visit is some(visit) and visit.absence <= max_blip_time {
    visit.absence += elapsed
  } else {
    self = TurnWatch { visit: @next }
  }

  none
}

fn Visit.new(first: Sighting) -> Visit {
  Visit { mean: first.field, poses: Poses(first.rotation, first.reading, first.gauge.load) }
}

fn Visit.can_take(self, sighting: Sighting, settings: Settings) -> Bool {
  // As a bend tips the estimate, the dip moves, and so does north, quickly if the field is steep.
  if sighting.gauge.shows_push(settings) {
    return mismatch(sighting.field, @mean, settings) != :strength
      and space.angle_between(@poses.recent, sighting.reading) <= max_wander
  }

  passes_for(sighting.field, @mean, settings)
    and not sighting.known.any(known => is_nearer(sighting.field, known, @mean, settings))
    and point_alike(@poses.recent, sighting.reading, max_wander)
}

fn Visit.add(edit self, sighting: Sighting, settings: Settings) {
  @poses.add_reading(sighting.reading, sighting.elapsed)
  if sighting.gauge.shows_push(settings) { @mean.dip = field_of(@poses.recent).dip }
  @absence = max(@absence - sighting.elapsed / readings_per_stray, 0s)

  // A few readings that pass for this field, among those of another, show no turn in it. And once
  // it has had its turn, later readings mustn't move the credit to a field nearby.
  if @absence > 0s or @has_turned() { return }
  @count += 1.0
  @mean = mean_with(@mean, sighting.field, @count)
  if sighting.gauge.shows_push(settings) { @felt_turn = min_felt_bend }
  @poses.sweep_to(sighting.rotation, sighting.gauge, settings)
}

fn Visit.has_turned(self) -> Bool { @poses.show_turn(@felt_turn) }

pub fn Poses.new(rotation: Rotation, reading: Vector, load: Load) -> Poses {
  Poses {
    recent: reading,
    latest: reading,
    swept_rotation: rotation,
    swept_recent: reading,
    by_gyroscope: Sweep(rotation),
    by_readings: Sweep(by_compass(rotation, reading)),
    by_recent: Sweep(by_compass(rotation, reading)),
    lightest_load: load,
  }
}

pub fn Poses.add_reading(edit self, reading: Vector, elapsed: Elapsed) {
  share = @blend.add(elapsed)
  @recent += (reading - @recent) * share
  @lag += (reading - @recent - @lag) * share
  @latest += (reading - @latest) * fading(elapsed, smoothing_time)
}

pub fn Poses.sweep_to(edit self, rotation: Rotation, gauge: Gauge, settings: Settings) {
  @lightest_load = min(@lightest_load, gauge.load)
  has_moved = are_apart(@swept_rotation, rotation, min_step)
    or not point_alike(@swept_recent, @recent, min_north_step)
  if not has_moved or @show_turn(confirming_turn) { return }
  (@swept_rotation, @swept_recent) = (rotation, @recent)
  @by_gyroscope.add(rotation)
  @by_readings.add(by_compass(rotation, @latest))

  // A mean that can't keep up shows more of a turn than there was, so it's no check on noise.
  if not gauge.shows_push(settings) and @is_swinging(settings) { return }

  // A push moves the compass's north. If both ends of a turn had one, their errors could add up.
  pose = by_compass(rotation, @recent)
  if gauge.is_heavier(gauge.load, @lightest_load, settings) {
    @by_recent.compare(pose)
  } else {
    @by_recent.add(pose)
  }
}

// Whether north is moving plainly faster than a bias could make it drift.
fn Poses.is_swinging(self, settings: Settings) -> Bool {
  allowed_lag = 1.4 * settings.max_bias * recent_time.float_seconds()
  not point_alike(@recent, @recent + @lag, allowed_lag.clamp(min_allowed_lag, pi))
}

// Whether the compass has shown a quarter turn, and the gyroscope one of `felt` radians. A
// gyroscope alone may only have drifted, and a compass alone may only have been swung.
pub fn Poses.show_turn(self, felt: F64) -> Bool {
  @by_readings.covers(confirming_turn)
    and (@by_recent.covers(confirming_turn) or @by_readings.covers(min_pushed_turn))
    and @by_gyroscope.covers(felt)
}

// Whether two readings' norths are within an angle of each other.
fn point_alike(a: Vector, b: Vector, angle: F64) -> Bool {
  a.xy().dot(b.xy()) >= a.xy().length() * b.xy().length() * angle.cos()
}

// How the device lies if a reading points north. The reading is in the axes that `rotation` gives.
fn by_compass(rotation: Rotation, reading: Vector) -> Rotation {
  Rotation.from_rotation_vector(world_up * reading.x.atan2(reading.y)).times(rotation)
}
