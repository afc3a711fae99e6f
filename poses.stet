// Measures how far the device has turned in one field, by both the gyroscope and the compass.
//
// Two watchers each keep their own poses, since they ask different things of different readings.
// - A candidate asks whether a new field may replace the expected one. Its turn has to be made in
//   the readings that make up its wait. It goes by the whole orientation, less the compass's
//   corrections. That's free of the bias that the compass has taught, so the whole turn must show.
// - A stay asks whether a known field has had its turn, so that it can come back without one. The
//   expected field has no candidate, and its readings steer the orientation. So a stay goes by the
//   tilt's rotation alone, which keeps that bias, and asks less of the gyroscope.
import math { pi }
import ./blend { Blend, fading }
import ./geometry { Rotation, Vector, about_up }
import ./likeness { field_of }
import ./load { Gauge, Load }
import ./settings { Field, Settings }
import ./sweep { Sweep, are_apart }
import ./timeline { Elapsed }

// How far the device has to turn in a steady field to show that it may be the Earth's. A magnet
// beside a parked device is steady too, and one that's fixed to the device turns with it.
pub const confirming_turn = pi / 2.0

// How much of a turn the compass has to show if the device was being pushed at both ends of it.
const min_pushed_turn = confirming_turn * 1.5

// The sweeps are slow to update, so they wait for the device to move by a quarter of a degree.
const min_step = pi / 720.0

// A bias can cancel a slow turn, so north moving by a degree updates them too.
const min_north_step = pi / 180.0

const recent_time = 500ms
const smoothing_time = 30ms

// In radians, 4 degrees. The recent mean may lag by this much, however small max_bias is.
const min_allowed_lag = pi / 45.0

// A compass reading that stands for `elapsed`, and how the device lay when it was taken.
pub data Sighting {
  rotation: Rotation,
  // The reading in the axes that the rotation gives, and its strength and dip.
  reading: Vector,
  field: Field,
  gauge: Gauge,
  elapsed: Elapsed,
}

// The ways that the device has lain in one field. It's given rotations that follow the gyroscope,
// and readings in the axes that those give.
pub type Poses {
  // The mean of the latest readings, which keeps up with drift.
  pub readonly recent: Vector,
  // How far the latest readings have been ahead of it, on average.
  lag: Vector = Vector.zero(),
  // The latest reading, with the worst of a fast compass's noise smoothed away.
  latest: Vector,
  blend: Blend = Blend(recent_time),
  swept_rotation: Rotation,
  swept_recent: Vector,
  by_gyroscope: Sweep,
  // Noise adds to the turn that single readings show, and drift to the one that their mean shows,
  // since that lags. So the compass only shows what both do.
  by_readings: Sweep,
  by_recent: Sweep,
  lightest_load: Load,
}

pub fn Sighting.new(
  rotation: Rotation,
  reading: Vector,
  gauge: Gauge,
  elapsed: Elapsed,
) -> Sighting {
  Sighting { rotation, reading, field: field_of(reading), gauge, elapsed }
}

pub fn Poses.new(rotation: Rotation, reading: Vector, load: Load) -> Poses {
  Poses {
    recent: reading,
    latest: reading,
    swept_rotation: rotation,
    swept_recent: reading,
    by_gyroscope: Sweep(rotation),
    by_readings: Sweep(by_compass(rotation, reading)),
    by_recent: Sweep(by_compass(rotation, reading)),
    lightest_load: load,
  }
}

pub fn Poses.add_reading(edit self, reading: Vector, elapsed: Elapsed) {
  share = @blend.add(elapsed)
  @recent += (reading - @recent) * share
  @lag += (reading - @recent - @lag) * share
  @latest += (reading - @latest) * fading(elapsed, smoothing_time)
}

// Gives a field the dip of the latest readings. A bend moves the dip, so its mean would fall
// behind.
pub fn Poses.follow_bend(self, edit mean: Field) { mean.dip = field_of(@recent).dip }

pub fn Poses.sweep_to(edit self, rotation: Rotation, gauge: Gauge, settings: Settings) {
  @lightest_load = min(@lightest_load, gauge.load)
  has_moved = are_apart(@swept_rotation, rotation, min_step)
    or not point_alike(@swept_recent, @recent, min_north_step)
  if not has_moved or @show_turn(confirming_turn) { return }
  (@swept_rotation, @swept_recent) = (rotation, @recent)
  @by_gyroscope.add(rotation)
  @by_readings.add(by_compass(rotation, @latest))

  // A mean that can't keep up shows more of a turn than there was, so it's no check on noise.
  if not gauge.shows_push(settings) and @is_swinging(settings) { return }

  // A push moves the compass's north. If both ends of a turn had one, their errors could add up.
  pose = by_compass(rotation, @recent)
  if gauge.is_heavier(gauge.load, @lightest_load, settings) {
    @by_recent.compare(pose)
  } else {
    @by_recent.add(pose)
  }
}

// Whether north is moving plainly faster than a bias could make it drift.
fn Poses.is_swinging(self, settings: Settings) -> Bool {
  allowed_lag = 1.4 * settings.max_bias * recent_time.float_seconds()
  not point_alike(@recent, @recent + @lag, allowed_lag.clamp(min_allowed_lag, pi))
}

// Whether the compass has shown a quarter turn, and the gyroscope one of `felt` radians. A
// gyroscope alone may only have drifted, and a compass alone may only have been swung.
pub fn Poses.show_turn(self, felt: F64) -> Bool {
  @by_readings.covers(confirming_turn)
    and (@by_recent.covers(confirming_turn) or @by_readings.covers(min_pushed_turn))
    and @by_gyroscope.covers(felt)
}

// Whether two readings' norths are within an angle of each other.
pub fn point_alike(a: Vector, b: Vector, angle: F64) -> Bool {
  a.xy().dot(b.xy()) >= a.xy().length() * b.xy().length() * angle.cos()
}

// How the device would lie if its heading had followed the gyroscope alone. That would have turned
// it further by `missed` radians.
pub fn by_gyroscope(rotation: Rotation, missed: F64) -> Rotation {
  if missed == 0.0 { rotation } else { about_up(missed).times(rotation) }
}

// How the device lies if a reading points north. The reading is in the axes that `rotation` gives.
fn by_compass(rotation: Rotation, reading: Vector) -> Rotation {
  about_up(reading.x.atan2(reading.y)).times(rotation)
}
