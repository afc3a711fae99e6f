// Tracks which way is up, from the gyroscope and the accelerometer.
import vectors { vec3 }
import ./bias { lesson, limited }
import ./blend { Blend }
import ./geometry {
  Rotation, Vector, is_readable, is_unit, is_within, max_reading, renormalized, turned_on_level,
  world_up,
}
import ./load { Gauge }
import ./push { PushWatch }
import ./rest { Motion }
import ./settings { Settings }
import ./timeline { Elapsed }

// Whether gravity corrected the tilt on a step, or why it didn't.
pub type GravityUse = used | too_weak | too_strong

pub type Tilt {
  // Takes the device's axes to a level frame, whose z is up and whose heading is arbitrary.
  pub readonly rotation: Rotation = Rotation.identity(),
  // The gyroscope's bias, as far as gravity or a rest has shown it.
  pub readonly bias: Vector,
  // During a rest, the rotation that it began with.
  parked: Rotation? = none,
  blend: Blend,
  pushes: PushWatch = PushWatch(),
}
  claim is_unit(@rotation)
  claim is_within(@bias, max_reading)

pub fn Tilt.new(settings: Settings) -> Tilt {
  Tilt { bias: settings.initial_bias, blend: Blend(settings.tilt_time) }
}

pub fn Tilt.is_known(self) -> Bool { @blend.has_started() }

pub fn Tilt.is_at_rest(self) -> Bool { @parked is not none }

// Says how far a push may have tipped it.
pub fn Tilt.gauge(self) -> Gauge { @pushes.gauge() }

// Call this with what `correct` returned. That gravity was left out is a sign of shaking.
//
// It's a separate call so that `correct` can claim to change nothing for an acceleration that it
// leaves out. This one is never given the acceleration, so its value can't leave a trace. The
// branch is here because one in `Filter.update` would slow the proofs about several calls.
pub fn Tilt.note_verdict(edit self, gravity: GravityUse, elapsed: Elapsed, settings: Settings) {
  claim identical(self, Tilt { ..old self, pushes: @pushes })

  if gravity != :used { @pushes.skip(elapsed, settings) }
}

// Has the next trustworthy reading set the tilt outright.
pub fn Tilt.restart(edit self) { @blend.restart() }

// Which way is up, in the device's axes.
pub fn Tilt.up(self) -> Vector {
  claim (result.dot(result) - 1.0).abs() <= 1e-12
  claim is_within(result, 1.01)

  @rotation.inverse().rotate(world_up)
}

pub fn Tilt.without_gravity(self, acceleration: Vector, settings: Settings) -> Vector {
  claim if is_readable(acceleration) { result.is_finite() }

  acceleration - @up() * settings.gravity
}

// Turns by a sample's rate, unless the device is at rest.
pub fn Tilt.follow(edit self, motion: Motion, rate: Vector, elapsed: Elapsed, settings: Settings) {
  claim if is_within(old @bias, settings.max_bias) { is_within(@bias, settings.max_bias) }

  match motion {
    :resting(bias) => @rest(bias, settings)
    :setting_off(held) => {
      @advance(held.rate, held.span)
      @advance(rate, elapsed)
    }
    :moving => @advance(rate, elapsed)
  }
}

fn Tilt.advance(edit self, rate: Vector, elapsed: Duration) {
  @parked = none
  turn = Rotation.from_rotation_vector((rate - @bias) * elapsed.float_seconds())
  @rotation = renormalized(@rotation.times(turn))
}

fn Tilt.rest(edit self, bias: Vector, settings: Settings) {
  // It takes a check to show that a mean of readings is a number.
  if not bias.is_finite() { panic("a mean of readings is a number") }
  @bias = limited(bias, settings)
  @parked = @parked else @rotation
}

// Nudges the tilt toward the measured acceleration, if that looks like gravity alone.
pub fn Tilt.correct(
  edit self,
  acceleration: Vector,
  elapsed: Elapsed,
  settings: Settings,
) -> GravityUse {
  claim if result != :used { identical(self, old self) }
  claim if is_within(old @bias, settings.max_bias) { is_within(@bias, settings.max_bias) }

  verdict = judge_gravity(acceleration, settings)
  if verdict != :used { return verdict }

  felt = @rotation.rotate(acceleration)
  error = turn_to_up(felt)
  is_teaching = @blend.is_settled() and not @is_at_rest()
  share = @blend.add(elapsed)
  if @blend.is_settled() { @pushes.note_correction(error * share) }
  @pushes.add(felt, share, elapsed, settings)
  if is_teaching {
    change = lesson(@rotation.inverse().rotate(error), share, elapsed, settings)
    @bias = limited(@bias + change, settings)
  }

  @rotation = renormalized(Rotation.from_rotation_vector(error * share).times(@rotation))

  // Corrections that go round in a circle, as a vibration's can, add up to a turn on the level.
  if @parked is some(start) {
    @rotation = turned_on_level(@rotation, -level_turn(start, @rotation))
  }

  :used
}

// How much of the turn from one rotation to another is about the world's vertical, in radians.
fn level_turn(from: Rotation, to: Rotation) -> F64 {
  [_, _, z, w] = to.times(from.inverse()).parts
  2.0 * z.atan2(w)
}

pub fn judge_gravity(acceleration: Vector, settings: Settings) -> GravityUse {
  size = acceleration.length()
  margin = settings.gravity * settings.gravity_tolerance
  if size < settings.gravity - margin { return :too_weak }
  if size > settings.gravity + margin { return :too_strong }
  :used
}

// The shortest turn that takes a direction to straight up, as an axis times an angle. A cross
// product alone would fade to nothing for an estimate that's upside down.
fn turn_to_up(direction: Vector) -> Vector {
  sideways = direction.x.hypot(direction.y)
  angle = sideways.atan2(direction.z)

  // A smaller number has too few digits to divide by.
  if sideways < F64.smallest_normal() { return vec3(angle, 0.0, 0.0) }
  vec3(direction.y / sideways, -direction.x / sideways, 0.0) * angle
}
