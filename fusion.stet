// A complementary filter that folds gyroscope, accelerometer and optional compass readings into one
// orientation.

pub module

must only panic explicitly

import ./dispute { Side }
import ./geometry { is_readable, is_unit, is_within, renormalized, up_of }
import ./heading { Heading, is_swung_or_absent }
import ./rest { Rest }
import ./settings as options
import ./tilt { Tilt, judge_gravity }
import ./timeline { Elapsed, Timeline }
import ./window { Mean }

// Three axes of a reading. Make one with `vectors.vec3(x, y, z)`.
pub type Vector = geometry.Vector

// A unit quaternion from extra/space. `rotate` takes a vector from the device's axes to the
// world's, where x is east, y is magnetic north and z is up.
pub type Rotation = geometry.Rotation

// Every setting has a default, as in `Settings { max_gap: 200ms }`.
pub type Settings = options.Settings
pub type Angle = options.Angle
pub type Field = options.Field
pub type GyroscopeRange = options.GyroscopeRange
pub type Rate = options.Rate
pub type RestTime = options.RestTime
pub type Span = options.Span
pub type Strength = options.Strength
pub type Tolerance = options.Tolerance

// Whether gravity corrected the tilt on a step, or why it didn't.
pub type GravityUse = tilt.GravityUse

// Whether the compass corrected the heading on a step, or why it didn't.
pub type CompassUse = heading.CompassUse

// What the sensors read at one time. All of them have to use the same right-handed axes.
pub data Sample {
  // When the readings were taken, counted from any fixed start.
  time: Duration,
  // The rate of turn since the last sample, in radians per second.
  gyroscope: Vector,
  // At rest this points up, and is as long as `Settings.gravity`.
  accelerometer: Vector,
  // The magnetic field in any unit, if there's a new reading. It has to be calibrated already.
  compass: Vector? = none,
  // Whether you know that the device is moving, as when its wheels turn. It only rules out rest.
  moving: Bool = false,
}

// What the filter made of a sample that it accepted.
pub data Step {
  orientation: Rotation,
  // The acceleration with gravity removed, in the device's axes and the accelerometer's unit.
  linear_acceleration: Vector,
  gravity: GravityUse,
  compass: CompassUse,
  alignment: Alignment,
  // Whether the device is at rest. That takes a `Settings.rest_time`.
  at_rest: Bool,
}

// How much of the orientation has been set by a reference since the start, a jump in time or a
// saturated sample. The rest is only a guess, and with `:nothing` so is the linear acceleration.
pub type Alignment = nothing | tilt | tilt_and_heading

// Why a sample was rejected.
pub table Rejection | message: Str {
  bad_gyroscope     | "the gyroscope reading isn't a number, or is over a billion"
  bad_accelerometer | "the accelerometer reading isn't a number, or is over a billion"
  saturated         | "the gyroscope reading is at or past gyroscope_range"
  out_of_order      | "the sample isn't later than the last one that was accepted"
  time_jump         | "the sample is more than max_gap from the last one that was accepted"
}

Rejection is Shown {
  fn text(self) -> Text { @message }
}

pub type Filter {
  pub readonly accepted: Int = 0,
  pub readonly rejected: Int = 0,
  settings: Settings,
  timeline: Timeline = Timeline(),
  tilt: Tilt,
  heading: Heading,
  rest: Rest = Rest(),
  // Whether a sample has been saturated since the last one that was accepted.
  was_saturated: Bool = false,
}
  claim is_within(@tilt.bias, @settings.max_bias)
  // A field that was given is never replaced.
  claim if @settings.local_field is not none {
    identical(@heading.expected_field(), @settings.local_field)
  }
  claim if @settings.rest_time is none { @rest.held_back() is none }
  claim if @settings.gyroscope_range is none { not @was_saturated }
  // Saturation ends a stretch, and nothing else that ends one leaves anything held back.
  claim if @was_saturated {
    not @rest.has_stretch()
  } else {
    @rest.has_stretch() or @rest.held_back() is none
  }
  claim if @timeline.unconfirmed_jump is some(jump) {
    @timeline.last_accepted is some(last) and (jump - last).abs() > @settings.max_gap
  }

pub fn Filter.new(settings: Settings = Settings {}) -> Filter {
  Filter { settings, tilt: Tilt(settings), heading: Heading(settings) }
}

// Folds in the next sample. If it's rejected, the filter is still ready for the one after it.
pub fn Filter.update(edit self, sample: Sample) -> Step fails Rejection {
  claim identical(@settings, old @settings)
  claim @accepted == old @accepted + if succeeds { 1 } else { 0 }
  claim @rejected == old @rejected + if fails { 1 } else { 0 }
  claim if fails { identical(@orientation(), (old self).orientation()) }
  claim if fails { identical(@bias(), (old self).bias()) }
  claim if fails and not (fails :saturated) {
    identical(self, Filter { ..old self, rejected: @rejected, timeline: @timeline })
  }

  // The compass has no say in whether a sample is accepted.
  spec is_intact = is_readable(sample.gyroscope) and is_readable(sample.accelerometer)
  spec is_sound = is_intact and not reaches_range(sample.gyroscope, old @settings)
  spec last = old @timeline.last_accepted
  claim if succeeds {
    is_sound and @timeline.last_accepted == sample.time
  } else {
    @timeline.last_accepted == last
  }

  claim if is_sound and last is none { succeeds }
  claim if is_sound and follows(last, sample.time, @settings) { succeeds }
  claim (fails :bad_gyroscope) == not is_readable(sample.gyroscope)
  claim (fails :bad_accelerometer) == (is_readable(sample.gyroscope) and not is_intact)
  claim (fails :saturated) == (is_intact and not is_sound)

  // Saturation ends a quiet stretch, and leaves neither tilt nor heading known. It keeps the
  // expected field, and what a rest had held back.
  claim @was_saturated == ((fails :saturated) or (fails and old @was_saturated))
  claim if fails :saturated {
    not @tilt.is_known()
      and not @heading.is_known()
      and not @rest.has_stretch()
      and identical(@heading.expected_field(), (old @heading).expected_field())
      and identical(@rest.held_back(), (old @rest).held_back())
  }

  // A repeated sample is rejected. So is a late or a jumping one, unless it confirms a jump.
  spec jump = old @timeline.unconfirmed_jump
  claim if is_sound and last == sample.time { fails :out_of_order }
  claim if is_sound and last is some(time) and not follows(last, sample.time, @settings) {
    if follows(jump, sample.time, @settings) {
      succeeds
    } else if (sample.time - time).abs() > @settings.max_gap {
      fails :time_jump
    } else {
      fails :out_of_order
    }
  }

  // Only the latest jump can be confirmed, and only until a sample is accepted.
  claim if succeeds {
    @timeline.unconfirmed_jump is none
  } else if fails :time_jump {
    @timeline.unconfirmed_jump == sample.time
  } else {
    @timeline.unconfirmed_jump == jump
  }

  claim if succeeds {
    (result.gravity == :used) == is_near_gravity(sample.accelerometer, @settings)
  }

  // Without gravity, the tilt is as the gyroscope turned it, counting what a rest had held back.
  // With neither reference, nothing is learned.
  spec span = time_covered(last, sample.time, old @settings)
  spec turn = measured_turn(sample.gyroscope, old @tilt.bias, span)
  spec owed = if span > 0s or old @was_saturated { (old @rest).held_back() } else { none }
  claim if succeeds and result.gravity != :used {
    identical(@tilt.rotation, renormalized(made_up(old @tilt, owed).times(turn)))
      and identical(@tilt.bias, old @tilt.bias)
  }

  claim if succeeds and result.gravity != :used and result.compass != :used {
    identical(@bias(), (old self).bias())
  }

  // Only a rest holds anything back.
  claim if succeeds { (@rest.held_back() is not none) == result.at_rest }
  claim if succeeds { result.at_rest == @tilt.is_at_rest() }

  // At rest, the compass has no part in the bias.
  claim if succeeds and result.at_rest { @heading.adds_no_bias() }

  // A rest takes rest_time of samples that follow on, are unmarked and have their gravity used.
  claim if succeeds and result.at_rest {
    @settings.rest_time is some(wait) and @rest.quiet_time() >= wait
  }

  claim if succeeds and @settings.rest_time is not none {
    is_quiet =
      span > 0s and not old @was_saturated and not sample.moving and result.gravity == :used
    @rest.quiet_time() <= if is_quiet { (old @rest).quiet_time() + span } else { 0s }
  }

  // A swing's reading is left out until recovery_time is up. It's judged by the orientation that
  // the sample gives without it. proved.stet has the rule for a whole swing.
  spec seen = if old @was_saturated { 0s } else { span }
  claim if succeeds and result.compass != :used {
    @heading.has_same_estimate((old @heading).coasted(@tilt, span, seen, result.gravity, @settings))
  }

  spec doubt = (old @heading).time_in_doubt() + span
  claim if succeeds and span > 0s { @heading.time_in_doubt() <= doubt }
  claim if succeeds and span > 0s and doubt < @settings.recovery_time {
    orientation =
      (old @heading).coasted(@tilt, span, seen, result.gravity, @settings).apply_to(@tilt)
    every side: Side {
      if (old @heading).can_resist(side, @settings)
          and is_swung_or_absent(sample.compass, orientation, side, @settings) {
        result.compass != :used and @heading.can_resist(side, @settings)
      }
    }
  }

  claim if succeeds { (result.compass == :absent) == (sample.compass is none) }
  claim if succeeds { identical(result.orientation, @orientation()) }

  // The linear acceleration is the reading less gravity, which has its set size along `up`.
  claim if succeeds {
    identical(result.linear_acceleration, sample.accelerometer - @up() * @settings.gravity)
  }

  // It's always a number.
  claim if succeeds { result.linear_acceleration.is_finite() }

  // A reference that was used is reported in the alignment.
  claim if succeeds { result.alignment == @alignment() }
  claim if succeeds and result.gravity != :used {
    @tilt.is_known() == (span > 0s and (old @tilt).is_known())
  }

  claim if succeeds and result.compass != :used {
    @heading.is_known() == (span > 0s and (old @heading).is_known())
  }

  claim if succeeds and result.gravity == :used { result.alignment != :nothing }
  claim if succeeds and result.compass == :used { result.alignment == :tilt_and_heading }

  elapsed = @admit(sample) catch reason {
    @rejected += 1
    fail reason
  }

  prove elapsed == span
  @accepted += 1
  motion = @rest.follow(readings_for_rest(sample, elapsed, @settings), @settings)
  if motion is :resting(_) {
    @heading.note_rest(sample.gyroscope, @tilt, elapsed, @settings)
  }

  @tilt.follow(motion, sample.gyroscope, elapsed, @settings)

  // The references' readings don't stand for time that was lost to saturation, or the first would
  // outweigh those that it's averaged with.
  observed: Elapsed = if replace(edit @was_saturated, false) { 0s } else { elapsed }
  gravity = @tilt.correct(sample.accelerometer, observed, @settings)
  prove if gravity != :used { motion is not :resting(_) }
  @tilt.note_verdict(gravity, observed, @settings)
  @heading.advance(@tilt, elapsed, observed, @settings)
  if gravity == :used { @heading.yield_to_gravity(@tilt, observed, @settings) }
  prove if gravity != :used {
    not @tilt.is_at_rest() and identical(@tilt.bias, old @tilt.bias)
  }

  compass = @heading.correct(sample.compass, @tilt, @settings)
  Step {
    orientation: @orientation(),
    linear_acceleration: @tilt.without_gravity(sample.accelerometer, @settings),
    gravity,
    compass,
    alignment: @alignment(),
    at_rest: @tilt.is_at_rest(),
  }
}

// A sample's readings, or none if it can't be part of a rest.
fn readings_for_rest(sample: Sample, elapsed: Elapsed, settings: Settings) -> Mean? {
  if settings.rest_time is none or sample.moving { return none }
  if judge_gravity(sample.accelerometer, settings) != :used { return none }
  Mean { span: elapsed, rate: sample.gyroscope, acceleration: sample.accelerometer }
}

// Decides whether to accept a sample, and returns the time to advance by.
fn Filter.admit(edit self, sample: Sample) -> Elapsed fails Rejection {
  if not is_readable(sample.gyroscope) { fail :bad_gyroscope }
  if not is_readable(sample.accelerometer) { fail :bad_accelerometer }
  if is_saturated(sample.gyroscope, @settings) {
    @tilt.restart()
    @heading.find_afresh()
    @rest.interrupt()
    @was_saturated = true
    fail :saturated
  }

  match @timeline.place(sample.time, @settings.max_gap) {
    :follows(elapsed) => elapsed
    :starts => {
      @tilt.restart()
      @heading.restart(@settings)
      @rest.restart()
      0s
    }
    :out_of_order => fail :out_of_order
    :jumps => fail :time_jump
  }
}

fn is_saturated(rate: Vector, settings: Settings) -> Bool {
  claim if is_readable(rate) { result == reaches_range(rate, settings) }

  range = settings.gyroscope_range else return false
  rate.x.abs() >= range or rate.y.abs() >= range or rate.z.abs() >= range
}

// The orientation after the last sample that was accepted.
pub fn Filter.orientation(self) -> Rotation {
  claim is_unit(result)

  // It has the tilt of `up`, which no compass reading changes, to within rounding.
  claim is_within(up_of(result) - @up(), 1e-11)

  @heading.apply_to(@tilt)
}

// The tilt alone, as the unit vector that points up in the device's axes.
pub fn Filter.up(self) -> Vector {
  claim (result.dot(result) - 1.0).abs() <= 1e-12

  @tilt.up()
}

// What the gyroscope is believed to read at rest, in radians per second.
pub fn Filter.bias(self) -> Vector {
  // Each axis is a number, and is within the limit.
  spec limit = @settings.max_bias
  claim result.x.abs() <= limit and result.y.abs() <= limit and result.z.abs() <= limit

  @heading.bias(@tilt, @settings)
}

pub fn Filter.alignment(self) -> Alignment {
  if not @tilt.is_known() { return :nothing }
  if @heading.is_known() { :tilt_and_heading } else { :tilt }
}

// The definitions below are only for claims.

spec fn follows(earlier: Duration?, time: Duration, settings: Settings) -> Bool {
  earlier is some(start) and 0s < time - start <= settings.max_gap
}

spec fn time_covered(last: Duration?, time: Duration, settings: Settings) -> Duration {
  if last is some(start) and follows(last, time, settings) { time - start } else { 0s }
}

internal spec fn reaches_range(rate: Vector, settings: Settings) -> Bool {
  settings.gyroscope_range is some(range)
    and not (-range < rate.x < range and -range < rate.y < range and -range < rate.z < range)
}

spec fn is_near_gravity(acceleration: Vector, settings: Settings) -> Bool {
  margin = settings.gravity * settings.gravity_tolerance
  settings.gravity - margin <= acceleration.length() <= settings.gravity + margin
}

// The turn that a gyroscope's reading stands for, once the bias is taken out.
spec fn measured_turn(rate: Vector, bias: Vector, span: Duration) -> Rotation {
  Rotation.from_rotation_vector((rate - bias) * span.float_seconds())
}

// A tilt's rotation, once it has made the turn of any readings that a rest held back.
spec fn made_up(tilt: Tilt, owed: Mean?) -> Rotation {
  held = owed else return tilt.rotation
  renormalized(tilt.rotation.times(measured_turn(held.rate, tilt.bias, held.span)))
}

// Whether two filters are the same apart from what a compass has told them.
internal spec fn Filter.differs_only_in_heading(self, other: Filter) -> Bool {
  identical(self, Filter { ..other, heading: @heading })
}

// Whether two filters are the same apart from what they think of the compass.
internal spec fn Filter.has_same_estimate(self, other: Filter) -> Bool {
  @differs_only_in_heading(other) and @heading.has_same_estimate(other.heading)
}

// Whether the first heading_time is over, no dispute is open but for one about a swing to this
// side, and at most `spent` of recovery_time has gone.
internal spec fn Filter.can_resist(self, side: Side, spent: Duration) -> Bool {
  @heading.can_resist(side, @settings) and @heading.time_in_doubt() <= spent
}

// The time from the last accepted sample to this one, or none if it doesn't follow on.
internal spec fn Filter.time_until(self, sample: Sample) -> Duration? {
  last = @timeline.last_accepted else return none
  if follows(last, sample.time, @settings) { sample.time - last } else { none }
}

// Whether the stretch of quiet samples, if there is one, began no earlier than `start`.
internal spec fn Filter.has_been_quiet_at_most_since(self, start: Duration) -> Bool {
  last = @timeline.last_accepted else return true
  @rest.quiet_time() <= last - start
}

// Whether the tilt and the heading are each unknown, unless its reference has been used.
internal spec fn Filter.knows_at_most(self, has_gravity: Bool, has_compass: Bool) -> Bool {
  (has_gravity or not @tilt.is_known()) and (has_compass or not @heading.is_known())
}

// The orientation that the latest sample would have given with no compass reading.
internal spec fn Filter.coasted_from(
  self,
  before: Filter,
  span: Duration,
  gravity: GravityUse,
) -> Rotation {
  elapsed = Elapsed.of(span) else 0s
  observed: Elapsed = if before.was_saturated { 0s } else { elapsed }
  before.heading.coasted(@tilt, elapsed, observed, gravity, @settings).apply_to(@tilt)
}

internal spec fn Filter.was_just_saturated(self) -> Bool { @was_saturated }

internal spec fn Filter.given_settings(self) -> Settings { @settings }
